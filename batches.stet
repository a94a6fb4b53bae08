// Goes around a graph, firing each node as often as it can at once. The time that this takes
// depends on the number of rounds, and not of runs.

part proofs/batches

import big { Nat, NatDivision }
import ./chain { Chain }
import ./flow_graph { Edge, Graph, Step, is_loop, leaves }
import ./groups { finishing_order }
import ./naturals { nat }
import ./rates { values }
import ./rules { Order, balances, is_fed, level }
import ./starvation { BigStarved, big_report, deadlocks }

// How many times edges may be looked at. It takes some tens of milliseconds.
const usual_effort = 100_000

// However large a graph is, it gets enough rounds for two jobs:
// - Finishing a ring with a split frame takes three, if the rounds begin among its stages. The
//   frame's two parts each go around once, and the second ends in the third round.
// - Showing that a lone loop has a node that can never run takes two. The first takes the nodes
//   after that one as far as they can go, and the second takes the rest.
const least_rounds = 3

pub data Batch { node: Size, count: Nat }

// Returns batches that give each node its `runs`, which have to balance the graph. It returns none
// if that takes too many rounds, and no loop is seen to have starved by then.
pub fn fire_in_batches(graph: Graph, runs: [Nat], effort: Size = usual_effort) -> List<Batch>?
    fails BigStarved {
  proved require balances(graph, values(runs))
  claim if fails BigStarved(found) { found.is_true_of(graph) }

  var fired = List.filled(runs.size, Nat.zero()), batches = List<Batch>()

  // This follows a lone loop the way that its items flow, which `least_rounds` relies on.
  var unfinished = finishing_order(graph).reversed()
  proof nothing_is_reached(graph, values(fired))
  for _ in 0..max(least_rounds, effort / max(graph.edges.size, 1)) {
    invariant can_reach(graph, values(fired))

    before = batches.size
    for node in unfinished {
      total = runs_allowed(graph, fired, node, runs[node])
      count = total.checked_sub(fired[node]) else continue
      if count.is_zero() { continue }
      batches.push(Batch { node, count })
      proof batch_is_reached(graph, values(runs), values(fired), node, total.value())
      fired[node] = total
    }

    unfinished.retain(node => fired[node] != runs[node])
    if unfinished.is_empty() { return batches }
    if batches.size == before { break }
  }

  check_for_starved_loop(graph, fired)
  none
}

// Returns how many runs in all the node has had the input for, up to `most`.
fn runs_allowed(graph: Graph, fired: [Nat], node: Size, most: Nat) -> Nat {
  proved require fired.size == graph.names.size
  claim every edge in graph.edges {
    edge.to != node or covers(edge, values(fired), result.value())
  }

  var allowed = copy most
  steps = graph.steps_from(node)
  for done, step in steps {
    invariant every seen in steps[..done] {
      seen.is_forward or covers(graph.edges[seen.edge], values(fired), allowed.value())
    }

    edge = graph.edges[step.edge]

    // A node that feeds itself puts back what it takes.
    if step.is_forward or (edge.from == node and edge.initial >= edge.consumes) { continue }
    covered = supply(edge, fired).quotient
    if covered.compare(allowed) < 0 { allowed = covered }
  }

  prove every number, edge in graph.edges {
    if edge.to == node { steps.has(Step { edge: number, is_forward: false }) }
  }

  allowed
}

// Divides all the items that have come to an edge into runs of its consumer, and the rest.
fn supply(edge: Edge, fired: [Nat]) -> NatDivision {
  claim result.quotient.value() * edge.consumes + result.remainder.value()
    == supplied(edge, values(fired))
  claim result.remainder.value() < edge.consumes

  items = fired[edge.from].mul(nat(edge.produces)).add(nat(edge.initial))
  items.div_rem(nat(edge.consumes)) else panic("a rate is at least 1")
}

// Follows each node back along an edge that's short of items, and fails if that leads in a circle.
fn check_for_starved_loop(graph: Graph, fired: [Nat]) fails BigStarved {
  proved require can_reach(graph, values(fired))
  claim if fails BigStarved(found) { found.is_true_of(graph) }

  var chain = Chain(graph), is_seen = List.filled(fired.size, false)
  for start in 0..fired.size {
    invariant identical(chain.graph, graph) and chain.waits.is_empty()

    var node: Size = start
    while not is_seen[node] {
      invariant identical(chain.graph, graph)
        and chain.leads_to(node)
        and chain.positions[node] is none

      // A node that isn't short is marked too, or a hub's edges would be read for each worker.
      is_seen[node] = true
      step = short_input(graph, fired, node) else break
      node = chain.wait(step)
      if chain.positions[node] is some(first) {
        proof stuck_where_reached(graph, values(fired), chain.waits[first..])
        fail big_report(graph, chain.loop_from(first), fired)
      }
    }

    if not chain.waits.is_empty() { _ = chain.resume_from(0) }
  }
}

fn short_input(graph: Graph, fired: [Nat], node: Size) -> Step? {
  proved require fired.size == graph.names.size
  claim if result is some(step) {
    leaves(graph.edges, step, node) and is_held_up(graph, values(fired), step)
  }

  for step in graph.steps_from(node) {
    if step.is_forward { continue }
    if supply(graph.edges[step.edge], fired).quotient.compare(fired[node]) <= 0 { return step }
  }

  none
}
