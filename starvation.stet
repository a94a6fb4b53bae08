// Describes a loop on which every node is waiting for the one before it.
//
// Callers get a Starved or a BigStarved, which differ only in how large a number of runs can be.
// Both get their loop and its proof from `starved_loop`, and claims read both as stops
// (rules.stet). Each fills in its own numbers, so that a flat order's report doesn't pay for big
// integers.

part proofs/starvation

import big { Nat }
import ./flow_graph { Edge, Graph, Step, is_loop }
import ./naturals { nat }
import ./rates { values }
import ./rules {
  Counts, Order, Stop, Suspects, can_repeat, ends_at, is_dead_end, is_fed, is_pass, is_starved_loop,
  level, never_negative, starves_before, steps_along,
}

// A feedback loop that has too few initial items. More are needed on at least one of its edges.
pub data Starved {
  // The loop's edges, in the order that items flow along them.
  shortages: List<Shortage>,
  // The loop by its nodes' names, such as "a -> b -> a".
  route: Text,
}

// An edge of a starved loop. Its consumer can't run more than `runs` times, and then the edge is
// left holding `waiting` items, which is less than a run takes.
pub data Shortage { edge: Size, runs: Size, waiting: Int }

// The same as Starved and Shortage, for a loop that may get stuck after any number of runs.
pub data BigStarved { shortages: List<BigShortage>, route: Text }
pub data BigShortage { edge: Size, runs: Nat, waiting: Int }

Starved is Shown {
  fn text(self) -> Text { message(@route) }
}

BigStarved is Shown {
  fn text(self) -> Text { message(@route) }
}

fn message(route: Str) -> Text { "the loop {route} starves for lack of initial items" }

// ## What a report says

internal spec fn Starved.stops(self) -> [Stop] {
  @shortages.map(it => Stop { edge: it.edge, runs: it.runs, waiting: it.waiting })
}

internal spec fn BigStarved.stops(self) -> [Stop] {
  @shortages.map(it => Stop { edge: it.edge, runs: it.runs.value(), waiting: it.waiting })
}

pub spec fn Starved.is_true_of(self, graph: Graph) -> Bool { starves_at(graph, @stops()) }
pub spec fn BigStarved.is_true_of(self, graph: Graph) -> Bool { starves_at(graph, @stops()) }

// The loop gets just as far as its stops, and so the graph has no schedule.
pub spec fn starves_at(graph: Graph, stops: [Stop]) -> Bool {
  is_starved_loop(graph, stops) and is_dead_end(graph, stops) and not can_repeat(graph)
}

// ## Making a report

// The order feeds the edge, and leaves it with too few items for another run.
pub spec fn is_short(edge: Edge, order: [Size]) -> Bool {
  is_fed(edge, order) and level(edge, order) < edge.consumes
}

// The order fires each node this many times, and `waits` is a loop of backward steps, each along an
// edge that it has left short of items.
pub spec fn deadlocks(graph: Graph, order: [Size], fired: [Int], waits: [Step]) -> Bool {
  fired.size == graph.names.size
    and (every node, count in fired { count == order.count_of(node) })
    and is_loop(graph.edges, waits)
    and every step in waits {
      not step.is_forward and is_short(graph.edges[step.edge], order)
    }
}

// Turns a loop of waits around, to go the way that items flow.
fn starved_loop(graph: Graph, waits: [Step], fired: ProofOnly<Counts>) -> List<Step> {
  proved require any order: Order { deadlocks(graph, order.nodes, fired.runs, waits) }
  claim is_loop(graph.edges, result)
  claim starves_at(graph, result.map(step => stop_after(graph, step.edge, fired.runs)))
  claim never panics
  claim terminates

  steps = waits.reversed().map(step => step.reversed())
  proof deadlock_starves(graph, fired.runs, waits, steps)
  steps
}

// Reports the loop of waits that a search has come to, by firing nodes in this order.
pub fn report(graph: Graph, waits: [Step], fired: [Size], order: ProofOnly<List<Size>>) -> Starved {
  proved require deadlocks(graph, order, fired, waits)
  claim result.is_true_of(graph)
  claim never panics
  claim terminates

  steps = starved_loop(graph, waits, proof_only(Counts { runs: fired }))
  shortages = steps.map(step => Shortage {
    edge: step.edge,
    runs: fired[graph.edges[step.edge].to],
    waiting: Int(graph.edges[step.edge].level_after(fired)),
  })

  Starved { shortages, route: graph.route(steps) }
}

// The same, for a search that counts its runs in big integers.
pub fn big_report(graph: Graph, waits: [Step], fired: [Nat]) -> BigStarved {
  proved require any order: Order { deadlocks(graph, order.nodes, values(fired), waits) }
  claim result.is_true_of(graph)

  steps = starved_loop(graph, waits, proof_only(Counts { runs: values(fired) }))
  shortages = steps.map(step => big_shortage(graph, step.edge, fired))
  found = BigStarved { shortages, route: graph.route(steps) }
  prove found.stops() == steps.map(step => stop_after(graph, step.edge, values(fired)))
  found
}

fn big_shortage(graph: Graph, number: Size, fired: [Nat]) -> BigShortage {
  spec stop = stop_after(graph, number, values(fired))
  claim result.edge == number
    and result.runs.value() == stop.runs
    and result.waiting == stop.waiting

  edge = graph.edges[number]
  supplied = fired[edge.from].mul(nat(edge.produces)).add(nat(edge.initial))
  left = supplied.checked_sub(fired[edge.to].mul(nat(edge.consumes))) else panic("the edge was fed")
  waiting = Int(left.to_u64() else panic("it's less than a rate"))
  BigShortage { edge: number, runs: fired[edge.to], waiting }
}

pub fn widened(starved: Starved) -> BigStarved {
  claim result.stops() == starved.stops()

  shortages = starved.shortages.map(shortage => BigShortage {
    edge: shortage.edge,
    runs: nat(shortage.runs),
    waiting: shortage.waiting,
  })

  BigStarved { shortages, route: starved.route }
}
