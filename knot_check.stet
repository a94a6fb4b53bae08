// Checks that a knot is real, before a form is allowed to name any node twice.

part proofs/knot_check

import big { Nat }
import ./flow_graph { Edge, Graph }
import ./forms { Term }
import ./naturals { nat }
import ./rates { values }
import ./rules {
  Counts, Form, Labels, balances, can_name_once, counts_repeat, is_consistent, is_fed, is_pass,
  is_smallest, level, mentions, mentions_in_term, names_once, never_negative, repeats,
  runs_are_mentioned, unrolled, unrolled_term,
}
import ./subgraphs

// Returns whether the first knot's nodes all lead to each other, by edges that start with too few
// items for a pass of that knot alone. The graph's rates have to agree.
pub fn has_real_knot(graph: Graph, leaders: [Size]) -> Bool {
  proved require leaders.size == graph.names.size, is_consistent(graph)
  claim if result { not can_name_once(graph) }

  knots = subgraphs.within_groups(graph, leaders)
  member = List<Size>
      .filled_by(leaders.size, node => node)
      .find_where(node => leaders[node] != node)
    else return false
  leader = leaders[member]
  if leaders[leader] != leader { return false }

  after = reached(knots.graph, knots.counts, leader, is_forward: true)
  before = reached(knots.graph, knots.counts, leader, is_forward: false)
  for node, other in leaders {
    if other == leader and not (after[node] and before[node]) { return false }
  }

  spec knot = Knot { graph: knots.graph, counts: values(knots.counts), leaders, leader, member }
  proof no_form_unties(graph, knot)
  true
}

// Marks the nodes that binding edges lead to from `root`, or else those that they lead from.
fn reached(knots: Graph, counts: [Nat], root: Size, is_forward: Bool) -> List<Bool> {
  proved require counts.size == knots.names.size, root < counts.size
  claim result.size == counts.size and every node, is_reached in result {
    if is_reached { is_bound(knots, values(counts), root, node, is_forward) }
  }

  var is_seen = List.filled(counts.size, false), pending: List<Size> = [root]
  is_seen[root] = true
  while pending.pop() is some(node) {
    invariant is_seen.size == counts.size
      and every waiting in pending { waiting < is_seen.size and is_seen[waiting] }

    for step in knots.steps_from(node) {
      (edge, next) = (knots.edges[step.edge], knots.end(step))
      if step.is_forward != is_forward or is_seen[next] { continue }
      if nat(edge.initial).compare(counts[edge.to].mul(nat(edge.consumes))) >= 0 { continue }
      is_seen[next] = true
      pending.push(next)
    }
  }

  is_seen
}
