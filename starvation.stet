// Describes a loop on which every node is waiting for the one before it.

part proofs/starvation

import ./flow_graph { Edge, Graph, Step, follows, is_loop }
import ./rules { Order, can_repeat, is_fed, is_pass, is_starved_loop, level }

// A feedback loop that has too few initial items. More are needed on at least one of its edges.
pub data Starved {
  // The loop's edges, in the order that items flow along them.
  shortages: List<Shortage>,
  // The loop by its nodes' names, such as "a -> b -> a".
  route: Text,
}

// An edge of a starved loop. Its consumer can't run more than `runs` times, and then the edge is
// left holding `waiting` items, which is less than a run takes.
pub data Shortage { edge: Size, runs: Size, waiting: Int }

Starved is Shown {
  fn text(self) -> Text { "the loop {@route} starves for lack of initial items" }
}

// `waits` is a loop of backward steps, each along an edge that's short of items.
pub fn starved_loop(graph: Graph, fired: [Size], waits: [Step]) -> Starved {
  claim is_starved_loop(graph, result.shortages) and not can_repeat(graph)

  confirm(graph, waits.reversed().map(step => Shortage {
    edge: step.edge,
    runs: fired[graph.start(step)],
    waiting: Int(graph.edges[step.edge].level_after(fired)),
  }))
}

// Checks the evidence against the graph's own numbers, and panics if it doesn't hold.
fn confirm(graph: Graph, take shortages: List<Shortage>) -> Starved {
  claim is_starved_loop(graph, result.shortages) and not can_repeat(graph)

  steps = shortages.map(shortage => Step { edge: shortage.edge, is_forward: true })
  if not graph.is_closed(steps) { panic("the shortages form a loop") }
  for at, shortage in shortages {
    invariant every done in 0..at { is_stuck(graph, shortages, done) }

    edge = graph.edges[shortage.edge]
    supplier = shortages[if at == 0 { shortages.size - 1 } else { at - 1 }]
    left = edge.initial + i128(edge.produces) * supplier.runs - i128(edge.consumes) * shortage.runs
    if left != shortage.waiting or left >= edge.consumes { panic("each edge is short of items") }
  }

  proof stuck_loop_starves(graph, shortages)
  Starved { shortages, route: graph.route(steps) }
}
