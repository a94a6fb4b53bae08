// Describes a loop on which every node is waiting for the one before it.

part proofs/starvation

import big { Nat }
import ./flow_graph { Edge, Graph, Step, is_loop }
import ./naturals { nat }
import ./rules {
  Order, Suspects, can_repeat, ends_at, is_big_dead_end, is_big_starved_loop, is_dead_end, is_fed,
  is_pass, is_starved_loop, level, never_negative, starves_before, steps_along,
}

// A feedback loop that has too few initial items. More are needed on at least one of its edges.
pub data Starved {
  // The loop's edges, in the order that items flow along them.
  shortages: List<Shortage>,
  // The loop by its nodes' names, such as "a -> b -> a".
  route: Text,
}

// An edge of a starved loop. Its consumer can't run more than `runs` times, and then the edge is
// left holding `waiting` items, which is less than a run takes.
pub data Shortage { edge: Size, runs: Size, waiting: Int }

Starved is Shown {
  fn text(self) -> Text { "the loop {@route} starves for lack of initial items" }
}

// The same as Starved and Shortage, for a loop that may get stuck after any number of runs.
pub data BigStarved { shortages: List<BigShortage>, route: Text }
pub data BigShortage { edge: Size, runs: Nat, waiting: Int }

BigStarved is Shown {
  fn text(self) -> Text { "the loop {@route} starves for lack of initial items" }
}

// Everything that a BigStarved says about the graph is so.
pub spec fn BigStarved.is_true_of(self, graph: Graph) -> Bool {
  is_big_starved_loop(graph, @shortages)
    and is_big_dead_end(graph, @shortages)
    and not can_repeat(graph)
}

pub fn widened(graph: Graph, starved: Starved) -> BigStarved {
  proved require starved.is_true_of(graph)
  claim result.is_true_of(graph)

  shortages = starved.shortages.map(shortage => BigShortage {
    edge: shortage.edge,
    runs: nat(shortage.runs),
    waiting: shortage.waiting,
  })

  proof dead_end_starves(graph, shortages)
  BigStarved { shortages, route: starved.route }
}

// Everything that a Starved says about the graph is so.
pub spec fn Starved.is_true_of(self, graph: Graph) -> Bool {
  is_starved_loop(graph, @shortages) and is_dead_end(graph, @shortages) and not can_repeat(graph)
}

// `waits` is a loop of backward steps, each along an edge that `order` has left short of items.
pub fn starved_loop(
  graph: Graph,
  waits: [Step],
  fired: [Size],
  order: ProofOnly<List<Size>>,
) -> Starved {
  proved require is_loop(graph.edges, waits), fired.size == graph.names.size
  proved require every node, count in fired { count == order.count_of(node) }
  proved require every step in waits {
    not step.is_forward and is_short(graph.edges[step.edge], order)
  }

  claim result.is_true_of(graph)
  claim never panics
  claim terminates

  prove every step in waits { level(graph.edges[step.edge], order) >= 0 } by {
    never_negative(graph.edges[step.edge], order, order.size)
  }

  shortages = waits.reversed().map(step => Shortage {
    edge: step.edge,
    runs: fired[graph.start(step)],
    waiting: Int(graph.edges[step.edge].level_after(fired)),
  })

  steps = shortages.map(shortage => Step { edge: shortage.edge, is_forward: true })
  prove is_loop(graph.edges, steps)
  proof reached_and_stuck(graph, shortages, order)
  Starved { shortages, route: graph.route(steps) }
}

// The order feeds the edge, and leaves it with too few items for another run.
pub spec fn is_short(edge: Edge, order: [Size]) -> Bool {
  is_fed(edge, order) and level(edge, order) < edge.consumes
}
