// Describes a loop on which every node is waiting for the one before it.

import ./flow_graph { Graph, Step }
import ./queues { Queues }

// A feedback loop that has too few initial items. More are needed on at least one of its edges.
pub data Starved {
  // The loop's edges, in the order that items flow along them.
  shortages: List<Shortage>,
  // The loop by its nodes' names, such as "a -> b -> a".
  route: Text,
}

// An edge of a starved loop. Its consumer can't run more than `runs` times, and then the edge is
// left holding `waiting` items, which is less than a run takes.
pub data Shortage { edge: Size, runs: Size, waiting: Int }

Starved is Shown {
  fn text(self) -> Text { "the loop {@route} starves for lack of initial items" }
}

// `waits` is a loop of backward steps, each along an edge that's short of items.
pub fn starved_loop(graph: Graph, queues: Queues, waits: [Step]) -> Starved {
  steps = waits.reversed().map(step => step.reversed())
  shortages = steps.map(step => Shortage {
    edge: step.edge,
    runs: queues.fired[graph.end(step)],
    waiting: Int(queues.levels[step.edge]),
  })

  Starved { shortages, route: graph.route(steps) }
}
