import ./samples { graph_of }
import ./starvation { Shortage }

fn one_pass(graph: Graph, runs: [Size]) -> Queues { fire_one_pass(graph, Forest(graph), runs) }

fn spelled(graph: Graph, queues: Queues) -> Text {
  queues.order.map(node => graph.names[node]).join("")
}

test "runs are interleaved, so that the queue stays short" {
  graph = graph_of(2, [(0, 1, 3, 2, 0)])
  queues = one_pass(graph, [2, 3])
  expect spelled(graph, queues) == "ababb" and queues.peaks == [4]
}

test "neither input of a join runs ahead" {
  graph = graph_of(3, [(0, 2, 1, 1, 0), (1, 2, 1, 1, 0)])
  expect one_pass(graph, [50, 50, 50]).peaks == [1, 1]
}

test "initial items are used before more are made" {
  graph = graph_of(2, [(0, 1, 3, 2, 10)])
  queues = one_pass(graph, [2, 3])
  expect spelled(graph, queues) == "bbaba" and queues.peaks == [10]
}

test "a bypass around a batch step grows to hold one batch" {
  graph = graph_of(3, [(0, 1, 1, 8, 0), (1, 2, 8, 1, 0), (0, 2, 1, 1, 0)])
  expect one_pass(graph, [8, 1, 8]).peaks == [8, 8, 8]
}

test "a bypass grows where its items are fewest" {
  // Node d shrinks ten items to one, so the backlog belongs after it.
  rows = [(0, 1, 1, 8, 0), (1, 2, 8, 1, 0), (0, 3, 10, 10, 0), (3, 2, 1, 1, 0)]
  expect one_pass(graph_of(4, rows), [8, 1, 8, 8]).peaks == [8, 8, 10, 7]
}

test "a feedback loop runs with just enough items, and starves with one fewer" {
  enough = graph_of(2, [(0, 1, 3, 2, 0), (1, 0, 2, 3, 4)])
  expect spelled(enough, one_pass(enough, [2, 3])) == "ababb"

  expect one_pass(graph_of(2, [(0, 1, 3, 2, 0), (1, 0, 2, 3, 3)]), [2, 3]) fails Starved {
    shortages: [
      Shortage { edge: 0, runs: 1, waiting: 1 },
      Shortage { edge: 1, runs: 1, waiting: 2 },
    ],
    route: "a -> b -> a",
  }
}

test "the starved loop is shown without the nodes that wait on it" {
  rows = [(1, 0, 1, 1, 0), (1, 2, 1, 1, 0), (2, 3, 1, 1, 0), (3, 1, 1, 1, 0)]
  expect one_pass(graph_of(4, rows), [1, 1, 1, 1]) fails Starved { route: "b -> c -> d -> b", .. }
}

test "a node that feeds itself needs one run's worth of items" {
  expect one_pass(graph_of(1, [(0, 0, 2, 2, 2)]), [1]).peaks == [2]
  expect one_pass(graph_of(1, [(0, 0, 2, 2, 1)]), [1]) fails Starved { route: "a -> a", .. }
}
