import ./samples { graph_of }
import ./starvation { Shortage }

test "a loop is only found if it gets stuck before a node is excused" {
  graph = graph_of(2, [(0, 1, 3, 2, 0), (1, 0, 2, 3, 3)])
  inputs: List<List<Size>> = [[1], [0]]
  expect try_loops(graph, inputs, [1, 9]) succeeds
  expect try_loops(graph, inputs, [9, 1]) succeeds
  expect try_loops(graph, inputs, [2, 2]) fails Starved {
    shortages: [
      Shortage { edge: 0, runs: 1, waiting: 1 },
      Shortage { edge: 1, runs: 1, waiting: 2 },
    ],
    route: "a -> b -> a",
  }
}

test "a node stops waiting for a supplier that's excused" {
  rows = [(1, 0, 1, 1 << 60, 0), (0, 1, 1 << 60, 1, 1 << 60), (0, 2, 1, 1, 0), (2, 0, 1, 1, 0)]
  inputs: List<List<Size>> = [[0, 3], [1], [2]]
  expect try_loops(graph_of(3, rows), inputs, [1, 1, 1]) fails Starved { route: "a -> c -> a", .. }
}
