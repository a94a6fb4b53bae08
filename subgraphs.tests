import ./samples { graph_of }

// Node a feeds a loop of b and c, which has to repeat five times for each of its runs.
fn fed_loop() -> Graph {
  graph_of(3, [(0, 1, 10, 1, 0), (1, 2, 3, 2, 0), (2, 1, 2, 3, 4)])
}

test "each group gets its own smallest pass, and its nodes keep their numbers" {
  whole = fed_loop()
  loops = within_groups(whole, [0, 1, 1])
  expect loops.graph == graph_of(3, [(1, 2, 3, 2, 0), (2, 1, 2, 3, 4)])
  expect "{loops.counts}" == "[1, 2, 3]"
}

test "the nodes of some edges are numbered in the order that they produce" {
  whole = fed_loop()
  (loops, nodes) = of_edges([whole.edges[2], whole.edges[1]])
  expect nodes == [2, 1] and "{loops.counts}" == "[3, 2]"
  expect loops.graph.edges == graph_of(2, [(0, 1, 2, 3, 4), (1, 0, 3, 2, 0)]).edges
}
