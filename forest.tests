import ./samples { graph_of }

test "a forest has one branch for each node that isn't a root" {
  graph = graph_of(5, [(0, 1, 1, 1, 0), (1, 0, 1, 1, 0), (2, 2, 1, 1, 0), (4, 3, 1, 1, 0)])
  expect Forest(graph).branches.map(step => graph.route([step])) == ["a -> b", "d <- e"]
}

test "a path turns at the nearest node that's above both of its ends" {
  graph = graph_of(5, [(0, 1, 1, 1, 0), (1, 2, 1, 1, 0), (3, 1, 1, 1, 0), (3, 4, 1, 1, 0)])
  forest = Forest(graph)
  expect graph.route(forest.path(graph, 2, 4)) == "c <- b <- d -> e"
  expect graph.route(forest.path(graph, 0, 2)) == "a -> b -> c"
  expect graph.route(forest.path(graph, 3, 0)) == "d -> b <- a"
  expect forest.path(graph, 4, 4).is_empty()
}

test "each part's nodes are listed together, in the order that they were added" {
  forest = Forest(graph_of(6, [(0, 5, 1, 1, 0), (5, 2, 1, 1, 0), (4, 1, 1, 1, 0)]))
  expect forest.roots == [0, 1, 0, 3, 1, 0]
  expect forest.nodes_by_part() == [0, 2, 5, 1, 4, 3]
}
