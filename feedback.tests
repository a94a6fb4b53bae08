import ./samples { graph_of }

test "a starved loop is found, with its edges numbered as in the whole graph" {
  graph = graph_of(3, [(0, 1, 1 << 60, 1, 0), (1, 2, 1, 1, 0), (2, 1, 1, 1, 0)])
  starved = try find_starved_loop(graph, 2)
  expect starved.route == "b -> c -> b"
  expect starved.shortages.map(shortage => shortage.edge) == [1, 2]
}

test "a loop with enough items isn't reported" {
  graph = graph_of(3, [(0, 1, 1 << 60, 1, 0), (1, 2, 1, 1, 0), (2, 1, 1, 1, 1)])
  expect find_starved_loop(graph, 100) is none
}

test "longer groups don't hide a short one that starves" {
  huge = [(0, 1, 1 << 60, 1, 0), (1, 0, 1, 1 << 60, 1 << 60)]
  long = [(2, 3, 9, 1, 0), (3, 2, 1, 9, 9)]
  graph = graph_of(5, huge[..] + long + [(4, 4, 1, 1, 0)])
  expect find_starved_loop(graph, 10)?.route == "e -> e"
}

test "the groups share the limit" {
  graph = graph_of(3, [(0, 0, 1, 1, 1), (1, 2, 1, 1, 0), (2, 1, 1, 1, 0)])
  expect find_starved_loop(graph, 2) is none
  expect find_starved_loop(graph, 3)?.route == "b -> c -> b"
}
