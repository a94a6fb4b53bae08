import ./samples { graph_of }

test "a knot is confirmed only if its loop has too few items for a pass" {
  expect has_real_knot(graph_of(2, [(0, 1, 3, 2, 0), (1, 0, 2, 3, 5)]), [0, 0])
  expect not has_real_knot(graph_of(2, [(0, 1, 3, 2, 0), (1, 0, 2, 3, 6)]), [0, 0])
}

test "a node that's only fed by a knot, or only feeds it, isn't part of it" {
  extra = each((1, 2, 1, 1, 0), (2, 1, 1, 1, 0))
  graph = graph_of(3, [(0, 1, 3, 2, 0), (1, 0, 2, 3, 4), extra])
  expect not has_real_knot(graph, [0, 0, 0])
}
