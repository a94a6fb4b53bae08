fn two_nodes() -> Graph {
  var graph = Graph()
  graph.add_node("a")
  graph.add_node("b")
  graph
}

test "nodes and edges are numbered in the order they're added" {
  var graph = two_nodes()
  expect graph.add_node("c") == 2
  expect graph.connect(0, 1, produces: 3, consumes: 2) == 0
  expect graph.connect(2, 1, produces: 1, consumes: 4, initial: 5) == 1
  expect graph.edges == [
    Edge { from: 0, to: 1, produces: 3, consumes: 2, initial: 0 },
    Edge { from: 2, to: 1, produces: 1, consumes: 4, initial: 5 },
  ]
}

test "an invalid edge is refused, and changes nothing" {
  var graph = two_nodes()
  expect graph.connect(-1, 1, 1, 1) fails :no_such_node(-1)
  expect graph.connect(0, 2, 1, 1) fails :no_such_node(2)
  expect graph.connect(0, 1, 0, 1) fails :rate_below_one(0)
  expect graph.connect(0, 1, 1, -3) fails :rate_below_one(-3)
  expect graph.connect(0, 1, 1, 1, -1) fails :negative_initial(-1)
  expect graph == two_nodes()
}

test "a refusal says which number is wrong" {
  expect "{InvalidEdge.no_such_node(7)}" == "there's no node 7"
  expect "{InvalidEdge.rate_below_one(0)}" == "a rate has to be at least 1, and not 0"
  expect "{InvalidEdge.negative_initial(-2)}" == "an edge can't start with -2 items"
}

test "an edge can be crossed from either end" {
  var graph = two_nodes()
  forward = Step { edge: graph.connect(0, 1, produces: 3, consumes: 2), is_forward: true }
  back = forward.reversed()
  expect graph.steps_from(0) == [forward] and graph.steps_from(1) == [back]
  expect graph.start(back) == 1 and graph.start_rate(back) == 2
  expect graph.end(back) == 0 and graph.end_rate(back) == 3
  expect graph.route([forward, back]) == "a -> b <- a"
}
