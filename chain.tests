import ./samples { graph_of }

test "a chain knows where each node waits, until it's resumed" {
  graph = graph_of(3, [(0, 1, 1, 1, 0), (2, 1, 1, 1, 0), (1, 2, 1, 1, 0)])
  var chain = Chain(graph)
  expect chain.wait(Step { edge: 0, is_forward: true }) == 1
  expect chain.wait(Step { edge: 1, is_forward: false }) == 2
  expect chain.wait(Step { edge: 2, is_forward: false }) == 1
  expect chain.positions == [0, 1, 2] and graph.route(chain.loop_from(1)) == "b <- c <- b"

  expect chain.resume_from(1) == 1
  expect graph.route(chain.waits) == "a -> b" and chain.positions == [0, none, none]
}
