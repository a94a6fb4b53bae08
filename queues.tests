import ./samples { graph_of }

test "firing moves items, and the peak is remembered" {
  graph = graph_of(2, [(0, 1, 3, 2, 1)])
  var queues = Queues(graph)
  for node in [0, 1, 1, 0] { queues.fire(node) }

  expect queues.levels == [3] and queues.peaks == [4]
  expect queues.order == [0, 1, 1, 0] and queues.fired == [2, 2]
}

test "a node that feeds itself reuses the room that its input frees" {
  graph = graph_of(1, [(0, 0, 2, 2, 3)])
  var queues = Queues(graph)
  queues.fire(0)
  expect queues.levels == [3] and queues.peaks == [3]
}
