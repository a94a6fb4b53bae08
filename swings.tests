import ./samples { graph_of, repeated }

test "a buffer is the most that its queue holds, however large" {
  graph = graph_of(2, [(0, 1, 1 << 62, 1 << 61, 5)])
  form = repeated(1 << 10, [:run(0)]) + repeated(1 << 11, [:run(1)])
  expect buffers_for(graph, form) == [nat(1).shl(72).add(nat(5))]
  expect runs_in(repeated(3, form), 3) == [nat(3 << 10), nat(3 << 11), nat(0)]
}

test "a form is refused if it lacks input in a late round, or leaves items behind" {
  form = repeated(3, [:run(1), :run(0)]) + repeated(3, [:run(0)])
  expect buffers_for(graph_of(2, [(0, 1, 1, 2, 4)]), form) == [nat(4)]
  expect buffers_for(graph_of(2, [(0, 1, 1, 2, 3)]), form) is none
  expect buffers_for(graph_of(2, [(0, 1, 2, 2, 4)]), form) is none
}

test "a node that feeds itself takes its input first" {
  expect buffers_for(graph_of(1, [(0, 0, 2, 2, 2)]), [:run(0)]) == [nat(2)]
  expect buffers_for(graph_of(1, [(0, 0, 2, 2, 1)]), [:run(0)]) is none
}
