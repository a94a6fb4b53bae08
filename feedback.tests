import ./samples { graph_of }

test "a starved loop is found, with its edges numbered as in the whole graph" {
  graph = graph_of(3, [(0, 1, 1 << 60, 1, 0), (1, 2, 1, 1, 0), (2, 1, 1, 1, 0)])
  starved = try find_starved_loop(graph, 2, quota: 0)
  expect starved.route == "b -> c -> b"
  expect starved.shortages.map(shortage => shortage.edge) == [1, 2]
}

test "a loop with enough items isn't reported" {
  graph = graph_of(3, [(0, 1, 1 << 60, 1, 0), (1, 2, 1, 1, 0), (2, 1, 1, 1, 1)])
  expect find_starved_loop(graph, 100, quota: 0) is none
}

test "longer groups don't hide a short one that starves" {
  huge = [(0, 1, 1 << 60, 1, 0), (1, 0, 1, 1 << 60, 1 << 60)]
  long = [(2, 3, 9, 1, 0), (3, 2, 1, 9, 9)]
  graph = graph_of(5, huge[..] + long + [(4, 4, 1, 1, 0)])
  expect find_starved_loop(graph, 10, quota: 0)?.route == "e -> e"
}

test "the groups share the limit" {
  graph = graph_of(3, [(0, 0, 1, 1, 1), (1, 2, 1, 1, 0), (2, 1, 1, 1, 0)])
  expect find_starved_loop(graph, 2, quota: 0) is none
  expect find_starved_loop(graph, 3, quota: 0)?.route == "b -> c -> b"
}

test "a quota reaches the groups that don't fit in the limit" {
  graph = graph_of(3, [(0, 0, 1, 1, 1), (1, 2, 1, 1, 0), (2, 1, 1, 1, 0)])
  expect find_starved_loop(graph, 2, quota: 1)?.route == "b -> c -> b"
}

test "the quota is at least one run, and shrinks with the limit or with many edges" {
  graph = graph_of(1, List.filled(1_000, (0, 0, 1, 1, 1)))
  expect short_quota(graph, 0) == 1 and short_quota(graph, 999) == 999
  expect short_quota(graph, 1 << 48) == 1_000
}

test "groups that fit the limit share the effort, if it won't cover their passes" {
  rows = [(0, 1, 2, 1, 0), (1, 0, 1, 2, 2), (2, 3, 50, 49, 0), (3, 2, 49, 50, 99)]
  graph = graph_of(4, rows)
  groups = group_numbers(graph)
  loops = subgraphs.within_groups(graph, groups)
  expect affordable_runs(loops, groups, limit: 200, effort: 200) == [1, 2, 49, 50]
  expect affordable_runs(loops, groups, limit: 200, effort: 23) == [1, 2, 10, 10]
  expect affordable_runs(loops, groups, limit: 98, effort: 23) == [1, 2, 0, 0]
}
