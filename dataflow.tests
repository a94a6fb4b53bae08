import ./samples { graph_of }

fn complaint(graph: Graph, max_runs: Size) -> Text {
  _ = schedule(graph, max_runs) catch e { return "{e}" }
  "none"
}

test "a schedule has the counts, an order and the buffers" {
  expect schedule(graph_of(2, [(0, 1, 3, 2, 0)]), max_runs: 100)
    == Schedule { runs: [2, 3], order: [0, 1, 0, 1, 1], buffers: [4] }
}

test "a node with no edges runs once, and an empty graph has an empty schedule" {
  expect schedule(graph_of(2, []), 2) == Schedule { runs: [1, 1], order: [0, 1], buffers: [] }
  expect schedule(Graph(), 0) == Schedule { runs: [], order: [], buffers: [] }
}

test "parts that aren't connected run one after another" {
  expect schedule(graph_of(4, [(0, 2, 1, 1, 0), (1, 3, 1, 1, 0)]), 4).order == [0, 2, 1, 3]
  expect schedule(graph_of(3, [(0, 2, 2, 1, 0)]), 4).order == [0, 2, 2, 1]
}

test "the converter from CD to DAT gets its known smallest buffers" {
  rows = [(0, 1, 1, 1, 0), (1, 2, 2, 3, 0), (2, 3, 2, 7, 0), (3, 4, 8, 7, 0), (4, 5, 5, 1, 0)]
  expect schedule(graph_of(6, rows), 612).buffers == [1, 4, 8, 14, 5]
}

test "an empty loop starves only if the rates agree" {
  expect complaint(graph_of(2, [(0, 1, 3, 2, 0), (1, 0, 2, 3, 0)]), 100)
    == "the loop a -> b -> a starves for lack of initial items"

  expect schedule(graph_of(2, [(0, 1, 3, 2, 0), (1, 0, 1, 3, 0)]), 100) fails Inconsistent { .. }
}

test "rates that disagree are reported ahead of a loop that starves elsewhere" {
  graph = graph_of(3, [(0, 0, 1, 1, 0), (1, 2, 1, 1, 0), (1, 2, 2, 1, 0)])
  expect schedule(graph, each(0, 100)) fails Inconsistent { route: "c <- b -> c", .. }
}

test "a pass may be exactly as long as the limit" {
  graph = graph_of(2, [(0, 1, 3, 2, 0)])
  expect complaint(graph, 5) == "none"
  expect complaint(graph, 4) == "a pass takes 5 runs, but max_runs allows only 4"
}

test "a pass that no list could hold is refused under any limit" {
  expect complaint(graph_of(2, [(0, 1, 1 << 50, 1, 0)]), 1 << 56)
    == "a pass takes 1125899906842625 runs, but max_runs allows only 281474976710656"

  expect complaint(graph_of(3, [(0, 1, 1 << 32, 1, 0), (1, 2, 1 << 32, 1, 0)]), 9)
    == "a pass takes 18446744078004518913 runs, but max_runs allows only 9"
}

test "a short loop that starves is reported even if the whole pass is too long" {
  graph = graph_of(3, [(0, 1, 1 << 60, 1, 0), (1, 2, 1, 1, 0), (2, 1, 1, 1, 0)])
  expect complaint(graph, 100) == "the loop b -> c -> b starves for lack of initial items"
}

test "a short loop that starves is reported even if it shares a node with a long one" {
  rows = [(0, 1, 1, 1, 0), (1, 0, 1, 1, 0), (1, 2, 1000, 1, 0), (2, 1, 1, 1000, 1000)]
  expect complaint(graph_of(3, rows), each(0, 2, 100))
    == "the loop a -> b -> a starves for lack of initial items"
}

test "a short loop that starves is reported even if it shares an edge with a long one" {
  long = [(2, 0, 1, 1 << 60, 0), (1, 2, 1 << 60, 1, 1 << 60)]
  graph = graph_of(3, long[..] + [(0, 1, 3, 3, 0), (1, 0, 2, 2, 1)])
  expect complaint(graph, each(2, 1 << 56)).ends_with("starves for lack of initial items")
}

test "a loop that's longer than any limit is refused promptly" {
  (up, down) = ((1 << 50) + 1, (1 << 50) - 1)
  graph = graph_of(2, [(0, 1, up, down, 0), (1, 0, down, up, up + down)])
  expect schedule(graph, 1 << 56) fails TooLong { .. }
}

test "a loop whose own pass fits the limit is tried in full, however late it starves" {
  // The loop gets stuck after some 550,000 runs of each node, which is past the quota for short
  // loops.
  (up, down) = (1_100_001, 1_100_000)
  rows = [(0, 1, up, down, 0), (1, 0, down, up, up + 550_000), (1, 2, 1 << 60, 1, 0)]
  expect schedule(graph_of(3, rows), up + down) fails Starved { .. }
  expect schedule(graph_of(3, rows), up + down - 1) fails TooLong { .. }
}

test "a loop that fits a huge limit, but would take days to try in full, is still tried a while" {
  (up, down) = ((1 << 44) + 1, 1 << 44)
  rows = [(0, 1, up, down, 0), (1, 0, down, up, up + 550_000), (1, 2, 1 << 60, 1, 0)]
  expect schedule(graph_of(3, rows), 1 << 56) fails Starved { .. }
}

test "a buffer may be as large as an Int, and no larger" {
  most = Int.max_value()
  expect schedule(graph_of(2, [(0, 1, most, most, most)]), 2).buffers == [most]
  expect complaint(graph_of(2, [(0, 1, 1, 1, 0), (0, 1, most, most, 1)]), 2)
    == "edge 1 would hold more than 9223372036854775807 items"
}

test "a loop's backlog goes on an edge that can count it" {
  most = Int.max_value()
  expect schedule(graph_of(2, [(0, 1, 1, 1, 1), (1, 0, 1, 1, most)]), 2).buffers == [2, most]
  expect schedule(graph_of(2, [(1, 0, 1, 1, 1), (0, 1, 1, 1, most)]), 2).buffers == [2, most]

  // Neither edge of this bypass could take the whole batch.
  rows = [(0, 1, 1, 8, 0), (1, 2, 8, 1, 0), (0, 3, 1, 1, most - 2), (3, 2, 1, 1, most - 6)]
  expect schedule(graph_of(4, rows), 25).buffers == [8, 8, most, most]
}

test "a backlog waits where a fork's branches have merged, and not on each of them" {
  // Node b works on batches of 1,000. Meanwhile 64 branches lead from a to d, and d leads to c.
  var rows: List<(Int, Int, Int, Int, Int)> = [
    (0, 1, 1, 1_000, 0),
    (1, 2, 1_000, 1, 0),
    (3, 2, 1, 1, 0),
  ]
  for branch in 4..68 { rows.extend([(0, branch, 1, 1, 0), (branch, 3, 1, 1, 0)]) }

  expect schedule(graph_of(68, rows), 100_000).buffers.sum() == 3_126
}
