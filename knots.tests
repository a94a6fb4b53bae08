import ./forms { text_of }
import ./samples { graph_of }

// Every node but the first is in one knot.
fn pass_of(node_count: Int, rows: [(Int, Int, Int, Int, Int)], limit: Size) -> Text {
  graph = graph_of(node_count, rows)
  passes = knot_passes(graph, List<Size>.filled_by(node_count, node => min(node, 1)), limit)
  expect passes[0] == [:run(0)]
  text_of(graph, passes[1])
}

test "a flat order is the first choice if it's quick, and the last if it's slow" {
  finished: List<Batch> = []
  (quick, slow) = ([nat(flat_effort)], [nat(flat_effort + 1)])
  expect search_for(finished, quick, flat_effort) is :flat_order(_)
  expect search_for(finished, quick, flat_effort - 1) is :batches(_)
  expect search_for(finished, slow, flat_effort + 1) is :batches(_)
  expect search_for(none, slow, flat_effort + 1) is :flat_order(_)
  expect search_for(none, slow, flat_effort) is :too_long
}

test "a knot gets the shortest queues if the limit covers its runs, and otherwise batches" {
  rows = [(0, 1, 7, 1, 0), (1, 2, 1, 1, 0), (2, 3, 1, 100, 50), (3, 1, 100, 1, 50)]
  expect pass_of(4, rows, 202) == "50(b c) d 50(b c)"
  expect pass_of(4, rows, 201) == "50(b) 50(c) d 50(b) 50(c)"
}

test "a long pass is written in batches, even under the largest limit" {
  rows = [(1, 2, 1, 1 << 40, 1 << 39), (2, 1, 1 << 40, 1, 1 << 39)]
  expect pass_of(3, rows, 1 << 56) == "549755813888(b) c 549755813888(b)"
}

test "a pass of many batches is refused, unless the limit covers its runs" {
  rows = [(1, 2, 100_001, 100_000, 0), (2, 1, 100_000, 100_001, 200_000)]
  expect pass_of(3, rows, 200_001) fails TooManyMentions { enough: nat(200_002), limit: 200_001 }
  expect pass_of(3, rows, 200_002) == "99999(b c) b 2(c)"
}

test "a starved loop's edges are numbered as in the whole graph, whichever search finds it" {
  // The loop gets stuck after about this many runs of each node. Its group is too long to try.
  late = each(5, 60_000, 600_000)
  (up, down) = (1_100_001, 1_100_000)
  rows = [
    (0, 1, 1, 99, 0),
    (1, 2, up, down, 0),
    (2, 1, down, up, up + late),
    (1, 0, 99, 1, 1 << 40),
  ]
  _ = pass_of(3, rows, 3_000_000) catch BigStarved(starved) {
    expect starved.shortages.map(shortage => shortage.edge) == [1, 2]
    return
  }

  panic("the loop starves")
}
