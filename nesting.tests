import ./forms { text_of }
import ./rates
import ./samples { graph_of }

fn nested(node_count: Int, rows: [(Int, Int, Int, Int, Int)]) -> (Text, List<Size>) {
  graph = graph_of(node_count, rows)
  forest = Forest(graph)
  nesting = nest(graph, forest, rates.run_counts(graph, forest))
  (text_of(graph, nesting.form), nesting.leaders)
}

test "neighbors share as deep a loop as they can" {
  expect nested(4, [(0, 1, 4, 1, 0), (1, 2, 3, 1, 0), (2, 3, 1, 6, 0)]).0 == "a 2(2(b 3(c)) d)"
}

test "the edge with more to save gets its ends in one loop" {
  expect nested(3, [(0, 1, 30, 10, 0), (1, 2, 1, 2, 0)]).0 == "2(a 3(b)) 3(c)"
  expect nested(3, [(0, 1, 3, 1, 0), (1, 2, 10, 20, 0)]).0 == "2(a) 3(2(b) c)"

  // The first edge is busier, with 220 items to 200, but a loop would only halve its queue.
  expect nested(3, [(0, 1, 110, 22, 0), (1, 2, 20, 40, 0)]).0 == "2(a) 5(2(b) c)"
}

test "a consumer with all its input waiting goes first" {
  expect nested(2, [(0, 1, 3, 2, 6)]).0 == "3(b) 2(a)"
  expect nested(2, [(0, 1, 3, 2, 5)]).0 == "2(a) 3(b)"
}

test "a feedback loop with items for a round of its own is nested, with what it feeds" {
  rows = [(0, 1, 5, 1, 0), (1, 2, 8, 1, 0), (2, 1, 1, 8, 8), (2, 3, 1, 1, 0)]
  expect nested(4, rows) == ("a 5(b 8(c d))", [0, 1, 2, 3])
}

test "a knot is named by its leader, and is no larger than it has to be" {
  rows = [(0, 1, 4, 1, 0), (1, 2, 3, 2, 0), (2, 1, 2, 3, 4), (2, 0, 1, 6, 6)]
  expect nested(3, rows) == ("a 2(b)", [0, 1, 1])
}

test "parts are taken in the order of their first nodes" {
  expect nested(5, [(4, 0, 2, 1, 0), (3, 1, 1, 1, 0)]).0 == "e 2(a) d b c"
}
