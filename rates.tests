import ./samples { graph_of }

fn solve(graph: Graph) -> List<Nat> { run_counts(graph, Forest(graph)) }

fn counts(graph: Graph) -> Text { solve(graph).map(count => "{count}").join(" ") }

fn complaint(graph: Graph) -> Text {
  _ = solve(graph) catch e { return "{e}" }
  "none"
}

test "three out and two in take two runs and three" {
  expect counts(graph_of(2, [(0, 1, 3, 2, 0)])) == "2 3"
  expect counts(graph_of(2, [(1, 0, 6, 4, 9)])) == "3 2"
}

test "the textbook converter from CD to DAT" {
  rows = [(0, 1, 1, 1, 0), (1, 2, 2, 3, 0), (2, 3, 2, 7, 0), (3, 4, 8, 7, 0), (4, 5, 5, 1, 0)]
  expect counts(graph_of(6, rows)) == "147 147 98 28 32 160"
}

test "a node with several consumers runs often enough for each" {
  expect counts(graph_of(4, [(0, 1, 1, 4, 0), (0, 2, 1, 6, 0), (0, 3, 1, 2, 0)])) == "12 3 2 6"
}

test "parts that aren't connected are each as small as they can be" {
  expect counts(graph_of(5, [(0, 3, 1, 2, 0), (1, 4, 3, 5, 0)])) == "2 5 1 1 3"
  expect counts(graph_of(0, [])) == ""
}

test "a feedback loop that gains items is shown, without the edges that lead to it" {
  graph = graph_of(3, [(0, 1, 5, 7, 0), (1, 2, 3, 2, 0), (2, 1, 1, 1, 4)])
  expect complaint(graph)
    == "the rates around b -> c -> b disagree: they multiply to 3/2, and not to 1"
}

test "two paths that meet at different rates are a loop too" {
  graph = graph_of(3, [(0, 1, 1, 2, 0), (1, 2, 1, 1, 0), (0, 2, 1, 1, 0)])
  expect complaint(graph)
    == "the rates around c <- a -> b -> c disagree: they multiply to 1/2, and not to 1"
}

test "an edge from a node to itself needs equal rates" {
  expect counts(graph_of(1, [(0, 0, 4, 4, 0)])) == "1"
  expect complaint(graph_of(1, [(0, 0, 4, 6, 9)]))
    == "the rates around a -> a disagree: they multiply to 2/3, and not to 1"
}

// Returns a ring of 128 doublings and then 128 halvings, closed by an edge with these rates.
fn mountain(produces: Int, consumes: Int) -> Graph {
  rows = List.filled_by(256, i => if i < 128 { (i, i + 1, 2, 1, 0) } else { (i, i + 1, 1, 2, 0) })
  graph_of(257, rows + [(256, 0, produces, consumes, 0)])
}

test "counts past 64 bits are exact, and so is the smallest disagreement among them" {
  most = Int.max_value()
  expect "{solve(mountain(most, most))[128]}" == "340282366920938463463374607431768211456"
  expect complaint(mountain(most, most - 1)).contains("multiply to {most}/{most - 1},")
}

test "rates that only agree in their low 64 bits disagree" {
  graph = graph_of(2, [(0, 1, (1 << 32) + 1, 1, 0), (1, 0, (1 << 32) + 1, (1 << 33) + 1, 0)])
  expect complaint(graph).contains("multiply to 18446744082299486209/8589934593,")
}
