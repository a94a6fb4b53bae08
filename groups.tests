import graph as graphs
import ./samples { graph_of }

test "two loops are separate groups if items only flow one way between them" {
  loops = [(0, 3, 1, 1, 0), (3, 0, 1, 1, 0), (1, 2, 1, 1, 0), (2, 1, 1, 1, 0)]
  groups = group_numbers(graph_of(5, loops[..] + [(2, 3, 1, 1, 0)]))
  expect groups[0] == groups[3] and groups[1] == groups[2] and Set.of(groups).size == 3
}

type Node = Int where 0 <= it <= 6

test "two nodes share a group just if each reaches the other" (arrows: [(Node, Node)]) {
  groups = group_numbers(graph_of(7, arrows.map(((from, to)) => (Int(from), Int(to), 1, 1, 0))))
  plain = try graphs.Graph.from_edges(7, arrows.map(((from, to)) => (Int(from), Int(to))))
  for a in 0..7 {
    for b in 0..7 {
      expect (groups[a] == groups[b]) == (plain.reached([a])[b] and plain.reached([b])[a])
    }
  }
}
