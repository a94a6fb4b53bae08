// Draws random graphs for the tests of nested forms.

import dataflow { Graph }
import random
import ./model { balanced_graph, plain_runs, shuffled, unconnected }

// Returns a graph whose rates agree, and whose feedback edges often have just enough items, or just
// too few, for some number of rounds. A quarter of such graphs have several parts.
pub fn feedback_graph(edit rng: random.Rng, node_count: Int) -> Graph {
  var graph = unconnected(node_count)
  drawn = balanced_graph(edit rng, node_count, rng.below(6), 12)
  runs = plain_runs(node_count, drawn.edges) else panic("the rates agree")
  cut = if rng.below(4) == 0 { rng.below(node_count) } else { 0 }
  for edge in drawn.edges {
    if (edge.from < cut) != (edge.to < cut) { continue }
    round = edge.consumes * runs[edge.to] / (1 + rng.below(3))
    initial = if edge.initial == 0 { 0 } else { max(round - rng.below(2), edge.consumes) }
    graph.connect(edge.from, edge.to, edge.produces, edge.consumes, initial) catch _ {
      panic("the edge is valid")
    }
  }

  shuffled(edit rng, graph)
}

pub fn connect_forward(edit graph: Graph, edit rng: random.Rng, counts: [Int], from: Int, to: Int) {
  scale = 1 + rng.below(3)
  common = counts[from].gcd(counts[to])
  graph.connect(from, to, counts[to] / common * scale, counts[from] / common * scale) catch _ {
    panic("the edge is valid")
  }
}

// Returns a connected graph with no feedback or initial items.
pub fn forward_graph(edit rng: random.Rng, node_count: Int, extra_edges: Int) -> Graph {
  var graph = unconnected(node_count), ranks = List.filled_by(node_count, node => node)
  rng.shuffle(edit ranks)
  counts = List.filled_by(
    node_count,
    _ => (1 << rng.below(3)) * [1, 3][rng.below(2)] * [1, 1, 5][rng.below(3)],
  )
  for done in 1..node_count + extra_edges {
    node = if done < node_count { done } else { 1 + rng.below(node_count - 1) }
    other = rng.below(node)
    (from, to) = if ranks[node] < ranks[other] { (node, other) } else { (other, node) }
    connect_forward(edit graph, edit rng, counts, from, to)
  }

  graph
}

// Draws a form, and returns for each of its nodes the loops around it, as (number, count).
pub fn drawn_loops(edit rng: random.Rng, node_count: Int) -> List<List<(Int, Int)>> {
  var open = List<(Int, Int)>(), around = List<List<(Int, Int)>>()
  for node in 0..node_count {
    if rng.below(3) == 0 { open.truncate(Size(rng.below(open.size + 1))) }
    if rng.below(2) == 0 and open.size < 8 { open.push((node, 2 + rng.below(6))) }
    around.push(open)
  }

  around
}

// A store sends a frame of `2 * half` blocks through some stages, which run 1, 2 or 4 times for
// each. About half of it is waiting at each end, and `delays` edges get one more item.
pub fn drawn_ring(seed: u64, half: Int, delays: Int) -> Graph {
  var rng = random.new(seed)
  runs = List.filled_by(1 + rng.below(40), _ => 1 << rng.below(3))
  var graph = unconnected(runs.size + 1), extra = List.filled(runs.size, 0)
  for _ in 0..delays { extra[rng.below(runs.size)] += 1 }

  (store, last, skew) = (runs.size, runs.size - 1, rng.below(10))
  graph.connect(store, 0, 2 * half * runs[0], 1, (half + skew) * runs[0] + extra[0])
  graph.connect(last, store, 1, 2 * half * runs[last], (half - skew) * runs[last])
  for stage in 1..runs.size {
    graph.connect(stage - 1, stage, runs[stage], runs[stage - 1], extra[stage])
    if rng.below(4) == 0 { graph.connect(stage, stage, 1, 1, 1) }
  }

  shuffled(edit rng, graph)
}

// A ring whose nodes are nearly always named again. A source makes it repeat, and it may feed a
// node that's named once.
pub fn knotted_graph(edit rng: random.Rng) -> Graph {
  size = 2 + rng.below(3)
  counts = List.filled_by(size, node => 1 + rng.below(if node == 0 { 3 } else { 150 }))
  var graph = unconnected(size + 2)
  for from in 0..size {
    to = (from + 1) % size
    initial = counts[from] + rng.below(counts[from] * counts[to] / 2 + 1)
    graph.connect(from, to, counts[to], counts[from], initial)
  }

  graph.connect(size, 0, 1 + rng.below(30), 1)
  if rng.below(3) == 0 { graph.connect(0, size + 1, 1 + rng.below(12), 1) }
  graph
}
