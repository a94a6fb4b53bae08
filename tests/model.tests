// Compares the package with a slow, plain model, which shares no code with it.

import dataflow { Edge, Graph, Inconsistent, Schedule, Starved, TooLong }
import random

// Counts up from 1, always on the side of an edge that's behind. No graph here that can be balanced
// needs a count above 100.
pub fn plain_runs(node_count: Int, edges: [Edge]) -> List<Int>? {
  var runs = List.filled(node_count, 1)
  while runs.all(count => count <= 100) {
    edge = edges.first_where(edge => surplus(edge, runs) != 0) else return runs
    behind = if surplus(edge, runs) > 0 { edge.to } else { edge.from }
    runs[behind] += 1
  }

  none
}

fn surplus(edge: Edge, fired: [Int]) -> Int {
  fired[edge.from] * edge.produces - fired[edge.to] * edge.consumes
}

pub fn levels(edges: [Edge], fired: [Int]) -> List<Int> {
  edges.map(edge => edge.initial + surplus(edge, fired))
}

pub fn can_fire(edges: [Edge], fired: [Int], node: Int) -> Bool {
  edges.all(edge => edge.to != node or edge.initial + surplus(edge, fired) >= edge.consumes)
}

// Fires whatever can fire, up to `runs`, and returns how far each node got.
pub fn fire_eagerly(edges: [Edge], runs: [Int]) -> List<Int> {
  var fired = List.filled(runs.size, 0)
  loop {
    before = fired.sum()
    for node, count in runs {
      if fired[node] < count and can_fire(edges, fired, node) { fired[node] += 1 }
    }

    if fired.sum() == before { return fired }
  }
}

// Returns the least total of buffers over every order of the runs.
fn least_total(edges: [Edge], runs: [Int]) -> Int {
  start = List.filled(runs.size, 0)
  var states = Set.of([(start, levels(edges, start))])
  for _ in 0..runs.sum() {
    var next = Set<(List<Int>, List<Int>)>()
    for (fired, peaks) in states {
      for node, count in runs {
        if fired[node] == count or not can_fire(edges, fired, node) { continue }
        var after = copy fired
        after[node] += 1
        next.add((after, higher(peaks, levels(edges, after))))
      }
    }

    states = next
  }

  states.map(((_, peaks)) => peaks.sum()).min() else panic("the graph has a schedule")
}

pub fn higher(a: [Int], b: [Int]) -> List<Int> { List.filled_by(a.size, at => max(a[at], b[at])) }

// Labels each node with the lowest node that it's connected to.
pub fn plain_parts(node_count: Int, edges: [Edge]) -> List<Int> {
  var parts = List.filled_by(node_count, node => node)
  while edges.first_where(edge => parts[edge.from] != parts[edge.to]) is some(edge) {
    lowest = min(parts[edge.from], parts[edge.to])
    parts[edge.from] = lowest
    parts[edge.to] = lowest
  }

  parts
}

pub type Verdict = scheduled | inconsistent | starved

pub fn plain_verdict(graph: Graph) -> Verdict {
  runs = plain_runs(graph.names.size, graph.edges) else return :inconsistent
  if fire_eagerly(graph.edges, runs) == runs { :scheduled } else { :starved }
}

// Tests everything that the package says about a graph, and returns its verdict.
fn examine(graph: Graph) -> Verdict {
  found = dataflow.schedule(graph, 1_000) catch problem {
    match problem {
      Inconsistent(conflict) => {
        expect_disagreement(graph, conflict)
        return :inconsistent
      }
      Starved(starved) => {
        expect_starvation(graph, starved)
        return :starved
      }
      else => panic("the graph is small")
    }
  }

  expect_pass(graph, found)
  :scheduled
}

fn expect_pass(graph: Graph, found: Schedule) {
  var fired = List.filled(graph.names.size, 0), peaks = levels(graph.edges, fired)
  for node in found.order {
    expect can_fire(graph.edges, fired, node)
    fired[node] += 1
    peaks = higher(peaks, levels(graph.edges, fired))
  }

  expect levels(graph.edges, fired) == graph.edges.map(edge => Int(edge.initial))
  expect found.buffers == peaks
  expect found.runs.map(count => Int(count)) == fired
  expect plain_runs(graph.names.size, graph.edges) == fired

  parts = plain_parts(graph.names.size, graph.edges)
  expect found.order.map(node => parts[node]).is_sorted()
}

fn plain_route(nodes: [Int], are_forward: [Bool]) -> Text {
  var route = ""
  for at, node in nodes {
    route.add("n{node} {if are_forward[at] { "->" } else { "<-" }} ")
  }

  route + "n{nodes[0]}"
}

pub fn expect_disagreement(graph: Graph, conflict: Inconsistent) {
  var starts = List<Int>(), ends = List<Int>(), above = 1, below = 1
  for step in conflict.steps {
    edge = graph.edges[step.edge]
    starts.push(if step.is_forward { edge.from } else { edge.to })
    ends.push(if step.is_forward { edge.to } else { edge.from })
    above *= if step.is_forward { edge.produces } else { edge.consumes }
    below *= if step.is_forward { edge.consumes } else { edge.produces }
  }

  expect ends == starts[1..] + [starts[0]] and Set.of(starts).size == starts.size
  expect conflict.route == plain_route(starts, conflict.steps.map(step => step.is_forward))
  expect above != below
  expect "{conflict.numerator}" == "{above / above.gcd(below)}"
  expect "{conflict.denominator}" == "{below / above.gcd(below)}"
}

pub fn expect_starvation(graph: Graph, starved: Starved) {
  edges = starved.shortages.map(shortage => graph.edges[shortage.edge])
  starts = edges.map(edge => edge.from)
  expect edges.map(edge => edge.to) == starts[1..] + [starts[0]]
  expect Set.of(starts).size == starts.size
  expect starved.route == plain_route(starts.map(node => Int(node)), List.filled(starts.size, true))

  // The loop stops at the same place by itself, with no other edge to hold it up.
  fired = fire_eagerly(edges, List.filled(graph.names.size, 101))
  for at, shortage in starved.shortages {
    expect shortage.runs == fired[edges[at].to] and shortage.waiting == levels(edges, fired)[at]
  }
}

pub fn unconnected(node_count: Int) -> Graph {
  var graph = Graph()
  for node in 0..node_count { graph.add_node("n{node}") }
  graph
}

// Connects two nodes with rates that suit these counts.
pub fn connect_in_step(edit graph: Graph, edit rng: random.Rng, counts: [Int], from: Int, to: Int) {
  scale = 1 + rng.below(3)
  common = counts[from].gcd(counts[to])
  (produces, consumes) = (counts[to] / common * scale, counts[from] / common * scale)
  initial = if from >= to or rng.below(4) == 0 { rng.below(2 * (produces + consumes)) } else { 0 }
  graph.connect(from, to, produces, consumes, initial) catch _ { panic("the edge is valid") }
}

// Returns a connected graph whose rates agree, with this many edges more than a tree has.
pub fn balanced_graph(edit rng: random.Rng, node_count: Int, extra_edges: Int, most: Int) -> Graph {
  var graph = unconnected(node_count)
  counts = List.filled_by(node_count, _ => 1 + rng.below(most))
  for node in 1..node_count {
    other = rng.below(node)
    (from, to) = if rng.below(4) == 0 { (node, other) } else { (other, node) }
    connect_in_step(edit graph, edit rng, counts, from, to)
  }

  for _ in 0..extra_edges {
    (from, to) = (rng.below(node_count), rng.below(node_count))
    connect_in_step(edit graph, edit rng, counts, from, to)
  }

  graph
}

type Node = Int where 0 <= it <= 3
type SmallRate = Int where 1 <= it <= 4
type Initial = Int where 0 <= it <= 9

test "any small graph gets the model's answer" (
  rows: [(Node, Node, SmallRate, SmallRate, Initial)],
) {
  var graph = unconnected(4)
  for (from, to, produces, consumes, initial) in rows {
    graph.connect(from, to, produces, consumes, initial)
    expect examine(graph) == plain_verdict(graph)
  }
}

test "every small loop of two nodes gets the model's answer" {
  var graph = unconnected(2)
  graph.connect(0, 1, each(1..=4), each(1..=4), each(0..3))
  graph.connect(1, 0, each(1..=4), each(1..=4), each(0..7))
  expect examine(graph) == plain_verdict(graph)
}

test "tangled graphs whose rates agree get the model's answer" {
  var rng = random.new(1), verdicts = List<Verdict>()
  for round in 0..2_000 {
    graph = balanced_graph(edit rng, 2 + round % 9, round % 7, 12)
    verdicts.push(examine(graph))
    expect verdicts.last() == plain_verdict(graph)
  }

  expect verdicts.count(verdict => verdict == :scheduled) > 400
  expect verdicts.count(verdict => verdict == :starved) > 400
}

test "one wrong rate in a larger graph is shown on a loop through it" (seed: u64) {
  var rng = random.new(seed)
  var graph = balanced_graph(edit rng, 2 + rng.below(11), rng.below(8), 8)
  twin = graph.edges[rng.below(graph.edges.size)]

  // No other rate has 37 as a factor.
  graph.connect(twin.from, twin.to, twin.produces * 37, twin.consumes)
  mixed = shuffled(edit rng, graph)
  expect examine(mixed) == :inconsistent
  expect dataflow.run_counts(mixed) fails Inconsistent { .. }
}

test "a node that makes the pass too long hides no starved loop whose group fits" (seed: u64) {
  var rng = random.new(seed)
  var graph = balanced_graph(edit rng, 2 + rng.below(9), rng.below(7), 12)
  needed = (try plain_runs(graph.names.size, graph.edges)).sum()
  verdict = plain_verdict(graph)
  expect examine(shuffled(edit rng, graph)) == verdict

  graph.connect(0, graph.add_node("flooded"), 1 << 60, 1)
  if verdict == :starved {
    expect dataflow.schedule(graph, needed) fails Starved { .. }
  } else {
    expect dataflow.schedule(graph, needed) fails TooLong { .. }
  }
}

// Tries every feedback loop that continues `path` by itself. Returns the fewest runs that's more
// than any node of some starved loop gets.
pub fn soonest_stuck(graph: Graph, path: [Edge]) -> Int? {
  (start, at) = (path[0].from, path[path.size - 1].to)
  if at == start {
    fired = fire_eagerly(path, List.filled(graph.names.size, 13))
    most = try path.map(edge => fired[edge.to]).max()
    return if most < 13 { most + 1 } else { none }
  }

  graph.edges
    .filter(edge => edge.from == at and edge.to >= start and path.all(other => other.to != edge.to))
    .filter_map(edge => soonest_stuck(graph, path + [edge]))
    .min()
}

test "under any limit, a loop that gets stuck within it is found" {
  var rng = random.new(6), found_early = 0
  for round in 0..500 {
    graph = balanced_graph(edit rng, 2 + round % 5, 1 + round % 6, 12)
    needed = (try plain_runs(graph.names.size, graph.edges)).sum()
    soonest = graph.edges.filter_map(edge => soonest_stuck(graph, [edge])).min()
    for limit in 0..needed {
      _ = dataflow.schedule(graph, limit) catch problem {
        match problem {
          Starved(starved) => {
            expect_starvation(graph, starved)
            found_early += 1
          }
          TooLong(refusal) => {
            expect "{refusal.needed}" == "{needed}"
            if soonest is some(runs) { expect runs > max(limit, 1) }
          }
          else => panic("the rates agree, and are small")
        }

        continue
      }

      panic("the pass is longer than the limit")
    }
  }

  expect found_early > 1_000
}

test "graphs of several parts, with their nodes mixed together, get the model's answer" {
  var rng = random.new(5), scheduled = 0
  for round in 0..300 {
    var graph = unconnected(12), places = List.filled_by(12, node => node)
    rng.shuffle(edit places)
    for first in [0, 4, 8] {
      for edge in balanced_graph(edit rng, 1 + rng.below(4), round % 2, 6).edges {
        (from, to) = (places[first + edge.from], places[first + edge.to])
        graph.connect(from, to, edge.produces, edge.consumes, edge.initial)
      }
    }

    verdict = examine(graph)
    expect verdict == plain_verdict(graph)
    if verdict == :scheduled { scheduled += 1 }
  }

  expect scheduled > 150
}

test "with no loop in either direction, each buffer is the least that its edge could have" {
  var rng = random.new(2)
  for round in 0..300 {
    graph = balanced_graph(edit rng, 2 + round % 12, 0, 8)
    found = dataflow.schedule(graph, 1_000)
    for number, edge in graph.edges {
      alone = [Edge { ..edge, from: 0, to: 1 }]
      expect found.buffers[number] == least_total(alone, try plain_runs(2, alone))
    }
  }
}

test "with loops, the buffers' total is nearly always the least possible" {
  var rng = random.new(3), tried = 0, best = 0
  while tried < 500 {
    graph = balanced_graph(edit rng, 3 + tried % 3, 1 + rng.below(3), 4)
    found = dataflow.schedule(graph, 1_000) catch Starved(_) { continue }
    least = least_total(graph.edges, found.runs.map(count => Int(count)))
    tried += 1
    if found.buffers.sum() == least { best += 1 }
    expect found.buffers.sum() * 100 <= least * 125
  }

  expect best * 100 >= tried * 95
}

// Returns the same graph, with its nodes and its edges each in a random order.
pub fn shuffled(edit rng: random.Rng, graph: Graph) -> Graph {
  var mixed = unconnected(graph.names.size), edges = copy graph.edges
  var places = List.filled_by(graph.names.size, node => node)
  rng.shuffle(edit places)
  rng.shuffle(edit edges)
  for edge in edges {
    mixed.connect(places[edge.from], places[edge.to], edge.produces, edge.consumes, edge.initial)
  }

  mixed
}

// Joins two nodes by parallel branches. Returns the fewest items that they can hold between them
// for each run that `from` is ahead of `to`.
fn add_fork(edit graph: Graph, edit rng: random.Rng, from: Int, to: Int) -> Int {
  var width = 0
  for _ in 0..1 << rng.below(5) {
    rates = List.filled_by(1 + rng.below(3), _ => 1 + rng.below(3))
    var at = from
    for done, rate in rates {
      next = if done == rates.size - 1 { to } else { graph.add_node("branch") }
      graph.connect(at, next, rate, rate)
      at = next
    }

    width += rates.min() else panic("a branch has an edge")
  }

  width
}

test "a bypass through several forks holds its batch at the narrowest, however it's numbered" {
  var rng = random.new(7)
  batch = 100
  for round in 0..300 {
    var graph = unconnected(3), widths = List<Int>()
    graph.connect(0, 1, 1, batch)
    graph.connect(1, 2, batch, 1)
    var at = 0
    for left in reverse 0..2 + round % 3 {
      next = if left == 0 { 2 } else { graph.add_node("merge") }
      widths.push(add_fork(edit graph, edit rng, at, next))
      at = next
    }

    enough = graph.edges.sum(edge => Int(max(edge.produces, edge.consumes)))
      + (batch - 1) * (try widths.min())
    expect dataflow.schedule(shuffled(edit rng, graph), 100_000).buffers.sum() <= enough
  }
}

test "counting items in far smaller units only multiplies the buffers" {
  var rng = random.new(4)
  for round in 0..300 {
    graph = balanced_graph(edit rng, 2 + round % 6, round % 4, 8)
    var scaled = unconnected(graph.names.size)
    for edge in graph.edges {
      scaled.connect(
        edge.from,
        edge.to,
        edge.produces << 52,
        edge.consumes << 52,
        edge.initial << 52,
      )
    }

    found = dataflow.schedule(graph, 1_000) catch Starved(starved) {
      expect dataflow.schedule(scaled, 1_000) fails Starved { route: starved.route, .. }
      continue
    }

    expect dataflow.schedule(scaled, 1_000)
      == Schedule { ..found, buffers: found.buffers.map(size => size << 52) }
  }
}
