// Writes large graphs as nested loops, in the shapes that strain each part of that call. It prints
// the times, but only fails on a wrong answer.

import dataflow { Graph }
import random
import ./support/answers { nested_summary, timed }
import ./support/shapes { growing_chain, unconnected }
import ./support/sketches { Sketch }

fn drawn_runs(edit rng: random.Rng) -> Int {
  (1 << rng.below(11)) * 3.pow(rng.below(5)) * 5.pow(rng.below(3)) * 7.pow(rng.below(3))
}

fn mixed_chain(node_count: Int) -> Graph {
  var sketch = Sketch(:lowest_terms), rng = random.new(1)
  var last = sketch.node(1)
  for _ in 1..node_count { last = sketch.after(last, drawn_runs(edit rng)) }
  sketch.built()
}

// Its edges point either way, and some start with all their items.
fn tree(node_count: Int) -> Graph {
  var sketch = Sketch(:lowest_terms), rng = random.new(2)
  _ = sketch.node(1)
  for size in 1..node_count {
    (node, other) = (sketch.node(drawn_runs(edit rng)), Size(rng.below(size)))
    (from, to) = if rng.below(2) == 0 { (node, other) } else { (other, node) }
    sketch.delayed_edge(from, to, is_delayed: rng.below(8) == 0)
  }

  sketch.built()
}

// Splits a signal in two bands at half the rate, again and again, and returns the node that puts it
// back together.
fn add_bands(edit sketch: Sketch, input: Size, depth: Int) -> Size {
  if depth == 0 { return input }
  runs = sketch.runs[input]
  output = sketch.node(runs)
  for _ in 0..2 {
    band = sketch.after(sketch.after(input, runs), runs / 2)

    // allow(may-not-terminate): the depth counts down to 0.
    joined = add_bands(edit sketch, band, depth - 1)
    sketch.edge(joined, output)
  }

  output
}

fn tree_of_filters(depth: Int) -> Graph {
  var sketch = Sketch(:lowest_terms)
  input = sketch.node(1 << depth)
  _ = add_bands(edit sketch, input, depth)
  sketch.built()
}

// Every channel but one runs as often as the source and the sum.
fn wide_filter_bank(channels: Int) -> Graph {
  var sketch = Sketch(:lowest_terms)
  (source, sum) = (sketch.node(48_000), sketch.node(48_000))
  for channel in 0..channels {
    sketch.edge(sketch.after(source, if channel == 0 { 1 } else { 48_000 }), sum)
  }

  sketch.built()
}

// Each stage has two nodes, which both feed both of the next. The edges are added in a random
// order.
fn lattice(stages: Int) -> Graph {
  var sketch = Sketch(:lowest_terms), rng = random.new(3), pairs = List<(Size, Size)>()
  for node in 0..2 * stages {
    _ = sketch.node(if node == 0 { 1 } else { 1 << (10 + rng.below(10)) })
    if node >= 2 {
      pairs.extend([(node / 2 * 2 - 2, node), (node / 2 * 2 - 1, node)])
    }
  }

  rng.shuffle(edit pairs)
  for (from, to) in pairs { sketch.edge(from, to) }
  sketch.built()
}

// Every stage also takes input from some earlier one.
fn tangle(node_count: Int) -> Graph {
  var sketch = Sketch(:lowest_terms), rng = random.new(4)
  var last = sketch.node(1)
  for size in 1..node_count {
    last = sketch.after(last, drawn_runs(edit rng))
    sketch.edge(Size(rng.below(size)), last)
  }

  sketch.built()
}

// A store sends a frame through a ring of stages, which starts with this much of a frame at each
// end.
fn frame_ring(stages: Int, frame: Int, at_start: Int, at_end: Int) -> Graph {
  var sketch = Sketch(:lowest_terms)
  store = sketch.node(1)
  var last = sketch.node(frame)
  sketch.edge(store, last, at_start)
  for _ in 1..stages { last = sketch.after(last, frame) }
  sketch.edge(last, store, at_end)
  sketch.built()
}

// A loop with just enough items for these rates, which have no common factor.
fn tight_pair(up: Int, down: Int) -> Graph {
  var graph = Graph()
  (a, b) = (graph.add_node("a"), graph.add_node("b"))
  graph.connect(a, b, up, down)
  graph.connect(b, a, down, up, up + down - 1)
  graph
}

// The rates have no pattern, so they compound into counts of hundreds of bits.
fn wandering_chain(node_count: Int, max_rate: Int) -> Graph {
  var graph = unconnected(node_count), rng = random.new(5)
  for node in 1..node_count {
    graph.connect(node - 1, node, 1 + rng.below(max_rate), 1 + rng.below(max_rate))
  }

  graph
}

// Every channel has a loop, whose count has no divisor from 308 to 65,535.
fn awkward_filter_bank(channels: Int) -> Graph {
  var sketch = Sketch(:lowest_terms), rng = random.new(6)
  (source, sum) = (sketch.node(1), sketch.node(1))
  for _ in 0..channels {
    var count = 1
    for _ in 0..7 {
      count *= [257, 263, 269, 271, 277, 281, 283, 293, 307][rng.below(9)]
    }

    sketch.edge(sketch.after(source, count), sum)
  }

  sketch.built()
}

fn check(shape: Str, graph: Graph, expected: Str, max_mentions: Size = 1 << 56) {
  answer = timed(shape, () => nested_summary(graph, max_mentions))
  answer.verify(answer.text == expected)
}

fn check_within(shape: Str, graph: Graph, max_count: Int) {
  var form = ""
  answer = timed("{shape} within {max_count}", () => {
    plan = dataflow.nested_schedule_within(graph, graph.names.size, max_count)
    form = dataflow.form_text(graph, plan.form)
    "{form.count("(")} loops"
  })

  spaced = form.replace("(", " ")
  counts = spaced.words().filter(word => word[0].is_digit())
  answer.verify(counts.all(word => word.to_int() is some(count) and count <= max_count))
}

fn main() {
  check("chain", mixed_chain(5_000), "5000 mentions")
  check("long chain", mixed_chain(100_000), "100000 mentions")
  check("tree", tree(5_000), "5000 mentions")
  check("large tree", tree(100_000), "100000 mentions")
  check("tree of filters", tree_of_filters(10), "5116 mentions")
  check("large tree of filters", tree_of_filters(14), "81916 mentions")
  check("wide filter bank", wide_filter_bank(5_000), "5002 mentions")
  check("wider filter bank", wide_filter_bank(100_000), "100002 mentions")
  check("lattice", lattice(2_500), "5000 mentions")
  check("tangle", tangle(5_000), "5000 mentions")
  check("growing chain", growing_chain(1_000), "1000 mentions")
  check("frame ring", frame_ring(100_000, 1 << 40, 1 << 40, 0), "100001 mentions")
  check("split frame ring", frame_ring(100_000, 1 << 40, 1 << 39, 1 << 39), "200001 mentions")
  check("starved ring", frame_ring(100_000, 1 << 40, 1 << 39, 0), "100001 edges starve", 0)
  check(
    "endless pair",
    tight_pair((1 << 60) + 1, 1 << 60),
    "2305843009213693953 mentions are enough",
  )

  // These two lengths are what folding finds, and may not be the least.
  check("regular pair", tight_pair(10_000_001, 10_000_000), "4 mentions")
  check("irregular pair", tight_pair(1_346_269, 832_040), "25416 mentions")

  for max_count in [255, 65_535] {
    check_within("chain", mixed_chain(5_000), max_count)
    check_within("tree", tree(5_000), max_count)
    check_within("wandering chain", wandering_chain(5_000, 255), max_count)
  }

  check_within("awkward filter bank", awkward_filter_bank(5_000), 65_535)
  check_within("growing chain", growing_chain(1_000), 65_535)
  check_within("growing chain", growing_chain(1_000), 3)
}
