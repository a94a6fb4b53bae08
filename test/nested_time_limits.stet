// Fails if nested loops are too slow, since their time should grow in step with the graph. Each
// shape is timed against a plain chain of its size, so that the machine's speed doesn't matter.

import dataflow { Graph }
import random
import ./support/answers { fitted_summary, timed }
import ./support/shapes { chain, unconnected }
import ./support/sketches { Sketch }

// These shapes take a few times as long as the chain. If that grew with the square of their size,
// it would be hundreds.
const most_times_slower = 40

data TooSlow { shape: Text, time: Duration, allowed: Duration }

fn time_for_chain(node_count: Int) -> Duration {
  graph = chain(node_count)
  started = Clock.monotonic()
  _ = dataflow.nested_schedule(graph, node_count)
  Clock.monotonic() - started
}

// The answer has to start with `expected`, and come in time.
fn check_in_time(shape: Str, graph: Graph, expected: Str, max_mentions: Size = 1_000_000) {
  allowed = time_for_chain(max(graph.names.size, graph.edges.size)) * most_times_slower
  answer = timed("{shape}, given {allowed.ms()} ms", () => fitted_summary(graph, max_mentions, 255))
  answer.verify(answer.text.starts_with(expected))
  if answer.time > allowed { fail TooSlow { shape, time: answer.time, allowed } }
}

// Each worker's loop with the hub has just enough items for these rates.
fn hub(workers: Int, produces: Int, consumes: Int) -> Graph {
  var graph = unconnected(workers + 1)
  for worker in 1..=workers {
    graph.connect(0, worker, produces, consumes)
    graph.connect(worker, 0, consumes, produces, produces + consumes - 1)
  }

  graph
}

// Each queue of a chain has an edge back, which says how much room it has.
fn back_pressure(node_count: Int, room: Int) -> Graph {
  var graph = unconnected(node_count)
  for node in 1..node_count {
    graph.connect(node - 1, node, 1, 1)
    graph.connect(node, node - 1, 1, 1, room)
  }

  graph
}

// Each channel takes its rate of items from the source at once, and has a delay before the sum.
fn filter_bank(channels: [(Int, Int)]) -> Graph {
  var graph = unconnected(2)
  for (rate, delay) in channels {
    channel = graph.add_node("c{graph.names.size - 2}")
    graph.connect(0, channel, 1, rate)
    graph.connect(channel, 1, rate, 1, delay)
  }

  graph
}

// ## Drawn shapes

// Half of the graphs are built in a random order.
fn built_either_way(take sketch: Sketch, edit rng: random.Rng) -> Graph {
  if rng.below(2) == 0 { sketch.built_shuffled(edit rng) } else { sketch.built() }
}

// A few hubs share the other nodes between them, and every loop has just enough items.
fn drawn_hubs(edit rng: random.Rng, node_count: Int) -> Graph {
  var sketch = Sketch(:unreduced)
  hubs = 1 + rng.below(3)
  _ = sketch.node(7)
  for size in 1..node_count {
    (from, to) = (Size(rng.below(min(size, hubs))), sketch.node(5 + rng.below(5)))
    (produces, consumes) = (sketch.runs[to], sketch.runs[from])
    sketch.edge(from, to)
    sketch.edge(to, from, produces + consumes - produces.gcd(consumes))
  }

  built_either_way(sketch, edit rng)
}

// A chain with mixed rates and a few delays. Each node has an edge back to one shortly before it.
fn drawn_chain(edit rng: random.Rng, node_count: Int) -> Graph {
  var sketch = Sketch(:unreduced)
  (reach, delays) = (1 + rng.below(3), rng.below(4))
  _ = sketch.node(1)
  for _ in 1..node_count {
    node = sketch.node([1, 2, 3, 4, 6, 12][rng.below(6)])
    sketch.delayed_edge(node - 1, node, is_delayed: rng.below(node_count) < delays)
    sketch.delayed_edge(node, node - 1 - rng.below(min(reach, node)), is_delayed: true)
  }

  built_either_way(sketch, edit rng)
}

// A filter bank or two in a row, whose channels have a few stages. Any edge may have a delay, but
// for those of one slow channel.
fn drawn_banks(edit rng: random.Rng, node_count: Int) -> Graph {
  var sketch = Sketch(:unreduced)
  (banks, stages, delays, rates) =
    (1 + rng.below(2), 1 + rng.below(3), 1 + rng.below(4), 1 + rng.below(4))
  for _ in 0..=banks { _ = sketch.node(12) }
  for bank in 0..banks {
    slow = sketch.node(1)
    sketch.edge(bank, slow)
    sketch.edge(slow, bank + 1)
  }

  while sketch.runs.size < node_count {
    source = Size(rng.below(banks))
    var last = source
    for _ in 0..min(stages, node_count - sketch.runs.size) {
      stage = sketch.node([12, 6, 4, 3][rng.below(rates)])
      sketch.delayed_edge(replace(edit last, stage), stage, is_delayed: rng.below(4) < delays)
    }

    sketch.delayed_edge(last, source + 1, is_delayed: rng.below(4) < delays)
  }

  built_either_way(sketch, edit rng)
}

// A whole bank can share a loop, though each channel has a delay before and after its two stages.
fn repeating_bank(edit rng: random.Rng, channels: Int) -> Graph {
  var sketch = Sketch(:unreduced)
  (source, sum) = (sketch.node(2), sketch.node(2))
  sketch.edge(sketch.node(1), source)
  sketch.edge(source, sum)
  for _ in 0..channels {
    (first, second) = (sketch.node(2), sketch.node(2))
    sketch.delayed_edge(source, first, is_delayed: true)
    sketch.edge(first, second)
    sketch.delayed_edge(second, sum, is_delayed: true)
  }

  built_either_way(sketch, edit rng)
}

fn main() {
  var rng = random.new(1)
  for draw in 0..4 {
    check_in_time("drawn hubs {draw}", drawn_hubs(edit rng, 30_000), "too long", max_mentions: 100)
    check_in_time("drawn chain {draw}", drawn_chain(edit rng, 30_000), "30000 mentions")
  }

  for draw in 0..16 {
    check_in_time("drawn banks {draw}", drawn_banks(edit rng, 60_000), "60000 mentions")
  }

  check_in_time("repeating bank", repeating_bank(edit rng, 30_000), "60003 mentions")

  check_in_time("hub, refused", hub(50_000, 3, 4), "too long", max_mentions: 100)
  check_in_time("hub", hub(50_000, 3, 4), "100002 mentions, 600000 items")
  check_in_time("chain with room for 2", back_pressure(100_000, 2), "100000 mentions, 299997 items")
  check_in_time("chain with room for 1", back_pressure(100_000, 1), "100000 mentions, 199998 items")

  odd_delays =
    List.filled_by(100_000, channel => if channel == 0 { (2, 0) } else { (1, channel % 2 * 2) })
  check_in_time("bank with odd delays", filter_bank(odd_delays), "100002 mentions, 350001 items")
  any_delays = List.filled_by(100_000, _ => (1 << rng.below(4), rng.below(16)))
  check_in_time("bank with any delays", filter_bank(any_delays), "100002 mentions")
}
