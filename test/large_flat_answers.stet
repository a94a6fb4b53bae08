// Schedules large graphs of the shapes that strain each part of the package. It prints the times,
// but only fails on a wrong answer.

import dataflow { Graph }
import random
import ./support/answers { flat_summary, timed }
import ./support/shapes { chain, growing_chain, unconnected }

const million = 1_000_000

fn ring(node_count: Int, produces: Int, initial: Int) -> Graph {
  var graph = chain(node_count)
  graph.connect(node_count - 1, 0, produces, 1, initial)
  graph
}

fn join(sources: Int) -> Graph {
  var graph = unconnected(sources + 1)
  for source in 1..=sources { graph.connect(source, 0, 1, 1) }
  graph
}

fn coprime_pair() -> Graph {
  var graph = unconnected(2)
  graph.connect(0, 1, 10 * million + 1, 10 * million - 1)
  graph
}

// A long chain works on batches, and a bypass has to hold a whole batch meanwhile.
fn bypassed_batch(stages: Int, batch: Int) -> Graph {
  var graph = chain(stages)
  (source, sink) = (graph.add_node("source"), graph.add_node("sink"))
  graph.connect(source, sink, 1, 1)
  graph.connect(source, 0, 1, batch)
  graph.connect(stages - 1, sink, batch, 1)
  graph
}

// A bypass forks into many branches, and can hold a batch once they've merged.
fn forked_bypass(branches: Int, batch: Int) -> Graph {
  var graph = unconnected(4 + branches)
  graph.connect(0, 1, 1, batch)
  graph.connect(1, 2, batch, 1)
  graph.connect(3, 2, 1, 1)
  for branch in 4..4 + branches {
    graph.connect(0, branch, 1, 1)
    graph.connect(branch, 3, 1, 1)
  }

  graph
}

// Each stage of a growing chain hands room back to the one before it, so all of them form one group
// that's far too long to try. The last loop has this much room, and starves with less than 4.
fn growing_loops(node_count: Int, last_room: Int) -> Graph {
  var graph = growing_chain(node_count)
  for node in 1..node_count {
    graph.connect(node, node - 1, 2, 3, if node == node_count - 1 { last_room } else { 4 })
  }

  graph
}

// A ring feeds a node that makes the whole pass too long.
fn ring_and_flood(node_count: Int, initial: Int) -> Graph {
  var graph = ring(node_count, 1, initial)
  graph.connect(0, graph.add_node("flooded"), 1 << 40, 1)
  graph
}

// A loop with just enough items takes twice this many runs to repeat, and feeds a node that makes
// the whole pass too long for any limit.
fn long_loop_and_flood(runs: Int) -> Graph {
  var graph = unconnected(3)
  graph.connect(0, 1, runs + 1, runs - 1)
  graph.connect(1, 0, runs - 1, runs + 1, 2 * runs - 1)
  graph.connect(1, 2, 1 << 60, 1)
  graph
}

// Stages run from 1 to 64 times each, and every stage also takes input from some earlier one.
fn tangle(node_count: Int) -> Graph {
  var graph = unconnected(node_count), rng = random.new(1)
  counts = List.filled_by(node_count, _ => 1 + rng.below(64))
  for node in 1..node_count {
    for source in [node - 1, rng.below(node)] {
      graph.connect(source, node, counts[node], counts[source])
    }
  }

  graph
}

fn check(shape: Str, graph: Graph, expected: Str, max_runs: Size = 100 * million) {
  answer = timed(shape, () => flat_summary(graph, max_runs))
  answer.verify(answer.text == expected)
}

fn main() {
  check("chain", chain(million), "1000000 runs, 999999 items")
  check("ring", ring(million, 1, 1), "1000000 runs, 1000000 items")
  check("empty ring", ring(million, 1, 0), "1000000 edges starve")
  check("gaining ring", ring(million, 2, 1), "1000000 edges disagree")
  check("join", join(million), "1000001 runs, 1000000 items")
  check("coprime pair", coprime_pair(), "20000000 runs, 19999999 items")
  check("bypassed batch", bypassed_batch(10_000, million), "2010000 runs, 3009999 items")
  check("forked bypass", forked_bypass(10_000, 1_000), "10003001 runs, 22998 items")
  check("growing chain", growing_chain(10_000), "a length of 15850 bits")
  check("growing loops", growing_loops(10_000, 4), "a length of 15850 bits")
  check("growing loops, one starved", growing_loops(10_000, 3), "2 edges starve")
  check("ring and flood", ring_and_flood(million, 1), "a length of 41 bits")
  check("empty ring and flood", ring_and_flood(million, 0), "1000000 edges starve")
  check("long loop and flood", long_loop_and_flood(1 << 44), "a length of 105 bits", 1 << 56)

  // This total is what the search finds, and may not be the least.
  check("tangle", tangle(10_000), "323547 runs, 11060265 items")
}
