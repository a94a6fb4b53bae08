// Compares `nested_schedule` with its plain model.

import dataflow {
  BigStarved, Edge, Graph, Inconsistent, NestedSchedule, Shortage, Starved, TooManyMentions,
  nested_schedule,
}
import random
import ./drawn_graphs { connect_forward, drawn_loops, drawn_ring, feedback_graph, forward_graph }
import ./model {
  Verdict, connect_in_step, expect_disagreement, expect_starvation, fire_eagerly, plain_parts,
  plain_runs, plain_verdict, shuffled, soonest_stuck, unconnected,
}
import ./nested_model {
  least_for_chain, least_naming_once, mentions_allowed, nodes_in, peaks_in, small,
}

fn expect_form(graph: Graph, plan: NestedSchedule, limit: Size) {
  runs = plain_runs(graph.names.size, graph.edges) else panic("the rates agree")
  (order, mentions) = (nodes_in(plan.form, unrolls: true), nodes_in(plan.form, unrolls: false))
  expect plan.runs.map(small) == runs and mentions.size <= limit
  expect peaks_in(graph.edges, runs.size, order) == plan.buffers.map(small)

  parts = plain_parts(runs.size, graph.edges)
  expect order.map(node => parts[node]).is_sorted()

  can_name_once = least_naming_once(graph.edges, runs) is not none
  for node, count in runs {
    expect order.count(other => other == node) == count
    most = if can_name_once { 1 } else { mentions_allowed(graph, node) else 0 }
    expect mentions.count(other => other == node) <= most
  }
}

// Tests everything that the call says about a graph. It returns none for a refusal for length.
fn examine(graph: Graph, limit: Size) -> Verdict? {
  plan = nested_schedule(graph, limit) catch problem {
    match problem {
      Inconsistent(conflict) => {
        expect_disagreement(graph, conflict)
        return :inconsistent
      }
      BigStarved(starved) => {
        expect_starvation(graph, narrowed(starved))
        return :starved
      }
      TooManyMentions(refusal) => {
        expect refusal.limit == limit and small(refusal.enough) > limit
        expect examine(graph, Size(small(refusal.enough))) == plain_verdict(graph)
        return none
      }
    }
  }

  expect_form(graph, plan, limit)
  :scheduled
}

fn narrowed(starved: BigStarved) -> Starved {
  shortages = starved.shortages.map(shortage => Shortage {
    edge: shortage.edge,
    runs: Size(small(shortage.runs)),
    waiting: shortage.waiting,
  })

  Starved { shortages, route: starved.route }
}

// Tries the limit that's promised to be enough, and another.
fn expect_models_answer(graph: Graph, limit: Size) {
  verdict = plain_verdict(graph)
  if verdict == :inconsistent { return expect_verdict(graph, limit, verdict) }

  enough = List.filled_by(graph.names.size, node => mentions_allowed(graph, node) else 0).sum()
  expect_verdict(graph, Size(enough), verdict)
  if examine(graph, limit) is some(found) {
    expect found == verdict
  } else {
    expect limit < enough
    soonest = graph.edges.filter_map(edge => soonest_stuck(graph, [edge])).min()
    if soonest is some(runs) { expect runs > max(limit, 1) }
  }
}

fn expect_verdict(graph: Graph, limit: Size, verdict: Verdict) {
  expect examine(graph, limit) == verdict
}

type Node = Int where 0 <= it <= 3
type SmallRate = Int where 1 <= it <= 4
type Initial = Int where 0 <= it <= 9
type Limit = Int where 0 <= it <= 12

test "any small graph gets the model's answer" (
  rows: [(Node, Node, SmallRate, SmallRate, Initial)],
  limit: Limit,
) {
  var graph = unconnected(4)
  for (from, to, produces, consumes, initial) in rows {
    graph.connect(from, to, produces, consumes, initial)
    expect_models_answer(graph, limit)
  }
}

test "tangled graphs whose rates agree get the model's answer" (seed: u64) {
  var rng = random.new(seed)
  expect_models_answer(feedback_graph(edit rng, 2 + rng.below(6)), Size(rng.below(20)))
}

test "the tangled graphs include many that name nodes again, and many that starve" {
  var rng = random.new(2), repeating = 0, starving = 0
  for round in 0..600 {
    graph = feedback_graph(edit rng, 2 + round % 5)
    expect_models_answer(graph, Size(rng.below(12)))
    plan = nested_schedule(graph, 1_000) catch BigStarved(_) {
      starving += 1
      continue
    }

    if nodes_in(plan.form, unrolls: false).size > graph.names.size { repeating += 1 }
  }

  expect repeating > 50 and starving > 50 and repeating + starving < 400
}

test "a lone loop with a node that can never run starves under a limit of 0" (seed: u64) {
  var rng = random.new(seed)
  size = 2 + rng.below(7)
  counts = List.filled_by(size, _ => 1 + rng.below(12))
  var ring = unconnected(size)
  for node in 0..size {
    connect_in_step(edit ring, edit rng, counts, node, (node + 1) % size)
  }

  graph = shuffled(edit rng, ring)
  if fire_eagerly(ring.edges, counts).has(0) { expect_verdict(graph, 0, :starved) }
}

// Returns the total of the form's buffers, and the least for any form that names each node once.
fn totals(graph: Graph) -> (Int, Int)? {
  least = try least_naming_once(graph.edges, try plain_runs(graph.names.size, graph.edges))
  plan = nested_schedule(graph, graph.names.size) catch _ { panic("a form names each node once") }
  (plan.buffers.sum(small), least)
}

fn least_multiple(edge: Edge) -> Int {
  edge.produces / edge.produces.gcd(edge.consumes) * edge.consumes
}

test "if every edge can have the least common multiple of its rates, it does" {
  var rng = random.new(3), possible = 0
  for round in 0..1_000 {
    graph = forward_graph(edit rng, 3 + round % 5, round % 4)
    (total, least) = try totals(graph)
    if least != graph.edges.sum(least_multiple) { continue }
    expect total == least
    possible += 1
  }

  expect possible > 200
}

test "the buffers' total is nearly always the least for a form that names each node once" {
  var rng = random.new(4), tried = 0, best = 0
  shape = each("tree", "bypasses", "feedback")
  while tried < 1_000 {
    size = 3 + tried % 6
    graph = match shape {
      "tree" => forward_graph(edit rng, size, 0)
      "bypasses" => forward_graph(edit rng, size, 1 + rng.below(4))
      else => feedback_graph(edit rng, size)
    }

    (total, least) = totals(graph) else continue
    tried += 1
    if total == least { best += 1 }
    expect total * 100 <= least * 155
  }

  expect best * 100 >= tried * 95
}

fn product(loops: [(Int, Int)]) -> Int {
  var total = 1
  for (_, count) in loops { total *= count }
  total
}

test "a larger graph that's drawn around such a form gets those buffers too" (seed: u64) {
  var rng = random.new(seed)
  around = drawn_loops(edit rng, 60)
  counts = around.map(loops => product(loops))
  var graph = unconnected(60)
  for _ in 0..200 {
    from = rng.below(59)
    to = from + 1 + rng.below(min(59 - from, 12))
    shared = around[from].filter(outer => around[to].has(outer))
    if product(shared) == counts[from].gcd(counts[to]) {
      connect_forward(edit graph, edit rng, counts, from, to)
    }
  }

  mixed = shuffled(edit rng, graph)
  expect nested_schedule(mixed, 60).buffers.map(small) == mixed.edges.map(least_multiple)
}

test "a long chain's total is close to the least" {
  var rng = random.new(5)
  for _ in 0..200 {
    runs = List.filled_by(
      50,
      _ => [1, 2, 4, 8][rng.below(4)] * [1, 3, 9][rng.below(3)] * [1, 5, 7][rng.below(3)],
    )
    var graph = unconnected(runs.size)
    for node in 1..runs.size { connect_forward(edit graph, edit rng, runs, node - 1, node) }

    total = nested_schedule(graph, runs.size).buffers.sum(small)
    expect total * 100 <= least_for_chain(graph.edges, runs) * 104
  }
}

// ## Rings with a split frame

// Returns the form's length, which mustn't have been bought with larger buffers.
fn mentions_for(graph: Graph) -> Int {
  plan = nested_schedule(graph, 1_000_000)
  expect plan.buffers.sum(small) <= dataflow.schedule(graph, 1_000_000).buffers.sum()
  nodes_in(plan.form, unrolls: false).size
}

test "any ring with a split frame names each stage twice, however it's built" (seed: u64) {
  graph = drawn_ring(seed, half: 10, delays: 0)
  expect mentions_for(graph) == 2 * graph.names.size - 1
}

test "a ring with delays gets no longer a form for a longer frame" (seed: u64) {
  delays = 1 + Int(seed % 20)
  expect mentions_for(drawn_ring(seed, 300, delays)) == mentions_for(drawn_ring(seed, 200, delays))
}
