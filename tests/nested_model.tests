// Compares the nested form with a slow, plain model, which shares no code with the package.

import big { Nat }
import dataflow {
  BigStarved, Edge, Graph, Inconsistent, NestedSchedule, Shortage, Starved, Term, TooManyMentions,
  nested_schedule,
}
import random
import ./drawn_graphs { connect_forward, drawn_loops, drawn_ring, feedback_graph, forward_graph }
import ./model {
  Verdict, balanced_graph, can_fire, connect_in_step, expect_disagreement, expect_starvation,
  fire_eagerly, higher, levels, plain_parts, plain_runs, plain_verdict, shuffled, soonest_stuck,
  unconnected,
}

pub fn small(number: Nat) -> Int { Int(number.to_u64() else panic("the graph is small")) }

pub fn big_of(number: Int) -> Nat { Nat.from_u64(u64(number)) }

// Lists the form's runs, or just its mentions, and tests the shape of each loop on the way.
pub fn nodes_in(form: [Term], unrolls: Bool) -> List<Int> {
  var nodes = List<Int>()
  for term in form {
    match term {
      :run(node) => nodes.push(node)
      :repeat(inner) => {
        expect inner.count.compare(big_of(2)) >= 0 and not inner.terms.is_empty()
        expect inner.terms is not [:repeat(_)]
        body = nodes_in(inner.terms, unrolls)
        for _ in 0..if unrolls { small(inner.count) } else { 1 } { nodes.extend(body) }
      }
    }
  }

  nodes
}

// Returns the most that each edge holds, or none if a node lacks its input.
fn peaks_in(edges: [Edge], node_count: Int, order: [Int]) -> List<Int>? {
  var fired = List.filled(node_count, 0), peaks = levels(edges, fired)
  for node in order {
    if not can_fire(edges, fired, node) { return none }
    fired[node] += 1
    peaks = higher(peaks, levels(edges, fired))
  }

  peaks
}

// A set of nodes has a bit for each.
fn has(set: Int, node: Int) -> Bool { ((set >> node) & 1) == 1 }

// Returns the least total of buffers among the forms that name each node once, if any works. A set
// of nodes takes as many rounds as it can, and a round is some of them and then the rest.
fn least_naming_once(edges: [Edge], runs: [Int]) -> Int? {
  if edges.any(edge => edge.from == edge.to and edge.initial < edge.consumes) { return none }

  var least = List<Int?>.filled(1 << runs.size, none)
  for set in 1..1 << runs.size {
    var rounds = 0
    for node, count in runs {
      if has(set, node) { rounds = rounds.gcd(count) }
    }

    if (set & (set - 1)) == 0 { least[set] = 0 }
    var first = (set - 1) & set
    while first > 0 {
      if least[first] is some(a)
          and least[set - first] is some(b)
          and rise_across(edges, runs, first, set - first, rounds) is some(rise) {
        least[set] = min(least[set] else Int.max_value(), a + b + rise)
      }

      first = (first - 1) & set
    }
  }

  (try least[least.size - 1]) + edges.sum(edge => Int(edge.initial))
}

fn rise_across(edges: [Edge], runs: [Int], first: Int, rest: Int, rounds: Int) -> Int? {
  var rise = 0
  for edge in edges {
    items = runs[edge.from] / rounds * edge.produces
    if has(first, edge.from) and has(rest, edge.to) { rise += items }
    if has(rest, edge.from) and has(first, edge.to) and edge.initial < items { return none }
  }

  rise
}

// Returns every form that names each of the set's nodes once and gives them these runs, unrolled.
fn all_naming_once(set: Int, runs: [Int]) -> Set<List<Int>> {
  nodes = List.filled_by(runs.size, node => node).filter(node => has(set, node))
  if nodes is [node] { return Set.of([List.filled(runs[node], node)]) }

  var orders = Set<List<Int>>()
  for count in 1..=runs[nodes[0]] {
    if nodes.any(node => runs[node] % count != 0) { continue }
    each_round = runs.map(total => total / count)
    for first in 1..set {
      if (first & set) != first { continue }
      for a in all_naming_once(first, each_round) {
        for b in all_naming_once(set - first, each_round) {
          orders.add(List.filled(count, a + b).flat_map(round => round))
        }
      }
    }
  }

  orders
}

test "the model's least total is that of all the forms, tried one by one" {
  var rng = random.new(1), workable = 0
  for round in 0..200 {
    graph = balanced_graph(edit rng, 2 + round % 3, round % 4, 6)
    runs = try plain_runs(graph.names.size, graph.edges)
    least = all_naming_once((1 << runs.size) - 1, runs)
      .filter_map(order => peaks_in(graph.edges, runs.size, order)?.sum())
      .min()

    expect least_naming_once(graph.edges, runs) == least
    if least is not none { workable += 1 }
  }

  expect 50 < workable < 150
}

// Returns the nodes that items flow to from this one, and back again.
fn group_of(graph: Graph, node: Int) -> List<Int> {
  List
    .filled_by(graph.names.size, other => other)
    .filter(other => flows(graph, node, other) and flows(graph, other, node))
}

fn flows(graph: Graph, from: Int, to: Int) -> Bool {
  var reached: List<Int> = [from]
  while graph.edges.first_where(edge => reached.has(edge.from) and not reached.has(edge.to))
      is some(edge) {
    reached.push(edge.to)
  }

  reached.has(to)
}

// Returns the most mentions that the node may have: its runs in its group's own pass, if that group
// can't name its nodes once.
fn mentions_allowed(graph: Graph, node: Int) -> Int? {
  group = group_of(graph, node)
  edges = graph.edges.filter_map(edge => Edge {
    ..edge,
    from: Size(try group.find(edge.from)),
    to: Size(try group.find(edge.to)),
  })

  runs = try plain_runs(group.size, edges)
  if least_naming_once(edges, runs) is none { runs[try group.find(node)] } else { 1 }
}

fn expect_form(graph: Graph, plan: NestedSchedule, limit: Size) {
  runs = plain_runs(graph.names.size, graph.edges) else panic("the rates agree")
  (order, mentions) = (nodes_in(plan.form, unrolls: true), nodes_in(plan.form, unrolls: false))
  expect plan.runs.map(small) == runs and mentions.size <= limit
  expect peaks_in(graph.edges, runs.size, order) == plan.buffers.map(small)

  parts = plain_parts(runs.size, graph.edges)
  expect order.map(node => parts[node]).is_sorted()

  can_name_once = least_naming_once(graph.edges, runs) is not none
  for node, count in runs {
    expect order.count(other => other == node) == count
    most = if can_name_once { 1 } else { mentions_allowed(graph, node) else 0 }
    expect mentions.count(other => other == node) <= most
  }
}

// Tests everything that the call says about a graph. It returns none for a refusal for length.
fn examine(graph: Graph, limit: Size) -> Verdict? {
  plan = nested_schedule(graph, limit) catch problem {
    match problem {
      Inconsistent(conflict) => {
        expect_disagreement(graph, conflict)
        return :inconsistent
      }
      BigStarved(starved) => {
        expect_starvation(graph, narrowed(starved))
        return :starved
      }
      TooManyMentions(refusal) => {
        expect refusal.limit == limit and small(refusal.enough) > limit
        expect examine(graph, Size(small(refusal.enough))) == plain_verdict(graph)
        return none
      }
    }
  }

  expect_form(graph, plan, limit)
  :scheduled
}

fn narrowed(starved: BigStarved) -> Starved {
  shortages = starved.shortages.map(shortage => Shortage {
    edge: shortage.edge,
    runs: Size(small(shortage.runs)),
    waiting: shortage.waiting,
  })

  Starved { shortages, route: starved.route }
}

// Tries the limit that's promised to be enough, and another.
fn expect_models_answer(graph: Graph, limit: Size) {
  verdict = plain_verdict(graph)
  if verdict == :inconsistent { return expect_verdict(graph, limit, verdict) }

  enough = List.filled_by(graph.names.size, node => mentions_allowed(graph, node) else 0).sum()
  expect_verdict(graph, Size(enough), verdict)
  if examine(graph, limit) is some(found) {
    expect found == verdict
  } else {
    expect limit < enough
    soonest = graph.edges.filter_map(edge => soonest_stuck(graph, [edge])).min()
    if soonest is some(runs) { expect runs > max(limit, 1) }
  }
}

fn expect_verdict(graph: Graph, limit: Size, verdict: Verdict) {
  expect examine(graph, limit) == verdict
}

type Node = Int where 0 <= it <= 3
type SmallRate = Int where 1 <= it <= 4
type Initial = Int where 0 <= it <= 9
type Limit = Int where 0 <= it <= 12

test "any small graph gets the model's answer" (
  rows: [(Node, Node, SmallRate, SmallRate, Initial)],
  limit: Limit,
) {
  var graph = unconnected(4)
  for (from, to, produces, consumes, initial) in rows {
    graph.connect(from, to, produces, consumes, initial)
    expect_models_answer(graph, limit)
  }
}

test "tangled graphs whose rates agree get the model's answer" (seed: u64) {
  var rng = random.new(seed)
  expect_models_answer(feedback_graph(edit rng, 2 + rng.below(6)), Size(rng.below(20)))
}

test "the tangled graphs include many that name nodes again, and many that starve" {
  var rng = random.new(2), repeating = 0, starving = 0
  for round in 0..600 {
    graph = feedback_graph(edit rng, 2 + round % 5)
    expect_models_answer(graph, Size(rng.below(12)))
    plan = nested_schedule(graph, 1_000) catch BigStarved(_) {
      starving += 1
      continue
    }

    if nodes_in(plan.form, unrolls: false).size > graph.names.size { repeating += 1 }
  }

  expect repeating > 50 and starving > 50 and repeating + starving < 400
}

test "a lone loop with a node that can never run starves under a limit of 0" (seed: u64) {
  var rng = random.new(seed)
  size = 2 + rng.below(7)
  counts = List.filled_by(size, _ => 1 + rng.below(12))
  var ring = unconnected(size)
  for node in 0..size {
    connect_in_step(edit ring, edit rng, counts, node, (node + 1) % size)
  }

  graph = shuffled(edit rng, ring)
  if fire_eagerly(ring.edges, counts).has(0) { expect_verdict(graph, 0, :starved) }
}

// Returns the total of the form's buffers, and the least for any form that names each node once.
fn totals(graph: Graph) -> (Int, Int)? {
  least = try least_naming_once(graph.edges, try plain_runs(graph.names.size, graph.edges))
  plan = nested_schedule(graph, graph.names.size) catch _ { panic("a form names each node once") }
  (plan.buffers.sum(small), least)
}

fn least_multiple(edge: Edge) -> Int {
  edge.produces / edge.produces.gcd(edge.consumes) * edge.consumes
}

test "if every edge can have the least common multiple of its rates, it does" {
  var rng = random.new(3), possible = 0
  for round in 0..1_000 {
    graph = forward_graph(edit rng, 3 + round % 5, round % 4)
    (total, least) = try totals(graph)
    if least != graph.edges.sum(least_multiple) { continue }
    expect total == least
    possible += 1
  }

  expect possible > 200
}

test "the buffers' total is nearly always the least for a form that names each node once" {
  var rng = random.new(4), tried = 0, best = 0
  shape = each("tree", "bypasses", "feedback")
  while tried < 1_000 {
    size = 3 + tried % 6
    graph = match shape {
      "tree" => forward_graph(edit rng, size, 0)
      "bypasses" => forward_graph(edit rng, size, 1 + rng.below(4))
      else => feedback_graph(edit rng, size)
    }

    (total, least) = totals(graph) else continue
    tried += 1
    if total == least { best += 1 }
    expect total * 100 <= least * 155
  }

  expect best * 100 >= tried * 95
}

fn product(loops: [(Int, Int)]) -> Int {
  var total = 1
  for (_, count) in loops { total *= count }
  total
}

test "a larger graph that's drawn around such a form gets those buffers too" (seed: u64) {
  var rng = random.new(seed)
  around = drawn_loops(edit rng, 60)
  counts = around.map(loops => product(loops))
  var graph = unconnected(60)
  for _ in 0..200 {
    from = rng.below(59)
    to = from + 1 + rng.below(min(59 - from, 12))
    shared = around[from].filter(outer => around[to].has(outer))
    if product(shared) == counts[from].gcd(counts[to]) {
      connect_forward(edit graph, edit rng, counts, from, to)
    }
  }

  mixed = shuffled(edit rng, graph)
  expect nested_schedule(mixed, 60).buffers.map(small) == mixed.edges.map(least_multiple)
}

// A chain's nodes can only come in one order, so its best form is found over stretches of them.
fn least_for_chain(edges: [Edge], runs: [Int]) -> Int {
  var least = List.filled(runs.size, List.filled(runs.size, 0))
  for first in reverse 0..runs.size {
    var rounds = runs[first]
    for last in first + 1..runs.size {
      rounds = rounds.gcd(runs[last])
      least[first][last] = Int.max_value()
      for at in first..last {
        total = least[first][at] + runs[at] / rounds * edges[at].produces + least[at + 1][last]
        least[first][last] = min(least[first][last], total)
      }
    }
  }

  least[0][runs.size - 1]
}

test "a long chain's total is close to the least" {
  var rng = random.new(5)
  for _ in 0..200 {
    runs = List.filled_by(
      50,
      _ => [1, 2, 4, 8][rng.below(4)] * [1, 3, 9][rng.below(3)] * [1, 5, 7][rng.below(3)],
    )
    var graph = unconnected(runs.size)
    for node in 1..runs.size { connect_forward(edit graph, edit rng, runs, node - 1, node) }

    total = nested_schedule(graph, runs.size).buffers.sum(small)
    expect total * 100 <= least_for_chain(graph.edges, runs) * 104
  }
}

// ## Rings with a split frame

// Returns the form's length, which mustn't have been bought with larger buffers.
fn mentions_for(graph: Graph) -> Int {
  plan = nested_schedule(graph, 1_000_000)
  expect plan.buffers.sum(small) <= dataflow.schedule(graph, 1_000_000).buffers.sum()
  nodes_in(plan.form, unrolls: false).size
}

test "any ring with a split frame names each stage twice, however it's built" (seed: u64) {
  graph = drawn_ring(seed, half: 10, delays: 0)
  expect mentions_for(graph) == 2 * graph.names.size - 1
}

test "a ring with delays gets no longer a form for a longer frame" (seed: u64) {
  delays = 1 + Int(seed % 20)
  expect mentions_for(drawn_ring(seed, 300, delays)) == mentions_for(drawn_ring(seed, 200, delays))
}
