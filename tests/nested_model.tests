// A slow, plain model of `nested_schedule`, which shares no code with the package.

import big { Nat }
import dataflow { Edge, Graph, Term }
import random
import ./model { balanced_graph, can_fire, higher, levels, plain_runs }

pub fn small(number: Nat) -> Int { Int(number.to_u64() else panic("the graph is small")) }

pub fn big_of(number: Int) -> Nat { Nat.from_u64(u64(number)) }

// Lists the form's runs, or just its mentions, and tests the shape of each loop on the way.
pub fn nodes_in(form: [Term], unrolls: Bool) -> List<Int> {
  var nodes = List<Int>()
  for term in form {
    match term {
      :run(node) => nodes.push(node)
      :repeat(inner) => {
        expect inner.count.compare(big_of(2)) >= 0 and not inner.terms.is_empty()
        expect inner.terms is not [:repeat(_)]
        body = nodes_in(inner.terms, unrolls)
        for _ in 0..if unrolls { small(inner.count) } else { 1 } { nodes.extend(body) }
      }
    }
  }

  nodes
}

// Returns the most that each edge holds, or none if a node lacks its input.
pub fn peaks_in(edges: [Edge], node_count: Int, order: [Int]) -> List<Int>? {
  var fired = List.filled(node_count, 0), peaks = levels(edges, fired)
  for node in order {
    if not can_fire(edges, fired, node) { return none }
    fired[node] += 1
    peaks = higher(peaks, levels(edges, fired))
  }

  peaks
}

// A set of nodes has a bit for each.
fn has(set: Int, node: Int) -> Bool { ((set >> node) & 1) == 1 }

// Returns the least total of buffers among the forms that name each node once, if any works. A set
// of nodes takes as many rounds as it can, and a round is some of them and then the rest.
pub fn least_naming_once(edges: [Edge], runs: [Int]) -> Int? {
  if edges.any(edge => edge.from == edge.to and edge.initial < edge.consumes) { return none }

  var least = List<Int?>.filled(1 << runs.size, none)
  for set in 1..1 << runs.size {
    var rounds = 0
    for node, count in runs {
      if has(set, node) { rounds = rounds.gcd(count) }
    }

    if (set & (set - 1)) == 0 { least[set] = 0 }
    var first = (set - 1) & set
    while first > 0 {
      if least[first] is some(a)
          and least[set - first] is some(b)
          and rise_across(edges, runs, first, set - first, rounds) is some(rise) {
        least[set] = min(least[set] else Int.max_value(), a + b + rise)
      }

      first = (first - 1) & set
    }
  }

  (try least[least.size - 1]) + edges.sum(edge => Int(edge.initial))
}

fn rise_across(edges: [Edge], runs: [Int], first: Int, rest: Int, rounds: Int) -> Int? {
  var rise = 0
  for edge in edges {
    items = runs[edge.from] / rounds * edge.produces
    if has(first, edge.from) and has(rest, edge.to) { rise += items }
    if has(rest, edge.from) and has(first, edge.to) and edge.initial < items { return none }
  }

  rise
}

// Returns every form that names each of the set's nodes once and gives them these runs, unrolled.
fn all_naming_once(set: Int, runs: [Int]) -> Set<List<Int>> {
  nodes = List.filled_by(runs.size, node => node).filter(node => has(set, node))
  if nodes is [node] { return Set.of([List.filled(runs[node], node)]) }

  var orders = Set<List<Int>>()
  for count in 1..=runs[nodes[0]] {
    if nodes.any(node => runs[node] % count != 0) { continue }
    each_round = runs.map(total => total / count)
    for first in 1..set {
      if (first & set) != first { continue }
      for a in all_naming_once(first, each_round) {
        for b in all_naming_once(set - first, each_round) {
          orders.add(List.filled(count, a + b).flat_map(round => round))
        }
      }
    }
  }

  orders
}

test "the model's least total is that of all the forms, tried one by one" {
  var rng = random.new(1), workable = 0
  for round in 0..200 {
    graph = balanced_graph(edit rng, 2 + round % 3, round % 4, 6)
    runs = try plain_runs(graph.names.size, graph.edges)
    least = all_naming_once((1 << runs.size) - 1, runs)
      .filter_map(order => peaks_in(graph.edges, runs.size, order)?.sum())
      .min()

    expect least_naming_once(graph.edges, runs) == least
    if least is not none { workable += 1 }
  }

  expect 50 < workable < 150
}

// Returns the nodes that items flow to from this one, and back again.
fn group_of(graph: Graph, node: Int) -> List<Int> {
  List
    .filled_by(graph.names.size, other => other)
    .filter(other => flows(graph, node, other) and flows(graph, other, node))
}

fn flows(graph: Graph, from: Int, to: Int) -> Bool {
  var reached: List<Int> = [from]
  while graph.edges.first_where(edge => reached.has(edge.from) and not reached.has(edge.to))
      is some(edge) {
    reached.push(edge.to)
  }

  reached.has(to)
}

// Returns the most mentions that the node may have: its runs in its group's own pass, if that group
// can't name its nodes once.
pub fn mentions_allowed(graph: Graph, node: Int) -> Int? {
  group = group_of(graph, node)
  edges = graph.edges.filter_map(edge => Edge {
    ..edge,
    from: Size(try group.find(edge.from)),
    to: Size(try group.find(edge.to)),
  })

  runs = try plain_runs(group.size, edges)
  if least_naming_once(edges, runs) is none { runs[try group.find(node)] } else { 1 }
}

// A chain's nodes can only come in one order, so its best form is found over stretches of them.
pub fn least_for_chain(edges: [Edge], runs: [Int]) -> Int {
  var least = List.filled(runs.size, List.filled(runs.size, 0))
  for first in reverse 0..runs.size {
    var rounds = runs[first]
    for last in first + 1..runs.size {
      rounds = rounds.gcd(runs[last])
      least[first][last] = Int.max_value()
      for at in first..last {
        total = least[first][at] + runs[at] / rounds * edges[at].produces + least[at + 1][last]
        least[first][last] = min(least[first][last], total)
      }
    }
  }

  least[0][runs.size - 1]
}
