// What the package's claims mean. None of this runs, and none of it calls the code that it judges.

import ./flow_graph { Edge, Graph, Step, is_loop }
import ./forms { Term }

// ## Numbers of runs

// Every node runs, and every edge gains as many items as it loses.
pub spec fn balances(graph: Graph, runs: [Int]) -> Bool {
  all_run(graph, runs) and every edge in graph.edges { is_even(edge, runs) }
}

pub spec fn all_run(graph: Graph, runs: [Int]) -> Bool {
  runs.size == graph.names.size and every count in runs { count >= 1 }
}

pub spec fn is_even(edge: Edge, runs: [Int]) -> Bool {
  0 <= edge.from < runs.size
    and 0 <= edge.to < runs.size
    and runs[edge.from] * edge.produces == runs[edge.to] * edge.consumes
}

// A number for each node, of any size.
pub spec data Counts { runs: List<Int> }

// The rates agree.
pub spec fn is_consistent(graph: Graph) -> Bool {
  any counts: Counts { balances(graph, counts.runs) }
}

// The steps form a loop, and no counts balance even its edges alone.
pub spec fn is_disagreeing_loop(graph: Graph, steps: [Step]) -> Bool {
  is_loop(graph.edges, steps) and every counts: Counts {
    if all_run(graph, counts.runs) {
      any step in steps { not is_even(graph.edges[step.edge], counts.runs) }
    }
  }
}

// The rates along the steps multiply to this fraction, which isn't 1 and is in lowest terms.
pub spec fn is_gain(graph: Graph, steps: [Step], numerator: Int, denominator: Int) -> Bool {
  numerator * rate_product(graph.edges, steps, at_start: false)
      == denominator * rate_product(graph.edges, steps, at_start: true)
    and numerator >= 1
    and denominator >= 1
    and numerator != denominator
    and every common: Whole {
      if common.value > 1 {
        numerator % common.value != 0 or denominator % common.value != 0
      }
    }
}

// Multiplies the rates at which the steps' starts, or else their ends, move items on their edges.
pub spec fn rate_product(edges: [Edge], steps: [Step], at_start: Bool) -> Int {
  step = steps.last() else return 1
  edge = edges.get(step.edge) else return 0
  rate = if step.is_forward == at_start { edge.produces } else { edge.consumes }
  rate_product(edges, steps[..steps.size - 1], at_start) * rate
}

// A number of any size.
pub spec data Whole { value: Int }

// No counts that balance the graph give any node fewer runs than these do.
pub spec fn is_smallest(graph: Graph, runs: [Int]) -> Bool {
  every rival: Counts {
    if balances(graph, rival.runs) {
      runs.size == rival.runs.size and every node, count in runs { count <= rival.runs[node] }
    }
  }
}

// ## Orders of runs

// How many items an edge holds after these runs.
pub spec fn level(edge: Edge, order: [Size]) -> Int {
  edge.initial + edge.produces * order.count_of(edge.from) - edge.consumes * order.count_of(edge.to)
}

// Whenever the edge's consumer fires, its input is already waiting.
pub spec fn is_fed(edge: Edge, order: [Size]) -> Bool {
  every at in 0..order.size {
    if order[at] == edge.to { level(edge, order[..at]) >= edge.consumes }
  }
}

pub proof fn never_negative(edge: Edge, order: [Size], done: Int) {
  require is_fed(edge, order), 0 <= done <= order.size
  decreases done
  claim level(edge, order[..done]) >= 0

  if done > 0 { never_negative(edge, order, done - 1) }
}

// The edge never holds more than `size` items, and at some point it holds that many.
pub spec fn is_peak(edge: Edge, order: [Size], size: Int) -> Bool {
  (every done in 0..=order.size { level(edge, order[..done]) <= size })
    and (any done in 0..=order.size { level(edge, order[..done]) == size })
}

// The order can be repeated forever: it fires every node, never without its input, and leaves every
// edge as it found it.
pub spec fn is_pass(graph: Graph, order: [Size]) -> Bool {
  (every node in order { node < graph.names.size })
    and (every node in 0..graph.names.size { order.count_of(node) >= 1 })
    and (every edge in graph.edges { is_fed(edge, order) and level(edge, order) == edge.initial })
}

// Some nodes to fire, as many as you like.
pub spec data Order { nodes: List<Size> }

// The graph has a repeating schedule, of whatever length.
pub spec fn can_repeat(graph: Graph) -> Bool {
  any order: Order { is_pass(graph, order.nodes) }
}

// The graph has a repeating schedule of at most this many runs.
pub spec fn can_repeat_within(graph: Graph, limit: Int) -> Bool {
  any order: Order { is_pass(graph, order.nodes) and order.nodes.size <= limit }
}

// ## Starved loops

// What a Shortage or a BigShortage says, in numbers of any size: the edge's consumer stops after
// `runs` runs, with `waiting` items left on the edge.
pub spec data Stop { edge: Size, runs: Int, waiting: Int }

// The edges form a feedback loop, and no order that feeds even its edges alone gives one of its
// nodes more runs than are stated.
pub spec fn is_starved_loop(graph: Graph, stops: [Stop]) -> Bool {
  is_loop(graph.edges, steps_along(stops))
    and (every stop in stops { stop.edge < graph.edges.size })
    and every order: Order {
      if every stop in stops { is_fed(graph.edges[stop.edge], order.nodes) } {
        every stop in stops { order.nodes.count_of(graph.edges[stop.edge].to) <= stop.runs }
      }
    }
}

pub spec fn steps_along(stops: [Stop]) -> [Step] {
  stops.map(stop => Step { edge: stop.edge, is_forward: true })
}

// Any list of edges, with a number of runs for each.
pub spec data Suspects { stops: List<Stop> }

// On some feedback loop, no order gives any node this many runs.
pub spec fn starves_before(graph: Graph, runs: Int) -> Bool {
  any suspects: Suspects {
    is_starved_loop(graph, suspects.stops) and every stop in suspects.stops { stop.runs < runs }
  }
}

// Some order really gets stuck as the stops say.
pub spec fn is_dead_end(graph: Graph, stops: [Stop]) -> Bool {
  any order: Order { ends_at(graph, stops, order.nodes) }
}

// The order feeds the loop's edges, and gives each node just the runs that are stated. It leaves
// each edge with just the items that are stated, and those are too few for a run.
pub spec fn ends_at(graph: Graph, stops: [Stop], order: [Size]) -> Bool {
  every stop in stops {
    graph.edges.get(stop.edge) is some(edge)
      and is_fed(edge, order)
      and order.count_of(edge.to) == stop.runs
      and level(edge, order) == stop.waiting
      and 0 <= stop.waiting < edge.consumes
  }
}

// ## Buffers

// In some repeating schedule, the edge holds at least this many items at once.
pub spec fn can_hold(graph: Graph, edge: Edge, size: Int) -> Bool {
  any order: Order {
    is_pass(graph, order.nodes)
      and any done in 0..=order.nodes.size { level(edge, order.nodes[..done]) >= size }
  }
}

// In every repeating schedule, of whatever length, the edge holds at least this many items at once.
pub spec fn needs_room_for(graph: Graph, edge: Edge, size: Int) -> Bool {
  every order: Order {
    if is_pass(graph, order.nodes) {
      any done in 0..=order.nodes.size { level(edge, order.nodes[..done]) >= size }
    }
  }
}

// Every repeating schedule, of whatever length, overflows one edge or another.
pub spec fn always_overflows(graph: Graph) -> Bool {
  every order: Order {
    if is_pass(graph, order.nodes) { not is_countable(graph, order.nodes) }
  }
}

// No edge ever holds more items than an Int can count.
pub spec fn is_countable(graph: Graph, order: [Size]) -> Bool {
  every edge in graph.edges {
    every done in 0..=order.size { level(edge, order[..done]) <= Int.max_value() }
  }
}

// Some loop, which may follow edges in either direction, crosses this edge just once.
pub spec fn is_on_loop(graph: Graph, edge: Size) -> Bool {
  any walk: Walk {
    is_loop(graph.edges, walk.steps) and walk.steps.count(step => step.edge == edge) == 1
  }
}

pub spec data Walk { steps: List<Step> }

// ## Parts

// However the nodes are labeled, if each edge's ends match, then so do these two.
pub spec fn are_connected(graph: Graph, a: Size, b: Size) -> Bool {
  a < graph.names.size and b < graph.names.size and every labels: Labels {
    if labels.of.size == graph.names.size
        and every edge in graph.edges { labels.of[edge.from] == labels.of[edge.to] } {
      labels.of[a] == labels.of[b]
    }
  }
}

pub spec data Labels { of: List<Size> }

// Between two runs in one part of the graph, no other part runs.
pub spec fn keeps_parts_together(graph: Graph, order: [Size]) -> Bool {
  every last in 0..order.size {
    every first in 0..last {
      if are_connected(graph, order[first], order[last]) {
        every between in first..last { are_connected(graph, order[first], order[between]) }
      }
    }
  }
}

// ## Nested forms

// The runs that a form stands for, one by one.
pub spec fn unrolled(form: [Term]) -> [Size] { form.flat_map(term => unrolled_term(term)) }

pub spec fn unrolled_term(term: Term) -> [Size] {
  match term {
    :run(node) => [node]
    :repeat(inner) =>
      repeats(inner.terms.flat_map(part => unrolled_term(part)), inner.count.value())
  }
}

pub spec fn repeats(order: [Size], count: Int) -> [Size] {
  decreases max(count, 0)

  if count <= 0 { [] } else { repeats(order, count - 1) + order }
}

pub proof fn counts_repeat(order: [Size], count: Int) {
  require count >= 0
  decreases count
  claim every node: Size {
    repeats(order, count).count_of(node) == count * order.count_of(node)
  }

  if count > 0 { counts_repeat(order, count - 1) }
}

pub proof fn repeats_multiply(order: [Size], inner: Int, outer: Int) {
  require inner >= 0, outer >= 0
  decreases outer
  claim repeats(repeats(order, inner), outer) == repeats(order, inner * outer)

  if outer > 0 {
    repeats_multiply(order, inner, outer - 1)
    repeats_add(order, inner * (outer - 1), inner)
  }
}

pub proof fn repeats_add(order: [Size], first: Int, second: Int) {
  require first >= 0, second >= 0
  decreases second
  claim repeats(order, first) + repeats(order, second) == repeats(order, first + second)

  if second > 0 { repeats_add(order, first, second - 1) }
}

// The nodes that a form names, in order.
pub spec fn mentions(form: [Term]) -> [Size] { form.flat_map(term => mentions_in_term(term)) }

pub spec fn mentions_in_term(term: Term) -> [Size] {
  match term {
    :run(node) => [node]
    :repeat(inner) => inner.terms.flat_map(part => mentions_in_term(part))
  }
}

pub proof fn runs_are_mentioned(form: [Term], node: Size) {
  claim if unrolled(form).has(node) { mentions(form).has(node) }

  prove every term in form {
    if unrolled_term(term).has(node) { mentions_in_term(term).has(node) }
  } by {
    if term is :repeat(inner) {
      runs_are_mentioned(inner.terms, node)
      counts_repeat(unrolled(inner.terms), inner.count.value())
    }
  }
}

pub spec fn names_once(form: [Term]) -> Bool {
  every node: Size { mentions(form).count_of(node) <= 1 }
}

// Some form names no node twice, and is a repeating schedule, of whatever length.
pub spec fn can_name_once(graph: Graph) -> Bool {
  any form: Form {
    names_once(form.terms) and is_pass(graph, unrolled(form.terms))
  }
}

pub spec data Form { terms: List<Term> }

// No loop, at any depth, holds only another loop.
pub spec fn is_merged(form: [Term]) -> Bool {
  every term in form { is_merged_term(term) }
}

pub spec fn is_merged_term(term: Term) -> Bool {
  :repeat(inner) = term else return true
  inner.terms is not [:repeat(_)] and every part in inner.terms { is_merged_term(part) }
}

// ## Loop counts

// The counts of all a form's loops, at any depth.
pub spec fn loop_counts(form: [Term]) -> [Int] { form.flat_map(term => loop_counts_in_term(term)) }

pub spec fn loop_counts_in_term(term: Term) -> [Int] {
  match term {
    :run(_) => []
    :repeat(inner) =>
      [inner.count.value()] + inner.terms.flat_map(part => loop_counts_in_term(part))
  }
}

pub spec fn fits_counter(form: [Term], max_count: Int) -> Bool {
  every count in loop_counts(form) { count <= max_count }
}

pub spec fn product_of(counts: [Int]) -> Int {
  last = counts.last() else return 1
  product_of(counts[..counts.size - 1]) * last
}

// Nothing that's over `low`, and no more than `high`, divides the number.
pub spec fn has_no_divisor(number: Int, low: Int, high: Int) -> Bool {
  low >= 1 and every divisor in low + 1..high + 1 { number % divisor != 0 }
}

// Nothing larger that fits divides what's left of the count when each part is taken from it.
pub spec fn takes_largest(count: Int, parts: [Int], max_count: Int) -> Bool {
  every at, part in parts {
    product_of(parts[..at]) >= 1
      and has_no_divisor(count / product_of(parts[..at]), part, max_count)
  }
}

// The count has this factor, which is too large itself, and which no count that fits divides.
pub spec fn is_indivisible(count: Int, factor: Int, max_count: Int) -> Bool {
  factor > max(max_count, 1) and count % factor == 0 and has_no_divisor(factor, 1, max_count)
}

// Some count in the form doesn't split evenly.
pub spec fn has_uneven_count(form: [Term], max_count: Int) -> Bool {
  any count in loop_counts(form) {
    any factor: Whole { is_indivisible(count, factor.value, max_count) }
  }
}

// Each node that's named once in one form is named once in the other.
pub spec fn keeps_single_mentions(before: [Term], after: [Term]) -> Bool {
  every node: Size {
    if mentions(before).count_of(node) == 1 { mentions(after).count_of(node) == 1 }
  }
}

// The counts of the loops that hold a node which is in `named` just once.
pub spec fn pinned_counts(form: [Term], named: [Size]) -> [Int] {
  form.flat_map(term => pinned_counts_in_term(term, named))
}

pub spec fn pinned_counts_in_term(term: Term, named: [Size]) -> [Int] {
  :repeat(inner) = term else return []
  deeper = inner.terms.flat_map(part => pinned_counts_in_term(part, named))
  is_pinned = any node in mentions(inner.terms) { named.count_of(node) == 1 }
  if is_pinned { [inner.count.value()] + deeper } else { deeper }
}
