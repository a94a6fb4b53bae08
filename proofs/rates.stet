// Why the counts are whole and the smallest, and why a loop that they leave out of balance can't be
// balanced.

part of rates

// However the graph is balanced, the node's count is a multiple of `factor`.
spec fn is_factor(graph: Graph, node: Int, factor: Int) -> Bool {
  0 <= node < graph.names.size and every rival: Counts {
    if balances(graph, rival.runs) { divides(factor, rival.runs[node]) }
  }
}

// However the graph is balanced, the node's count is at least `bound`.
spec fn is_lower_bound(graph: Graph, node: Int, bound: Int) -> Bool {
  0 <= node < graph.names.size and every rival: Counts {
    if balances(graph, rival.runs) { bound <= rival.runs[node] }
  }
}

// The count at the branch's start gives its end a whole multiple of the count that it has.
spec fn suits_child(graph: Graph, step: Step, runs: [Int]) -> Bool {
  step.edge < graph.edges.size
    and runs.size == graph.names.size
    and divides(
      runs[graph.end(step)] * graph.end_rate(step),
      runs[graph.start(step)] * graph.start_rate(step),
    )
}

// A parent that grows to suit one child still suits the others. No later branch ends at it.
proof fn grows_to_suit(
  graph: Graph,
  forest: Forest,
  at: Int,
  before: [Int],
  multiplier: Int,
  after: [Int],
) {
  require forest.is_within(graph), 0 <= at < forest.branches.size, all_run(graph, before)

  spec step = forest.branches[at]
  spec parent = graph.start(step)
  spec supplied = before[parent] * graph.start_rate(step)
  spec needed = before[graph.end(step)] * graph.end_rate(step)

  require multiplier * euclid(needed, supplied) == needed
  require after == before.with_item_at(parent, before[parent] * multiplier)
  require every later in at + 1..forest.branches.size {
    suits_child(graph, forest.branches[later], before)
  }

  claim every later in at..forest.branches.size {
    suits_child(graph, forest.branches[later], after)
  }

  gcd_divides_both(needed, supplied)
}

// Any multiple of a count that suits a child suits it too.
proof fn multiple_is_whole(graph: Graph, step: Step, parent: Int, child: Int, count: Int) {
  require step.edge < graph.edges.size, child >= 1, divides(parent, count)
  require divides(child * graph.end_rate(step), parent * graph.start_rate(step))
  claim divides(graph.end_rate(step), count * graph.start_rate(step))
  claim divides(child, count * graph.start_rate(step) / graph.end_rate(step))

  spec times = count / parent * (parent * graph.start_rate(step) / (child * graph.end_rate(step)))
  is_multiple(graph.end_rate(step), times * child, count * graph.start_rate(step))
}

proof fn bound_crosses(graph: Graph, step: Step, near: Int, far: Int) {
  require step.edge < graph.edges.size, is_lower_bound(graph, graph.start(step), near)
  require near * graph.start_rate(step) == far * graph.end_rate(step)
  claim is_lower_bound(graph, graph.end(step), far)
}

proof fn factor_grows(graph: Graph, step: Step, parent: Int, child: Int, multiplier: Int) {
  require step.edge < graph.edges.size, parent >= 1, child >= 1
  require is_factor(graph, graph.start(step), parent), is_factor(graph, graph.end(step), child)
  require multiplier * euclid(child * graph.end_rate(step), parent * graph.start_rate(step))
    == child * graph.end_rate(step)
  claim is_factor(graph, graph.start(step), parent * multiplier)

  prove every rival: Counts {
    if balances(graph, rival.runs) { divides(parent * multiplier, rival.runs[graph.start(step)]) }
  } by {
    spec near = rival.runs[graph.start(step)]
    spec far = rival.runs[graph.end(step)]
    factor_grows_once(
      near,
      far,
      graph.start_rate(step),
      graph.end_rate(step),
      parent,
      child,
      multiplier,
    )
  }
}

proof fn factor_grows_once(
  near: Int,
  far: Int,
  near_rate: Int,
  far_rate: Int,
  parent: Int,
  child: Int,
  multiplier: Int,
) {
  require near >= 1, far >= 1, near_rate >= 1, far_rate >= 1, near * near_rate == far * far_rate
  require divides(parent, near), divides(child, far)
  require multiplier * euclid(child * far_rate, parent * near_rate) == child * far_rate
  claim divides(parent * multiplier, near)

  spec k = near / parent
  spec j = far / child
  multiplier_is_forced(parent * near_rate, child * far_rate, multiplier, k, j)

  // The multiplier divides k, so this quotient is whole.
  prove near == k / multiplier * (parent * multiplier)
}

// Counts that balance all but the last step of a loop are in proportion to any others that do, so
// those fail at the last step too.
proof fn one_uneven_step(graph: Graph, steps: [Step], runs: [Int]) {
  require is_loop(graph.edges, steps), all_run(graph, runs)
  require every at in 0..steps.size - 1 { is_even(graph.edges[steps[at].edge], runs) }
  require not is_even(graph.edges[steps[steps.size - 1].edge], runs)
  claim is_disagreeing_loop(graph, steps)

  spec last = steps[steps.size - 1]
  prove every rival: Counts {
    if all_run(graph, rival.runs)
        and every step in steps { is_even(graph.edges[step.edge], rival.runs) } {
      is_even(graph.edges[last.edge], runs)
    }
  } by {
    in_proportion(graph, steps, runs, rival.runs, steps.size - 1)
    spec near = graph.start(last)
    spec far = graph.end(last)
    prove runs[near] * graph.start_rate(last) * rival.runs[far]
      == runs[far] * graph.end_rate(last) * rival.runs[far]
  }
}

proof fn in_proportion(graph: Graph, steps: [Step], a: [Int], b: [Int], at: Int) {
  require is_loop(graph.edges, steps), all_run(graph, a), all_run(graph, b), 0 <= at < steps.size
  require every before in 0..at {
    is_even(graph.edges[steps[before].edge], a) and is_even(graph.edges[steps[before].edge], b)
  }

  decreases at
  claim a[graph.start(steps[at])] * b[graph.start(steps[0])]
    == b[graph.start(steps[at])] * a[graph.start(steps[0])]

  if at > 0 {
    in_proportion(graph, steps, a, b, at - 1)
    spec step = steps[at - 1]
    spec far = graph.end(step)
    prove a[graph.start(step)] * graph.start_rate(step) == a[far] * graph.end_rate(step)
    prove b[graph.start(step)] * graph.start_rate(step) == b[far] * graph.end_rate(step)
  }
}

// The ratios along the balanced steps cancel, and leave just the last step's surplus.
proof fn last_step_shows_gain(
  graph: Graph,
  steps: [Step],
  runs: [Int],
  numerator: Int,
  denominator: Int,
) {
  require is_loop(graph.edges, steps), all_run(graph, runs)
  require every at in 0..steps.size - 1 { is_even(graph.edges[steps[at].edge], runs) }

  spec last = steps[steps.size - 1]
  spec produced = runs[graph.start(last)] * graph.start_rate(last)
  spec consumed = runs[graph.end(last)] * graph.end_rate(last)
  spec common = euclid(produced, consumed)

  require produced != consumed, numerator * common == produced, denominator * common == consumed

  claim is_gain(graph, steps, numerator, denominator)

  gcd_divides_both(produced, consumed)
  ratios_cancel(graph, steps, runs, steps.size - 1)
  spec above = rate_product(graph.edges, steps, at_start: true)
  spec below = rate_product(graph.edges, steps, at_start: false)
  prove produced * below == consumed * above
  prove numerator * below * common == denominator * above * common
  prove every factor: Whole {
    if factor.value > 1 {
      numerator % factor.value != 0 or denominator % factor.value != 0
    }
  } by {
    gcd_is_greatest(produced, consumed, numerator, denominator, factor.value)
  }
}

proof fn ratios_cancel(graph: Graph, steps: [Step], runs: [Int], at: Int) {
  require is_loop(graph.edges, steps), all_run(graph, runs), 0 <= at < steps.size
  require every before in 0..at { is_even(graph.edges[steps[before].edge], runs) }
  decreases at
  claim runs[graph.start(steps[0])] * rate_product(graph.edges, steps[..at], at_start: true)
    == runs[graph.start(steps[at])] * rate_product(graph.edges, steps[..at], at_start: false)

  if at > 0 {
    ratios_cancel(graph, steps, runs, at - 1)
    spec step = steps[at - 1]
    prove runs[graph.start(step)] * graph.start_rate(step)
      == runs[graph.start(steps[at])] * graph.end_rate(step)
  }
}
