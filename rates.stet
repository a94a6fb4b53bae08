// Solves the balance equations: on every edge, a pass has to produce as much as it consumes.
//
// The counts can grow exponentially along a chain. They're big integers, so that an overflow is
// never mistaken for rates that disagree, or for rates that agree.

part proofs/rates

import big { Nat }
import ./factors {
  divide_exactly, divides, euclid, gcd, gcd_divides_both, gcd_is_greatest, is_multiple,
  multiplier_is_forced,
}
import ./flow_graph { Graph, Step, is_loop }
import ./forest { Forest }
import ./naturals { nat }
import ./rules {
  Counts, Whole, all_run, balances, is_consistent, is_disagreeing_loop, is_even, is_gain,
  is_smallest, rate_product,
}

// A loop whose rates disagree. It may follow some of its edges backward, as it does when two paths
// leave one node and meet again.
pub data Inconsistent {
  steps: List<Step>,
  // The loop by its nodes' names, such as "a -> b <- a".
  route: Text,
  // Each step fixes the ratio of two nodes' runs. Around a loop those ratios should multiply to 1,
  // and here they multiply to this fraction, which is in lowest terms.
  numerator: Nat,
  denominator: Nat,
}

Inconsistent is Shown {
  fn text(self) -> Text {
    "the rates around {@route} disagree: they multiply to {@numerator}/{@denominator}, and not to 1"
  }
}

// Returns, for each node, the smallest positive number of runs that leaves every queue as it was.
pub fn run_counts(graph: Graph, forest: Forest) -> List<Nat> fails Inconsistent {
  proved require forest.spans(graph)
  claim if succeeds {
    balances(graph, values(result)) and is_smallest(graph, values(result))
  }

  claim if fails Inconsistent(found) {
    is_disagreeing_loop(graph, found.steps)
      and is_gain(graph, found.steps, found.numerator.value(), found.denominator.value())
  }

  claim succeeds == is_consistent(graph)
  claim never panics except ["deep recursion"]
  claim terminates

  runs = balance_branches(graph, forest)
  for edge in 0..graph.edges.size {
    step = Step { edge, is_forward: true }
    if not is_balanced(graph, runs, step) { fail loop_through(graph, forest, runs, step) }
  }

  runs
}

pub spec fn values(counts: [Nat]) -> [Int] { counts.map(count => count.value()) }

// Returns the counts as ordinary numbers, or none if they add up to more than `limit`.
pub fn within_limit(counts: [Nat], limit: Size) -> List<Size>? {
  claim (result is not none) == (values(counts).sum() <= limit)
  claim if result is some(runs) { runs == values(counts) }

  var runs = List<Size>(), left = limit
  for count in counts {
    small = try Size.of(try count.to_u64())
    if small > left { return none }
    left -= small
    runs.push(small)
  }

  runs
}

pub fn total(counts: [Nat]) -> Nat {
  claim result.value() == values(counts).sum()

  var sum = Nat.zero()
  for count in counts { sum = sum.add(count) }
  sum
}

// Returns the smallest counts that balance the edges of a spanning forest.
fn balance_branches(graph: Graph, forest: Forest) -> List<Nat> {
  proved require forest.spans(graph)
  claim result.size == graph.names.size and every count in result { count.value() >= 1 }
  claim every node, count in result { is_lower_bound(graph, node, count.value()) }
  claim every step in forest.branches { is_even(graph.edges[step.edge], values(result)) }
  claim never panics except ["deep recursion"]
  claim terminates

  var runs = smallest_for_subtrees(graph, forest)
  spec least = values(runs)

  // A root's subtree is its whole tree, so its count is final, and fixes all those below it.
  for done, step in forest.branches {
    invariant runs.size == graph.names.size
    invariant every node, count in runs { divides(least[node], count.value()) }
    invariant every branch in forest.branches[..done] {
      is_even(graph.edges[branch.edge], values(runs))
    }

    invariant every node, count in runs {
      count.value() >= 1 and is_lower_bound(graph, node, count.value())
    }

    proof multiple_is_whole(
      graph,
      step,
      least[graph.start(step)],
      least[graph.end(step)],
      runs[graph.start(step)].value(),
    )
    count = divide_exactly(items_moved(graph, runs, step), nat(graph.end_rate(step)))
    proof bound_crosses(graph, step, runs[graph.start(step)].value(), count.value())
    runs[graph.end(step)] = count
  }

  runs
}

// Returns, for each node, the smallest count for which all the nodes below it get whole counts.
fn smallest_for_subtrees(graph: Graph, forest: Forest) -> List<Nat> {
  proved require forest.spans(graph)
  claim result.size == graph.names.size and every count in result { count.value() >= 1 }
  claim every node, count in result { is_factor(graph, node, count.value()) }
  claim every step in forest.branches { suits_child(graph, step, values(result)) }
  claim never panics except ["deep recursion"]
  claim terminates

  var runs = List.filled(graph.names.size, nat(1))
  for left, step in reverse forest.branches {
    invariant runs.size == graph.names.size
    invariant every at in left..forest.branches.size {
      suits_child(graph, forest.branches[at], values(runs))
    }

    invariant every node, count in runs {
      count.value() >= 1 and is_factor(graph, node, count.value())
    }

    // The parent's count grows by the least factor that makes its items a multiple of the child's.
    parent = graph.start(step)
    supplied = items_moved(graph, runs, step)
    needed = items_moved(graph, runs, step.reversed())
    proof gcd_divides_both(needed.value(), supplied.value())
    multiplier = divide_exactly(needed, gcd(needed, supplied))
    proof factor_grows(
      graph,
      step,
      runs[parent].value(),
      runs[graph.end(step)].value(),
      multiplier.value(),
    )
    spec before = values(runs)
    runs[parent] = runs[parent].mul(multiplier)
    proof grows_to_suit(graph, forest, left, before, multiplier.value(), values(runs))
  }

  runs
}

fn is_balanced(graph: Graph, runs: [Nat], step: Step) -> Bool {
  claim result == is_even(graph.edges[step.edge], values(runs))

  items_moved(graph, runs, step).compare(items_moved(graph, runs, step.reversed())) == 0
}

// Returns how many items all the runs of the step's start move on the step's edge.
fn items_moved(graph: Graph, runs: [Nat], step: Step) -> Nat {
  runs[graph.start(step)].mul(nat(graph.start_rate(step)))
}

// Closes an edge that's out of balance into a loop, by way of branches, which are all in balance.
fn loop_through(graph: Graph, forest: Forest, runs: [Nat], unbalanced: Step) -> Inconsistent {
  proved require forest.spans(graph),
    all_run(graph, values(runs)),
    unbalanced.edge < graph.edges.size
  proved require every step in forest.branches { is_even(graph.edges[step.edge], values(runs)) }
  proved require not is_even(graph.edges[unbalanced.edge], values(runs))
  claim is_disagreeing_loop(graph, result.steps)
  claim is_gain(graph, result.steps, result.numerator.value(), result.denominator.value())
  claim never panics except ["deep recursion"]
  claim terminates

  var steps = forest.path(graph, graph.end(unbalanced), graph.start(unbalanced))
  steps.push(unbalanced)
  proof one_uneven_step(graph, steps, values(runs))

  produced = items_moved(graph, runs, unbalanced)
  consumed = items_moved(graph, runs, unbalanced.reversed())
  proof gcd_divides_both(produced.value(), consumed.value())
  common = gcd(produced, consumed)
  (numerator, denominator) = (divide_exactly(produced, common), divide_exactly(consumed, common))
  proof last_step_shows_gain(graph, steps, values(runs), numerator.value(), denominator.value())
  Inconsistent { route: graph.route(steps), steps, numerator, denominator }
}
