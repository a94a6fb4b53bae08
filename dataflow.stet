// Finds how often each node in a fixed-rate dataflow graph must fire, a repeating schedule that
// works, and the buffer that each edge needs.

pub module

part proofs/dataflow

import big { Nat }
import ./counter { MaxCount }
import ./feedback
import ./fitting
import ./flow_graph
import ./forest { Forest }
import ./forms
import ./knot_check
import ./knots
import ./naturals { nat }
import ./nesting
import ./ordering
import ./overflow { overflows_within }
import ./rates
import ./rules {
  Counts, Order, always_overflows, balances, can_hold, can_name_once, can_repeat, can_repeat_within,
  fits_counter, has_uneven_count, keeps_single_mentions, pinned_counts, is_consistent, is_dead_end,
  is_disagreeing_loop, is_gain, is_indivisible, is_merged, is_on_loop, is_pass, is_peak,
  is_smallest, is_starved_loop, keeps_parts_together, loop_counts, mentions, names_once,
  needs_room_for, runs_are_mentioned, starves_before, unrolled,
}
import ./starvation
import ./swings

pub type Graph = flow_graph.Graph
pub type Edge = flow_graph.Edge
pub type Rate = flow_graph.Rate
pub type ItemCount = flow_graph.ItemCount
pub type Step = flow_graph.Step
pub type InvalidEdge = flow_graph.InvalidEdge

pub type Inconsistent = rates.Inconsistent
pub type Starved = starvation.Starved
pub type Shortage = starvation.Shortage

pub type Term = forms.Term
pub type Loop = forms.Loop
pub type BigStarved = starvation.BigStarved
pub type BigShortage = starvation.BigShortage
pub type TooManyMentions = knots.TooManyMentions
pub type IndivisibleCount = counter.IndivisibleCount

// One pass through a graph, which can be repeated forever.
pub data Schedule {
  // For each node, how many times it fires.
  runs: List<Size>,
  // The nodes to fire, one run at a time.
  order: List<Size>,
  // For each edge, the most items that it ever holds.
  buffers: List<Int>,
}

// The rates agree, but a pass has more runs than the caller allowed, or than a list can hold. A
// feedback loop that was too long to try may still starve.
pub data TooLong { needed: Nat, limit: Size }

TooLong is Shown {
  fn text(self) -> Text {
    "a pass takes {@needed} runs, but max_runs allows only {@limit}"
  }
}

// Every schedule puts more items on some edge than an Int can count. In the one that was found,
// it's this edge.
pub data BufferTooLarge { edge: Size }

BufferTooLarge is Shown {
  fn text(self) -> Text { "edge {@edge} would hold more than {Int.max_value()} items" }
}

// Returns the shortest repeating schedule, in an order that keeps queues short. A few edges can
// call for trillions of runs, so `max_runs` says how long a schedule the caller is willing to hold.
pub fn schedule(graph: Graph, max_runs: Size) -> Schedule
    fails Inconsistent | Starved | TooLong | BufferTooLarge uses nothing {
  // The only recursion is in `big`, which splits very long numbers in half.
  claim never panics except ["deep recursion"]
  claim terminates

  claim if succeeds {
    is_pass(graph, result.order) and result.order.size <= max_runs
  }

  claim if succeeds { keeps_parts_together(graph, result.order) }
  claim if succeeds {
    balances(graph, result.runs)
      and is_smallest(graph, result.runs)
      and every node, count in result.runs { result.order.count_of(node) == count }
  }

  claim if succeeds {
    result.buffers.size == graph.edges.size
      and every number, edge in graph.edges { is_peak(edge, result.order, result.buffers[number]) }
  }

  // An edge that's on no loop gets the least buffer that any schedule allows, if an Int can count
  // it.
  claim every number, edge in graph.edges {
    if succeeds and not is_on_loop(graph, number) {
      needs_room_for(graph, edge, result.buffers[number])
    }
  }

  claim (fails Inconsistent(_)) == not is_consistent(graph)
  claim if fails Inconsistent(found) {
    is_disagreeing_loop(graph, found.steps)
      and is_gain(graph, found.steps, found.numerator.value(), found.denominator.value())
  }

  claim if fails Starved(found) {
    is_starved_loop(graph, found.stops())
      and is_dead_end(graph, found.stops())
      and not can_repeat(graph)
  }

  // A short loop that starves is reported, however long the whole pass would be.
  spec short = max(1, min(max_runs, 1_000_000 / max(graph.edges.size, 1)))
  claim if is_consistent(graph) and starves_before(graph, short) { fails Starved(_) }

  // If any schedule fits the limit, only a buffer's size can keep the caller from getting one.
  claim if can_repeat_within(graph, min(max_runs, Size.max_items())) {
    succeeds or fails BufferTooLarge(_)
  }

  claim if fails TooLong(refusal) { refusal.limit == min(max_runs, Size.max_items()) }
  claim if fails TooLong(refusal) {
    refusal.needed.value() > min(max_runs, Size.max_items()) and any least: Counts {
      balances(graph, least.runs)
        and is_smallest(graph, least.runs)
        and refusal.needed.value() == least.runs.sum()
    }
  }

  claim if fails BufferTooLarge(_) { always_overflows(graph) }

  // Some schedule overflows the edge. If it's on no loop, they all do.
  claim if fails BufferTooLarge(refusal) {
    graph.edges.get(refusal.edge) is some(edge)
      and can_hold(graph, edge, Int.max_value() + 1)
      and (is_on_loop(graph, refusal.edge) or needs_room_for(graph, edge, Int.max_value() + 1))
  }

  proof passes_balance(graph)
  proof starvation.starving_ends_all_passes(graph, short)
  forest = Forest(graph)
  counts = rates.run_counts(graph, forest)
  proof no_pass_is_shorter(graph, rates.values(counts))
  limit = min(max_runs, Size.max_items())
  runs = rates.within_limit(counts, limit) else {
    quota = feedback.short_quota(graph, limit)
    if feedback.find_starved_loop(graph, limit, quota) is some(starved) { fail starved }
    fail TooLong { needed: rates.total(counts), limit }
  }

  queues = ordering.fire_one_pass(graph, forest, runs)
  spec pass = Order { nodes: queues.order }
  prove is_pass(graph, pass.nodes) and can_repeat(graph)

  proof longer_passes_overflow(graph, runs)
  prove every peak in queues.peaks { peak <= Int.max_value() or always_overflows(graph) }

  var buffers = List<Int>()
  for edge, peak in queues.peaks {
    proof too_large(graph, edge, peak)
    buffers.push(Int.of(peak) else fail BufferTooLarge { edge })
  }

  Schedule { runs, order: queues.into_order(), buffers }
}

// Returns, for each node, the smallest positive number of runs that leaves every queue as it was.
// The numbers can be of any size. It doesn't look for an order, so a loop may still starve.
pub fn run_counts(graph: Graph) -> List<Nat> fails Inconsistent uses nothing {
  claim if succeeds {
    balances(graph, rates.values(result)) and is_smallest(graph, rates.values(result))
  }

  claim succeeds == is_consistent(graph)
  claim if fails Inconsistent(found) {
    is_disagreeing_loop(graph, found.steps)
      and is_gain(graph, found.steps, found.numerator.value(), found.denominator.value())
  }

  claim never panics except ["deep recursion"]
  claim terminates

  rates.run_counts(graph, Forest(graph))
}

// One pass through a graph, written as nested loops.
pub data NestedSchedule {
  // For each node, how many times it fires.
  runs: List<Nat>,
  // The runs and loops, in order.
  form: List<Term>,
  // For each edge, the most items that it ever holds.
  buffers: List<Nat>,
}

// Returns the shortest repeating schedule as nested loops, which name each node just once if any
// can. `max_mentions` says how many times in all they may name a node.
pub fn nested_schedule(graph: Graph, max_mentions: Size) -> NestedSchedule
    fails Inconsistent | BigStarved | TooManyMentions uses nothing {
  claim if succeeds {
    is_pass(graph, unrolled(result.form)) and mentions(result.form).size <= max_mentions
  }

  claim if succeeds {
    balances(graph, rates.values(result.runs))
      and is_smallest(graph, rates.values(result.runs))
      and every node, count in result.runs { unrolled(result.form).count_of(node) == count.value() }
  }

  claim if succeeds {
    result.buffers.size == graph.edges.size and every number, edge in graph.edges {
      is_peak(edge, unrolled(result.form), result.buffers[number].value())
    }
  }

  claim if succeeds and can_name_once(graph) { names_once(result.form) }
  claim if succeeds { is_merged(result.form) }

  claim (fails Inconsistent(_)) == not is_consistent(graph)
  claim if fails Inconsistent(found) {
    is_disagreeing_loop(graph, found.steps)
      and is_gain(graph, found.steps, found.numerator.value(), found.denominator.value())
  }

  claim if fails BigStarved(found) {
    is_starved_loop(graph, found.stops())
      and is_dead_end(graph, found.stops())
      and not can_repeat(graph)
  }

  // A short loop that starves is reported, however many mentions a form would take.
  spec short = max(1, min(max_mentions, 1_000_000 / max(graph.edges.size, 1)))
  claim if is_consistent(graph) and starves_before(graph, short) { fails BigStarved(_) }

  claim if fails TooManyMentions(refusal) {
    refusal.limit == max_mentions and refusal.enough.value() > max_mentions
  }

  proof starvation.starving_ends_all_passes(graph, short)
  forest = Forest(graph)
  runs = rates.run_counts(graph, forest)
  outline = nesting.nest(graph, forest, runs)
  passes = knots.knot_passes(graph, outline.leaders, max_mentions)
  form = knots.expanded(outline.form, passes)

  // Nothing is proved of the searches above, so the form is checked as its buffers are worked out.
  buffers = swings.buffers_for(graph, form) else panic("the form is a pass")
  if swings.runs_in(form, runs.size) != runs { panic("the form has the smallest runs") }

  spec pass = Order { nodes: unrolled(form) }
  prove is_pass(graph, pass.nodes) and can_repeat(graph)

  length = forms.mention_count(form)
  if length > max_mentions {
    fail TooManyMentions { enough: nat(length), limit: max_mentions }
  }

  if length > runs.size {
    if not knot_check.has_real_knot(graph, outline.leaders) { panic("a knot is the cause") }
  } else {
    proof each_is_named_once(graph, form)
  }

  NestedSchedule { runs, form, buffers }
}

// The caller's largest count isn't from 2 to 65,535.
pub data InvalidMaxCount { max_count: Int }

InvalidMaxCount is Shown {
  fn text(self) -> Text { "max_count is {@max_count}, but has to be from 2 to 65535" }
}

// Returns what `nested_schedule` does, with each count that's over `max_count` split into loops
// whose counts fit. A count that doesn't split evenly gets a remainder, unless that would repeat a
// node that's named once, or take the form over `max_mentions`. It's a call of its own so that its
// failures needn't be handled by that one's callers.
pub fn nested_schedule_within(graph: Graph, max_mentions: Size, max_count: Int) -> NestedSchedule
    fails InvalidMaxCount | Inconsistent | BigStarved | TooManyMentions | IndivisibleCount
    uses nothing {
  claim if succeeds {
    fits_counter(result.form, max_count) and mentions(result.form).size <= max_mentions
  }

  claim if succeeds {
    nested_schedule(graph, max_mentions) returns whole
      and unrolled(result.form) == unrolled(whole.form)
      and keeps_single_mentions(whole.form, result.form)
      and (mentions(result.form) == mentions(whole.form) or has_uneven_count(whole.form, max_count))
      and result.runs == whole.runs
      and result.buffers == whole.buffers
  }

  spec is_valid = 2 <= max_count <= 65_535
  claim (fails InvalidMaxCount(_)) == not is_valid
  claim if fails InvalidMaxCount(refusal) { refusal.max_count == max_count }

  claim if is_valid and nested_schedule(graph, max_mentions) fails Inconsistent(found) {
    fails Inconsistent(same) and same == found
  }

  claim if is_valid and nested_schedule(graph, max_mentions) fails BigStarved(found) {
    fails BigStarved(same) and same == found
  }

  claim if is_valid and nested_schedule(graph, max_mentions) fails TooManyMentions(found) {
    fails TooManyMentions(same) and same == found
  }

  claim if is_valid and nested_schedule(graph, max_mentions) returns whole {
    succeeds
      or (fails IndivisibleCount(refusal)
        and refusal.max_count == max_count
        and loop_counts(whole.form).has(refusal.count.value())
        and is_indivisible(refusal.count.value(), refusal.factor.value(), max_count))
  }

  // With a mention to spare for every run, only a node that's named once can cause a refusal.
  claim if fails IndivisibleCount(refusal) {
    nested_schedule(graph, max_mentions) returns whole
      and (pinned_counts(whole.form, mentions(whole.form)).has(refusal.count.value())
        or unrolled(whole.form).size > max_mentions)
  }

  largest = MaxCount.of(max_count) else fail InvalidMaxCount { max_count }
  var plan = nested_schedule(graph, max_mentions)
  plan.form = fitting.fitted(plan.form, largest, max_mentions)
  plan
}

// Writes a form with its nodes' names, as in "camera 2073600(gain gamma) encoder".
pub fn form_text(graph: Graph, form: [Term]) -> Text { forms.text_of(graph, form) }
