// Orders the runs of one pass so that queues stay short.
//
// Each edge is given a capacity, which starts at the least that any schedule needs. A node fires
// when it has its input and there's room for its output. Until then it waits for a neighbor, which
// may be waiting for another, and the search follows that chain to a node that can fire. If the
// chain closes on itself, it either passes through a full edge, which is then given more room, or
// is a loop that starves.
//
// A search sees one such loop at a time, so it may enlarge many parallel branches where one edge
// that they all lead through would have done. If so, further searches favor the shared edges.

part proofs/ordering

import ./capacity { least_capacity, least_room, never_short_and_full, no_pass_needs_less }
import ./chain { Chain }
import ./flow_graph { Graph, Step, is_loop, leaves }
import ./forest { Forest, trees_are_parts, turns_keep_parts_together }
import ./overflow { jam_forces_overflow, overflows_within }
import ./prices { Prices }
import ./queues { Queues }
import ./rules {
  Walk, are_connected, balances, is_on_loop, keeps_parts_together, needs_room_for, never_negative,
}
import ./starvation { Starved }

type Search {
  graph: read Graph,
  runs: [Size],
  queues: Queues,
  capacities: List<i128>,
  prices: Prices,
  // A node waits forward for room, and backward for items.
  chain: Chain,
  // For each node, how many of its steps are known not to hold it up. Only its own firing can undo
  // that, so a node with many edges looks past each just once per run.
  cleared: List<Size>,
}
  claim identical(@queues.graph, @graph) and identical(@chain.graph, @graph)
  // No node fires too often.
  claim balances(@graph, @runs) and every node, count in @runs { @queues.fired[node] <= count }
  claim @capacities.size == @graph.edges.size and @cleared.size == @graph.names.size
  claim @prices.listed.size == @graph.edges.size
  // Only an edge on a loop gets more than the least room, and no queue outgrows what it's given.
  claim every number, edge in @graph.edges {
    @capacities[number] >= least_room(edge)
      and (@capacities[number] == least_room(edge) or is_on_loop(@graph, number))
  }
  claim every number, edge in @graph.edges {
    edge.from == edge.to or @queues.peaks[number] <= @capacities[number]
  }
  // No edge is given more room than an Int can count, while any schedule could do without.
  claim overflows_within(@graph, @runs) or every number, edge in @graph.edges {
    @capacities[number] <= max(least_room(edge), Int.max_value())
  }
  // A node only waits if it has runs left, and is really held up.
  claim every step in @chain.waits { lack(@queues, @capacities, step) > 0 }
  claim every step in @chain.waits {
    @queues.fired[@graph.start(step)] < @runs[@graph.start(step)]
  }
  claim every node, count in @cleared {
    every at, step in @graph.steps_from(node) {
      if at < count { lack(@queues, @capacities, step) <= 0 }
    }
  }

// Fires each node as often as `runs` says, which has to balance the graph.
pub fn fire_one_pass(graph: Graph, forest: Forest, runs: [Size]) -> Queues fails Starved {
  from graph, runs
  proved require forest.spans(graph), balances(graph, runs)
  claim if succeeds { is_finished(graph, runs, result) }
  claim if fails Starved(found) { found.is_true_of(graph) }
  claim never panics
  claim terminates

  plain = search_at(graph, forest, runs, Prices.by_traffic(graph, runs, charges_net: false))
  if not plain.prices.has_overpaid() { return take plain.queues }

  // At net prices, a search turns to a shared edge once its branches have cost as much. The last
  // search takes the shared edges from the start. That isn't always better, so the best is kept.
  net_prices = Prices.by_traffic(graph, runs, charges_net: true)
  shared_first = search_at(graph, forest, runs, net_prices).prices.favoring_latest()
  revised = search_at(graph, forest, runs, shared_first)
  if revised.queues.needs_less_than(plain.queues) { take revised.queues } else { take plain.queues }
}

// All the runs have fired, a part at a time. An edge on no loop held no more than it had to, and
// none overflowed unless some edge had to.
pub spec fn is_finished(graph: Graph, runs: [Size], queues: Queues) -> Bool {
  identical(queues.graph, graph)
    and queues.fired == runs
    and keeps_parts_together(graph, queues.order)
    and (every number, edge in graph.edges {
      is_on_loop(graph, number) or needs_room_for(graph, edge, queues.peaks[number])
    })
    and every peak in queues.peaks { peak <= Int.max_value() or overflows_within(graph, runs) }
}

// Makes one search for an order, in which each deadlock enlarges its cheapest full edge.
fn search_at(graph: Graph, forest: Forest, runs: [Size], take prices: Prices) -> Search
    fails Starved {
  from graph, runs
  proved require forest.spans(graph), balances(graph, runs), prices.listed.size == graph.edges.size
  claim if succeeds { is_finished(graph, runs, result.queues) }
  claim if fails Starved(found) { found.is_true_of(graph) }
  claim never panics
  claim terminates

  var search = Search {
    graph,
    runs,
    queues: Queues(graph),
    capacities: graph.edges.map(least_capacity),
    prices,
    chain: Chain(graph),
    cleared: List.filled(graph.names.size, 0),
  }

  // No node is fired too often on another's behalf. Once it has had all its runs, it has supplied
  // all the items and room that its neighbors need. A demand stays inside its node's part, so
  // the parts run one after another.
  goals = forest.nodes_by_part()
  for done, node in goals {
    invariant search.is_idle(graph, runs)
    invariant every goal in goals[..done] { search.runs_left(goal) == 0 }
    invariant forest.is_in_turn(
      search.queues.order,
      if done == 0 { 0 } else { forest.roots[goals[done - 1]] },
    )

    while search.queues.fired[node] < runs[node] {
      invariant forest.is_in_turn(search.queues.order, forest.roots[node])
      decreases runs.sum() - search.queues.order.size

      spec before = search.queues.order
      search.demand(node)
      prove every other in search.queues.order[before.size..] {
        other < runs.size and forest.roots[other] == forest.roots[node]
      } by {
        trees_are_parts(graph, forest, node, other)
      }
    }
  }

  prove every number, edge in graph.edges {
    is_on_loop(graph, number) or needs_room_for(graph, edge, search.queues.peaks[number])
  } by {
    if edge.from == edge.to { own_loop(graph, number) } else { no_pass_needs_less(graph, number) }
  }

  prove every number, peak in search.queues.peaks {
    peak <= Int.max_value() or overflows_within(graph, runs)
  } by {
    overflow_is_forced(search, number)
  }

  // The goals took the forest's trees in turn, and those are the graph's parts.
  proof turns_keep_parts_together(graph, forest, search.queues.order, Int.max_value())
  search
}

// Fires a node once, after whatever it's waiting for.
fn Search.demand(edit self, goal: Size) fails Starved {
  proved require @runs_left(goal) > 0, @chain.waits.is_empty()
  claim if succeeds {
    @is_idle(old @graph, old @runs)
      and @follows(old self)
      and @queues.order.size > old @queues.order.size
  }

  claim if succeeds { @stays_near(goal, old @queues.order) }
  claim if fails Starved(found) { found.is_true_of(old @graph) }
  claim never panics
  claim terminates

  var node = goal
  loop {
    invariant @follows(old self) and @is_next(node)
    invariant @stays_near(goal, old @queues.order) and are_connected(@graph, goal, node)
    decreases (@runs.sum() - @queues.order.size, @room_to_grow(), @chain.idle_count())

    if @next_wait(node) is some(step) {
      proof neighbor_can_cover(self, step, 1)
      node = @chain.wait(step)
      if @chain.positions[node] is some(first) { node = @break_deadlock(first) }
    } else {
      node = @fire(node) else return
    }
  }
}

// Fires the node at the end of the chain, and returns the one that was waiting for it.
fn Search.fire(edit self, node: Size) -> Size? {
  proved require @is_next(node), @is_ready(node)
  claim @follows(old self) and @capacities == old @capacities
  claim @queues.order == old @queues.order + [node]
  claim if result is some(next) { @is_next(next) } else { @chain.waits.is_empty() }
  claim if result is some(next) { @backs_up_to(next, old @chain.waits) }
  claim never panics
  claim terminates

  prove every number, edge in @graph.edges {
    (if edge.to == node {
      lack(@queues, @capacities, Step { edge: number, is_forward: false }) <= 0
    })
      and if edge.from == node {
        lack(@queues, @capacities, Step { edge: number, is_forward: true }) <= 0
      }
  }

  spec before = @queues
  @queues.fire(node)

  // A run never holds up another node.
  prove every step: Step {
    if not leaves(@graph.edges, step, node) {
      lack(@queues, @capacities, step) <= lack(before, @capacities, step)
    }
  }

  @cleared[node] = 0
  if @chain.waits.is_empty() { none } else { @chain.resume_from(@chain.waits.size - 1) }
}

// Returns a step to a neighbor that has to fire before this node can.
fn Search.next_wait(edit self, node: Size) -> Step? {
  proved require node < @graph.names.size
  claim identical(self, Search { ..old self, cleared: @cleared })
  claim if result is some(step) {
    leaves(@graph.edges, step, node) and lack(@queues, @capacities, step) > 0
  } else {
    @is_ready(node)
  }

  claim never panics
  claim terminates

  while @graph.steps_from(node).get(@cleared[node]) is some(step) {
    decreases @graph.steps_from(node).size - @cleared[node]

    if @shortfall(step) > 0 { return step }
    @cleared[node] += 1
  }

  none
}

// Returns how much room or how many items the step's edge lacks for one run of the step's start.
fn Search.shortfall(self, step: Step) -> i128 {
  proved require step.edge < @graph.edges.size
  claim result == lack(@queues, @capacities, step)
  claim never panics

  edge = @graph.edges[step.edge]
  level = @queues.levels[step.edge]
  proof level_fits(self, step.edge)
  if not step.is_forward { return edge.consumes - level }

  // A node that feeds itself frees the room that it needs.
  if edge.from == edge.to { 0 } else { level + edge.produces - @capacities[step.edge] }
}

// The waits from `first` on form a loop. This enlarges one of its full edges, and returns the node
// that was waiting for that room.
fn Search.break_deadlock(edit self, first: Size) -> Size fails Starved {
  proved require @closes_at(first)
  claim if succeeds {
    @follows(old self)
      and @is_next(result)
      and @backs_up_to(result, old @chain.waits)
      and @queues.order == old @queues.order
      and @room_to_grow() < (old self).room_to_grow()
  }

  claim if fails Starved(found) { found.is_true_of(old @graph) }
  claim never panics
  claim terminates

  chosen = @cheapest_full_edge(first) else fail starvation.report(
    @graph,
    @chain.loop_from(first),
    @queues.fired,
    proof_only(@queues.order),
  )
  edge = @chain.waits[chosen].edge
  @prices.buy(edge, @chain.loop_from(first))
  proof deadlock_is_loop(self, first, chosen)
  proof deadlock_forces_overflow(self, first)
  proof level_fits(self, edge)
  wanted = @capacities[edge] + @room_to_break(first, chosen)

  // What this edge can't count is left for the loop's other full edges, if any of them can take it.
  @capacities[edge] = if @would_overflow(edge) { wanted } else { min(wanted, Int.max_value()) }
  @chain.resume_from(chosen)
}

// Returns the position of the loop's cheapest full edge. An edge that would overflow comes last.
fn Search.cheapest_full_edge(self, first: Size) -> Size? {
  claim if result is some(at) {
    first <= at < @chain.waits.size and @chain.waits[at].is_forward
  } else {
    every at in first..@chain.waits.size { not @chain.waits[at].is_forward }
  }

  claim if result is some(at) and @would_overflow(@chain.waits[at].edge) {
    @would_all_overflow(first, @chain.waits.size)
  }

  var cheapest: Size? = none, least = (true, 0.0)
  for position in first..@chain.waits.size {
    invariant if cheapest is some(at) {
      first <= at < position
        and @chain.waits[at].is_forward
        and least.0 == @would_overflow(@chain.waits[at].edge)
    } else {
      least.0 and every at in first..position { not @chain.waits[at].is_forward }
    }

    invariant if least.0 { @would_all_overflow(first, position) }

    step = @chain.waits[position]
    if not step.is_forward { continue }
    rank = (@would_overflow(step.edge), @prices.of(step.edge))
    if cheapest is none or rank < least {
      cheapest = position
      least = rank
    }
  }

  cheapest
}

// One more run of the edge's producer would leave it with more items than an Int can count.
fn Search.would_overflow(self, edge: Size) -> Bool {
  @queues.levels[edge] > Int.max_value() - @graph.edges[edge].produces
}

// Returns how much more room the chosen edge needs before its consumer can fire. Each node around
// the loop needs some runs of the next, and that ends with the edge's own producer. Working them
// all out at once saves going around the loop again for each.
fn Search.room_to_break(self, first: Size, chosen: Size) -> i128 {
  proved require @closes_at(first), first <= chosen < @chain.waits.size
  claim 1
    <= result
    <= @runs_left(@graph.end(@chain.waits[chosen])) * @graph.end_rate(@chain.waits[chosen])
  claim never panics
  claim terminates

  var runs = i128(1)
  rest = @chain.waits[chosen + 1..] + @chain.waits[first..chosen]
  spec around = rest + [@chain.waits[chosen]]
  prove every step in around {
    step.edge < @graph.edges.size
      and lack(@queues, @capacities, step) > 0
      and @runs_left(@graph.start(step)) > 0
  }

  prove every at in 1..around.size { @graph.start(around[at]) == @graph.end(around[at - 1]) }
  for at, step in rest {
    invariant 1 <= runs <= @runs_left(@graph.start(around[at]))

    rate = @graph.end_rate(step)
    runs = (@shortfall_for(step, runs) + rate - 1) / rate
  }

  @shortfall_for(@chain.waits[chosen], runs)
}

fn Search.shortfall_for(self, step: Step, runs: i128) -> i128 {
  proved require step.edge < @graph.edges.size, lack(@queues, @capacities, step) > 0
  proved require 1 <= runs <= @runs_left(@graph.start(step))
  claim result == lack(@queues, @capacities, step) + (runs - 1) * @graph.start_rate(step)
  claim 1 <= result <= @runs_left(@graph.end(step)) * @graph.end_rate(step)
  claim never panics

  proof neighbor_can_cover(self, step, runs)
  @shortfall(step) + (runs - 1) * @graph.start_rate(step)
}
