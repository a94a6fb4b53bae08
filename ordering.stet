// Orders the runs of one pass so that queues stay short.
//
// Each edge is given a capacity, which starts at the least that any schedule needs. A node fires
// when it has its input and there's room for its output. Until then it waits for a neighbor, which
// may be waiting for another, and the search follows that chain to a node that can fire. If the
// chain closes on itself, it either passes through a full edge, which is then given more room, or
// is a loop that starves.

part proofs/ordering

import ./chain { Chain }
import ./flow_graph { Edge, Graph, Step, leaves }
import ./forest { Forest }
import ./queues { Queues }
import ./starvation { Starved, starved_loop }

type Search {
  graph: read Graph,
  runs: [Size],
  queues: Queues,
  capacities: List<i128>,
  // A node waits forward for room, and backward for items.
  chain: Chain,
  // For each node, how many of its steps are known not to hold it up. Only its own firing can undo
  // that, so a node with many edges looks past each just once per run.
  cleared: List<Size>,
}
  claim identical(@queues.graph, @graph) and identical(@chain.graph, @graph)
  claim @capacities.size == @graph.edges.size
  claim every step in @chain.waits { lack(@queues, @capacities, step) > 0 }

// Fires each node as often as `runs` says, which has to balance the graph.
pub fn fire_one_pass(graph: Graph, forest: Forest, runs: [Size]) -> Queues fails Starved {
  from graph, runs
  claim if succeeds { identical(result.graph, graph) and result.fired == runs }
  claim if fails Starved(found) { found.is_true_of(graph) }

  var search = Search {
    graph,
    runs,
    queues: Queues(graph),
    capacities: graph.edges.map(least_capacity),
    chain: Chain(graph),
    cleared: List.filled(graph.names.size, 0),
  }

  // No node is fired too often on another's behalf. Once it has had all its runs, it has supplied
  // all the items and room that its neighbors need. A demand stays inside its node's part, so
  // the parts run one after another.
  for node in forest.nodes_by_part() {
    invariant search.is_idle(graph, runs)

    while search.queues.fired[node] < runs[node] {
      invariant search.is_idle(graph, runs)

      search.demand(node)
    }
  }

  if search.queues.fired != runs { panic("each node has fired as often as it should") }
  take search.queues
}

// Returns the smallest buffer that lets an edge's two nodes keep running, if nothing else holds
// them up. The level only moves in multiples of `unit`, and the producer has to run at the highest
// such level that's too low for the consumer.
fn least_capacity(edge: Edge) -> i128 {
  unit = edge.produces.gcd(edge.consumes)
  max(i128(edge.initial), i128(edge.produces) + edge.consumes - unit + edge.initial % unit)
}

// Fires a node once, after whatever it's waiting for.
fn Search.demand(edit self, goal: Size) fails Starved {
  proved require goal < @graph.names.size, @chain.waits.is_empty()
  claim if succeeds { @is_idle(old @graph, old @runs) }
  claim if fails Starved(found) { found.is_true_of(old @graph) }

  var node = goal
  loop {
    invariant identical(@graph, old @graph) and @runs == old @runs and @is_next(node)

    if @next_wait(node) is some(step) {
      node = @chain.wait(step)
      if @chain.positions[node] is some(first) { node = @break_deadlock(first) }
    } else {
      node = @fire(node) else return
    }
  }
}

// Fires the node at the end of the chain, and returns the one that was waiting for it.
fn Search.fire(edit self, node: Size) -> Size? {
  proved require @is_next(node)
  claim identical(@graph, old @graph) and @runs == old @runs and @capacities == old @capacities
  claim @queues.order == old @queues.order + [node]
  claim if result is some(next) { @is_next(next) } else { @chain.waits.is_empty() }

  @queues.fire(node)
  @cleared[node] = 0
  if @chain.waits.is_empty() { none } else { @chain.resume_from(@chain.waits.size - 1) }
}

// Returns a step to a neighbor that has to fire before this node can.
fn Search.next_wait(edit self, node: Size) -> Step? {
  claim identical(self, Search { ..old self, cleared: @cleared })
  claim if result is some(step) {
    leaves(@graph.edges, step, node) and lack(@queues, @capacities, step) > 0
  }

  while @graph.steps_from(node).get(@cleared[node]) is some(step) {
    if @shortfall(step) > 0 { return step }
    @cleared[node] += 1
  }

  none
}

// Returns how much room or how many items the step's edge lacks for one run of the step's start.
fn Search.shortfall(self, step: Step) -> i128 {
  claim result == lack(@queues, @capacities, step)

  edge = @graph.edges[step.edge]
  level = @queues.levels[step.edge]
  if not step.is_forward { return edge.consumes - level }

  // A node that feeds itself frees the room that it needs.
  if edge.from == edge.to { 0 } else { level + edge.produces - @capacities[step.edge] }
}

// The waits from `first` on form a loop. This enlarges one of its full edges, and returns the node
// that was waiting for that room.
fn Search.break_deadlock(edit self, first: Size) -> Size fails Starved {
  proved require @closes_at(first)
  claim if succeeds {
    identical(@graph, old @graph) and @runs == old @runs and @is_next(result)
  }

  claim if fails Starved(found) { found.is_true_of(old @graph) }

  chosen = @quietest_full_edge(first) else fail starved_loop(
    @graph,
    @chain.loop_from(first),
    @queues.fired,
    proof_only(@queues.order),
  )
  @capacities[@chain.waits[chosen].edge] += @room_to_break(first, chosen)
  @chain.resume_from(chosen)
}

// Returns the position of the loop's full edge that carries the fewest items in a pass. Room for
// one more item there lets its producer get furthest ahead.
fn Search.quietest_full_edge(self, first: Size) -> Size? {
  claim if result is some(at) {
    first <= at < @chain.waits.size and @chain.waits[at].is_forward
  } else {
    every at in first..@chain.waits.size { not @chain.waits[at].is_forward }
  }

  var quietest: Size? = none, least = i128.max_value()
  for position in first..@chain.waits.size {
    invariant if quietest is some(at) {
      first <= at < position and @chain.waits[at].is_forward
    } else {
      least == i128.max_value() and every at in first..position { not @chain.waits[at].is_forward }
    }

    step = @chain.waits[position]
    traffic = i128(@runs[@graph.start(step)]) * @graph.start_rate(step)
    if step.is_forward and traffic < least {
      quietest = position
      least = traffic
    }
  }

  quietest
}

// Returns how much more room the chosen edge needs before its consumer can fire. Each node around
// the loop needs some runs of the next, and that ends with the edge's own producer. Working them
// all out at once saves going around the loop again for each.
fn Search.room_to_break(self, first: Size, chosen: Size) -> i128 {
  var runs = i128(1)
  for step in @chain.waits[chosen + 1..] + @chain.waits[first..chosen] {
    rate = @graph.end_rate(step)
    runs = (@shortfall_for(step, runs) + rate - 1) / rate
  }

  @shortfall_for(@chain.waits[chosen], runs)
}

fn Search.shortfall_for(self, step: Step, runs: i128) -> i128 {
  @shortfall(step) + (runs - 1) * @graph.start_rate(step)
}
