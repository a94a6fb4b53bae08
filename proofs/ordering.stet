// Why the search ends, with each node fired just as often as it should be.

part of ordering

spec fn Search.is_idle(self, graph: Graph, runs: [Size]) -> Bool {
  identical(@graph, graph) and @runs == runs and @chain.waits.is_empty()
}

spec fn Search.runs_left(self, node: Size) -> Int {
  if node < @runs.size { @runs[node] - @queues.fired[node] } else { 0 }
}

// This is a later state of the same search.
spec fn Search.follows(self, earlier: Search) -> Bool {
  identical(@graph, earlier.graph)
    and @runs == earlier.runs
    and @queues.order.size >= earlier.queues.order.size
    and every node in 0..@runs.size { @queues.fired[node] >= earlier.queues.fired[node] }
}

// Capacities only grow, and are proved to fit their type, so they can't grow forever.
spec fn Search.room_to_grow(self) -> Int {
  @capacities.sum(capacity => i128.max_value() - capacity)
}

// No edge holds the node up.
spec fn Search.is_ready(self, node: Size) -> Bool {
  every step: Step {
    if leaves(@graph.edges, step, node) { lack(@queues, @capacities, step) <= 0 }
  }
}

// The chain ends at this node, which isn't waiting yet.
spec fn Search.is_next(self, node: Size) -> Bool {
  @chain.leads_to(node) and @chain.positions[node] is none and @runs_left(node) > 0
}

// Since `before`, only nodes in the goal's part have fired, and only they are waiting.
spec fn Search.stays_near(self, goal: Size, before: [Size]) -> Bool {
  before.is_prefix_of(@queues.order)
    and (every node in @queues.order[before.size..] { are_connected(@graph, goal, node) })
    and every step in @chain.waits { are_connected(@graph, goal, @graph.start(step)) }
}

// The chain has dropped its last few waits, and this node made the first of them.
spec fn Search.backs_up_to(self, node: Size, waits: [Step]) -> Bool {
  @chain.waits.is_prefix_of(waits)
    and waits.get(@chain.waits.size) is some(step)
    and leaves(@graph.edges, step, node)
}

// The chain has come back to the node at this position.
spec fn Search.closes_at(self, first: Size) -> Bool {
  first < @chain.waits.size and @chain.leads_to(@graph.start(@chain.waits[first]))
}

// Each full edge in this stretch of the chain would overflow.
spec fn Search.would_all_overflow(self, first: Int, end: Int) -> Bool {
  every at, step in @chain.waits {
    if first <= at < end and step.is_forward { @would_overflow(step.edge) }
  }
}

// How much room or how many items the step's edge lacks for one run of the step's start.
spec fn lack(queues: Queues, capacities: [i128], step: Step) -> Int {
  edge = queues.graph.edges.get(step.edge) else return 0
  capacity = capacities.get(step.edge) else return 0
  if not step.is_forward { return edge.consumes - queues.levels[step.edge] }
  if edge.from == edge.to { 0 } else { queues.levels[step.edge] + edge.produces - capacity }
}

// The runs balance, so those that a neighbor has left make all the items or room that a node needs.
proof fn neighbor_can_cover(search: Search, step: Step, runs: Int) {
  spec graph = search.graph

  require step.edge < graph.edges.size, lack(search.queues, search.capacities, step) > 0
  require 1 <= runs <= search.runs_left(graph.start(step))

  claim lack(search.queues, search.capacities, step) + (runs - 1) * graph.start_rate(step)
    <= search.runs_left(graph.end(step)) * graph.end_rate(step)
  claim search.runs_left(graph.end(step)) > 0

  prove runs * graph.start_rate(step)
    <= search.runs_left(graph.start(step)) * graph.start_rate(step)
}

proof fn level_fits(search: Search, edge: Size) {
  require edge < search.graph.edges.size
  claim 0 <= search.queues.levels[edge] <= 1 << 120

  never_negative(search.graph.edges[edge], search.queues.order, search.queues.order.size)
}

// No edge is both full and short, so a closed chain never just crosses one and comes back.
proof fn deadlock_is_loop(search: Search, first: Size, chosen: Size) {
  spec waits = search.chain.waits

  require search.closes_at(first), first <= chosen < waits.size, waits[chosen].is_forward

  claim is_on_loop(search.graph, waits[chosen].edge)

  spec number = waits[chosen].edge
  spec walk = Walk { steps: waits[first..] }
  prove is_loop(search.graph.edges, walk.steps)
  prove every at, step in waits {
    if step.edge == number { at == chosen }
  } by {
    if not step.is_forward {
      never_short_and_full(search.graph.edges[number], search.queues.order)
    }
  }
}

proof fn own_loop(graph: Graph, number: Size) {
  require number < graph.edges.size, graph.edges[number].from == graph.edges[number].to
  claim is_on_loop(graph, number)

  spec walk = Walk { steps: [Step { edge: number, is_forward: true }] }
  prove is_loop(graph.edges, walk.steps)
}

proof fn deadlock_forces_overflow(search: Search, first: Size) {
  require search.closes_at(first)
  claim if search.would_all_overflow(first, search.chain.waits.size) {
    overflows_within(search.graph, search.runs)
  }

  spec steps = search.chain.waits[first..]
  if search.would_all_overflow(first, search.chain.waits.size) {
    jam_forces_overflow(search.graph, search.runs, steps, search.queues.order)
  }
}

// An edge that overflows was either enlarged in a jam, or needs that much room for its own sake.
proof fn overflow_is_forced(search: Search, number: Size) {
  require number < search.graph.edges.size
  claim search.queues.peaks[number] <= Int.max_value()
    or overflows_within(search.graph, search.runs)

  // An edge from a node to itself stays at its initial count.
  spec edge = search.graph.edges[number]
  if edge.from != edge.to { no_pass_needs_less(search.graph, number) }
}
