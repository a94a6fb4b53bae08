// The terms in which the search is proved.

part of ordering

spec fn Search.is_idle(self, graph: Graph, runs: [Size]) -> Bool {
  identical(@graph, graph) and @runs == runs and @chain.waits.is_empty()
}

// The chain ends at this node, which isn't waiting yet.
spec fn Search.is_next(self, node: Size) -> Bool {
  @chain.leads_to(node) and @chain.positions[node] is none
}

// The chain has come back to the node at this position.
spec fn Search.closes_at(self, first: Size) -> Bool {
  first < @chain.waits.size and @chain.leads_to(@graph.start(@chain.waits[first]))
}

// How much room or how many items the step's edge lacks for one run of the step's start.
spec fn lack(queues: Queues, capacities: [i128], step: Step) -> Int {
  edge = queues.graph.edges.get(step.edge) else return 0
  capacity = capacities.get(step.edge) else return 0
  if not step.is_forward { return edge.consumes - queues.levels[step.edge] }
  if edge.from == edge.to { 0 } else { queues.levels[step.edge] + edge.produces - capacity }
}
