// Why the loop that a trial reports is starved, and why it misses none that's within its reach.

part of trial

spec fn Trial.is_idle(self, graph: Graph, inputs: [List<Size>], quotas: [Size]) -> Bool {
  identical(@graph, graph) and @inputs == inputs and @quotas == quotas and @chain.waits.is_empty()
}

// The edge is short of items, and its producer isn't excused.
spec fn holds_up(edge: Edge, quotas: [Size], order: [Size]) -> Bool {
  edge.from < quotas.size
    and order.count_of(edge.from) < quotas[edge.from]
    and level(edge, order) < edge.consumes
}

spec fn is_fed_until_excused(edge: Edge, quotas: [Size], order: [Size]) -> Bool {
  every at, node in order {
    if node == edge.to { not holds_up(edge, quotas, order[..at]) }
  }
}

spec fn are_fed_until_excused(
  graph: Graph,
  inputs: [List<Size>],
  quotas: [Size],
  order: [Size],
) -> Bool {
  are_inputs(graph, inputs) and every numbers in inputs {
    every number in numbers { is_fed_until_excused(graph.edges[number], quotas, order) }
  }
}

proof fn stay_fed(graph: Graph, inputs: [List<Size>], quotas: [Size], order: [Size], node: Size) {
  require are_fed_until_excused(graph, inputs, quotas, order), node < inputs.size
  require every number in inputs[node] { not holds_up(graph.edges[number], quotas, order) }
  claim are_fed_until_excused(graph, inputs, quotas, order + [node])
}

// Until a node of the loop is excused, the loop's edges are all fed, and so none of its nodes gets
// as far as its quota.
proof fn never_excused(
  graph: Graph,
  inputs: [List<Size>],
  quotas: [Size],
  stops: [Stop],
  order: [Size],
  done: Int,
) {
  require is_within_reach(graph, inputs, quotas, stops),
    are_fed_until_excused(graph, inputs, quotas, order),
    0 <= done <= order.size
  decreases done
  claim every stop in stops {
    is_fed(graph.edges[stop.edge], order[..done])
      and order[..done].count_of(graph.edges[stop.edge].to) <= stop.runs
  }

  spec so_far = Order { nodes: order[..done] }
  if done > 0 {
    never_excused(graph, inputs, quotas, stops, order, done - 1)
    prove every at, stop in stops { is_fed(graph.edges[stop.edge], so_far.nodes) } by {
      spec supplier = stops[if at == 0 { stops.size - 1 } else { at - 1 }]
      prove graph.edges[stop.edge].from == graph.edges[supplier.edge].to
    }
  }
}
