// Why the loop that a trial reports is starved.

part of trial

spec fn Trial.is_idle(self, graph: Graph, inputs: [List<Size>], quotas: [Size]) -> Bool {
  identical(@graph, graph) and @inputs == inputs and @quotas == quotas and @chain.waits.is_empty()
}

// The edge is short of items, and its producer isn't excused.
spec fn holds_up(edge: Edge, quotas: [Size], order: [Size]) -> Bool {
  edge.from < quotas.size
    and order.count_of(edge.from) < quotas[edge.from]
    and level(edge, order) < edge.consumes
}

spec fn is_fed_until_excused(edge: Edge, quotas: [Size], order: [Size]) -> Bool {
  every at, node in order {
    if node == edge.to { not holds_up(edge, quotas, order[..at]) }
  }
}

spec fn are_fed_until_excused(
  graph: Graph,
  inputs: [List<Size>],
  quotas: [Size],
  order: [Size],
) -> Bool {
  are_inputs(graph, inputs) and every numbers in inputs {
    every number in numbers { is_fed_until_excused(graph.edges[number], quotas, order) }
  }
}

proof fn stay_fed(graph: Graph, inputs: [List<Size>], quotas: [Size], order: [Size], node: Size) {
  require are_fed_until_excused(graph, inputs, quotas, order), node < inputs.size
  require every number in inputs[node] { not holds_up(graph.edges[number], quotas, order) }
  claim are_fed_until_excused(graph, inputs, quotas, order + [node])

  prove every at in 0..=order.size { (order + [node])[..at] == order[..at] }
}
