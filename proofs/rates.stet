// Why the counts are the smallest.

part of rates

// However the graph is balanced, the node's count is a multiple of `factor`.
spec fn is_factor(graph: Graph, node: Int, factor: Int) -> Bool {
  0 <= node < graph.names.size and every rival: Counts {
    if balances(graph, rival.runs) { divides(factor, rival.runs[node]) }
  }
}

// However the graph is balanced, the node's count is at least `bound`.
spec fn is_lower_bound(graph: Graph, node: Int, bound: Int) -> Bool {
  0 <= node < graph.names.size and every rival: Counts {
    if balances(graph, rival.runs) { bound <= rival.runs[node] }
  }
}

proof fn bound_crosses(graph: Graph, step: Step, near: Int, far: Int) {
  require step.edge < graph.edges.size, is_lower_bound(graph, graph.start(step), near)
  require near * graph.start_rate(step) == far * graph.end_rate(step)
  claim is_lower_bound(graph, graph.end(step), far)
}

proof fn factor_grows(graph: Graph, step: Step, parent: Int, child: Int, multiplier: Int) {
  require step.edge < graph.edges.size, parent >= 1, child >= 1
  require is_factor(graph, graph.start(step), parent), is_factor(graph, graph.end(step), child)
  require multiplier * euclid(child * graph.end_rate(step), parent * graph.start_rate(step))
    == child * graph.end_rate(step)
  claim is_factor(graph, graph.start(step), parent * multiplier)

  prove every rival: Counts {
    if balances(graph, rival.runs) { divides(parent * multiplier, rival.runs[graph.start(step)]) }
  } by {
    spec near = rival.runs[graph.start(step)]
    spec far = rival.runs[graph.end(step)]
    prove near * graph.start_rate(step) == far * graph.end_rate(step)
    factor_grows_once(
      near,
      far,
      graph.start_rate(step),
      graph.end_rate(step),
      parent,
      child,
      multiplier,
    )
  }
}

proof fn factor_grows_once(
  near: Int,
  far: Int,
  near_rate: Int,
  far_rate: Int,
  parent: Int,
  child: Int,
  multiplier: Int,
) {
  require near >= 1, far >= 1, near_rate >= 1, far_rate >= 1, near * near_rate == far * far_rate
  require divides(parent, near), divides(child, far)
  require multiplier * euclid(child * far_rate, parent * near_rate) == child * far_rate
  claim divides(parent * multiplier, near)

  spec k = near / parent
  spec j = far / child
  prove near == k * parent and far == j * child
  multiplier_is_forced(parent * near_rate, child * far_rate, multiplier, k, j)
  prove near == k / multiplier * (parent * multiplier)
  quotient_bound(near, parent * multiplier, k / multiplier)
}
