// Why a loop that's stuck in one order of runs is stuck in every order.

part of starvation

// The edge at this position lacks the items for one more run, even after its supplier has had all
// the runs that the shortages allow it.
spec fn is_stuck(graph: Graph, shortages: [Shortage], at: Int) -> Bool {
  if not 0 <= at < shortages.size { return false }
  shortage = shortages[at]
  supplier = shortages[if at == 0 { shortages.size - 1 } else { at - 1 }]
  if shortage.edge >= graph.edges.size or supplier.edge >= graph.edges.size { return false }
  edge = graph.edges[shortage.edge]
  edge.from == graph.edges[supplier.edge].to
    and edge.initial + edge.produces * supplier.runs < edge.consumes * (shortage.runs + 1)
}

spec fn all_stuck(graph: Graph, shortages: [Shortage]) -> Bool {
  (every shortage in shortages { shortage.edge < graph.edges.size })
    and every at in 0..shortages.size { is_stuck(graph, shortages, at) }
}

proof fn reached_and_stuck(graph: Graph, shortages: [Shortage], order: [Size]) {
  require is_loop(graph.edges, shortages.map(shortage => Step {
    edge: shortage.edge,
    is_forward: true,
  }))

  require every shortage in shortages {
    graph.edges.get(shortage.edge) is some(edge)
      and is_short(edge, order)
      and shortage.runs == order.count_of(edge.to)
      and 0 <= shortage.waiting == level(edge, order)
  }

  claim all_stuck(graph, shortages) and is_dead_end(graph, shortages)
}

proof fn stuck_loop_starves(graph: Graph, shortages: [Shortage]) {
  require is_loop(graph.edges, shortages.map(shortage => Step {
    edge: shortage.edge,
    is_forward: true,
  }))

  require all_stuck(graph, shortages)
  claim is_starved_loop(graph, shortages) and not can_repeat(graph)

  prove every order: Order {
    if every shortage in shortages { is_fed(graph.edges[shortage.edge], order.nodes) } {
      every shortage in shortages {
        order.nodes.count_of(graph.edges[shortage.edge].to) <= shortage.runs
      }
    }
  } by {
    runs_are_capped(graph, shortages, order.nodes, order.nodes.size)
  }

  prove every order: Order { not is_pass(graph, order.nodes) } by {
    never_repeats(graph, shortages, order.nodes)
  }
}

pub proof fn starving_ends_all_passes(graph: Graph, runs: Int) {
  claim if starves_before(graph, runs) { not can_repeat(graph) }

  prove every suspects: Suspects {
    if is_starved_loop(graph, suspects.shortages) { not can_repeat(graph) }
  } by {
    prove every order: Order { not is_pass(graph, order.nodes) } by {
      never_repeats(graph, suspects.shortages, order.nodes)
    }
  }
}

// The first node to pass its cap would have had to fire without its input.
proof fn runs_are_capped(graph: Graph, shortages: [Shortage], order: [Size], done: Int) {
  require all_stuck(graph, shortages), 0 <= done <= order.size
  require every shortage in shortages { is_fed(graph.edges[shortage.edge], order) }
  decreases done
  claim every shortage in shortages {
    order[..done].count_of(graph.edges[shortage.edge].to) <= shortage.runs
  }

  if done > 0 { runs_are_capped(graph, shortages, order, done - 1) }
}

// A pass that's doubled is still a pass, so passes could be made to exceed any cap.
proof fn never_repeats(graph: Graph, shortages: [Shortage], order: [Size]) {
  require is_starved_loop(graph, shortages)
  decreases max(shortages[0].runs + 1 - order.count_of(graph.edges[shortages[0].edge].to), 0)
  claim not is_pass(graph, order)

  if is_pass(graph, order) {
    prove every edge in graph.edges {
      is_fed(edge, order + order) and level(edge, order + order) == edge.initial
    } by {
      fed_twice(edge, order)
    }

    never_repeats(graph, shortages, order + order)
  }
}

proof fn fed_twice(edge: Edge, order: [Size]) {
  require is_fed(edge, order), level(edge, order) == edge.initial
  claim is_fed(edge, order + order) and level(edge, order + order) == edge.initial

  spec twice = order + order
  prove every at in order.size..twice.size {
    level(edge, twice[..at]) == level(edge, order[..at - order.size])
  }
}
