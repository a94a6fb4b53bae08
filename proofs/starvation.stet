// Why a loop that's stuck in one order of runs is stuck in every order.

part of starvation

// The steps form a feedback loop, and these runs leave each of its edges too few items for another.
spec fn is_stuck(graph: Graph, steps: [Step], stuck: [Size]) -> Bool {
  is_loop(graph.edges, steps) and every step in steps {
    step.is_forward and level(graph.edges[step.edge], stuck) < graph.edges[step.edge].consumes
  }
}

// Where an edge stands, once each node has fired this many times.
spec fn stop_after(graph: Graph, number: Size, fired: [Int]) -> Stop {
  edge = graph.edges.get(number) else return Stop { edge: number, runs: 0, waiting: 0 }
  runs = fired.get(edge.to) else 0
  supplied = edge.initial + edge.produces * (fired.get(edge.from) else 0)
  Stop { edge: number, runs, waiting: supplied - edge.consumes * runs }
}

proof fn deadlock_starves(graph: Graph, fired: [Int], waits: [Step], steps: [Step]) {
  spec stops = steps.map(step => stop_after(graph, step.edge, fired))

  require any order: Order { deadlocks(graph, order.nodes, fired, waits) }
  require steps.size == waits.size
  require every at, step in steps {
    step.is_forward and step.edge == waits[waits.size - 1 - at].edge
  }

  claim is_loop(graph.edges, steps) and starves_at(graph, stops)

  prove steps_along(stops) == steps
  prove every order: Order {
    if deadlocks(graph, order.nodes, fired, waits) { ends_at(graph, stops, order.nodes) }
  } by {
    prove every step in steps { is_short(graph.edges[step.edge], order.nodes) }
    prove every step in steps { level(graph.edges[step.edge], order.nodes) >= 0 } by {
      never_negative(graph.edges[step.edge], order.nodes, order.nodes.size)
    }
  }

  dead_end_starves(graph, stops)
}

pub proof fn dead_end_starves(graph: Graph, stops: [Stop]) {
  require is_loop(graph.edges, steps_along(stops)), is_dead_end(graph, stops)
  claim starves_at(graph, stops)

  prove every order: Order {
    if ends_at(graph, stops, order.nodes) {
      is_starved_loop(graph, stops) and not can_repeat(graph)
    }
  } by {
    stuck_loop_starves(graph, steps_along(stops), order.nodes)
    prove every at, stop in stops { steps_along(stops)[at].edge == stop.edge }
  }
}

proof fn stuck_loop_starves(graph: Graph, steps: [Step], stuck: [Size]) {
  require is_stuck(graph, steps, stuck)
  claim every order: Order { is_capped(graph, steps, stuck, order.nodes) }
  claim not can_repeat(graph)

  prove every order: Order { is_capped(graph, steps, stuck, order.nodes) } by {
    if every step in steps { is_fed(graph.edges[step.edge], order.nodes) } {
      runs_are_capped(graph, steps, stuck, order.nodes, order.nodes.size)
    }
  }

  spec node = graph.edges[steps[0].edge].to
  prove every order: Order { not is_pass(graph, order.nodes) } by {
    never_repeats(graph, node, stuck.count_of(node), order.nodes)
  }
}

// If the order feeds the loop's edges, it takes none of their nodes further than `stuck` does.
spec fn is_capped(graph: Graph, steps: [Step], stuck: [Size], order: [Size]) -> Bool {
  (every step in steps { step.edge < graph.edges.size })
    and if every step in steps { is_fed(graph.edges[step.edge], order) } {
      every step in steps {
        order.count_of(graph.edges[step.edge].to) <= stuck.count_of(graph.edges[step.edge].to)
      }
    }
}

pub proof fn starving_ends_all_passes(graph: Graph, runs: Int) {
  claim if starves_before(graph, runs) { not can_repeat(graph) }

  prove every suspects: Suspects {
    if is_starved_loop(graph, suspects.stops) { not can_repeat(graph) }
  } by {
    spec first = suspects.stops[0]
    prove every order: Order { not is_pass(graph, order.nodes) } by {
      never_repeats(graph, graph.edges[first.edge].to, first.runs, order.nodes)
    }
  }
}

// The first node to pass its cap would have had to fire without its input.
proof fn runs_are_capped(graph: Graph, steps: [Step], stuck: [Size], order: [Size], done: Int) {
  require is_stuck(graph, steps, stuck), 0 <= done <= order.size
  require every step in steps { is_fed(graph.edges[step.edge], order) }
  decreases done
  claim every step in steps {
    order[..done].count_of(graph.edges[step.edge].to) <= stuck.count_of(graph.edges[step.edge].to)
  }

  if done > 0 {
    runs_are_capped(graph, steps, stuck, order, done - 1)
    prove every at, step in steps {
      order[..done].count_of(graph.edges[step.edge].to) <= stuck.count_of(graph.edges[step.edge].to)
    } by {
      spec supplier = steps[if at == 0 { steps.size - 1 } else { at - 1 }]
      prove graph.edges[step.edge].from == graph.edges[supplier.edge].to
    }
  }
}

// A pass that's doubled is still a pass, so passes could be made to exceed any cap.
proof fn never_repeats(graph: Graph, node: Size, cap: Int, order: [Size]) {
  require node < graph.names.size
  require every pass: Order {
    if is_pass(graph, pass.nodes) { pass.nodes.count_of(node) <= cap }
  }

  decreases max(cap + 1 - order.count_of(node), 0)
  claim not is_pass(graph, order)

  if is_pass(graph, order) {
    prove every edge in graph.edges {
      is_fed(edge, order + order) and level(edge, order + order) == edge.initial
    } by {
      fed_twice(edge, order)
    }

    never_repeats(graph, node, cap, order + order)
  }
}

proof fn fed_twice(edge: Edge, order: [Size]) {
  require is_fed(edge, order), level(edge, order) == edge.initial
  claim is_fed(edge, order + order) and level(edge, order + order) == edge.initial

  spec twice = order + order
  prove every at in order.size..twice.size {
    level(edge, twice[..at]) == level(edge, order[..at - order.size])
  }
}
