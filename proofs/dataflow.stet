// Why no schedule is shorter than the one with the smallest counts, or escapes its overflow.

part of dataflow

proof fn no_pass_is_shorter(graph: Graph, runs: [Int]) {
  require is_smallest(graph, runs)
  claim every order: Order {
    if is_pass(graph, order.nodes) { runs.sum() <= order.nodes.size }
  }

  prove every order: Order {
    if is_pass(graph, order.nodes) { runs.sum() <= order.nodes.size }
  } by {
    spec rival = Counts { runs: tally(graph.names.size, order.nodes) }
    prove balances(graph, rival.runs)
  }
}

proof fn longer_passes_overflow(graph: Graph, runs: [Int]) {
  require is_smallest(graph, runs)
  claim if overflows_within(graph, runs) { always_overflows(graph) }

  prove every order: Order {
    if is_pass(graph, order.nodes) {
      every node, count in runs { order.nodes.count_of(node) >= count }
    }
  } by {
    spec rival = Counts { runs: tally(graph.names.size, order.nodes) }
    prove balances(graph, rival.runs)
  }
}

proof fn too_large(graph: Graph, number: Size, peak: Int) {
  require number < graph.edges.size
  require can_hold(graph, graph.edges[number], peak)
  require is_on_loop(graph, number) or needs_room_for(graph, graph.edges[number], peak)
  claim if peak > Int.max_value() {
    can_hold(graph, graph.edges[number], Int.max_value() + 1)
      and (is_on_loop(graph, number)
        or needs_room_for(graph, graph.edges[number], Int.max_value() + 1))
  }
}

proof fn passes_balance(graph: Graph) {
  claim if can_repeat(graph) { is_consistent(graph) }

  prove every order: Order {
    if is_pass(graph, order.nodes) { is_consistent(graph) }
  } by {
    spec counts = Counts { runs: tally(graph.names.size, order.nodes) }
    prove balances(graph, counts.runs)
  }
}

// Every node has to be named, so that leaves no mention to spare.
proof fn each_is_named_once(graph: Graph, form: [Term]) {
  require is_pass(graph, unrolled(form)), mentions(form).size <= graph.names.size
  claim names_once(form)

  prove every node in 0..graph.names.size { mentions(form).count_of(node) >= 1 } by {
    runs_are_mentioned(form, node)
  }

  prove every node: Size { mentions(form).count_of(node) <= 1 } by {
    no_room_to_repeat(graph.names.size, mentions(form), node)
  }
}

proof fn no_room_to_repeat(node_count: Size, nodes: [Size], node: Size) {
  require every other in 0..node_count { nodes.count_of(other) >= 1 }
  decreases node_count
  claim nodes.count(named => named < node_count and named != node)
    >= node_count - Int(node < node_count)
  claim nodes.count_of(node) <= nodes.size - node_count + 1

  if node_count > 0 { no_room_to_repeat(node_count - 1, nodes, node) }
}

// How many times the order fires each node.
spec fn tally(node_count: Size, order: [Size]) -> [Int] {
  claim result.size == node_count and every node, count in result { count == order.count_of(node) }
  claim if every node in order { node < node_count } { result.sum() == order.size }

  last = order.last() else return range_list(0, node_count).map(_ => 0)
  before = tally(node_count, order[..order.size - 1])
  if last < node_count { before.with_item_at(last, before[last] + 1) } else { before }
}
