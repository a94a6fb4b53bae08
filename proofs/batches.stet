// Why some order of single runs gets as far as the batches do.

part of batches

// Some order that feeds every edge fires each node this many times.
spec fn can_reach(graph: Graph, fired: [Int]) -> Bool {
  fired.size == graph.names.size and any order: Order { reaches(graph, order.nodes, fired) }
}

spec fn reaches(graph: Graph, order: [Size], fired: [Int]) -> Bool {
  (every node, count in fired { order.count_of(node) == count })
    and every edge in graph.edges { is_fed(edge, order) }
}

// All the items that have come to the edge.
spec fn supplied(edge: Edge, fired: [Int]) -> Int {
  edge.initial + edge.produces * (fired.get(edge.from) else 0)
}

// The edge has the items for its consumer's runs to come to this total.
spec fn covers(edge: Edge, fired: [Int], total: Int) -> Bool {
  (edge.from == edge.to and edge.initial >= edge.consumes)
    or total * edge.consumes <= supplied(edge, fired)
}

// The step leads back along an edge that lacks the items for another run.
spec fn is_held_up(graph: Graph, fired: [Int], step: Step) -> Bool {
  edge = graph.edges.get(step.edge) else return false
  not step.is_forward
    and edge.to < fired.size
    and supplied(edge, fired) < (fired[edge.to] + 1) * edge.consumes
}

proof fn nothing_is_reached(graph: Graph, fired: [Int]) {
  require fired.size == graph.names.size, every count in fired { count == 0 }
  claim can_reach(graph, fired)

  spec nothing = Order { nodes: [] }
  prove reaches(graph, nothing.nodes, fired)
}

proof fn batch_is_reached(graph: Graph, runs: [Int], before: [Int], node: Size, total: Int) {
  spec after = before.with_item_at(node, total)

  require balances(graph, runs), can_reach(graph, before), node < before.size, total >= before[node]
  require every edge in graph.edges { edge.to != node or covers(edge, before, total) }
  decreases total - before[node]

  claim can_reach(graph, after)

  if total == before[node] {
    prove after == before
  } else {
    spec last = before.with_item_at(node, total - 1)
    batch_is_reached(graph, runs, before, node, total - 1)
    prove every edge in graph.edges { edge.from != edge.to or edge.produces == edge.consumes }
    prove every order: Order {
      if reaches(graph, order.nodes, last) { can_reach(graph, after) }
    } by {
      spec longer = Order { nodes: order.nodes + [node] }
      prove every edge in graph.edges {
        edge.to != node or level(edge, order.nodes) >= edge.consumes
      }

      prove reaches(graph, longer.nodes, after)
    }
  }
}

proof fn stuck_where_reached(graph: Graph, fired: [Int], waits: [Step]) {
  require can_reach(graph, fired), is_loop(graph.edges, waits)
  require every step in waits { is_held_up(graph, fired, step) }
  claim any order: Order { deadlocks(graph, order.nodes, fired, waits) }
}
