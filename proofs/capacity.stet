// Why an edge's least capacity is enough for it, and why no schedule does with less.

part of capacity

// While the consumer lacks items, the producer has room.
pub proof fn never_short_and_full(edge: Edge, order: [Size]) {
  require level(edge, order) < edge.consumes
  claim level(edge, order) + edge.produces <= least_room(edge)

  spec unit = edge.produces.gcd(edge.consumes)
  spec units = edge.initial / unit
    + edge.produces / unit * order.count_of(edge.from)
    - edge.consumes / unit * order.count_of(edge.to)
  prove level(edge, order) == units * unit + edge.initial % unit
}

pub proof fn no_pass_needs_less(graph: Graph, number: Size) {
  require number < graph.edges.size, graph.edges[number].from != graph.edges[number].to
  claim needs_room_for(graph, graph.edges[number], least_room(graph.edges[number]))

  spec edge = graph.edges[number]
  prove every order: Order {
    if is_pass(graph, order.nodes) {
      any done in 0..=order.nodes.size { level(edge, order.nodes[..done]) >= least_room(edge) }
    }
  } by {
    reaches_least_room(edge, order.nodes)
  }
}

// Some run of the producer starts with as many spare items as there can be, short of a batch for
// the consumer. The level is never negative, so it's at least that many.
proof fn reaches_least_room(edge: Edge, order: [Size]) {
  require edge.from != edge.to,
    is_fed(edge, order),
    level(edge, order) == edge.initial,
    order.count_of(edge.from) >= 1
  claim any done in 0..=order.size { level(edge, order[..done]) >= least_room(edge) }

  spec unit = edge.produces.gcd(edge.consumes)
  spec spare = edge.consumes - unit + edge.initial % unit
  spec worst = worst_run(edge, unit, order.count_of(edge.from), order.count_of(edge.to))
  spec at = position_of(order, edge.from, worst.runs)
  never_negative(edge, order, at)
  spec batches = worst.batches - order[..at].count_of(edge.to)
  prove level(edge, order[..at]) == batches * edge.consumes + spare and spare < edge.consumes
  prove batches >= 0
  prove level(edge, order[..at + 1]) >= spare + edge.produces
}

spec data WorstRun { runs: Int, batches: Int }

// Finds the number of the producer's runs, within one pass, that leaves the most spare items.
spec fn worst_run(edge: Edge, unit: Int, from_runs: Int, to_runs: Int) -> WorstRun {
  require from_runs >= 1, from_runs * edge.produces == to_runs * edge.consumes
  require unit == edge.produces.gcd(edge.consumes)
  claim 0 <= result.runs < from_runs
  claim edge.initial + edge.produces * result.runs
    == result.batches * edge.consumes + edge.consumes - unit + edge.initial % unit

  common = euclid(edge.produces, edge.consumes)
  proof gcd_divides_both(edge.produces, edge.consumes)
  prove 1 <= common <= edge.produces and unit % common == 0
  times = -(edge.initial / unit + 1) * (unit / common)
  prove times * common == edge.initial % unit - unit - edge.initial
  pair = bezout(edge.produces, edge.consumes)
  runs = times * pair.x
  prove edge.produces * runs + edge.consumes * (times * pair.y) == times * common
  passes = runs.floor_div(from_runs)
  WorstRun { runs: runs - passes * from_runs, batches: -times * pair.y - passes * to_runs - 1 }
}

// Where the node fires, after it has fired `earlier` times.
spec fn position_of(order: [Size], node: Size, earlier: Int) -> Int {
  claim if 0 <= earlier < order.count_of(node) {
    0 <= result < order.size and order[result] == node and order[..result].count_of(node) == earlier
  }

  if order.size == 0 { return 0 }
  before = order[..order.size - 1]
  if earlier < before.count_of(node) { position_of(before, node, earlier) } else { before.size }
}
