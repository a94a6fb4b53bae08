// What each edge costs to enlarge, which decides where a deadlock is broken. Prices only guide that
// choice, so their rounding can't make a schedule wrong.

import ./flow_graph { Graph, Step }

pub type Prices {
  pub readonly listed: List<F64>,
  // Each listed price, less what was paid for the edges that this one could have stood in for.
  net: List<F64>,
  charges_net: Bool,
  // The edges that have been enlarged, in the order that each first was.
  bought: Set<Size>,
}
  claim @net.size == @listed.size and every edge in @bought { edge < @listed.size }

// Prices each edge by how many items it carries in a pass. Where those are fewest, room for one
// more lets the producer get furthest ahead.
pub fn Prices.by_traffic(graph: Graph, runs: [Size], charges_net: Bool) -> Prices {
  proved require runs.size == graph.names.size

  listed = graph.edges.map(edge => F64(runs[edge.from]) * F64(edge.produces))
  Prices { listed, net: listed, charges_net, bought: Set() }
}

pub fn Prices.of(self, edge: Size) -> F64 {
  if @charges_net { @net[edge] } else { @listed[edge] }
}

// Records that an edge is enlarged to break this loop of waits. An edge is only paid for once, and
// all the loop's full edges are credited, since any of them would have done.
pub fn Prices.buy(edit self, edge: Size, waits: [Step]) {
  proved require edge < @listed.size, every step in waits { step.edge < @listed.size }
  claim @listed.size == old @listed.size
  claim never panics
  claim terminates

  if @bought.has(edge) { return }
  @bought.add(edge)
  paid = @of(edge)
  for step in waits {
    if step.is_forward { @net[step.edge] -= paid }
  }
}

// Some edge costs less than those that were bought in its place.
pub fn Prices.has_overpaid(self) -> Bool { @net.any(price => price < 0.0) }

// Returns prices at which the edges that were bought come before all others, latest first. A late
// one was needed in spite of the earlier ones, and may make them needless.
pub fn Prices.favoring_latest(self) -> Prices {
  claim result.listed.size == @listed.size
  claim never panics
  claim terminates

  var listed = @listed
  for turn, edge in @bought.keys() { listed[edge] = -F64(turn) }
  Prices { listed, net: listed, charges_net: false, bought: Set() }
}
