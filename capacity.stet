// The room that an edge needs for its own sake, whatever the rest of the graph does.

part proofs/capacity

import ./factors { bezout, euclid, gcd_divides_both }
import ./flow_graph { Edge, Graph }
import ./rules { Order, is_fed, is_pass, level, needs_room_for, never_negative }

// Returns the smallest buffer that lets an edge's two nodes keep running, if nothing else holds
// them up. The level only moves in multiples of `unit`, and the producer has to run at the highest
// such level that's too low for the consumer.
pub fn least_capacity(edge: Edge) -> i128 {
  claim result == least_room(edge)
  claim never panics
  claim terminates

  unit = edge.produces.gcd(edge.consumes)
  max(i128(edge.initial), i128(edge.produces) + edge.consumes - unit + edge.initial % unit)
}

pub spec fn least_room(edge: Edge) -> Int {
  claim result >= edge.initial

  unit = edge.produces.gcd(edge.consumes)
  max(edge.initial, edge.produces + edge.consumes - unit + edge.initial % unit)
}
