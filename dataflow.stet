// Finds how often each node in a fixed-rate dataflow graph must fire, a repeating schedule that
// works, and the buffer that each edge needs.

pub module

import big
import ./flow_graph
import ./rates

pub type Graph = flow_graph.Graph
pub type Edge = flow_graph.Edge
pub type Rate = flow_graph.Rate
pub type ItemCount = flow_graph.ItemCount
pub type Step = flow_graph.Step
pub type InvalidEdge = flow_graph.InvalidEdge

pub type Inconsistent = rates.Inconsistent

// Returns, for each node, the smallest positive number of runs that leaves every queue as it was.
// The numbers can be of any size. It doesn't look for an order, so a loop may still starve.
pub fn run_counts(graph: Graph) -> List<big.Nat> fails Inconsistent { rates.run_counts(graph) }
