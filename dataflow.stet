// Finds how often each node in a fixed-rate dataflow graph must fire, a repeating schedule that
// works, and the buffer that each edge needs.

pub module

import ./flow_graph

pub type ItemCount = flow_graph.ItemCount

pub type Rate = flow_graph.Rate

pub type Graph = flow_graph.Graph
pub type Edge = flow_graph.Edge
pub type Step = flow_graph.Step
pub type InvalidEdge = flow_graph.InvalidEdge
