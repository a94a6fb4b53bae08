// A chain of nodes, each waiting for the next, which notices when it closes on itself.

import ./flow_graph { Graph, Step }

pub type Chain {
  pub readonly graph: read Graph,
  // Each step leads from a waiting node to the one that it waits for.
  pub readonly waits: List<Step>,
  // For each node that's waiting, where its step is in `waits`.
  pub readonly positions: List<Size?>,
}

pub fn Chain.new(graph: Graph) -> Chain {
  Chain { graph, waits: [], positions: List.filled(graph.names.size, none) }
}

// Has the node at the end of the chain wait, and returns the node that it waits for.
pub fn Chain.wait(edit self, step: Step) -> Size {
  @positions[@graph.start(step)] = @waits.size
  @waits.push(step)
  @graph.end(step)
}

// Drops the waits from a position on, and returns the node that was waiting there.
pub fn Chain.resume_from(edit self, position: Size) -> Size {
  node = @graph.start(@waits[position])
  for step in @waits[position..] { @positions[@graph.start(step)] = none }
  @waits.truncate(position)
  node
}
