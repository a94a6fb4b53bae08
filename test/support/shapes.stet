// The graphs that more than one script uses.

import dataflow { Graph }

pub fn unconnected(node_count: Int) -> Graph {
  var graph = Graph()
  for node in 0..node_count { graph.add_node("n{node}") }
  graph
}

pub fn chain(node_count: Int) -> Graph {
  var graph = unconnected(node_count)
  for node in 1..node_count { graph.connect(node - 1, node, 1, 1) }
  graph
}

// Each node runs three times for every two runs of the one before it.
pub fn growing_chain(node_count: Int) -> Graph {
  var graph = unconnected(node_count)
  for node in 1..node_count { graph.connect(node - 1, node, 3, 2) }
  graph
}
