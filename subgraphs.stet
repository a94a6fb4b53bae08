// Copies part of a graph whose rates agree, and finds the runs of that part's own smallest pass.

import big { Nat }
import ./flow_graph { Edge, Graph }
import ./forest { Forest }
import ./rates { run_counts, values }
import ./rules { balances, is_consistent, is_smallest }

pub type Subgraph {
  pub readonly graph: Graph,
  pub readonly forest: Forest,
  // For each node, its runs in a pass of the subgraph alone.
  pub readonly counts: List<Nat>,
}
  claim @forest.spans(@graph)
  claim balances(@graph, values(@counts)) and is_smallest(@graph, values(@counts))

fn Subgraph.new(take names: List<Text>, take edges: List<Edge>) -> Subgraph {
  graph = Graph.of(names, edges)
  forest = Forest(graph)
  counts = run_counts(graph, forest) catch _ { panic("the rates agreed in the whole graph") }
  Subgraph { graph, forest, counts }
}

// Leaves out the edges that lead from one group to another. Every node keeps its number and name.
pub fn within_groups(whole: Graph, groups: [Size]) -> Subgraph {
  proved require groups.size == whole.names.size, is_consistent(whole)
  claim result.graph.names.size == whole.names.size
    and every edge in result.graph.edges { whole.edges.has(edge) }
  claim every edge in result.graph.edges { groups[edge.from] == groups[edge.to] }
  claim never panics except ["deep recursion"]
  claim terminates

  Subgraph(whole.names, whole.edges.filter(edge => groups[edge.from] == groups[edge.to]))
}

// Keeps just these edges, which have to form feedback loops. Their nodes are numbered afresh, in
// the order that they first produce. It also returns the number that each had before.
pub fn of_edges(take edges: List<Edge>) -> (Subgraph, List<Size>) {
  var places = Map<Size, Size>()
  for edge in edges {
    if not places.has(edge.from) { places[edge.from] = places.size }
  }

  for edit edge in edges {
    edge.from = places.get(edge.from) else panic("every producer has a place")
    edge.to = places.get(edge.to) else panic("on a loop, every consumer produces too")
  }

  (Subgraph(List<Text>.filled(places.size, ""), edges), places.keys())
}
