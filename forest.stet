// A spanning forest of a graph, which ignores the direction of its edges.

import ./flow_graph { Graph, Step }

pub type Forest {
  // The steps from a parent to a child. A node is arrived at before any step leaves it.
  pub readonly branches: List<Step>,
  // For each node, the lowest node of its tree. Each tree spans one connected part of the graph.
  pub readonly roots: List<Size>,
  // For each node, the branch that arrives at it. A root has none.
  arrivals: List<Step?>,
}

// The search is breadth first, which keeps the loops that are shown to the user short.
pub fn Forest.new(graph: Graph) -> Forest {
  var branches = List<Step>(), arrivals = List<Step?>.filled(graph.names.size, none)
  var roots = List<Size>.filled(graph.names.size, 0)
  var is_reached = List.filled(graph.names.size, false), queue = Deque<Size>()
  for root in 0..graph.names.size {
    if is_reached[root] { continue }
    is_reached[root] = true
    queue.push_back(root)
    while queue.pop_front() is some(parent) {
      roots[parent] = root
      for step in graph.steps_from(parent) {
        child = graph.end(step)
        if is_reached[child] { continue }
        is_reached[child] = true
        arrivals[child] = step
        branches.push(step)
        queue.push_back(child)
      }
    }
  }

  Forest { branches, roots, arrivals }
}

// Returns all the nodes, with those of each part together.
pub fn Forest.nodes_by_part(self) -> List<Size> {
  var nodes = List<Size>.filled_by(@roots.size, node => node)
  nodes.sort_by_int(node => @roots[node])
  nodes
}

// Returns the walk along branches between two nodes of the same tree.
pub fn Forest.path(self, graph: Graph, from: Size, to: Size) -> List<Step> {
  var up = @branches_above(graph, from), down = @branches_above(graph, to)
  while not up.is_empty() and up.last() == down.last() {
    _ = up.pop()
    _ = down.pop()
  }

  up.map(step => step.reversed()) + down.reversed()
}

// Returns the branches between a node and its root, nearest first.
fn Forest.branches_above(self, graph: Graph, node: Size) -> List<Step> {
  var above = List<Step>(), at = node
  while @arrivals[at] is some(step) {
    above.push(step)
    at = graph.start(step)
  }

  above
}
