// What's true of a forest while it grows.

part of forest

// Only the nodes below `bound` have been roots so far, and each branch has reached a new node.
spec fn Forest.is_grown(self, graph: Graph, bound: Int) -> Bool {
  @is_within(graph)
    and @branches.size + @ranks.count_of(0) == graph.names.size
    and every node, rank in @ranks {
      if rank > 0 { @roots[node] < min(node, bound) }
    }
}

// No edge leaves a tree whose root is below `bound`.
spec fn Forest.is_finished_below(self, graph: Graph, bound: Int) -> Bool {
  @roots.size == graph.names.size and every edge in graph.edges {
    if min(@roots[edge.from], @roots[edge.to]) < bound { @roots[edge.from] == @roots[edge.to] }
  }
}

// The only change is that some new nodes have joined the tree of `root`.
spec fn Forest.extends(self, before: Forest, root: Size) -> Bool {
  before.branches.is_prefix_of(@branches)
    and @roots.size == before.roots.size
    and @ranks.size == @roots.size
    and before.ranks.size == @roots.size
    and every node, was in before.roots {
      (@roots[node] == was and @ranks[node] == before.ranks[node])
        or (was > root and @roots[node] == root and @ranks[node] > before.branches.size)
    }
}
