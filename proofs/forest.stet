// What's true of a forest while it grows, and why its trees are the graph's parts.

part of forest

// Only the nodes below `bound` have been roots so far, and each branch has reached a new node.
spec fn Forest.is_grown(self, graph: Graph, bound: Int) -> Bool {
  @is_within(graph)
    and @branches.size + @ranks.count_of(0) == graph.names.size
    and every node, rank in @ranks {
      if rank > 0 { @roots[node] < min(node, bound) }
    }
}

// No edge leaves a tree whose root is below `bound`.
spec fn Forest.is_finished_below(self, graph: Graph, bound: Int) -> Bool {
  @roots.size == graph.names.size and every edge in graph.edges {
    if min(@roots[edge.from], @roots[edge.to]) < bound { @roots[edge.from] == @roots[edge.to] }
  }
}

// The only change is that some new nodes have joined the tree of `root`.
spec fn Forest.extends(self, before: Forest, root: Size) -> Bool {
  before.branches.is_prefix_of(@branches)
    and @roots.size == before.roots.size
    and @ranks.size == @roots.size
    and before.ranks.size == @roots.size
    and every node, was in before.roots {
      (@roots[node] == was and @ranks[node] == before.ranks[node])
        or (was > root and @roots[node] == root and @ranks[node] > before.branches.size)
    }
}

pub proof fn trees_are_parts(graph: Graph, forest: Forest, a: Size, b: Size) {
  require forest.spans(graph), a < graph.names.size, b < graph.names.size
  claim are_connected(graph, a, b) == (forest.roots[a] == forest.roots[b])

  joined_to_root(graph, forest, a)
  joined_to_root(graph, forest, b)
}

proof fn joined_to_root(graph: Graph, forest: Forest, node: Size) {
  require forest.spans(graph), node < graph.names.size
  decreases forest.ranks[node]
  claim are_connected(graph, node, forest.roots[node])

  if forest.ranks[node] > 0 {
    joined_to_root(graph, forest, graph.start(forest.branches[forest.ranks[node] - 1]))
  }
}

// The order takes the trees one at a time, and has got no further than the tree of `root`.
pub spec fn Forest.is_in_turn(self, order: [Size], root: Int) -> Bool {
  (every node in order { node < @roots.size and @roots[node] <= root })
    and every later in 0..order.size {
      every earlier in 0..later { @roots[order[earlier]] <= @roots[order[later]] }
    }
}

pub proof fn turns_keep_parts_together(graph: Graph, forest: Forest, order: [Size], root: Int) {
  require forest.spans(graph), forest.is_in_turn(order, root)
  claim keeps_parts_together(graph, order)

  prove every a in order {
    every b in order {
      are_connected(graph, a, b) == (forest.roots[a] == forest.roots[b])
    }
  } by {
    trees_are_parts(graph, forest, a, b)
  }
}
