// A spanning forest of a graph, which ignores the direction of its edges.

part proofs/forest

import ./flow_graph { Graph, Step, is_walk }
import ./rules { are_connected, keeps_parts_together }

pub type Forest {
  // The steps from a parent to a child. A node is arrived at before any step leaves it.
  pub readonly branches: List<Step>,
  // For each node, the lowest node of its tree. Each tree spans one connected part of the graph.
  pub readonly roots: List<Size>,
  // For each node, which branch arrives at it, counting from 1. A root has 0.
  pub readonly ranks: List<Size>,
}

// The branches form trees, and no edge joins one tree to another.
pub spec fn Forest.spans(self, graph: Graph) -> Bool {
  @is_within(graph) and every edge in graph.edges { @roots[edge.from] == @roots[edge.to] }
}

pub spec fn Forest.is_within(self, graph: Graph) -> Bool {
  @roots.size == graph.names.size
    and @ranks.size == graph.names.size
    and (every at, step in @branches {
      step.edge < graph.edges.size
        and @roots[graph.start(step)] == @roots[graph.end(step)]
        and @ranks[graph.start(step)] <= at
        and @ranks[graph.end(step)] == at + 1
    })
    and every node, rank in @ranks {
      if rank == 0 {
        @roots[node] == node
      } else {
        rank <= @branches.size and graph.end(@branches[rank - 1]) == node
      }
    }
}

pub spec fn Forest.has_edge(self, edge: Size) -> Bool {
  any branch in @branches { branch.edge == edge }
}

// The search is breadth first, which keeps the loops that are shown to the user short.
pub fn Forest.new(graph: Graph) -> Forest {
  claim result.spans(graph)
  claim never panics
  claim terminates

  var forest = Forest {
    branches: [],
    roots: List<Size>.filled_by(graph.names.size, node => node),
    ranks: List.filled(graph.names.size, 0),
  }

  for root in 0..graph.names.size {
    if forest.ranks[root] == 0 { forest.grow_tree(graph, root) }
  }

  forest
}

fn Forest.grow_tree(edit self, graph: Graph, root: Size) {
  proved require @is_grown(graph, root), @is_finished_below(graph, root)
  proved require root < graph.names.size, @ranks[root] == 0
  claim @is_grown(graph, root + 1) and @is_finished_below(graph, root + 1)
  claim never panics
  claim terminates

  var next = @branches.size
  @adopt_neighbors(graph, root)
  while @branches.get(next) is some(branch) {
    invariant @is_grown(graph, root + 1) and @is_finished_below(graph, root)
    invariant every at in next..@branches.size { @roots[graph.end(@branches[at])] == root }
    invariant every edge in graph.edges {
      (if @roots[edge.from] == root and @ranks[edge.from] <= next { @roots[edge.to] == root })
        and (if @roots[edge.to] == root and @ranks[edge.to] <= next { @roots[edge.from] == root })
    }

    decreases graph.names.size - next

    @adopt_neighbors(graph, graph.end(branch))
    next += 1
  }
}

// Adds a branch to each neighbor that no tree has reached, and so is still its own, later root.
fn Forest.adopt_neighbors(edit self, graph: Graph, parent: Size) {
  spec tree = (old @roots)[parent]

  proved require parent < graph.names.size,
    parent < @roots.size,
    @is_grown(graph, @roots[parent] + 1)
  claim @is_grown(graph, tree + 1) and @extends(old self, tree)
  claim every edge in graph.edges {
    if edge.from == parent or edge.to == parent {
      @roots[edge.from] <= tree and @roots[edge.to] <= tree
    }
  }

  claim never panics
  claim terminates

  root = @roots[parent]
  steps = graph.steps_from(parent)
  for done, step in steps {
    invariant @is_grown(graph, root + 1) and @extends(old self, root)
    invariant every tried in steps[..done] { @roots[graph.end(tried)] <= root }

    child = graph.end(step)
    if @roots[child] <= root { continue }
    @branches.push(step)
    @roots[child] = root
    @ranks[child] = @branches.size
  }

  prove every number, edge in graph.edges {
    (if edge.from == parent { steps.has(Step { edge: number, is_forward: true }) })
      and (if edge.to == parent { steps.has(Step { edge: number, is_forward: false }) })
  }
}

// Returns all the nodes, with those of each part together.
pub fn Forest.nodes_by_part(self) -> List<Size> {
  claim every node in result { node < @roots.size }
  claim every node in 0..@roots.size { result.has(node) }
  claim every at in 1..result.size { @roots[result[at - 1]] <= @roots[result[at]] }
  claim never panics
  claim terminates

  var nodes = List<Size>.filled_by(@roots.size, node => node)
  nodes.sort_by_int(node => @roots[node])
  nodes
}

// Returns the walk along branches between two nodes of the same tree.
pub fn Forest.path(self, graph: Graph, from: Size, to: Size) -> List<Step> {
  proved require @spans(graph), from < @roots.size, to < @roots.size, @roots[from] == @roots[to]
  claim is_walk(graph.edges, result, from, to) and every step in result { @has_edge(step.edge) }
  claim never panics
  claim terminates

  // The end that was reached later can't be above the other, so it climbs.
  var up = List<Step>(), down = List<Step>(), near = from, far = to
  while near != far {
    invariant near < @roots.size and far < @roots.size and @roots[near] == @roots[far]
    invariant is_walk(graph.edges, up, from, near)
      and is_walk(graph.edges, down.reversed(), far, to)
    invariant (every step in up { @has_edge(step.edge) })
      and every step in down { @has_edge(step.edge) }
    decreases @ranks[near] + @ranks[far]

    branch = @branches[max(@ranks[near], @ranks[far]) - 1]
    if @ranks[near] > @ranks[far] {
      up.push(branch.reversed())
      near = graph.start(branch)
    } else {
      down.push(branch)
      far = graph.start(branch)
    }
  }

  up + down.reversed()
}
