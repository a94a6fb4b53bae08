// The graph that a user builds, and the walks through it that the rest of the package works with.

// How many items one run adds to a queue, or removes from it.
pub type Rate = Int where it >= 1
pub type ItemCount = Int where it >= 0

// A queue between two nodes. Each run of `from` adds `produces` items, each run of `to` removes
// `consumes` items, and `initial` items are waiting before anything runs.
pub data Edge { from: Size, to: Size, produces: Rate, consumes: Rate, initial: ItemCount }

// How many items the edge holds once each node has fired this many times.
internal fn Edge.level_after(self, fired: [Size]) -> i128 {
  require @from < fired.size, @to < fired.size

  @initial + i128(@produces) * fired[@from] - i128(@consumes) * fired[@to]
}

// One edge of a walk, crossed either the way that its items flow or against them.
pub data Step { edge: Size, is_forward: Bool }

// Nodes and edges are each numbered from 0, in the order in which they were added.
pub type Graph {
  pub readonly names: List<Text>,
  pub readonly edges: List<Edge>,
  // For each node, the steps that leave it: forward along its outputs, and back along its inputs.
  exits: List<List<Step>>,
}
  claim @exits.size == @names.size
  claim every edge in @edges { edge.from < @names.size and edge.to < @names.size }
  claim every node, steps in @exits { are_exits(@edges, node, steps) }

// The list has each step that leaves the node, once, and no others.
pub spec fn are_exits(edges: [Edge], node: Int, steps: [Step]) -> Bool {
  every step: Step { steps.count_of(step) == Int(leaves(edges, step, node)) }
}

pub spec fn leaves(edges: [Edge], step: Step, node: Int) -> Bool {
  step.edge < edges.size
    and node == if step.is_forward { edges[step.edge].from } else { edges[step.edge].to }
}

pub type InvalidEdge = no_such_node(Int) | rate_below_one(Int) | negative_initial(Int)

InvalidEdge is Shown {
  fn text(self) -> Text {
    match self {
      :no_such_node(node) => "there's no node {node}"
      :rate_below_one(rate) => "a rate has to be at least 1, and not {rate}"
      :negative_initial(count) => "an edge can't start with {count} items"
    }
  }
}

pub fn Graph.new() -> Graph { Graph { names: [], edges: [], exits: [] } }

// Returns the graph that adding these nodes and edges would give.
internal fn Graph.of(take names: List<Text>, take edges: List<Edge>) -> Graph {
  require every edge in edges { edge.from < names.size and edge.to < names.size }
  claim result.names == old names and result.edges == old edges
  claim never panics
  claim terminates

  var exits = List.filled(names.size, List<Step>())
  for number, edge in edges {
    invariant every node, steps in exits { are_exits(edges[..number], node, steps) }

    exits[edge.from].push(Step { edge: number, is_forward: true })
    exits[edge.to].push(Step { edge: number, is_forward: false })
  }

  Graph { names, edges, exits }
}

// Adds a node and returns its number. The name is only used in messages.
pub fn Graph.add_node(edit self, take name: Text) -> ignorable Size {
  claim result == old @names.size and @names == old @names + [old name] and @edges == old @edges
  claim never panics
  claim terminates

  @names.push(name)
  @exits.push([])
  @names.size - 1
}

// Adds an edge and returns its number. If the edge is refused, the graph stays as it was.
pub fn Graph.connect(
  edit self,
  from: Int,
  to: Int,
  produces: Int,
  consumes: Int,
  initial: Int = 0,
) -> ignorable Size fails InvalidEdge {
  claim succeeds
    == (0 <= from < @names.size
      and 0 <= to < @names.size
      and produces >= 1
      and consumes >= 1
      and initial >= 0)

  claim @names == old @names
  claim if succeeds {
    result == old @edges.size
      and @edges == old @edges + [Edge { from, to, produces, consumes, initial }]
  } else {
    identical(self, old self)
  }

  claim never panics
  claim terminates

  if not 0 <= from < @names.size { fail :no_such_node(from) }
  if not 0 <= to < @names.size { fail :no_such_node(to) }

  // With a rate of 0, a queue could only be balanced by a node that never runs.
  if produces < 1 { fail :rate_below_one(produces) }
  if consumes < 1 { fail :rate_below_one(consumes) }
  if initial < 0 { fail :negative_initial(initial) }

  edge = @edges.size
  @edges.push(Edge { from, to, produces, consumes, initial })
  @exits[from].push(Step { edge, is_forward: true })
  @exits[to].push(Step { edge, is_forward: false })
  edge
}

internal fn Graph.steps_from(self, node: Size) -> [Step] {
  require node < @names.size
  claim are_exits(@edges, node, result)
  claim never panics

  @exits[node]
}

// The node that a step leaves.
pub fn Graph.start(self, step: Step) -> Size {
  claim leaves(@edges, step, result)

  edge = @edges[step.edge]
  if step.is_forward { edge.from } else { edge.to }
}

// The node that a step arrives at.
pub fn Graph.end(self, step: Step) -> Size {
  claim arrives(@edges, step, result)

  edge = @edges[step.edge]
  if step.is_forward { edge.to } else { edge.from }
}

// How many items a run of the step's start moves on the step's edge.
internal fn Graph.start_rate(self, step: Step) -> Rate {
  require step.edge < @edges.size

  edge = @edges[step.edge]
  if step.is_forward { edge.produces } else { edge.consumes }
}

// How many items a run of the step's end moves on the step's edge.
internal fn Graph.end_rate(self, step: Step) -> Rate {
  require step.edge < @edges.size

  edge = @edges[step.edge]
  if step.is_forward { edge.consumes } else { edge.produces }
}

// Each step starts where the one before it ends, and the first where the last ends.
pub spec fn is_loop(edges: [Edge], walk: [Step]) -> Bool {
  walk.size > 0
    and (every at in 1..walk.size { follows(edges, walk[at - 1], walk[at]) })
    and follows(edges, walk[walk.size - 1], walk[0])
    and every step in walk { step.edge < edges.size }
}

// The steps lead from one node to the other, each starting where the one before it ends.
pub spec fn is_walk(edges: [Edge], walk: [Step], from: Size, to: Size) -> Bool {
  if walk.size == 0 { return from == to }
  leaves(edges, walk[0], from)
    and (every at in 1..walk.size { follows(edges, walk[at - 1], walk[at]) })
    and arrives(edges, walk[walk.size - 1], to)
    and every step in walk { step.edge < edges.size }
}

pub spec fn arrives(edges: [Edge], step: Step, node: Int) -> Bool {
  step.edge < edges.size
    and node == if step.is_forward { edges[step.edge].to } else { edges[step.edge].from }
}

pub spec fn follows(edges: [Edge], before: Step, after: Step) -> Bool {
  before.edge < edges.size
    and leaves(
      edges,
      after,
      if before.is_forward { edges[before.edge].to } else { edges[before.edge].from },
    )
}

// Names the nodes along a walk, with arrows the way that items flow, as in "a -> b <- c".
pub fn Graph.route(self, walk: [Step]) -> Text {
  first = walk.first() else return ""
  var route = copy @names[@start(first)]
  for step in walk {
    route.add(if step.is_forward { " -> " } else { " <- " })
    route.add(@names[@end(step)])
  }

  route
}

internal fn Step.reversed(self) -> Step { Step { edge: @edge, is_forward: not @is_forward } }
