// Splits a graph into groups, which are its strongly connected components, by Kosaraju's method.
//
// The `graph` package has such a search too, but nothing is proved of its answer or its panics.

import ./flow_graph { Edge, Graph, Step, is_loop }

// Returns a number for each node's group. Two nodes share one if items flow from each to the other.
pub fn group_numbers(graph: Graph) -> List<Size> {
  claim result.size == graph.names.size

  // Items never flow to a lower group, so no feedback loop can leave its own.
  claim every edge in graph.edges { result[edge.from] <= result[edge.to] }
  claim never panics
  claim terminates

  var groups = List<Size?>.filled(graph.names.size, none)
  roots = finishing_order(graph).reversed()
  for group, root in roots {
    invariant groups.size == graph.names.size
      and every done in roots[..group] { groups[done] is not none }

    if groups[root] is none { gather(graph, edit groups, root, group) }
  }

  groups.map(group => group else panic("every node is in the finishing order"))
}

// Puts `root` in a new group, with each node that items reach it from and that has no group yet.
fn gather(graph: Graph, edit groups: [Size?], root: Size, group: Size) {
  proved require groups.size == graph.names.size, root < groups.size, groups[root] is none
  proved require every given in groups {
    if given is some(number) { number < group }
  }

  proved require every edge in graph.edges { is_ordered(groups, edge) }
  claim only_gains(old groups, groups, group) and groups[root] == group
  claim every edge in graph.edges { is_ordered(groups, edge) }
  claim never panics
  claim terminates

  var pending: List<Size> = [root]
  groups[root] = group
  while pending.pop() is some(node) {
    invariant only_gains(old groups, groups, group) and groups[root] == group
    invariant every waiting in pending { waiting < groups.size and groups[waiting] == group }
    invariant every edge in graph.edges { is_ordered(groups, edge) or pending.has(edge.to) }
    decreases groups.count(given => given is none) + pending.size

    spec left = groups.count(given => given is none) + pending.size
    steps = graph.steps_from(node)
    for done, step in steps {
      invariant only_gains(old groups, groups, group)
        and groups[root] == group
        and groups[node] == group
      invariant every waiting in pending { waiting < groups.size and groups[waiting] == group }
      invariant groups.count(given => given is none) + pending.size == left
      invariant every number, edge in graph.edges {
        is_ordered(groups, edge)
          or pending.has(edge.to)
          or steps[done..].has(Step { edge: number, is_forward: false })
      }

      supplier = graph.end(step)
      if step.is_forward or groups[supplier] is not none { continue }
      groups[supplier] = group
      pending.push(supplier)
    }
  }
}

// If the edge's consumer has a group, its producer has one that's no higher.
spec fn is_ordered(groups: [Size?], edge: Edge) -> Bool {
  if edge.from >= groups.size or edge.to >= groups.size { return false }
  later = groups[edge.to] else return true
  groups[edge.from] is some(earlier) and earlier <= later
}

// The only change is that some nodes which had no group are now in this one.
spec fn only_gains(before: [Size?], after: [Size?], group: Size) -> Bool {
  after.size == before.size
    and every node, was in before { after[node] == was or (was is none and after[node] == group) }
}

// Returns the nodes in the order that a depth-first search along the edges finishes with them.
pub fn finishing_order(graph: Graph) -> List<Size> {
  claim (every node in result { node < graph.names.size })
    and every node in 0..graph.names.size { result.has(node) }
  claim never panics
  claim terminates

  var finished = List<Size>(), is_seen = List.filled(graph.names.size, false)
  var path = List<Size>(), tried = List<Size>.filled(graph.names.size, 0)
  for root in 0..graph.names.size {
    invariant (every node in 0..root { is_seen[node] })
      and every node in finished { node < is_seen.size }
    invariant every node, seen in is_seen {
      if seen { finished.has(node) }
    }

    if is_seen[root] { continue }
    is_seen[root] = true
    path.push(root)
    while path.last() is some(node) {
      invariant every other, seen in is_seen {
        if seen { finished.has(other) or path.has(other) }
      }

      decreases (tried.sum(count => (1 << 56) - count), path.size)

      if graph.steps_from(node).get(tried[node]) is some(step) {
        tried[node] += 1
        consumer = graph.end(step)
        if not step.is_forward or is_seen[consumer] { continue }
        is_seen[consumer] = true
        path.push(consumer)
      } else {
        finished.push(node)
        _ = path.pop()
      }
    }
  }

  finished
}

pub proof fn loop_stays_in_group(graph: Graph, groups: [Size], steps: [Step]) {
  require groups.size == graph.names.size,
    every edge in graph.edges { groups[edge.from] <= groups[edge.to] }
  require is_loop(graph.edges, steps), every step in steps { step.is_forward }
  claim every step in steps {
    groups[graph.edges[step.edge].from] == groups[graph.edges[step.edge].to]
  }

  spec along = steps.map(step => groups[graph.edges[step.edge].from])
  prove every at in 1..along.size { along[at - 1] <= along[at] }
  prove every at in 0..along.size { along[0] <= along[at] <= along[along.size - 1] }
}
