// Splits a graph into groups, which are its strongly connected components, by Kosaraju's method.
//
// The `graph` package has such a search too, but nothing is proved of its answer or its panics.

import ./flow_graph { Graph }

// Returns a number for each node's group. Two nodes share one if items flow from each to the other.
pub fn group_numbers(graph: Graph) -> List<Size> {
  var groups = List<Size?>.filled(graph.names.size, none), pending = List<Size>()
  for group, root in finishing_order(graph).reversed() {
    if groups[root] is not none { continue }
    groups[root] = group
    pending.push(root)
    while pending.pop() is some(node) {
      for step in graph.steps_from(node) {
        supplier = graph.end(step)
        if step.is_forward or groups[supplier] is not none { continue }
        groups[supplier] = group
        pending.push(supplier)
      }
    }
  }

  groups.map(group => group else panic("every node is in the finishing order"))
}

// Returns the nodes in the order that a depth-first search along the edges finishes with them.
fn finishing_order(graph: Graph) -> List<Size> {
  var finished = List<Size>(), is_seen = List.filled(graph.names.size, false)
  var path = List<Size>(), tried = List<Size>.filled(graph.names.size, 0)
  for root in 0..graph.names.size {
    if is_seen[root] { continue }
    is_seen[root] = true
    path.push(root)
    while path.last() is some(node) {
      if graph.steps_from(node).get(tried[node]) is some(step) {
        tried[node] += 1
        consumer = graph.end(step)
        if not step.is_forward or is_seen[consumer] { continue }
        is_seen[consumer] = true
        path.push(consumer)
      } else {
        finished.push(node)
        _ = path.pop()
      }
    }
  }

  finished
}
