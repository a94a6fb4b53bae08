// A chain of nodes, each waiting for the next, which notices when it closes on itself.

import ./flow_graph { Graph, Step, is_loop }

pub type Chain {
  pub readonly graph: read Graph,
  // Each step leads from a waiting node to the one that it waits for.
  pub readonly waits: List<Step>,
  // For each node that's waiting, where its step is in `waits`.
  pub readonly positions: List<Size?>,
}
  claim @positions.size == @graph.names.size
  claim every step in @waits { step.edge < @graph.edges.size }
  claim every at in 1..@waits.size { @graph.start(@waits[at]) == @graph.end(@waits[at - 1]) }
  claim every at, step in @waits { @positions[@graph.start(step)] == at }
  claim every node, position in @positions {
    if position is some(at) { at < @waits.size and @graph.start(@waits[at]) == node }
  }

// The chain is empty, or its last step leads to this node.
pub spec fn Chain.leads_to(self, node: Size) -> Bool {
  node < @graph.names.size and (@waits.is_empty() or @graph.end(@waits[@waits.size - 1]) == node)
}

pub spec fn Chain.idle_count(self) -> Int { @positions.count(position => position is none) }

pub fn Chain.new(graph: Graph) -> Chain {
  Chain { graph, waits: [], positions: List.filled(graph.names.size, none) }
}

// Has the node at the end of the chain wait, and returns the node that it waits for.
pub fn Chain.wait(edit self, step: Step) -> Size {
  proved require step.edge < @graph.edges.size
  proved require @leads_to(@graph.start(step)), @positions[@graph.start(step)] is none
  claim identical(@graph, old @graph) and @waits == old @waits + [step]
  claim result == @graph.end(step) and @idle_count() < (old self).idle_count()
  claim never panics
  claim terminates

  @positions[@graph.start(step)] = @waits.size
  @waits.push(step)
  @graph.end(step)
}

// Returns the waits that form a loop, once the chain has come back to the node at `first`.
pub fn Chain.loop_from(self, first: Size) -> [Step] {
  proved require first < @waits.size, @leads_to(@graph.start(@waits[first]))
  claim result == @waits[first..] and is_loop(@graph.edges, result)

  @waits[first..]
}

// Drops the waits from a position on, and returns the node that was waiting there.
pub fn Chain.resume_from(edit self, position: Size) -> Size {
  proved require position < @waits.size
  claim identical(@graph, old @graph) and @waits == (old @waits)[..position]
  claim result == @graph.start((old @waits)[position])
  claim @leads_to(result) and @positions[result] is none
  claim never panics
  claim terminates

  node = @graph.start(@waits[position])
  for done, step in @waits[position..] {
    invariant every other, was in old @positions {
      @positions[other]
        == if was is some(at) and position <= at < position + done { none } else { was }
    }

    @positions[@graph.start(step)] = none
  }

  @waits.truncate(position)
  node
}
