// Tries feedback loops for starvation, by giving each node no more than a set number of runs.
//
// A node that has had all its runs is excused, and counts as supplying whatever its consumers need.
// That way a long loop never holds up a short one that shares its nodes.

import ./chain { Chain }
import ./flow_graph { Graph, Step }
import ./rules { can_repeat, is_starved_loop }
import ./starvation { Starved, starved_loop }

type Trial {
  graph: read Graph,
  // For each node, the edges that it has to wait on.
  inputs: [List<Size>],
  // For each node, the number of runs after which it's excused.
  quotas: [Size],
  fired: List<Size>,
  // Every node in it waits backward, for items.
  chain: Chain,
  // For each node, how many of its inputs are known not to hold it up, until it fires again.
  cleared: List<Size>,
}

// Fails if some loop of `inputs` gets stuck before any of its nodes has had its quota of runs.
pub fn try_loops(graph: Graph, inputs: [List<Size>], quotas: [Size]) fails Starved {
  claim if fails Starved(found) {
    is_starved_loop(graph, found.shortages) and not can_repeat(graph)
  }

  var trial = Trial {
    graph,
    inputs,
    quotas,
    fired: List.filled(graph.names.size, 0),
    chain: Chain(graph),
    cleared: List.filled(graph.names.size, 0),
  }

  for node, quota in quotas {
    while trial.fired[node] < quota { trial.demand(node) }
  }
}

// Fires a node once, after whatever it's waiting for.
fn Trial.demand(edit self, goal: Size) fails Starved {
  var node = goal
  loop {
    if @next_wait(node) is some(edge) {
      node = @chain.wait(Step { edge, is_forward: false })
      if @chain.positions[node] is some(first) {
        fail starved_loop(@graph, @fired, @chain.waits[first..])
      }
    } else {
      @fired[node] += 1
      @cleared[node] = 0
      if @chain.waits.is_empty() { return }
      node = @chain.resume_from(@chain.waits.size - 1)
    }
  }
}

// Returns an edge whose producer has to fire before this node can.
fn Trial.next_wait(edit self, node: Size) -> Size? {
  while @inputs[node].get(@cleared[node]) is some(number) {
    edge = @graph.edges[number]
    is_excused = @fired[edge.from] == @quotas[edge.from]
    if not is_excused and edge.level_after(@fired) < edge.consumes { return number }
    @cleared[node] += 1
  }

  none
}
