// Tries feedback loops for starvation, by giving each node no more than a set number of runs.
//
// A node that has had all its runs is excused, and counts as supplying whatever its consumers need.
// That way a long loop never holds up a short one that shares its nodes.

part proofs/trial

import ./chain { Chain }
import ./flow_graph { Edge, Graph, Step }
import ./rules { Order, Stop, Suspects, is_fed, is_starved_loop, level }
import ./starvation { Starved, is_short }

type Trial {
  graph: read Graph,
  // For each node, the edges that it has to wait on.
  inputs: [List<Size>],
  // For each node, the number of runs after which it's excused.
  quotas: [Size],
  fired: List<Size>,
  // Every node in it waits backward, for items.
  chain: Chain,
  // For each node, how many of its inputs are known not to hold it up, until it fires again.
  cleared: List<Size>,
  // The nodes that have fired. Only the proofs need it, so a long trial takes no memory.
  order: ProofOnly<List<Size>>,
}
  claim identical(@chain.graph, @graph) and are_inputs(@graph, @inputs)
  claim @quotas.size == @inputs.size
    and @fired.size == @inputs.size
    and @cleared.size == @inputs.size
  claim every node, count in @fired { count == @order.count_of(node) and count <= @quotas[node] }
  claim are_fed_until_excused(@graph, @inputs, @quotas, @order)
  // A node only waits if it has runs left, and is really held up.
  claim every step in @chain.waits {
    not step.is_forward
      and @inputs[@graph.start(step)].has(step.edge)
      and @fired[@graph.start(step)] < @quotas[@graph.start(step)]
      and holds_up(@graph.edges[step.edge], @quotas, @order)
  }
  claim every node, numbers in @inputs {
    every at, number in numbers {
      if at < @cleared[node] { not holds_up(@graph.edges[number], @quotas, @order) }
    }
  }

// Each node's list has only edges that lead to it.
pub spec fn are_inputs(graph: Graph, inputs: [List<Size>]) -> Bool {
  inputs.size == graph.names.size and every node, numbers in inputs {
    every number in numbers { number < graph.edges.size and graph.edges[number].to == node }
  }
}

// Fails if some loop of `inputs` gets stuck before any of its nodes has had its quota of runs.
pub fn try_loops(graph: Graph, inputs: [List<Size>], quotas: [Size]) fails Starved {
  proved require are_inputs(graph, inputs), quotas.size == graph.names.size

  // A trial only leads to a refusal, so no `max_runs` may keep a caller waiting long for it.
  proved require quotas.sum() <= 101_000_000 + graph.edges.size
  claim if fails Starved(found) { found.is_true_of(graph) }
  claim if succeeds {
    every suspects: Suspects { not is_within_reach(graph, inputs, quotas, suspects.stops) }
  }

  claim never panics
  claim terminates

  var trial = Trial {
    graph,
    inputs,
    quotas,
    fired: List.filled(graph.names.size, 0),
    chain: Chain(graph),
    cleared: List.filled(graph.names.size, 0),
    order: proof_only([]),
  }

  for node, quota in quotas {
    invariant trial.is_idle(graph, inputs, quotas)
    invariant every done in 0..node { trial.fired[done] == quotas[done] }

    while trial.fired[node] < quota {
      decreases quotas.sum() - trial.fired.sum()

      trial.demand(node)
    }
  }

  prove every suspects: Suspects { not is_within_reach(graph, inputs, quotas, suspects.stops) } by {
    if is_within_reach(graph, inputs, quotas, suspects.stops) {
      never_excused(graph, inputs, quotas, suspects.stops, trial.order, trial.order.size)
    }
  }
}

// The edges form a starved loop of `inputs`, on which no node can have its quota of runs.
pub spec fn is_within_reach(
  graph: Graph,
  inputs: [List<Size>],
  quotas: [Size],
  stops: [Stop],
) -> Bool {
  is_starved_loop(graph, stops)
    and inputs.size == graph.names.size
    and quotas.size == inputs.size
    and every stop in stops {
      inputs[graph.edges[stop.edge].to].has(stop.edge)
        and stop.runs < quotas[graph.edges[stop.edge].to]
    }
}

// Fires a node once, after whatever it's waiting for.
fn Trial.demand(edit self, goal: Size) fails Starved {
  proved require goal < @fired.size, @fired[goal] < @quotas[goal], @chain.waits.is_empty()
  claim if succeeds {
    @is_idle(old @graph, old @inputs, old @quotas) and @fired.sum() > old @fired.sum()
  }

  claim if succeeds {
    every other, count in old @fired { @fired[other] >= count }
  }

  claim if fails Starved(found) { found.is_true_of(old @graph) }
  claim never panics
  claim terminates

  var node = goal
  loop {
    invariant identical(@graph, old @graph) and @inputs == old @inputs and @quotas == old @quotas
    invariant @chain.leads_to(node)
      and @chain.positions[node] is none
      and @fired[node] < @quotas[node]
    invariant @fired.sum() >= old @fired.sum()
      and every other, count in old @fired { @fired[other] >= count }
    decreases (@quotas.sum() - @fired.sum(), @chain.idle_count())

    if @next_wait(node) is some(edge) {
      node = @chain.wait(Step { edge, is_forward: false })
      if @chain.positions[node] is some(first) {
        prove every step in @chain.waits { is_short(@graph.edges[step.edge], @order) }
        fail starvation.report(@graph, @chain.loop_from(first), @fired, @order)
      }
    } else {
      node = @fire(node) else return
    }
  }
}

// Fires the node at the end of the chain, and returns the one that was waiting for it.
fn Trial.fire(edit self, node: Size) -> Size? {
  proved require @chain.leads_to(node), @chain.positions[node] is none, @fired[node] < @quotas[node]
  proved require every number in @inputs[node] {
    not holds_up(@graph.edges[number], @quotas, @order)
  }

  claim identical(@graph, old @graph) and @inputs == old @inputs and @quotas == old @quotas
  claim @fired == (old @fired).with_item_at(node, (old @fired)[node] + 1)
  claim if result is some(next) {
    @chain.leads_to(next) and @chain.positions[next] is none and @fired[next] < @quotas[next]
  } else {
    @chain.waits.is_empty()
  }

  claim never panics
  claim terminates

  proof stay_fed(@graph, @inputs, @quotas, @order, node)
  @fired[node] += 1
  @order = proof_only(@order + [node])
  @cleared[node] = 0
  if @chain.waits.is_empty() { none } else { @chain.resume_from(@chain.waits.size - 1) }
}

// Returns an edge whose producer has to fire before this node can.
fn Trial.next_wait(edit self, node: Size) -> Size? {
  proved require node < @fired.size
  claim identical(self, Trial { ..old self, cleared: @cleared })
  claim if result is some(number) {
    @inputs[node].has(number) and holds_up(@graph.edges[number], @quotas, @order)
  } else {
    every number in @inputs[node] { not holds_up(@graph.edges[number], @quotas, @order) }
  }

  claim never panics
  claim terminates

  while @inputs[node].get(@cleared[node]) is some(number) {
    decreases @inputs[node].size - @cleared[node]

    edge = @graph.edges[number]
    is_excused = @fired[edge.from] == @quotas[edge.from]
    if not is_excused and edge.level_after(@fired) < edge.consumes { return number }
    @cleared[node] += 1
  }

  none
}
