// Why a loop that can only go on by overflowing an edge does so in every order of runs.

import ./flow_graph { Edge, Graph, Step, is_loop }
import ./rules { Order, is_countable, is_fed, is_pass, level }

// Every repeating schedule that gives the nodes at least these runs overflows some edge.
pub spec fn overflows_within(graph: Graph, runs: [Int]) -> Bool {
  every order: Order {
    if is_pass(graph, order.nodes)
        and every node, count in runs { order.nodes.count_of(node) >= count } {
      not is_countable(graph, order.nodes)
    }
  }
}

// After these runs, one more of the step's start would overflow the step's edge, or lack its input.
pub spec fn is_jammed(graph: Graph, step: Step, order: [Size]) -> Bool {
  edge = graph.edges.get(step.edge) else return false
  if not step.is_forward { return level(edge, order) < edge.consumes }
  edge.from != edge.to and level(edge, order) + edge.produces > Int.max_value()
}

pub proof fn jam_forces_overflow(graph: Graph, runs: [Int], steps: [Step], jammed: [Size]) {
  spec node = start(graph, steps[0])

  require is_loop(graph.edges, steps), every step in steps { is_jammed(graph, step, jammed) }
  require runs.size == graph.names.size, jammed.count_of(node) < runs[node]

  claim overflows_within(graph, runs)

  prove every order: Order {
    if is_pass(graph, order.nodes) and is_countable(graph, order.nodes) {
      order.nodes.count_of(node) <= jammed.count_of(node)
    }
  } by {
    none_passes_jam(graph, steps, jammed, order.nodes, order.nodes.size)
  }
}

// The first node to get past the jam would have had to overflow its edge, or fire without input.
proof fn none_passes_jam(graph: Graph, steps: [Step], jammed: [Size], order: [Size], done: Int) {
  require is_loop(graph.edges, steps), every step in steps { is_jammed(graph, step, jammed) }
  require 0 <= done <= order.size
  decreases done
  claim if is_pass(graph, order) and is_countable(graph, order) {
    every step in steps {
      order[..done].count_of(start(graph, step)) <= jammed.count_of(start(graph, step))
    }
  }

  if done > 0 and is_pass(graph, order) and is_countable(graph, order) {
    none_passes_jam(graph, steps, jammed, order, done - 1)
    prove every at, step in steps {
      order[..done].count_of(start(graph, step)) <= jammed.count_of(start(graph, step))
    } by {
      spec next = steps[if at + 1 == steps.size { 0 } else { at + 1 }]
      spec edge = graph.edges[step.edge]
      prove start(graph, next) == if step.is_forward { edge.to } else { edge.from }
      if step.is_forward {
        producer_stays(edge, jammed, order, done)
      } else {
        consumer_stays(edge, jammed, order, done)
      }
    }
  }
}

proof fn producer_stays(edge: Edge, jammed: [Size], order: [Size], done: Int) {
  require 0 < done <= order.size, is_behind(edge, order[..done - 1], jammed), edge.from != edge.to
  require level(edge, order[..done]) < level(edge, jammed) + edge.produces
  claim order[..done].count_of(edge.from) <= jammed.count_of(edge.from)
}

proof fn consumer_stays(edge: Edge, jammed: [Size], order: [Size], done: Int) {
  require 0 < done <= order.size, is_behind(edge, order[..done - 1], jammed)
  require is_fed(edge, order), level(edge, jammed) < edge.consumes
  claim order[..done].count_of(edge.to) <= jammed.count_of(edge.to)
}

// Neither of the edge's nodes has had more runs than it had in the jam.
spec fn is_behind(edge: Edge, order: [Size], jammed: [Size]) -> Bool {
  order.count_of(edge.from) <= jammed.count_of(edge.from)
    and order.count_of(edge.to) <= jammed.count_of(edge.to)
}

pub spec fn start(graph: Graph, step: Step) -> Size {
  edge = graph.edges.get(step.edge) else return 0
  if step.is_forward { edge.from } else { edge.to }
}
