// The state of a graph's queues as its nodes fire. Every run of a schedule goes through `fire`,
// which is what keeps the schedule honest, whatever chose its order.

import ./flow_graph { Edge, Graph, Step }
import ./rules { is_fed, is_peak, level }

// Item counts are i128s, which hold any rate times any number of runs that a list can hold.
pub type Queues {
  pub readonly graph: read Graph,
  // The nodes that have fired, in order.
  pub readonly order: List<Size>,
  // For each node, how many times it has fired.
  pub readonly fired: List<Size>,
  // For each edge, how many items it holds.
  pub readonly levels: List<i128>,
  // For each edge, the most that it has held.
  pub readonly peaks: List<i128>,
}
  claim @fired.size == @graph.names.size
  claim @levels.size == @graph.edges.size and @peaks.size == @graph.edges.size
  claim @order.size == @fired.sum() and every node in @order { node < @fired.size }
  claim every node, count in @fired { count == @order.count_of(node) }
  claim every number, edge in @graph.edges { @levels[number] == level(edge, @order) }
  claim every number, edge in @graph.edges { is_peak(edge, @order, @peaks[number]) }
  claim every edge in @graph.edges { is_fed(edge, @order) }

pub fn Queues.new(graph: Graph) -> Queues {
  levels = graph.edges.map(edge => i128(edge.initial))
  Queues { graph, order: [], fired: List.filled(graph.names.size, 0), levels, peaks: levels }
}

// Runs a node once. It takes all its input before it adds any output.
pub fn Queues.fire(edit self, node: Size) {
  proved require node < @fired.size
  proved require every number, edge in @graph.edges {
    if edge.to == node { @levels[number] >= edge.consumes }
  }

  claim @order == old @order + [node] and identical(@graph, old @graph)
  claim every number, edge in @graph.edges {
    @levels[number]
      == (old @levels)[number]
        + (if edge.from == node { edge.produces } else { 0 })
        - (if edge.to == node { edge.consumes } else { 0 })
  }

  claim every number, peak in @peaks { peak == max((old @peaks)[number], @levels[number]) }
  claim never panics
  claim terminates

  steps = @graph.steps_from(node)
  spec before = @levels
  for at, step in steps {
    invariant @levels.size == before.size
    invariant every number, edge in @graph.edges {
      if steps[..at].count_of(Step { edge: number, is_forward: false }) > 0 {
        @levels[number] == before[number] - edge.consumes and @levels[number] >= 0
      } else {
        @levels[number] == before[number]
      }
    }

    if step.is_forward { continue }
    @levels[step.edge] -= @graph.edges[step.edge].consumes
  }

  spec drained = @levels
  for at, step in steps {
    invariant @levels.size == before.size and @peaks.size == before.size
    invariant every number, edge in @graph.edges {
      if steps[..at].count_of(Step { edge: number, is_forward: true }) > 0 {
        @levels[number] == drained[number] + edge.produces
          and @peaks[number] == max((old @peaks)[number], @levels[number])
      } else {
        @levels[number] == drained[number] and @peaks[number] == (old @peaks)[number]
      }
    }

    if not step.is_forward { continue }
    @levels[step.edge] += @graph.edges[step.edge].produces
    @peaks[step.edge] = max(@peaks[step.edge], @levels[step.edge])
  }

  @fired[node] += 1
  @order.push(node)
  prove every number, edge in @graph.edges { is_peak(edge, @order, @peaks[number]) } by {
    peak_after_run(edge, old @order, node, (old @peaks)[number])
  }
}

// Compares the totals of the peaks. It adds up their differences, so that a huge queue that's the
// same in both doesn't round the others away.
pub fn Queues.needs_less_than(self, other: Queues) -> Bool {
  proved require other.peaks.size == @peaks.size
  claim never panics
  claim terminates

  var excess = 0.0
  for number, peak in @peaks { excess += F64(peak - other.peaks[number]) }
  excess < 0.0
}

pub fn Queues.into_order(take self) -> List<Size> { take @order }

proof fn peak_after_run(edge: Edge, order: [Size], node: Size, peak: Int) {
  require is_peak(edge, order, peak)
  claim is_peak(edge, order + [node], max(peak, level(edge, order + [node])))

  spec longer = order + [node]
  prove every done in 0..=order.size { level(edge, longer[..done]) == level(edge, order[..done]) }
}
