// The state of a graph's queues as its nodes fire. Every run of a schedule goes through `fire`,
// which is what keeps the schedule honest, whatever chose its order.

import ./flow_graph { Graph }

// Item counts are i128s, which hold any rate times any number of runs that a list can hold.
pub type Queues {
  graph: read Graph,
  // The nodes that have fired, in order.
  pub readonly order: List<Size>,
  // For each node, how many times it has fired.
  pub readonly fired: List<Size>,
  // For each edge, how many items it holds.
  pub readonly levels: List<i128>,
  // For each edge, the most that it has held.
  pub readonly peaks: List<i128>,
}

pub fn Queues.new(graph: Graph) -> Queues {
  levels = graph.edges.map(edge => i128(edge.initial))
  Queues { graph, order: [], fired: List.filled(graph.names.size, 0), levels, peaks: levels }
}

// Runs a node once. It takes all its input before it adds any output.
pub fn Queues.fire(edit self, node: Size) {
  for step in @graph.steps_from(node) {
    if step.is_forward { continue }
    consumes = @graph.edges[step.edge].consumes
    if @levels[step.edge] < consumes { panic("a node is only fired when it has enough input") }
    @levels[step.edge] -= consumes
  }

  for step in @graph.steps_from(node) {
    if not step.is_forward { continue }
    @levels[step.edge] += @graph.edges[step.edge].produces
    @peaks[step.edge] = max(@peaks[step.edge], @levels[step.edge])
  }

  @fired[node] += 1
  @order.push(node)
}

pub fn Queues.into_order(take self) -> List<Size> { take @order }
