// Plans an audio pipeline with an echo, after two mistakes that are easy to make. Then it writes a
// video pipeline, whose pass is far too long to list, as nested loops.

import dataflow { Graph }

// The resampler turns two samples into three. The echo takes the mixer's output in blocks of four,
// and sends samples back to it.
fn pipeline(echo_output: Int, delay: Int) -> Graph {
  var graph = Graph()
  microphone = graph.add_node("microphone")
  resampler = graph.add_node("resampler")
  mixer = graph.add_node("mixer")
  echo = graph.add_node("echo")
  speaker = graph.add_node("speaker")

  graph.connect(microphone, resampler, produces: 4, consumes: 2)
  graph.connect(resampler, mixer, produces: 3, consumes: 2)
  graph.connect(mixer, echo, produces: 2, consumes: 4)
  graph.connect(echo, mixer, produces: echo_output, consumes: 2, initial: delay)
  graph.connect(mixer, speaker, produces: 2, consumes: 6)
  graph
}

fn report(title: Str, graph: Graph) {
  Console.print(title)
  plan = dataflow.schedule(graph, max_runs: 10_000) catch problem {
    Console.print("  {problem}")
    if problem is dataflow.Starved(starved) { print_shortages(graph, starved.shortages) }
    return
  }

  for node, name in graph.names {
    Console.print("  {name}: {plan.runs[node].with_noun("run", "runs")}")
  }

  Console.print("  order: {plan.order.map(node => graph.names[node]).join(" ")}")
  for number, edge in graph.edges {
    Console.print("  {label(graph, edge)} needs room for {plan.buffers[number]}")
  }
}

fn print_shortages(graph: Graph, shortages: [dataflow.Shortage]) {
  for shortage in shortages {
    edge = graph.edges[shortage.edge]
    Console.print("  {label(graph, edge)} is stuck at {shortage.waiting} of {edge.consumes} items")
  }
}

fn label(graph: Graph, edge: dataflow.Edge) -> Text {
  "{graph.names[edge.from]} -> {graph.names[edge.to]}"
}

// The camera waits for the encoder to finish each frame.
fn video(pixels: Int) -> Graph {
  var graph = Graph()
  camera = graph.add_node("camera")
  gain = graph.add_node("gain")
  gamma = graph.add_node("gamma")
  encoder = graph.add_node("encoder")

  graph.connect(camera, gain, produces: pixels, consumes: 1)
  graph.connect(gain, gamma, produces: 1, consumes: 1)
  graph.connect(gamma, encoder, produces: 1, consumes: pixels)
  graph.connect(encoder, camera, produces: 1, consumes: 1, initial: 1)
  graph
}

fn report_nested(title: Str, graph: Graph) {
  Console.print(title)
  plan = dataflow.nested_schedule(graph, max_mentions: 100) catch problem {
    return Console.print("  {problem}")
  }

  Console.print("  form: {dataflow.form_text(graph, plan.form)}")
  print_code(graph, plan.form, "  ")
  for number, edge in graph.edges {
    Console.print("  {label(graph, edge)} needs room for {plan.buffers[number]}")
  }
}

fn print_code(graph: Graph, form: [dataflow.Term], indent: Str) {
  for term in form {
    match term {
      :run(node) => Console.print("{indent}{graph.names[node]}()")
      :repeat(inner) => {
        Console.print("{indent}repeat {inner.count} times:")
        print_code(graph, inner.terms, "{indent}  ")
      }
    }
  }
}

fn main() {
  report("An echo that drops a sample:", pipeline(echo_output: 3, delay: 4))
  report("An echo with too short a delay:", pipeline(echo_output: 4, delay: 3))
  report("An echo that works:", pipeline(echo_output: 4, delay: 4))
  report_nested("A video frame, as nested loops:", video(pixels: 1_920 * 1_080))
}
