// Works out what a form does to the queues, without unrolling it.

import big { Integer, Nat }
import ./factors { nat }
import ./flow_graph { Edge, Graph }
import ./forms { Term }

// What some runs do to one queue, counted from the level that they find it at.
type Swing {
  // Where they leave it.
  gain: Integer,
  // The fewest items that have to be waiting, for no run to lack its input.
  need: Integer,
  // The highest that they take it.
  rise: Integer,
}

// Returns the most that each queue holds. It returns none if a node would fire without its input,
// or a queue wouldn't end as it began.
pub fn buffers_for(graph: Graph, form: [Term]) -> List<Nat>? {
  swings = swings_of(graph, form)
  var buffers = List<Nat>()
  for number, edge in graph.edges {
    swing = swings.get(number) else Swing.still()
    if not swing.gain.is_zero() or swing.need.sub_int(edge.initial).sign() > 0 { return none }
    buffers.push(swing.rise.add_int(edge.initial).magnitude)
  }

  buffers
}

// Returns how many times the form fires each node.
pub fn runs_in(form: [Term], node_count: Size) -> List<Nat> {
  var runs = List.filled(node_count, Nat.zero())
  add_runs(form, nat(1), edit runs)
  runs
}

fn add_runs(form: [Term], times: Nat, edit runs: [Nat]) {
  for term in form {
    match term {
      :run(node) => runs[node] = runs[node].add(times)
      :repeat(inner) => add_runs(inner.terms, times.mul(inner.count), edit runs)
    }
  }
}

// Returns a swing for each edge that the form touches, so a small loop costs little in a large
// graph.
fn swings_of(graph: Graph, form: [Term]) -> Map<Size, Swing> {
  var swings = Map<Size, Swing>()
  for term in form {
    for number, swing in swings_of_term(graph, term) {
      swings[number] = if swings.get(number) is some(earlier) { earlier.then(swing) } else { swing }
    }
  }

  swings
}

fn swings_of_term(graph: Graph, term: Term) -> Map<Size, Swing> {
  var swings = Map<Size, Swing>()
  match term {
    :run(node) => {
      for step in graph.steps_from(node) {
        swings[step.edge] = Swing.of_run(graph.edges[step.edge], node)
      }
    }
    :repeat(inner) => {
      for number, swing in swings_of(graph, inner.terms) {
        swings[number] = swing.repeated(inner.count)
      }
    }
  }

  swings
}

fn Swing.still() -> Swing { Swing.of(0, 0) }

fn Swing.of_run(edge: Edge, node: Size) -> Swing {
  Swing.of(
    if edge.to == node { edge.consumes } else { 0 },
    if edge.from == node { edge.produces } else { 0 },
  )
}

fn Swing.of(taken: Int, added: Int) -> Swing {
  Swing {
    gain: Integer.from_int(added - taken),
    need: Integer.from_int(taken),
    rise: Integer.from_int(max(added - taken, 0)),
  }
}

fn Swing.then(self, later: Swing) -> Swing {
  Swing {
    gain: @gain.add(later.gain),
    need: larger(@need, later.need.sub(@gain)),
    rise: larger(@rise, later.rise.add(@gain)),
  }
}

// Each round moves the queue by the same amount, so the first or the last has each extreme.
fn Swing.repeated(self, count: Nat) -> Swing {
  gain = @gain.mul(count.to_integer())
  before_last = gain.sub(@gain)
  Swing {
    gain,
    need: larger(@need, @need.sub(before_last)),
    rise: larger(@rise, @rise.add(before_last)),
  }
}

fn larger(a: Integer, b: Integer) -> Integer {
  if a.compare(b) >= 0 { a } else { b }
}
