// Works out what a form does to the queues, without unrolling it.

part proofs/swings

import big { Integer, Nat }
import ./flow_graph { Edge, Graph, ItemCount, Step }
import ./forms { Term }
import ./naturals { nat }
import ./rules { counts_repeat, is_fed, is_peak, level, repeats, unrolled, unrolled_term }

// What some runs do to one queue, counted from the level that they find it at.
type Swing {
  // Where they leave it.
  gain: Integer,
  // The fewest items that have to be waiting, for no run to lack its input.
  need: Integer,
  // The highest that they take it.
  rise: Integer,
}
  claim @values().is_possible()

// Returns the most that each queue holds. It returns none if a node would fire without its input,
// or a queue wouldn't end as it began.
pub fn buffers_for(graph: Graph, form: [Term]) -> List<Nat>? {
  claim if result is some(sizes) {
    sizes.size == graph.edges.size and every number, edge in graph.edges {
      is_fed(edge, unrolled(form))
        and level(edge, unrolled(form)) == edge.initial
        and is_peak(edge, unrolled(form), sizes[number].value())
    }
  }

  swings = swings_of(graph, form)
  var buffers = List<Nat>()
  for number, edge in graph.edges {
    swing = swings.get(number) else Swing.still()
    if not swing.gain.is_zero() or swing.need.sub_int(edge.initial).sign() > 0 { return none }
    buffers.push(swing.rise.add_int(edge.initial).magnitude)
  }

  buffers
}

// Returns how many times the form fires each node.
pub fn runs_in(form: [Term], node_count: Size) -> List<Nat> {
  claim result.size == node_count and every node in unrolled(form) { node < node_count }
  claim every node, count in result { count.value() == unrolled(form).count_of(node) }

  var runs = List.filled(node_count, Nat.zero())
  add_runs(form, nat(1), edit runs)
  runs
}

fn add_runs(form: [Term], times: Nat, edit runs: [Nat]) {
  claim every node in unrolled(form) { node < runs.size }
  claim every node, count in runs {
    count.value() == (old runs)[node].value() + times.value() * unrolled(form).count_of(node)
  }

  for done, term in form {
    invariant every node in unrolled(form[..done]) { node < runs.size }

    add_runs_of_term(term, times, edit runs)
  }
}

fn add_runs_of_term(term: Term, times: Nat, edit runs: [Nat]) {
  claim every node in unrolled_term(term) { node < runs.size }
  claim every node, count in runs {
    count.value() == (old runs)[node].value() + times.value() * unrolled_term(term).count_of(node)
  }

  match term {
    :run(node) => runs[node] = runs[node].add(times)
    :repeat(inner) => {
      proof counts_repeat(unrolled(inner.terms), inner.count.value())
      add_runs(inner.terms, times.mul(inner.count), edit runs)
    }
  }
}

// Returns a swing for each edge that the form touches, so a small loop costs little in a large
// graph.
fn swings_of(graph: Graph, form: [Term]) -> Map<Size, Swing> {
  claim all_describe(graph, result, unrolled(form))

  var swings = Map<Size, Swing>()
  for done, term in form {
    invariant all_describe(graph, swings, unrolled(form[..done]))

    later = swings_of_term(graph, term)
    spec before = swings
    follow(edit swings, later)
    prove every number, edge in graph.edges {
      values_in(swings, number).describe(edge, unrolled(form[..done + 1]))
    } by {
      one_then_another(
        edge,
        unrolled(form[..done]),
        unrolled_term(term),
        values_in(before, number),
        values_in(later, number),
      )
    }
  }

  swings
}

// Extends each edge's swing by the one that comes after it.
fn follow(edit swings: Map<Size, Swing>, later: Map<Size, Swing>) {
  claim every number: Size {
    values_in(swings, number) == values_in(old swings, number).then(values_in(later, number))
  }

  for number, swing in later {
    swings[number] = if swings.get(number) is some(earlier) { earlier.then(swing) } else { swing }
  }
}

fn swings_of_term(graph: Graph, term: Term) -> Map<Size, Swing> {
  claim all_describe(graph, result, unrolled_term(term))

  match term {
    :run(node) => swings_of_run(graph, node)
    :repeat(inner) => {
      once = swings_of(graph, inner.terms)
      swings = all_repeated(once, inner.count)
      prove every number, edge in graph.edges {
        values_in(swings, number)
          .describe(edge, repeats(unrolled(inner.terms), inner.count.value()))
      } by {
        round_after_round(edge, unrolled(inner.terms), values_in(once, number), inner.count.value())
      }

      swings
    }
  }
}

fn swings_of_run(graph: Graph, node: Size) -> Map<Size, Swing> {
  claim all_describe(graph, result, [node])

  var swings = Map<Size, Swing>()
  steps = graph.steps_from(node)
  for done, step in steps {
    invariant every number, edge in graph.edges {
      values_in(swings, number) == Values.of_run(edge, node)
        or (not swings.has(number) and not steps[..done].any(seen => seen.edge == number))
    }

    swings[step.edge] = Swing.of_run(graph.edges[step.edge], node)
  }

  prove every number, edge in graph.edges {
    (if edge.from == node { steps.has(Step { edge: number, is_forward: true }) })
      and (if edge.to == node { steps.has(Step { edge: number, is_forward: false }) })
  }

  swings
}

fn all_repeated(once: Map<Size, Swing>, count: Nat) -> Map<Size, Swing> {
  proved require count.value() >= 1
  claim every number: Size {
    values_in(result, number) == values_in(once, number).repeated(count.value())
  }

  var swings = Map<Size, Swing>()
  for number, swing in once { swings[number] = swing.repeated(count) }
  swings
}

fn Swing.still() -> Swing { Swing.of(0, 0) }

fn Swing.of_run(edge: Edge, node: Size) -> Swing {
  claim result.values() == Values.of_run(edge, node)

  Swing.of(
    if edge.to == node { edge.consumes } else { 0 },
    if edge.from == node { edge.produces } else { 0 },
  )
}

fn Swing.of(taken: ItemCount, added: ItemCount) -> Swing {
  Swing {
    gain: Integer.from_int(added - taken),
    need: Integer.from_int(taken),
    rise: Integer.from_int(max(added - taken, 0)),
  }
}

fn Swing.then(self, later: Swing) -> Swing {
  claim result.values() == @values().then(later.values())

  Swing {
    gain: @gain.add(later.gain),
    need: larger(@need, later.need.sub(@gain)),
    rise: larger(@rise, later.rise.add(@gain)),
  }
}

// Each round moves the queue by the same amount, so the first or the last has each extreme.
fn Swing.repeated(self, count: Nat) -> Swing {
  proved require count.value() >= 1
  claim result.values() == @values().repeated(count.value())

  gain = @gain.mul(count.to_integer())
  before_last = gain.sub(@gain)
  Swing {
    gain,
    need: larger(@need, @need.sub(before_last)),
    rise: larger(@rise, @rise.add(before_last)),
  }
}

fn larger(a: Integer, b: Integer) -> Integer {
  if a.compare(b) >= 0 { a } else { b }
}
