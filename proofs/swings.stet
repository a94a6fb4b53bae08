// Why the swings of a form's terms add up to what its unrolled runs do.

part of swings

// A swing's numbers.
spec data Values { gain: Int, need: Int, rise: Int }

spec fn Swing.values(self) -> Values {
  Values { gain: @gain.value(), need: @need.value(), rise: @rise.value() }
}

spec fn values_in(swings: Map<Size, Swing>, number: Size) -> Values {
  if swings.get(number) is some(swing) {
    swing.values()
  } else {
    Values { gain: 0, need: 0, rise: 0 }
  }
}

spec fn Values.is_possible(self) -> Bool { @need >= max(0, -@gain) and @rise >= max(0, @gain) }

spec fn Values.describe(self, edge: Edge, order: [Size]) -> Bool {
  level(edge, order) == edge.initial + @gain
    and is_peak(edge, order, edge.initial + @rise)
    and every at in 0..order.size {
      if order[at] == edge.to {
        level(edge, order[..at]) - edge.initial + @need >= edge.consumes
      }
    }
}

spec fn all_describe(graph: Graph, swings: Map<Size, Swing>, order: [Size]) -> Bool {
  every number, edge in graph.edges { values_in(swings, number).describe(edge, order) }
}

spec fn Values.of_run(edge: Edge, node: Size) -> Values {
  taken = if edge.to == node { edge.consumes } else { 0 }
  added = if edge.from == node { edge.produces } else { 0 }
  Values { gain: added - taken, need: taken, rise: max(added - taken, 0) }
}

spec fn Values.then(self, later: Values) -> Values {
  Values {
    gain: @gain + later.gain,
    need: max(@need, later.need - @gain),
    rise: max(@rise, later.rise + @gain),
  }
}

spec fn Values.repeated(self, count: Int) -> Values {
  before_last = @gain * count - @gain
  Values {
    gain: @gain * count,
    need: max(@need, @need - before_last),
    rise: max(@rise, @rise + before_last),
  }
}

proof fn one_then_another(edge: Edge, first: [Size], second: [Size], a: Values, b: Values) {
  require a.describe(edge, first), b.describe(edge, second)
  claim a.then(b).describe(edge, first + second)

  spec both = first + second
  prove every done in 0..=second.size {
    level(edge, both[..first.size + done]) == level(edge, second[..done]) + a.gain
  }
}

proof fn round_after_round(edge: Edge, order: [Size], once: Values, count: Int) {
  require once.describe(edge, order), count >= 1
  decreases count
  claim once.repeated(count).describe(edge, repeats(order, count))

  if count > 1 {
    round_after_round(edge, order, once, count - 1)
    one_then_another(edge, repeats(order, count - 1), order, once.repeated(count - 1), once)
    prove once.repeated(count - 1).then(once) == once.repeated(count)
  } else {
    prove repeats(order, count) == order
  }
}
