// Why no form names a knot's nodes once. Each list of terms would have to keep them all in one of
// its terms, and yet the innermost term is a single run.

part of knot_check

// The nodes whose leader is `leader`, in a graph of just the edges within knots.
spec data Knot { graph: Graph, counts: List<Int>, leaders: List<Size>, leader: Size, member: Size }

spec fn Knot.has(self, node: Int) -> Bool { @leaders.get(node) == @leader }

spec fn Knot.is_real(self) -> Bool {
  @leaders.size == @graph.names.size
    and balances(@graph, @counts)
    and is_smallest(@graph, @counts)
    and (every edge in @graph.edges { @has(edge.from) == @has(edge.to) })
    and @has(@leader)
    and @has(@member)
    and @member != @leader
    and every node in 0..@leaders.size {
      if @has(node) {
        is_bound(@graph, @counts, @leader, node, true)
          and is_bound(@graph, @counts, @leader, node, false)
      }
    }
}

// No binding edge leads to a lower label.
spec fn keeps_to_edges(knots: Graph, counts: [Int], labels: [Size]) -> Bool {
  labels.size == knots.names.size and counts.size == labels.size and every edge in knots.edges {
    if edge.initial < counts[edge.to] * edge.consumes { labels[edge.from] <= labels[edge.to] }
  }
}

// The binding edges keep the node from coming before the root, or else after it.
spec fn is_bound(knots: Graph, counts: [Int], root: Int, node: Int, is_forward: Bool) -> Bool {
  0 <= root < knots.names.size and 0 <= node < knots.names.size and every labels: Labels {
    if keeps_to_edges(knots, counts, labels.of) {
      if is_forward {
        labels.of[root] <= labels.of[node]
      } else {
        labels.of[node] <= labels.of[root]
      }
    }
  }
}

// The order is a repeating schedule for the knot alone.
spec fn Knot.repeats_in(self, order: [Size]) -> Bool {
  (every node: Size { not @has(node) or order.count_of(node) >= 1 })
    and every edge in @graph.edges { not @has(edge.to) or is_restored(edge, order) }
}

spec fn is_restored(edge: Edge, order: [Size]) -> Bool {
  is_fed(edge, order) and level(edge, order) == edge.initial
}

proof fn no_form_unties(graph: Graph, knot: Knot) {
  require knot.is_real(), knot.leaders.size == graph.names.size
  require every edge in knot.graph.edges { graph.edges.has(edge) }
  claim not can_name_once(graph)

  prove every form: Form {
    not (names_once(form.terms) and is_pass(graph, unrolled(form.terms)))
  } by {
    if names_once(form.terms) { never_untied(knot, form.terms) }
  }
}

proof fn never_untied(knot: Knot, form: [Term]) {
  require knot.is_real(), names_once(form)
  decreases weight(form)
  claim not knot.repeats_in(unrolled(form))

  if form.size > 0 and knot.repeats_in(unrolled(form)) {
    spec first = unrolled_term(form[0])
    spec rest = unrolled(form[1..])
    first_and_rest(form)
    stays_together(knot, first, rest)
    if not first.has(knot.leader) {
      never_untied(knot, form[1..])
    } else if form[0] is :repeat(inner) {
      one_round_repeats(knot, unrolled(inner.terms), inner.count.value())
      never_untied(knot, inner.terms)
    }
  }
}

spec fn weight(form: [Term]) -> Int {
  claim result >= 0

  form.sum(term => weight_of_term(term))
}

spec fn weight_of_term(term: Term) -> Int {
  claim result >= 1

  if term is :repeat(inner) { 1 + inner.terms.sum(part => weight_of_term(part)) } else { 1 }
}

proof fn first_and_rest(form: [Term]) {
  require form.size > 0, names_once(form)
  claim unrolled(form) == unrolled_term(form[0]) + unrolled(form[1..])
  claim every node in unrolled_term(form[0]) { not unrolled(form[1..]).has(node) }
  claim names_once(form[1..]) and weight(form[1..]) < weight(form)
  claim if form[0] is :repeat(inner) {
    names_once(inner.terms) and weight(inner.terms) < weight(form)
  }

  prove form == [form[0]] + form[1..]
  prove mentions(form) == mentions_in_term(form[0]) + mentions(form[1..])
  prove every node in unrolled_term(form[0]) { not unrolled(form[1..]).has(node) } by {
    runs_are_mentioned([form[0]], node)
    runs_are_mentioned(form[1..], node)
    prove mentions(form).count_of(node) <= 1
  }
}

// If two stretches of runs share no node, the whole knot is in one of them.
proof fn stays_together(knot: Knot, first: [Size], rest: [Size]) {
  require knot.is_real(), knot.repeats_in(first + rest), every node in first { not rest.has(node) }
  claim knot.repeats_in(if first.has(knot.leader) { first } else { rest })

  has_a_whole_pass(knot, first + rest)
  spec labels = Labels {
    of: range_list(0, knot.leaders.size)
      .map(node => if knot.has(node) and first.count_of(node) > 0 { Size(0) } else { Size(1) }),
  }

  prove every edge in knot.graph.edges {
    if edge.initial < knot.counts[edge.to] * edge.consumes {
      labels.of[edge.from] <= labels.of[edge.to]
    }
  } by {
    if labels.of[edge.from] > labels.of[edge.to] {
      consumer_goes_first(edge, first, rest, knot.counts[edge.to])
    }
  }

  prove every node in 0..knot.leaders.size {
    if knot.has(node) { first.has(node) == first.has(knot.leader) }
  } by {
    prove labels.of[node] == labels.of[knot.leader]
  }

  prove every edge in knot.graph.edges {
    if knot.has(edge.to) {
      is_restored(edge, if first.has(knot.leader) { first } else { rest })
    }
  } by {
    if first.has(knot.leader) { drop_end(edge, first, rest) } else { drop_start(edge, first, rest) }
  }
}

proof fn has_a_whole_pass(knot: Knot, order: [Size]) {
  require knot.is_real(), knot.repeats_in(order)
  claim every node, count in knot.counts { not knot.has(node) or order.count_of(node) >= count }

  spec rival = Counts {
    runs: range_list(0, knot.counts.size)
      .map(node => if knot.has(node) { order.count_of(node) } else { knot.counts[node] }),
  }

  prove balances(knot.graph, rival.runs)
}

proof fn consumer_goes_first(edge: Edge, first: [Size], rest: [Size], runs: Int) {
  require is_fed(edge, first + rest), not first.has(edge.from), runs <= first.count_of(edge.to)
  claim edge.initial >= runs * edge.consumes

  never_negative(edge, first + rest, first.size)
}

proof fn drop_end(edge: Edge, first: [Size], rest: [Size]) {
  require is_restored(edge, first + rest), not rest.has(edge.from), not rest.has(edge.to)
  claim is_restored(edge, first)
}

proof fn drop_start(edge: Edge, first: [Size], rest: [Size]) {
  require is_restored(edge, first + rest), not first.has(edge.from), not first.has(edge.to)
  claim is_restored(edge, rest)

  prove every at in 0..rest.size {
    (first + rest)[first.size + at] == rest[at]
      and level(edge, (first + rest)[..first.size + at]) == level(edge, rest[..at])
  }
}

proof fn one_round_repeats(knot: Knot, round: [Size], count: Int) {
  require count >= 1, knot.repeats_in(repeats(round, count))
  claim knot.repeats_in(round)

  counts_repeat(round, count)
  prove every edge in knot.graph.edges {
    if knot.has(edge.to) { is_restored(edge, round) }
  } by {
    one_round_restores(edge, round, count)
  }
}

proof fn one_round_restores(edge: Edge, round: [Size], count: Int) {
  require count >= 1, is_restored(edge, repeats(round, count))
  claim is_restored(edge, round)

  counts_repeat(round, count)
  first_round(round, count)
  prove count * (level(edge, round) - edge.initial) == 0
}

proof fn first_round(round: [Size], count: Int) {
  require count >= 1
  decreases count
  claim round.is_prefix_of(repeats(round, count))

  if count > 1 { first_round(round, count - 1) }
}
