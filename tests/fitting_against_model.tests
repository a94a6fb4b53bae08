// Compares `nested_schedule_within` with its plain model.

import dataflow {
  Graph, IndivisibleCount, Term, form_text, nested_schedule, nested_schedule_within,
}
import random
import ./drawn_graphs { feedback_graph, knotted_graph }
import ./fitting_model { counted_out, rewritten_within }
import ./model { unconnected }
import ./nested_model { nodes_in }

// Returns the form that the call gives, if it gives one.
fn expect_rewritten(graph: Graph, limit: Size, max_count: Int) -> List<Term>? {
  whole = nested_schedule(graph, limit) catch problem {
    _ = nested_schedule_within(graph, limit, max_count) catch same {
      expect "{same}" == "{problem}"
      return none
    }

    panic("a largest count hid a failure")
  }

  text = rewritten_within(graph, whole.form, limit, max_count) catch refusal {
    expect nested_schedule_within(graph, limit, max_count) fails IndivisibleCount {
      count: refusal.count,
      factor: refusal.factor,
      max_count,
    }

    return none
  }

  plan = nested_schedule_within(graph, limit, max_count)
  expect form_text(graph, plan.form) == text
  expect plan.runs == whole.runs and plan.buffers == whole.buffers
  plan.form
}

test "a small counter makes the same runs of a tangled graph, in the same order" {
  var rng = random.new(6), split = 0, refused = 0
  for round in 0..1_000 {
    graph = feedback_graph(edit rng, 2 + round % 6)
    (limit, max_count) = (Size(rng.below(40)), 2 + rng.below(6))
    form = expect_rewritten(graph, limit, max_count)
    whole = nested_schedule(graph, limit) catch _ { continue }
    if form is some(terms) {
      expect counted_out(terms, max_count) == nodes_in(whole.form, unrolls: true)
      if terms != whole.form { split += 1 }
    } else {
      refused += 1
    }
  }

  expect split > 50 and refused > 50
}

test "a chain whose counts are longer than a word is rewritten as the model says" (seed: u64) {
  var rng = random.new(seed), graph = unconnected(7)
  max_count = 2 + rng.below(400)
  for node in 1..7 {
    // A few factors are over the largest count, and some of those are prime.
    rates = List.filled_by(2, _ => (1 + rng.below(max_count + 3)).pow(1 + rng.below(6)))
    graph.connect(node - 1, node, rates[0], rates[1])
  }

  _ = expect_rewritten(graph, 7, max_count)
}

test "knots get the model's remainders, under any limit that they fit in and no other" {
  var rng = random.new(7), longer = 0, over_limit = 0, pinned = 0
  for _ in 0..600 {
    (graph, max_count) = (knotted_graph(edit rng), 2 + rng.below(9))
    limit = Size([1_000_000, 5 + rng.below(60)][rng.below(2)])
    whole = nested_schedule(graph, limit) catch _ { continue }
    form = expect_rewritten(graph, limit, max_count) else {
      if limit == 1_000_000 { pinned += 1 }
      continue
    }

    expect counted_out(form, max_count) == nodes_in(whole.form, unrolls: true)
    length = form_text(graph, form).words().count()
    if length > nodes_in(whole.form, unrolls: false).size { longer += 1 }
    _ = expect_rewritten(graph, length, max_count)
    if expect_rewritten(graph, length - 1, max_count) is none { over_limit += 1 }
  }

  expect longer > 100 and over_limit > 50 and pinned > 10
}
