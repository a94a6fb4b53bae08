// A schedule that's written as nested loops. A form is a list of terms.

import big { Nat }
import ./counter { IndivisibleCount, MaxCount, split_count }
import ./factors { nat }
import ./flow_graph { Graph }
import ./rules {
  fits_counter, is_merged, loop_counts, loop_counts_in_term, mentions, mentions_in_term, product_of,
  repeats, repeats_multiply, unrolled, unrolled_term,
}

// One run of a node, or a loop.
pub type Term = run(Size) | repeat(Loop)

// Some terms to repeat `count` times.
pub type Loop { pub readonly count: Nat, pub readonly terms: List<Term> }
  claim @count.value() >= 2
  claim @terms.size >= 1

pub Loop is Equal

// Adds terms to a form so that they run `count` times, with a loop only if one is needed.
pub fn add_repeated(edit form: List<Term>, take count: Nat, take terms: List<Term>) {
  claim if is_merged(old form) and is_merged(old terms) { is_merged(form) }

  if count.is_zero() or terms.is_empty() { return }
  if count.to_u64() == 1 { return form.append(terms) }

  if terms is [:repeat(inner)] {
    form.push(:repeat(Loop { count: count.mul(inner.count), terms: inner.terms }))
  } else {
    form.push(:repeat(Loop { count, terms }))
  }
}

// Returns the form with a nest of loops in the place of each whose count is over `max_count`.
pub fn fitted(form: [Term], max_count: MaxCount) -> List<Term> fails IndivisibleCount {
  claim if succeeds {
    fits_counter(result, max_count)
      and result.size == form.size
      and unrolled(result) == unrolled(form)
      and mentions(result) == mentions(form)
  }

  claim if fails IndivisibleCount(refusal) {
    refusal.is_true_for(max_count) and loop_counts(form).has(refusal.count.value())
  }

  form.map(term => fitted_term(term, max_count))
}

fn fitted_term(term: Term, max_count: MaxCount) -> Term fails IndivisibleCount {
  claim if succeeds {
    (every count in loop_counts_in_term(result) { count <= max_count })
      and unrolled_term(result) == unrolled_term(term)
      and mentions_in_term(result) == mentions_in_term(term)
  }

  claim if fails IndivisibleCount(refusal) {
    refusal.is_true_for(max_count) and loop_counts_in_term(term).has(refusal.count.value())
  }

  :repeat(whole) = term else return term
  counts = split_count(whole.count, max_count)
  var nest = Term.repeat(Loop { count: nat(counts[0]), terms: fitted(whole.terms, max_count) })
  for at in 1..counts.size {
    invariant mentions_in_term(nest) == mentions_in_term(term)
    invariant unrolled_term(nest) == repeats(unrolled(whole.terms), product_of(counts[..at]))

    proof repeats_multiply(unrolled(whole.terms), product_of(counts[..at]), counts[at])
    nest = :repeat(Loop { count: nat(counts[at]), terms: [nest] })
  }

  nest
}

// Returns how many times the form names a node.
pub fn mention_count(form: [Term]) -> Int {
  claim result == mentions(form).size

  var total = 0
  for term in form {
    total += match term {
      :run(_) => 1
      :repeat(inner) => mention_count(inner.terms)
    }
  }

  total
}

// Writes a form with its nodes' names, as in "camera 2073600(gain gamma) encoder".
pub fn text_of(graph: Graph, form: [Term]) -> Text {
  var text = ""
  write(graph, form, edit text)
  text
}

fn write(graph: Graph, form: [Term], edit text: Text) {
  for at, term in form {
    if at > 0 { text.add(" ") }
    match term {
      :run(node) => text.add(graph.names[node])
      :repeat(inner) => {
        text.add("{inner.count}(")
        write(graph, inner.terms, edit text)
        text.add(")")
      }
    }
  }
}
