// A schedule that's written as nested loops. A form is a list of terms.

import big { Nat }
import ./counter { IndivisibleCount, MaxCount, split_count, split_with_remainders }
import ./factors { nat }
import ./flow_graph { Graph }
import ./rules {
  fits_counter, is_merged, loop_counts, loop_counts_in_term, mentions, mentions_in_term, product_of,
  repeats, repeats_multiply, unrolled, unrolled_term,
}

// One run of a node, or a loop.
pub type Term = run(Size) | repeat(Loop)

// Some terms to repeat `count` times.
pub type Loop { pub readonly count: Nat, pub readonly terms: List<Term> }
  claim @count.value() >= 2
  claim @terms.size >= 1

pub Loop is Equal

// Adds terms to a form so that they run `count` times, with a loop only if one is needed.
pub fn add_repeated(edit form: List<Term>, take count: Nat, take terms: List<Term>) {
  claim if is_merged(old form) and is_merged(old terms) { is_merged(form) }

  if count.is_zero() or terms.is_empty() { return }
  if count.to_u64() == 1 { return form.append(terms) }

  if terms is [:repeat(inner)] {
    form.push(:repeat(Loop { count: count.mul(inner.count), terms: inner.terms }))
  } else {
    form.push(:repeat(Loop { count, terms }))
  }
}

// For each count, the nests of loops that take its place.
type Splits = Map<Nat, List<List<Int>>>

// Returns the form with loops that fit in the place of each whose count is over `max_count`. A
// remainder names its loop's nodes again, so it's only for nodes that are named more than once.
pub fn fitted(form: [Term], max_count: MaxCount, max_mentions: Size) -> List<Term>
    fails IndivisibleCount {
  claim if succeeds {
    fits_counter(result, max_count)
      and unrolled(result) == unrolled(form)
      and mentions(result).size <= max_mentions
  }

  claim if fails IndivisibleCount(refusal) {
    refusal.is_true_for(max_count) and loop_counts(form).has(refusal.count.value())
  }

  var tally = Map<Size, Int>(), loops = List<LoopCount>()
  add_mentions(form, edit tally)
  _ = add_counts(form, tally, edit loops)

  var splits = Splits(), first_uneven: IndivisibleCount? = none
  for found in Set.of(loops) {
    splits[found.count] = ([split_count(found.count, max_count)]) catch refusal {
      if found.names_once { fail refusal }
      if first_uneven is none { first_uneven = refusal }
      split_with_remainders(found.count, max_count)
    }
  }

  // Remainders multiply the mentions, so those are counted before any are written.
  if length_after(form, splits).compare(nat(max_mentions)) > 0 {
    fail first_uneven else panic("only a remainder takes a form over its limit")
  }

  rewritten(form, splits)
}

// A loop's count, and whether the loop has a node that the whole form names only once.
type LoopCount { count: Nat, names_once: Bool }

// Counts the mentions of each node.
fn add_mentions(form: [Term], edit tally: Map<Size, Int>) {
  for term in form {
    match term {
      :run(node) => tally.increment(node)
      :repeat(inner) => add_mentions(inner.terms, edit tally)
    }
  }
}

// Lists the form's counts as they're written, and returns whether it has a node whose tally is 1.
fn add_counts(form: [Term], tally: Map<Size, Int>, edit loops: List<LoopCount>) -> Bool {
  var names_once = false
  for term in form {
    match term {
      :run(node) => if tally.get(node) == 1 { names_once = true }
      :repeat(inner) => {
        at = loops.size
        loops.push(LoopCount { count: inner.count, names_once: false })
        if add_counts(inner.terms, tally, edit loops) {
          loops[at].names_once = true
          names_once = true
        }
      }
    }
  }

  names_once
}

// Returns how many mentions the rewritten form will have.
fn length_after(form: [Term], splits: Splits) -> Nat {
  var total = Nat.zero()
  for term in form {
    total = total.add(match term {
      :run(_) => nat(1)
      :repeat(inner) => length_after(inner.terms, splits).mul(nat(nests_for(inner, splits).size))
    })
  }

  total
}

fn rewritten(form: [Term], splits: Splits) -> List<Term> {
  var terms = List<Term>()
  for term in form {
    :repeat(whole) = term else {
      terms.push(term)
      continue
    }

    // The last nest takes the body itself, or a deep form would be copied at every level.
    (body, nests) = (rewritten(whole.terms, splits), nests_for(whole, splits))
    for counts in nests[..nests.size - 1] { terms.append(nested(body, counts)) }
    terms.append(nested(body, nests[nests.size - 1]))
  }

  terms
}

fn nests_for(whole: Loop, splits: Splits) -> [List<Int>] {
  splits.get(whole.count) else panic("every count was split")
}

// Puts the terms in a loop for each count, the first innermost.
fn nested(take terms: List<Term>, counts: [Int]) -> List<Term> {
  for count in counts { terms = [:repeat(Loop { count: nat(count), terms })] }
  terms
}

// Returns how many times the form names a node.
pub fn mention_count(form: [Term]) -> Int {
  claim result == mentions(form).size

  var total = 0
  for term in form {
    total += match term {
      :run(_) => 1
      :repeat(inner) => mention_count(inner.terms)
    }
  }

  total
}

// Writes a form with its nodes' names, as in "camera 2073600(gain gamma) encoder".
pub fn text_of(graph: Graph, form: [Term]) -> Text {
  var text = ""
  write(graph, form, edit text)
  text
}

fn write(graph: Graph, form: [Term], edit text: Text) {
  for at, term in form {
    if at > 0 { text.add(" ") }
    match term {
      :run(node) => text.add(graph.names[node])
      :repeat(inner) => {
        text.add("{inner.count}(")
        write(graph, inner.terms, edit text)
        text.add(")")
      }
    }
  }
}
