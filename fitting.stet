// Rewrites a form so that all its counts fit the caller's loop counter. counter.stet splits each
// count, and this decides which loops may have a remainder.

part proofs/fitting

import big { Nat }
import ./counter {
  IndivisibleCount, MaxCount, are_nests, rounds_of, split_count, split_with_remainders,
}
import ./forms { Loop, Term, loop_of }
import ./naturals { nat }
import ./rules {
  counts_repeat, fits_counter, has_uneven_count, keeps_single_mentions, loop_counts,
  loop_counts_in_term, mentions, mentions_in_term, pinned_counts, pinned_counts_in_term, product_of,
  repeats, repeats_add, repeats_multiply, unrolled, unrolled_term,
}

// For each count, the nests of loops that take its place.
type Splits { max_count: MaxCount, nests: Map<Nat, List<List<Int>>> = Map() }
  claim every count, nests in @nests { are_nests(nests, count.value(), @max_count) }

// Returns the form with loops that fit in the place of each whose count is over `max_count`. A
// remainder names its loop's nodes again, so it's only for nodes that are named more than once.
pub fn fitted(form: [Term], max_count: MaxCount, max_mentions: Size) -> List<Term>
    fails IndivisibleCount {
  claim if succeeds {
    fits_counter(result, max_count)
      and unrolled(result) == unrolled(form)
      and mentions(result).size <= max_mentions
  }

  claim if succeeds { keeps_single_mentions(form, result) }
  claim if succeeds {
    mentions(result) == mentions(form) or has_uneven_count(form, max_count)
  }

  claim if fails IndivisibleCount(refusal) {
    refusal.is_true_for(max_count) and loop_counts(form).has(refusal.count.value())
  }

  claim if fails IndivisibleCount(refusal) {
    pinned_counts(form, mentions(form)).has(refusal.count.value())
      or unrolled(form).size > max_mentions
  }

  var tally = Map<Size, Int>(), loops = List<LoopCount>()
  add_mentions(form, edit tally)
  _ = add_counts(form, tally, edit loops)
  proof counts_are_listed(form, tally, mentions(form))

  var splits = Splits { max_count }, first_uneven: IndivisibleCount? = none
  for done, found in loops {
    invariant every seen in loops[..done] {
      if seen.names_once or first_uneven is none { splits.copies(seen.count) == 1 }
    }

    invariant if first_uneven is some(refusal) {
      refusal.is_true_for(max_count) and loop_counts(form).has(refusal.count.value())
    } else {
      every _, nests in splits.nests { nests.size == 1 }
    }

    if splits.nests.get(found.count) is some(known) and (known.size == 1 or not found.names_once) {
      continue
    }

    splits.nests[found.count] = ([split_count(found.count, max_count)]) catch refusal {
      if found.names_once { fail refusal }
      if first_uneven is none { first_uneven = refusal }
      split_with_remainders(found.count, max_count)
    }
  }

  // Remainders multiply the mentions, so those are counted before any are written.
  if splits.length_of(form).compare(nat(max_mentions)) > 0 {
    proof no_longer_than_runs(splits, form)
    fail first_uneven else panic("only a remainder takes a form over its limit")
  }

  prove every node: Size {
    if mentions(form).count_of(node) == 1 { splits.mentions_of(form).count_of(node) == 1 }
  } by {
    if tally.get(node) == 1 { stays_single(splits, form, tally, node) }
  }

  prove splits.mentions_of(form) == mentions(form) or has_uneven_count(form, max_count) by {
    if first_uneven is some(refusal) {
      is_uneven(form, refusal, max_count)
    } else {
      adds_no_mentions(splits, form, tally)
    }
  }

  splits.rewritten(form)
}

// A loop's count, and whether the loop has a node that the whole form names only once.
type LoopCount { count: Nat, names_once: Bool }

// Counts the mentions of each node.
fn add_mentions(form: [Term], edit tally: Map<Size, Int>) {
  claim every node: Size {
    (tally.get(node) else 0) == ((old tally).get(node) else 0) + mentions(form).count_of(node)
  }

  for term in form {
    match term {
      :run(node) => tally.get_or_insert(node, 0) += 1
      :repeat(inner) => add_mentions(inner.terms, edit tally)
    }
  }
}

// Lists the form's counts as they're written, and returns whether it has a node whose tally is 1.
fn add_counts(form: [Term], tally: Map<Size, Int>, edit loops: List<LoopCount>) -> Bool {
  claim loops == old loops + listed(form, tally) and result == has_single(mentions(form), tally)

  var names_once = false
  for done, term in form {
    invariant loops == old loops + listed(form[..done], tally)
    invariant names_once == has_single(mentions(form[..done]), tally)

    match term {
      :run(node) => if tally.get(node) == 1 { names_once = true }
      :repeat(inner) => {
        at = loops.size
        loops.push(LoopCount { count: inner.count, names_once: false })
        if add_counts(inner.terms, tally, edit loops) {
          loops[at].names_once = true
          names_once = true
        }
      }
    }
  }

  names_once
}

// Returns how many mentions the rewritten form will have.
fn Splits.length_of(self, form: [Term]) -> Nat {
  claim result.value() == @mentions_of(form).size

  var total = Nat.zero()
  for done, term in form {
    invariant total.value() == @mentions_of(form[..done]).size

    total = total.add(match term {
      :run(_) => nat(1)
      :repeat(inner) => {
        proof sizes_repeat(@mentions_of(inner.terms), @copies(inner.count))
        @length_of(inner.terms).mul(nat(@nests_for(inner).size))
      }
    })
  }

  total
}

fn Splits.rewritten(self, form: [Term]) -> List<Term> {
  claim fits_counter(result, @max_count) and result.size >= form.size
  claim unrolled(result) == unrolled(form) and mentions(result) == @mentions_of(form)

  var terms = List<Term>()
  for done, term in form {
    invariant fits_counter(terms, @max_count) and terms.size >= done
    invariant unrolled(terms) == unrolled(form[..done])
      and mentions(terms) == @mentions_of(form[..done])

    match term {
      :run(_) => terms.push(term)
      :repeat(whole) => terms.append(@rewritten_loop(whole))
    }
  }

  terms
}

fn Splits.rewritten_loop(self, whole: Loop) -> List<Term> {
  claim fits_counter(result, @max_count) and result.size >= 1
  claim unrolled(result) == repeats(unrolled(whole.terms), whole.count.value())
  claim mentions(result) == repeats(@mentions_of(whole.terms), @copies(whole.count))

  (body, nests) = (@rewritten(whole.terms), @nests_for(whole))
  last = nests.size - 1
  var terms = List<Term>()
  for at in 0..last {
    invariant fits_counter(terms, @max_count) and mentions(terms) == repeats(mentions(body), at)
    invariant unrolled(terms) == repeats(unrolled(body), rounds_of(nests[..at]))

    proof one_more_nest(unrolled(body), nests, at)
    terms.append(nested(body, nests[at]))
  }

  // The last nest takes the body itself, or a deep form would be copied at every level.
  proof one_more_nest(unrolled(body), nests, last)
  terms.append(nested(body, nests[last]))
  terms
}

fn Splits.nests_for(self, whole: Loop) -> [List<Int>] {
  @nests.get(whole.count) else panic("every count was split")
}

// Puts the terms in a loop for each count, the first innermost.
fn nested(take terms: List<Term>, counts: [Int]) -> List<Term> {
  proved require terms.size >= 1, every count in counts { count >= 2 }
  claim result.size >= 1 and mentions(result) == mentions(old terms)
  claim unrolled(result) == repeats(unrolled(old terms), product_of(counts))
  claim every count in loop_counts(result) {
    counts.has(count) or loop_counts(old terms).has(count)
  }

  for at, count in counts {
    invariant terms.size >= 1 and mentions(terms) == mentions(old terms)

    // Each loop multiplies the rounds of those inside it.
    invariant unrolled(terms) == repeats(unrolled(old terms), product_of(counts[..at]))

    proof repeats_multiply(unrolled(old terms), product_of(counts[..at]), count)
    terms = [loop_of(nat(count), terms)]
  }

  terms
}
