// Rewrites a form so that all its counts fit the caller's loop counter. counter.stet splits each
// count, and this decides which loops may have a remainder.
//
// A loop is *pinned* if it holds a node that the whole form names only once. A remainder would name
// that node again, so a pinned loop's count has to split evenly.

part proofs/fitting

import big { Nat }
import ./counter {
  IndivisibleCount, MaxCount, are_pieces, rounds_of, split_count, split_with_remainders,
}
import ./forms { Loop, Term, loop_of }
import ./naturals { nat }
import ./rules {
  counts_repeat, fits_counter, has_uneven_count, keeps_single_mentions, loop_counts,
  loop_counts_in_term, mentions, mentions_in_term, pinned_counts, pinned_counts_in_term, product_of,
  repeats, repeats_add, repeats_multiply, unrolled, unrolled_term,
}

type LoopCount { count: Nat, is_pinned: Bool }

type Splits {
  max_count: MaxCount,
  // For each count, the pieces that take its place. Splitting is slow, and loops often share a
  // count.
  pieces: Map<Nat, List<List<Int>>> = Map(),
  // The first count that got a remainder, and why it needed one.
  first_uneven: IndivisibleCount? = none,
}
  claim every count, pieces in @pieces { are_pieces(pieces, count.value(), @max_count) }

// Returns the form with loops that fit in the place of each whose count is over `max_count`.
pub fn fitted(form: [Term], max_count: MaxCount, max_mentions: Size) -> List<Term>
    fails IndivisibleCount {
  claim if succeeds {
    fits_counter(result, max_count)
      and unrolled(result) == unrolled(form)
      and mentions(result).size <= max_mentions
  }

  claim if succeeds { keeps_single_mentions(form, result) }
  claim if succeeds {
    mentions(result) == mentions(form) or has_uneven_count(form, max_count)
  }

  claim if fails IndivisibleCount(refusal) {
    refusal.is_true_for(max_count) and loop_counts(form).has(refusal.count.value())
  }

  claim if fails IndivisibleCount(refusal) {
    pinned_counts(form, mentions(form)).has(refusal.count.value())
      or unrolled(form).size > max_mentions
  }

  tally = tally_of(form)
  proof counts_are_listed(form, tally, mentions(form))
  splits = split_all(counts_in(form, tally), max_count)

  // Remainders multiply the mentions, so those are counted before any are written.
  if splits.length_of(form).compare(nat(max_mentions)) > 0 {
    proof no_longer_than_runs(splits, form)
    fail splits.first_uneven else panic("only a remainder takes a form over its limit")
  }

  proof mentions_are_kept(splits, form, tally)
  splits.rewritten(form)
}

// ## Finding the pinned loops

// Counts the mentions of each node.
fn tally_of(form: [Term]) -> Map<Size, Int> {
  claim every node: Size { (result.get(node) else 0) == mentions(form).count_of(node) }

  var tally = Map<Size, Int>()
  add_mentions(form, edit tally)
  tally
}

fn add_mentions(form: [Term], edit tally: Map<Size, Int>) {
  claim every node: Size {
    (tally.get(node) else 0) == ((old tally).get(node) else 0) + mentions(form).count_of(node)
  }

  for term in form {
    match term {
      :run(node) => tally.get_or_insert(node, 0) += 1
      :repeat(inner) => add_mentions(inner.terms, edit tally)
    }
  }
}

// Lists the form's counts as they're written, so an outer loop comes before those inside it.
fn counts_in(form: [Term], tally: Map<Size, Int>) -> List<LoopCount> {
  claim result == listed(form, tally)

  var loops = List<LoopCount>()
  _ = add_counts(form, tally, edit loops)
  loops
}

// Returns whether the terms have a node whose tally is 1, which pins each loop around them.
fn add_counts(form: [Term], tally: Map<Size, Int>, edit loops: List<LoopCount>) -> Bool {
  claim loops == old loops + listed(form, tally) and result == has_single(mentions(form), tally)

  var saw_single = false
  for done, term in form {
    invariant loops == old loops + listed(form[..done], tally)
    invariant saw_single == has_single(mentions(form[..done]), tally)

    match term {
      :run(node) => if tally.get(node) == 1 { saw_single = true }
      :repeat(inner) => {
        at = loops.size
        loops.push(LoopCount { count: inner.count, is_pinned: false })
        if add_counts(inner.terms, tally, edit loops) {
          loops[at].is_pinned = true
          saw_single = true
        }
      }
    }
  }

  saw_single
}

// ## Splitting the counts

// Fails at the first pinned loop whose count doesn't split evenly.
fn split_all(loops: [LoopCount], max_count: MaxCount) -> Splits fails IndivisibleCount {
  proved require every found in loops { found.count.value() >= 2 }
  claim if succeeds { result.max_count == max_count and result.suits(loops) }
  claim if fails IndivisibleCount(refusal) {
    refusal.is_true_for(max_count)
      and any found in loops { found.is_pinned and found.count == refusal.count }
  }

  var splits = Splits { max_count }
  for found in loops {
    if splits.has_split_for(found) { continue }
    pieces: List<List<Int>> = ([split_count(found.count, max_count)]) catch refusal {
      if found.is_pinned { fail refusal }
      if splits.first_uneven is none { splits.first_uneven = refusal }
      split_with_remainders(found.count, max_count)
    }

    splits.pieces[found.count] = pieces
  }

  splits
}

// Whether an earlier loop's split will do for this one. A pinned loop can't use one that has a
// remainder, so in `479(a) b a 479(c)` the count is tried again for `c`, and then refused.
fn Splits.has_split_for(self, found: LoopCount) -> Bool {
  pieces = @pieces.get(found.count) else return false
  has_remainder = pieces.size != 1
  not (has_remainder and found.is_pinned)
}

// ## Rewriting the form

// Returns how many mentions the rewritten form will have.
fn Splits.length_of(self, form: [Term]) -> Nat {
  claim result.value() == @mentions_of(form).size

  var total = Nat.zero()
  for done, term in form {
    invariant total.value() == @mentions_of(form[..done]).size

    total = total.add(match term {
      :run(_) => nat(1)
      :repeat(inner) => {
        proof sizes_repeat(@mentions_of(inner.terms), @copies(inner.count))
        @length_of(inner.terms).mul(nat(@pieces_for(inner).size))
      }
    })
  }

  total
}

fn Splits.rewritten(self, form: [Term]) -> List<Term> {
  claim fits_counter(result, @max_count) and result.size >= form.size
  claim unrolled(result) == unrolled(form) and mentions(result) == @mentions_of(form)

  var terms = List<Term>()
  for done, term in form {
    invariant fits_counter(terms, @max_count) and terms.size >= done
    invariant unrolled(terms) == unrolled(form[..done])
      and mentions(terms) == @mentions_of(form[..done])

    match term {
      :run(_) => terms.push(term)
      :repeat(whole) => terms.append(@rewritten_loop(whole))
    }
  }

  terms
}

fn Splits.rewritten_loop(self, whole: Loop) -> List<Term> {
  claim fits_counter(result, @max_count) and result.size >= 1
  claim unrolled(result) == repeats(unrolled(whole.terms), whole.count.value())
  claim mentions(result) == repeats(@mentions_of(whole.terms), @copies(whole.count))

  (body, pieces) = (@rewritten(whole.terms), @pieces_for(whole))
  last = pieces.size - 1
  var terms = List<Term>()
  for at in 0..last {
    invariant fits_counter(terms, @max_count) and mentions(terms) == repeats(mentions(body), at)
    invariant unrolled(terms) == repeats(unrolled(body), rounds_of(pieces[..at]))

    proof one_more_piece(unrolled(body), pieces, at)
    terms.append(in_loops(body, pieces[at]))
  }

  // The last piece takes the body itself, or a deep form would be copied at every level.
  proof one_more_piece(unrolled(body), pieces, last)
  terms.append(in_loops(body, pieces[last]))
  terms
}

fn Splits.pieces_for(self, whole: Loop) -> [List<Int>] {
  @pieces.get(whole.count) else panic("every count was split")
}

// Puts the terms in a loop for each count, the first innermost.
fn in_loops(take terms: List<Term>, counts: [Int]) -> List<Term> {
  proved require terms.size >= 1, every count in counts { count >= 2 }
  claim result.size >= 1 and mentions(result) == mentions(old terms)
  claim unrolled(result) == repeats(unrolled(old terms), product_of(counts))
  claim every count in loop_counts(result) {
    counts.has(count) or loop_counts(old terms).has(count)
  }

  for at, count in counts {
    invariant terms.size >= 1 and mentions(terms) == mentions(old terms)

    // Each loop multiplies the rounds of those inside it.
    invariant unrolled(terms) == repeats(unrolled(old terms), product_of(counts[..at]))

    proof repeats_multiply(unrolled(old terms), product_of(counts[..at]), count)
    terms = [loop_of(nat(count), terms)]
  }

  terms
}
