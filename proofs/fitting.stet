// What rewriting its counts does to a form's mentions.

part of fitting

// How many times a loop with this count is written.
spec fn Splits.copies(self, count: Nat) -> Int {
  if @pieces.get(count) is some(pieces) { pieces.size } else { 0 }
}

// No pinned loop has a remainder, and if any loop has, `first_uneven` is a true refusal of one.
spec fn Splits.suits(self, loops: [LoopCount]) -> Bool {
  (every found in loops {
    if found.is_pinned or @first_uneven is none { @copies(found.count) == 1 }
  })
    and if @first_uneven is some(refusal) {
      refusal.is_true_for(@max_count) and any found in loops { found.count == refusal.count }
    } else {
      every _, pieces in @pieces { pieces.size == 1 }
    }
}

// The mentions of the rewritten form.
spec fn Splits.mentions_of(self, form: [Term]) -> [Size] {
  form.flat_map(term => @mentions_of_term(term))
}

spec fn Splits.mentions_of_term(self, term: Term) -> [Size] {
  match term {
    :run(node) => [node]
    :repeat(inner) =>
      repeats(inner.terms.flat_map(part => @mentions_of_term(part)), @copies(inner.count))
  }
}

spec fn has_single(nodes: [Size], tally: Map<Size, Int>) -> Bool {
  any node in nodes { tally.get(node) == 1 }
}

spec fn listed(form: [Term], tally: Map<Size, Int>) -> [LoopCount] {
  form.flat_map(term => listed_in_term(term, tally))
}

spec fn listed_in_term(term: Term, tally: Map<Size, Int>) -> [LoopCount] {
  :repeat(inner) = term else return []
  [LoopCount { count: inner.count, is_pinned: has_single(mentions(inner.terms), tally) }]
    + inner.terms.flat_map(part => listed_in_term(part, tally))
}

spec fn LoopCount.is_among(self, counts: [Int], pinned: [Int]) -> Bool {
  @count.value() >= 2
    and counts.has(@count.value())
    and (not @is_pinned or pinned.has(@count.value()))
}

proof fn counts_are_listed(form: [Term], tally: Map<Size, Int>, named: [Size]) {
  require every node: Size { (tally.get(node) else 0) == named.count_of(node) }
  claim every found in listed(form, tally) {
    found.is_among(loop_counts(form), pinned_counts(form, named))
  }

  prove every term in form {
    every found in listed_in_term(term, tally) {
      found.is_among(loop_counts_in_term(term), pinned_counts_in_term(term, named))
    }
  } by {
    if term is :repeat(inner) { counts_are_listed(inner.terms, tally, named) }
  }
}

proof fn mentions_are_kept(splits: Splits, form: [Term], tally: Map<Size, Int>) {
  require every node: Size { (tally.get(node) else 0) == mentions(form).count_of(node) }
  require splits.suits(listed(form, tally))
  claim every node: Size {
    if mentions(form).count_of(node) == 1 { splits.mentions_of(form).count_of(node) == 1 }
  } by {
    if tally.get(node) == 1 { stays_single(splits, form, tally, node) }
  }

  claim splits.mentions_of(form) == mentions(form) or has_uneven_count(form, splits.max_count)

  counts_are_listed(form, tally, mentions(form))
  if splits.first_uneven is none { adds_no_mentions(splits, form, tally) }
}

proof fn stays_single(splits: Splits, form: [Term], tally: Map<Size, Int>, node: Size) {
  require tally.get(node) == 1
  require every found in listed(form, tally) {
    not found.is_pinned or splits.copies(found.count) == 1
  }

  claim splits.mentions_of(form).count_of(node) == mentions(form).count_of(node)

  prove every term in form {
    splits.mentions_of_term(term).count_of(node) == mentions_in_term(term).count_of(node)
  } by {
    if term is :repeat(inner) {
      prove every found in listed_in_term(term, tally) { listed(form, tally).has(found) }
      prove every found in listed(inner.terms, tally) { listed_in_term(term, tally).has(found) }
      stays_single(splits, inner.terms, tally, node)
      counts_repeat(splits.mentions_of(inner.terms), splits.copies(inner.count))
    }
  }
}

proof fn adds_no_mentions(splits: Splits, form: [Term], tally: Map<Size, Int>) {
  require every found in listed(form, tally) { splits.copies(found.count) == 1 }
  claim splits.mentions_of(form) == mentions(form)

  prove every term in form { splits.mentions_of_term(term) == mentions_in_term(term) } by {
    if term is :repeat(inner) { adds_no_mentions(splits, inner.terms, tally) }
  }
}

proof fn no_longer_than_runs(splits: Splits, form: [Term]) {
  claim splits.mentions_of(form).size <= unrolled(form).size

  prove every term in form {
    splits.mentions_of_term(term).size <= unrolled_term(term).size
  } by {
    if term is :repeat(inner) {
      no_longer_than_runs(splits, inner.terms)
      if splits.pieces.get(inner.count) is some(pieces) { each_piece_runs(pieces) }
      sizes_repeat(unrolled(inner.terms), inner.count.value())
    }
  }
}

proof fn sizes_repeat(order: [Size], count: Int) {
  require count >= 0
  decreases count
  claim repeats(order, count).size == count * order.size

  if count > 0 { sizes_repeat(order, count - 1) }
}

proof fn each_piece_runs(pieces: [List<Int>]) {
  require every counts in pieces {
    every count in counts { count >= 2 }
  }

  claim rounds_of(pieces) >= pieces.size and every counts in pieces { product_of(counts) >= 1 }

  prove every counts in pieces { product_of(counts) >= 1 } by { product_is_positive(counts) }
}

proof fn product_is_positive(counts: [Int]) {
  require every count in counts { count >= 2 }
  claim product_of(counts) >= 1

  if counts.size > 0 { product_is_positive(counts[..counts.size - 1]) }
}

proof fn one_more_piece(order: [Size], pieces: [List<Int>], at: Int) {
  require 0 <= at < pieces.size,
    every counts in pieces {
      every count in counts { count >= 2 }
    }

  claim repeats(order, rounds_of(pieces[..at])) + repeats(order, product_of(pieces[at]))
    == repeats(order, rounds_of(pieces[..at + 1]))

  each_piece_runs(pieces[..at])
  repeats_add(order, rounds_of(pieces[..at]), product_of(pieces[at]))
}
