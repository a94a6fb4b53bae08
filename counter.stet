// Splits a loop's count into counts that fit the caller's loop counter.
//
// A *piece* is the counts of some loops that hold one another, from the innermost outward. An empty
// one is a single round. An even split has one piece, and each remainder adds another after it.

part proofs/counter

import big { Nat }
import ./factors { divide_exactly }
import ./naturals { nat }
import ./rules { has_no_divisor, is_indivisible, product_of, takes_largest }

// The largest count that a counter holds.
pub type MaxCount = Int where 2 <= it <= 65_535

// No counts up to `max_count` multiply to a loop's `count`. `factor` is what's left of it once all
// of those are divided out.
pub data IndivisibleCount { count: Nat, factor: Nat, max_count: Int }

IndivisibleCount is Shown {
  fn text(self) -> Text {
    "a loop's count of {@count} can't be split: no count from 2 to {@max_count} divides its "
      + "factor {@factor}"
  }
}

pub spec fn IndivisibleCount.is_true_for(self, max_count: Int) -> Bool {
  @max_count == max_count and is_indivisible(@count.value(), @factor.value(), max_count)
}

// Returns counts that fit and multiply to `count`, the innermost first. Each is the largest that
// divides what the earlier ones leave.
pub fn split_count(count: Nat, max_count: MaxCount) -> List<Int> fails IndivisibleCount {
  proved require count.value() >= 2
  claim if succeeds {
    result.size >= 1
      and product_of(result) == count.value()
      and every part in result { 2 <= part <= max_count }
  }

  claim if succeeds { takes_largest(count.value(), result, max_count) }
  claim if count.value() <= max_count { succeeds and result.size == 1 }
  claim if fails IndivisibleCount(refusal) {
    refusal.count == count and refusal.is_true_for(max_count)
  }

  if fitting(count, max_count) is some(whole) { return [whole] }

  // What doesn't divide `rest` won't divide a factor of it, so one walk downward will do.
  var counts = List<Int>(), rest = copy count
  candidates = possible_divisors(count, max_count)
  for at, candidate in reverse candidates {
    invariant every tried in candidates[at..] { rest.value() % tried != 0 }

    while is_divisible(rest, candidate) {
      invariant product_of(counts) * rest.value() == count.value() and rest.value() > max_count
      invariant every part in counts { 2 <= part <= max_count }
      invariant takes_largest(count.value(), counts, max_count)

      spec before = rest.value()
      proof keeps_divisors(before, product_of(counts), count.value(), max_count)
      proof takes_one_more(count.value(), counts, before, candidate, max_count)
      counts.push(candidate)
      rest = divide_exactly(rest, nat(candidate))
      proof keeps_divisors(rest.value(), candidate, before, max_count)
      if fitting(rest, max_count) is some(outermost) {
        proof takes_one_more(count.value(), counts, outermost, outermost, max_count)
        return counts + [outermost]
      }
    }
  }

  proof keeps_divisors(rest.value(), product_of(counts), count.value(), max_count)
  fail IndivisibleCount { count, factor: rest, max_count }
}

// Returns pieces that make `count` rounds between them, for a count that may not split evenly.
pub fn split_with_remainders(count: Nat, max_count: MaxCount) -> List<List<Int>> {
  proved require count.value() >= 1
  claim are_pieces(result, count.value(), max_count)

  // `rest` counts the rounds that are left to write, of the piece `whole`.
  var whole = List<Int>(), rest = copy count, remainders = List<List<Int>>()
  while rest.to_u64() != 1 {
    invariant rest.value() >= 1 and every part in whole { 2 <= part <= max_count }
    invariant are_pieces(remainders, count.value() - product_of(whole) * rest.value(), max_count)

    outer = split_count(rest, max_count) catch _ {
      division = rest.div_rem(nat(max_count)) else panic("the largest count isn't 0")
      left = fitting(division.remainder, max_count) else panic("it's less than the divisor")
      if left > 0 {
        remainders.insert(0, if left == 1 { whole } else { whole + [left] })
      }

      whole.push(max_count)
      rest = division.quotient
      continue
    }

    proof products_multiply(whole, outer)
    return [whole + outer] + remainders
  }

  [whole] + remainders
}

// All the counts fit, and the pieces make this many rounds between them.
pub spec fn are_pieces(pieces: [List<Int>], rounds: Int, max_count: Int) -> Bool {
  rounds_of(pieces) == rounds and every counts in pieces {
    every count in counts { 2 <= count <= max_count }
  }
}

pub spec fn rounds_of(pieces: [List<Int>]) -> Int { pieces.sum(counts => product_of(counts)) }

fn fitting(count: Nat, max_count: MaxCount) -> Int? {
  word = try count.to_u64()
  if word <= max_count { Int(word) } else { none }
}

// Returns some numbers from 2 to `limit`, in order, among which are all that divide `number`.
fn possible_divisors(number: Nat, limit: MaxCount) -> List<Int> {
  claim result.is_sorted() and every candidate in result { 2 <= candidate <= limit }
  claim every divisor in 2..limit + 1 {
    if number.value() % divisor == 0 { result.has(divisor) }
  }

  if number.to_u64() is not none { return List.filled_by(limit - 1, at => at + 2) }

  // A longer number is slow to divide, so it pays to sieve out the multiples of each candidate that
  // fails. That leaves little but the primes to try.
  var divisors = List<Int>(), is_ruled_out = List.filled(limit + 1, false)
  var product = u64(1), left_over = Nat.zero()
  for candidate in 2..limit + 1 {
    invariant product >= 1 and left_over.value() == number.value() % product
    invariant every other in 2..limit + 1 {
      if is_ruled_out[other] { number.value() % other != 0 }
    }

    invariant every other in 2..candidate {
      if number.value() % other == 0 { divisors.has(other) }
    }

    invariant divisors.is_sorted() and every other in divisors { 2 <= other < candidate }

    if is_ruled_out[candidate] { continue }

    // One long division, by a product of candidates, leaves a word that answers for each of them.
    if product % u64(candidate) != 0 {
      product = product_from(candidate, is_ruled_out)
      left_over = number.div_rem(Nat.from_u64(product))?.remainder else panic("no candidate is 0")
    }

    proof same_remainder(number.value(), Int(product), candidate)
    if is_divisible(left_over, candidate) {
      divisors.push(candidate)
    } else {
      for times in 2..limit / candidate + 1 { is_ruled_out[times * candidate] = true }
    }
  }

  divisors
}

// Multiplies `first` by as many of the next candidates as a word can hold.
fn product_from(first: Int, is_ruled_out: [Bool]) -> u64 {
  proved require first >= 1
  claim result >= 1 and result % u64(first) == 0

  var product = u64(first)
  for next in first + 1..is_ruled_out.size {
    if not is_ruled_out[next] { product = product.checked_mul(u64(next)) else break }
  }

  product
}

fn is_divisible(number: Nat, divisor: Int) -> Bool {
  proved require divisor >= 1
  claim result == (number.value() % divisor == 0)

  // Most counts fit in a word, where dividing allocates nothing.
  if number.to_u64() is some(word) { return word % u64(divisor) == 0 }
  division = number.div_rem(nat(divisor)) else panic("the divisor isn't 0")
  division.remainder.is_zero()
}
