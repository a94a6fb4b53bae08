// Divisibility among big integers.

import big { Nat }

pub fn divide_exactly(number: Nat, divisor: Nat) -> Nat {
  proved require divides(divisor.value(), number.value())
  claim result.value() * divisor.value() == number.value()
  claim never panics except ["deep recursion"]
  claim terminates

  division = number.div_rem(divisor) else panic("the divisor isn't 0")
  division.quotient
}

// `Nat.gcd` gives the same answer, but has no claim that a proof could use.
pub fn gcd(a: Nat, b: Nat) -> Nat {
  claim result.value() == euclid(a.value(), b.value())
  claim never panics except ["deep recursion"]
  claim terminates

  var dividend = copy a, divisor = copy b
  while dividend.div_rem(divisor) is some(division) {
    decreases divisor.value()

    dividend = replace(edit divisor, division.remainder)
  }

  dividend
}

pub spec fn euclid(a: Int, b: Int) -> Int {
  decreases max(b, 0)

  if a < 0 or b <= 0 { a } else { euclid(b, a % b) }
}

pub spec fn divides(divisor: Int, number: Int) -> Bool { divisor >= 1 and number % divisor == 0 }

pub proof fn gcd_divides_both(a: Int, b: Int) {
  require a >= 1, b >= 0
  decreases b
  claim divides(euclid(a, b), a) and divides(euclid(a, b), b)

  if b > 0 { gcd_divides_both(b, a % b) }
}

// Once two numbers are divided by their gcd, no factor is left in both.
pub proof fn gcd_is_greatest(a: Int, b: Int, a_left: Int, b_left: Int, factor: Int) {
  require a >= 1, b >= 1, a_left * euclid(a, b) == a, b_left * euclid(a, b) == b, factor > 1
  claim a_left % factor != 0 or b_left % factor != 0

  if a_left % factor == 0 and b_left % factor == 0 {
    spec common = euclid(a, b)
    spec times = scaled_gcd(factor * common, 1, a, b, a_left / factor, b_left / factor)
    prove common == times * factor * common and common >= 1
  }
}

pub spec data Pair { x: Int, y: Int }

// Writes the gcd as a sum of multiples of the two numbers.
pub spec fn bezout(a: Int, b: Int) -> Pair {
  decreases max(b, 0)
  claim a * result.x + b * result.y == euclid(a, b)

  if a < 0 or b <= 0 { return Pair { x: 1, y: 0 } }
  next = bezout(b, a % b)
  Pair { x: next.y, y: next.x - a / b * next.y }
}

pub proof fn is_multiple(divisor: Int, quotient: Int, number: Int) {
  require divisor >= 1, number == quotient * divisor
  claim divides(divisor, number)
}

// If `multiplier` is the part of `needed` that `supplied` lacks, then any number that turns
// `supplied` into a multiple of `needed` is a multiple of `multiplier`.
pub proof fn multiplier_is_forced(supplied: Int, needed: Int, multiplier: Int, k: Int, j: Int) {
  require supplied >= 1, needed >= 1, k >= 1, j >= 1
  require multiplier * euclid(needed, supplied) == needed, k * supplied == j * needed
  claim divides(multiplier, k)

  spec common = euclid(needed, supplied)
  spec t = scaled_gcd(needed, k, needed, supplied, k, j)

  // `needed` divides k times the gcd.
  prove k * common == t * multiplier * common

  // The common factor cancels.
  prove k == t * multiplier
}

// If `d` divides `k * a` and `k * b`, it divides `k` times their gcd. Given the first two
// quotients, this returns the third.
spec fn scaled_gcd(d: Int, k: Int, a: Int, b: Int, x: Int, y: Int) -> Int {
  decreases max(b, 0)
  claim if a >= 1 and b >= 0 and k * a == x * d and k * b == y * d {
    k * euclid(a, b) == result * d and euclid(a, b) >= 1
  }

  if a < 0 or b <= 0 { x } else { scaled_gcd(d, k, b, a % b, y, x - a / b * y) }
}
