test "a count that fits stays whole" {
  count = each(2, 251, 255)
  expect split_count(nat(count), 255) == [count]
}

test "each count is the largest that divides what's left" {
  expect split_count(nat(256), 255) == [128, 2]
  expect split_count(nat(255 * 255), 255) == [255, 255]
  expect split_count(nat(2_073_600), 255) == [240, 240, 36]

  // Three counts of 6 would be fewer.
  expect split_count(nat(216), 8) == [8, 3, 3, 3]
}

test "a count may be more than an Int can hold" {
  expect split_count(nat(1).shl(64), 65_535) == [32_768, 32_768, 32_768, 32_768, 16]
  expect split_count(nat(257).pow(30), 65_535) == List.filled(30, 257)
}

test "a count with a prime factor that doesn't fit is refused" {
  (times, factor) = (each(1, 2, 1 << 62), nat(each(257, 257 * 263)))
  count = factor.mul(nat(times))
  expect split_count(count, 255) fails IndivisibleCount { count, factor, max_count: 255 }
}

test "a count that can't be split gets whole loops, and then a remainder" {
  expect split_with_remainders(nat(514), 255) == [[255, 2], [4]]
  expect split_with_remainders(nat(479), 16) == [[16, 16], [16, 13], [15]]

  // The 256 whole loops split evenly.
  expect split_with_remainders(nat(255 * 256 + 7), 255) == [[255, 128, 2], [7]]
}

test "a count of 1 gets no loop, and a remainder of 0 is left out" {
  expect split_with_remainders(nat(257), 256) == [[256], []]
  expect split_with_remainders(nat(255 * 257), 255) == [[255, 255], [255, 2]]
}

type SmallLimit = Int where 2 <= it <= 300

test "the sieve loses no divisor of a long number" (a: u16, b: u8, limit: SmallLimit) {
  // 307 is a prime over the limit, so its powers add length and no divisors.
  number = (Int(a) + 1) * (Int(b) + 1)
  expect possible_divisors(nat(number).mul(nat(307).pow(8)), limit)
    == List.filled_by(limit - 1, at => at + 2).filter(divisor => number % divisor == 0)
}
