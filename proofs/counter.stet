// Why a split needn't try every divisor.

part of counter

proof fn keeps_divisors(factor: Int, times: Int, multiple: Int, limit: Int) {
  require factor >= 0, multiple >= 1, times * factor == multiple
  claim multiple % factor == 0
  claim every divisor in 2..limit + 1 {
    if factor % divisor == 0 { multiple % divisor == 0 }
  }
}

proof fn same_remainder(number: Int, product: Int, divisor: Int) {
  require number >= 0, product >= 1, divisor >= 1, product % divisor == 0
  claim number % product % divisor == number % divisor
}

proof fn takes_one_more(count: Int, parts: [Int], rest: Int, part: Int, max_count: Int) {
  require takes_largest(count, parts, max_count),
    count >= 1,
    rest >= 1,
    product_of(parts) * rest == count
  require part == rest or has_no_divisor(rest, part, max_count)
  claim takes_largest(count, parts + [part], max_count)

  prove product_of(parts) >= 1 and count / product_of(parts) == rest
}

proof fn products_multiply(inner: [Int], outer: [Int]) {
  claim product_of(inner + outer) == product_of(inner) * product_of(outer)

  if outer.size > 0 { products_multiply(inner, outer[..outer.size - 1]) }
}
