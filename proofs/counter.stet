// Why a split needn't try every divisor.

part of counter

proof fn keeps_divisors(factor: Int, times: Int, multiple: Int, limit: Int) {
  require factor >= 0, multiple >= 1, times * factor == multiple
  claim multiple % factor == 0
  claim every divisor in 2..limit + 1 {
    if factor % divisor == 0 { multiple % divisor == 0 }
  }

  prove multiple % factor == 0
  prove every divisor in 2..limit + 1 {
    if factor % divisor == 0 { multiple % divisor == 0 }
  } by {
    same_remainder(multiple, factor, divisor)
  }
}

proof fn same_remainder(number: Int, product: Int, divisor: Int) {
  require number >= 0, product >= 1, divisor >= 1, product % divisor == 0
  claim number % product % divisor == number % divisor
}
