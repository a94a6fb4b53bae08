// Turns ordinary integers into big ones.

import big { Nat }

pub fn nat(number: Int) -> Nat {
  claim result.value() == number

  Nat.from_u64(u64(number))
}
