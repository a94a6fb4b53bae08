import ./samples { repeated, shown }

test "a count that's too large is split at any depth, and the others stay" {
  inner = repeated(4, [Term.run(1)] + repeated(50, [:run(2)]))
  form = repeated(12, [Term.run(0)] + inner) + repeated(5, [:run(0)])
  expect shown(fitted(form, 5, 4)) == "3(4(a 4(b 2(5(5(c)))))) 5(a)"
  expect fitted(form, 50, 4) == form and fitted([], 2, 0) == []
}

test "of the counts that can't be split, the first that's written is reported" {
  form = repeated(14, [Term.run(0)] + repeated(11, [:run(1)])) + repeated(13, [:run(2)])
  (max_count, count, factor) = each((6, 14, 7), (10, 11, 11), (12, 13, 13))
  expect fitted(form, max_count, 100) fails IndivisibleCount {
    count: nat(count),
    factor: nat(factor),
    max_count,
  }
}

fn refusal_of(form: [Term], max_count: MaxCount, max_mentions: Size) -> Text {
  _ = fitted(form, max_count, max_mentions) catch refusal { return "{refusal.count}" }
  panic("it wasn't refused")
}

test "a remainder repeats the remainders inside it" {
  form = repeated(5, repeated(7, [:run(0)]) + [Term.run(1)]) + [Term.run(0), :run(1)]
  expect shown(fitted(form, 4, 8)) == "4(4(a) 3(a) b) 4(a) 3(a) b a b"
  expect refusal_of(form, 4, 7) == "5"
}

test "a node that's named once rules out a remainder in each loop around it, and in no other" {
  inner = repeated(7, [:run(0)]) + repeated(2, [:run(0), :run(1)])
  expect shown(fitted(repeated(6, inner), 4, 4)) == "2(3(4(a) 3(a) 2(a b)))"
  expect refusal_of(repeated(11, [:run(0)]) + repeated(5, inner), 4, each(4, 100)) == "5"
}

test "remainders that no memory could hold are refused without being written" {
  var form: List<Term> = [:run(0)]
  for _ in 0..80 { form = repeated(3, form + [Term.run(0)]) }
  expect refusal_of(form, 2, 1 << 56) == "3"
}
