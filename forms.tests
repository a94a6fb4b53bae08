import ./samples { graph_of, repeated }

fn shown(form: [Term]) -> Text { text_of(graph_of(3, []), form) }

test "a form is written with its nodes' names and single spaces" {
  inner = repeated(3, [:run(1), :run(2)])
  form = repeated(2, [Term.run(0)] + inner) + repeated(5, [:run(0)])
  expect shown(form) == "2(a 3(b c)) 5(a)"
  expect mention_count(form) == 4
  expect shown([]) == "" and mention_count([]) == 0
}

test "no loop is empty, runs less than twice or holds only another loop" {
  expect repeated(7, []) == [] and repeated(0, [:run(0)]) == []
  expect shown(repeated(1, [:run(0), :run(1)])) == "a b"
  expect shown(repeated(1 << 62, repeated(4, [:run(0), :run(1)]))) == "18446744073709551616(a b)"
}

test "a count that's too large is split at any depth, and the others stay" {
  inner = repeated(4, [Term.run(1)] + repeated(50, [:run(2)]))
  form = repeated(12, [Term.run(0)] + inner) + repeated(5, [:run(0)])
  expect shown(fitted(form, 5)) == "3(4(a 4(b 2(5(5(c)))))) 5(a)"
  expect fitted(form, 50) == form and fitted([], 2) == []
}

test "of the counts that can't be split, the first that's written is reported" {
  form = repeated(14, [Term.run(0)] + repeated(11, [:run(1)])) + repeated(13, [:run(2)])
  (max_count, count, factor) = each((6, 14, 7), (10, 11, 11), (12, 13, 13))
  expect fitted(form, max_count) fails IndivisibleCount {
    count: nat(count),
    factor: nat(factor),
    max_count,
  }
}
