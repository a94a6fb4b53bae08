import ./samples { repeated, shown }

test "a form is written with its nodes' names and single spaces" {
  inner = repeated(3, [:run(1), :run(2)])
  form = repeated(2, [Term.run(0)] + inner) + repeated(5, [:run(0)])
  expect shown(form) == "2(a 3(b c)) 5(a)"
  expect mention_count(form) == 4
  expect shown([]) == "" and mention_count([]) == 0
}

test "no loop is empty, runs less than twice or holds only another loop" {
  expect repeated(7, []) == [] and repeated(0, [:run(0)]) == []
  expect shown(repeated(1, [:run(0), :run(1)])) == "a b"
  expect shown(repeated(1 << 62, repeated(4, [:run(0), :run(1)]))) == "18446744073709551616(a b)"
}
