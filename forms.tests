import ./samples { graph_of, repeated }

fn shown(form: [Term]) -> Text { text_of(graph_of(3, []), form) }

test "a form is written with its nodes' names and single spaces" {
  inner = repeated(3, [:run(1), :run(2)])
  form = repeated(2, [Term.run(0)] + inner) + repeated(5, [:run(0)])
  expect shown(form) == "2(a 3(b c)) 5(a)"
  expect mention_count(form) == 4
  expect shown([]) == "" and mention_count([]) == 0
}

test "no loop is empty, runs less than twice or holds only another loop" {
  expect repeated(7, []) == [] and repeated(0, [:run(0)]) == []
  expect shown(repeated(1, [:run(0), :run(1)])) == "a b"
  expect shown(repeated(1 << 62, repeated(4, [:run(0), :run(1)]))) == "18446744073709551616(a b)"
}

fn folded(nodes: Str) -> List<Term> {
  var form = List<Term>()
  for batch in nodes.bytes.chunks_by(letter => letter) {
    add_folded(edit form, Size(batch[0] - 'a'), nat(batch.size))
  }

  form
}

test "runs that repeat are folded into loops" {
  expect shown(folded("ababb")) == "a b a 2(b)"
  expect shown(folded("abababc".repeat(4))) == "4(3(a b) c)"
  expect shown(folded("c" + "aab".repeat(100) + "a")) == "c 100(2(a) b) a"
}

fn unfolded(form: [Term]) -> Text {
  form
    .map(term => match term {
      :run(_) => shown([term])
      :repeat(inner) =>
        unfolded(inner.terms).repeat(Size(inner.count.to_u64() else panic("it's small")))
    })
    .join("")
}

test "folding changes no run" (picks: [Bool]) {
  nodes = picks.map(pick => if pick { "ab" } else { "bc" }).join("")
  expect unfolded(folded(nodes)) == nodes
}

test "a count that's too large is split at any depth, and the others stay" {
  inner = repeated(4, [Term.run(1)] + repeated(50, [:run(2)]))
  form = repeated(12, [Term.run(0)] + inner) + repeated(5, [:run(0)])
  expect shown(fitted(form, 5)) == "3(4(a 4(b 2(5(5(c)))))) 5(a)"
  expect fitted(form, 50) == form and fitted([], 2) == []
}

test "of the counts that can't be split, the first that's written is reported" {
  form = repeated(14, [Term.run(0)] + repeated(11, [:run(1)])) + repeated(13, [:run(2)])
  (max_count, count, factor) = each((6, 14, 7), (10, 11, 11), (12, 13, 13))
  expect fitted(form, max_count) fails IndivisibleCount {
    count: nat(count),
    factor: nat(factor),
    max_count,
  }
}
