import ./forms { text_of }
import ./samples { graph_of }

fn shown(form: [Term]) -> Text { text_of(graph_of(26, []), form) }

fn folded(nodes: Str) -> List<Term> {
  require nodes.bytes.all(letter => letter is 'a'..='z')

  var folder = Folder(26)
  for batch in nodes.bytes.chunks_by(letter => letter) {
    folder.add(Size(batch[0] - 'a'), nat(batch.size))
  }

  take folder.terms
}

test "runs that repeat are folded into loops" {
  expect shown(folded("ababb")) == "a b a 2(b)"
  expect shown(folded("abababc".repeat(4))) == "4(3(a b) c)"
  expect shown(folded("c" + "aab".repeat(100) + "a")) == "c 100(2(a) b) a"
}

fn unfolded(form: [Term]) -> Text {
  form
    .map(term => match term {
      :run(_) => shown([term])
      :repeat(inner) =>
        unfolded(inner.terms).repeat(Size(inner.count.to_u64() else panic("it's small")))
    })
    .join("")
}

test "folding changes no run" (picks: [Bool]) {
  nodes = picks.map(pick => if pick { "ab" } else { "bc" }).join("")
  expect unfolded(folded(nodes)) == nodes
}

test "a stretch of any length is folded, even if it names a node again and again" {
  size = each(2..=25)
  letters = "bcdefghijklmnopqrstuvwxyz"[..size].char_list()
  stretch = letters.map(letter => "{letter}a").join("")
  expect shown(folded(stretch.repeat(5))).count(" ") < 2 * stretch.size
}
