// A schedule that's written as nested loops. A form is a list of terms.

import big { Nat }
import ./flow_graph { Graph }
import ./rules { is_merged, mentions }

// One run of a node, or a loop.
pub type Term = run(Size) | repeat(Loop)

// Some terms to repeat `count` times.
pub type Loop { pub readonly count: Nat, pub readonly terms: List<Term> }
  claim @count.value() >= 2
  claim @terms.size >= 1

pub Loop is Equal

// Adds terms to a form so that they run `count` times, with a loop only if one is needed.
pub fn add_repeated(edit form: List<Term>, take count: Nat, take terms: List<Term>) {
  claim if is_merged(old form) and is_merged(old terms) { is_merged(form) }

  if count.is_zero() or terms.is_empty() { return }
  if count.to_u64() == 1 { return form.append(terms) }

  if terms is [:repeat(inner)] {
    form.push(:repeat(Loop { count: count.mul(inner.count), terms: inner.terms }))
  } else {
    form.push(:repeat(Loop { count, terms }))
  }
}

// Returns a loop of just this count. Unlike `add_repeated`, it doesn't merge it with one inside it.
pub fn loop_of(take count: Nat, take terms: List<Term>) -> Term {
  proved require count.value() >= 2, terms.size >= 1

  :repeat(Loop { count, terms })
}

// Returns how many times the form names a node.
pub fn mention_count(form: [Term]) -> Int {
  claim result == mentions(form).size

  var total = 0
  for term in form {
    total += match term {
      :run(_) => 1
      :repeat(inner) => mention_count(inner.terms)
    }
  }

  total
}

// Writes a form with its nodes' names, as in "camera 2073600(gain gamma) encoder".
pub fn text_of(graph: Graph, form: [Term]) -> Text {
  var text = ""
  write(graph, form, edit text)
  text
}

fn write(graph: Graph, form: [Term], edit text: Text) {
  for at, term in form {
    if at > 0 { text.add(" ") }
    match term {
      :run(node) => text.add(graph.names[node])
      :repeat(inner) => {
        text.add("{inner.count}(")
        write(graph, inner.terms, edit text)
        text.add(")")
      }
    }
  }
}
