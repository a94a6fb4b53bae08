// A slow, plain model of `nested_schedule_within`, which shares no code with the package.

import big { Nat }
import dataflow { Graph, IndivisibleCount, Term }
import ./nested_model { big_of, nodes_in, small }

// Writes the form as rules 11, 14 and 17 in NOTES.md say to rewrite it.
pub fn rewritten_within(graph: Graph, form: [Term], limit: Size, max_count: Int) -> Text
    fails IndivisibleCount {
  named = nodes_in(form, unrolls: false)
  named_once = named.filter(node => named.count(other => other == node) == 1)
  text = rewritten(graph, form, max_count, named_once)
  if text.words().count() <= limit { text } else { rewritten(graph, form, max_count, named) }
}

// Rewrites one count at a time. A loop with a `pinned` node has to split evenly.
fn rewritten(graph: Graph, form: [Term], max_count: Int, pinned: [Int]) -> Text
    fails IndivisibleCount {
  form
    .map(term => match term {
      :run(node) => graph.names[node]
      :repeat(inner) => {
        if nodes_in(inner.terms, unrolls: false).any(node => pinned.has(node)) {
          _ = opening_for(inner.count, inner.count, max_count)
        }

        looped(inner.count, rewritten(graph, inner.terms, max_count, pinned), max_count)
      }
    })
    .join(" ")
}

fn looped(count: Nat, body: Str, max_count: Int) -> Text {
  if count == big_of(1) { return body }
  opening = opening_for(count, count, max_count) catch _ {
    division = count.div_rem(big_of(max_count)) else panic("it isn't 0")
    whole = looped(division.quotient, "{max_count}({body})", max_count)
    if division.remainder.is_zero() { return whole }
    return "{whole} {looped(division.remainder, body, max_count)}"
  }

  opening + body + ")".repeat(opening.count("("))
}

// Writes the start of the loops for a factor of a count, as in "32(64800(".
fn opening_for(count: Nat, factor: Nat, max_count: Int) -> Text fails IndivisibleCount {
  if factor.compare(big_of(max_count)) <= 0 { return "{factor}(" }
  for inner in reverse 2..=max_count {
    division = factor.div_rem(big_of(inner)) else panic("it isn't 0")
    if division.remainder.is_zero() {
      return "{opening_for(count, division.quotient, max_count)}{inner}("
    }
  }

  fail IndivisibleCount { count, factor, max_count }
}

// Lists the runs that a processor would make, whose counter stops at `max_count`.
pub fn counted_out(form: [Term], max_count: Int) -> List<Int> {
  var nodes = List<Int>()
  for term in form {
    match term {
      :run(node) => nodes.push(node)
      :repeat(inner) => {
        body = counted_out(inner.terms, max_count)
        for _ in 0..min(small(inner.count), max_count) { nodes.extend(body) }
      }
    }
  }

  nodes
}
