// Graphs and forms for the other tests.

import ./flow_graph { Graph }
import ./forms { Term, add_repeated, text_of }
import ./naturals { nat }

// Builds a graph from rows of (from, to, produces, consumes, initial). Its first nodes are named a
// to z.
pub fn graph_of(node_count: Int, rows: [(Int, Int, Int, Int, Int)]) -> Graph {
  var graph = Graph()
  for node in 0..node_count {
    graph.add_node(if node < 26 { "{Char(u8('a' + node))}" } else { "n{node}" })
  }

  for (from, to, produces, consumes, initial) in rows {
    graph.connect(from, to, produces, consumes, initial) catch e { panic("a sample is invalid") }
  }

  graph
}

pub fn repeated(count: Int, terms: [Term]) -> List<Term> {
  var form = List<Term>()
  add_repeated(edit form, nat(count), terms)
  form
}

// Writes a form whose nodes are a, b and c.
pub fn shown(form: [Term]) -> Text { text_of(graph_of(3, []), form) }
