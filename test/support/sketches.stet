// Builds a graph from the runs that each node is meant to have, so that its rates always agree.

import dataflow { Edge, Graph }
import random
import ./shapes { unconnected }

// Each end of an edge moves as many items as the other end has runs, or else those two numbers are
// put in lowest terms.
pub type Rates = unreduced | lowest_terms

pub type Sketch { rates: Rates, pub readonly runs: List<Int> = [], edges: List<Edge> = [] }

pub fn Sketch.new(rates: Rates) -> Sketch { Sketch { rates } }

pub fn Sketch.node(edit self, runs: Int) -> Size {
  @runs.push(runs)
  @runs.size - 1
}

pub fn Sketch.edge(edit self, from: Size, to: Size, initial_items: Int = 0) {
  (produces, consumes) = @rates_of(from, to)
  @edges.push(Edge { from, to, produces, consumes, initial: initial_items })
}

// Adds an edge that starts with all the items for a pass, or with none.
pub fn Sketch.delayed_edge(edit self, from: Size, to: Size, is_delayed: Bool) {
  (produces, _) = @rates_of(from, to)
  @edge(from, to, if is_delayed { @runs[from] * produces } else { 0 })
}

// Adds a node that's fed by another.
pub fn Sketch.after(edit self, from: Size, runs: Int) -> Size {
  to = @node(runs)
  @edge(from, to)
  to
}

fn Sketch.rates_of(self, from: Size, to: Size) -> (Int, Int) {
  common = match @rates {
    :unreduced => 1
    :lowest_terms => @runs[from].gcd(@runs[to])
  }

  (@runs[to] / common, @runs[from] / common)
}

pub fn Sketch.built(self) -> Graph { @built_at(List.filled_by(@runs.size, node => node)) }

// Builds it with its nodes and its edges each in a random order.
pub fn Sketch.built_shuffled(take self, edit rng: random.Rng) -> Graph {
  var places = List.filled_by(@runs.size, node => node)
  rng.shuffle(edit places)
  rng.shuffle(edit @edges)
  @built_at(places)
}

fn Sketch.built_at(self, places: [Int]) -> Graph {
  var graph = unconnected(places.size)
  for edge in @edges {
    graph.connect(places[edge.from], places[edge.to], edge.produces, edge.consumes, edge.initial)
  }

  graph
}
