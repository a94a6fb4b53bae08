// Nests a graph's nodes in loops, naming each once, from the outermost loop inward.
//
// In one round of a loop, an edge *binds* if it starts with fewer items than the round takes from
// it, since its producer then has to be named first. The nodes are put in blocks, in an order that
// keeps to those edges, and each block becomes a loop of its own. An edge between two blocks holds
// a whole round's items, so the edges with most to save get the first chance to share a block.
//
// A cycle of binding edges has to stay in one block. If that block has no shorter round, it's a
// *knot*: whichever of its nodes came first would lack input, so no form can name them each once.

import big { Nat }
import ./blocks { Blocks }
import ./flow_graph { Edge, Graph }
import ./forest { Forest }
import ./forms { Term, add_repeated }
import ./groups { group_numbers }
import ./naturals { nat }

pub data Nesting {
  // A run of a knot's leader stands for a whole pass of that knot.
  form: List<Term>,
  // For each node, the lowest node of its knot, or else itself.
  leaders: List<Size>,
}

// Some nodes, with their runs and the edges among them. An edge's ends are positions in `nodes`.
type Scope { nodes: List<Size> = [], runs: List<Nat> = [], edges: List<Edge> = [] }

// `runs` has to be the smallest numbers that balance the graph. An edge from a node to itself is
// taken to have enough items.
pub fn nest(graph: Graph, forest: Forest, runs: [Nat]) -> Nesting {
  claim result.leaders.size == runs.size

  nodes = List<Size>.filled_by(runs.size, node => node)
  var form = List<Term>(), leaders = copy nodes
  for part in take Scope { nodes, runs, edges: graph.edges }.split(forest.roots) {
    add_loop(edit form, edit leaders, part)
  }

  Nesting { form, leaders }
}

// Adds the scope's runs to a form, in as many rounds as they can be divided into.
fn add_loop(edit form: List<Term>, edit leaders: [Size], take scope: Scope) {
  leader = scope.nodes[0]
  if scope.nodes.size == 1 {
    return add_repeated(edit form, scope.runs[0], [:run(leader)])
  }

  var rounds = Nat.zero()
  for count in scope.runs { rounds = count.gcd(rounds) }
  for edit count in scope.runs { count = share(count, rounds) }

  places = scope.places()
  blocks = scope.split(places)
  var terms = List<Term>()
  if blocks is [knot] {
    for node in knot.nodes { leaders[node] = leader }
    terms.push(:run(leader))
  } else {
    // allow(may-not-terminate): there are several blocks, so each has fewer nodes than the scope.
    for block in take blocks { add_loop(edit terms, edit leaders, block) }
  }

  add_repeated(edit form, rounds, terms)
}

// Returns, for each node, where its block comes in a round.
fn Scope.places(self) -> List<Size> {
  traffic = @edges.map(edge => @runs[edge.from].mul(nat(edge.produces)))
  binds = List.filled_by(@edges.size, at => nat(@edges[at].initial).compare(traffic[at]) < 0)

  var binding = Graph()
  for _ in @nodes { binding.add_node("") }
  for number, edge in @edges {
    if not binds[number] { continue }
    _ = binding.connect(edge.from, edge.to, 1, 1) catch _ { panic("its ends are in the scope") }
  }

  groups = group_numbers(binding)
  var counts = List.filled(groups.size, Nat.zero())
  for node, group in groups { counts[group] = counts[group].gcd(@runs[node]) }

  var blocks = Blocks(counts)
  for edge in binding.edges { blocks.link(groups[edge.from], groups[edge.to]) }

  savings = List.filled_by(@edges.size, at => @most_saved(@edges[at], traffic[at], binds[at]))
  var by_saving = List.filled_by(@edges.size, number => number)
  by_saving.sort_with((a, b) => savings[a].compare(savings[b]) > 0)
  for number in by_saving {
    (producer, consumer) = (groups[@edges[number].from], groups[@edges[number].to])

    // If the consumer can go first, the queue never rises above its initial items.
    if binds[number] or not blocks.try_link(consumer, producer) {
      blocks.try_merge(producer, consumer)
    }
  }

  places = blocks.places()
  groups.map(group => places[group])
}

// Returns how much less room an edge could need than if all its traffic in a round were waiting.
fn Scope.most_saved(self, edge: Edge, traffic: Nat, binds: Bool) -> Nat {
  if not binds { return traffic }
  least = share(traffic, @runs[edge.from].gcd(@runs[edge.to]))
  traffic.checked_sub(least) else panic("a share is no more than the whole")
}

fn share(total: Nat, rounds: Nat) -> Nat {
  total.div_rem(rounds)?.quotient else panic("every node runs")
}

// Returns a scope for each place that's used, in order. The edges between them are dropped.
fn Scope.split(take self, places: [Size]) -> List<Scope> {
  var scopes = List.filled(places.size, Scope {}), positions = List<Size>()
  for at, count in take @runs {
    edit scope = scopes[places[at]]
    positions.push(scope.nodes.size)
    scope.nodes.push(@nodes[at])
    scope.runs.push(count)
  }

  for edge in @edges {
    if places[edge.from] != places[edge.to] { continue }
    scopes[places[edge.from]].edges.push(Edge {
      ..edge,
      from: positions[edge.from],
      to: positions[edge.to],
    })
  }

  // This is a new list, since a deep nest would keep the room for all the unused places.
  var used = List<Scope>()
  for scope in take scopes {
    if not scope.nodes.is_empty() { used.push(scope) }
  }

  used
}
