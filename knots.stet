// Writes a pass of each knot, which is some feedback loops whose nodes can't each be named once.
//
// The search for a flat order keeps queues shortest, but visits every run. Batches can be far
// quicker, and far shorter than the pass, so they're used where that search would cost too much.

import big { Nat }
import ./batches { Batch, fire_in_batches }
import ./feedback { find_starved_loop, short_quota }
import ./flow_graph { Edge, Graph }
import ./folding { Folder }
import ./forms { Term, add_repeated, mention_count }
import ./naturals { nat }
import ./ordering { fire_one_pass }
import ./rates
import ./rules { Order, balances, ends_at, is_consistent, is_merged, starves_before }
import ./starvation { BigShortage, BigStarved, Starved, dead_end_starves, widened }
import ./subgraphs { Subgraph }

// Beyond this many runs, batches are preferred to a flat order. That many take a few seconds.
const flat_effort = 10_000_000

// The rates agree, but no form was found within the caller's `limit` on mentions. A call with a
// limit of `enough` isn't refused for length, though it may find that a loop starves.
pub data TooManyMentions { enough: Nat, limit: Size }

TooManyMentions is Shown {
  fn text(self) -> Text {
    "the form may need {@enough} mentions, but max_mentions allows only {@limit}"
  }
}

// Where the knots' passes come from. A flat order holds the runs that it has to give each node.
type Search = batches(List<Batch>) | flat_order(List<Size>) | too_long

// Returns, for each leader, a pass of its knot alone. A node that's in no knot gets one run. The
// passes fit in `limit` if their runs do. The graph's rates have to agree.
pub fn knot_passes(graph: Graph, leaders: [Size], limit: Size) -> List<List<Term>>
    fails BigStarved | TooManyMentions {
  proved require leaders.size == graph.names.size, is_consistent(graph)
  claim if succeeds {
    every pass in result { is_merged(pass) }
  }

  claim if fails BigStarved(found) { found.is_true_of(graph) }
  claim if fails TooManyMentions(_) { not starves_before(graph, short_quota(graph, limit)) }
  claim if fails TooManyMentions(refusal) {
    refusal.limit == limit and refusal.enough.value() > limit
  }

  knots = subgraphs.within_groups(graph, leaders)
  batches = fire_in_batches(knots.graph, knots.counts) catch starved {
    fail renumbered(starved, knots.graph, graph)
  }

  // Batches that finish show that no knot starves. Otherwise that's tried here, so that it's
  // reported ahead of length.
  if batches is none
      and find_starved_loop(graph, limit, short_quota(graph, limit)) is some(starved) {
    fail widened(starved)
  }

  match search_for(batches, knots.counts, limit) {
    :batches(finished) => passes_of_batches(finished, leaders)
    :flat_order(runs) => flat_passes(knots, leaders, runs) catch starved {
      fail renumbered(widened(starved), knots.graph, graph)
    }
    :too_long => fail TooManyMentions { enough: rates.total(knots.counts), limit }
  }
}

// Chooses the first search that will do. `batches` is none if they didn't finish.
fn search_for(take batches: List<Batch>?, counts: [Nat], limit: Size) -> Search {
  if rates.within_limit(counts, min(limit, flat_effort)) is some(runs) { return :flat_order(runs) }
  if take batches is some(finished) { return :batches(finished) }
  if rates.within_limit(counts, limit) is some(runs) { return :flat_order(runs) }
  :too_long
}

// Returns the form with each leader's pass in the place of its run.
pub fn expanded(form: [Term], passes: [List<Term>]) -> List<Term> {
  proved require every pass in passes { is_merged(pass) }
  claim is_merged(result)

  var terms = List<Term>()
  for term in form {
    match term {
      :run(leader) => terms.extend(passes[leader])
      :repeat(inner) => add_repeated(edit terms, inner.count, expanded(inner.terms, passes))
    }
  }

  terms
}

// ## Passes from batches

fn passes_of_batches(take batches: List<Batch>, leaders: [Size]) -> List<List<Term>> {
  claim every pass in result { is_merged(pass) }

  var folder = Folder(leaders.size)
  batches.sort_by_int(batch => leaders[batch.node])
  for batch in take batches { folder.add(batch.node, batch.count) }
  folder.into_groups(leaders)
}

// ## Passes from a flat order

fn flat_passes(knots: Subgraph, leaders: [Size], runs: [Size]) -> List<List<Term>> fails Starved {
  proved require balances(knots.graph, runs)
  claim if succeeds {
    every pass in result { is_merged(pass) }
  }

  claim if fails Starved(found) { found.is_true_of(knots.graph) }

  queues = fire_one_pass(knots.graph, knots.forest, runs)
  peaks = copy queues.peaks
  var passes = passes_of_order(queues.into_order(), leaders)
  shorten_by_pulling(edit passes, knots.graph, leaders, runs, peaks)
  passes
}

fn passes_of_order(order: [Size], leaders: [Size]) -> List<List<Term>> {
  claim every pass in result { is_merged(pass) }

  var folder = Folder(leaders.size), start = 0
  for at, node in order {
    if order.get(at + 1) == node { continue }
    folder.add(node, nat(at + 1 - start))
    start = at + 1
  }

  folder.into_groups(leaders)
}

// A search that starts at the head of a pipeline fills it a stage at a time, as in `a b a c b a`,
// and that can't be folded. One that starts at the tail pulls each item through the whole pipeline.
// This makes such a search, and keeps each pass that's shorter and needs no more room than `peaks`.
fn shorten_by_pulling(
  edit passes: List<List<Term>>,
  knots: Graph,
  leaders: [Size],
  runs: [Size],
  peaks: [i128],
) {
  proved require every pass in passes { is_merged(pass) }
  claim every pass in passes { is_merged(pass) }

  lengths = passes.map(pass => mention_count(pass))
  pulled = pull(knots, edges_of_long_knots(knots, leaders, lengths), runs)
  extra = extra_room(knots, leaders, peaks, pulled)
  for leader, pass in take passes_of_order(pulled.order, leaders) {
    if not pass.is_empty() and mention_count(pass) < lengths[leader] and extra[leader] <= 0 {
      passes[leader] = pass
    }
  }
}

// Returns the numbers of the edges in each knot whose pass might be shortened.
fn edges_of_long_knots(knots: Graph, leaders: [Size], lengths: [Int]) -> List<Size> {
  var sizes = List.filled(leaders.size, 0)
  for leader in leaders { sizes[leader] += 1 }

  // Two nodes make no pipeline, and a ring has to name all but one of its nodes twice.
  var numbers = List<Size>()
  for number, edge in knots.edges {
    leader = leaders[edge.to]
    if sizes[leader] > 2 and lengths[leader] >= 2 * sizes[leader] { numbers.push(number) }
  }

  numbers
}

// An order for some of the knots, the numbers of their edges, and the most that each of those
// holds.
type Pulled { order: List<Size>, edges: List<Size>, peaks: List<i128> }

// Searches the knots that have these edges, starting at their tails.
fn pull(knots: Graph, take edges: List<Size>, runs: [Size]) -> Pulled {
  // The search takes nodes and edges in order, and a pipeline's tail feeds a node that seldom runs.
  edges.sort_by_int(number => runs[knots.edges[number].to])
  (chosen, nodes) = subgraphs.of_edges(edges.map(number => knots.edges[number]))
  own_runs =
    rates.within_limit(chosen.counts, runs.sum()) else panic("they're some of the knots' runs")
  queues = fire_one_pass(chosen.graph, chosen.forest, own_runs) catch _ {
    panic("each knot has a pass")
  }

  peaks = copy queues.peaks
  var order = queues.into_order()
  for edit node in order { node = nodes[node] }
  Pulled { order, edges, peaks }
}

// Returns, for each leader, how much more room than `peaks` its knot needs when it's pulled.
fn extra_room(knots: Graph, leaders: [Size], peaks: [i128], pulled: Pulled) -> List<i128> {
  var extra = List.filled(leaders.size, i128(0))
  for at, number in pulled.edges {
    extra[leaders[knots.edges[number].to]] += pulled.peaks[at] - peaks[number]
  }

  extra
}

// ## Starved knots

// Gives a starved loop of `knots` the numbers that its edges have in the whole graph.
fn renumbered(starved: BigStarved, knots: Graph, graph: Graph) -> BigStarved {
  proved require starved.is_true_of(knots)
  claim result.is_true_of(graph)

  shortages = starved.shortages.map(shortage => BigShortage {
    ..shortage,
    edge: number_of(graph, knots.edges[shortage.edge]),
  })

  found = BigStarved { shortages, route: starved.route }
  prove every order: Order {
    if ends_at(knots, starved.stops(), order.nodes) { ends_at(graph, found.stops(), order.nodes) }
  }

  proof dead_end_starves(graph, found.stops())
  found
}

// Two edges that are alike in every way starve alike, so the first will do.
fn number_of(graph: Graph, edge: Edge) -> Size {
  claim graph.edges.get(result) == edge

  step = graph.steps_from(edge.to).first_where(step => graph.edges[step.edge] == edge)
    else panic("a knot's edges are the graph's")
  step.edge
}
