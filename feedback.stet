// Looks for a starved loop in a graph whose whole pass is too long to try.
//
// Only the edges that lie on feedback loops can starve, and by themselves they often repeat much
// sooner than the whole graph does. Each strongly connected component of them is called a group.

import big { Nat }
import ./flow_graph { Graph }
import ./forest { Forest }
import ./groups { group_numbers }
import ./rates
import ./starvation { Starved }
import ./trial { are_inputs, try_loops }

// How many times edges may be looked at in the search for short loops. It takes some milliseconds,
// so a caller with a very large `max_runs` still gets a prompt refusal.
const short_loop_effort = 1_000_000

// Returns how many runs each node gets, even if its group is too long to try.
pub fn short_quota(graph: Graph, limit: Size) -> Size {
  max(1, min(limit, short_loop_effort / max(graph.edges.size, 1)))
}

// Tries a whole pass of as many groups as fit in `limit` runs altogether, and gives every node on a
// loop at least `quota` runs. The graph's rates have to agree.
pub fn find_starved_loop(graph: Graph, limit: Size, quota: Size) -> Starved? {
  claim if result is some(found) { found.is_true_of(graph) }

  groups = group_numbers(graph)
  var loops = Graph(), inputs = List.filled(graph.names.size, List<Size>())
  for name in graph.names { loops.add_node(name) }

  for number, edge in graph.edges {
    invariant are_inputs(graph, inputs)

    if groups[edge.from] != groups[edge.to] { continue }
    inputs[edge.to].push(number)
    _ = loops.connect(edge.from, edge.to, edge.produces, edge.consumes, edge.initial) catch _ {
      panic("the edge was valid in the whole graph")
    }
  }

  counts = rates.run_counts(loops, Forest(loops)) catch _ {
    panic("the rates agreed in the whole graph")
  }

  passes = affordable_runs(loops, groups, counts, limit)
  quotas = List<Size>.filled_by(inputs.size, node => if inputs[node].is_empty() {
    0
  } else {
    max(passes[node], quota)
  })

  try_loops(graph, inputs, quotas) catch starved { return starved }
  none
}

// Returns the counts for the shortest groups that fit in `limit` runs, and 0 for all other nodes.
fn affordable_runs(loops: Graph, groups: [Size], counts: [Nat], limit: Size) -> List<Size> {
  var members = Map<Size, List<Size>>()
  for node, group in groups {
    if not loops.steps_from(node).is_empty() { members.get_or_insert(group, []).push(node) }
  }

  var passes = List<GroupPass>()
  for _, nodes in members {
    runs = rates.within_limit(nodes.map(node => counts[node]), limit) else continue
    passes.push(GroupPass { nodes, length: runs.sum(), runs })
  }

  passes.sort_by(pass => pass.length)

  var chosen = List<Size>.filled(groups.size, 0), left = limit
  for pass in passes {
    if pass.length > left { break }
    left -= pass.length
    for at, node in pass.nodes { chosen[node] = pass.runs[at] }
  }

  chosen
}

type GroupPass { nodes: List<Size>, runs: List<Size>, length: Size }
