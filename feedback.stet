// Looks for a starved loop in a graph whose whole pass is too long to try.
//
// Only the edges that lie on feedback loops can starve, and by themselves they often repeat much
// sooner than the whole graph does. Each strongly connected component of them is called a group.

import big { Nat }
import ./flow_graph { Graph, Step }
import ./forest { Forest }
import ./groups { group_numbers, loop_stays_in_group }
import ./rates
import ./rules { Counts, Suspects, balances, is_consistent, is_starved_loop, starves_before }
import ./starvation { Starved }
import ./trial { are_inputs, is_within_reach, try_loops }

// How many times edges may be looked at in the search for short loops. It takes some milliseconds,
// so a caller with a very large `max_runs` still gets a prompt refusal.
const short_loop_effort = 1_000_000

// Returns how many runs each node gets, even if its group is too long to try.
pub fn short_quota(graph: Graph, limit: Size) -> Size {
  max(1, min(limit, short_loop_effort / max(graph.edges.size, 1)))
}

// Tries a whole pass of as many groups as fit in `limit` runs altogether, and gives every node on a
// loop at least `quota` runs. The graph's rates have to agree.
pub fn find_starved_loop(graph: Graph, limit: Size, quota: Size) -> Starved? {
  proved require is_consistent(graph)
  proved require quota * graph.edges.size <= max(short_loop_effort, graph.edges.size)
  claim if result is some(found) { found.is_true_of(graph) }
  claim if starves_before(graph, quota) { result is not none }
  claim never panics except ["deep recursion"]
  claim terminates

  groups = group_numbers(graph)
  inputs = inputs_within(graph, groups)
  loops = edges_within(graph, groups)

  // Whatever balances the whole graph balances its loops.
  prove every whole: Counts {
    if balances(graph, whole.runs) { balances(loops, whole.runs) }
  }

  counts = rates.run_counts(loops, Forest(loops)) catch _ {
    panic("the rates agreed in the whole graph")
  }

  passes = affordable_runs(loops, groups, counts, limit)
  quotas = List<Size>.filled_by(inputs.size, node => if inputs[node].is_empty() {
    0
  } else {
    max(passes[node], quota)
  })

  prove every suspects: Suspects {
    if is_starved_loop(graph, suspects.shortages)
        and every shortage in suspects.shortages { shortage.runs < quota } {
      is_within_reach(graph, inputs, quotas, suspects.shortages)
    }
  } by {
    loop_stays_in_group(graph, groups, suspects.shortages.map(shortage => Step {
      edge: shortage.edge,
      is_forward: true,
    }))
  }

  try_loops(graph, inputs, quotas) catch starved { return starved }
  none
}

// Returns, for each node, the edges that lead to it from its own group.
fn inputs_within(graph: Graph, groups: [Size]) -> List<List<Size>> {
  proved require groups.size == graph.names.size
  claim are_inputs(graph, result)
  claim every number, edge in graph.edges {
    if groups[edge.from] == groups[edge.to] { result[edge.to].has(number) }
  }

  claim never panics
  claim terminates

  var inputs = List.filled(graph.names.size, List<Size>())
  for number, edge in graph.edges {
    if groups[edge.from] == groups[edge.to] { inputs[edge.to].push(number) }
  }

  inputs
}

// Returns the graph without the edges that lead from one group to another.
fn edges_within(graph: Graph, groups: [Size]) -> Graph {
  proved require groups.size == graph.names.size
  claim result.names.size == graph.names.size
    and every edge in result.edges { graph.edges.has(edge) }
  claim never panics
  claim terminates

  var loops = Graph()
  for name in graph.names { loops.add_node(name) }

  for edge in graph.edges {
    if groups[edge.from] != groups[edge.to] { continue }
    _ = loops.connect(edge.from, edge.to, edge.produces, edge.consumes, edge.initial) catch _ {
      panic("the edge was valid in the whole graph")
    }
  }

  loops
}

// Returns the counts for the shortest groups that fit in `limit` runs, and 0 for all other nodes.
fn affordable_runs(loops: Graph, groups: [Size], counts: [Nat], limit: Size) -> List<Size> {
  proved require groups.size == loops.names.size, counts.size == groups.size
  claim result.size == groups.size
  claim never panics
  claim terminates

  var members = Map<Size, List<Size>>()
  for node, group in groups {
    invariant every _, nodes in members {
      every member in nodes { member < groups.size }
    }

    if not loops.steps_from(node).is_empty() { members.get_or_insert(group, []).push(node) }
  }

  var passes = List<GroupPass>()
  for _, nodes in members {
    invariant every pass in passes {
      every member in pass.nodes { member < groups.size }
    }

    runs = rates.within_limit(nodes.map(node => counts[node]), limit) else continue
    passes.push(GroupPass { nodes, length: runs.sum(), runs })
  }

  passes.sort_by(pass => pass.length)

  var chosen = List<Size>.filled(groups.size, 0), left = limit
  for pass in passes {
    if pass.length > left { break }
    left -= pass.length
    for at, node in pass.nodes { chosen[node] = pass.runs[at] }
  }

  chosen
}

type GroupPass { nodes: List<Size>, runs: List<Size>, length: Size } where runs.size == nodes.size
