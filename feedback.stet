// Looks for a starved loop in a graph whose whole pass is too long to try.
//
// Only the edges that lie on feedback loops can starve, and by themselves they often repeat much
// sooner than the whole graph does. Each strongly connected component of them is called a group.

import ./flow_graph { Graph }
import ./groups { group_numbers, loop_stays_in_group }
import ./rates
import ./rules { Suspects, is_consistent, is_starved_loop, starves_before, steps_along }
import ./starvation { Starved }
import ./subgraphs { Subgraph }
import ./trial { are_inputs, is_within_reach, try_loops }

// How many times edges may be looked at in the search for short loops. It takes some milliseconds.
const short_loop_effort = 1_000_000

// How many runs may be spent on the groups' own passes. It takes about a second, so a caller with a
// very large `max_runs` still gets a prompt refusal.
const whole_pass_effort = 100_000_000

// Returns how many runs each node gets, even if its group is too long to try.
pub fn short_quota(graph: Graph, limit: Size) -> Size {
  max(1, min(limit, short_loop_effort / max(graph.edges.size, 1)))
}

// Tries a whole pass of as many groups as fit in both `limit` and `whole_pass_effort`, and gives
// every node on a loop at least `quota` runs. The graph's rates have to agree.
pub fn find_starved_loop(graph: Graph, limit: Size, quota: Size) -> Starved? {
  proved require is_consistent(graph)
  proved require quota * graph.edges.size <= max(short_loop_effort, graph.edges.size)
  claim if result is some(found) { found.is_true_of(graph) }
  claim if starves_before(graph, quota) { result is not none }
  claim never panics except ["deep recursion"]
  claim terminates

  groups = group_numbers(graph)
  inputs = inputs_within(graph, groups)
  loops = subgraphs.within_groups(graph, groups)
  passes = affordable_runs(loops, groups, limit, min(limit, whole_pass_effort))
  quotas = raised_to(quota, passes, inputs)

  prove every suspects: Suspects {
    if is_starved_loop(graph, suspects.stops)
        and every stop in suspects.stops { stop.runs < quota } {
      is_within_reach(graph, inputs, quotas, suspects.stops)
    }
  } by {
    loop_stays_in_group(graph, groups, steps_along(suspects.stops))
  }

  try_loops(graph, inputs, quotas) catch starved { return starved }
  none
}

// Gives each node that's on a loop at least `quota` runs, and the others none.
fn raised_to(quota: Size, passes: [Size], inputs: [List<Size>]) -> List<Size> {
  proved require passes.size == inputs.size
  claim result.size == inputs.size
    and every node, runs in result { inputs[node].is_empty() or runs >= quota }
  claim result.sum() <= passes.sum() + quota * inputs.sum(numbers => numbers.size)
  claim never panics
  claim terminates

  var quotas = List<Size>()
  for node, edges in inputs {
    invariant quotas.sum()
      <= passes[..node].sum() + quota * inputs[..node].sum(numbers => numbers.size)

    quotas.push(if edges.is_empty() { 0 } else { max(passes[node], quota) })
  }

  quotas
}

// Returns, for each node, the edges that lead to it from its own group.
fn inputs_within(graph: Graph, groups: [Size]) -> List<List<Size>> {
  proved require groups.size == graph.names.size
  claim are_inputs(graph, result) and result.sum(numbers => numbers.size) <= graph.edges.size
  claim every number, edge in graph.edges {
    if groups[edge.from] == groups[edge.to] { result[edge.to].has(number) }
  }

  claim never panics
  claim terminates

  var inputs = List.filled(graph.names.size, List<Size>())
  for number, edge in graph.edges {
    invariant inputs.sum(numbers => numbers.size) <= number

    if groups[edge.from] == groups[edge.to] { inputs[edge.to].push(number) }
  }

  inputs
}

// Spends `effort` runs on the groups whose own passes fit in `limit`. The shortest get whole
// passes, and the others' nodes share what's left.
fn affordable_runs(loops: Subgraph, groups: [Size], limit: Size, effort: Size) -> List<Size> {
  proved require groups.size == loops.graph.names.size
  claim result.size == groups.size and result.sum() <= effort
  claim never panics
  claim terminates

  var members = Map<Size, List<Size>>()
  for node, group in groups {
    invariant every _, nodes in members {
      every member in nodes { member < groups.size }
    }

    if not loops.graph.steps_from(node).is_empty() { members.get_or_insert(group, []).push(node) }
  }

  var passes = List<GroupPass>()
  for _, nodes in members {
    invariant every pass in passes {
      every member in pass.nodes { member < groups.size }
    }

    runs = rates.within_limit(nodes.map(node => loops.counts[node]), limit) else continue
    passes.push(GroupPass { nodes, length: runs.sum(), runs })
  }

  passes.sort_by(pass => pass.length)

  var chosen = List<Size>.filled(groups.size, 0), left = effort, sharers = List<Size>()
  for pass in passes {
    invariant chosen.size == groups.size and chosen.sum() + left <= effort
    invariant every node in sharers { node < groups.size }

    is_whole = pass.length <= left
    for at, node in pass.nodes {
      invariant chosen.size == groups.size and chosen.sum() + left <= effort
      invariant every other in sharers { other < groups.size }
      invariant if is_whole { pass.runs[at..].sum() <= left }

      if is_whole {
        chosen[node] = pass.runs[at]
        left -= pass.runs[at]
      } else {
        sharers.push(node)
      }
    }
  }

  for done, node in sharers {
    invariant chosen.size == groups.size and chosen.sum() + left <= effort

    share = left / (sharers.size - done)
    chosen[node] = share
    left -= share
  }

  chosen
}

type GroupPass { nodes: List<Size>, runs: List<Size>, length: Size } where runs.size == nodes.size
  claim @length == @runs.sum()
