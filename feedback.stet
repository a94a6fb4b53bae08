// Looks for a starved loop in a graph whose whole pass is too long to try.
//
// Only the edges that lie on feedback loops can starve, and by themselves they often repeat much
// sooner than the whole graph does. Each strongly connected component of them is called a group.

import big { Nat }
import ./flow_graph { Graph }
import ./forest { Forest }
import ./groups { group_numbers }
import ./ordering
import ./rates
import ./rules { can_repeat, is_starved_loop }
import ./starvation { Shortage, Starved }

// Tries as many groups as fit in `limit` runs altogether. The graph's rates have to agree.
pub fn find_starved_loop(graph: Graph, limit: Size) -> Starved? {
  claim if result is some(found) {
    is_starved_loop(graph, found.shortages) and not can_repeat(graph)
  }

  groups = group_numbers(graph)
  var loops = Graph(), original_edges = List<Size>()
  for name in graph.names { loops.add_node(name) }

  for number, edge in graph.edges {
    if groups[edge.from] != groups[edge.to] { continue }
    original_edges.push(number)
    _ = loops.connect(edge.from, edge.to, edge.produces, edge.consumes, edge.initial) catch _ {
      panic("the edge was valid in the whole graph")
    }
  }

  forest = Forest(loops)
  counts = rates.run_counts(loops, forest) catch _ { panic("the rates agreed in the whole graph") }
  _ = ordering.fire_one_pass(
    loops,
    forest,
    affordable_runs(loops, groups, counts, limit),
  ) catch starved {
    shortages =
      starved.shortages.map(found => Shortage { ..found, edge: original_edges[found.edge] })

    return starvation.confirm(graph, shortages)
  }

  none
}

// Returns the counts for the shortest groups that fit in `limit` runs, and 0 for all other nodes.
fn affordable_runs(loops: Graph, groups: [Size], counts: [Nat], limit: Size) -> List<Size> {
  var members = Map<Size, List<Size>>()
  for node, group in groups {
    if not loops.steps_from(node).is_empty() { members.get_or_insert(group, []).push(node) }
  }

  var passes = List<GroupPass>()
  for _, nodes in members {
    runs = rates.within_limit(nodes.map(node => counts[node]), limit) else continue
    passes.push(GroupPass { nodes, length: runs.sum(), runs })
  }

  passes.sort_by(pass => pass.length)

  var chosen = List<Size>.filled(groups.size, 0), left = limit
  for pass in passes {
    if pass.length > left { break }
    left -= pass.length
    for at, node in pass.nodes { chosen[node] = pass.runs[at] }
  }

  chosen
}

type GroupPass { nodes: List<Size>, runs: List<Size>, length: Size }
