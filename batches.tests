import ./forest { Forest }
import ./rates
import ./samples { graph_of }
import ./starvation { BigShortage }

fn batches_for(node_count: Int, rows: [(Int, Int, Int, Int, Int)]) -> Text? {
  graph = graph_of(node_count, rows)
  batches = try fire_in_batches(graph, rates.run_counts(graph, Forest(graph)))
  batches.map(batch => "{batch.count}{graph.names[batch.node]}").join(" ")
}

fn starvation_in(node_count: Int, rows: [(Int, Int, Int, Int, Int)]) -> BigStarved {
  _ = batches_for(node_count, rows) catch BigStarved(starved) { return starved }
  panic("nothing starved")
}

test "each node fires as often as it can at once" {
  rows = [(0, 1, 1, 2_000, 1_500), (1, 0, 2_000, 1, 500), (0, 0, 3, 3, 3)]
  expect batches_for(2, rows) == "500a 1b 1500a"
}

test "a loop that needs too many rounds is given up on" {
  (up, down) = ((1 << 44) + 1, 1 << 44)
  expect batches_for(2, [(0, 1, up, down, 0), (1, 0, down, up, up + down)]) is none
}

test "a node that can't feed itself starves" {
  expect starvation_in(1, [(0, 0, 3, 3, 2)]) == BigStarved {
    shortages: [BigShortage { edge: 0, runs: nat(0), waiting: 2 }],
    route: "a -> a",
  }
}

test "a lone loop's starvation is found after any number of runs, while another loop goes on" {
  (up, down) = ((1 << 44) + 1, 1 << 44)
  rows: List<(Int, Int, Int, Int, Int)> = [
    (3, 2, 1 << 40, 1, 1 << 39),
    (2, 1, 1 << 40, 1, 0),
    (1, 0, 1, 1 << 40, 7),
    (0, 3, 1, 1 << 40, 0),
    (4, 5, up, down, 0),
    (5, 4, down, up, up + down),
  ]

  starved = starvation_in(6, rows)
  expect starved.route == "a -> d -> c -> b -> a"
  expect starved.shortages == [
    BigShortage { edge: 3, runs: nat(0), waiting: 1 << 39 },
    BigShortage { edge: 0, runs: nat(1 << 39), waiting: 0 },
    BigShortage { edge: 1, runs: nat(1).shl(79), waiting: 0 },
    BigShortage { edge: 2, runs: nat(1 << 39), waiting: 7 },
  ]
}

test "with no effort to spare, a lone loop's starvation is found however its nodes are numbered" {
  nodes = [each(0..5), each(0..5), each(0..5), each(0..5), each(0..5)]
  if Set.of(nodes).size < 5 { return }

  // Every node but the first can run, and each needs the runs of all those before it.
  graph = graph_of(5, [
    (nodes[0], nodes[1], 9, 1, 8),
    (nodes[1], nodes[2], 1, 1, 0),
    (nodes[2], nodes[3], 1, 1, 0),
    (nodes[3], nodes[4], 1, 1, 0),
    (nodes[4], nodes[0], 1, 9, 0),
  ])

  runs = rates.run_counts(graph, Forest(graph))
  expect fire_in_batches(graph, runs, effort: 0) fails BigStarved { .. }
}

test "with no effort to spare, a ring with a split frame is finished wherever its store is" {
  store = each(0..5)
  graph = graph_of(5, List.filled_by(5, from => {
    to = (from + 1) % 5
    if from == store {
      (from, to, 8, 1, 4)
    } else if to == store {
      (from, to, 1, 8, 4)
    } else {
      (from, to, 1, 1, 0)
    }
  }))

  expect fire_in_batches(graph, rates.run_counts(graph, Forest(graph)), effort: 0)?.size == 9
}
