import ./samples { graph_of }

// Edges 0 to 2 lead from a to b, and edge 3, which carries twice as much, leads back.
fn fork() -> Graph {
  graph_of(2, List.filled(3, (0, 1, 1, 1, 0)) + [(1, 0, 2, 2, 0)])
}

fn loop_through(branch: Size) -> List<Step> {
  [Step { edge: branch, is_forward: true }, Step { edge: 3, is_forward: true }]
}

test "branches are overpaid for once they cost more than the edge that they share" {
  var prices = Prices.by_traffic(fork(), [5, 5], charges_net: false)
  for branch in [0, 0, 1] { prices.buy(branch, loop_through(branch)) }
  expect not prices.has_overpaid() and prices.of(3) == 10.0

  prices.buy(2, loop_through(2))
  expect prices.has_overpaid()
}

test "a shared edge's net price falls, and once it's bought it can be put first" {
  var prices = Prices.by_traffic(fork(), [5, 5], charges_net: true)
  prices.buy(0, loop_through(0))
  expect prices.of(3) == 5.0

  prices.buy(3, loop_through(1))
  next = prices.favoring_latest()
  expect next.of(3) < next.of(0) < next.of(1)
}
