import ./factors { nat }

fn linked(counts: [Int], links: [(Size, Size)]) -> Blocks {
  var blocks = Blocks(counts.map(count => nat(count)))
  for (first, second) in links { blocks.link(first, second) }
  blocks
}

test "neighbors are merged while their counts have a common factor" {
  var blocks = linked([6, 10, 15], [(2, 1), (1, 0)])
  blocks.try_merge(2, 1)
  blocks.try_merge(1, 0)
  expect blocks.places() == [1, 0, 0]
}

test "a bypass takes in all that runs between its ends, or else nothing" {
  middle = each(4, 3)
  var blocks = linked([2, middle, 2, 2], [(0, 1), (1, 2), (0, 2), (2, 3)])
  blocks.try_merge(0, 2)
  expect blocks.places() == if middle == 4 { [0, 0, 0, 1] } else { [0, 1, 2, 3] }
}

test "a link is added unless it would close a cycle" {
  var blocks = linked([1, 1, 1], [])
  expect blocks.try_link(1, 0) and blocks.try_link(2, 1) and not blocks.try_link(0, 2)
  expect blocks.places() == [2, 1, 0]
}

type Block = Int where 0 <= it <= 11

test "whatever is merged, no link is broken" (links: [(Block, Block)], queues: [(Block, Block)]) {
  forward = links.map(((a, b)) => (Size(min(a, b)), Size(max(a, b))))
  var blocks = linked(List.filled_by(12, block => [2, 3, 6][block % 3]), forward)
  for (producer, consumer) in queues {
    if not blocks.try_link(consumer, producer) { blocks.try_merge(producer, consumer) }
  }

  places = blocks.places()
  expect forward.all(((first, second)) => places[first] <= places[second])
  for block in 0..12 by 3 {
    for other in 1..12 by 3 { expect places[block] != places[other] }
  }
}
