import random
import ./naturals { nat }

fn linked(counts: [Int], links: [(Size, Size)]) -> Blocks {
  var blocks = Blocks(counts.map(count => nat(count)))
  for (first, second) in links { blocks.link(first, second) }
  blocks
}

test "neighbors are merged while their counts have a common factor" {
  var blocks = linked([6, 10, 15], [(2, 1), (1, 0)])
  blocks.try_merge(2, 1)
  blocks.try_merge(1, 0)
  expect blocks.places() == [1, 0, 0]
}

test "a bypass takes in all that runs between its ends, or else nothing" {
  middle = each(4, 3)
  var blocks = linked([2, middle, 2, 2], [(0, 1), (1, 2), (0, 2), (2, 3)])
  blocks.try_merge(0, 2)
  expect blocks.places() == if middle == 4 { [0, 0, 0, 1] } else { [0, 1, 2, 3] }
}

test "a link is added unless it would close a cycle" {
  var blocks = linked([1, 1, 1], [])
  expect blocks.try_link(1, 0) and blocks.try_link(2, 1) and not blocks.try_link(0, 2)
  expect blocks.places() == [2, 1, 0]
}

test "a query tells no path apart from paths that block its aim" {
  var blocks = linked([6, 2, 6, 6], [(0, 1), (1, 2)])
  expect blocks.between(Query { from: 0, to: 3, aim: :link_back }) is :no_path(_)
  expect blocks.between(Query { from: 0, to: 2, aim: :link_back }) is :blocked(_)
  expect blocks.between(Query { from: 0, to: 2, aim: :merge(nat(3)) }) is :blocked(_)
  expect blocks.between(Query { from: 0, to: 2, aim: :merge(nat(6)) }) is :paths(_)
}

type Block = Int where 0 <= it <= 11

test "whatever is merged, no link is broken" (links: [(Block, Block)], queues: [(Block, Block)]) {
  forward = links.map(((a, b)) => (Size(min(a, b)), Size(max(a, b))))
  var blocks = linked(List.filled_by(12, block => [2, 3, 6][block % 3]), forward)
  for (producer, consumer) in queues {
    if not blocks.try_link(consumer, producer) { blocks.try_merge(producer, consumer) }
  }

  places = blocks.places()
  expect forward.all(((first, second)) => places[first] <= places[second])
  for block in 0..12 by 3 {
    for other in 1..12 by 3 { expect places[block] != places[other] }
  }
}

// A plain model, in which each block goes by the lowest of those that it's merged with.
type PlainBlocks { counts: List<Int>, labels: List<Int>, links: List<(Int, Int)> = [] }

fn PlainBlocks.reached(self, from: Int) -> List<Bool> {
  var seen = Set.of([@labels[from]])
  while @links.first_where(((a, b)) => seen.has(@labels[a]) and not seen.has(@labels[b]))
      is some(link) {
    seen.add(@labels[link.1])
  }

  @labels.map(label => seen.has(label))
}

// Puts the consumer first and returns true if it can, and otherwise tries to merge the two.
fn PlainBlocks.add_queue(edit self, producer: Int, consumer: Int) -> Bool {
  after = @reached(producer)
  if not after[consumer] {
    @links.push((consumer, producer))
    return true
  }

  members = List
    .filled_by(after.size, block => block)
    .filter(block => after[block] and @reached(block)[consumer])
  var count = 0
  for member in members { count = count.gcd(@counts[member]) }
  if count > 1 {
    for member in members { @labels[member] = members[0] }
  }

  false
}

test "the same blocks are linked and merged as in a plain model" (seed: u64, has_ties: Bool) {
  var rng = random.new(seed)
  odds = 1 + rng.below(20)
  counts = List.filled_by(40, _ => if rng.below(odds) == 0 { 1 + rng.below(3) } else { 6 })
  var blocks = linked(counts, [])
  var plain = PlainBlocks { counts, labels: List.filled_by(40, block => block) }
  if has_ties { blocks.ranks = List.filled(40, i128(0)) }

  for _ in 0..90 {
    // Most queues have one of a few hubs at an end.
    var ends = [Size(rng.below([3, 3, 40][rng.below(3)])), Size(rng.below(40))]
    rng.shuffle(edit ends)
    is_linked = blocks.try_link(ends[1], ends[0])
    if not is_linked { blocks.try_merge(ends[0], ends[1]) }
    expect is_linked == plain.add_queue(ends[0], ends[1])

    ranks = List.filled_by(40, block => blocks.leader(block)).map(leader => blocks.ranks[leader])
    expect plain.links.all(((first, second)) => ranks[first] <= ranks[second])
  }

  places = blocks.places()
  expect plain.links.all(((first, second)) => places[first] <= places[second])
  for block, label in plain.labels { expect places.find(places[block]) == label }
}
