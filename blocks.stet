// Merges blocks of nodes that can share a loop, while keeping an order that they can all run in.

part block_paths

import big { Nat }

// A block goes by the number of any block that was merged into it. The links never form a cycle.
pub type Blocks {
  // For each block, one that it was merged into, or else itself.
  parents: List<Size>,
  // For each block, the greatest common divisor of its nodes' runs, which is its loop's count.
  counts: List<Nat>,
  // For each block, the ones that have to run after it, and before it.
  links: List<[List<Size>; 2]>,
  // No link leads to a lower rank, so a path never leaves the ranks between its two ends.
  ranks: List<i128>,
  // For some pairs with a path between them, the count that they could share when it was last
  // worked out. Blocks and paths only grow, so they can only ever share a factor of it.
  known: Map<(Size, Size), Nat>,
  // The number of the latest search. Each has its own, so that it can leave its marks behind.
  serial: Size,
  marks: List<Mark>,
}

const later = 0
const earlier = 1

// This leaves room to move blocks between others. If that runs out they tie, which only costs time.
const rank_spacing = i128(1) << 62

pub fn Blocks.new(take counts: List<Nat>) -> Blocks {
  Blocks {
    parents: List<Size>.filled_by(counts.size, block => block),
    links: List.filled(counts.size, [List<Size>(), List<Size>()]),
    ranks: List.filled_by(counts.size, block => rank_spacing * block),
    known: Map(),
    serial: 0,
    marks: List.filled(counts.size, Mark { serial: 0, leads_to_goal: false }),
    counts,
  }
}

// Makes one block run before another, which mustn't already have to run before it.
pub fn Blocks.link(edit self, first: Size, second: Size) { _ = @try_link(first, second) }

// Makes one block run before another, and returns true, unless it already has to run after it.
pub fn Blocks.try_link(edit self, first: Size, second: Size) -> Bool {
  (from, to) = (@leader(first), @leader(second))
  if from == to { return false }

  if @ranks[from] >= @ranks[to] {
    :no_path(moves) = @between(Query { from: to, to: from, aim: :link_back }) else return false
    @move(moves)
  }

  @links[from][later].push(to)
  @links[to][earlier].push(from)
  true
}

// Merges a block with one that has to run after it, and with all that has to run between them, if
// they can all share a loop.
pub fn Blocks.try_merge(edit self, first: Size, second: Size) {
  (from, to) = (@leader(first), @leader(second))
  if from == to { return }

  count = @counts[from].gcd(@counts[to])
  if count.to_u64() == 1 { return }
  if @between(Query { from, to, aim: :merge(count) }) is :paths(paths) { @merge(paths) }
}

// Returns each block's place in an order that keeps to the links. Merged blocks share a place.
pub fn Blocks.places(edit self) -> List<Size> {
  leaders = List.filled_by(@parents.size, block => @leader(block))
  var waits = List.filled(leaders.size, 0), order = List<Size>()
  for block, leader in leaders {
    waits[block] = @links[block][earlier].count(other => leaders[other] != block)
    if block == leader and waits[block] == 0 { order.push(block) }
  }

  var places = List<Size>.filled(leaders.size, 0), place = 0
  while order.get(place) is some(block) {
    places[block] = place
    place += 1
    for other in @links[block][later] {
      next = leaders[other]
      if next == block { continue }
      waits[next] -= 1
      if waits[next] == 0 { order.push(next) }
    }
  }

  leaders.map(leader => places[leader])
}

fn Blocks.leader(edit self, block: Size) -> Size {
  var at = block
  while @parents[at] != at {
    @parents[at] = @parents[@parents[at]]
    at = @parents[at]
  }

  at
}

// The member with the most links takes in the others, so that few links are moved.
fn Blocks.merge(edit self, paths: Paths) {
  leader = paths.members.max_by(member => @link_count(member)) else panic("a merge has members")
  for member in paths.members {
    if member == leader { continue }
    @parents[member] = leader
    for side in [later, earlier] {
      moved = replace(edit @links[member][side], [])
      @links[leader][side].append(moved)
    }
  }

  @counts[leader] = paths.count
  @ranks[leader] = @ranks[paths.members[0]]
  @move(paths.moves)
}

fn Blocks.move(edit self, moves: [Move]) {
  for move in moves { @ranks[move.block] = move.rank }
}

fn Blocks.link_count(self, block: Size) -> Int { @links[block].sum(side => side.size) }

// Returns the largest count that the blocks can share.
fn Blocks.shared_count(self, blocks: [Size]) -> Nat {
  var count = Nat.zero()
  for block in blocks {
    count = count.gcd(@counts[block])
    if count.to_u64() == 1 { break }
  }

  count
}
