// Merges blocks of nodes that can share a loop, while keeping an order that they can all run in.

import big { Nat }

// A block goes by the number of any block that was merged into it. The links never form a cycle.
pub type Blocks {
  // For each block, one that it was merged into, or else itself.
  parents: List<Size>,
  // For each block, the greatest common divisor of its nodes' runs, which is its loop's count.
  counts: List<Nat>,
  // For each block, the ones that have to run after it, and before it.
  links: List<[List<Size>; 2]>,
  // Pairs that can't be merged. Blocks only grow, so that never changes.
  refused: Set<(Size, Size)>,
  // Searches are numbered, so that each can leave its marks behind.
  search: Size,
  marks: List<Mark>,
}

// The last search that came to a block, and whether it led on to that search's goal.
type Mark { search: Size, leads_to_goal: Bool }

const later = 0
const earlier = 1

pub fn Blocks.new(take counts: List<Nat>) -> Blocks {
  Blocks {
    parents: List<Size>.filled_by(counts.size, block => block),
    links: List.filled(counts.size, [List<Size>(), List<Size>()]),
    refused: Set(),
    search: 0,
    marks: List.filled(counts.size, Mark { search: 0, leads_to_goal: false }),
    counts,
  }
}

// Makes one block run before another, which mustn't already have to run before it.
pub fn Blocks.link(edit self, first: Size, second: Size) {
  (from, to) = (@leader(first), @leader(second))
  if from == to { return }
  @links[from][later].push(to)
  @links[to][earlier].push(from)
}

// Makes one block run before another, and returns true, unless it already has to run after it.
pub fn Blocks.try_link(edit self, first: Size, second: Size) -> Bool {
  (from, to) = (@leader(first), @leader(second))
  if from == to or not @between(to, from).is_empty() { return false }
  @link(from, to)
  true
}

// Merges a block with one that has to run after it, and with all that has to run between them, if
// they can all share a loop.
pub fn Blocks.try_merge(edit self, first: Size, second: Size) {
  (from, to) = (@leader(first), @leader(second))
  if from == to or @refused.has((from, to)) { return }

  var count = @counts[from].gcd(@counts[to])
  if count.to_u64() == 1 { return }

  members = @between(from, to)
  for member in members { count = count.gcd(@counts[member]) }
  if count.to_u64() == 1 { @refused.add((from, to)) } else { @merge(members, count) }
}

// Returns each block's place in an order that keeps to the links. Merged blocks share a place.
pub fn Blocks.places(edit self) -> List<Size> {
  leaders = List.filled_by(@parents.size, block => @leader(block))
  var waits = List.filled(leaders.size, 0), order = List<Size>()
  for block, leader in leaders {
    waits[block] = @links[block][earlier].count(other => leaders[other] != block)
    if block == leader and waits[block] == 0 { order.push(block) }
  }

  var places = List<Size>.filled(leaders.size, 0), place = 0
  while order.get(place) is some(block) {
    places[block] = place
    place += 1
    for other in @links[block][later] {
      next = leaders[other]
      if next == block { continue }
      waits[next] -= 1
      if waits[next] == 0 { order.push(next) }
    }
  }

  leaders.map(leader => places[leader])
}

fn Blocks.leader(edit self, block: Size) -> Size {
  var at = block
  while @parents[at] != at {
    @parents[at] = @parents[@parents[at]]
    at = @parents[at]
  }

  at
}

// The member with the most links takes in the others, so that few links are moved.
fn Blocks.merge(edit self, members: [Size], take count: Nat) {
  leader = members.max_by(member => @links[member].sum(side => side.size))
    else panic("a merge has members")
  for member in members {
    if member == leader { continue }
    @parents[member] = leader
    for side in [later, earlier] {
      moved = replace(edit @links[member][side], [])
      @links[leader][side].append(moved)
    }
  }

  @counts[leader] = count
}

// Returns the blocks on all paths from one block to another, with those two, or nothing if there's
// no path. One end often has far less to search than the other, so they take turns.
fn Blocks.between(edit self, from: Size, to: Size) -> List<Size> {
  var effort = 8
  loop {
    if @search_paths(from, to, later, effort) is some(found) { return found }
    if @search_paths(to, from, earlier, effort) is some(found) { return found }
    effort *= 2
  }
}

// Searches depth first along one side's links. It returns none if that takes over `effort` steps.
fn Blocks.search_paths(edit self, start: Size, goal: Size, side: Size, effort: Int) -> List<Size>? {
  @search += 1
  @marks[start] = Mark { search: @search, leads_to_goal: false }
  @marks[goal] = Mark { search: @search, leads_to_goal: true }

  // The trail holds each block that's being searched, and how many of its links are done.
  var trail: List<(Size, Size)> = [(start, 0)], found: List<Size> = [goal]
  for _ in 0..effort {
    (block, done) = trail.last() else return if found.size > 1 { found } else { List<Size>() }
    linked = @links[block][side].get(done) else {
      if @marks[block].leads_to_goal { found.push(block) }
      _ = trail.pop()
      continue
    }

    next = @leader(linked)
    if next == block {
      _ = @links[block][side].swap_remove(done)
    } else if @marks[next].search != @search {
      @marks[next] = Mark { search: @search, leads_to_goal: false }
      trail.push((next, 0))
    } else {
      if @marks[next].leads_to_goal { @marks[block].leads_to_goal = true }
      trail[trail.size - 1].1 += 1
    }
  }

  none
}
