// Merges blocks of nodes that can share a loop, while keeping an order that they can all run in.

import big { Nat }

// A block goes by the number of any block that was merged into it. The links never form a cycle.
pub type Blocks {
  // For each block, one that it was merged into, or else itself.
  parents: List<Size>,
  // For each block, the greatest common divisor of its nodes' runs, which is its loop's count.
  counts: List<Nat>,
  // For each block, the ones that have to run after it, and before it.
  links: List<[List<Size>; 2]>,
  // No link leads to a lower rank, so a path never leaves the ranks between its two ends.
  ranks: List<i128>,
  // Pairs that can't be merged. Blocks only grow, so that never changes.
  refused: Set<(Size, Size)>,
  // Searches are numbered, so that each can leave its marks behind.
  search: Size,
  marks: List<Mark>,
}

// The last search that came to a block, and whether it led on to that search's goal.
type Mark { search: Size, leads_to_goal: Bool }

// What a search along one side's links has found.
type Search {
  goal: Size,
  side: Size,
  // Each block that's being searched, and how many of its links are done. It's empty at the end.
  trail: List<(Size, Size)>,
  // The goal, and the blocks that lead to it.
  members: List<Size>,
  // The other blocks that it came to, each after all that it leads to.
  strays: List<Size> = [],
  // How far past the goal's rank those can be moved, without passing a block that they lead to.
  room: i128 = rank_spacing,
}

const later = 0
const earlier = 1

// This leaves room to move blocks between others. If that runs out they tie, which only costs time.
const rank_spacing = i128(1) << 62

pub fn Blocks.new(take counts: List<Nat>) -> Blocks {
  Blocks {
    parents: List<Size>.filled_by(counts.size, block => block),
    links: List.filled(counts.size, [List<Size>(), List<Size>()]),
    ranks: List.filled_by(counts.size, block => rank_spacing * block),
    refused: Set(),
    search: 0,
    marks: List.filled(counts.size, Mark { search: 0, leads_to_goal: false }),
    counts,
  }
}

// Makes one block run before another, which mustn't already have to run before it.
pub fn Blocks.link(edit self, first: Size, second: Size) { _ = @try_link(first, second) }

// Makes one block run before another, and returns true, unless it already has to run after it.
pub fn Blocks.try_link(edit self, first: Size, second: Size) -> Bool {
  (from, to) = (@leader(first), @leader(second))
  if from == to { return false }

  if @ranks[from] >= @ranks[to] {
    search = @between(to, from)
    if search.has_path() { return false }
    @move_strays(search)
  }

  @links[from][later].push(to)
  @links[to][earlier].push(from)
  true
}

// Merges a block with one that has to run after it, and with all that has to run between them, if
// they can all share a loop.
pub fn Blocks.try_merge(edit self, first: Size, second: Size) {
  (from, to) = (@leader(first), @leader(second))
  if from == to or @refused.has((from, to)) { return }

  var count = @counts[from].gcd(@counts[to])
  if count.to_u64() == 1 { return }

  search = @between(from, to)
  for member in search.members { count = count.gcd(@counts[member]) }
  if count.to_u64() == 1 { @refused.add((from, to)) } else { @merge(search, count) }
}

// Returns each block's place in an order that keeps to the links. Merged blocks share a place.
pub fn Blocks.places(edit self) -> List<Size> {
  leaders = List.filled_by(@parents.size, block => @leader(block))
  var waits = List.filled(leaders.size, 0), order = List<Size>()
  for block, leader in leaders {
    waits[block] = @links[block][earlier].count(other => leaders[other] != block)
    if block == leader and waits[block] == 0 { order.push(block) }
  }

  var places = List<Size>.filled(leaders.size, 0), place = 0
  while order.get(place) is some(block) {
    places[block] = place
    place += 1
    for other in @links[block][later] {
      next = leaders[other]
      if next == block { continue }
      waits[next] -= 1
      if waits[next] == 0 { order.push(next) }
    }
  }

  leaders.map(leader => places[leader])
}

fn Blocks.leader(edit self, block: Size) -> Size {
  var at = block
  while @parents[at] != at {
    @parents[at] = @parents[@parents[at]]
    at = @parents[at]
  }

  at
}

// The member with the most links takes in the others, so that few links are moved.
fn Blocks.merge(edit self, search: Search, take count: Nat) {
  leader = search.members.max_by(member => @links[member].sum(side => side.size))
    else panic("a merge has members")
  for member in search.members {
    if member == leader { continue }
    @parents[member] = leader
    for side in [later, earlier] {
      moved = replace(edit @links[member][side], [])
      @links[leader][side].append(moved)
    }
  }

  @counts[leader] = count
  @ranks[leader] = @ranks[search.goal]
  @move_strays(search)
}

// Moves a finished search's strays past its goal, so that the goal may lead to them.
fn Blocks.move_strays(edit self, search: Search) {
  gap = search.direction() * search.room / (search.strays.size + 1)
  for at, block in search.strays {
    @ranks[block] = @ranks[search.goal] + gap * (search.strays.size - at)
  }
}

// Finds all the paths from one block to another. One end often has far less to search than the
// other, so they take turns.
fn Blocks.between(edit self, from: Size, to: Size) -> Search {
  var effort = 8
  loop {
    forward = @search_paths(from, to, later, effort)
    if forward.trail.is_empty() { return forward }
    backward = @search_paths(to, from, earlier, effort)
    if backward.trail.is_empty() { return backward }
    effort *= 2
  }
}

// Searches depth first along one side's links, for at most `effort` steps.
fn Blocks.search_paths(edit self, start: Size, goal: Size, side: Size, effort: Int) -> Search {
  @search += 1
  @marks[start] = Mark { search: @search, leads_to_goal: false }
  @marks[goal] = Mark { search: @search, leads_to_goal: true }

  var search = Search { goal, side, trail: [(start, 0)], members: [goal] }
  for _ in 0..effort {
    (block, done) = search.trail.last() else break
    linked = @links[block][side].get(done) else {
      if @marks[block].leads_to_goal {
        search.members.push(block)
      } else {
        search.strays.push(block)
      }

      _ = search.trail.pop()
      continue
    }

    next = @leader(linked)
    past_goal = search.direction() * (@ranks[next] - @ranks[goal])
    if next == block {
      _ = @links[block][side].swap_remove(done)
    } else if past_goal > 0 {
      search.room = min(search.room, past_goal)
      search.trail[search.trail.size - 1].1 += 1
    } else if @marks[next].search != @search {
      @marks[next] = Mark { search: @search, leads_to_goal: false }
      search.trail.push((next, 0))
    } else {
      if @marks[next].leads_to_goal { @marks[block].leads_to_goal = true }
      search.trail[search.trail.size - 1].1 += 1
    }
  }

  search
}

fn Search.has_path(self) -> Bool { @members.size > 1 }

// Whether ranks rise or fall along the search's links.
fn Search.direction(self) -> i128 {
  if @side == later { 1 } else { -1 }
}
