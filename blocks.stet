// Merges blocks of nodes that can share a loop, while keeping an order that they can all run in.

import big { Nat }
import ./naturals { nat }

// A block goes by the number of any block that was merged into it. The links never form a cycle.
pub type Blocks {
  // For each block, one that it was merged into, or else itself.
  parents: List<Size>,
  // For each block, the greatest common divisor of its nodes' runs, which is its loop's count.
  counts: List<Nat>,
  // For each block, the ones that have to run after it, and before it.
  links: List<[List<Size>; 2]>,
  // No link leads to a lower rank, so a path never leaves the ranks between its two ends.
  ranks: List<i128>,
  // For some pairs with a path between them, the count that they could share when it was last
  // worked out. Blocks and paths only grow, so they can only ever share a factor of it.
  known: Map<(Size, Size), Nat>,
  // Searches are numbered, so that each can leave its marks behind.
  search: Size,
  marks: List<Mark>,
}

// The last search that came to a block, and whether it led on to that search's goal.
type Mark { search: Size, leads_to_goal: Bool }

// All the paths from one block to another.
type Paths {
  // The blocks on them, perhaps more than once. If they're merged, they can take the first's rank.
  members: List<Size>,
  // The largest count that they can share.
  count: Nat,
  // New ranks for the blocks that are in the way of that merge, or of a link back if there's no
  // path.
  moves: List<(Size, i128)>,
}

// What a search along one side's links has found.
type Search {
  goal: Size,
  side: Size,
  // Each block that's being searched, and how many of its links are done. It's empty at the end.
  trail: List<(Size, Size)>,
  // The block that it stops at, and those that lead to the goal.
  members: List<Size>,
  // The other blocks that it came to, each after all that it leads to.
  strays: List<Size> = [],
  // How far past the goal's rank those can be moved, without passing a block that they lead to.
  room: i128 = rank_spacing,
}

const later = 0
const earlier = 1

// This leaves room to move blocks between others. If that runs out they tie, which only costs time.
const rank_spacing = i128(1) << 62

pub fn Blocks.new(take counts: List<Nat>) -> Blocks {
  Blocks {
    parents: List<Size>.filled_by(counts.size, block => block),
    links: List.filled(counts.size, [List<Size>(), List<Size>()]),
    ranks: List.filled_by(counts.size, block => rank_spacing * block),
    known: Map(),
    search: 0,
    marks: List.filled(counts.size, Mark { search: 0, leads_to_goal: false }),
    counts,
  }
}

// Makes one block run before another, which mustn't already have to run before it.
pub fn Blocks.link(edit self, first: Size, second: Size) { _ = @try_link(first, second) }

// Makes one block run before another, and returns true, unless it already has to run after it.
pub fn Blocks.try_link(edit self, first: Size, second: Size) -> Bool {
  (from, to) = (@leader(first), @leader(second))
  if from == to { return false }

  if @ranks[from] >= @ranks[to] {
    paths = @unless_blocked(to, from, nat(1)) else return false
    for (block, rank) in paths.moves { @ranks[block] = rank }
  }

  @links[from][later].push(to)
  @links[to][earlier].push(from)
  true
}

// Merges a block with one that has to run after it, and with all that has to run between them, if
// they can all share a loop.
pub fn Blocks.try_merge(edit self, first: Size, second: Size) {
  (from, to) = (@leader(first), @leader(second))
  if from == to { return }

  count = @counts[from].gcd(@counts[to])
  if count.to_u64() != 1 and @unless_blocked(from, to, count) is some(paths) { @merge(paths) }
}

// Returns each block's place in an order that keeps to the links. Merged blocks share a place.
pub fn Blocks.places(edit self) -> List<Size> {
  leaders = List.filled_by(@parents.size, block => @leader(block))
  var waits = List.filled(leaders.size, 0), order = List<Size>()
  for block, leader in leaders {
    waits[block] = @links[block][earlier].count(other => leaders[other] != block)
    if block == leader and waits[block] == 0 { order.push(block) }
  }

  var places = List<Size>.filled(leaders.size, 0), place = 0
  while order.get(place) is some(block) {
    places[block] = place
    place += 1
    for other in @links[block][later] {
      next = leaders[other]
      if next == block { continue }
      waits[next] -= 1
      if waits[next] == 0 { order.push(next) }
    }
  }

  leaders.map(leader => places[leader])
}

fn Blocks.leader(edit self, block: Size) -> Size {
  var at = block
  while @parents[at] != at {
    @parents[at] = @parents[@parents[at]]
    at = @parents[at]
  }

  at
}

// The member with the most links takes in the others, so that few links are moved.
fn Blocks.merge(edit self, paths: Paths) {
  leader = paths.members.max_by(member => @link_count(member)) else panic("a merge has members")
  for member in paths.members {
    if member == leader { continue }
    @parents[member] = leader
    for side in [later, earlier] {
      moved = replace(edit @links[member][side], [])
      @links[leader][side].append(moved)
    }
  }

  @counts[leader] = paths.count
  @ranks[leader] = @ranks[paths.members[0]]
  for (block, rank) in paths.moves { @ranks[block] = rank }
}

// ## Searching for paths

// Finds all the paths from one block to another. It returns none if they're *blocked*, which means
// that there are some, and their blocks can't all share a factor of `count`.
//
// In a filter bank, the paths between the two ends of one channel take in all the others. So what's
// learned of the hubs that a search stalled at is kept, for the next one that stalls there.
fn Blocks.unless_blocked(edit self, from: Size, to: Size, count: Nat) -> Paths? {
  if @known.get((from, to)) is some(shared) and are_coprime(count, shared) { return none }

  var stalls = List<(Size, Size)>()
  if @between(from, to, count, edit stalls) is some(paths) {
    if not paths.exist() or not are_coprime(count, paths.count) { return paths }
    @known[(from, to)] = paths.count
  }

  for (fork, join) in stalls.filter(hubs => hubs != (from, to)) {
    if @between(fork, join, count, edit stalls) is some(inner) and inner.exist() {
      @known[(fork, join)] = inner.count
    }
  }

  none
}

// Returns the paths, or none as soon as they're known to be blocked. One end often has far less to
// search than the other, so they take turns. Whenever they stall at two hubs, those are added to
// `stalls`.
fn Blocks.between(
  edit self,
  from: Size,
  to: Size,
  count: Nat,
  edit stalls: List<(Size, Size)>,
) -> Paths? {
  var effort = 8
  loop {
    forward = @search_paths(from, to, later, effort)
    if forward.trail.is_empty() { return @paths_of([forward]) }
    backward = @search_paths(to, from, earlier, effort)
    if backward.trail.is_empty() { return @paths_of([backward]) }

    if @way_to_hub(forward, effort) is some(head) and @way_to_hub(backward, effort) is some(tail) {
      (fork, join) = (head[head.size - 1], tail[tail.size - 1])
      if @known_count(fork, join) is some(middle) {
        shared = middle.gcd(@shared_count(head + tail))
        if are_coprime(count, shared) {
          @known[(from, to)] = shared
          return none
        }
      }

      if fork != join {
        _ = stalls.push_unique((fork, join))
      } else if fork != from and fork != to {
        // Each end can find its own half of the paths through this hub, without reading its links.
        halves = [
          @search_paths(from, to, later, effort, hub: fork),
          @search_paths(to, from, earlier, effort, hub: fork),
        ]

        if halves.all(half => half.trail.is_empty()) { return @paths_of(halves) }
      }
    }

    effort *= 2
  }
}

// Gathers what finished searches found. Their strays are to be spread out just past their goals.
fn Blocks.paths_of(self, searches: [Search]) -> Paths {
  var moves = List<(Size, i128)>()
  for search in searches {
    for at, block in search.strays {
      offset = search.room / (search.strays.size + 1) * (search.strays.size - at)
      moves.push((block, @ranks[search.goal] + search.direction() * offset))
    }
  }

  members = searches.flat_map(search => search.members)
  Paths { count: @shared_count(members), members, moves }
}

fn Paths.exist(self) -> Bool { @members.size > 1 }

// Returns the search's trail as far as the first block with more links than it had the effort for.
fn Blocks.way_to_hub(self, search: Search, effort: Int) -> List<Size>? {
  hub = try search.trail.find_where(((block, _)) => @link_count(block) > effort)
  search.trail[..hub + 1].map(((block, _)) => block)
}

fn Blocks.known_count(self, from: Size, to: Size) -> Nat? {
  if from == to { @counts[from] } else { @known.get((from, to)) }
}

fn Blocks.shared_count(self, blocks: [Size]) -> Nat {
  var count = Nat.zero()
  for block in blocks {
    count = count.gcd(@counts[block])
    if count.to_u64() == 1 { break }
  }

  count
}

fn are_coprime(a: Nat, b: Nat) -> Bool { a.gcd(b).to_u64() == 1 }

fn Blocks.link_count(self, block: Size) -> Int { @links[block].sum(side => side.size) }

// Searches depth first along one side's links, for at most `effort` steps. It doesn't go past
// `hub`, which has to lead to the goal.
fn Blocks.search_paths(
  edit self,
  start: Size,
  goal: Size,
  side: Size,
  effort: Int,
  hub: Size? = none,
) -> Search {
  stop = hub else goal
  @search += 1
  @marks[start] = Mark { search: @search, leads_to_goal: false }
  for block in [goal, stop] {
    @marks[block] = Mark { search: @search, leads_to_goal: true }
  }

  var search = Search { goal, side, trail: [(start, 0)], members: [stop] }
  for _ in 0..effort {
    (block, done) = search.trail.last() else break
    linked = @links[block][side].get(done) else {
      if @marks[block].leads_to_goal {
        search.members.push(block)
      } else {
        search.strays.push(block)
      }

      _ = search.trail.pop()
      continue
    }

    next = @leader(linked)
    past_goal = search.direction() * (@ranks[next] - @ranks[goal])
    if next == block {
      _ = @links[block][side].swap_remove(done)
    } else if past_goal > 0 {
      search.room = min(search.room, past_goal)
      search.trail[search.trail.size - 1].1 += 1
    } else if @marks[next].search != @search {
      @marks[next] = Mark { search: @search, leads_to_goal: false }
      search.trail.push((next, 0))
    } else {
      if @marks[next].leads_to_goal { @marks[block].leads_to_goal = true }
      search.trail[search.trail.size - 1].1 += 1
    }
  }

  search
}

// Whether ranks rise or fall along the search's links.
fn Search.direction(self) -> i128 {
  if @side == later { 1 } else { -1 }
}
