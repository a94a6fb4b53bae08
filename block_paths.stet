// Finds the paths from one block to another. A plain search could read the whole graph for each
// edge, so three things keep it short, and each has its section below:
// - What's learned of a pair of blocks is remembered, and often answers a later query.
// - The two ends take turns, since one often has far less to search than the other.
// - If both ends stall at *hubs*, which have too many links to read, there may be a way past them.

part of blocks

type Query { from: Size, to: Size, aim: Aim }

// What the asker wants to do: link `to` back to `from`, or merge the blocks on the paths into a
// loop whose count is a factor of this one.
type Aim = link_back | merge(Nat)

// Whether the aim is ruled out by some paths, whose blocks can only share a factor of `shared`.
fn Aim.is_blocked_by(self, shared: Nat) -> Bool {
  match self {
    :link_back => true  // With any path at all, the link would close a cycle.
    :merge(count) => count.gcd(shared).to_u64() == 1
  }
}

type Finding =
  // There's no path, and these moves make way for a link back.
  | no_path(List<Move>)
  // There are paths, and they allow the aim.
  | paths(Paths)
  // There are paths that rule the aim out. Their blocks can only share a factor of this count.
  | blocked(Nat)

// All the paths from one block to another, of which there's at least one.
type Paths {
  // The blocks on them, perhaps more than once. If they're merged, they can take the first's rank.
  members: List<Size>,
  // The largest count that they can share.
  count: Nat,
  // New ranks for the blocks that are in the way of that merge.
  moves: List<Move>,
}

type Move { block: Size, rank: i128 }

// ## Remembering

// Answers a query from what's known, or else by a search. Only a blocked one is worth learning
// from, since after any other the two blocks are merged or linked.
fn Blocks.between(edit self, query: Query) -> Finding {
  if @known.get((query.from, query.to)) is some(shared) and query.aim.is_blocked_by(shared) {
    return :blocked(shared)
  }

  var stalled_at = List<Hubs>()
  finding = @search_in_turns(query, edit stalled_at)
  if finding is :blocked(_) {
    @remember(query, finding)
    for hubs in stalled_at { @learn_about(hubs, query) }
  }

  finding
}

// In a filter bank, the paths between the two ends of one channel take in all the others. So this
// searches between the hubs that a query stalled at, for the sake of the next that stalls there.
fn Blocks.learn_about(edit self, hubs: Hubs, asked: Query) {
  if hubs.fork == hubs.join or (hubs.fork, hubs.join) == (asked.from, asked.to) { return }

  query = Query { from: hubs.fork, to: hubs.join, aim: asked.aim }
  var ignored = List<Hubs>()
  finding = @search_in_turns(query, edit ignored)
  @remember(query, finding)
}

fn Blocks.remember(edit self, query: Query, finding: Finding) {
  @known[(query.from, query.to)] = match finding {
    :no_path(_) => return
    :paths(paths) => paths.count
    :blocked(shared) => shared
  }
}

// ## Taking turns

// How many steps each end gets in its first turn.
const first_effort = 8

// Searches from each end in turn, with twice the effort each time. It lists the hubs that held it
// up.
fn Blocks.search_in_turns(edit self, query: Query, edit stalled_at: List<Hubs>) -> Finding {
  var effort = first_effort
  loop {
    forward = @search_along(query.from, query.to, later, effort)
    if forward.is_finished() { return @finding_of([forward], query.aim) }
    backward = @search_along(query.to, query.from, earlier, effort)
    if backward.is_finished() { return @finding_of([backward], query.aim) }

    if @stall_of(forward, backward, effort) is some(stall) {
      if @past_hubs(query, stall, effort) is some(finding) { return finding }
      _ = stalled_at.push_unique(stall.hubs)
    }

    effort *= 2
  }
}

// Gathers what finished searches found.
fn Blocks.finding_of(self, searches: [Search], aim: Aim) -> Finding {
  if not searches.any(search => search.has_path()) { return :no_path(@moves_after(searches)) }

  members = searches.flat_map(search => search.members)
  count = @shared_count(members)
  if aim.is_blocked_by(count) { return :blocked(count) }
  :paths(Paths { members, count, moves: @moves_after(searches) })
}

// Spreads out each search's strays, just past its goal.
fn Blocks.moves_after(self, searches: [Search]) -> List<Move> {
  var moves = List<Move>()
  for search in searches {
    for at, block in search.strays {
      offset = search.room / (search.strays.size + 1) * (search.strays.size - at)
      moves.push(Move { block, rank: @ranks[search.goal] + search.direction() * offset })
    }
  }

  moves
}

// ## Getting past hubs

// The first hub that the forward search came to, and the first for the backward one. They may be
// the same block.
type Hubs { fork: Size, join: Size }

// Where the two ends are held up, and the blocks on their ways there, with the hubs themselves.
type Stall { hubs: Hubs, ways: List<Size> }

fn Blocks.stall_of(self, forward: Search, backward: Search, effort: Int) -> Stall? {
  head = try @way_to_hub(forward, effort)
  tail = try @way_to_hub(backward, effort)
  Stall { hubs: Hubs { fork: head[head.size - 1], join: tail[tail.size - 1] }, ways: head + tail }
}

// Returns the search's trail as far as the first block with more links than it had the effort for.
fn Blocks.way_to_hub(self, search: Search, effort: Int) -> List<Size>? {
  hub = try search.trail.find_where(((block, _)) => @link_count(block) > effort)
  search.trail[..hub + 1].map(((block, _)) => block)
}

// Answers the query without reading the hubs' links, if it can.
fn Blocks.past_hubs(edit self, query: Query, stall: Stall, effort: Int) -> Finding? {
  if @count_through(stall) is some(shared) and query.aim.is_blocked_by(shared) {
    return :blocked(shared)
  }

  if stall.hubs.fork == stall.hubs.join {
    @search_in_halves(query, stall.hubs.fork, effort)
  } else {
    none
  }
}

// Returns the most that the paths through the hubs could share, if there are known to be any.
fn Blocks.count_through(self, stall: Stall) -> Nat? {
  Hubs { fork, join } = stall.hubs
  middle = if fork == join { @counts[fork] } else { try @known.get((fork, join)) }
  middle.gcd(@shared_count(stall.ways))
}

// Has each end find its own half of the paths, as far as a hub that lies between them.
fn Blocks.search_in_halves(edit self, query: Query, hub: Size, effort: Int) -> Finding? {
  if hub == query.from or hub == query.to { return none }

  halves = [
    @search_along(query.from, query.to, later, effort, hub),
    @search_along(query.to, query.from, earlier, effort, hub),
  ]

  if halves.all(half => half.is_finished()) { @finding_of(halves, query.aim) } else { none }
}

// ## Searching from one end

// The last search that came to a block, and whether it led on to that search's goal.
type Mark { serial: Size, leads_to_goal: Bool }

// What a search along one side's links has found.
type Search {
  goal: Size,
  side: Size,
  // Each block that's being searched, and how many of its links are done.
  trail: List<(Size, Size)>,
  // The block that it stops at, and those that lead to the goal.
  members: List<Size>,
  // The other blocks that it came to, each after all that it leads to.
  strays: List<Size> = [],
  // How far past the goal's rank those can be moved, without passing a block that they lead to.
  room: i128 = rank_spacing,
}

fn Search.is_finished(self) -> Bool { @trail.is_empty() }
fn Search.has_path(self) -> Bool { @members.size > 1 }

// Searches depth first along one side's links, for at most `effort` steps. It doesn't go past
// `hub`, which has to lead to the goal.
fn Blocks.search_along(
  edit self,
  start: Size,
  goal: Size,
  side: Size,
  effort: Int,
  hub: Size? = none,
) -> Search {
  stop = hub else goal
  @serial += 1
  @marks[start] = Mark { serial: @serial, leads_to_goal: false }
  for block in [goal, stop] {
    @marks[block] = Mark { serial: @serial, leads_to_goal: true }
  }

  var search = Search { goal, side, trail: [(start, 0)], members: [stop] }
  for _ in 0..effort {
    (block, done) = search.trail.last() else break
    linked = @links[block][side].get(done) else {
      if @marks[block].leads_to_goal {
        search.members.push(block)
      } else {
        search.strays.push(block)
      }

      _ = search.trail.pop()
      continue
    }

    next = @leader(linked)
    past_goal = search.direction() * (@ranks[next] - @ranks[goal])
    if next == block {
      _ = @links[block][side].swap_remove(done)
    } else if past_goal > 0 {
      search.room = min(search.room, past_goal)
      search.trail[search.trail.size - 1].1 += 1
    } else if @marks[next].serial != @serial {
      @marks[next] = Mark { serial: @serial, leads_to_goal: false }
      search.trail.push((next, 0))
    } else {
      if @marks[next].leads_to_goal { @marks[block].leads_to_goal = true }
      search.trail[search.trail.size - 1].1 += 1
    }
  }

  search
}

// Whether ranks rise or fall along the search's links.
fn Search.direction(self) -> i128 {
  if @side == later { 1 } else { -1 }
}
