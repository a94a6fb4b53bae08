// Cases of the nested form, as a user of the package meets them.

import big { Nat }
import dataflow {
  BigStarved, Graph, Inconsistent, IndivisibleCount, InvalidMaxCount, NestedSchedule, Shortage,
  Starved, TooManyMentions, form_text, nested_schedule, nested_schedule_within,
}

// Builds a graph from rows of (from, to, produces, consumes, initial). Nodes are added in the order
// of their first mention.
fn graph_of(rows: [(Str, Str, Int, Int, Int)]) -> Graph {
  var graph = Graph()
  for (from, to, produces, consumes, initial) in rows {
    ends = [from, to].map(
      name => graph.names.find_where(known => known == name) else graph.add_node(name)
    )
    graph.connect(ends[0], ends[1], produces, consumes, initial) catch _ { panic("it's valid") }
  }

  graph
}

fn answer(graph: Graph, limit: Size = 100) -> Text {
  plan = nested_schedule(graph, limit) catch problem { return "{problem}" }
  described(graph, plan)
}

fn described(graph: Graph, plan: NestedSchedule) -> Text {
  "{form_text(graph, plan.form)}; runs {plan.runs}; buffers {plan.buffers}"
}

fn offered_limit(graph: Graph, limit: Size) -> Nat {
  _ = nested_schedule(graph, limit) catch TooManyMentions(refusal) {
    expect refusal.limit == limit
    return refusal.enough
  }

  panic("it wasn't refused")
}

// Returns each edge of the starved loop, with its consumer's runs and the items that it's left
// with.
fn shortages(graph: Graph, limit: Size) -> List<Text> {
  _ = nested_schedule(graph, limit) catch BigStarved(starved) {
    return starved.shortages.map(it => "edge {it.edge}: {it.runs} runs, {it.waiting} waiting")
  }

  panic("nothing starved")
}

fn flat_starvation(graph: Graph, limit: Size) -> Starved {
  _ = dataflow.schedule(graph, limit) catch Starved(starved) { return starved }
  panic("nothing starved")
}

test "each node is named once, though the flat order needs less room" {
  graph = graph_of([("reader", "packer", 3, 2, 0)])
  expect answer(graph, each(100, 2)) == "2(reader) 3(packer); runs [2, 3]; buffers [6]"
  expect dataflow.schedule(graph, 100).buffers == [4]
  expect answer(graph, 1) == "the form may need 2 mentions, but max_mentions allows only 1"
  expect offered_limit(graph, 1) == Nat.from_u64(2)
}

fn video() -> Graph {
  graph_of([
    ("camera", "gain", 2_073_600, 1, 0),
    ("gain", "gamma", 1, 1, 0),
    ("gamma", "encoder", 1, 2_073_600, 0),
    ("encoder", "camera", 1, 1, 1),
  ])
}

test "a video frame with feedback takes four mentions" {
  expect answer(video(), each(4, 100))
    == "camera 2073600(gain gamma) encoder; runs [1, 2073600, 2073600, 1]; "
      + "buffers [2073600, 1, 2073600, 1]"
}

test "the converter from CD to DAT gets its least total of 264" {
  graph = graph_of([
    ("a", "b", 1, 1, 0),
    ("b", "c", 2, 3, 0),
    ("c", "d", 2, 7, 0),
    ("d", "e", 8, 7, 0),
    ("e", "f", 5, 1, 0),
  ])

  runs = "runs [147, 147, 98, 28, 32, 160]"
  best = [
    "7(7(3(a b) 2(c)) 4(d)) 32(e 5(f)); {runs}; buffers [1, 6, 28, 224, 5]",
    "49(3(a b) 2(c)) 4(7(d) 8(e 5(f))); {runs}; buffers [1, 6, 196, 56, 5]",
  ]

  expect best.has(answer(graph))
}

test "a feedback loop with a whole pass of items names each node once" {
  expect answer(graph_of([("a", "b", 3, 2, 0), ("b", "a", 2, 3, 6)]))
    == "2(a) 3(b); runs [2, 3]; buffers [6, 6]"
}

test "with fewer items, only the loop's own nodes are named again" {
  graph = graph_of([("a", "b", 3, 2, 0), ("b", "a", 2, 3, 4), ("b", "c", 1_000_000, 1, 0)])
  expect answer(graph, each(5, 6, 100))
    == "a b a 2(b) 3000000(c); runs [2, 3, 3000000]; buffers [4, 4, 3000000]"

  expect offered_limit(graph, 3) == Nat.from_u64(5)
}

test "one knot feeds another, and a smaller limit costs them room" {
  graph = graph_of([
    ("p", "a", 8, 1, 4),
    ("a", "b", 1, 1, 0),
    ("b", "c", 1, 1, 0),
    ("c", "p", 1, 8, 4),
    ("p", "q", 3, 1, 0),
    ("q", "x", 6, 1, 2),
    ("x", "y", 1, 1, 0),
    ("y", "z", 1, 1, 0),
    ("z", "q", 1, 6, 4),
  ])

  runs = "runs [1, 8, 8, 8, 3, 18, 18, 18]"
  expect answer(graph, 1_000_000)
    == "4(a b c) p 4(a b c) 3(2(x y z) q 4(x y z)); {runs}; buffers [8, 1, 1, 8, 3, 6, 1, 1, 6]"

  expect answer(graph, 20)
    == "4(a) 4(b) 4(c) p 4(a) 4(b) 4(c) 3(2(x) 2(y) 2(z) q 4(x) 4(y) 4(z)); {runs}; "
      + "buffers [8, 4, 4, 8, 3, 6, 4, 4, 6]"

  expect offered_limit(graph, 13) == Nat.from_u64(14)
}

fn frame_loop(initial: Int) -> Graph {
  graph_of([("pixel", "store", 1, 2_073_600, 0), ("store", "pixel", 2_073_600, 1, initial)])
}

test "half a frame of items starves a frame loop, under any limit" {
  expect shortages(frame_loop(1_036_800), each(0, 100, 1 << 56))
    == ["edge 0: 0 runs, 1036800 waiting", "edge 1: 1036800 runs, 0 waiting"]

  expect answer(frame_loop(1_036_800))
    == "the loop pixel -> store -> pixel starves for lack of initial items"

  expect answer(frame_loop(2_073_600))
    == "2073600(pixel) store; runs [2073600, 1]; buffers [2073600, 2073600]"
}

// A store sends a frame through the stages, with half a frame waiting at each end. Any
// `spare` items wait at the start too.
fn split_ring(stages: Int, spare: Int = 0) -> Graph {
  var graph = graph_of([("store", "s1", 48_000, 1, 24_000 + spare)])
  for stage in 2..=stages { graph.connect(stage - 1, graph.add_node("s{stage}"), 1, 1) }
  graph.connect(stages, 0, 1, 48_000, 24_000)
  graph
}

test "a ring with half a frame at each end names each stage twice" {
  (stages, limit) = each((16, 1_000_000), (17, 1_000_000), (40, 10_000_000))
  graph = split_ring(stages)
  plan = nested_schedule(graph, limit)
  expect plan.form.size == 3

  half = "24000({graph.names[1..].join(" ")})"
  expect form_text(graph, plan.form) == "{half} store {half}"
  expect "{plan.buffers}" == "[48000, {"1, ".repeat(stages - 1)}48000]"
}

test "a ring with one item more than its frame gives up no room for a shorter form" {
  graph = split_ring(17, spare: 1)
  plan = nested_schedule(graph, 1_000_000)
  expect form_text(graph, plan.form).words().count() == 52
  expect plan.buffers.sum(buffer => buffer.to_u64() else panic("the frame is small")) == 96_016
}

const billions = 10_000_000_000

test "runs, counts and buffers may be more than an Int can count" {
  rows = [("a", "b", billions, 1, 0), ("b", "c", billions, 1, 0)]
  expect answer(graph_of(rows))
    == "a 10000000000(b 10000000000(c)); runs [1, 10000000000, 100000000000000000000]; "
      + "buffers [10000000000, 10000000000]"

  most = Int.max_value()
  expect answer(graph_of([("a", "b", most, 4, 9)]))
    == "4(a) {most}(b); runs [4, {most}]; buffers [36893488147419103237]"
}

test "a graph that starves still has its runs" {
  graph = graph_of([("a", "b", billions, 1, 0), ("b", "c", billions, 1, 0), ("c", "c", 1, 1, 0)])
  expect "{dataflow.run_counts(graph)}" == "[1, 10000000000, 100000000000000000000]"
  expect "{flat_starvation(graph, 100)}" == "the loop c -> c starves for lack of initial items"
}

test "both calls show the first of a starved loop's twin edges" {
  twin = ("c", "b", 2, 3, 3)
  graph = graph_of([("a", "b", 5, 1, 0), ("b", "c", 3, 2, 0), twin, twin])
  expect flat_starvation(graph, 100) == Starved {
    shortages: [
      Shortage { edge: 1, runs: 1, waiting: 1 },
      Shortage { edge: 2, runs: 1, waiting: 2 },
    ],
    route: "b -> c -> b",
  }

  expect nested_schedule(graph, 100) fails BigStarved { route: "b -> c -> b", .. }
  expect shortages(graph, 100) == ["edge 1: 1 runs, 1 waiting", "edge 2: 1 runs, 2 waiting"]
}

test "rates that disagree come before starvation and length" {
  graph = graph_of([("a", "b", 2, 1, 0), ("b", "a", 1, 1, 0)])
  expect nested_schedule(graph, 0) fails Inconsistent { .. }
}

test "a node that can't feed itself is reported before length" {
  graph = graph_of([("a", "b", 2, 1, 0), ("b", "b", 2, 2, 1)])
  expect shortages(graph, each(0, 100)) == ["edge 1: 0 runs, 1 waiting"]
}

test "a starved loop's runs may be more than an Int can count" {
  graph = graph_of([
    ("a", "b", billions, 1, billions - 1),
    ("b", "c", billions, 1, 0),
    ("c", "d", 1, billions, 0),
    ("d", "a", 1, billions, 0),
  ])

  expect shortages(graph, 0) == [
    "edge 0: 9999999999 runs, 0 waiting",
    "edge 1: 99999999990000000000 runs, 0 waiting",
    "edge 2: 9999999999 runs, 0 waiting",
    "edge 3: 0 runs, 9999999999 waiting",
  ]
}

test "a short loop that starves is reported, though its group is too long to try" {
  (up, down) = ((1 << 44) + 1, 1 << 44)
  graph = graph_of([
    ("a", "b", up, down, 0),
    ("b", "a", down, up, up + down),
    ("b", "c", 1, 1, 0),
    ("c", "d", 1, 1, 0),
    ("d", "c", 1, 1, 0),
    ("d", "a", down, up, 1 << 62),
  ])

  expect shortages(graph, each(0, 1 << 56))
    == ["edge 3: 0 runs, 0 waiting", "edge 4: 0 runs, 0 waiting"]
}

test "an empty graph has an empty form, and a node with no edges runs once" {
  var graph = Graph()
  expect answer(graph, 0) == "; runs []; buffers []"
  for name in ["x", "y"] { graph.add_node(name) }
  expect answer(graph, 2) == "x y; runs [1, 1]; buffers []"
}

test "two nodes may have the same name" {
  var graph = Graph()
  (first, second) = (graph.add_node("fir"), graph.add_node("fir"))
  graph.connect(first, second, 3, 2)
  expect answer(graph, 2) == "2(fir) 3(fir); runs [2, 3]; buffers [6]"
  expect dataflow.schedule(graph, 5).order == [0, 1, 0, 1, 1]
}

// ## With a largest count

fn answer_within(graph: Graph, max_count: Int, limit: Size = 100) -> Text {
  plan = nested_schedule_within(graph, limit, max_count) catch problem { return "{problem}" }
  described(graph, plan)
}

test "a video frame's count is split to fit either counter" {
  rest = "runs [1, 2073600, 2073600, 1]; buffers [2073600, 1, 2073600, 1]"
  expect answer_within(video(), 65_535) == "camera 32(64800(gain gamma)) encoder; {rest}"
  expect answer_within(video(), 255) == "camera 36(240(240(gain gamma))) encoder; {rest}"
}

fn burst(items: Int) -> Graph { graph_of([("a", "b", items, 1, 0)]) }

test "a count that just fits stays, and one more is split" {
  expect answer_within(burst(65_535), 65_535) == "a 65535(b); runs [1, 65535]; buffers [65535]"
  expect answer_within(burst(65_536), 65_535) == "a 2(32768(b)); runs [1, 65536]; buffers [65536]"
}

test "a loop inside another is split too, however long the pass is" {
  graph = graph_of([("a", "b", billions, 1, 0), ("b", "c", billions, 1, 0)])
  expect answer_within(graph, 65_535)
    == "a 5(31250(64000(b 5(31250(64000(c)))))); runs [1, 10000000000, 100000000000000000000]; "
      + "buffers [10000000000, 10000000000]"
}

test "a split beside a knot adds no mentions" {
  graph = graph_of([("a", "b", 3, 2, 0), ("b", "a", 2, 3, 4), ("b", "c", 1_000_000, 1, 0)])
  expect answer_within(graph, 65_535, each(5, 6))
    == "a b a 2(b) 48(62500(c)); runs [2, 3, 3000000]; buffers [4, 4, 3000000]"
}

test "the largest count may be as small as 2" {
  expect answer_within(burst(8), 2) == "a 2(2(2(b))); runs [1, 8]; buffers [8]"
  expect answer_within(Graph(), 2, 0) == "; runs []; buffers []"
}

test "a largest count that's out of range is refused with its number" {
  max_count = each(0, 1, 65_536, -1, Int.min_value(), Int.max_value())
  expect nested_schedule_within(burst(8), 100, max_count) fails InvalidMaxCount { max_count }
  expect answer_within(Graph(), max_count)
    == "max_count is {max_count}, but has to be from 2 to 65535"
}

test "a largest count is refused ahead of rates that disagree" {
  graph = graph_of([("a", "b", 2, 1, 0), ("b", "a", 1, 1, 0)])
  expect nested_schedule_within(graph, 100, 255) fails Inconsistent { .. }
  expect nested_schedule_within(graph, 100, 1) fails InvalidMaxCount { max_count: 1 }
}

test "a starved loop's runs are reported whole" {
  graph = frame_loop(1_036_800)
  _ = nested_schedule_within(graph, 100, 255) catch BigStarved(starved) {
    expect starved.shortages.map(it => (it.edge, "{it.runs}", it.waiting))
      == [(0, "0", 1_036_800), (1, "1036800", 0)]
    return
  }

  panic("nothing starved")
}

test "a count that can't be split is refused, though there are mentions to spare" {
  prime = Nat.from_u64(65_537)
  expect nested_schedule_within(burst(65_537), 100, 65_535) fails IndivisibleCount {
    count: prime,
    factor: prime,
    max_count: 65_535,
  }

  expect answer_within(burst(514), 255)
    == "a loop's count of 514 can't be split: no count from 2 to 255 divides its factor 257"
}

test "length is reported ahead of a count that can't be split" {
  expect nested_schedule_within(burst(3), 1, 2) fails TooManyMentions {
    enough: Nat.from_u64(2),
    limit: 1,
  }
}

// ## Remainders

const delayed_block = [("a", "b", 1, 480, 1), ("b", "a", 480, 1, 479)]

test "a count that can't be split gets a remainder, if its node is named twice anyway" {
  (graph, rest) = (graph_of(delayed_block), "runs [480, 1]; buffers [480, 480]")
  expect answer(graph) == "479(a) b a; {rest}"
  expect answer_within(graph, 255) == "255(a) 224(a) b a; {rest}"
  expect answer_within(graph, 478) == "478(a) a b a; {rest}"
  expect answer_within(graph, 16) == "16(16(a)) 13(16(a)) 15(a) b a; {rest}"
}

test "a remainder has to fit in the limit on mentions" {
  graph = graph_of(delayed_block)
  expect answer_within(graph, 255, limit: 4).starts_with("255(a) 224(a) b a;")
  expect answer_within(graph, 255, limit: 3)
    == "a loop's count of 479 can't be split: no count from 2 to 255 divides its factor 479"
}

test "a video frame with two items of delay fits a counter" {
  graph = graph_of([("a", "b", 1, 2_073_600, 2), ("b", "a", 2_073_600, 1, 2_073_598)])
  expect answer_within(graph, 65_535)
    == "31(65535(a)) 42013(a) b 2(a); runs [2073600, 1]; buffers [2073600, 2073600]"
}

test "a remainder repeats all of its loop" {
  graph = graph_of([("a", "b", 1_000, 999, 0), ("b", "a", 999, 1_000, 100_000)])
  rest = "runs [999, 1000]; buffers [1998, 100000]"
  expect answer(graph, 1_000_000) == "998(a b) a 2(b); {rest}"
  expect answer_within(graph, 255, 1_000_000) == "3(255(a b)) 233(a b) a 2(b); {rest}"
}

test "a node that's named once gets no remainder, and its count is the one that's shown" {
  graph = graph_of(delayed_block[..] + [("b", "c", 257, 1, 0)])
  expect answer(graph).starts_with("479(a) b a 257(c);")
  expect answer_within(graph, 255, each(4, 1_000_000))
    == "a loop's count of 257 can't be split: no count from 2 to 255 divides its factor 257"
}

test "a whole knot gets a remainder, if the limit has room for it" {
  graph = graph_of([("a", "b", 3, 2, 0), ("b", "a", 2, 3, 4), ("s", "a", 10, 1, 0)])
  rest = "runs [10, 15, 1]; buffers [4, 4, 10]"
  expect answer(graph) == "s 5(a b a 2(b)); {rest}"
  expect answer_within(graph, 4, limit: 9) == "s 4(a b a 2(b)) a b a 2(b); {rest}"
  expect nested_schedule_within(graph, 8, 4) fails IndivisibleCount { count: Nat.from_u64(5), .. }
}

test "a count that gets a remainder in one loop is still refused in a loop that can't have one" {
  graph = graph_of(delayed_block[..] + [("b", "c", 479, 1, 0)])
  expect answer(graph).starts_with("479(a) b a 479(c);")
  expect answer_within(graph, 255)
    == "a loop's count of 479 can't be split: no count from 2 to 255 divides its factor 479"
}
