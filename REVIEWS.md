# Reviews

## 2027-01-08, of 8946f54
One bug, in speed. I saw no wrong answer and no panic. An edge is written `from -> to (produces, consumes, initial)`.

### What I tried
All of it went through a built caller, and the answers were judged by a model written for this review.
- 60,000 random graphs of up to 12 nodes, through the three calls that schedule. They had feedback, parallel edges, nodes that feed themselves, several parts and rates over 2^52, with limits at and below rule 14's.
- 600 chains with counts of up to some 250 bits, split for largest counts from 2 to 65,535. Also largest counts that are out of range, the empty graph, and rates of Int's maximum.
- 2,600 lone loops with a node that can't run, under a limit of 0 (rule 15).
- 20,000 graphs of 3 to 7 nodes without feedback, against the best form that names each node once. Rule 13 held in the 5,165 that it covers. Of them all, 98% got the least total, and the worst got just over twice that.
- The times of chains, trees, stars and filter banks of 5,000 to 100,000 nodes, with and without initial items, and a form that's 60,000 loops deep.

### Bug: a filter bank with initial items takes over a minute
**Input.** Add `source`, `sum`, and then channels `c0` to `c99999`. Connect each channel in turn:
- `c0` has `source -> c0 (1, 2, 0)` and `c0 -> sum (2, 1, 0)`.
- Every other has `source -> c (1, 1, 0)` and `c -> sum (1, 1, d)`, where `d` is 2 for an odd channel and 0 for an even one.

Call `nested_schedule(graph, 1_000_000)`.

**Right answer.** A form in about a second. README.md says that a filter bank of 5,000 nodes takes some tens of milliseconds, and one of 100,000 under a second. This is none of its three slower shapes: the channels don't cross, no node runs more than twice, and there's no feedback. A delay on some channels is an ordinary thing to have.

**What it did.** It took 77 seconds, and the time grows with the square of the channels. `nested_schedule_within` took as long at the two smaller sizes, where I tried it. `schedule` takes under a second at all three.

| Channels | With every `d` 0 | As above |
|-|-|-|
| 5,000 | 10 ms | 0.2 s |
| 20,000 | 38 ms | 3 s |
| 100,000 | 0.3 s | 77 s |

A bank of 100,000 with random rates of 1, 2, 4 or 8, and 0 to 15 items on each channel's output, was stopped after 100 seconds.

### For the owner to decide
The rules allow each of these, or README.md or NOTES.md names the gap, but each could hurt a user.

1. **`IndivisibleCount` refuses feedback loops whose rates all split well.** The reason given in NOTES.md, that a remainder would name a node twice against rule 11, doesn't apply to them, since their nodes are already named twice. Should they get a form?
   - `a -> b (1, 2073600, 2)` and `b -> a (2073600, 1, 2073598)`, with a limit of 100 and a largest count of 65,535, are refused for the factor 1,036,799. That's the ticket's video frame, with two items moved.
   - `a -> b (1, 480, 1)` and `b -> a (480, 1, 479)` give `479(a) b a`, and so are refused with 255.
   - Raising `max_mentions` can turn a form into this refusal. `a -> b (1000, 999, 0)` and `b -> a (999, 1000, 100000)`, with 255, get a form under a limit of 100 or 1,998. Under 1,999 or a million, they're refused for the count 998.
2. **Some graphs of 5,000 nodes miss the ticket's "seconds at most".** Their runs have thousands of digits, and the earlier ticket only asked that of "ordinary counts", so I don't call it a bug. But for nested loops, README.md only warns of chains. A random tree with random 16-bit rates takes 90 s with a largest count of 65,535. A filter bank whose channel k takes every kth item takes 23 s with none. A chain of 256:1 takes 76 s with 255.
3. **One more stage can make a form 1,700 times as long.** Take a ring of `store -> first (48000, 1, 24000)`, stages joined by `(1, 1, 0)`, and `last -> store (1, 48000, 24000)`. Under a limit of a million, 16 stages get 481 mentions, and 17 get 816,001, with nearly the same buffers. Under a limit of 100, those 17 get 35 mentions, with five times the buffers.
4. **A short form can be refused, and then be slow to get.**
   - `store -> a (2073600, 1, 1036800)`, `a -> b (1, 1, 0)`, `b -> a (1, 1, 1)` and `b -> store (1, 2073600, 1036800)` are refused under a limit of 100, with an offer of 4,147,201. A huge limit gets five mentions: `1036800(a b) store 1036800(a b)`.
   - Parts that aren't connected can cause it. `a -> b (10^9, 1, 5 × 10^8)`, `b -> a (1, 10^9, 5 × 10^8)`, `c -> d (147, 160, 0)` and `d -> c (160, 147, 306)` get 15 mentions at once. Add 1,000 nodes that only feed themselves, by `(1, 1, 1)`, and a limit of 10,000 is refused, with an offer of over 10^9. A huge limit then takes 23 s.
5. **Late starvation can still look like length.** `a -> b (1000001, 1000000, 0)` and `b -> a (1000000, 1000001, 1999999)` are one item short. Under a limit of 100 they're only told that 2,000,001 mentions are enough. With a `max_runs` of a million, `schedule` says `TooLong` of the ticket's case 8.

## 2027-01-08, a second review, of 975bf04
Two more bugs, both in speed. I saw no wrong answer and no panic. The filter bank's bug above is still there.

### What I tried
I used a built caller that added the package by `stet add`, and looked mostly at larger graphs, feedback and the flat order.
- 8,000 graphs of 8 to 149 nodes, each built from a known form and then shuffled. All got a form that names each node once, and the 4,000 that rule 13 covers got its buffers.
- 4,000 graphs of 13 to 119 nodes, each built from a known order, with just enough initial items or one too few on some edges. The flat and nested calls agreed on which starve. I replayed their passes, and checked the order of parts, which nodes are named twice, the starved routes and 2,685 offered limits.
- 12,000 small graphs with up to 2,000 runs of a node, each built in four orders. That never changed the kind of answer, and moved a total of buffers by half at most.
- The times of both calls on 19 shapes of 20,000 nodes, with different rates, initial items and orders of building.
- README.md's examples, its figures for a flat order's memory and for 60-bit rates, and a split form that's about 124,000 loops deep. All held.

### Bug: a chain with back-pressure takes minutes
**Input.** Add nodes `n0` to `n99999`. Connect each node `a` in turn to the next, `b`, by `a -> b (1, 1, 0)` and `b -> a (1, 1, 2)`. That's the usual way to say that each queue has room for two items. Call `nested_schedule(graph, 1_000_000)`.

**Right answer.** A form in about a second, as README.md says of a chain that long. Every node runs once and is named once. This is none of its three slower shapes: there's just one path from any node to another, the rates don't compound, and there's no knot.

**What it did.** It took 283 seconds, and the time grows with the square of the nodes. At the two smaller sizes, room for one item took as long, and so did `nested_schedule_within`.

| Nodes | Without the edges back | As above | `schedule`, as above |
|-|-|-|-|
| 5,000 | 7 ms | 0.5 s | 1 ms |
| 20,000 | 38 ms | 8 s | 6 ms |
| 100,000 | 0.2 s | 283 s | 72 ms |

### Bug: a hub with feedback from many workers takes minutes
**Input.** Add `hub`, and then 50,000 workers. Connect each worker `w` in turn by `hub -> w (3, 4, 0)` and `w -> hub (4, 3, 6)`. Call `nested_schedule(graph, 1_000_000)`.

**Right answer.** A form in under a second. The hub runs four times and each worker three, so this is a knot of 150,004 runs, and README.md says that a knot takes up to a microsecond a run.

**What it did.** It took 147 seconds. Under a limit of 100, it took 164 seconds just to refuse. The time jumps 230-fold between 16,000 and 17,000 workers, and then grows with their square. `nested_schedule_within` took as long at 17,000.

| Workers | `nested_schedule` | `schedule` |
|-|-|-|
| 16,000 | 85 ms | 7 ms |
| 17,000 | 20 s | 11 ms |
| 50,000 | 147 s | 34 ms |

With other rates it starts sooner. For 5,000 workers with `(147, 160, 0)` and `(160, 147, 306)`, a limit of 100 takes 1.8 s to be refused.

### For the owner to decide
1. **Nodes that only read from a knot slow it down.** The ring of 17 stages in item 3 above takes 0.4 s. With 1,000 more nodes that `last` feeds by `(1, 1, 0)`, it takes 5 s, and with 5,000 it takes 28 s, though each is named once. README.md only warns of a busy node for a flat order.
2. **A flat order's time depends on how the graph is numbered.** README.md says under half a second for a chain, ring or join of a million nodes. With some initial items, those took 0.6 s when built from last to first, and 2 to 3.4 s when their nodes and edges were added in a random order.
