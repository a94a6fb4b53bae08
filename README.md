# dataflow

This package plans a signal or batch pipeline whose stages work at fixed rates, as when one produces three items in each run and the next consumes two. You describe the stages as the nodes of a graph, and the queues between them as its edges. You get a *pass*, which is a schedule that can be repeated forever, with the number of times that each node runs and the buffer that each queue needs. If there's no schedule, you're shown a loop whose rates disagree, or one that starves for lack of initial items.

## Which call to choose
**A large graph usually needs nested loops, so start with `nested_schedule`.** A few edges can call for trillions of runs. A flat order lists every one, while nested loops name each node just once if they can.

| Call | When to choose it |
|-|-|
| `nested_schedule(graph, max_mentions)` | You want a short schedule, or are generating code. |
| `nested_schedule_within(graph, max_mentions, max_count)` | You want nested loops, and your loop counter stops at `max_count`. |
| `schedule(graph, max_runs)` | The pass is short enough to list, and small buffers matter most. |
| `run_counts(graph)` | You only need to know how often each node runs. It doesn't look for starvation. |

## An example
Add the package to your project with `stet add PATH/TO/THIS/FOLDER local/dataflow`. Save this program as src/main.stet, and run it with `stet run src/main.stet`.

```stet
import local/dataflow

fn main() {
  var graph = dataflow.Graph()
  camera = graph.add_node("camera")
  gain = graph.add_node("gain")
  gamma = graph.add_node("gamma")
  encoder = graph.add_node("encoder")
  graph.connect(camera, gain, produces: 2_073_600, consumes: 1)
  graph.connect(gain, gamma, produces: 1, consumes: 1)
  graph.connect(gamma, encoder, produces: 1, consumes: 2_073_600)
  graph.connect(encoder, camera, produces: 1, consumes: 1, initial: 1)

  plan = dataflow.nested_schedule(graph, max_mentions: 100)
  Console.print(dataflow.form_text(graph, plan.form))  // camera 2073600(gain gamma) encoder
  Console.print("{plan.runs}")                         // [1, 2073600, 2073600, 1]
  Console.print("{plan.buffers}")                      // [2073600, 1, 2073600, 1]

  small = dataflow.nested_schedule_within(graph, max_mentions: 100, max_count: 255)
  Console.print(dataflow.form_text(graph, small.form))  // camera 36(240(240(gain gamma))) encoder
}
```

`add_node` and `connect` return numbers that count from 0, and those are the indexes of `runs` and `buffers`. An edge starts empty unless you give it `initial` items. Nodes run one at a time, and a run takes all its input before it adds its output.

The `form` is a list of terms. Each is either `:run(node)` or `:repeat(inner)`, a loop that repeats `inner.terms` for `inner.count` rounds. Each time that it names a node is a *mention*, so this pass of 4,147,202 runs takes four. Its runs, counts and buffers are big integers (`big.Nat`), as are those of `run_counts`, so nothing is refused for its size.

`schedule` returns ordinary integers, and an `order` of nodes in the place of the form. If one node produces 3 items and the next consumes 2, the order is `[0, 1, 0, 1, 1]`. That needs a buffer of 4, where `2(a) 3(b)` needs 6.

demo/main.stet uses both kinds of schedule, handles the failures, and generates code from a form. To start from it, change its import to `local/dataflow`.

## When a call fails
Each failure prints as a sentence.

| Failure | Calls | What it means |
|-|-|-|
| `InvalidEdge` | `connect` | A node is missing, a rate is below 1, or `initial` is negative. |
| `Inconsistent` | All four | The rates disagree, so some queue would grow or run dry. It holds a loop's `steps` and `route`, and the fraction that its rates multiply to. The loop may follow edges backward, as when two paths meet again. |
| `Starved` | `schedule` | A feedback loop has too few initial items. It holds the `route`, and `shortages` that say where each edge gets stuck. |
| `BigStarved` | Both nested calls | This is `Starved`, with each shortage's `runs` as a big integer. |
| `TooLong` | `schedule` | The runs that are `needed` are over the `limit`, which is `max_runs` or 2^48, whichever is less. |
| `BufferTooLarge` | `schedule` | In every schedule, some queue holds more than an Int can count. It names an `edge` that overflows. |
| `TooManyMentions` | Both nested calls | No form was found within your `limit`, though one may exist. It offers a limit that's `enough`, which may not be the least, and may be more than a Size can hold. |
| `InvalidMaxCount` | `nested_schedule_within` | Your `max_count` isn't from 2 to 65,535. This comes ahead of every other failure. |
| `IndivisibleCount` | `nested_schedule_within` | A `count` in `nested_schedule`'s form has a `factor` that nothing from 2 to `max_count` divides, and can't be given a remainder. No other form is tried. This comes after every other failure. |

`graph.start(step)`, `graph.end(step)` and `graph.route(steps)` give the nodes that a failure's steps pass through. They and `form_text` panic on an edge or a node that isn't in the graph.

## How it's checked
The claims are in dataflow.stet, and rules.stet defines their terms. What's said here of a form is true of it unrolled. An edge is *on a loop* if it's part of any feedback, or lies on paths that split and meet again.

### What's proved
These hold for every graph and every limit. For the two nested calls, they cover each call that ends without a panic.

**Of `schedule` and `nested_schedule`** (the first two points hold for `run_counts` as well):
- Every node runs at least once, the runs balance every edge, and no other balancing numbers give any node fewer.
- The failure is `Inconsistent` exactly when no numbers of runs balance the graph. Its loop's edges alone can't be balanced, and its fraction is exact, is in lowest terms and isn't 1.
- Each buffer is exactly the most that its queue holds, and no order or form is longer than your limit.
- Starvation is only reported if the rates agree and the graph has no schedule. Taken alone, the reported loop lets each node make just the stated `runs`, and no more in any order. Each edge is then left with its `waiting` count, which is too few for a run.
- If the rates agree and a short loop (see Limits) starves, starvation is reported, however long the pass is.

**Of `schedule`:**
- It always ends, without a panic, and so does `run_counts`. If any schedule fits in the limit and has queues that an Int can count, you get one.
- The order fires each node as often as `runs` says, never without enough input, and returns every edge to its starting count. Parts that aren't connected run one after another.
- An edge that's on no loop gets the least buffer that any schedule allows.
- `TooLong` gives the pass's true length and the limit, and is only reported if the length is over it.
- `BufferTooLarge` is only reported if every schedule overflows some edge. A working schedule overflows the edge that it names, and if that edge is on no loop, every schedule does.

**Of `nested_schedule`:**
- Each loop has a count of at least 2, isn't empty, and doesn't hold only another loop.
- `TooManyMentions` gives your limit, and offers a larger one.

**Of `nested_schedule_within`,** compared with `nested_schedule` on the same graph and limit:
- Every count is from 2 to `max_count`, no loop is empty, and the form fits in `max_mentions`.
- The runs, their order and the buffers are the same. A node that was named once still is, and if every count splits evenly, all the mentions are the same.
- The failure is `InvalidMaxCount`, with your number, exactly when that's out of range. Otherwise, if `nested_schedule` fails, you get the same failure.
- The only other failure is `IndivisibleCount`, whose count is in the form and really has such a factor. If `max_mentions` covers all the runs of a pass, it's only reported if a loop with that count has a node that's named once.
- Each part that's chosen for an even split is the largest that fits and divides what's left, and a count that fits stays whole (counter.stet).

The proofs rely on the claims of `big` and of Stet's standard library, some of which Stet only assumes. They don't cover running out of memory, or out of stack in `big`, which recurses on halves of very long numbers. They don't say how long a call takes, though they limit the runs that are tried before `TooLong` to 101 million plus one for each edge (trial.stet).

### What's checked on every call
The search for a nested form isn't proved, so both nested calls check its answer, and a wrong one would be a panic. It's proved that any form which passes those checks keeps these rules:
- It fires each node as often as `runs` says, never without enough input, and returns every edge to its starting count.
- It names no node twice if some working form names every node once.

### What's only tested
Most of these are compared with the plain models in tests/.
- The nested calls end, and without a panic. They recurse once for each level of loops.
- The `max_mentions` that's promised under Limits is enough, and so is the one that a refusal offers.
- A form only repeats nodes that are on feedback loops, runs its parts one after another, and names each stage of a ring twice.
- A split count's loops use just the chosen parts, in order, and a remainder's have the counts described below. Remainders are only refused for the limit if they'd really go over it. A refusal shows the first count of its kind, and the whole factor that's left.
- Starved loops that aren't short are found as Limits and NOTES.md say, and a reported loop visits no node twice.
- A form's buffers, and a flat order's on edges that lie on a loop, are as small as Limits says.
- The order of a graph's parts, the routes, the messages and a form's text are right.
- Large graphs get the right answers from the scripts in test/. All of those print their times, but only test/nested_time_limits.stet fails if a call is slow.

## Limits
### Length
The package sets no limit of its own on an answer's length, so choose one that your memory can hold. A pass that fits is built even if it later starves. A flat order takes 8 bytes a run, and at times twice that while it's being found.

A *knot* is some feedback loops that share nodes, and have too few initial items for a form to name each node once. Only a knot's nodes are named again, as in `a b a 2(b) 3000000(c)`. So `max_mentions` is always enough if it covers the runs of each knot's own smallest pass, plus one for every other node. Often far less will do.

If the limit covers the knots' runs, they're ordered run by run, and what repeats is folded into loops. A ring of stages that pass items one for one, with a frame split between its two ends, then names each stage twice, as in `24000(s1 s2) store 24000(s1 s2)`. A ring never gives up room to get a shorter form. So each delay between its stages, and each item more than the frame, can add a mention of every stage.

If the limit doesn't cover those runs, or there are over 10 million, each node fires as often as it can at once, provided that a brief search finishes every knot that way. That can need much more room, as with `50(b) 50(c)` in the place of `50(b c)`. In a ring, each queue then holds the larger part of the frame. So a larger limit may give a longer form with smaller buffers.

### Starvation
A loop is *short* if none of its nodes can run, or if each gets stuck at fewer runs than both your limit and a million divided by the graph's number of edges (rounded down). A short loop that starves is always reported ahead of length. The nested calls also report a loop that shares no node with another, and has a node that can never run. Any other may hide behind `TooLong` or `TooManyMentions`, since the search for one stops after about 100 million runs at most.

### Buffers
In a flat order, every edge of a chain or a tree gets the least buffer that it could. With no feedback or initial items, if some form that names each node once gives every edge the least common multiple of its rates, a form gets those buffers. Otherwise the package only aims for the least total, which is NP-hard to find. These are the tests' results, and other graphs can be any amount further off. A form is compared with the best that names each node once.

| Random graphs | How close the total is |
|-|-|
| Flat orders of 500 small graphs | At least 95% get the least, and none is more than 25% over. |
| Forms of 1,000 each of trees, graphs with bypasses and graphs with feedback, of 3 to 8 nodes | In each set, at least 95% get the least, and none is more than 55% over. |
| Forms of 200 chains of 50 nodes | None is more than 4% over. |

### Counts that fit a counter
A count that's over `max_count` is split into loops that hold one another. The inner count is the largest that fits and divides it, and the count around that is treated the same way. Each split makes the form deeper, which matters if you walk it by recursion.

A count with a prime factor over `max_count` gets a *remainder* instead. First come as many whole loops of `max_count` as fit, and then a loop for what's left. So `479(a) b a` becomes `255(a) 224(a) b a` with 255, and `16(16(a)) 13(16(a)) 15(a) b a` with 16. Such a count is refused in two cases:
- Its loop has a node that's named only once, which a remainder would name again. So `a 514(b)` is refused with 255, for its factor 257. Change the rate that brings in the factor.
- The remainders would take the form over `max_mentions`. Allow more mentions.

## Speed and slow cases
**Nested loops** that name each node once take a time that doesn't depend on the length of the pass. A chain, a tree or a filter bank of 5,000 nodes takes some tens of milliseconds, and one of 100,000 takes up to about a second. With delays, or with edges back that limit its queues, it takes a second or two at most, and so does a hub with feedback from 50,000 workers. These cases are slower:
- Many paths that cross or bypass each other take time that grows with the square of their size. With a bypass into every node, 5,000 nodes take a second, and 20,000 take about 20.
- Runs with thousands of digits give nearly every node of a chain, a tree or a bank a loop of its own. In a chain with rates of 3 and 2, 1,000 nodes take half a second, and 5,000 take 50 seconds. A bank of 5,000 whose channel k takes every kth item takes 20 seconds.
- A long knot that's ordered run by run takes up to a microsecond and 8 bytes a run, besides the form.
- Nodes that only read from a long knot slow it down, since each mention of a node visits all its edges. With 5,000 readers, a knot of 25,000 mentions takes 20 seconds. A knot with a short form is hardly slowed.

**A largest count** adds at most about a quarter of a millisecond for each count of up to 64 bits, so 5,000 nodes take a second or two if each has an awkward count of its own. Longer counts take a millisecond or so each. A chain of 5,000 nodes with random 16-bit rates takes 7 seconds, where it takes 4 with no largest count.

**A flat order** of 20 million runs, or for a chain, ring or join of a million nodes, takes under half a second. Trying a ring that large for starvation, when its pass is too long, takes about a second. These cases are slower, and the last three grow with the square of their size:
- A million nodes take some seconds if the graph was built in a random order.
- If parallel branches each hold a backlog that an edge they share could hold more cheaply, the package searches three times, and holds two orders at once.
- Each run visits all its node's edges, so a million runs of a node with 1,000 edges take 4 seconds.
- A buffer grows by a walk around its loop. With a long bypass into every node, 10,000 nodes take half a second, and 100,000 take a minute and a half.
- Rates that compound along a chain or across a tree make the counts long, whatever `max_runs` is. With unrelated 60-bit rates, 10,000 nodes take 2 seconds and 700 MB.
