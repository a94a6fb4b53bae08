# dataflow

Finds how often each node in a fixed-rate dataflow graph must fire, a repeating schedule that works, and the buffer each edge needs. The schedule can be a flat order, or nested loops. If there's no schedule, it shows a loop whose rates disagree, or one that starves for lack of initial items.

Add it to your project with `stet add PATH/TO/THIS/FOLDER local/dataflow`.

```stet
import local/dataflow

fn main() {
  var graph = dataflow.Graph()
  reader = graph.add_node("reader")
  packer = graph.add_node("packer")
  queue = graph.connect(reader, packer, produces: 3, consumes: 2, initial: 0)

  plan = dataflow.schedule(graph, max_runs: 1_000_000)
  Console.print("{plan.runs}")            // [2, 3]
  Console.print("{plan.order}")           // [0, 1, 0, 1, 1]
  Console.print("{plan.buffers[queue]}")  // 4
}
```

demo/main.stet plans a pipeline with feedback, handles the failures, and generates code from nested loops. To start from it, change its import to `local/dataflow`.

## Calls
| Call | What it does |
|-|-|
| `graph.add_node(name)` | Adds a node and returns its number, counting from 0. |
| `graph.connect(from, to, produces, consumes, initial = 0)` | Adds an edge and returns its number. It fails with `InvalidEdge` for a missing node, a rate below 1 or a negative count. |
| `graph.start(step)`, `graph.end(step)`, `graph.route(steps)` | Give the nodes that a failure's steps pass through. They panic on a step whose edge isn't in the graph. |
| `schedule(graph, max_runs)` | Returns each node's `runs`, the `order` to fire them in, and each edge's size in `buffers`. |
| `nested_schedule(graph, max_mentions)` | Returns each node's `runs`, the pass as a `form` of nested loops, and each edge's size in `buffers`. |
| `nested_schedule_within(graph, max_mentions, max_count)` | Returns the same, with no loop's count over `max_count`. |
| `form_text(graph, form)` | Writes a form with its nodes' names. It panics on a node that isn't in the graph. |
| `run_counts(graph)` | Returns just the runs, as big integers, however long a pass would be. It can only fail with `Inconsistent`. |

Nodes run one at a time, and a run takes all its input before it adds its output. A few edges can call for trillions of runs, so `max_runs` says how long an order you're willing to hold, at 8 bytes a run, and at times twice that while it's being found. Choose one that your memory can hold, since a pass that fits is built even if it later starves.

`schedule` fails in one of four ways, and each prints as a sentence.

| Failure | What it means | What it holds |
|-|-|-|
| `Inconsistent` | The rates disagree, so some queue would grow or run dry however many items you added. | The loop's `steps` and `route`, and the fraction that its rates multiply to. The loop may follow edges backward, as when two paths meet again. |
| `Starved` | The rates agree, but a feedback loop has too few initial items. | The loop's `route`, and `shortages`, which say where each of its edges gets stuck. |
| `TooLong` | The rates agree, but a pass has more than `max_runs` runs (or 2^48, the most that a list holds). | How many runs are `needed`, and the `limit`. |
| `BufferTooLarge` | In every schedule, some queue would hold more items than an Int can count. | An `edge` that overflows. |

A *short* loop that starves is reported as `Starved` even when the pass is too long, whatever other loops share its nodes. A loop is short if none of its nodes can run, or if each gets stuck at fewer runs than both `max_runs` and a million divided by the graph's number of edges (rounded down). A loop that starves later than that may hide behind `TooLong`. The search for one stops after about 100 million runs, however large `max_runs` is.

## A flat order's buffers and speed
An edge that's on no loop, in either direction, gets the smallest buffer that any schedule allows. So in a chain or a tree, every edge does. With loops, the least total is NP-hard to find, and the package only aims for it. On 500 small random graphs, at least 95% get the least total, and none is more than 25% over. Other graphs can be further off. If parallel branches each hold a backlog that an edge they share could hold more cheaply, the package searches twice more and keeps the smaller total. That takes three times as long, and holds two orders at once.

A chain, ring or join of a million nodes, or a pass of 20 million runs, takes under half a second, and trying a ring that large for starvation when its pass is too long takes about a second (test/large_flat_answers.stet). A million nodes take some seconds if the graph was built in a random order. Three shapes are known to take time that grows with the square of their size:
- **A busy node with many edges,** since each run visits all its node's edges. A million runs of a node with 1,000 edges take 4 seconds.
- **Many long bypasses,** since a buffer grows by a walk around its loop. With a bypass into every node, 10,000 nodes take half a second, and 100,000 take a minute and a half.
- **Rates that compound along a chain or across a tree,** since the counts get long, whatever `max_runs` is. With unrelated 60-bit rates, 10,000 nodes take 2 seconds and 700 MB.

## Nested loops
One video frame through four nodes takes 4,147,202 runs. As nested loops, it's four mentions of a node.

```stet
import local/dataflow

fn main() {
  var graph = dataflow.Graph()
  camera = graph.add_node("camera")
  gain = graph.add_node("gain")
  gamma = graph.add_node("gamma")
  encoder = graph.add_node("encoder")
  graph.connect(camera, gain, produces: 2_073_600, consumes: 1)
  graph.connect(gain, gamma, produces: 1, consumes: 1)
  graph.connect(gamma, encoder, produces: 1, consumes: 2_073_600)

  plan = dataflow.nested_schedule(graph, max_mentions: 100)
  Console.print(dataflow.form_text(graph, plan.form))  // camera 2073600(gain gamma) encoder
  Console.print("{plan.buffers}")                      // [2073600, 1, 2073600]

  for term in plan.form {
    match term {
      :run(node) => Console.print("run {graph.names[node]}")
      :repeat(inner) => Console.print("repeat {inner.terms.size} terms {inner.count} times")
    }
  }
}
```

A form is a list of terms, each a run of a node or a loop. A loop's `count` is at least 2, and its `terms` are never empty. They're only another loop if you give a largest count, as below. Runs, counts and buffers are big integers (`big.Nat`), so nothing is refused for its size.

**Each node is named once** if any working form does that. Otherwise the graph has *knots*, which are feedback loops that share nodes and have too few initial items to name them once. Only a knot's nodes are named again, as in `a b a 2(b) 3000000(c)`.

`max_mentions` is the most times in all that the form may name a node. It's always enough if it covers the runs of each knot's own smallest pass, plus one for every other node. Often far less will do.

| Failure | What it means | What it holds |
|-|-|-|
| `Inconsistent` | The rates disagree. | The same as for `schedule`. |
| `BigStarved` | The rates agree, but a feedback loop has too few initial items. | The same as `Starved`, but each shortage's `runs` is a big integer. |
| `TooManyMentions` | The rates agree, but no form was found within the limit. | Your `limit`, and one that's `enough` not to be refused for length. That may not be the least such limit, and a very long knot's may be more than a Size can hold. |

A short loop that starves is reported ahead of length, with `max_mentions` in the place of `max_runs`. So is a loop that shares no node with another and has a node that can never run, however many runs the others make first. A loop that starves later may hide behind `TooManyMentions`.

**Buffers** are exactly the most that each queue holds in the unrolled form, which may be more than a flat order needs. With no feedback or initial items, if some form that names each node once gives every edge the least common multiple of its rates, you get those buffers. Otherwise the package only aims for the least total, and these are the tests' results against the best form that names each node once. Other graphs can be further off.

| Random graphs | How close the total is |
|-|-|
| 1,000 each of trees, graphs with bypasses and graphs with feedback, of 3 to 8 nodes | In each set, at least 95% get the least, and none is more than 55% over. |
| 200 chains of 50 nodes | None is more than 4% over. |

A knot is ordered by the same search as a flat order, if the limit covers the knots' runs, and runs that repeat are folded into loops. Where that leaves a long form, a second search starts from the other end, and is kept if it's shorter and needs no more room. So a ring of stages that pass items one for one, with a frame split between its two ends, names each stage twice, as in `24000(s1 s2 s3) store 24000(s1 s2 s3)`. Each delay between its stages, and each item more than the frame, can add a mention of every stage, since room is never traded for length.

If the limit doesn't cover the knots' runs, or there are over 10 million such runs, each node fires as often as it can at once, provided that a brief search finishes every knot that way. That can need much more room, as with `50(b) 50(c)` in the place of `50(b c)`. So with knots, a larger limit may give a longer form with smaller buffers.

**Speed.** Where each node is named once, the time doesn't depend on the length of the pass. A chain, a tree or a filter bank of 5,000 nodes takes some tens of milliseconds, and one of 100,000 takes up to about a second (test/large_nested_answers.stet). With delays, or with edges back that limit its queues, it takes a second or two at most, and so does a hub with feedback from 50,000 workers (test/nested_time_limits.stet). Four shapes are slower:
- **Many paths that cross or bypass each other,** which take time that grows with the square of their size. With a bypass into every node, 5,000 nodes take a second, and 20,000 take about 20.
- **Runs with thousands of digits,** in a chain, a tree or a filter bank, since nearly every node gets a loop of its own. In a chain with rates of 3 and 2, 1,000 nodes take half a second, and 5,000 take 50 seconds. A bank of 5,000 whose channel k takes every kth item takes 20 seconds.
- **A long knot that's searched run by run,** which takes up to a microsecond and 8 bytes a run, besides the form. Choose a limit that you can afford.
- **Nodes that only read from a long knot,** since each mention of a node visits all its edges. With 5,000 readers, a knot of 25,000 mentions takes 20 seconds. A knot with a short form, such as the ring above, is hardly slowed.

## Loop counts that fit a counter
If your loop counter stops at some number from 2 to 65,535, call `nested_schedule_within` with it. For the video graph above:

```stet
  signal = dataflow.nested_schedule_within(graph, max_mentions: 100, max_count: 65_535)
  Console.print(dataflow.form_text(graph, signal.form))  // camera 32(64800(gain gamma)) encoder

  micro = dataflow.nested_schedule_within(graph, max_mentions: 100, max_count: 255)
  Console.print(dataflow.form_text(graph, micro.form))  // camera 36(240(240(gain gamma))) encoder
```

You get `nested_schedule`'s form, with each count that's too large split into loops that hold one another. The inner count is the largest that fits and divides the old one evenly, and the count around it is treated the same way. The runs, their order and the buffers don't change, and you walk and print the form as before.

**A count that can't be split evenly gets a remainder,** if every node in its loop is already named more than once. Such a count has a prime factor over `max_count`. First come as many whole loops of `max_count` as fit, and then a loop for what's left. The count around the whole loops is treated like any other, a count of 1 needs no loop, and a remainder of 0 is left out. Only a remainder adds mentions.

| `max_count` | A feedback loop with a block of 480, and one item of delay |
|-|-|
| 479 or more | `479(a) b a` |
| 478 | `478(a) a b a` |
| 255 | `255(a) 224(a) b a` |
| 16 | `16(16(a)) 13(16(a)) 15(a) b a` |

**It's refused in two cases:**
- **Its loop has a node that's named only once,** which a remainder would name again. So `a 514(b)` is refused with 255, for its factor 257. You're shown the first count of that kind. Change the rate that brings in the factor.
- **Otherwise, the remainders would take the form over `max_mentions`.** You're shown the first count that can't be split evenly. Allow more mentions.

The call fails just as `nested_schedule` does, and in two more ways.

| Failure | What it means | What it holds |
|-|-|-|
| `InvalidMaxCount` | `max_count` isn't from 2 to 65,535. This comes ahead of any fault in the graph. | Your `max_count`. |
| `IndivisibleCount` | There's a form, but one of its counts can't be split evenly or given a remainder. This comes after every other failure. | That `count`, your `max_count`, and the count's `factor` that nothing from 2 to `max_count` divides. |

**Speed.** Splitting a count of up to 64 bits takes at most about a quarter of a millisecond. So a chain, a tree or a filter bank of 5,000 nodes usually still takes some tens of milliseconds, and a second or two if every node has an awkward count of its own (test/large_nested_answers.stet). Rates that compound give longer counts, which take a millisecond or so each. A chain of 5,000 nodes with random 16-bit rates takes 7 seconds, where it takes 4 with no largest count. Each split also makes the form deeper, which matters if you walk it by recursion.

## How it's checked
rules.stet defines the terms that the claims use. An edge is *on a loop* if it's part of any feedback, or lies on paths that split and meet again.

### `schedule` and `run_counts`
**Proved,** for every graph and every `max_runs`. The claims are on `schedule` and `run_counts`, in dataflow.stet.
- Every call of those two ends, and without a panic. If any schedule fits in `max_runs` and has queues that an Int can count, you get one.
- The order has at most `max_runs` runs, and fires each node as often as `runs` says. No node fires without enough input, and one pass returns every edge to exactly its starting count.
- Every node runs at least once, the runs balance every edge, and no other balancing numbers give any node fewer.
- Parts that aren't connected run one after another.
- Each buffer size is exactly the most that its queue holds during the pass. For an edge that's on no loop, no schedule of any length does with less.
- The failure is `Inconsistent` exactly when no numbers of runs balance the graph, however large the numbers get. Its steps are a loop of the graph, whose edges alone can't be balanced. Its fraction is what their rates multiply to, in lowest terms, and isn't 1.
- `Starved` is only reported if the rates agree and the graph has no repeating schedule. Its edges are a feedback loop. Taken alone, that loop lets each node make just the stated `runs`, and no more in any order. Each edge is then left with its `waiting` count, which is too few for a run.
- If the rates agree and a short loop starves, the failure is `Starved`, however long the whole pass is.
- `TooLong` gives the pass's true length and the limit, and is only reported if the length is over it.
- `BufferTooLarge` is only reported if every schedule overflows some edge. A working schedule overflows the edge that it names, and if that edge is on no loop, every schedule does.

**Where the proofs stop:**
- They don't cover running out of memory, or say how long a call takes. They do limit the runs that are tried before `TooLong`, to 101 million plus one for each edge (trial.stet).
- They don't cover running out of stack in Stet's `big` package, which recurses on halves of very long numbers. These two calls have no recursion of their own.
- They rely on the claims of `big` and of Stet's standard library, some of which Stet only assumes.

No rule is left to a check at run time.

**Only tested,** mostly against a plain model in tests/:
- How small the buffers are on edges that lie on a loop.
- That a loop which starves late is found in a pass that's too long, if its group of loops, together with the shorter groups, fits in `max_runs` and in 100 million runs (NOTES.md).
- That a reported loop visits no node twice, and which part of a graph runs first.
- The routes, the messages and the speed.

### `nested_schedule`
Its claims are in dataflow.stet too, and rely on the same libraries. For this call and `nested_schedule_within`, the proofs are about a form or a failure that you're given. That you get a form when your limit is large enough is only tested.

**Checked on every call.** The search for a form isn't proved, so its answer is checked, and a wrong one would be a panic. It's proved that any form which gets past those checks keeps these rules:
- Unrolled, it fires no node without enough input, returns every edge to its starting count, and fires each node as often as `runs` says.
- It names no node twice if some working form names every node once.

**Proved,** of every call that ends without a panic:
- The runs are the smallest that balance the graph, and each buffer is exactly the most that its queue holds in the unrolled form.
- The form has at most `max_mentions` mentions. Each of its loops has a count of at least 2, isn't empty, and doesn't hold only another loop.
- The failure is `Inconsistent` exactly when the rates disagree, and it shows the same true facts as for `schedule`.
- `BigStarved` is only reported if the rates agree and the graph has no repeating schedule. Its loop and counts are exact, in the same way as `Starved`'s.
- If the rates agree and a short loop starves, the failure is `BigStarved`.
- `TooManyMentions` gives your limit, and offers a larger one.

**Only tested,** mostly against a plain model in tests/:
- That the call ends, and without a panic. It recurses once for each level of loops.
- That `max_mentions` is enough if it covers each knot's own pass, plus one for every other node.
- That the limit which a refusal offers is really enough.
- That only nodes on feedback loops are named again, and that parts run one after another.
- That you're told of starvation if a loop shares no node with another, and has a node that can never run.
- How small the buffers are, including the least common multiples.
- How short a knot's form is, including that a ring names each stage twice.
- The form's text, the routes, the messages and the speed.

### `nested_schedule_within`
Its claims compare it with `nested_schedule`, on the same graph and `max_mentions`. It calls that function, so the same checks run on every call.

**Proved,** of every call that ends without a panic:
- No loop in the form, at any depth, has a count over `max_count`. None has a count below 2, or is empty.
- Unrolled, the form has the same runs in the same order as `nested_schedule`'s. Its `runs` and `buffers` are the same too, and so are its mentions if every count splits evenly.
- The form has at most `max_mentions` mentions, and a node that `nested_schedule` names once is still named once.
- The failure is `InvalidMaxCount`, with your number, exactly when that isn't from 2 to 65,535. Otherwise, if `nested_schedule` fails, you get the same failure.
- The only other failure is `IndivisibleCount`. Its `count` is in `nested_schedule`'s form, and really can't be split evenly: it has the stated `factor`, which is over `max_count`, and which nothing from 2 to `max_count` divides. Another form of your graph might still fit your counter.
- If `max_mentions` covers all the runs of a pass, a count is only refused if a loop with that count has a node that's named once.
- Each part that's chosen for an even split is the largest that fits and divides what's left, and a count that fits stays whole (counter.stet). That the form's loops use just those parts, with the first innermost, is only tested.

**Only tested,** mostly against a plain model in tests/:
- That the call ends, and without a panic.
- That a remainder's loops have just the counts described above.
- That under a smaller limit, remainders are only refused if they'd really go over it.
- That a refusal shows the first count of its kind, and the whole of the factor that's left.
- The messages and the speed.
