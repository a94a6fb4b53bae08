# Notes

## Open questions about the spec
- **Should a ring give up a little room to name each stage just twice?** With one item more than a frame, a ring of 17 stages gets 52 mentions and buffers of 96,016, and 35 mentions would need 96,017. With many items to spare, the mentions grow with the square of the stages. You asked for both two mentions and no larger buffers, so where they clash I kept the buffers.

## Rules that must always hold
1. One pass of the schedule brings every edge back to exactly its starting count.
2. No node fires without enough input.
3. No queue ever holds more than its reported buffer size.
4. Every node runs at least once, and no smaller numbers of runs would balance the queues.
5. I'm only told that my rates disagree if they do, and I'm shown a loop on which they do.
6. I'm only told that a loop starves if my rates agree and no order of runs could keep that loop going.
7. Every call of `schedule` ends with a schedule or one of the four failures. No order is longer than my `max_runs`, and I'm not told `TooLong` if a schedule fits in it, or `BufferTooLarge` if an Int can count some schedule's queues.
8. In a flat order, an edge that's on no loop gets the least buffer that any schedule allows.
9. If my rates agree and a short loop starves, I'm told of a starved loop, however long the pass is.
10. The fraction and the counts in a failure are exactly those of the loop that it shows.

Rules 1 to 6, 9 and 10 hold for `nested_schedule` too, with its form unrolled. So do these, in which a *group* is some feedback loops that share nodes:

11. No node is named twice if some working form names every node once. Otherwise only nodes on feedback loops are.
12. A loop in a form has a count of at least 2, isn't empty, and doesn't hold only another loop, unless both come from one count that was over my `max_count`.
13. Each buffer is exactly the most that its queue holds, however large. With no feedback or initial items, if some form that names each node once gives every edge the least common multiple of its rates, I get those buffers.
14. No form has more mentions than my `max_mentions`. I'm not refused for length if that covers the smallest pass of each group that can't name its nodes once, plus one for every other node. A refusal gives my limit, and one at which I wouldn't be refused for length. The limit that it offers is exact, even when it's more than I could pass.
15. If my rates agree, I'm told of starvation whenever a loop that shares no node with another has a node that it never lets run.
16. Where each node is named once, time and memory don't follow the length of the pass.

`nested_schedule_within` keeps all the rules of `nested_schedule`, and these:

17. No form that I'm given has a count over my `max_count`.
18. Unrolled, the form has the same runs in the same order as `nested_schedule`'s. Each node's runs and each edge's buffer are the same too.
19. Only a count that's too large is rewritten. If it splits evenly, the inner count is the largest that fits and divides it. If not, it gets a *remainder*: as many whole loops of `max_count` as fit, and then a loop for what's left. Either way, the count around the inner one is treated like any other. A count of 1 gets no loop, and a remainder of 0 is left out.
20. A `max_count` that isn't from 2 to 65,535 is refused with its number, ahead of any fault in the graph. Otherwise I get any failure that `nested_schedule` would give.
21. A node that `nested_schedule` names once is still named once. So I'm refused if a count that doesn't split evenly has such a node in its loop, and I'm shown the first count of that kind.
22. Otherwise I'm only refused for a count if the remainders would take the form over my `max_mentions`, and I'm shown the first count that doesn't split evenly.

## Other rules
- Finding the least total of buffers is NP-hard. Beyond rules 8 and 13 the package only aims for it, with no bound on how far off it can be.
- The package sets no limit of its own on an answer's length. A caller who allows more than its memory holds can run out of it, even on a graph that starves.
- A loop is *short* if it can't run at all, or if each of its nodes gets stuck at fewer runs than both the caller's limit (`max_runs` or `max_mentions`) and a million divided by the graph's number of edges.
- A run removes all its input and then adds all its output. That only matters for the buffer of an edge from a node to itself.
- Parts of a graph that aren't connected are balanced separately, and run one after another, in the order of their first nodes. A node with no edges runs once, and an empty graph has an empty schedule.
- Two nodes may share several edges, and a node may feed itself. Names needn't be unique.
- A graph with several faults gets one failure, which shows one loop. Rates that disagree come first, then starvation, then length or size.
- When a pass is too long (or a nested form's loops are, with `max_mentions` for `max_runs`), the feedback loops are still tried for starvation. Each group of loops that share nodes gets a whole pass of its own, shortest first, for up to `max_runs` runs in all, and never over 100 million. What's left is shared by the other groups whose passes fit in `max_runs`. In those and all longer groups only short loops are sure to be found. So a refusal for length doesn't promise that nothing starves.
- Where no form names each node once, the form that's found may be much shorter than rule 14's limit, and may depend on `max_mentions`. A refusal doesn't promise that no shorter form exists.
- If `max_mentions` covers its runs, a ring of stages that pass items one for one, with one frame split between its two ends, names each stage twice. Beyond 10 million runs it does that in batches, so each queue between its stages needs room for the larger part of the frame.
- `IndivisibleCount` comes after every other failure, and its count is one of `nested_schedule`'s form. "First" means as that form is written, so an outer loop comes before those inside it. No other form of the graph is tried.
- The same graph, built in the same order, always gets the same answer under the same limits.
