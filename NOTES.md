# Notes

## Rules that must always hold
1. One pass of the schedule brings every edge back to exactly its starting count.
2. No node fires without enough input.
3. No queue ever holds more than its reported buffer size.
4. Every node runs at least once, and no smaller numbers of runs would balance the queues.
5. I'm only told that my rates disagree if they do, and I'm shown a loop on which they do.
6. I'm only told that a loop starves if my rates agree and no order of runs could keep that loop going.
7. Every call of `schedule` ends with a schedule or one of the four failures. No order is longer than my `max_runs`, and I'm not told `TooLong` if a schedule fits in it, or `BufferTooLarge` if an Int can count some schedule's queues.
8. In a flat order, an edge that's on no loop gets the least buffer that any schedule allows.
9. If my rates agree and a short loop starves, I'm told of a starved loop, however long the pass is. README.md says which loops are *short*.
10. The fraction and the counts in a failure are exactly those of the loop that it shows.

Rules 1 to 6, 9 and 10 hold for `nested_schedule` and `nested_schedule_within` too, with their forms unrolled. So do those below. A *group* is some feedback loops that share nodes, and a count is *uneven* if no counts up to my `max_count` multiply to it.

11. No node is named twice if some working form names every node once. Otherwise only nodes on feedback loops are, and a `max_count` never repeats a node that's named once without it. So I'm refused if an uneven count has such a node in its loop, and I'm shown the first count of that kind.
12. A loop in a form has a count of at least 2, and no more than my `max_count`. It isn't empty, and doesn't hold only another loop, unless both come from one count that was too large.
13. Each buffer is exactly the most that its queue holds, however large. With no feedback or initial items, if some form that names each node once gives every edge the least common multiple of its rates, I get those buffers.
14. No form has more mentions than my `max_mentions`. I'm not refused for length if that covers the smallest pass of each group that can't name its nodes once, plus one for every other node. A refusal for length gives my limit, and one at which I wouldn't get that refusal, which is exact even when it's more than I could pass. If it's the remainders that would take a form over my limit, and rule 11 doesn't refuse it, I'm refused for its first uneven count.
15. If my rates agree, I'm told of starvation whenever a loop that shares no node with another has a node that it never lets run.
16. Where each node is named once, time and memory don't follow the length of the pass.
17. A `max_count` only rewrites the counts that are too large, so the runs, their order and the buffers are those of `nested_schedule`. If a count splits evenly, the inner count is the largest that fits and divides it. An uneven one gets a *remainder*: as many whole loops of `max_count` as fit, and then a loop for what's left. Either way, the count around the inner one is treated like any other. A count of 1 gets no loop, and a remainder of 0 is left out.
18. A `max_count` that isn't from 2 to 65,535 is refused with its number, ahead of any fault in the graph. Otherwise I get any failure that `nested_schedule` would give, and I'm only refused for a count as rules 11 and 14 say.

## Other rules
- Parts of a graph that aren't connected are balanced separately, and run in the order of their first nodes. A node with no edges runs once, and an empty graph has an empty schedule.
- Two nodes may share several edges, and a node may feed itself. Names needn't be unique.
- A graph with several faults gets one failure, which shows one loop. Rates that disagree come first, then starvation, then length or size.
- When a pass is too long (or a nested form's loops are, with `max_mentions` for `max_runs`), the feedback loops are still tried for starvation. Each group gets a whole pass of its own, shortest first, for up to `max_runs` runs in all, and never over 100 million. What's left is shared by the other groups whose passes fit in `max_runs`. In those and all longer groups only short loops are sure to be found.
- The "first" count in rules 11 and 14 is the first as `nested_schedule`'s form is written, so an outer loop comes before those inside it.
- The same graph, built in the same order, always gets the same answer under the same limits.
