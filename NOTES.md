# Notes

## Open questions about the spec
- **How short must the queues be?** The spec says "keep queues short". Finding the least total of buffers is NP-hard, so the package gives the least possible buffers to the edges that are on no loop (in either direction), and only tries for them on the others, with no bound on how far off it can be.
- **What if a pass is too long to list?** A few edges can call for trillions of runs, and the spec gives no limit. The package sets none of its own, so the caller says how many runs it's willing to hold. A caller who allows more than its memory holds can run out of it, even on a graph that starves.
- **Which starved loops must be found when a pass is too long?** Trying every loop for `max_runs` runs could take that long for each edge, just to refuse. So the package only promises to find a *short* loop. That's one that can't run at all, or in which each node gets stuck at fewer runs than both `max_runs` and a million divided by the graph's number of edges. The million is my choice, and keeps that search to some milliseconds. Longer loops are tried for at most 100 million runs in all, which is also my choice, and takes about a second. Without it more would be found, but a refusal could take days.
- **When does a run's input leave its queue?** The package takes it that a run removes all its input and then adds all its output. That only matters for the buffer of an edge from a node to itself.

## Rules that must always hold
1. One pass of the schedule brings every edge back to exactly its starting count.
2. No node fires without enough input.
3. No queue ever holds more than its reported buffer size.
4. Every node runs at least once, and no smaller numbers of runs would balance the queues.
5. I'm only told that my rates disagree if they do, and I'm shown a loop on which they do.
6. I'm only told that a loop starves if my rates agree and no order of runs could keep that loop going.
7. Every call ends with a schedule or one of the four failures. No order is longer than my `max_runs`, and I'm not told `TooLong` if a schedule fits in it, or `BufferTooLarge` if an Int can count some schedule's queues.
8. An edge that's on no loop gets the least buffer that any schedule allows.
9. If my rates agree and a short loop starves, I'm told of a starved loop, however long the pass is.
10. The fraction and the counts in a failure are exactly those of the loop that it shows.

## Other rules
- Parts of a graph that aren't connected are balanced separately, and run one after another, in the order of their first nodes. A node with no edges runs once, and an empty graph has an empty schedule.
- Two nodes may share several edges, and a node may feed itself. Names needn't be unique.
- A graph with several faults gets one failure, which shows one loop. Rates that disagree come first, then starvation, then size.
- When a pass is too long, the feedback loops are still tried for starvation. Each group of loops that share nodes gets a whole pass of its own, shortest first, for up to `max_runs` runs in all, and never over 100 million. What's left is shared by the other groups whose passes fit in `max_runs`. In those and all longer groups only short loops are sure to be found. So `TooLong` doesn't promise that nothing starves.
- The same graph, built in the same order, always gets the same answer.
