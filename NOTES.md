# Notes

## Rules that must always hold
They hold during every kind of move, whether it's for a split, a merge, a drain or a balance.

1. Every key belongs to exactly one range, even after a crash halfway through a move or a merge.
2. A scan returns each row that existed throughout it once, in order, and makes no row up.
3. No merge creates a range already big enough to split.
4. A range splits as near to its middle byte as its rows allow.
5. No split, move or merge loses a row, and no late or repeated message undoes a write.
6. Once the faults are over, every scan and write finishes, and then the run ends with nothing left to
   do. No range is left to split or merge, which with `merge-empty` includes an empty one beside any
   neighbor below `split-at`. Every node out of service is drained and, if balancing is on, every two
   in service are even.
7. A drained node holds no range, and gets none until it joins again. Switching it off loses nothing
   and stalls nothing.
8. A node that's down or cut off holds up only the moves that involve it, pool or no pool.
9. Crashes delay a run only in proportion to their lengths, in any mix of long and short.
10. A run's time and memory grow about in proportion to its clients, whichever keys they write. Very
    large ranges, and thousands of crashes, needn't be fast.

## Other rules

### Scripts and output
- Keys are ordered by their UTF-8 bytes. Two `row` lines can't have the same key.
- Times and durations in a script are at most 10^15 ms. A run that would pass 10^18 ms is a mistake in
  the script, and prints no results.
- Of several mistakes in a script, a line that can't be read is reported first, then a node beyond
  `nodes`, then too many nodes, and then a drain of the last node.
- The tree shows each range's size when it ended. Below 12 levels, a branch is continued separately.
- Scans are printed in the order that they finish.
- Control characters in keys, values and names are printed as U+FFFD.

### Splits and merges
- A range of one row never splits, however large. Of two equally good cuts, a split takes the earlier.
- A split's right half goes to another node that the sender believes to be in service, chosen at random
  but not by `--seed`. If there's none, or that move is canceled, the half stays where it is.
- With `merge-empty`, the empty range is the one that moves, and it prefers a neighbor on its own node.
- A merge is called off if either range has grown too much by the time that they're together.

### Clients
- A client does its operations one at a time, in order of their times, and never gives up.
- A scan isn't a snapshot: it may or may not see a write that's made while it runs. One whose `to`
  isn't after its `from` returns no rows.
- At each retry, a client also asks one other node, taking them in turn. In a pool, it broadcasts
  instead from its second retry on.

### Messages and timeouts
- A message takes 1 to 5 ms. Network faults apply to the messages that are sent while they last.
- A retry comes after a sixth to a third of the time already waited, and at least 50 ms. That's chosen
  at random, but not by `--seed`.
- A move is canceled if its copy isn't answered in 50 ms. A late answer lengthens the sender's timeout,
  unless the receiver has crashed since the copy came. A copy that's never answered doesn't.
- An `on` line crashes once, after the stage's write to disk and before its messages are sent. If its
  stage never comes, the output says so.

### Pools
- Every node knows from the start who starts in service. It hears of changes only by messages.
- A node out of service still splits and merges its own ranges, but none moves to or from it for a merge.
- A `join` cancels a drain's open moves, though one may still be released in the same millisecond.
- A node isn't drained until each range that it released is known to have arrived, and each copy that
  it saved has a verdict. One that starts out of service is drained already, with no line in the trace.
- Balancing moves a node's smallest nonempty ranges first. A receiver ignores a copy if the two nodes
  are no longer uneven enough for it, so that move is canceled.
- Balancing gives a silent node half a second to answer, and then goes on without it.
