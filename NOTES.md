# Notes

## Open questions
None.

## Rules that must always hold
1. Every key belongs to exactly one range, even after a crash halfway through a merge.
2. A scan returns each row that existed throughout it once, in order, and makes no row up.
3. No merge creates a range already big enough to split.
4. A range splits as near to its middle byte as its rows allow.
5. No split, move or merge loses a row, and no late or repeated message undoes a write.
6. Once the faults are over, every scan and write finishes, and nothing is left to split or merge.
7. Crashes delay a run only in proportion to their lengths, in any mix of long and short.
8. A drained node holds no range, and gets none until it joins again. Switching it off loses nothing
   and stalls nothing.
9. Once the faults and writes are over, the run ends with every node out of service drained and, if
   balancing is on, every two in service even.
10. With `merge-empty`, once the faults and writes are over, no empty range is left that could merge
    with a neighbor, which is any neighbor below `split-at`.
11. A run's time and memory grow about in proportion to its clients, whichever keys they write, so long
    as no range is very large.
12. A node that's down or cut off holds up only the moves that involve it, pool or no pool.

Rules 1 to 7 hold during the moves of a drain or a balance too, whatever crashes.

## Other rules
- Keys are ordered by their UTF-8 bytes. Two `row` lines can't have the same key.
- A range of one row never splits, however large. Of two equally good cuts, a split takes the earlier.
- A split sends its right half to another node that it believes to be in service, chosen at random but
  not by `--seed`. If there's none, or that move is canceled, the half stays where it is.
- Without `merge-empty`, an empty range between two middling ones stays. With it, the empty range is
  the one that moves, and it prefers a neighbor on its own node.
- A merge is called off if either range has grown too much by the time that they're together.
- No node is lost for good: every fault has a duration, and a crashed node comes back with its disk.
- Very large ranges, and thousands of crashes, needn't be fast.
- A client does its operations one at a time, in order of their times and then of their lines, and
  never gives up. Scans are printed in the order that they finish.
- A scan isn't a snapshot: it may or may not see a write that's made while it runs. One whose `to`
  isn't after its `from` returns no rows.
- A message takes 1 to 5 ms. Network faults apply to the messages that are sent while they last.
- A retry comes after a sixth to a third of the time already waited, and at least 50 ms. That's chosen
  at random, but not by `--seed`.
- A move is canceled if its copy isn't answered in 50 ms. A late answer makes the sender wait
  longer for its next moves, until a release or a crash. A copy that's never answered doesn't, and nor
  does one whose receiver has crashed since it came.
- An `on` line crashes once, after the stage's write to disk and before its messages are sent. If its
  stage never comes, the output says so.
- Times and durations in a script are at most 10^15 ms. A run that would pass 10^18 ms is a mistake in
  the script, and prints no results.
- The tree shows each range's size when it ended. Below 12 levels, a branch is continued separately.
- Control characters in keys, values and names are printed as U+FFFD.
- Every node knows from the start who starts in service. It hears of changes only by messages.
- A node out of service still splits and merges its own ranges, but none moves to or from it for a merge.
- A drain sends each range to the emptiest of the nodes in service that have just answered. A `join`
  cancels its open moves.
- A node isn't drained until each range that it released is known to have arrived, and each copy that
  it saved has a verdict. One that starts out of service is drained already, with no line in the trace.
- Balancing moves a node's smallest nonempty ranges first. A receiver ignores a copy if the two nodes
  are no longer uneven enough for it, so that move is canceled.
- Balancing gives a silent node half a second to answer, and then goes on without it.
- When a fifth node joins four even ones that hold 512 equal ranges, at most 204 move, unless many
  messages are lost.
- In a script with `join`, `drain` or `balance-within`, a client asks every node from its second retry
  on. Only the one that has the key answers. In any other script, it asks one more node at each retry.
- Of several mistakes in a script, a line that can't be read is reported first, then a node beyond
  `nodes`, then too many nodes, and then a drain of the last node.
