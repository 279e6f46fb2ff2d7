# Notes

## Open questions
- **Must both neighbors be small to merge?** The spec says "small neighbors", so both must. An empty
  range between two middling ones therefore stays.
- **Where do rows change?** The spec gives only rows, limits and faults, but no range would become
  sparse without deletes. So the script's clients also put and delete rows.
- **Can a node be lost for good?** Ranges aren't replicated, so no: every fault has a duration, and a
  crashed node comes back with its disk.
- **Do very large ranges, or thousands of crashes, have to be fast?** They aren't. 50,000 puts at the
  start of a range of 50,000 rows take 11 s, since its rows are one list. 3,000 crashes in a table of
  300,000 rows take 34 s, since each audits and reviews every range. The cures would be a tree of rows,
  with new proofs, and an audit only at the end.
- **Is a move that its sender's crash cancels at the stage `canceled`?** Not today, so `--trace` has no
  line for it and `on merge canceled` waits for a timeout. It could be recorded at the crash instead.

## Rules that must always hold
1. Every key belongs to exactly one range, even after a crash halfway through a merge.
2. A scan returns each row that existed throughout it once, in order, and makes no row up.
3. No merge creates a range already big enough to split.
4. A range splits as near to its middle byte as its rows allow.
5. No split, move or merge loses a row, and no late or repeated message undoes a write.
6. Once the faults are over, every scan and write finishes, and nothing is left to split or merge.
7. Repeated crashes delay a run only in proportion to their lengths.

## Other rules
- Keys are ordered by their UTF-8 bytes. Two `row` lines can't have the same key.
- A range of one row never splits, however large. Of two equally good cuts, a split takes the earlier.
- A split sends its right half to another node, chosen at random but not by `--seed`. If that move is
  canceled, the half stays where it is.
- A merge is called off if either range has grown too much by the time that they're together.
- A client does its operations one at a time, in order of their times and then of their lines, and
  never gives up. Scans are printed in the order that they finish.
- A scan isn't a snapshot: it may or may not see a write that's made while it runs. One whose `to`
  isn't after its `from` returns no rows.
- A message takes 1 to 5 ms. Network faults apply to the messages that are sent while they last.
- A retry comes after a sixth to a third of the time already waited, and at least 50 ms. That's chosen
  at random, but not by `--seed`.
- A move is canceled if its copy isn't answered in 50 ms. A late answer makes the sender wait
  longer for its next moves, until a release or a crash. A copy that's never answered doesn't.
- An `on` line crashes once, after the stage's write to disk and before its messages are sent. If its
  stage never comes, the output says so.
- Times and durations in a script are at most 10^15 ms. A run that would pass 10^18 ms is a mistake in
  the script, and prints no results.
- The tree shows each range's size when it ended. Below 12 levels, a branch is continued separately.
- Control characters in keys, values and names are printed as U+FFFD.
