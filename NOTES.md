# Notes

## Open questions
- **Must both neighbors be small to merge?** The spec says "small neighbors", so both must. An empty
  range between two middling ones therefore stays.
- **Where do rows change?** The spec gives only rows, limits and faults, but no range would become
  sparse without deletes. So the script's clients also put and delete rows.
- **Can a node be lost for good?** Ranges aren't replicated, so no: every fault has a duration, and a
  crashed node comes back with its disk.

## Rules that must always hold
1. Every key belongs to exactly one range, even after a crash halfway through a merge.
2. A scan returns each row that existed throughout it once, in order, and makes no row up.
3. No merge creates a range already big enough to split.
4. A range splits as near to its middle byte as its rows allow.
5. No split, move or merge loses a row, and no late or repeated message undoes a write.
6. Once the faults are over, every scan and write finishes, and nothing is left to split or merge.
