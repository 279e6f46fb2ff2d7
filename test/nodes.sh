#!/bin/sh
# Uses 65,536 ranges on 5,000 nodes over a lossy network. Most nodes know little of the table, so
# their hints are wide and outdated. A run takes a few seconds, or minutes if a hint costs its width.
set -eu
ulimit -t 30

awk 'BEGIN {
  print "nodes 5000\nsplit-at 40\nmerge-below 20"
  for (i = 0; i < 200000; i++) printf "row k%06d v\n", i
  print "at 5000 lose 30% for 1000000000000000"
}' > table

# Hints come with refusals, pages and writes, and with the answers to the probes for a merge.
awk 'BEGIN { for (i = 0; i < 200000; i += 2) printf "at 6000 bob: delete k%06d\n", i * 7919 % 200000 }' |
  cat table - | "$PROGRAM" - > out
test "$(awk '/ rows? on n/ { sum += $3 } END { print sum }' out)" = 100000
grep -q ' = r' out

printf 'at 6000 ann: scan\nat 6000 ann: scan\n' | cat table - | "$PROGRAM" - > out
test "$(grep -c '^Scan of .*: 200,000 rows' out)" = 2
