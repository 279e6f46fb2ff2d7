#!/bin/sh
# Scans 65,536 ranges on 5,000 nodes over a lossy network. Most nodes know little of the table, so
# their hints are wide and outdated. It takes a few seconds, or minutes if each hint costs its width.
set -eu
ulimit -t 30

awk 'BEGIN {
  print "nodes 5000\nsplit-at 40\nmerge-below 0"
  for (i = 0; i < 200000; i++) printf "row k%06d v\n", i
  print "at 5000 lose 30% for 1000000000000000\nat 6000 ann: scan\nat 6000 ann: scan"
}' > script

"$PROGRAM" script > out
test "$(grep -c '^Scan of .*: 200,000 rows' out)" = 2
