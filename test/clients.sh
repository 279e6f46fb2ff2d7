#!/bin/sh
# Has 150,000 clients delete one row each, until all the ranges have merged. That takes a few seconds,
# or minutes if each move or merge copies the records of all the clients so far.
set -eu
ulimit -t 30

awk 'BEGIN {
  print "split-at 200\nmerge-below 60"
  for (i = 0; i < 150000; i++) {
    printf "row k%06d v\nat %d c%d: delete k%06d\n", i, 1000 + 20 * i, i, i
  }
}' > script

"$PROGRAM" script > out
tail -n 1 out | grep -q ' \[\.\.) 0 rows on '
