#!/bin/sh
# Has 75,000 clients each put a row and soon delete it, so that the table never has more than five.
# It takes a few seconds, or minutes if the emptied range keeps copying the records of all of them.
set -eu
ulimit -t 30

awk 'BEGIN {
  print "split-at 40\nmerge-below 15\nmerge-empty"
  for (i = 0; i < 75000; i++) {
    printf "at %d c%d: put k%06d v\n", 100 * i, i, i
    printf "at %d c%d: delete k%06d\n", 100 * i + 450, i, i
  }
}' | "$PROGRAM" - > out
grep -q '\[\.\.) 0 rows on n' out
