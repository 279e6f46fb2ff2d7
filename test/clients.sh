#!/bin/sh
# Has 150,000 clients write one row each, in each of three orders, until the table is full or empty.
# A run takes a few seconds, or minutes if ranges keep copying the records of all the clients so far.
set -eu
ulimit -t 30

for verb in delete put; do
  for stride in 1 149999 7919; do
    awk -v verb=$verb -v stride=$stride 'BEGIN {
      print "split-at 200\nmerge-below 60"
      for (i = 0; i < 150000; i++) {
        key = sprintf("k%06d", i * stride % 150000)
        if (verb == "delete") print "row", key, "v"
        print "at", 1000 + 20 * i, "c" i ":", verb, key, verb == "put" ? "v" : ""
      }
    }' > script

    "$PROGRAM" script > out
    rows=$(awk '/ rows? on n/ { sum += $3 } END { print sum }' out)
    case $verb in
      delete) test "$rows" = 0 ;;
      put) test "$rows" = 150000 ;;
    esac
  done
done
