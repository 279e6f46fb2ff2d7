#!/bin/sh
# Puts half a million rows on a pool whose first node is cut off at the start, and then has one node
# join and a fifth of them drain. Each run takes a few seconds, on the real and the simulated clock.
set -eu
ulimit -t 60

for nodes in 50 200; do
  awk -v nodes=$nodes 'BEGIN {
    print "nodes " nodes "\nsplit-at 400\nmerge-below 100\nbalance-within 0"
    for (i = 0; i < 500000; i++) printf "row k%06d v\n", i
    for (i = 2; i <= nodes; i++) print "at 0 cut n1 n" i " for 2000"
    print "at 10000 join n" nodes
    for (i = 1; i <= nodes / 5; i++) print "at 10000 drain n" i
  }' > script

  "$PROGRAM" script --trace > out
  test "$(grep -c ' drained$' out)" = $((nodes / 5))
  test "$(grep -c ' 0 ranges, 0 rows, 0 bytes, out of service$' out)" = $((nodes / 5))
  test "$(tail -n 1 out | awk '{ print $1 }')" -lt 20000

  # No range has more than 248 bytes, so no two nodes in service may differ by more.
  tr -d , < out | awk '/^  n[0-9]+ .* bytes$/ {
    rows += $4
    if (least == "" || $6 < least) least = $6
    if ($6 > most) most = $6
  } END { exit !(rows == 500000 && most - least <= 248) }'
done
