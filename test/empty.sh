#!/bin/sh
# Deletes every other block of 200 rows from a large table, and then all of its rows, amid faults.
# No empty range may be left, unless it's the only range. Each run takes a few seconds.
set -eu
ulimit -t 60

# Deletes one in every $1 blocks, with the lines in $2.
run() {
  awk -v every="$1" -v lines="$2" 'BEGIN {
    print "split-at 400\nmerge-below 0\n" lines
    for (i = 0; i < 100000; i++) {
      printf "row k%06d v\n", i
      if (int(i / 200) % every == 0) printf "at 5000 c%d: delete k%06d\n", i / 2000, i
    }
    print "at 5000 lose 10% for 20000\nat 5000 on merge released crash both for 300"
    print "at 10000000 ann: scan"
  }' | "$PROGRAM" - > out
}

empty_ranges() { awk '/ 0 rows on n/ { count++ } END { print count + 0 }' out; }

run 2 'nodes 7'
test "$(empty_ranges)" -gt 500

for lines in 'nodes 300' 'nodes 7\nbalance-within 0\nat 6000 drain n1\nat 6000 join n7'; do
  run 2 "merge-empty\\n$lines"
  test "$(empty_ranges)" = 0
  grep -q '^Scan of .*: 50,000 rows' out

  run 1 "merge-empty\\n$lines"
  grep -q '\[\.\.) 0 rows on n' out
done
