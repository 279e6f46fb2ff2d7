#!/bin/sh
# Has clients wait in a pool of 200 nodes: for a crashed node, for a slow network, and while they follow
# a table that's being balanced. Each run takes seconds, or minutes if a retry costs 200 messages.
set -eu
ulimit -t 60

# Runs the lines in $1, and the rows or puts that come on standard input.
run() {
  { printf 'split-at 400\nmerge-below 100\nnodes 200\n%b\n' "$1"; cat; } | "$PROGRAM" - > out
}

puts() {
  awk -v count="$1" 'BEGIN { for (i = 0; i < count; i++) printf "at %d c%d: put k%06d v\n", 20 * i, i, i }'
}

rows() { awk '/ rows? on n/ { sum += $3 } END { print sum }' out; }

puts 10000 | run 'at 0 join n1\nat 0 crash n1 for 3600000'
test "$(rows)" = 10000

awk 'BEGIN { for (i = 0; i < 500000; i++) printf "row k%06d v\n", i }' |
  run 'at 0 join n1\nat 4000 delay 2000 for 1000000000\nat 5000 ann: scan'
grep -q '^Scan of .*: 500,000 rows' out

puts 150000 | run 'balance-within 1000'
test "$(rows)" = 150000
