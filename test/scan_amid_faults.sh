#!/bin/sh
# Runs the built program on a large table. Most of its rows are deleted amid faults while a scan is
# under way, and that scan has to return all the others once, in order.
set -eu

awk 'BEGIN {
  print "nodes 7\nsplit-at 400\nmerge-below 150\npage 5"
  for (i = 0; i < 50000; i++) {
    printf "row k%05d %s\n", i, i % 10 ? "doomed" : "kept"
    if (i % 10) printf "at 1000 writer%d: delete k%05d\n", i / 1000, i
  }
  for (i = 0; i < 20; i++) {
    printf "at %d on merge released crash both for 200\n", i * 500
    printf "at %d on merge copied crash sender for 200\n", i * 500 + 250
  }
  print "at 0 lose 5% for 60000\nat 0 duplicate 10% for 60000"
  print "at 0 ann: scan"
}' > script

"$PROGRAM" script > out
sed '1,/^Scan of/d' out > scanned
LC_ALL=C sort -c -u scanned
awk '$3 == "kept" { print "  " $2, $3 }' script > expected
grep ' kept$' scanned | diff expected -

test "$(grep -c ' crashed on merge ' out)" = 60
test "$(grep -c ' = r' out)" -gt 1000

# The same script and seed give the same run.
"$PROGRAM" - < script | cmp - out
