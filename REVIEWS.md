# Reviews

## 2027-01-06, at a510382
Five bugs. None lost a row or gave a wrong scan.

### What I tried
- 360,000 random scripts with every kind of line, on up to 8 nodes, judged by a checker of my own: the
  scans, the final rows, drains, even loads, and nothing left to split or merge. None that finished was
  wrong, and those without `merge-empty` printed just what 5663c69 does. Thirteen passed my limit of 3
  seconds and weren't judged. I reran eight, which all had huge delays and ended in 4 to 30 seconds.
- A byte-order mark, CR LF, keys that look like keywords, non-ASCII rows, the largest numbers and ties.
- Some 35 large scripts: the ticket's blocks, logs, queues, rolling drains, partitions and delays.
  The times below are from single runs, with up to four at once on four cores.

### Bugs, worst first
**1. Clients that each add a row and update a shared one need gigabytes.**

    awk 'BEGIN { print "split-at 400\nmerge-below 100"; for (i = 0; i < 40000; i++)
      printf "at %d c%d: put k%06d v\nat %d c%d: put total %d\n", i*100, i, i, i*100, i, i }' | tmp/main -

The table ends at 320 KB, and the run should need about 110 MB, as it does if `total` is renamed `count`.
It took 5.8 GB. That grows with the square: 0.4 GB for 10,000 clients, and 1.5 GB for 20,000. At that
rate, the 150,000 clients that README.md mentions would need 80 GB, which I didn't try.

**2. With `merge-empty`, a queue of five rows takes minutes.**

    awk 'BEGIN { print "split-at 40\nmerge-below 15\nmerge-empty"; for (i = 0; i < 75000; i++)
      printf "at %d c%d: put k%06d v\nat %d c%d: delete k%06d\n", i*100, i, i, i*100+450, i, i }' | tmp/main -

There's no fault and no large range. It should take about 4 seconds, as it does without `merge-empty`,
or when 100 clients share the same writes. It took 167. That grows with the square too: 3 seconds for
10,000 clients, and 13 for 20,000.

**3. A node that's down holds up a merge between two others.**

    nodes 3
    split-at 4
    merge-below 0
    merge-empty
    row a v
    row b v
    row c v
    row d v
    row e v
    at 900 crash n3 for 86400000
    at 1000 bob: delete e

The empty `[e..)` is on n1, and its neighbor `[d..e)` is on n2. NOTES.md says that a node that's down
"holds up only the moves that involve it", so they should merge soon after 1,000 ms. They merged at
95,927,226 ms, once n3 was back. With `at 0 join n1` added, which changes no service, it's 1,134 ms.

**4. The ticket's 20,000 rows take minutes in a pool of 200 nodes with a lasting fault.**

    awk 'BEGIN { print "split-at 400\nmerge-below 100\nmerge-empty\nnodes 200\nbalance-within 0"
      print "at 4000 delay 2000 for 1000000000"
      for (i = 0; i < 20000; i++) { printf "row k%06d v\n", i
        if (int(i/200) % 2 == 0) printf "at 5000 c%d: delete k%06d\n", i/2000, i } }' | tmp/main -

With no fault it takes under a second, and README.md warns of only 20 to 30 seconds for long faults on 200
nodes. It took 187, and 175 without `merge-empty`. In place of the delay, an hour's partition took 73.
That's a line `at 4000 cut nA nB for 3600000` for each A in 1 to 100 and each B in 101 to 200.

**5. Under heavy loss, a fifth node's join takes more than 204 moves.**

    awk 'BEGIN { print "split-at 16\nmerge-below 0\nnodes 5\nbalance-within 0"
      print "at 100000 join n5\nat 100000 lose 80% for 100000"
      for (i = 0; i < 512; i++) printf "row k%06d v\n", i }' | tmp/main - --trace --seed 6

Four nodes hold 128 equal ranges each before the join. NOTES.md says that "at most 204 move", with no
exception for faults, and README.md counts that in moves. After the join, 247 moves arrive, of 149
different ranges. Of 200 seeds, 23 pass 204. None does at a loss of 30%, 50% or 70%.

### For the owner to decide
- **A slow network that's long over can block writes for over an hour.** NOTES.md has the rule, that a late
  answer lengthens later timeouts. Take `nodes 2`, `split-at 4`, `merge-below 0`, `row a v`, `row b v` and
  `at 0 delay 3600000 for 2`. At 10000000, `crash n2 for 100` and `bob: put c v`. At 10000200,
  `bob: put c w`. By then nothing is down or slow, but that range stays frozen for 84 minutes.
- **The order of lines matters when their times are equal,** though README.md says that they may come in
  any order. A request `at 100` escapes `at 100 lose 100% for 100000` if its line is the earlier. One
  put's split came at 105 ms that way, and at 112,258 ms with the two lines swapped.
- **An empty range between single rows of `split-at` bytes stays,** even with `merge-empty`. That's the
  open question in NOTES.md, and it behaves as described there.

## 2027-01-07, at 0b21f26
Three more bugs. None lost a row. The code hasn't changed since the review above, so its five still stand.

### What I tried
- 63,400 random scripts on up to 20 nodes, judged by a checker of my own. Nothing in them was wrong.
  - In 20,600, faults lasted up to 10^15 ms. I replayed `--trace` against the family tree and the final
    ranges. Four, all with `delay 10000` on 20 nodes, passed my limit of 8 seconds, weren't judged, and
    ended within 15 on a rerun.
  - In 12,800, judged the same way, each node was switched off once it was drained. Nothing stalled.
  - In 30,000, one or two nodes of a pool were down for years. The others still merged, drained and evened out.
- The 204 moves under delays, duplicates, cuts and crashes, and the two retries a range past drained nodes.
- The example cut short at every byte, given twice, read through a link and fed its own output. Also odd
  spaces, lone CRs, control characters and wrong options.
- Some 40 large scripts: bursts of clients, skewed sizes, long keys, mass drains and clients in large pools.
  The times below are from single runs.

### Bugs, worst first
**1. Clients that have to wait in a pool of 200 nodes make a run take minutes.**

    awk 'BEGIN { print "split-at 400\nmerge-below 100\nnodes 200\nat 0 join n1\nat 0 crash n1 for 3600000"
      for (i = 0; i < 10000; i++) printf "at %d c%d: put k%06d v\n", i*20, i, i }' | tmp/main -

    awk 'BEGIN { print "split-at 400\nmerge-below 100\nnodes 200\nat 0 join n1"
      print "at 4000 delay 2000 for 1000000000\nat 5000 ann: scan"
      for (i = 0; i < 500000; i++) printf "row k%06d v\n", i }' | tmp/main -

The first is 10,000 puts and one crash, and the second is one scan. They should take about 2 and 4 seconds,
as they do without `at 0 join n1`, which changes no service. They took 121 and 219. NOTES.md warns only of
a high count of refusals, and README.md of 20 to 30 seconds. Unlike bug 4 above, neither balances.
It needs no fault, either: the first script with 150,000 clients, and `balance-within 1000` in place of
its join and its crash, took 68 seconds, against 9 with none of the three.

**2. After a few long crashes, each crash of 10 ms delays a drain by 102 seconds.**

    awk 'BEGIN { print "nodes 2\nsplit-at 40\nmerge-below 0\nrow a v\nat 100 drain n1"
      for (i = 0; i < 11; i++) print "at 0 on drain copied crash receiver for 60000"
      for (i = 0; i < 100; i++) print "at 660000 on drain frozen crash receiver for 10" }' | tmp/main - --trace

Rule 7 in NOTES.md says that repeated crashes delay a run only in proportion to their lengths. The long ones
alone delay this drain by 11 minutes, and the short ones alone by 8 seconds, so n1 should be drained at
about 670,000 ms. It was drained at 10,903,303 ms, after three hours. With 200 short crashes, which last 2
seconds in all, it's 21,146,310 ms. This is like the slow network in the list above, but has only crashes.

**3. With `balance-within`, a drain can give everything to a full node, and nothing to an empty one.**

    awk 'BEGIN { print "nodes 4\nsplit-at 16\nmerge-below 0\nbalance-within 5000"
      print "at 1000 join n4\nat 4500 ann: scan\nat 5000 drain n2"
      for (i = 0; i < 256; i++) printf "row k%06d v\n", i }' | tmp/main - --summary --seed 11

NOTES.md says that a drain sends each range to the emptiest node in service that answers. There's no fault,
and n4 has been in service and empty for 4 seconds. So n1, n3 and n4 should end with 85, 86 and 85 ranges, as
they do without the `balance-within` line. All 86 of n2's went to n1, and they ended with 170, 86 and 0.
Of 200 seeds, 10 leave n4 empty. None does without the line.

### For the owner to decide
- **With no pool, a client can wait out a crash of a node that has none of its keys.** Take `nodes 200`,
  `split-at 16`, `merge-below 0`, rows `k000000` to `k000003` with the value `v`, `at 900 crash n1 for 86400000`
  and `at 1000 ann: scan from k000003`. That row is on n92, which is up, but the scan ends at 86,664,652 ms.
  With `at 0 join n1` added, it ends at 1,110 ms. No rule promises better.
- **Two `on` lines for one stage take two moves.** README.md says that each crashes when a move "next reaches
  the stage". With `on split frozen crash sender for 100`, `on split frozen crash receiver for 5000` and one
  split, the second "never happened". So a script can't crash both ends of a move for different times by `on`.
- **A `join` can miss a drain's move by an instant.** NOTES.md says that it cancels the open ones, but one may
  still be released in the same millisecond, after `joined` in the trace. I saw no harm come of it.
