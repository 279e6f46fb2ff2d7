# Splitting and merging ranges

This command simulates an ordered table that has outgrown one machine. Storage nodes each hold some
ranges of its keys. They split the ranges that grow too large and merge small neighbors, while
clients with outdated maps scan across them. Nodes can also join, drain and keep their loads even.

Use it to see how that all holds up when nodes crash and messages are lost. You give it a script of
rows, limits, clients and faults, and it prints the family tree of ranges and each scan's results.

## Running it
Build the command, and give it a script:

    stet build
    tmp/main examples/orchard.txt

That script is:

    # The table starts as one range on n1, and is already big enough to split.
    nodes 3
    split-at 40
    merge-below 15
    page 2

    row apple red
    row banana yellow
    row cherry red
    row damson purple
    row fig green
    row grape green
    row lemon yellow
    row mango orange

    # Ann learns the boundaries, which Bob's deletes then make outdated.
    at 100 ann: scan
    at 300 bob: delete banana
    at 300 bob: delete cherry

    # The merge is interrupted when one node has given its range up, and the other doesn't know yet.
    at 300 on merge released crash sender for 200
    at 390 ann: scan to grape

It prints:

    Family tree
      r1 [..) 81 bytes, split on n1 at 1 ms
      ├─ r2 [..fig) 41 bytes, split on n1 at 2 ms
      │  ├─ r4 [..cherry) 8 bytes, merged into r8 on n3 at 541 ms
      │  └─ r5 [cherry..fig) 12 bytes, merged into r8 on n3 at 541 ms
      └─ r3 [fig..) 40 bytes, split on n3 at 10 ms
         ├─ r6 [fig..lemon) 18 bytes, lives on n3
         └─ r7 [lemon..) 22 bytes, lives on n2
      r4 + r5 = r8 [..fig) 20 bytes, lives on n3

    Ranges at the end
      r8 [..fig) 2 rows on n3
      r6 [fig..lemon) 2 rows on n3
      r7 [lemon..) 2 rows on n2

    Crashes
      332 ms: n1 crashed on merge released, until 532 ms

    Scan of [..) by ann, 100 to 155 ms: 8 rows, 4 pages, 5 refusals, 0 retries
      apple red
      banana yellow
      cherry red
      damson purple
      fig green
      grape green
      lemon yellow
      mango orange

    Scan of [..grape) by ann, 390 to 566 ms: 3 rows, 2 pages, 5 refusals, 3 retries
      apple red
      damson purple
      fig green

`[fig..lemon)` is the keys from fig up to, but not including, lemon. A merged range has two parents,
so it starts a tree of its own. A node refuses a request if the client's map is outdated, or if it's a
write to a range that's moving.

| Argument | What it does |
|-|-|
| `-` | In place of a file's name, it reads the script from standard input. |
| `--trace` | It also lists each split, merge, stage of a move and change of a node's service. |
| `--summary` | It prints only what each node holds at the end, for at most 200 nodes. |
| `--seed N` | It chooses other delays and losses. The same script and seed always give the same run. |

The command exits with 1 for a mistake in the script, and with 2 for a wrong option or a file that
can't be read.

## Scripts
Lines may come in any order, though those with equal times act in their order. One that starts with `#`
is a comment. Keys and values are single words, and a row's size is the bytes of both. Times are
simulated milliseconds.

| Line | Meaning |
|-|-|
| `split-at BYTES` | A range of this size or more splits. Required. |
| `merge-below BYTES` | Neighbors merge if each is below this, and their sum is below `split-at`. Required. |
| `merge-empty` | A range with no rows merges with any neighbor that's below `split-at`, whatever `merge-below` is. |
| `nodes N` | The nodes are n1 to nN. The default is 3. |
| `page N` | A scan gets up to N rows for each request. The default is 10. |
| `balance-within BYTES` | Turns balancing on. Ranges move until every two nodes in service are even. |
| `row KEY VALUE` | A row of the first range, which is on n1. |
| `at T NAME: scan [from KEY] [to KEY]` | The client NAME scans, up to but not including `to`. |
| `at T NAME: put KEY VALUE`, `at T NAME: delete KEY` | It writes. |
| `at T join n4` | The node goes into service, and any unfinished drain is called off. |
| `at T drain n2` | The node goes out of service, and moves its ranges to nodes that are in it. |
| `at T crash n2 for MS` | The node loses its memory, and comes back with its disk. |
| `at T cut n1 n2 for MS` | The two nodes can't reach each other. |
| `at T lose 30% for MS`, `at T duplicate 30% for MS` | Messages are lost, or arrive twice. |
| `at T delay 200 for MS` | Each message is up to 200 ms late. |
| `at T on merge STAGE crash WHO for MS` | Crashes the `sender`, `receiver` or `both`, when a merge's move next reaches the stage. `on split`, `on drain` and `on balance` do that for their moves. |

### Pools
A script with `join`, `drain` or `balance-within` has a *pool* of at most 200 nodes.

A node starts in service, unless it isn't n1 and its earliest `join` or `drain` is a `join`. One that's
down obeys those lines when it restarts. A drain can't leave no node in service. A node is *drained*
once it has no range and nobody needs it, and can then be switched off.

A node's load is the bytes of its rows. Two nodes are *even* if their loads differ by at most
`balance-within`, or if the fuller has no nonempty range that's smaller than the difference.

This script has a pool:

    # n3 starts out of service, and takes over from n1.
    nodes 3
    split-at 20
    merge-below 0
    balance-within 0

    row apple red
    row banana yellow
    row cherry red
    row damson purple

    at 100 join n3
    at 200 drain n1

`tmp/main examples/replace.txt --summary` prints the list below. A pool's full output has it too.

    Nodes at the end
      n1 0 ranges, 0 rows, 0 bytes, out of service
      n2 2 ranges, 2 rows, 24 bytes
      n3 2 ranges, 2 rows, 17 bytes

## How it works
A split or a merge is one write to one node's disk. Ranges get between nodes by a *move*: a split
sends its right half away, and the smaller of two small neighbors goes to the other's node. Drains
and balancing use the same moves.

| Stage | What has happened |
|-|-|
| `frozen` | The sender takes no more writes for the range, and sends a copy. |
| `copied` | The receiver has saved the copy, doesn't serve it, and keeps asking for a verdict. |
| `released` | The sender has given the range up. From this write on, it's the receiver's. |
| `arrived` | The receiver has heard so, and serves it. |
| `canceled` | The sender timed out before releasing, and keeps the range. |

A sender's crash also cancels its open moves, but `--trace` and `on` lines don't count that as a stage.

There's no central map. A request names the range that the client expects, and a refusal carries the
node's newest route for that key. A scan resumes from a key, so it survives any change of boundaries.

A range remembers each client's latest write to each of its keys, so that a repeat changes nothing. Those
records are in a tree (src/ledger.stet), which a split, a move or a merge doesn't have to go through.

With `merge-empty`, an empty range tells its neighbors' nodes that it's there. They save that, and pass
it on with a move, so a neighbor that's too large or out of service takes it in once it can.

In a pool, nodes poll each other for their service and loads, and send ranges only to those that answer.
A draining node fills the emptiest first. To balance N nodes, each gives an emptier one an Nth of their
difference, so together they don't overfill it, and the receiver checks each copy against its own load.

A map may name a node that's down, or drained and switched off, and so may a move that's not quite over.
So a merge, a drain or a client in a pool that gets no answer *broadcasts* its question to every node.
Only the node that has the key takes any notice. The simulation therefore delivers a broadcast to just
that one (src/locator.stet), where a real network would carry a message to each.

The nodes' rules are in src/node.stet and its parts, and the clients' are in
src/client.stet. Both take one input and return effects, which src/cluster.stet carries out.
A node keeps its ranges on a shelf (src/shelf.stet), and src/fleet.stet is all the nodes together.

## Limits
- An empty range doesn't merge with a single row of `split-at` bytes or more, even with `merge-empty`.
- When a fifth node joins four even ones that hold 512 equal ranges, its share takes at most 204 moves.
  That bound doesn't cover heavy loss.
- With `balance-within`, a drain may pass over the emptiest node, though the loads still end even.
- Lasting faults among 200 balancing nodes can take minutes to run, since each node polls every other.
- A long `delay` can lengthen a freeze well after it's over. The sender keeps its longer timeout until
  it releases a range or crashes.
- With no pool, a client may wait for a down node that its map names, even if its keys have left.
- Lines with equal times act in their order, and two `on` lines for one stage take two moves.
- A write takes time in proportion to the rows in its range, and a crash to the number of ranges.

## What's proved, checked and tested
**Proved**, for every script and seed, whatever is lost, repeated, late or crashed:

| Rule | Claims |
|-|-|
| After every step, each key belongs to exactly one range, across all the nodes. A receiver's copy counts from the moment that it's released. | `Cluster`, with terms in ownership.stet |
| A finished scan has every row of its span that existed throughout it, once and in order, even one whose value changed. Each row that it has was in the table at some moment of the scan. | `Finished`, with terms in session.stet |
| No merge creates a range already big enough to split. | `range.merge`, `Node.try_merge` |
| Both ranges of a merge are below `merge-below`, unless the script has `merge-empty` and one has no bytes. | `Limits.should_merge`, which `range.merge` requires |
| No cut between rows is nearer to the middle byte than a split's. | `Range.split` |
| No split, move, merge or crash changes a row, or forgets that a write has been applied. | `Fleet.handle`, `Fleet.crash` |
| A write sets or deletes its own row, unless it's taken for a repeat, and the other rows stay. Once it's applied, a repeat of it changes nothing, wherever its key has gone. | `Range.apply`, `Fleet.handle` |
| A range recognizes no write to another range's keys. | `Range` |
| A node gives up keys only by releasing their move, and gains keys only from a released one. A move that's released or canceled stays so, and a frozen range doesn't change. | `Node.handle`, with terms in duties.stet |
| A node serves a request if it has the key in the range that the client expects, unless it's a write to a frozen range. It refuses all others that it's given, which leaves out broadcasts for other nodes' keys. | `Node.handle` |
| No key is ever on a drained node, or on its way to or from one by a released move. | `Cluster`, with terms in ownership.stet |
| A node out of service saves no new copy of a range. Only a `join` or a `drain` puts it in or out of service, and a drained node stays so until it's told to join, even if it crashes. | `Node.handle`, `Node.crash` |

Where the proofs stop:
- They say what never goes wrong, and not that anything gets done. A run that panicked or never
  ended, or nodes that never split, merged, drained or balanced, would break none of them.
- They start from the script as it was read, and end before printing. That the nodes get the script's
  rows, limits, joins and drains, and the clients its operations, is only tested.
- That the output shows what really happened is only tested. That goes for the family tree, the
  scans and their times, and the line of `--trace` that says that a node is drained.
- They don't rule out that a node takes a new write for a repeat, and so tells the client that it's
  done without applying it. That no write is lost that way is only tested.
- They assume that a node saves each step's changes all at once, so a crash comes between two steps.
  That a script's faults really happen is only tested.
- They say nothing of time or memory. That each record of a write is stored just once is only tested.
- That a broadcast reaches the node that has its key is only tested, against asking every node.
- A scan's "throughout" runs from its first request to its last page.
- The code and the claims share a few small definitions, so a mistake in one could get past the proofs.
  The main ones say what keys a span has (`Span.has`, `is_before`), when a range is frozen
  (`Sender.is_frozen`) and when a move is released (`Sender.verdict`). Tests check those against examples.

**Checked on every run**, after each crash and at the end: an audit of all the disks, written apart
from the proof, finds each key in exactly one range. The program panics if not. Tests give it disks
with a key in two ranges and in none.

**Only tested.** Over three thousand random scripts, with concurrent clients and every kind of fault,
test the rules below. They also run the audit after every step, and judge each scan by what the
clients saw.
- After the faults, every operation finishes, and nothing is left to split or merge. With
  `merge-empty`, no empty range is left beside one that's below `split-at`.
- After the faults, every node out of service is drained and, with balancing, every two in service are
  even. All that still gets done if each node is switched off as soon as it's drained.
- Only a range that's big enough splits.
- A write that has finished is seen by later scans, until another replaces it.

Those are in src/runs/storms.tests. The other tests go by subject:

| What they test | Where |
|-|-|
| Each fault does what its line says. | src/cluster.tests |
| A move is finished after a crash at any of its stages. | src/runs/recovery.tests |
| Crashes delay a run only in proportion to their lengths, in a thousand mixes of long and short. | src/runs/crash_costs.tests |
| A silent node holds up no move between others, and drained nodes cost a client at most two retries a range. | src/runs/silent_nodes.tests |
| Nodes join and drain, a fifth node gets its share in at most 204 moves, and empty ranges merge away. | drains.tests, balancing.tests and empty_ranges.tests, in src/runs |
| Four times the clients take under six times the work, in sixty patterns of writes. Waiting clients cost under twice as much in a pool of 200 nodes as with none. `merge-empty` costs no message while no range is empty. | src/runs/work.tests |
| The command prints what it should, down to each time and count, and this page's examples run as shown. | src/main.tests and src/transcripts.tests |
| Each part works by itself, such as a node's timeouts, the reading of scripts and the map of routes. | Beside that part's code |
| The built program takes seconds for large inputs, such as 150,000 clients, 5,000 nodes, or 100,000 rows that are emptied by blocks. | The scripts in test/ |

`stet prove --thorough` checks the proofs, and `stet test --thorough --scripts` runs all the tests.

## Speed
These figures were measured by hand, and are only rough. No test measures memory.

| Run | Cost |
|-|-|
| Two million rows split, and are scanned. | 6 seconds |
| 40,000 clients each add a row and update a shared one. | 80 MB |
| 150,000 clients append rows to 200 balancing nodes. | 12 seconds |
| Half a million rows in 16,384 ranges settle on 50 nodes. | 2 seconds |
| The same rows settle in 131,072 ranges. | 10 seconds |
| 200 nodes settle through a lasting `delay 300`, or a `lose 100%` of 10^12 ms. | 20 to 30 seconds |
