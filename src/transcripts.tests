// These tests give the command's whole output, with every time and count. Each message takes
// a random time, so a change that sends one more, or sends two in another order, is likely to show.
import server/scenarios { CommandResult, run_command }
import ./main { with_tool }

test "keys go by their bytes, a large row stays whole, and a backward scan is empty"
    with scenarios {
  with_tool(() => {
    given = """
      nodes 1
      split-at 6
      merge-below 0
      page 2
      row z v
      row B v
      row a v
      row é 123456789
      at 100 ann: scan from a
      at 200 ann: scan from z to a
      """

    printed = """
      Family tree
        r1 [..) 17 bytes, split on n1 at 1 ms
        ├─ r2 [..é) 6 bytes, split on n1 at 2 ms
        │  ├─ r4 [..a) 2 bytes, lives on n1
        │  └─ r5 [a..é) 4 bytes, lives on n1
        └─ r3 [é..) 11 bytes, lives on n1

      Ranges at the end
        r4 [..a) 1 row on n1
        r5 [a..é) 2 rows on n1
        r3 [é..) 1 row on n1

      Scan of [a..) by ann, 100 to 120 ms: 3 rows, 2 pages, 2 refusals, 0 retries
        a v
        z v
        é 123456789

      Scan of [z..a) by ann, 200 to 200 ms: 0 rows, 0 pages, 0 refusals, 0 retries

      """

    expect run_command("-", input: given) == CommandResult { stdout: printed }
  })
}

test "a scan waits out a merge whose two nodes both crash" with scenarios {
  with_tool(() => {
    given = """
      nodes 2
      split-at 8
      merge-below 5
      page 1
      row a v
      row b v
      row c v
      row d v
      at 50 ann: scan
      at 200 bob: delete d
      at 200 on merge released crash both for 300
      at 250 ann: scan
      """

    printed = """
      Family tree
        r1 [..) 8 bytes, split on n1 at 1 ms
        ├─ r2 [..c) 4 bytes, merged into r4 on n1 at 525 ms
        └─ r3 [c..) 2 bytes, merged into r4 on n1 at 525 ms
        r2 + r3 = r4 [..) 6 bytes, lives on n1

      Ranges at the end
        r4 [..) 3 rows on n1

      Timeline
        1 ms: n1 split r1 at c into r2 and r3
        1 ms: n1 marked r3 frozen (n1 to n2, for a split)
        5 ms: n2 marked r3 copied (n1 to n2, for a split)
        7 ms: n1 marked r3 released (n1 to n2, for a split)
        12 ms: n2 marked r3 arrived (n1 to n2, for a split)
        212 ms: n2 marked r3 frozen (n2 to n1, for a merge)
        213 ms: n1 marked r3 copied (n2 to n1, for a merge)
        214 ms: n2 marked r3 released (n2 to n1, for a merge)
        214 ms: n2 crashed on merge released, until 514 ms
        214 ms: n1 crashed on merge released, until 514 ms
        514 ms: n2 restarted
        514 ms: n1 restarted
        524 ms: n1 marked r3 arrived (n2 to n1, for a merge)
        525 ms: n1 merged r2 and r3 into r4

      Scan of [..) by ann, 50 to 86 ms: 4 rows, 4 pages, 2 refusals, 0 retries
        a v
        b v
        c v
        d v

      Scan of [..) by ann, 250 to 602 ms: 3 rows, 3 pages, 2 refusals, 6 retries
        a v
        b v
        c v

      """

    expect run_command("- --trace --seed 7", input: given) == CommandResult { stdout: printed }
  })
}

test "an empty range merges once its large neighbor shrinks, though that one's node has crashed"
    with scenarios {
  with_tool(() => {
    given = """
      nodes 2
      split-at 8
      merge-below 0
      merge-empty
      row a 1234567
      row b v
      at 100 bob: delete b
      at 500 crash n1 for 10
      at 1000 bob: put a 123456
      """

    printed = """
      Family tree
        r1 [..) 10 bytes, split on n1 at 1 ms
        ├─ r2 [..b) 7 bytes, merged into r4 on n1 at 1028 ms
        └─ r3 [b..) 0 bytes, merged into r4 on n1 at 1028 ms
        r2 + r3 = r4 [..) 7 bytes, lives on n1

      Ranges at the end
        r4 [..) 1 row on n1

      Timeline
        1 ms: n1 split r1 at b into r2 and r3
        1 ms: n1 marked r3 frozen (n1 to n2, for a split)
        5 ms: n2 marked r3 copied (n1 to n2, for a split)
        8 ms: n1 marked r3 released (n1 to n2, for a split)
        11 ms: n2 marked r3 arrived (n1 to n2, for a split)
        500 ms: n1 crashed, until 510 ms
        510 ms: n1 restarted
        1018 ms: n2 marked r3 frozen (n2 to n1, for a merge)
        1023 ms: n1 marked r3 copied (n2 to n1, for a merge)
        1024 ms: n2 marked r3 released (n2 to n1, for a merge)
        1027 ms: n1 marked r3 arrived (n2 to n1, for a merge)
        1028 ms: n1 merged r2 and r3 into r4

      """

    expect run_command("- --trace", input: given) == CommandResult { stdout: printed }
  })
}

test "a pool of one node splits and restarts, and moves nothing" with scenarios {
  with_tool(() => {
    given = """
      nodes 1
      split-at 4
      merge-below 0
      balance-within 0
      row a v
      row b v
      at 50 join n1
      at 100 crash n1 for 20
      at 0 on balance copied crash both for 5
      """

    printed = """
      Family tree
        r1 [..) 4 bytes, split on n1 at 1 ms
        ├─ r2 [..b) 2 bytes, lives on n1
        └─ r3 [b..) 2 bytes, lives on n1

      Ranges at the end
        r2 [..b) 1 row on n1
        r3 [b..) 1 row on n1

      Nodes at the end
        n1 2 ranges, 2 rows, 4 bytes

      Timeline
        1 ms: n1 split r1 at b into r2 and r3
        100 ms: n1 crashed, until 120 ms
        120 ms: n1 restarted
        never happened: the crash on balance copied

      """

    expect run_command("- --trace", input: given) == CommandResult { stdout: printed }
  })
}

test "a scan gets past three drained nodes, though the one on its map is down" with scenarios {
  with_tool(() => {
    given = """
      nodes 4
      split-at 40
      merge-below 0
      row a v
      at 0 drain n2
      at 0 drain n3
      at 100 drain n1
      at 500 crash n1 for 86400000
      at 1000 ann: scan
      """

    printed = """
      Family tree
        r1 [..) 2 bytes, lives on n4

      Ranges at the end
        r1 [..) 1 row on n4

      Nodes at the end
        n1 0 ranges, 0 rows, 0 bytes, out of service
        n2 0 ranges, 0 rows, 0 bytes, out of service
        n3 0 ranges, 0 rows, 0 bytes, out of service
        n4 1 range, 1 row, 2 bytes

      Timeline
        0 ms: n2 began to drain
        0 ms: n2 drained
        0 ms: n3 began to drain
        0 ms: n3 drained
        100 ms: n1 began to drain
        112 ms: n1 marked r1 frozen (n1 to n4, for a drain)
        115 ms: n4 marked r1 copied (n1 to n4, for a drain)
        117 ms: n1 marked r1 released (n1 to n4, for a drain)
        119 ms: n4 marked r1 arrived (n1 to n4, for a drain)
        124 ms: n1 drained
        500 ms: n1 crashed, until 86400500 ms
        86400500 ms: n1 restarted

      Scan of [..) by ann, 1000 to 1106 ms: 1 row, 1 page, 1 refusal, 2 retries
        a v

      """

    expect run_command("- --trace", input: given) == CommandResult { stdout: printed }
  })
}

test "a balance is made again after its sender crashes" with scenarios {
  with_tool(() => {
    given = """
      nodes 2
      split-at 4
      merge-below 0
      balance-within 0
      row a v
      row b v
      at 100 join n2
      at 100 on balance copied crash sender for 200
      """

    printed = """
      Family tree
        r1 [..) 4 bytes, split on n1 at 1 ms
        ├─ r2 [..b) 2 bytes, lives on n2
        └─ r3 [b..) 2 bytes, lives on n1

      Ranges at the end
        r2 [..b) 1 row on n2
        r3 [b..) 1 row on n1

      Nodes at the end
        n1 1 range, 1 row, 2 bytes
        n2 1 range, 1 row, 2 bytes

      Timeline
        1 ms: n1 split r1 at b into r2 and r3
        100 ms: n2 joined
        132 ms: n1 marked r2 frozen (n1 to n2, for a balance)
        133 ms: n2 marked r2 copied (n1 to n2, for a balance)
        133 ms: n1 crashed on balance copied, until 333 ms
        333 ms: n1 restarted
        402 ms: n1 marked r2 frozen (n1 to n2, for a balance)
        403 ms: n2 marked r2 copied (n1 to n2, for a balance)
        406 ms: n1 marked r2 released (n1 to n2, for a balance)
        409 ms: n2 marked r2 arrived (n1 to n2, for a balance)

      """

    expect run_command("- --trace", input: given) == CommandResult { stdout: printed }
  })
}
