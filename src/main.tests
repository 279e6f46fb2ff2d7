// These tests run the real main on a simulated machine.
import server/scenarios { CommandResult, run_command, write_file }
import ./samples { script_of }

const orchard: [u8] = embed "../examples/orchard.txt"
const orchard_output: [u8] = embed "../examples/orchard.out"
const replacement: [u8] = embed "../examples/replace.txt"
const replacement_output: [u8] = embed "../examples/replace.out"
const readme: [u8] = embed "../README.md"

pub fn with_tool(scene: fn()) { scenarios.run(main, autostart: false, scene) }

// Runs the command on a script of these lines, which may have semicolons between them.
fn run_script(lines: Str, options: Str = "") -> CommandResult {
  run_command("- {options}", input: script_of(lines))
}

// Runs a script that has to succeed, and returns its summary without the heading.
fn summary_of(lines: Str) -> Text {
  ran = run_script(lines, "--summary")
  nodes = ran.stdout.trim_prefix("Nodes at the end\n")
  expect ran == CommandResult { stdout: "Nodes at the end\n{nodes}" }
  nodes
}

// Returns a line for each letter, which gives it a row of ten bytes.
fn rows_of_ten(keys: Str) -> Text { keys.char_list().map(key => "row {key} 123456789").join(";") }

// Returns a line for each letter, which deletes its row once the first splits are over.
fn deletes_of(keys: Str) -> Text {
  keys.char_list().map(key => "at 1000 bob: delete {key}").join(";")
}

// Returns the lines that `line` gives for each of these clients, from its number and its own key.
fn for_clients(count: Int, line: fn(Int, Str) -> Text) -> Text {
  List.filled_by(count, i => line(i, "k{i.zero_pad(6)}")).join(";")
}

// These tables split into ranges of two rows each.
const eight_rows = "split-at 40; {rows_of_ten("abcdefgh")}"
const sixteen_rows = "split-at 40; merge-below 15; {rows_of_ten("abcdefghijklmnop")}"

test "the example prints its tree, its crash and its scans" with scenarios {
  with_tool(() => {
    write_file("orchard", orchard)
    expect run_command("orchard") == CommandResult { stdout: orchard_output.utf8_lossy() }
    expect run_command("orchard --seed 2").stdout != orchard_output.utf8_lossy()

    timeline = run_command("orchard --trace").stdout
    expect timeline.contains("  1 ms: n1 split r1 at fig into r2 and r3\n")
    expect timeline.contains("n1 marked r4 released (n1 to n3, for a merge)\n")
    expect timeline.contains("n3 merged r4 and r5 into r8\n")
  })
}

test "the example of a pool prints what each node holds" with scenarios {
  with_tool(() => {
    write_file("replace", replacement)
    expect run_command("replace --summary")
      == CommandResult { stdout: replacement_output.utf8_lossy() }
  })
}

test "README.md shows each example's script and output in full" {
  file = each(orchard, orchard_output, replacement, replacement_output).utf8_lossy()
  indented = file.lines().map(line => if line.is_empty() { "\n" } else { "    {line}\n" })
  expect readme.utf8_lossy().contains(indented.join(""))
}

test "a row can't send escapes to the terminal" with scenarios {
  with_tool(() => {
    printed = run_script("split-at 9; merge-below 0; row a \u{1b}c; at 0 ann: scan")
    expect printed.stdout.ends_with("  a \u{fffd}c\n")
  })
}

test "a bad script exits with 1, and one that can't be read with 2" with scenarios {
  with_tool(() => {
    write_file("binary", [u8(255)])
    expect run_command("binary")
      == CommandResult { exit_code: 1, stderr: "ranges: the script isn't UTF-8\n" }
    expect run_script("page 0")
      == CommandResult { exit_code: 1, stderr: "ranges: line 1: `page` has to be at least 1\n" }
    expect run_command("missing.txt")
      == CommandResult { exit_code: 2, stderr: "ranges: \"missing.txt\": no such file or folder\n" }
  })
}

test "a wrong option exits with 2" with scenarios {
  with_tool(() => { expect run_command("- --sed 2").exit_code == 2 })
}

test "the timeline has each crash and restart, and a trap that was never sprung" with scenarios {
  with_tool(() => {
    given = "split-at 9; merge-below 0; at 5 crash n2 for 10; at 0 on merge copied crash both for 1"
    expect run_script(given, "--trace").stdout.ends_with("""
      Timeline
        5 ms: n2 crashed, until 15 ms
        15 ms: n2 restarted
        never happened: the crash on merge copied

      """)
  })
}

test "a script that would outlast the clock exits with 1" with scenarios {
  with_tool(() => {
    setup = "nodes 2; split-at 4; merge-below 3; row a v; row b v; at 100 bob: delete b;"
    traps = "at 0 on merge frozen crash both for 1000000000000000;".repeat(10_000)
    complaint = "ranges: the run would last more than 1000000000000000000 ms\n"
    expect run_script(setup + traps) == CommandResult { exit_code: 1, stderr: complaint }
  })
}

test "a summary is just what each node holds, even with a trace" with scenarios {
  with_tool(() => {
    write_file("orchard", orchard)
    expect run_command(each("orchard --summary", "orchard --trace --summary")).stdout == """
      Nodes at the end
        n1 0 ranges, 0 rows, 0 bytes
        n2 1 range, 2 rows, 22 bytes
        n3 2 ranges, 4 rows, 38 bytes

      """

    complaint = "ranges: line 1: `nodes` can be at most 200 with `--summary`\n"
    expect run_script("nodes 201; split-at 9; merge-below 0", "--summary")
      == CommandResult { exit_code: 1, stderr: complaint }
  })
}

test "a script in which a node joins lists the nodes after the ranges" with scenarios {
  with_tool(() => {
    given = "nodes 2; split-at 40; merge-below 0; {rows_of_ten("abcd")}; at 100 join n2"
    expect run_script(given).stdout == """
      Family tree
        r1 [..) 40 bytes, split on n1 at 1 ms
        ├─ r2 [..c) 20 bytes, lives on n1
        └─ r3 [c..) 20 bytes, lives on n1

      Ranges at the end
        r2 [..c) 2 rows on n1
        r3 [c..) 2 rows on n1

      Nodes at the end
        n1 2 ranges, 4 rows, 40 bytes
        n2 0 ranges, 0 rows, 0 bytes

      """

    expect run_script(given, "--trace").stdout.contains("  100 ms: n2 joined\n")
  })
}

test "a mistake about the nodes gives its line, and no results" with scenarios {
  with_tool(() => {
    (given, complaint) = each(
      (
        "nodes 2; split-at 40; merge-below 15; row a red; at 100 drain n1; at 100 join n2",
        "line 5: draining n1 would leave no node in service",
      ),
      (
        "split-at 40; merge-below 15; at 500 crash n4 for 10; at 100 drain n9; nodes 3",
        "line 3: there's no n4, since the last node is n3",
      ),
      (
        "nodes 201; split-at 40; merge-below 15; at 5 join n202; at 9 bob: put a",
        "line 5: expected `scan [from KEY] [to KEY]`, `put KEY VALUE` or `delete KEY`, but found `put a`",
      ),
    )

    expect run_script(given) == CommandResult { exit_code: 1, stderr: "ranges: {complaint}\n" }
  })
}

test "a node that's drained and joins again gets no range that wouldn't even the loads"
    with scenarios {
  with_tool(() => {
    setup = "nodes 2; split-at 40; merge-below 0; balance-within 0; row a red; row b go"
    given = "{setup}; at 60000 join n1; at 100 drain n1"
    expect run_script(given).stdout == """
      Family tree
        r1 [..) 7 bytes, lives on n2

      Ranges at the end
        r1 [..) 2 rows on n2

      Nodes at the end
        n1 0 ranges, 0 rows, 0 bytes
        n2 1 range, 2 rows, 7 bytes

      """

    timeline = run_script(given, "--trace").stdout
    expect timeline.contains("  100 ms: n1 began to drain\n")
    expect timeline.contains(" ms: n2 marked r1 arrived (n1 to n2, for a drain)\n")
    expect timeline.contains(" ms: n1 drained\n  60000 ms: n1 joined\n")
  })
}

test "a node that was cut off at the start shares its ranges afterward" with scenarios {
  with_tool(() => {
    cuts = "at 0 cut n1 n2 for 2000; at 0 cut n1 n3 for 2000; at 0 cut n1 n4 for 2000"
    lines = "{sixteen_rows}; nodes 4; balance-within 0; {cuts}"
    expect summary_of(lines) == """
        n1 2 ranges, 4 rows, 40 bytes
        n2 2 ranges, 4 rows, 40 bytes
        n3 2 ranges, 4 rows, 40 bytes
        n4 2 ranges, 4 rows, 40 bytes

      """

    expect run_script(lines, "--trace").stdout.contains(" released (n1 to n4, for a balance)\n")
  })
}

test "one node replaces another amid crashes and losses" with scenarios {
  with_tool(() => {
    lines = """
      nodes 3
      balance-within 0
      at 1000 join n3
      at 1000 on balance copied crash receiver for 300
      at 1000 lose 30% for 5000
      at 1000 duplicate 30% for 5000
      at 1010 drain n1
      at 1010 on drain released crash both for 400
      at 1020 ann: scan
      """

    expect run_script("{sixteen_rows}; {lines}", "--summary --trace").stdout == """
      Nodes at the end
        n1 0 ranges, 0 rows, 0 bytes, out of service
        n2 4 ranges, 8 rows, 80 bytes
        n3 4 ranges, 8 rows, 80 bytes

      """
  })
}

test "a node that's told to drain while it's down does so, and the rest merges" with scenarios {
  with_tool(() => {
    lines = "nodes 2; at 900 crash n2 for 5000; at 1000 drain n2; at 1100 drain n2"
    expect summary_of("{sixteen_rows}; {lines}; {deletes_of("bcdefghijklmno")}") == """
        n1 1 range, 2 rows, 20 bytes
        n2 0 ranges, 0 rows, 0 bytes, out of service

      """
  })
}

test "nothing moves between nodes that are within the tolerance" with scenarios {
  with_tool(() => {
    expect summary_of("{sixteen_rows}; nodes 2; balance-within 160; at 1000 join n2") == """
        n1 8 ranges, 16 rows, 160 bytes
        n2 0 ranges, 0 rows, 0 bytes

      """
  })
}

test "empty ranges merge away if the script asks, whatever counts as small" with scenarios {
  with_tool(() => {
    (lines, deleted, held) = each(
      ("merge-below 15; merge-empty", "cd", "3 ranges, 6 rows, 60 bytes"),
      ("merge-below 15", "cd", "4 ranges, 6 rows, 60 bytes"),
      ("merge-below 0; merge-empty", "abdegh", "2 ranges, 2 rows, 20 bytes"),
      (
        "merge-below 15; merge-empty; at 5000 bob: put c 123456789",
        "cdh",
        "3 ranges, 6 rows, 60 bytes",
      ),
    )

    expect summary_of("{eight_rows}; {deletes_of(deleted)}; nodes 1; {lines}") == "  n1 {held}\n"
  })
}

test "an empty range merges away amid balancing, crashes and losses" with scenarios {
  with_tool(() => {
    lines = """
      nodes 3
      merge-below 15
      merge-empty
      balance-within 0
      at 1000 on merge released crash both for 400
      at 1000 lose 30% for 5000
      at 1000 duplicate 30% for 5000
      at 1010 ann: scan
      """

    expect summary_of("{eight_rows}; {deletes_of("cd")}; {lines}") == """
        n1 1 range, 2 rows, 20 bytes
        n2 1 range, 2 rows, 20 bytes
        n3 1 range, 2 rows, 20 bytes

      """
  })
}

test "a table that loses all its rows during a drain ends as one range" with scenarios {
  with_tool(() => {
    lines = "nodes 2; merge-below 0; merge-empty; at 1010 drain n1"
    expect summary_of("{eight_rows}; {deletes_of("abcdefgh")}; {lines}") == """
        n1 0 ranges, 0 rows, 0 bytes, out of service
        n2 1 range, 0 rows, 0 bytes

      """
  })
}

test "an empty range's merge is printed like any other, with no list of nodes" with scenarios {
  with_tool(() => {
    given = "nodes 2; split-at 20; merge-below 0; {rows_of_ten("ab")}; at 100 bob: delete b"
    printed = run_script("{given}; merge-empty", "--trace").stdout
    expect printed.contains("└─ r3 [b..) 0 bytes, merged into r4 on n1 at ")
    expect printed.contains("  r2 + r3 = r4 [..) 10 bytes, lives on n1\n")
    expect printed.contains("n2 marked r3 released (n2 to n1, for a merge)\n")
    expect printed.ends_with("n1 merged r2 and r3 into r4\n")
    expect not printed.contains("Nodes at the end")
  })
}

test "a mistake in `merge-empty` gives its line, and no results" with scenarios {
  with_tool(() => {
    (given, complaint) = each(
      (
        "split-at 40; merge-empty; merge-below 15; merge-empty",
        "line 4: `merge-empty` is set twice",
      ),
      (
        "split-at 40; merge-below 15; merge-empty 1",
        "line 3: expected `merge-empty` with nothing after it, but found `merge-empty 1`",
      ),
    )

    expect run_script(given) == CommandResult { exit_code: 1, stderr: "ranges: {complaint}\n" }
  })
}

test "clients that share a key, or keep a queue, aren't confused by repeats" with scenarios {
  with_tool(() => {
    setup = "nodes 1; split-at 40; at 0 duplicate 50% for 2000"
    totals = for_clients(
      12,
      (i, key) => "at {100 * i} c{i}: put {key} v; at {100 * i} c{i}: put total {i}",
    )
    expect summary_of("{setup}; merge-below 0; {totals}") == "  n1 4 ranges, 13 rows, 103 bytes\n"

    queue = for_clients(
      12,
      (i, key) => "at {100 * i} c{i}: put {key} v; at {100 * i + 450} c{i}: delete {key}",
    )
    expect summary_of("{setup}; merge-below 15; merge-empty; at 0 delay 200 for 2000; {queue}")
      == "  n1 1 range, 0 rows, 0 bytes\n"
  })
}

test "a drain through long and short crashes is over before a join calls it off" with scenarios {
  with_tool(() => {
    long = "at 0 on drain copied crash receiver for 60000;".repeat(11)
    short = "at 660000 on drain frozen crash receiver for 10;".repeat(100)
    lines = "nodes 2; split-at 40; merge-below 0; row a v; at 100 drain n1; at 720000 join n1"
    expect summary_of(long + short + lines)
      == "  n1 0 ranges, 0 rows, 0 bytes\n  n2 1 range, 1 row, 2 bytes\n"
  })
}

test "neighbors merge past a silent node, before one of them grows again" with scenarios {
  with_tool(() => {
    crash = "at 900 crash n3 for 86400000"
    cuts = "at 900 cut n1 n3 for 86400000; at 900 cut n2 n3 for 86400000"
    emptied = "merge-below 0; merge-empty; at 1000 bob: delete e; at 60000 bob: put e v"
    shrunk = """
      merge-below 10
      at 500 bob: scan
      at 1000 bob: put d vvv
      at 2000 bob: put e v
      at 60000 bob: put d 1234567890123456789
      """

    lines = each("{crash}; {emptied}", "{cuts}; {emptied}", "{crash}; {shrunk}")
    rows = "abcde".char_list().map(key => "row {key} 1234567890123456789").join(";")
    expect summary_of("nodes 3; split-at 40; {rows}; {lines}") == """
        n1 1 range, 1 row, 20 bytes
        n2 1 range, 2 rows, 22 bytes
        n3 2 ranges, 2 rows, 40 bytes

      """
  })
}

test "clients in a pool wait for a crashed node, and get past a drained one" with scenarios {
  with_tool(() => {
    puts = for_clients(10, (i, key) => "at {20 * i} c{i}: put {key} v")
    outage = "at 0 join n1; at 0 crash n1 for 3600000"
    expect summary_of("nodes 4; split-at 400; merge-below 100; {outage}; {puts}") == """
        n1 1 range, 10 rows, 80 bytes
        n2 0 ranges, 0 rows, 0 bytes
        n3 0 ranges, 0 rows, 0 bytes
        n4 0 ranges, 0 rows, 0 bytes

      """

    retired = "at 100 drain n1; at 9000 crash n1 for 86400000"
    operations = "at 5000 bob: scan; at 10000 ann: put b v; at 70000 bob: put b vvv"
    expect summary_of("nodes 2; split-at 40; merge-below 0; row a v; {retired}; {operations}")
      == "  n1 0 ranges, 0 rows, 0 bytes, out of service\n  n2 1 range, 2 rows, 6 bytes\n"
  })
}
