import ./node { Stage }
import ./samples { rows_of }
import ./script { Victim }

// Four rows of two bytes each, which split into [..c) on n1 and [c..) on n2.
const four_rows = "nodes 2; split-at 8; merge-below 5; page 1; row a v; row b v; row c v; row d v"

// Runs these lines, which have semicolons between them, with an audit after every step.
fn run_lines(lines: Str, seed: u64 = 1) -> Cluster {
  var cluster = Cluster(script.parse(lines.replace(";", "\n")), seed)
  while cluster.step() { cluster.check_ownership() }
  cluster
}

fn Cluster.layout(self) -> Text {
  @holdings().map(holding => "{holding.range.span} n{holding.node}").join(", ")
}

test "a client with the first map finds the new boundary through refusals" {
  cluster = run_lines("{four_rows}; at 100 ann: scan")
  expect cluster.layout() == "[..c) n1, [c..) n2"
  expect cluster.finished[0].outcome == Outcome { rows: rows_of("a b c d"), pages: 4, refusals: 2 }
}

test "a merge finishes after a crash at any of its stages" {
  stage = each(Stage.frozen, :copied, :released, :arrived)
  trap = "at 0 on merge {stage.name} crash {each(Victim.all).name} for {each(0, 3, 500)}"
  cluster =
    run_lines("{four_rows}; {trap}; at 100 bob: delete d; at 110 bob: scan", u64(each(0..4)))
  expect cluster.traps.is_empty()
  expect cluster.layout() == "[..) n1"
  expect cluster.finished[1].outcome.rows == rows_of("a b c")
}

test "a split doesn't wait for a node that is down" {
  cluster = run_lines("{four_rows}; at 0 crash n2 for 5000; at 2 bob: put d w")
  expect cluster.layout() == "[..c) n1, [c..) n1"
  expect cluster.finished[0].ended < 200
}

test "a short outage doesn't end a long one" {
  cluster = run_lines("{four_rows}; at 0 crash n1 for 900; at 5 crash n1 for 5; at 6 ann: scan")
  expect cluster.finished[0].ended > 900
}

test "the longest faults take little work" {
  longest = network.max_millis
  fault = each(
    "crash n1",
    "crash n2",
    "cut n1 n2",
    "lose 100%",
    "lose 90%",
    "delay 900",
    "delay {longest}",
  )
  cluster = run_lines(
    "{four_rows}; at {each(0, 4, 100, 115, 120)} {fault} for {longest}; at 100 bob: delete d"
  )
  expect cluster.holdings().size == 1

  // To outlast the longest delay, a move's timeout doubles up to 45 times, with retries for each.
  expect cluster.appointments_made < if fault == "delay {longest}" { 45 * 1000 } else { 5000 }
}
