// Tests that a move is finished in the end, at whichever stage a crash interrupts it.
import ../cluster { Cluster }
import ../handoff { Purpose }
import ../node { Stage }
import ../samples { rows_of }
import ../script { Victim }
import ./helpers {
  drained_at, empty_right, first_arrival, four_rows, layout_of, loads_of, never_small, run_lines,
}

// Runs the lines with a crash in the first move for this purpose. The test is run for every stage
// and victim, and several lengths and seeds. The last operation is a scan, which finds these keys.
fn run_with_any_crash(purpose: Purpose, lines: Str, scanned: Str) -> Cluster {
  stage = each(Stage.frozen, :copied, :released, :arrived)
  crash = "crash {each(Victim.all).name} for {each(0, 3, 500)}"
  cluster = run_lines("at 0 on {purpose.name} {stage.name} {crash}; {lines}", u64(each(0..4)))
  expect cluster.traps.is_empty()
  expect cluster.finished.last()?.outcome.rows == rows_of(scanned)
  cluster
}

test "a merge finishes after a crash at any of its stages" {
  lines = "{four_rows}; at 100 bob: delete d; at 110 bob: scan"
  expect layout_of(run_with_any_crash(:merge, lines, scanned: "a b c")) == "[..) n1"
}

test "an empty range merges away after a crash at any stage of its move" {
  lines = "{never_small}; {empty_right}; at 110 bob: scan"
  expect layout_of(run_with_any_crash(:merge, lines, scanned: "a b")) == "[..) n1"
}

test "a drain finishes after a crash at any of its stages" {
  lines = "{four_rows}; at 100 drain n1; at 110 bob: scan"
  cluster = run_with_any_crash(:drain, lines, scanned: "a b c d")
  expect layout_of(cluster) == "[..c) n2, [c..) n2"
  expect try drained_at(cluster, 1) > try first_arrival(cluster, :drain)
}

test "a balance finishes after a crash at any of its stages" {
  lines = "{four_rows}; balance-within 0; at 100 join n2; at 120 bob: scan"
  expect loads_of(run_with_any_crash(:balance, lines, scanned: "a b c d")) == [4, 4]
}
