// Tests how much work a run takes, by counts that are the same on every machine.
import runtime
import ../cluster { run_and_count, run_until, steps_scheduled }
import ../network
import ./helpers { drained_at, equal_ranges, four_rows, loads_of, reshuffle, run_lines, start }

test "the longest faults take little work" {
  longest = network.max_millis
  fault = each(
    "crash n1",
    "crash n2",
    "cut n1 n2",
    "lose 100%",
    "lose 90%",
    "delay 900",
    "delay {longest}",
  )
  cluster = run_lines(
    "{four_rows}; at {each(0, 4, 100, 115, 120)} {fault} for {longest}; at 100 bob: delete d"
  )
  expect cluster.holdings().size == 1

  // To outlast the longest delay, a move's timeout doubles up to 45 times, with retries for each.
  expect steps_scheduled(cluster) < if fault == "delay {longest}" { 45 * 1000 } else { 5000 }
}

test "the longest faults take a pool little work" {
  set_time_limit(120s)
  longest = network.max_millis
  fault = each(
    "crash n1",
    "crash n4",
    "cut n1 n4",
    "lose 100%",
    "lose 90%",
    "delay 900",
    "delay {longest / 1000}",
  )
  lines = "{reshuffle}; {equal_ranges(8)}; at {each(0, 100, 115, 120)} {fault} for {longest}"
  cluster = run_lines(lines)
  expect loads_of(cluster).sorted() == [0, 40, 60, 60] and drained_at(cluster, 1) is not none
  expect steps_scheduled(cluster) < if fault.starts_with("delay") { 200_000 } else { 20_000 }
}

test "asking for empty ranges to merge costs no message if there are none" {
  lines = "{reshuffle}; {equal_ranges(32)}; at 0 delay 100 for 5000; at 900 bob: put k0007 w"
  expect steps_scheduled(run_lines("{lines}; merge-empty")) == steps_scheduled(run_lines(lines))
}

test "a scan costs a balanced pool no round of planning" {
  lines = "nodes 4; {equal_ranges(16)}; balance-within 0"
  var cluster = start("{lines}; at 100000 ann: scan")
  run_until(edit cluster, 100_000)
  expect run_and_count(edit cluster).node_timers == 0
  expect cluster.finished[0].outcome.rows.size == 32
}

// Returns how many steps of code it takes to run the lines. Unlike a time, that's always the same.
fn work_for(lines: Str) -> Int {
  var cluster = start(lines)
  before = runtime.read(:test_steps) else panic("a test counts its steps")
  cluster.run()
  (runtime.read(:test_steps) else panic("a test counts its steps")) - before
}

// The key that a client of a crowd writes: one of its own, or one that they all share.
type Target = rising | falling | scattered | lowest | highest

data Habit { target: Target, deletes: Bool }

// Returns the lines of a crowd whose clients start one after another, and all have these habits.
fn crowd_of(count: Int, habits: [Habit]) -> Text {
  var lines = List<Text>()
  for i in 0..count {
    for index, habit in habits {
      key = match habit.target {
        :rising => "k{i.zero_pad(6)}"
        :falling => "k{(count - 1 - i).zero_pad(6)}"
        :scattered => "k{(i * 7919 % count).zero_pad(6)}"
        :lowest => "count"
        :highest => "total"
      }

      write = if habit.deletes { "delete {key}" } else { "put {key} v" }
      lines.push("at {100 * i + 450 * index} c{i}: {write}")
    }
  }

  lines.join(";")
}

test "a run's work grows about in proportion to its clients, whichever keys they write" {
  set_time_limit(120s)
  own = Habit { target: each(Target.rising, :falling, :scattered), deletes: false }
  other = Habit { target: each(Target.all), deletes: each(false, true) }
  habits: List<Habit> = if each(false, true) {
    [own, other, Habit { ..own, deletes: true }]
  } else {
    [own, other]
  }

  limits = "split-at 40; merge-below 15; merge-empty"
  few = work_for("{limits}; {crowd_of(300, habits)}")
  expect work_for("{limits}; {crowd_of(1200, habits)}") < 6 * few
}

test "clients that wait cost about as much in a pool of 200 nodes as with no pool" {
  set_time_limit(120s)
  fault = each("crash n1", "lose 100%", "lose 80%", "delay 2000", "delay 1000000", "duplicate 100%")
  clients =
    each(crowd_of(300, [Habit { target: :rising, deletes: false }]), "at 0 ann: scan;".repeat(100))
  lines = "nodes 200; split-at 4000; merge-below 0; page 1; row a v; row b v; row c v; at 0 {fault} for 3600000"
  pool_alone = work_for("{lines}; at 0 join n1")
  expect work_for("{lines}; {clients}; at 0 join n1") - pool_alone
    < 2 * work_for("{lines}; {clients}")
}
