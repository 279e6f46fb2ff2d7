// Tests that crashes delay a run only in proportion to their lengths.
import random
import ../cluster { Cluster }
import ../handoff { Move, Purpose }
import ../node { Stage }
import ../script { Victim }
import ./helpers {
  drained_at, equal_ranges, four_rows, layout_of, loads_of, reshuffle, run_lines, tides,
}

// The time that a crash may cost is a few times its length, and a few timeouts.
fn allowance(crashes: Int, duration: Int) -> Int { crashes * (4 * duration + 200) }

test "a merge finishes soon after many short crashes of its receiver" {
  traps = "at 0 on merge frozen crash receiver for 10;".repeat(each(20, 60))
  cluster = run_lines("{four_rows}; {traps} at 100 bob: delete d")
  expect cluster.traps.is_empty() and layout_of(cluster) == "[..) n1"
  expect cluster.now < 10_000
}

test "waiting clients get through, though each one's write leads to a crash" {
  outages = "at 0 crash n1 for 5000; at 0 crash n2 for 86400000"
  traps = "at 0 on split frozen crash sender for 5000;".repeat(250)
  puts = List.filled_by(250, i => "at {10 * i} c{i}: put k{999 - i} v").join(";")
  cluster = run_lines("nodes 2; split-at 4; merge-below 0; {outages}; {traps} {puts}")
  expect cluster.finished[249].ended < 86_400_000
}

test "repeated crashes at any stage cost time in proportion to their lengths" {
  set_time_limit(120s)
  stage = "{each("split", "merge")} {each(Stage.all).name}"
  duration = each(0, 10, 300, 5000)
  traps = "at 0 on {stage} crash {each(Victim.all).name} for {duration};".repeat(70)
  lines = "nodes 3; split-at 8; merge-below 5; {tides(10)}"
  calm = run_lines(lines)
  cluster = run_lines(traps + lines)
  expect cluster.now < 2 * calm.now + allowance(70 - cluster.traps.size, duration)
}

test "repeated crashes cost a waiting crowd time in proportion to their lengths" {
  set_time_limit(120s)
  stage = "{each("split", "merge")} {each(Stage.all).name}"
  traps = "at 0 on {stage} crash {each(Victim.all).name} for 5000;".repeat(100)
  (gap, nodes) = each((0, 3), (10, 2), (40, 3))
  crowd = List.filled_by(100, i => {
    "at {gap * i} c{i}: put k{999 - i} v; at {gap * i} c{i}: delete k{999 - i};"
  })

  limits = "nodes {nodes}; split-at 6; merge-below 5; row z v"
  cluster = run_lines("{limits}; at 0 crash n1 for 20000; {traps} {crowd.join("")}")
  expect cluster.now < allowance(1, 20_000) + allowance(100 - cluster.traps.size, 5000)
}

test "repeated crashes of drains and balances cost time in proportion to their lengths" {
  set_time_limit(120s)
  stage = "{each("drain", "balance")} {each(Stage.all).name}"
  duration = each(0, 10, 300, 5000)
  traps = "at 100 on {stage} crash {each(Victim.all).name} for {duration};".repeat(70)
  cluster = run_lines("{traps} {reshuffle}; {equal_ranges(32)}; at 2000 join n1")
  expect loads_of(cluster) == [160, 160, 160, 160]
  expect cluster.now < 4000 + allowance(70 - cluster.traps.size, duration)
}

test "repeated crashes of empty ranges' merges cost time in proportion to their lengths" {
  set_time_limit(120s)
  duration = each(0, 300, 5000)
  trap = "at 0 on merge {each(Stage.all).name} crash {each(Victim.all).name} for {duration};"
  lines = "nodes 3; split-at 8; merge-below 0; merge-empty; {tides(10)}"
  cluster = run_lines(trap.repeat(70) + lines)
  expect cluster.holdings().size == 1
  expect cluster.now < 2 * run_lines(lines).now + allowance(70 - cluster.traps.size, duration)
}

test "short crashes after long ones don't delay a drain for long" {
  long = "at 0 on drain copied crash receiver for 60000;".repeat(11)
  short = "at 660000 on drain frozen crash receiver for 10;".repeat(100)
  lines = "nodes 2; split-at 40; merge-below 0; row a v; at 100 drain n1"
  cluster = run_lines(long + short + lines)
  expect cluster.traps.is_empty() and try drained_at(cluster, 1) < 720_000
}

test "short crashes don't hold up a run in which a range grew while its neighbor was down" {
  before = "at 50 bob: put a vv; at 100 bob: delete d; at 200 crash n2 for 5000"
  meanwhile = "at 300 bob: put a v; at 400 bob: put a vv"
  traps = "at 0 on merge frozen crash sender for 10;".repeat(60)
  cluster = run_lines("{traps} {four_rows}; {before}; {meanwhile}")
  expect cluster.now < allowance(1, 5000) + allowance(60 - cluster.traps.size, 10)
}

// Returns the writes that leave a range of `four_rows`, which has these two keys, with this size.
fn resize(time: Int, first: Str, second: Str, bytes: Int) -> Text {
  write = if bytes == 0 { "delete {first}" } else { "put {first} {"v".repeat(bytes - 1)}" }
  "at {time} bob: {write}; at {time} bob: delete {second}"
}

test "short crashes after a long one cost little, however the ranges changed size during it" {
  set_time_limit(120s)
  before = "at 50 bob: put a vvvv; {resize(100, "c", "d", each(0, 2, 4))}; at 200 crash n2 for 5000"
  meanwhile = "{resize(300, "a", "b", each(0, 2, 4))}; {resize(400, "a", "b", each(0, 2, 4, 7))}"
  trap = "at 200 on merge {each(Stage.all).name} crash {each(Victim.all).name} for 10;"
  cluster =
    run_lines("{trap.repeat(60)} {four_rows}; {each("", "merge-empty")}; {before}; {meanwhile}")
  expect cluster.now < allowance(1, 5000) + allowance(60 - cluster.traps.size, 10)
}

// Returns the longest time from a move's freeze to its release or its timeout.
fn Cluster.longest_freeze(self) -> Int {
  var began = Map<Move, Int>(), longest = 0
  for entry in @history {
    :did(:move(move, stage)) = entry.incident else continue
    since = began.get_or_insert(move, entry.time)
    if stage is :released | :canceled { longest = max(longest, entry.time - since) }
  }

  longest
}

// Returns a script that makes many moves for this purpose.
fn busy_with(purpose: Purpose) -> Text {
  match purpose {
    :split | :merge => "nodes 3; split-at 8; merge-below 5; merge-empty; {tides(5)}"
    :drain => "nodes 3; {equal_ranges(2)}; at 100 drain n1; at 100 drain n2"
    :balance => "{reshuffle}; {equal_ranges(8)}; at 2000 join n1"
  }
}

test "crashes cost time in proportion to their lengths, in any mix of long and short" {
  set_time_limit(120s)
  seed = u64(each(0..1000))
  var dice = random.new(seed)
  purpose = try dice.choice(Purpose.all)

  // Each batch of traps is set when the one before it could be over.
  var traps = "", time = 0
  for _ in 0..dice.between(2, 5) {
    (count, duration) =
      try dice.choice([(12, 60_000), (3, 3_600_000), (10, 300), (60, 10), (60, 0)])
    stage = try dice.choice(Stage.all)
    victim = try dice.choice(Victim.all)
    trap = "at {time} on {purpose.name} {stage.name} crash {victim.name} for {duration};"
    traps.add(trap.repeat(count))
    if dice.chance(0.5) { time += count * duration }
  }

  cluster = run_lines(traps + busy_with(purpose), seed)
  var allowed = 2 * run_lines(busy_with(purpose)).now, ended = 0
  for entry in cluster.history {
    ended = entry.time
    if entry.incident is :crashed(until, _) { allowed += allowance(1, until - entry.time) }
  }

  expect ended < allowed
  expect cluster.longest_freeze() <= 50  // The network is never slow, so no timeout grows.
}
