// Tests that a node that's down, cut off or switched off holds up only the moves that involve it.
import random
import ../cluster { is_node_up, nodes_of, run_until }
import ../limits { Limits }
import ../network
import ../routes { NodeId }
import ./helpers {
  drained_at, equal_ranges, four_rows, last_event_time, layout_of, moves_of, retire, run_lines,
  start, tides,
}

test "a split doesn't wait for a node that is down" {
  cluster = run_lines("{four_rows}; at 0 crash n2 for 5000; at 2 bob: put d w")
  expect layout_of(cluster) == "[..c) n1, [c..) n1"
  expect cluster.finished[0].ended < 200
}

test "a node that is down for a day doesn't hold up writes to another" {
  puts = List.filled_by(200, i => "at 0 ann: put k{i.zero_pad(3)} v").join(";")
  cluster = run_lines("nodes 2; split-at 40; merge-below 0; at 0 crash n2 for 86400000; {puts}")
  expect cluster.finished[199].ended < 10_000
}

test "no write waits long for a node that has never had a range" (seed: u64) {
  var dice = random.new(seed)
  nodes = dice.between(2, 5)
  split_at = dice.between(4, 12)
  limits = "nodes {nodes}; split-at {split_at}; merge-below {dice.between(0, split_at)}"
  outage = "at 0 crash n{dice.between(2, nodes)} for {network.max_millis}"
  cluster = run_lines("{limits}; {outage}; {tides(3)}", seed)
  expect cluster.finished.all(done => done.ended - done.began < 1000)
}

test "a node that is down or cut off doesn't hold up a merge between two others" {
  rows = "row a v; row b v; row c v; row d v; row e v"
  lines = "nodes 3; split-at 4; merge-below 0; merge-empty; {rows}; at 1000 bob: delete e"
  outage = each(
    "at 900 crash n3 for 86400000",
    "at 900 cut n1 n3 for 86400000; at 900 cut n2 n3 for 86400000",
  )

  var cluster = start("{lines}; {outage}; {each("", "at 0 join n1")}")
  run_until(edit cluster, 2000)
  expect layout_of(cluster).ends_with("[d..) n2")
}

test "nodes that are down or cut off hold up only the merges that involve them" {
  set_time_limit(120s)
  seed = u64(each(0..300))
  var dice = random.new(seed)
  nodes = try dice.choice([3, 4, 5, 8, 200])
  limits = Limits { split_at: 24, merge_below: 10 * dice.below(2), merge_empty: dice.chance(0.7) }
  var lines: List<Text> = ["nodes {nodes}", "split-at 24", "merge-below {limits.merge_below}"]
  if limits.merge_empty { lines.push("merge-empty") }
  if nodes < 200 and dice.chance(0.3) { lines.push("at 0 join n1") }
  for i in 10..74 {
    lines.push("row k{i} v")
    if dice.chance(0.7) { lines.push("at 1000 c{i}: delete k{i}") }
  }

  // The outages begin while the deletes and their merges are under way.
  var silent = Set<NodeId>()
  for _ in 0..nodes.ceil_div(4) {
    id = dice.between(1, nodes)
    silent.add(id)
    from = dice.between(950, 1100)
    if nodes == 200 or dice.chance(0.5) {
      lines.push("at {from} crash n{id} for 86400000")
    } else {
      for other in 1..=nodes { lines.push("at {from} cut n{id} n{other} for 86400000") }
    }
  }

  var cluster = start(lines.join(";"), seed)
  run_until(edit cluster, 10_000)

  // A range may also be stuck on its way from a silent node.
  served = cluster.holdings().filter(holding => {
    not silent.has(holding.node)
      and nodes_of(cluster).get(holding.node)?.ranges.by_start.has(holding.range.span.start) == true
  })

  for i in 1..served.size {
    (left, right) = (served[i - 1].range, served[i].range)
    if left.span.end == right.span.start { expect not limits.should_merge(left.bytes, right.bytes) }
  }
}

test "a node that is down or cut off doesn't hold up another's drain" {
  fault = "at {each(0, 400)} {each("crash n3", "cut n1 n3")} for {network.max_millis}"
  cluster = run_lines("nodes 3; {equal_ranges(16)}; {fault}; at 500 drain n1")
  expect drained_at(cluster, 1) is some(time) and time < 550
}

test "a node that is down or cut off doesn't hold up the balancing of the others" {
  fault = each(
    "crash n2",
    "cut n2 n5",
    "on balance copied crash sender",
    "on balance released crash sender",
  )
  var cluster = start(
    "nodes 5; {equal_ranges(512)}; balance-within 0; at 4000 {fault} for 1000000; at 5000 join n5"
  )
  run_until(edit cluster, 20_000)
  var served = List<Int>()
  for id, holder in nodes_of(cluster) {
    if is_node_up(cluster, id) and (id != 2 or not fault.starts_with("cut")) {
      served.push(holder.ranges.by_start.size)
    }
  }

  expect served.size == 4 and try served.max() - try served.min() <= 1
}

test "a client loses at most two retries for each range, however many nodes are switched off" {
  cluster = run_lines("nodes 30; {equal_ranges(16)}; {retire(1, 28, 500)}; at 2000 ann: scan")
  outcome = cluster.finished[0].outcome
  expect outcome.rows.size == 32 and outcome.retries <= 2 * 16
}

test "no merge waits for a node that is drained and switched off" {
  deletes = List.filled_by(32, i => "at 2000 bob: delete k{i.zero_pad(4)}").join(";")
  lines = "nodes 8; {equal_ranges(16)}; {retire(1, 4, 500)}; {deletes}"
  cluster = run_lines(lines, u64(each(0..10)))
  expect cluster.holdings().size == 1
  expect try last_event_time(cluster) < 10_000
}

test "no drain waits for the verdict of a node that is drained and switched off" {
  // n2 saves a copy from n1, and is down until n1 has sent the range to n3 and been switched off.
  trap = "at 0 on drain copied crash receiver for 5000"
  drain = "at {each(3000, 9000, 1_000_000)} drain n2"
  cluster =
    run_lines("nodes 3; split-at 9; merge-below 0; row a v; {trap}; {retire(1, 1, 100)}; {drain}")
  expect moves_of(cluster, :drain, :copied).map(move => move.to) == [2, 3]
  expect try drained_at(cluster, 1) < 1100
  began = cluster.history.first_where(
    entry => entry.node == 2 and entry.incident == :did(:service(:draining))
  )
  expect try drained_at(cluster, 2) < try began?.time + 100
}

test "no drain waits for the confirmation of a node that is drained and switched off" {
  // n1 is down when n2 confirms the move, and stays so until n2 has passed the range on.
  trap = "at 0 on drain arrived crash sender for 5000"
  lines = "nodes 3; split-at 9; merge-below 0; row a v; {trap}; at 100 drain n1"
  cluster = run_lines("{lines}; {retire(2, 2, 200)}")
  expect moves_of(cluster, :drain, :arrived).map(move => move.to) == [2, 3]
  expect try drained_at(cluster, 2) < 1200 and try drained_at(cluster, 1) < 5300
}
