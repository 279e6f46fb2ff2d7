// Runs storms, which are random scripts, and checks every rule in each. The checks are written
// apart from the nodes' code and its claims, so that one slip can't change both.
import ../client { Outcome }
import ../cluster { Cluster, Finished, crash_now, has_step_before, nodes_of }
import ../handoff { Move, Purpose }
import ../network
import ../node { Stage }
import ../pool { Order, Service }
import ../routes { NodeId }
import ../samples { script_of }
import ../script { Script }
import ./helpers { loads_of, moves_of, one_row, ranges_on, run_lines, start }
import ./storm_scripts { pool_script, storm_keys, stormy_script }

// A value that a key took at some moment strictly between two times. With none, it had no row.
data Change { value: Text?, began: Int, ended: Int }

// Returns each value that a key may have had during a scan, going only by what the clients saw.
fn possible_values(given: Script, all: [Finished], key: Str, scan: Finished) -> List<Text?> {
  at_first = given.rows.first_where(row => row.key == key)?.value
  var changes: List<Change> = [Change { value: at_first, began: -2, ended: -1 }]
  for done in all {
    if done.operation is :write(write) and write.key == key {
      changes.push(Change { value: write.value, began: done.began, ended: done.ended })
    }
  }

  changes
    .filter(change => change.began < scan.ended)
    .filter(
      change => not changes.any(later => change.ended <= later.began and later.ended <= scan.began)
    )
    .map(change => change.value)
}

test "the storms let a scan see a write that overlaps it, and no undone or later one" {
  lines = "{one_row}; at 100 bob: put a w; at 0 ann: scan; at 100 ann: scan; at 200 ann: scan"
  given = script.parse(script_of(lines))
  all = run_lines(lines).finished
  allowed = all
    .filter(done => done.client == "ann")
    .map(scan => possible_values(given, all, "a", scan).map(value => value else "none").join(" "))
  expect allowed == ["v", "v w", "w"]
}

fn check_scan(given: Script, all: [Finished], scan: Finished) {
  :scan(span) = scan.operation else return
  rows = scan.outcome.rows
  for i in 1..rows.size { expect rows[i - 1].key < rows[i].key }
  expect rows.all(row => storm_keys.has(row.key))

  for key in storm_keys {
    found = rows.first_where(row => row.key == key)?.value
    if key < span.start or (span.end is some(end) and key >= end) {
      expect found is none
    } else {
      expect possible_values(given, all, key, scan).any(value => value == found)
    }
  }
}

// Checks how a storm went, once it's over.
fn check_calm(given: Script, cluster: Cluster) {
  expect cluster.finished.size == given.steps.count(step => step.action is :operate(_, _))
  for done in cluster.finished { check_scan(given, cluster.finished, done) }

  split_at = given.limits.split_at
  for entry in cluster.history {
    if entry.incident is :did(:merge(_, _, merged)) { expect merged.bytes < split_at }
    if entry.incident is :did(:split(parent, _, _)) { expect parent.bytes >= split_at }
    if entry.incident is :did(:merge(left, right, _))
        and max(left.bytes, right.bytes) >= given.limits.merge_below {
      expect given.limits.merge_empty and min(left.rows, right.rows) == 0
    }
  }

  // Nothing is left to split or merge.
  ranges = cluster.holdings().map(holding => holding.range)
  expect ranges.all(held => held.bytes < split_at or held.rows == 1)
  for i in 1..ranges.size {
    (left, right) = (ranges[i - 1].bytes, ranges[i].bytes)
    expect max(left, right) >= given.limits.merge_below or left + right >= split_at
    if given.limits.merge_empty and min(ranges[i - 1].rows, ranges[i].rows) == 0 {
      expect left + right >= split_at
    }
  }
}

// Returns the orders that the script gives a node, in the order that they act.
fn orders_for(given: Script, id: NodeId) -> List<Order> {
  given.steps.sorted_by(step => step.time).filter_map(step => {
    if step.action is :order(named, order) and named == id { order } else { none }
  })
}

// Goes by the history alone. A node saves no copy while it's out of service. While it's drained, it
// has no range, and is at neither end of a move that has been released and hasn't arrived.
fn check_services(given: Script, cluster: Cluster) {
  var services = Map<NodeId, Service>(), on_the_way = Set<Move>()
  for id in 2..=given.node_count {
    if orders_for(given, id).first() == :join { services[id] = :drained }
  }

  for entry in cluster.history {
    service = services.get(entry.node) else :in_service
    :did(event) = entry.incident else continue
    if service is :drained { expect event == :service(:in_service) }
    match event {
      :service(next) => services[entry.node] = next
      :move(_, :copied) => expect service is :in_service
      :move(move, :frozen) => if move.purpose is :drain | :balance {
        expect (move.purpose is :drain) == (service is :draining)
      }
      :move(move, :released) => _ = on_the_way.add(move)
      :move(move, :arrived) => _ = on_the_way.swap_remove(move)
      else => {}
    }

    for move in on_the_way {
      expect services.get(move.from) != :drained and services.get(move.to) != :drained
    }
  }

  expect on_the_way.is_empty()
  for id in 1..=given.node_count {
    is_out = orders_for(given, id).last() == :drain
    expect (services.get(id) else :in_service) == if is_out { :drained } else { :in_service }
    expect cluster.is_in_service(id) == not is_out
    if is_out { expect ranges_on(cluster, id) == 0 }
  }
}

fn check_even(given: Script, cluster: Cluster) {
  tolerance = given.pool?.balance_within else {
    expect moves_of(cluster, :balance, :frozen).is_empty()
    return
  }

  loads = loads_of(cluster)
  for holding in cluster.holdings() {
    for other in 1..=given.node_count {
      if not cluster.is_in_service(other) { continue }
      difference = loads[holding.node - 1] - loads[other - 1]
      bytes = holding.range.bytes
      expect difference <= tolerance or bytes == 0 or bytes >= difference
    }
  }
}

fn check_storm(seed: u64, more_lines: Str = "") -> Cluster {
  text = "{stormy_script(seed)}\n{more_lines}"
  cluster = run_lines(text, seed)
  check_calm(script.parse(text), cluster)
  expect nodes_of(cluster).all((_, holder) => holder.receiver.copies.is_empty())
  cluster
}

// Switches each node off once it's drained for good, if asked. All has to be done before it's back.
fn check_pool_storm(seed: u64, switches_off: Bool, more_lines: Str = "") -> Cluster {
  text = "{pool_script(seed)}\n{more_lines}"
  given = script.parse(text)
  var cluster = start(text, seed)
  while has_step_before(cluster, 2_000_000) {
    _ = cluster.step()
    cluster.check_ownership()
    if switches_off
        and cluster.history.last() is some(entry)
        and entry.incident == :did(:service(:drained)) {
      id = entry.node
      will_join =
        given.steps.any(step => step.time >= cluster.now and step.action == :order(id, :join))
      if not will_join { crash_now(edit cluster, id, network.max_millis) }
    }
  }

  check_calm(given, cluster)
  check_services(given, cluster)
  check_even(given, cluster)
  cluster.run()
  expect nodes_of(cluster).all((_, holder) => holder.receiver.copies.is_empty())
  expect cluster.history.all(entry => entry.time < 2_000_000 or entry.incident is :restarted)
  cluster
}

test "every rule holds in a storm of writes, scans and faults" (seed: u64) { _ = check_storm(seed) }

test "every rule holds in a storm in which nodes join and drain" (seed: u64, switches_off: Bool) {
  _ = check_pool_storm(seed, switches_off)
}

test "every rule holds in a storm in which empty ranges merge" (seed: u64, switches_off: Bool) {
  _ = check_storm(seed, "merge-empty")
  _ = check_pool_storm(seed, switches_off, "merge-empty")
}

test "the rules hold in a fixed set of storms, which crash merges at every stage" {
  set_time_limit(120s)
  var crashes = Map<Stage, Int>()
  for seed in 0..1000 {
    for entry in check_storm(u64(seed)).history {
      if entry.incident is :crashed(_, some(trap)) and trap.purpose is :merge {
        crashes.increment(trap.stage)
      }
    }
  }

  for stage in Stage.all { expect (crashes.get(stage) else 0) >= 50 }
}

test "the rules hold in a fixed set of storms, which crash drains and balances at every stage" {
  set_time_limit(120s)
  var crashes = Map<(Purpose, Stage), Int>()
  for seed in 0..1000 {
    for entry in check_pool_storm(u64(seed), switches_off: seed % 2 == 0).history {
      if entry.incident is :crashed(_, some(trap)) { crashes.increment((trap.purpose, trap.stage)) }
    }
  }

  for stage in Stage.all {
    expect (crashes.get((:drain, stage)) else 0) >= 30
    expect (crashes.get((:balance, stage)) else 0) >= 30
  }
}

test "the rules hold in a fixed set of storms, where empty ranges merge with middling ones" {
  set_time_limit(120s)
  has_pool = each(false, true)
  var merges = 0
  for seed in 0..500 {
    cluster = if has_pool {
      check_pool_storm(u64(seed), seed % 2 == 0, "merge-empty")
    } else {
      check_storm(u64(seed), "merge-empty")
    }

    merges += cluster.history.count(entry => {
      entry.incident is :did(:merge(left, right, _))
        and max(left.bytes, right.bytes) > cluster.script.limits.merge_below
    })
  }

  expect merges >= 500
}

fn Cluster.outcomes(self) -> List<(Int, Outcome)> {
  @finished.map(done => (done.ended, done.outcome))
}

test "each kind of fault changes how many of the storms go" {
  set_time_limit(120s)
  kind = each(" crash n", " cut ", " lose ", " duplicate ", " delay ", " on ")
  changed = List.filled_by(40, i => u64(i)).count(seed => {
    text = stormy_script(seed)
    without = text.lines().filter(line => not line.contains(kind)).join("\n")
    run_lines(without, seed).outcomes() != run_lines(text, seed).outcomes()
  })

  expect changed >= 5
}
