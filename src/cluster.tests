// Tests that the simulation does what a script says: a plain run, network faults, crashes, traps
// and broadcasts. The other tests of whole runs are in runs/, by subject. They see inside a cluster
// only by the `pub` helpers here.
import ./handoff { Purpose }
import ./node { Node }
import ./runs/helpers { first_arrival, four_rows, layout_of, one_row, run_lines, start }
import ./runs/storm_scripts { pool_script, storm_keys }
import ./samples { rows_of }
import ./script { Victim }

pub fn has_step_before(cluster: Cluster, time: Int) -> Bool {
  cluster.agenda.peek() is some(next) and next.time < time
}

pub fn run_until(edit cluster: Cluster, time: Int) {
  while has_step_before(cluster, time) { _ = cluster.step() }
}

pub data Counts { requests: Int = 0, replies: Int = 0, copies: Int = 0, node_timers: Int = 0 }

// Runs to the end, and counts the messages that arrive and the timers that go off on the way.
pub fn run_and_count(edit cluster: Cluster) -> Counts {
  var counts = Counts {}
  while cluster.agenda.peek() is some(next) {
    if next.due is :node_message(_, :request(_)) { counts.requests += 1 }
    if next.due is :client_input(_, :reply(_)) { counts.replies += 1 }
    if next.due is :node_message(_, :peer(_, :copy_of(_, _))) { counts.copies += 1 }
    if next.due is :node_timer(_, _, _) { counts.node_timers += 1 }
    _ = cluster.step()
  }

  counts
}

pub fn nodes_of(cluster: Cluster) -> read Map<NodeId, Node> { cluster.fleet.nodes }

pub fn replace_node(edit cluster: Cluster, take node: Node) {
  id = node.id
  cluster.fleet.nodes[id] = node
}

pub fn is_node_up(cluster: Cluster, id: NodeId) -> Bool { cluster.is_up(id) }

// Returns how many messages, timers and other steps have been scheduled so far.
pub fn steps_scheduled(cluster: Cluster) -> Int { cluster.appointments_made }

pub fn crash_now(edit cluster: Cluster, id: NodeId, duration: Int) {
  cluster.act(:crash(id, duration))
}

test "a client with the first map finds the new boundary through refusals" {
  cluster = run_lines("{four_rows}; at 100 ann: scan")
  expect layout_of(cluster) == "[..c) n1, [c..) n2"
  expect cluster.finished[0].outcome == Outcome { rows: rows_of("a b c d"), pages: 4, refusals: 2 }
}

test "a split's half stays if its copy can't reach the other node in time" {
  fault = each("cut n1 n2", "cut n2 n1", "lose 100%", "delay 1000000")
  expect layout_of(run_lines("{four_rows}; at 0 {fault} for 1000")) == "[..c) n1, [c..) n1"
}

test "a cut holds up a merge until it ends, and doesn't hold up clients" {
  cut = "at 100 cut {each("n1 n2", "n2 n1")} for 1000"
  cluster = run_lines("{four_rows}; {cut}; at 100 bob: delete d; at 100 bob: scan")
  expect cluster.finished.map(done => done.outcome.retries) == [0, 0]
  expect first_arrival(cluster, :merge) is some(time) and time > 1100
  expect layout_of(cluster) == "[..) n1"
}

test "a cut between other nodes changes nothing" {
  lines = "{four_rows.replace("nodes 2", "nodes 4")}; at 100 bob: delete d"
  calm = run_lines(lines)
  (a, b) = each((1, 2), (1, 3), (1, 4), (2, 3), (2, 4), (3, 4))
  is_in_the_way = calm.history.any(
    entry => entry.incident is :did(:move(move, _)) and (move.from, move.to) == (a, b)
  )
  expect (run_lines("{lines}; at 0 cut n{a} n{b} for 1000").history != calm.history)
    == is_in_the_way
}

test "a client's request, or just the reply to it, can be lost or late" {
  // The request is sent at 100 ms, and can't be answered before 101 ms.
  fault = "at {each(100, 101)} {each("lose 100%", "delay 1000000")} for 1000"
  expect run_lines("{one_row}; {fault}; at 100 ann: scan").finished[0].ended > 1100
}

test "a network fault ends on time" {
  duration = each(100, 101)
  cluster = run_lines("{one_row}; at 0 lose 100% for {duration}; at 100 ann: scan")
  expect cluster.finished[0].outcome.retries == duration - 100
}

// Returns how many requests, replies and copies of ranges arrive in a run.
fn arrivals(lines: Str) -> (Int, Int, Int) {
  var cluster = start(lines)
  counts = run_and_count(edit cluster)
  (counts.requests, counts.replies, counts.copies)
}

test "requests, replies and messages between nodes can all arrive twice" {
  lines = "{four_rows}; at 0 ann: put a w"
  expect arrivals(lines) == (2, 2, 1)
  expect arrivals("at 0 duplicate 100% for 1000; {lines}") == (4, 8, 2)
}

test "a short outage doesn't end a long one" {
  cluster = run_lines("{four_rows}; at 0 crash n1 for 900; at 5 crash n1 for 5; at 6 ann: scan")
  expect cluster.finished[0].ended > 900
}

test "a node that is down does nothing, even if it had set a timer" {
  cluster = run_lines("{four_rows}; at 0 crash n1 for 900")
  expect cluster.history.first_where(entry => entry.incident is :did(_))?.time == 901
}

test "a trap crashes whom it names, once, in the move that it names" {
  (victim, ends) = each((Victim.sender, "from"), (:receiver, "to"), (:both, "from to"))
  (purpose, from, to) = each((Purpose.split, 1, 2), (:merge, 2, 1))
  trap = "at 0 on {purpose.name} arrived crash {victim.name} for 7"
  cluster = run_lines("{four_rows}; {trap}; at 100 bob: delete d")
  arrival = try first_arrival(cluster, purpose)

  crashes = cluster.history.filter_map(entry => {
    if entry.incident is :crashed(until, _) { (Int(entry.node), entry.time, until) } else { none }
  })

  expect crashes
    == ends.words().map(end => (if end == "from" { from } else { to }, arrival, arrival + 7))
}

test "a crash makes a sender forget its open move, however soon it's back" {
  cluster = run_lines("{four_rows}; at 0 on split copied crash sender for 0")
  expect layout_of(cluster) == "[..c) n1, [c..) n1"
}

test "a node that a trap crashes doesn't send that turn's messages" {
  expect arrivals("{four_rows}; at 0 on split frozen crash sender for 0") == (0, 0, 0)
}

test "a broadcast is delivered to just the nodes that would heed it, if every one were asked" {
  set_time_limit(120s)
  seed = u64(each(0..100))
  var cluster = start("{pool_script(seed)}; merge-empty", seed)
  while cluster.step() {
    key = storm_keys[cluster.appointments_made % storm_keys.size]
    for place in [Place.at(key), :below(key)] {
      heeders =
        cluster.fleet.nodes.filter((id, holder) => cluster.is_up(id) and holder.heeds(place))
      expect heeders.keys() == if cluster.heeder(place) is some(id) { [id] } else { [] }
    }
  }
}

test "a broadcast doesn't cross a cut" {
  var cluster = start("{four_rows}; at 100 cut n1 n2 for 1000; at 100 bob: delete d")
  var broadcasts = 0
  run_until(edit cluster, 110)
  while cluster.agenda.peek() is some(next) and next.time < 1100 {
    expect next.due is not :node_message(_, :peer(_, _))  // It would have been answered.
    if next.due is :broadcast(_, _, _) { broadcasts += 1 }
    _ = cluster.step()
  }

  expect broadcasts > 0
}
