// What the tests of whole runs share: ways to run a script, pieces of scripts, and ways to read how
// a run went. Those that have to see inside a cluster are in ../cluster.tests.
import ../cluster { Cluster }
import ../handoff { Move, Purpose }
import ../network
import ../node { Stage }
import ../routes { NodeId }
import ../samples { script_of }
import ../script
import ./storm_scripts { storm_keys }

// Returns a cluster that is about to run these lines, which have semicolons between them.
pub fn start(lines: Str, seed: u64 = 1) -> Cluster { Cluster(script.parse(script_of(lines)), seed) }

// Runs the lines with an audit after every step.
pub fn run_lines(lines: Str, seed: u64 = 1) -> Cluster {
  var cluster = start(lines, seed)
  while cluster.step() { cluster.check_ownership() }
  cluster
}

pub const one_row = "nodes 1; split-at 100; merge-below 0; row a v"

// Four rows of two bytes each, which split into [..c) on n1 and [c..) on n2.
pub const four_rows =
  "nodes 2; split-at 8; merge-below 5; page 1; row a v; row b v; row c v; row d v"

// The ranges of `four_rows`, though neither is ever small.
pub const never_small = "{four_rows.replace("below 5", "below 0")}; merge-empty"

// Empties [c..), in either of those tables.
pub const empty_right = "at 100 bob: delete c; at 100 bob: delete d"

// Returns the limits and rows of a table that splits into this many ranges of 20 bytes, if that's a
// power of two.
pub fn equal_ranges(count: Int) -> Text {
  rows = List.filled_by(2 * count, i => "row k{i.zero_pad(4)} vvvvv")
  "split-at 40; merge-below 15; {rows.join(";")}"
}

// A pool in which n4 replaces n1.
pub const reshuffle = "nodes 4; balance-within 0; at 100 join n4; at 100 drain n1"

// Returns the lines that drain these nodes, and switch them off a second later.
pub fn retire(first: Int, last: Int, time: Int) -> Text {
  lines = List.filled_by(last - first + 1, i => {
    "at {time} drain n{first + i}; at {time + 1000} crash n{first + i} for {network.max_millis}"
  })

  lines.join(";")
}

// Returns the puts and deletes of one client, which make the same ranges split and merge many
// times.
pub fn tides(count: Int) -> Text {
  puts = storm_keys.map(key => "at 0 ann: put {key} v;").join("")
  deletes = storm_keys.map(key => "at 0 ann: delete {key};").join("")
  (puts + deletes).repeat(count)
}

// Returns each range and its node, as in "[..c) n1, [c..) n2".
pub fn layout_of(cluster: Cluster) -> Text {
  cluster.holdings().map(holding => "{holding.range.span} n{holding.node}").join(", ")
}

pub fn ranges_on(cluster: Cluster, id: NodeId) -> Int {
  cluster.holdings().count(holding => holding.node == id)
}

// Returns the bytes on each node, from n1 on.
pub fn loads_of(cluster: Cluster) -> List<Int> {
  held = cluster.holdings()
  List.filled_by(cluster.script.node_count, i => {
    held.filter(holding => holding.node == i + 1).sum(holding => holding.range.bytes)
  })
}

// Returns the moves that have reached a stage, for this purpose.
pub fn moves_of(cluster: Cluster, purpose: Purpose, stage: Stage) -> List<Move> {
  cluster.history.filter_map(entry => {
    :did(:move(move, reached)) = entry.incident else return none
    if move.purpose == purpose and reached == stage { move } else { none }
  })
}

// Returns when the first range was served by a node that it had moved to, for this purpose.
pub fn first_arrival(cluster: Cluster, purpose: Purpose) -> Int? {
  cluster.history.first_where(
    entry => entry.incident is :did(:move(move, :arrived)) and move.purpose == purpose
  )?.time
}

// Returns when the node was last drained.
pub fn drained_at(cluster: Cluster, id: NodeId) -> Int? {
  cluster.history.last_where(
    entry => entry.node == id and entry.incident is :did(:service(:drained))
  )?.time
}

// Returns when a node last did anything, which leaves out crashes and restarts.
pub fn last_event_time(cluster: Cluster) -> Int? {
  cluster.history.last_where(entry => entry.incident is :did(_))?.time
}
