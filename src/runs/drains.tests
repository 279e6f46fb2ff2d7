// Tests how nodes join and drain.
import ../cluster { Cluster }
import ../routes { NodeId }
import ./helpers { drained_at, equal_ranges, four_rows, layout_of, moves_of, ranges_on, run_lines }

// Returns each change of a node's service, as in "100 draining".
fn Cluster.services(self, id: NodeId) -> Text {
  changes = @history.filter_map(entry => {
    if entry.node == id and entry.incident is :did(:service(service)) {
      "{entry.time} {service.name}"
    } else {
      none
    }
  })

  changes.join(", ")
}

// The last row, and with it the first split, comes at 1,000 ms.
const late_split =
  "nodes 2; split-at 8; merge-below 0; row a v; row b v; row c v; at 1000 bob: put d v"

test "a split sends its half to a node that has joined, once the news has got through" {
  (faults, node) = each(
    ("at 2000 join n2", "n1"),
    ("at 0 join n2", "n2"),
    ("at 0 join n2; at 0 cut n1 n2 for 500", "n2"),
    ("at 0 cut n1 n2 for 500; at 0 join n2; at 100 crash n2 for 600", "n2"),
    ("at 0 join n2; at 100 crash n1 for 10; at 100 lose 100% for 890", "n2"),
    ("at 0 lose 100% for 500; at 0 cut n1 n2 for 2000; at 0 join n2", "n1"),
  )

  cluster = run_lines("{late_split}; {faults}")
  expect layout_of(cluster) == "[..c) n1, [c..) {node}"
  expect moves_of(cluster, :split, :canceled).is_empty()
}

test "a node out of service ignores a copy from one that hasn't heard" {
  cluster = run_lines("{four_rows}; at 0 drain n2")
  expect moves_of(cluster, :split, :canceled).size == 1
    and moves_of(cluster, :split, :copied).is_empty()
  expect moves_of(run_lines("{late_split}; at 0 drain n2"), :split, :frozen).is_empty()
}

test "an order does nothing if it's in force already" {
  cluster = run_lines("{four_rows}; at 50 join n1; at 100 join n2; at 200 join n2")
  expect cluster.services(1) == "" and cluster.services(2) == "100 in_service"
}

test "a node that is down obeys its orders when it restarts, and no crash undoes them" {
  outages = "at 50 crash n2 for 100; at 120 crash n2 for 180; at 400 crash n2 for 10"
  cluster = run_lines("{four_rows}; {outages}; at 110 join n2; at 100 drain n2; at 130 drain n2")
  expect cluster.services(2).starts_with("300 draining, 300 in_service, 300 draining")
  expect not cluster.is_in_service(2)
}

test "a join brings on the merges that a node passed over while it was out of service" {
  orders = "at 90 cut n1 n2 for 20; at 100 drain n2; at 108 join n2"
  expect run_lines("{four_rows}; {orders}; at 92 bob: delete d").holdings().size == 1
}

test "a drain moves every range to the nodes in service, and then it's over" {
  cluster = run_lines("nodes 4; {equal_ranges(16)}; at 500 drain n1; at 500 drain n3")
  expect ranges_on(cluster, 2) == 8 and ranges_on(cluster, 4) == 8
  expect drained_at(cluster, each(1, 3)) is some(time) and time < 550
}

test "a node with nothing is drained at once, and one that starts out of service needs no drain" {
  cluster = run_lines("nodes 3; split-at 9; merge-below 0; at 5 drain n2; at 9 join n3")
  expect cluster.services(2) == "5 draining, 5 drained" and cluster.services(3) == "9 in_service"
}

test "a node isn't drained while a range that it has saved or released is on its way" {
  (trap, node) = each(("released crash sender", 2), ("copied crash receiver", 1))
  cluster = run_lines("{four_rows}; at 0 on split {trap} for 5000; at 100 drain n{node}")
  expect drained_at(cluster, node) is some(time) and time > 5000
}

test "a join calls off a drain, with the moves that it has begun" {
  cluster = run_lines("{four_rows}; at 100 drain n1; at {each(105, 112, 113)} join n1")
  expect layout_of(cluster) == "[..c) n1, [c..) n2" and drained_at(cluster, 1) is none
}

test "a draining node serves its ranges while nobody can take them" {
  lines = "{four_rows}; at 50 crash n2 for 5000; at 100 drain n1"
  cluster = run_lines("{lines}; at 200 bob: put a w; at 200 bob: scan to c")
  expect cluster.finished[1].ended < 300 and ranges_on(cluster, 1) == 0
}
