// Tests how nodes even their loads.
import ./helpers { equal_ranges, loads_of, run_lines, start }

test "balancing puts a bad start right, and without it nothing moves" {
  lines = "nodes 4; {equal_ranges(64)}; at 0 lose 100% for 2000"
  expect loads_of(run_lines("{lines}; balance-within 0")) == [320, 320, 320, 320]
  expect loads_of(run_lines("{lines}; at 9000 join n1")) == [1280, 0, 0, 0]
}

test "balancing goes no further than the tolerance asks" {
  (tolerance, given) = each((160, 0), (159, 20), (120, 20), (119, 40), (Int.max_value(), 0))
  lines = "nodes 2; {equal_ranges(8)}; balance-within {tolerance}; at 1000 join n2"
  expect loads_of(run_lines(lines)) == [160 - given, given]
}

test "balancing follows puts and deletes" {
  puts = List.filled_by(4, i => "at 1000 bob: put k000{i} {"v".repeat(14)}").join(";")
  lines = "nodes 2; {equal_ranges(8).replace("below 15", "below 0")}; balance-within 0"
  grown = loads_of(run_lines("{lines}; {puts}"))
  expect (grown[0] - grown[1]).abs() <= 20

  // All that's deleted is n2's, so n1 acts only because it's told.
  theirs = run_lines(lines).holdings().filter(holding => holding.node == 2)
  deletes = theirs.map(holding => "at 1000 bob: delete {max(holding.range.span.start, "k0000")}")
  expect loads_of(run_lines("{lines}; {deletes.join(";")}")) == [60, 60]
}

test "a fifth node gets its share of 512 ranges with few moves to spare" {
  set_time_limit(120s)
  fault = each("lose 0%", "lose 30%", "duplicate 50%", "delay 200")
  lines = "nodes 5; {equal_ranges(512)}; balance-within 0; at 5000 {fault} for 100000"
  var cluster = start("{lines}; at 5000 join n5", u64(each(0..3)))
  cluster.run()
  expect loads_of(cluster).sorted() == [2040, 2040, 2040, 2060, 2060]
  moved = cluster.history.count(
    entry => entry.time >= 5000 and entry.incident is :did(:move(_, :arrived))
  )
  expect moved <= if fault == "lose 0%" { 110 } else { 204 }
}
