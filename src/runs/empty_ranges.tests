// Tests how empty ranges merge away, in a script with `merge-empty`.
import ./helpers { empty_right, last_event_time, never_small, retire, run_lines }

test "an empty range merges away, whenever its neighbor's node crashes or leaves service" {
  time = each(100..150)
  trouble = each("crash n1 for 10", "drain n1", "drain n1; at {time + 10} join n1")
  expect run_lines("{never_small}; {empty_right}; at {time} {trouble}").holdings().size == 1
}

test "an empty range stays beside a row that's big enough to split, until that changes" {
  lines = "{never_small}; at 20 bob: delete b; at 20 bob: put a 1234567; {empty_right}"
  (change, spans) =
    each(("put a 7654321", "[..c) [c..)"), ("put a 123456", "[..)"), ("put b v", "[..b) [b..)"))

  nodes = "nodes {each(1..5)}"
  meanwhile = each("", "at 500 crash n1 for 10")
  cluster = run_lines("{lines.replace("nodes 2", nodes)}; {meanwhile}; at 1000 bob: {change}")
  expect cluster.holdings().map(holding => "{holding.range.span}").join(" ") == spans
}

test "an empty range merges with a large row that shrinks after it has moved" {
  // With the loss, the two ranges begin on the same node.
  start_of_run = each("", "at 0 lose 100% for 15")
  setup = "{never_small.replace("nodes 2", "nodes 4")}; {start_of_run}"
  writes = "at 20 bob: delete b; at 20 bob: put a 1234567; {empty_right}; at 5000 bob: put a v"
  cluster = run_lines("{setup}; {writes}; {retire(1, each(1, 2), 1000)}", u64(each(0..4)))
  expect cluster.holdings().size == 1
  expect try last_event_time(cluster) < 10_000
}
