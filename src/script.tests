import ./samples { script_of }

const sample = """
  # Every kind of line.
  split-at 20
  merge-below 5
  row b 2
  row a 1

  at 1 ann: scan from a to c
  at 2 ann: put k v
  at 3 bob: delete k
  at 4 crash n4 for 10
  at 5 cut n1 n2 for 11
  at 6 lose 30% for 12
  at 7 duplicate 100% for 13
  at 8 delay 70 for 14
  at 0 on merge copied crash both for 15
  nodes 4
  page 2
  at 9 join n3
  at 10 drain n2
  merge-empty
  """

test "every kind of line is read" {
  script = parse(sample)
  expect script.limits == Limits { split_at: 20, merge_below: 5, merge_empty: true }
  expect script.node_count == 4 and script.page_rows == 2
  expect script.rows == [Row { key: "a", value: "1" }, Row { key: "b", value: "2" }]
  expect script.steps.map(step => step.time) == [1, 2, 3, 4, 5, 6, 7, 8, 0, 9, 10]
  expect script.steps.map(step => step.action) == [
    :operate("ann", :scan(Span { start: "a", end: "c" })),
    :operate("ann", :write(Write { key: "k", value: "v" })),
    :operate("bob", :write(Write { key: "k", value: none })),
    :crash(4, 10),
    :disturb(:cut(1, 2), 11),
    :disturb(:lose(30), 12),
    :disturb(:duplicate(100), 13),
    :disturb(:delay(70), 14),
    :set_trap(Trap { purpose: :merge, stage: :copied, victim: :both, duration: 15 }),
    :order(3, :join),
    :order(2, :drain),
  ]
}

test "a script has three nodes and ten rows to a page by default, and a scan may have one end" {
  script = parse("split-at 9\nmerge-below 0\nat 0 ann: scan from b\nat 0 ann: scan to b")
  expect script.node_count == 3 and script.page_rows == 10
  expect script.steps.map(step => step.action)
    == [:operate("ann", :scan(Span { start: "b" })), :operate("ann", :scan(Span { end: "b" }))]
}

fn complaint(text: Str, with_summary: Bool = false) -> Text {
  _ = parse(text, with_summary) catch e { return e.message }
  "no complaint"
}

test "each mistake is named" {
  expect complaint("") == "the script has no `split-at BYTES` line"
  expect complaint("split-at 9") == "the script has no `merge-below BYTES` line"
  expect complaint("\nnodes 0") == "line 2: `nodes` has to be at least 1"
  expect complaint("merge-below -1") == "line 1: `merge-below` has to be at least 0"
  expect complaint("page x") == "line 1: expected a number, but found `x`"
  expect complaint("page 1\npage 1") == "line 2: `page` is set twice"
  expect complaint("row a") == "line 1: expected `row KEY VALUE`, but found `row a`"
  expect complaint("row a 1\nrow a 2") == "line 2: there's already a row with the key `a`"
  expect complaint("at 0 crash n4 for 1") == "line 1: there's no n4, since the last node is n3"
  expect complaint("at 0 crash n0 for 1") == "line 1: expected a node such as n1, but found `n0`"
  expect complaint("at 0 lose 101% for 1") == "line 1: expected 0% to 100%, but found `101%`"
  expect complaint("at 0") == "line 1: expected `CLIENT: OPERATION` or `FAULT for MS`, but found ``"
  expect complaint("at -1 ann: scan")
    == "line 1: expected milliseconds from 0 to 1000000000000000, but found `-1`"
}

test "of the lines that name a node beyond the last, the first is given" {
  expect complaint("at 9 cut n1 n2 for 1\nat 9 cut n1 n3 for 1\nat 0 crash n9 for 1\nnodes 2")
    == "line 2: there's no n3, since the last node is n2"
}

const limits_lines = "split-at 9\nmerge-below 0"

test "a summary lists at most 200 nodes" {
  expect complaint("{limits_lines}\nnodes 201") == "no complaint"
  expect complaint("{limits_lines}\nnodes 200", with_summary: true) == "no complaint"
  expect complaint("{limits_lines}\nnodes 201\npage 1", with_summary: true)
    == "line 3: `nodes` can be at most 200 with `--summary`"
}

test "a script that joins or drains has at most 200 nodes, and names none beyond the last" {
  order = "at 0 {each("join", "drain")}"
  expect complaint("{limits_lines}\nnodes 200\n{order} n200") == "no complaint"
  expect complaint("{limits_lines}\nnodes 201\n{order} n2")
    == "line 3: `nodes` can be at most 200 with `join`, `drain` or `balance-within`"
  expect complaint("{order} n4") == "line 1: there's no n4, since the last node is n3"
}

test "balancing is set once, to 0 or more, for at most 200 nodes" {
  expect parse("{limits_lines}\nbalance-within 0").pool == Pool { balance_within: 0 }
  expect complaint("balance-within -1") == "line 1: `balance-within` has to be at least 0"
  expect complaint("balance-within 1\nbalance-within 1") == "line 2: `balance-within` is set twice"
  expect complaint("balance-within 1\nnodes 201").starts_with("line 2: `nodes` can be at most 200")
}

test "merging empty ranges is off by default, and neither makes a pool nor limits the nodes" {
  expect not parse(limits_lines).limits.merge_empty
  expect parse("merge-empty\n{limits_lines}\nnodes 201").pool is none
}

fn with_orders(lines: Str) -> Text { script_of("{limits_lines};{lines}") }

test "a node besides n1 starts out of service if its earliest order is to join" {
  (lines, out) = each(
    ("at 5 join n1", ""),
    ("at 5 join n3; at 9 join n2", "3 2"),
    ("at 9 join n2; at 5 drain n2", ""),
    ("at 9 drain n2; at 5 join n2", "2"),
    ("at 5 drain n2; at 5 join n2", ""),
    ("at 5 join n2; at 5 drain n2", "2"),
  )

  pool = try parse(with_orders(lines)).pool
  expect pool.starts_out.keys().map(id => "{id}").join(" ") == out
  expect parse(limits_lines).pool is none
}

test "a drain has to leave a node in service, going by time and then by line" {
  expect complaint(with_orders("nodes 1; at 0 drain n1"))
    == "line 4: draining n1 would leave no node in service"
  expect complaint(with_orders("nodes 2; at 9 drain n2; at 5 drain n1"))
    == "line 4: draining n2 would leave no node in service"
  expect complaint(with_orders("nodes 2; at 5 drain n1; at 5 join n2"))
    == "line 4: draining n1 would leave no node in service"
  expect complaint(with_orders("nodes 2; at 5 join n2; at 5 drain n1")) == "no complaint"
  expect complaint(with_orders("nodes 2; at 5 drain n2; at 6 drain n2")) == "no complaint"
}

test "no word in any position makes the parser panic" (position: Size, word: Text) {
  var words: List<Text> = sample.split(' ').map(part => "{part}")
  words[position % words.size] = word
  _ = complaint(words.join(" "))
}
