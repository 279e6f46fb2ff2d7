import ./samples { script_of }
import ./script

fn tree_for(lines: Str) -> List<Text> {
  var run = cluster.Cluster(script.parse(script_of(lines)), 1)
  run.run()
  Family(run.history, run.holdings()).draw()
}

test "halves hang below their parent, and a merge starts a new tree" {
  tree =
    tree_for("nodes 1; split-at 4; merge-below 3; row a v; row b v; row c v; at 50 ann: delete a")
  expect tree.join("\n") == """
    r1 [..) 6 bytes, split on n1 at 1 ms
    ├─ r2 [..b) 0 bytes, merged into r6 on n1 at 61 ms
    └─ r3 [b..) 4 bytes, split on n1 at 2 ms
       ├─ r4 [b..c) 2 bytes, merged into r6 on n1 at 61 ms
       └─ r5 [c..) 2 bytes, lives on n1
    r2 + r4 = r6 [..c) 2 bytes, lives on n1
    """
}

test "a table that never splits has a tree of one range" {
  expect tree_for("split-at 4; merge-below 3") == ["r1 [..) 0 bytes, lives on n1"]
}

test "a deep tree is drawn in pieces, which leave no range out" {
  puts = List.filled_by(40, i => "at 0 ann: put {i.zero_pad(2)} v").join(";")
  tree = tree_for("split-at 4; merge-below 0; {puts}")
  expect tree.count(line => line.contains("lives")) == 40
  expect tree.count(line => line.contains("split")) == 39
  expect tree.count(line => line.contains("continued")) == 3
}
