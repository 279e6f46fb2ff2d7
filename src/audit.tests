// Tests the audit on disks that break its rule, which no real run could give it.
import runtime
import sim
import tasks
import ./cluster { Cluster, crash_now, nodes_of, replace_node }
import ./node { Stage }
import ./runs/helpers { four_rows, layout_of, run_lines, start }

// Returns a node as it is when the move of [c..) from n1 to n2 has just reached this stage.
fn node_at(id: NodeId, stage: Stage) -> Node {
  var cluster = start(four_rows)
  while not (cluster.history.last()?.incident is some(:did(:move(_, reached)))
      and reached == stage) {
    expect cluster.step()
  }

  nodes_of(cluster).get(id) else Node(id, cluster.script.node_count, cluster.script.limits)
}

// Returns a cluster with nothing left to do, whose two disks are from different stages of one move.
fn mismatched(sender: Stage, receiver: Stage) -> Cluster {
  var cluster = run_lines(four_rows)
  replace_node(edit cluster, node_at(1, sender))
  replace_node(edit cluster, node_at(2, receiver))
  cluster
}

type Audit = on_request | after_crash | at_end

// Returns the message of the audit's panic, if there is one.
fn Cluster.complaint(self, audit: Audit) -> Text? {
  tasks.isolated(() => {
    var cluster = copy self
    match audit {
      :on_request => cluster.check_ownership()
      :after_crash => crash_now(edit cluster, 2, 10)
      :at_end => cluster.run()
    }
  }) catch _ {
    return runtime.last_stop()?.message
  }

  none
}

test "the audit stops a run in which a key is in two ranges, or in none" {
  sim.allow_panics(1)
  in_two = mismatched(sender: :frozen, receiver: :arrived)
  in_none = mismatched(sender: :released, receiver: :frozen)
  expect layout_of(in_two) == "[..c) n1, [c..) n1, [c..) n2" and layout_of(in_none) == "[..c) n1"
  expect each(in_two, in_none).complaint(each(Audit.all)) == "a key is in no range, or in two"
}

test "the audit counts a copy from the moment that it's released" {
  expect layout_of(mismatched(sender: :frozen, receiver: :copied)) == "[..c) n1, [c..) n1"
  expect layout_of(mismatched(sender: :released, receiver: :copied)) == "[..c) n1, [c..) n2"

  stage = each(Stage.frozen, :copied, :released, :arrived)
  expect mismatched(sender: stage, receiver: stage).complaint(each(Audit.all)) is none
}
