// Where the simulation should deliver a broadcast. Every node gets one, but only the node that has
// its place takes any notice, so the simulation saves itself the other deliveries. No node or
// client can see this.
import sorted { SortedMap }
import ./node { Event }
import ./routes { NodeId, Place, first_node, start_for }

// The node that last had each range, by the range's start.
pub type Locator { nodes: SortedMap<Text, NodeId> }

pub fn Locator.new() -> Locator {
  var nodes = SortedMap<Text, NodeId>.new()
  _ = nodes.put("", first_node)
  Locator { nodes }
}

pub fn Locator.follow(edit self, id: NodeId, event: Event) {
  match event {
    :split(_, _, right) => _ = @nodes.put(right.span.start, id)
    :merge(_, right, _) => _ = @nodes.remove(right.span.start)
    :move(move, :arrived) => _ = @nodes.put(move.start, id)
    :move(_, _) | :service(_) => {}
  }
}

// Returns the only node that may have this place. If it has released the range, none has it.
pub fn Locator.find(self, place: Place) -> NodeId {
  start = start_for(@nodes, place) else panic("nothing is below the empty key")
  @nodes.get(start) else panic("the range was just found")
}
