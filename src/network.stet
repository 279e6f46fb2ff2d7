// The simulated network, which decides whether and when each message arrives.
import random
import ./routes { NodeId }

// A time or a duration in a script. The limit is some 30,000 years.
pub const max_millis = 1_000_000_000_000_000
pub type Millis = Int where 0 <= it <= max_millis

pub type Percent = Int where 0 <= it <= 100

// Even with no faults, a message takes from 1 ms to this long, so messages overtake each other.
const max_latency = 5

pub type Fault =
  | cut(NodeId, NodeId)  // Nothing gets through between these two, in either direction.
  | lose(Percent)
  | duplicate(Percent)
  | delay(Millis)  // Each message is late by up to this much.

// Just one node heeds a broadcast, so one draw of its losses and delays serves for them all.
pub type Link = between(NodeId, NodeId) | with_client | to_all

data ActiveFault { fault: Fault, until: Int }

pub type Network { dice: random.Rng, faults: List<ActiveFault> = [] }

pub fn Network.new(seed: u64) -> Network { Network { dice: random.new(seed) } }

pub fn Network.disturb(edit self, fault: Fault, until: Int) {
  @faults.push(ActiveFault { fault, until })
}

// Returns how long each copy of a message takes, if it's sent now. A lost message has no copies.
pub fn Network.transit_times(edit self, now: Int, link: Link) -> List<Int> {
  @faults.retain(active => now < active.until)
  var copies = 1, slowest = max_latency
  for active in @faults {
    match active.fault {
      :cut(a, b) => if link == :between(a, b) or link == :between(b, a) { return [] }
      :lose(percent) => if @dice.below(100) < percent { return [] }
      :duplicate(percent) => if @dice.below(100) < percent { copies = 2 }
      :delay(most) => slowest = max(slowest, max_latency + most)
    }
  }

  List.filled_by(copies, _ => @dice.between(1, slowest))
}

// Returns the nodes that this one's broadcast wouldn't reach, if it were sent now.
pub fn Network.out_of_reach(self, now: Int, from: NodeId) -> List<NodeId> {
  var missed: List<NodeId> = [from]
  for active in @faults {
    if now < active.until and active.fault is :cut(a, b) {
      if a == from { missed.push(b) } else if b == from { missed.push(a) }
    }
  }

  missed
}

test "a broadcast misses its sender, and those that are cut off from it" {
  var network = Network(1)
  network.disturb(:cut(1, 2), until: 10)
  network.disturb(:cut(3, 1), until: 20)
  network.disturb(:cut(2, 4), until: 20)
  expect network.out_of_reach(9, 1) == [1, 2, 3] and network.out_of_reach(10, 1) == [1, 3]
}

test "each fault acts until its end" {
  var network = Network(1)
  network.disturb(:lose(100), until: 10)
  network.disturb(:cut(1, 2), until: 20)
  network.disturb(:duplicate(100), until: 30)
  expect network.transit_times(9, :with_client).is_empty()
  expect network.transit_times(10, :between(2, 1)).is_empty()
  expect network.transit_times(10, :between(1, 3)).size == 2
  expect network.transit_times(20, :between(1, 2)).size == 2
  expect network.transit_times(30, :between(1, 2)) is [1..=5]

  network.disturb(:delay(max_millis), until: 40)
  expect network.transit_times(39, :with_client)[0] > max_latency
}
