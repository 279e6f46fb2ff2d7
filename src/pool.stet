// The settings of a cluster whose nodes come and go. A script without them has a fixed set of
// nodes, which never speak of their service or their loads. Code that only needs to know which it
// is keeps that as `has_pool`. A pool may have just one node.
import ./routes { NodeId }

pub data Pool { starts_out: Set<NodeId> = Set(), balance_within: Int? = none }

pub type Order = join | drain

// A node is out of service in both of the last two.
pub type Service = in_service | draining | drained

pub fn first_service(pool: Pool?, id: NodeId) -> Service {
  if pool is some(given) and given.starts_out.has(id) { :drained } else { :in_service }
}
