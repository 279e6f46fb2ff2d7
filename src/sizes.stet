// A node's ranges by size, so that a round of planning needn't go through them all.
import sorted { SortedSet }
import ./range { Range }

pub type Sizes {
  // Only a node in a pool plans. Any other keeps no sizes, since they cost time at each write.
  has_pool: Bool,
  pub readonly total: Int = 0,
  pub readonly starts: SortedSet<(Int, Text)> = SortedSet.new(),  // Each range's bytes and start.
}

pub fn Sizes.new(has_pool: Bool) -> Sizes { Sizes { has_pool } }

pub fn Sizes.add(edit self, held: Range) {
  if not @has_pool { return }
  @total += held.bytes
  _ = @starts.add((held.bytes, held.span.start))
}

pub fn Sizes.remove(edit self, held: Range) {
  if not @has_pool { return }
  @total -= held.bytes
  _ = @starts.remove((held.bytes, held.span.start))
}
