// A node's ranges by size, so that a round of planning needn't go through them all.
import sorted { SortedSet }
import ./range { Range }

pub type Sizes {
  is_kept: Bool,  // It costs time at each write, so a node with no pool does without.
  pub readonly total: Int = 0,
  pub readonly starts: SortedSet<(Int, Text)> = SortedSet.new(),  // Each range's bytes and start.
}

pub fn Sizes.new(is_kept: Bool) -> Sizes { Sizes { is_kept } }

pub fn Sizes.add(edit self, held: Range) {
  if not @is_kept { return }
  @total += held.bytes
  _ = @starts.add((held.bytes, held.span.start))
}

pub fn Sizes.remove(edit self, held: Range) {
  if not @is_kept { return }
  @total -= held.bytes
  _ = @starts.remove((held.bytes, held.span.start))
}
