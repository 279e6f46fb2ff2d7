// The size limits, in bytes of keys and values.
pub data Limits {
  split_at: Int,     // A range of this size or more is big enough to split.
  merge_below: Int,  // A range below this size is small.
  merge_empty: Bool = false,
}

pub fn Limits.is_large(self, bytes: Int) -> Bool { bytes >= @split_at }

pub fn Limits.is_small(self, bytes: Int) -> Bool { bytes < @merge_below }

// Whether a range is empty, in a script that has `merge-empty`. It should then merge even with a
// neighbor that isn't small. No row's key is empty, so a range with no bytes has no rows.
pub fn Limits.merges_as_empty(self, bytes: Int) -> Bool { @merge_empty and bytes == 0 }

// Whether neighbors of these sizes should merge.
pub fn Limits.should_merge(self, left: Int, right: Int) -> Bool {
  // A range that isn't small merges only with an empty one, and only if the script asks.
  claim if result and max(left, right) >= @merge_below {
    @merge_empty and (left == 0 or right == 0)
  }

  are_small = @is_small(left) and @is_small(right)
  has_empty = @merges_as_empty(left) or @merges_as_empty(right)
  (are_small or has_empty) and not @is_large(left + right)
}

// Whether a range of this size should merge with an empty neighbor, if it has one. With
// `merge-empty`, that's so of any range that isn't large.
pub fn Limits.can_take_in_empty(self, bytes: Int) -> Bool { @should_merge(bytes, 0) }

test "neighbors merge if both are small, and together aren't large" {
  limits = Limits { split_at: 10, merge_below: 6 }
  expect limits.should_merge(5, 4) and limits.should_merge(0, 0)
  expect not limits.should_merge(5, 5)
  expect not limits.should_merge(6, 0) and not limits.should_merge(0, 6)
}

test "if asked, an empty range merges with any neighbor that isn't large" {
  limits = Limits { split_at: 10, merge_below: each(0, 6), merge_empty: true }
  expect limits.should_merge(0, 9) and limits.should_merge(9, 0) and limits.should_merge(0, 0)
  expect not limits.should_merge(0, 10) and not limits.should_merge(10, 0)
  expect not limits.should_merge(1, 6) and not limits.should_merge(6, 1)
}
