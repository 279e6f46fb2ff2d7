// The size limits, in bytes of keys and values.
pub data Limits {
  split_at: Int,     // A range of this size or more is big enough to split.
  merge_below: Int,  // A range below this size is small.
}

pub fn Limits.is_large(self, bytes: Int) -> Bool { bytes >= @split_at }

pub fn Limits.is_small(self, bytes: Int) -> Bool { bytes < @merge_below }

// Whether neighbors of these sizes should merge.
pub fn Limits.should_merge(self, left: Int, right: Int) -> Bool {
  @is_small(left) and @is_small(right) and not @is_large(left + right)
}

test "neighbors merge if both are small, and together aren't large" {
  limits = Limits { split_at: 10, merge_below: 6 }
  expect limits.should_merge(5, 4) and limits.should_merge(0, 0)
  expect not limits.should_merge(5, 5)
  expect not limits.should_merge(6, 0) and not limits.should_merge(0, 6)
}
