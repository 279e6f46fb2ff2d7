// Stretches of the key space. Keys are ordered by their bytes, so "" comes before all others.

// The keys from `start` up to, but not including, `end`. With no end, it's all from `start` on.
pub data Span { start: Text = "", end: Text? = none }

// Whether a key comes before the end of a span.
pub fn is_before(key: Str, end: Text?) -> Bool {
  if end is some(limit) { key < limit } else { true }
}

pub fn Span.has(self, key: Str) -> Bool { @start <= key and is_before(key, @end) }

pub fn Span.is_empty(self) -> Bool { not is_before(@start, @end) }

pub Span is Shown {
  fn text(self) -> Text { "[{@start}..{@end else ""})" }
}

test "a span has its start, and not its end" {
  span = Span { start: "b", end: "d" }
  expect span.has("b") and span.has("czz")
  expect not span.has("a") and not span.has("d")
  expect Span {}.has("") and Span {}.has("é")
}

expect Span { start: "b", end: "b" }.is_empty() and not Span { start: "b" }.is_empty()
expect "{Span { start: "b", end: "d" }} {Span {}}" == "[b..d) [..)"
