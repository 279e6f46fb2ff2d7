import ./range { RangeId }
import ./samples { table_of }
import ./span { Span }

// Returns a shelf with just the range [c..e).
fn middle_shelf() -> Shelf {
  id = RangeId { creator: 1, serial: 1 }
  (_, rest) = table_of("a b c d").split(id, id)
  var upper = rest
  upper.apply("ann", 1, Write { key: "e", value: "vvv" })

  var shelf = Shelf.new()
  shelf.add(upper.split(id, id).0)
  shelf
}

test "a range holds the place below its end, and not the one below its start" {
  shelf = middle_shelf()
  expect shelf.holding(each(Place.at("c"), :at("d"), :below("d"), :below("e")))?.span
    == Span { start: "c", end: "e" }
  expect shelf.holding(each(Place.at("b"), :below("c"), :at("e"), :below("f"))) is none
}

test "the sizes follow each range that's added, written to or removed" {
  id = RangeId { creator: 1, serial: 1 }
  (left, right) = table_of("a b c d").split(id, id)
  var shelf = Shelf.new(has_pool: true)
  shelf.add(left)
  shelf.add(right)
  shelf.apply("", "ann", 1, Write { key: "a", value: "vvv" })
  expect shelf.sizes.total == 10 and shelf.sizes.starts.keys() == [(4, "c"), (6, "")]
  _ = shelf.remove("c")
  expect shelf.sizes.total == 6 and shelf.sizes.starts.keys() == [(6, "")]
}
