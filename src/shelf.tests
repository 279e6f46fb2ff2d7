import ./range { RangeId }
import ./samples { table_of }

// Returns a shelf with just the range [c..e).
fn middle_shelf() -> Shelf {
  id = RangeId { creator: 1, serial: 1 }
  (_, rest) = table_of("a b c d").split(id, id)
  var upper = rest
  upper.apply("ann", 1, Write { key: "e", value: "vvv" })

  var shelf = Shelf.new()
  shelf.add(upper.split(id, id).0)
  shelf
}

test "a range holds the place below its end, and not the one below its start" {
  shelf = middle_shelf()
  expect shelf.holding(each(Place.at("c"), :at("d"), :below("d"), :below("e")))?.span
    == Span { start: "c", end: "e" }
  expect shelf.holding(each(Place.at("b"), :below("c"), :at("e"), :below("f"))) is none
}

test "there's room beside a range, and none that overlaps it" {
  shelf = middle_shelf()
  expect shelf.has_room_for(Span { end: "c" }) and shelf.has_room_for(Span { start: "e" })
  expect not shelf.has_room_for(each(Span {}, Span { end: "d" }, Span { start: "d" }))
}
