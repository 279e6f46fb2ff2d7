import ./samples { Letter, rows_of, table_of }

test "writes agree with a plain map" (writes: List<(Letter, Text?)>) {
  var range = table_of(""), model = Map<Text, Text>()
  for number, (letter, value) in writes {
    range.apply("ann", number, Write { key: letter.name, value })
    if value is some(text) { model[letter.name] = text } else { _ = model.swap_remove(letter.name) }

    expect range.rows
      == model.map((key, text) => Row { key, value: text }).sorted_by(row => row.key)
    expect range.bytes == model.map((key, text) => key.size + text.size).sum()
  }
}

test "a repeated put doesn't bring back a row that another client deleted" {
  var range = table_of("")
  range.apply("ann", 7, Write { key: "a", value: "v" })
  range.apply("bob", 1, Write { key: "a", value: none })
  range.apply("ann", each(6, 7), Write { key: "a", value: "v" })
  expect range.rows.is_empty()
}

test "a page stops at its limit, or at the end of what's wanted" {
  range = table_of("a c e g")
  expect range.page(Span { start: "b" }, 2) == Page { rows: rows_of("c e"), next: "g" }
  expect range.page(Span { start: "c", end: "g" }, 2) == Page { rows: rows_of("c e"), next: none }
  expect range.page(Span { start: "h" }, Int.max_value()) == Page { rows: [], next: none }
}
