import ./samples { Letter, rows_of, table_of }

test "writes agree with a plain map" (writes: List<(Letter, Text?)>) {
  var range = table_of(""), model = Map<Text, Text>()
  for number, (letter, value) in writes {
    range.apply("ann", number, Write { key: letter.name, value })
    if value is some(text) { model[letter.name] = text } else { _ = model.swap_remove(letter.name) }

    expect range.rows
      == model.map((key, text) => Row { key, value: text }).sorted_by(row => row.key)
    expect range.bytes == model.map((key, text) => key.size + text.size).sum()
  }
}

test "a repeated put doesn't bring back a row that another client deleted" {
  var range = table_of("")
  range.apply("ann", 7, Write { key: "a", value: "v" })
  range.apply("bob", 1, Write { key: "a", value: none })
  range.apply("ann", each(6, 7), Write { key: "a", value: "v" })
  expect range.rows.is_empty()
}

test "a page stops at its limit, or at the end of what's wanted" {
  range = table_of("a c e g")
  expect range.page(Span { start: "b" }, 2) == Page { rows: rows_of("c e"), next: "g" }
  expect range.page(Span { start: "c", end: "g" }, 2) == Page { rows: rows_of("c e"), next: none }
  expect range.page(Span { start: "h" }, Int.max_value()) == Page { rows: [], next: none }
}

fn id(serial: Int) -> RangeId { RangeId { creator: 1, serial } }

const roomy = Limits { split_at: 100, merge_below: 50 }

test "a split goes by bytes, and not by the number of rows" {
  var range = table_of("a b c d e f")
  range.apply("ann", 1, Write { key: "f", value: "very-long" })
  (left, right) = range.split(id(1), id(2))
  expect left.span == Span { end: "f" } and right.span == Span { start: "f" }
  expect left.bytes == 10 and right.bytes == 10
}

test "of two cuts that are equally near the middle, a split takes the earlier" {
  expect table_of("a b c").split(id(1), id(2)).0.rows == rows_of("a")
}

test "a scan goes on from the end of a range, unless it ends there too" {
  (left, _) = table_of("a b c d").split(id(1), id(2))
  expect left.page(Span {}, 2) == Page { rows: rows_of("a b"), next: "c" }
  expect left.page(Span { end: "c" }, 2) == Page { rows: rows_of("a b"), next: none }
}

test "a merge undoes a split, and is newer than both halves" {
  (left, right) = table_of("a b c d").split(id(1), id(2))
  merged = merge(left, right.moved(), id(3), roomy)
  expect merged.span == Span {} and merged.rows == rows_of("a b c d") and merged.version == 3
}

test "repeated writes are still recognized after a split, a move and a merge" {
  var range = table_of("a b c d")
  range.apply("ann", 1, Write { key: "c", value: "v" })
  (left, half) = range.split(id(1), id(2))
  var right = half.moved()
  right.apply("ann", 1, Write { key: "c", value: none })
  right.apply("ann", 2, Write { key: "d", value: "v" })

  var merged = merge(left, right, id(3), roomy)
  merged.apply("ann", 2, Write { key: "d", value: none })
  expect merged.rows == rows_of("a b c d")
}

test "both halves recognize a client's writes to their own keys" {
  var range = table_of("a b c d")
  (first, second) = each(("b", "c"), ("c", "b"))
  range.apply("ann", 1, Write { key: first, value: "v" })
  range.apply("ann", 2, Write { key: second, value: "v" })
  var (left, right) = range.split(id(1), id(2))
  left.apply("ann", 1, Write { key: "b", value: none })
  right.apply("ann", 1, Write { key: "c", value: none })
  expect left.rows + right.rows == rows_of("a b c d")
}

// Counts a range's records of these writes, each of which is a client and a key.
fn Range.records_of(self, writes: [(Text, Text)]) -> Int {
  writes.count(((client, key)) => @last_writes.get(key, client) is not none)
}

// Has a thousand clients each write a key of their own to the last range, and then the shared keys.
// That range splits whenever it has this many rows. Returns how many records all the ranges have.
fn records_after_splits(shared_keys: [Text], rows_to_split: Int) -> Int {
  own = List.filled_by(1000, i => ("c{i}", "k{i.zero_pad(3)}"))
  writes = own + shared_keys.flat_map(key => own.map(((client, _)) => (client, key)))
  var last = table_of("a"), records = 0
  for index, (client, key) in own {
    last.apply(client, 1, Write { key, value: "v" })
    for i, other in shared_keys { last.apply(client, 2 + i, Write { key: other, value: "v" }) }
    if last.rows.size < rows_to_split { continue }
    (left, right) = last.split(id(2 * index + 1), id(2 * index + 2))
    records += left.records_of(writes)
    last = right
  }

  records + last.records_of(writes)
}

test "ranges don't pile up records of the clients who wrote to their ancestors" {
  expect records_after_splits(shared_keys: [], rows_to_split: 2) == 1000
}

test "ranges don't pile up records of the clients who also wrote to one shared key" {
  expect records_after_splits(shared_keys: ["total"], rows_to_split: 4) == 2000
}

type Step = put(Letter) | delete(Letter) | split(u8) | merge(u8) | move(u8)

test "a client who has written one key has one record, in that key's range" (steps: List<Step>) {
  var ranges: List<Range> = [table_of("a b c d e f")], writers = List<(Text, Text)>()
  for index, step in steps {
    match step {
      :put(letter) | :delete(letter) => {
        write = Write { key: letter.name, value: if step is :put(_) { "v" } else { none } }
        edit holder = try ranges.first_where(range => range.span.has(write.key))
        holder.apply("c{index}", 1, write)
        writers.push(("c{index}", write.key))
      }
      :split(choice) => {
        at = Int(choice) % ranges.size
        if ranges[at].rows.size < 2 { continue }
        (left, right) = ranges[at].split(id(2 * index + 1), id(2 * index + 2))
        ranges[at] = left
        ranges.insert(at + 1, right)
      }
      :merge(choice) => {
        if ranges.size < 2 { continue }
        at = Int(choice) % (ranges.size - 1)
        right = ranges.remove(at + 1)
        ranges[at] = merge(ranges[at], right, id(2 * index + 1), roomy)
      }
      :move(choice) => {
        at = Int(choice) % ranges.size
        ranges[at] = ranges[at].moved()
      }
    }
  }

  for (client, key) in writers {
    expect ranges.all(
      range => (range.last_writes.get(key, client) is not none) == range.span.has(key)
    )
  }
}
