// The ranges that one node holds, in key order. No two of them share a key.
import sorted { SortedMap }
import ./range { Range, Row, Write }
import ./routes { Place, start_for }
import ./sizes { Sizes }
import ./span { is_before }

pub type Shelf {
  pub readonly by_start: SortedMap<Text, Range> = SortedMap.new(),
  pub readonly sizes: Sizes,
}
  claim @by_start.is_valid()
  claim every entry in @by_start.entries() { entry.key == entry.value.span.start }
  claim every a in @by_start.entries() {
    every b in @by_start.entries() {
      if a.key < b.key { not is_before(b.key, a.value.span.end) }
    }
  }

// The range here that has this key. Claims describe a shelf by this alone.
pub spec fn Shelf.range_for(self, key: Str) -> Range? {
  opaque

  claim if result is some(held) { held.span.has(key) }

  @by_start.entries().first_where(entry => entry.value.span.has(key))?.value
}

pub spec fn Shelf.holds(self, key: Str) -> Bool { @range_for(key) is not none }

pub spec fn Shelf.has_row(self, row: Row) -> Bool {
  @range_for(row.key) is some(held) and held.rows.has(row)
}

// Whether this write of the client's would be taken as a repeat, if it were to this key.
pub spec fn Shelf.has_seen(self, key: Str, client: Str, number: Int) -> Bool {
  @range_for(key) is some(held) and held.has_seen(key, client, number)
}

// A range has all the keys of its span.
pub proof fn finds_by_any_key(shelf: Shelf, key: Text, other: Text) {
  about shelf.range_for(key), shelf.range_for(other)
  claim if shelf.range_for(key) is some(held) and held.span.has(other) {
    identical(shelf.range_for(other), some(held))
  }
}

pub fn Shelf.new(has_pool: Bool = false) -> Shelf {
  claim every key: Text { result.range_for(key) is none }

  Shelf { sizes: Sizes(has_pool) }
}

// Returns the range that starts at this key.
pub fn Shelf.get(self, start: Text) -> read Range? {
  claim (result is not none) == (@range_for(start)?.span.start == start)
  claim if result is some(held) {
    held.span.start == start and every key: Text {
      if held.span.has(key) { identical(@range_for(key), some(held)) }
    }
  }

  @by_start.get(start)
}

pub fn Shelf.holding(self, place: Place) -> read Range? {
  claim if place is :at(key) { identical(result, @range_for(key)) }
  claim if result is some(held) { identical(@range_for(held.span.start), some(held)) }

  held = try @by_start.get(try start_for(@by_start, place))
  reaches = match place {
    :at(key) => held.span.has(key)
    :below(key) => held.span.has(key) or held.span.end == key
  }

  if reaches { held } else { none }
}

pub fn Shelf.add(edit self, take added: Range) {
  proved require every key: Text {
    if added.span.has(key) { @range_for(key) is none }
  }

  claim every key: Text {
    identical(
      @range_for(key),
      if (old added).span.has(key) { some(old added) } else { (old self).range_for(key) },
    )
  }

  start = copy added.span.start
  @sizes.add(added)
  _ = @by_start.put(start, added)
}

pub fn Shelf.remove(edit self, start: Text) -> Range {
  claim result.span.start == start
  claim every key: Text {
    if result.span.has(key) {
      @range_for(key) is none and identical((old self).range_for(key), some(result))
    } else {
      identical(@range_for(key), (old self).range_for(key))
    }
  }

  removed = @by_start.remove(start) else panic("only a range that's here is removed")
  @sizes.remove(removed)
  removed
}

// Applies a write to the range that starts here.
pub fn Shelf.apply(edit self, start: Text, client: Str, number: Int, write: Write) {
  proved require @range_for(write.key)?.span.start == start
  spec is_repeat = (old self).has_seen(write.key, client, number)

  // Only that range changes, and it keeps its keys.
  claim every key: Text {
    if (old self).range_for(key) is some(was) and was.span.has(write.key) {
      @range_for(key) is some(now) and now.id == was.id and now.span == was.span
    } else {
      identical(@range_for(key), (old self).range_for(key))
    }
  }

  claim every row: Row {
    @has_row(row)
      == if is_repeat {
        (old self).has_row(row)
      } else {
        write.leaves(row, (old self).has_row(row))
      }
  }

  claim @has_seen(write.key, client, number)
  claim every key: Text, name: Text, n: Int {
    if (old self).has_seen(key, name, n) { @has_seen(key, name, n) }
  }

  edit held = @by_start.get(start) else panic("only a range that's here is written to")
  spec before = held
  @sizes.remove(held)

  // allow(slow-guard): it only compares the key with the span's ends.
  held.apply(client, number, write)
  @sizes.add(held)

  // The claims follow from those of `Range.apply`, since the shelf differs by just that range.
  spec after = held
  proof replaces_one_range(old self, self, before, after)
}

proof fn replaces_one_range(was: Shelf, now: Shelf, before: Range, after: Range) {
  require before.span == after.span
  require identical(was.by_start.value_of(before.span.start), some(before))
  require identical(now.by_start.value_of(before.span.start), some(after))
  require every start: Text {
    start == before.span.start
      or identical(now.by_start.value_of(start), was.by_start.value_of(start))
  }

  claim every key: Text {
    if before.span.has(key) {
      identical(was.range_for(key), some(before)) and identical(now.range_for(key), some(after))
    } else {
      identical(now.range_for(key), was.range_for(key))
    }
  }
}
