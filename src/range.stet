// A range: one span of the table, with its rows.
import ./ledger { Ledger }
import ./limits { Limits }
import ./span { Span, is_before }

pub data Row { key: Text, value: Text }

pub fn Row.bytes(self) -> Int { @key.size + @value.size }

// A node numbers the ranges that it creates, so ids are unique without any coordination.
pub data RangeId { creator: Int, serial: Int }

// The range that holds the whole table at the start.
pub const first_id = RangeId { creator: 1, serial: 0 }

// Sets a key's value, or deletes its row if there's no value.
pub data Write { key: Text, value: Text? }

// Part of a scan. It goes on from the key `next`, or is complete if there's none.
pub data Page { rows: List<Row>, next: Text? }

// Whether a page is the answer for this key, in a scan that still wanted that span.
pub spec fn Page.covers(self, wanted: Span, key: Str) -> Bool {
  wanted.has(key) and is_before(key, @next)
}

// Whether a page can be the next one, in a scan that still wants that span.
pub fn Page.fits(self, wanted: Span) -> Bool {
  in_order(@rows)
    and is_before(wanted.start, @next)
    and @rows.all(row => wanted.has(row.key) and is_before(row.key, @next))
}

pub fn in_order(rows: [Row]) -> Bool {
  every i in 1..rows.size { rows[i - 1].key < rows[i].key }
}

pub spec fn ascending(rows: [Row]) -> Bool {
  every i in 0..rows.size {
    every j in 0..i { rows[j].key < rows[i].key }
  }
}

pub spec fn includes(rows: [Row], key: Text) -> Bool {
  any row in rows { row.key == key }
}

pub spec fn total_bytes(rows: [Row]) -> Int { rows.sum(row => row.key.size + row.value.size) }

pub type Range {
  pub readonly id: RangeId,
  pub readonly span: Span,
  // Rises with each split, merge and move, so that of two reports on a key, the newer is known.
  pub readonly version: Int,
  pub readonly rows: List<Row>,
  pub readonly bytes: Int,
  // The record of a write goes wherever its key goes, so a repeat is recognized even by a later
  // range on another node.
  last_writes: Ledger,
}
  claim not @span.is_empty()
  claim ascending(@rows)
  claim every row in @rows { @span.has(row.key) }
  claim @bytes == total_bytes(@rows)
  // No range carries the records of another's keys.
  claim every key: Text, client: Text {
    if not @span.has(key) { @last_writes.entry(key, client) is none }
  }

pub fn Range.whole_table(take rows: List<Row>) -> Range {
  require in_order(rows)
  claim result.rows == old rows
  claim every key: Text { result.span.has(key) }
  claim every key: Text, client: Text, number: Int { not result.has_seen(key, client, number) }

  bytes = rows.sum(row => row.bytes())
  Range { id: first_id, span: Span {}, version: 0, rows, bytes, last_writes: Ledger.new() }
}

// Returns how many rows come before the key.
fn Range.position(self, key: Str) -> Int {
  claim 0 <= result <= @rows.size
  claim every i, row in @rows { (i < result) == (row.key < key) }

  @rows.partition_point(row => row.key < key)
}

// Whether this write of the client's would be taken as a repeat, if it were to this key.
pub spec fn Range.has_seen(self, key: Str, client: Str, number: Int) -> Bool {
  @last_writes.entry(key, client) is some(latest) and number <= latest
}

// Whether the two would take the same writes to this range's keys as repeats.
pub spec fn Range.remembers_like(self, other: Range) -> Bool {
  every key: Text, client: Text, number: Int {
    if @span.has(key) {
      @has_seen(key, client, number) == other.has_seen(key, client, number)
    }
  }
}

// Whether the two differ in nothing but their ids and versions.
pub spec fn Range.is_copy_of(self, other: Range) -> Bool {
  @span == other.span and @rows == other.rows and @remembers_like(other)
}

// Whether the write leaves this row in the table. `was_there` says if it was there before.
pub spec fn Write.leaves(self, row: Row, was_there: Bool) -> Bool {
  if row.key == @key { @value == row.value } else { was_there }
}

// Applies a write, unless it has been applied before. A client numbers its writes in rising order,
// and finishes one before it starts the next.
pub fn Range.apply(edit self, client: Str, number: Int, write: Write) {
  require @span.has(write.key)
  claim @id == old @id and @span == old @span and @version == old @version

  // A repeat changes nothing. A new write sets or deletes its own row, and the other rows stay.
  claim if (old self).has_seen(write.key, client, number) { identical(self, old self) }
  claim if not (old self).has_seen(write.key, client, number) {
    every row: Row { @rows.has(row) == write.leaves(row, (old @rows).has(row)) }
  }

  // From now on it's a repeat, and so is all that was before. No later write becomes one, and nor
  // does another client's, or one to another key.
  claim every key: Text, name: Text, n: Int {
    @has_seen(key, name, n)
      == ((old self).has_seen(key, name, n)
        or (key == write.key and name == client and n <= number))
  }

  if @last_writes.get(write.key, client) is some(latest) and number <= latest { return }
  @last_writes.put(write.key, client, number)

  at = @position(write.key)
  if at < @rows.size and @rows[at].key == write.key {
    @bytes -= @rows[at].bytes()
    _ = @rows.remove(at)
  }

  if write.value is some(value) {
    row = Row { key: write.key, value }
    @bytes += row.bytes()
    @rows.insert(at, row)
  }
}

// Returns the first rows of `wanted`, as far as the limit or the end of this range.
pub fn Range.page(self, wanted: Span, max_rows: Int) -> Page {
  require @span.has(wanted.start) and not wanted.is_empty() and max_rows >= 1

  // The page has exactly the rows from the wanted start to where the scan goes on or ends.
  claim result.fits(wanted) and result.rows.size <= max_rows
  claim every row in result.rows { result.covers(wanted, row.key) and @rows.has(row) }
  claim every row in @rows {
    if result.covers(wanted, row.key) { result.rows.has(row) }
  }

  // It makes progress, and covers no key of another range.
  claim result.covers(wanted, wanted.start)
  claim every key: Text {
    if result.covers(wanted, key) { @span.has(key) }
  }

  claim if result.next is some(key) { wanted.has(key) }

  first = @position(wanted.start)
  end = if wanted.end is some(key) { @position(key) } else { @rows.size }
  if end - first > max_rows {
    return Page { rows: copy @rows[first..first + max_rows], next: @rows[first + max_rows].key }
  }

  goes_on = @span.end is some(boundary) and is_before(boundary, wanted.end)
  Page { rows: copy @rows[first..end], next: if goes_on { @span.end } else { none } }
}

// How much the two sides differ in bytes, if the rows are cut before the one at this position.
pub spec fn imbalance(rows: [Row], cut: Int) -> Int {
  (2 * total_bytes(rows[..cut]) - total_bytes(rows)).abs()
}

// Returns the cut between two rows that is nearest to the middle byte, or the earlier of two.
fn Range.middle_cut(self) -> Int {
  require @rows.size >= 2
  claim 1 <= result < @rows.size
  claim every other in 1..@rows.size { imbalance(@rows, result) <= imbalance(@rows, other) }

  var left_bytes = @rows[0].bytes()
  var best = 1, best_imbalance = (2 * left_bytes - @bytes).abs()
  for cut in 2..@rows.size {
    invariant left_bytes == total_bytes(@rows[..cut - 1])
    invariant 1 <= best < cut and best_imbalance == imbalance(@rows, best)
    invariant every other in 1..cut { best_imbalance <= imbalance(@rows, other) }

    left_bytes += @rows[cut - 1].bytes()
    difference = (2 * left_bytes - @bytes).abs()
    if difference < best_imbalance {
      best = cut
      best_imbalance = difference
    }
  }

  best
}

// Whether each key of `whole` is in just one of the two parts, which have no other keys.
pub spec fn divides(whole: Span, left: Span, right: Span) -> Bool {
  every key: Text {
    whole.has(key) == (left.has(key) or right.has(key)) and not (left.has(key) and right.has(key))
  }
}

pub fn Range.split(take self, left_id: RangeId, right_id: RangeId) -> (Range, Range) {
  require @rows.size >= 2
  claim divides(old @span, result.0.span, result.1.span)
  claim result.0.rows + result.1.rows == old @rows
  claim result.0.remembers_like(old self) and result.1.remembers_like(old self)
  claim not result.0.rows.is_empty() and not result.1.rows.is_empty()
  claim every other in 1..(old @rows).size {
    (result.0.bytes - result.1.bytes).abs() <= imbalance(old @rows, other)
  }

  cut = @middle_cut()
  left_span = Span { start: @span.start, end: @rows[cut].key }
  right_span = Span { start: @rows[cut].key, end: @span.end }
  (left_writes, right_writes) = @last_writes.split(right_span.start)
  (
    @part(left_id, left_span, @rows[..cut], left_writes),
    @part(right_id, right_span, @rows[cut..], right_writes),
  )
}

fn Range.part(self, id: RangeId, take span: Span, rows: [Row], take last_writes: Ledger) -> Range {
  proved require not span.is_empty()
  proved require ascending(rows) and every row in rows { span.has(row.key) }
  proved require every key: Text, client: Text {
    if not span.has(key) { last_writes.entry(key, client) is none }
  }

  bytes = rows.sum(row => row.bytes())
  Range { id, span, version: @version + 1, rows: copy rows, bytes, last_writes }
}

// The only way to join two ranges, so every caller has to prove that the limits allow it.
pub fn merge(take left: Range, take right: Range, id: RangeId, limits: Limits) -> Range {
  require left.span.end == right.span.start
  proved require limits.should_merge(left.bytes, right.bytes)
  claim total_bytes(result.rows) < limits.split_at
  claim divides(result.span, old left.span, old right.span)
  claim result.rows == old left.rows + old right.rows
  claim every key: Text, client: Text, number: Int {
    result.has_seen(key, client, number)
      == ((old left).has_seen(key, client, number) or (old right).has_seen(key, client, number))
  }

  Range {
    id,
    span: Span { start: left.span.start, end: right.span.end },
    version: max(left.version, right.version) + 1,
    rows: left.rows + right.rows,
    bytes: left.bytes + right.bytes,
    last_writes: ledger.join(take left.last_writes, take right.last_writes, right.span.start),
  }
}

// Returns the range as it will be once it has moved to another node.
pub fn Range.moved(self) -> Range {
  claim result.is_copy_of(self) and result.id == @id and result.version > @version

  Range { ..self, version: @version + 1 }
}
