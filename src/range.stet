// A range: one span of the table, with its rows.
import ./span { Span, is_before }

pub data Row { key: Text, value: Text }

pub fn Row.bytes(self) -> Int { @key.size + @value.size }

// A node numbers the ranges that it creates, so ids are unique without any coordination.
pub data RangeId { creator: Int, serial: Int }

// The range that holds the whole table at the start.
pub const first_id = RangeId { creator: 1, serial: 0 }

// Sets a key's value, or deletes its row if there's no value.
pub data Write { key: Text, value: Text? }

// Part of a scan. It goes on from the key `next`, or is complete if there's none.
pub data Page { rows: List<Row>, next: Text? }

// Whether a page is the answer for this key, in a scan that still wanted that span.
pub spec fn Page.covers(self, wanted: Span, key: Str) -> Bool {
  wanted.has(key) and is_before(key, @next)
}

pub fn in_order(rows: [Row]) -> Bool {
  every i in 1..rows.size { rows[i - 1].key < rows[i].key }
}

pub spec fn ascending(rows: [Row]) -> Bool {
  every i in 0..rows.size {
    every j in 0..i { rows[j].key < rows[i].key }
  }
}

pub spec fn total_bytes(rows: [Row]) -> Int { rows.sum(row => row.key.size + row.value.size) }

pub type Range {
  pub readonly id: RangeId,
  pub readonly span: Span,
  // Rises with each split, merge and move, so that of two reports on a key, the newer is known.
  pub readonly version: Int,
  pub readonly rows: List<Row>,
  pub readonly bytes: Int,
  // The number of each client's latest write. It goes wherever the rows go, so a repeated write is
  // recognized even by a later range on another node.
  last_writes: Map<Text, Int>,
}
  claim ascending(@rows)
  claim every row in @rows { @span.has(row.key) }
  claim @bytes == total_bytes(@rows)

pub fn Range.whole_table(take rows: List<Row>) -> Range {
  require in_order(rows)

  bytes = rows.sum(row => row.bytes())
  Range { id: first_id, span: Span {}, version: 0, rows, bytes, last_writes: Map() }
}

// Returns how many rows come before the key.
fn Range.position(self, key: Str) -> Int {
  claim 0 <= result <= @rows.size
  claim every i, row in @rows { (i < result) == (row.key < key) }

  @rows.partition_point(row => row.key < key)
}

// Applies a write, unless it has been applied before. A client numbers its writes in rising order,
// and finishes one before it starts the next.
pub fn Range.apply(edit self, client: Str, number: Int, write: Write) {
  require @span.has(write.key)
  claim if (old @last_writes).get(client) is some(last) and number <= last { @rows == old @rows }
  claim @last_writes.get(client) is some(last) and number <= last

  if @last_writes.get(client) is some(last) and number <= last { return }
  @last_writes[client] = number

  at = @position(write.key)
  if at < @rows.size and @rows[at].key == write.key {
    @bytes -= @rows[at].bytes()
    _ = @rows.remove(at)
  }

  if write.value is some(value) {
    row = Row { key: write.key, value }
    @bytes += row.bytes()
    @rows.insert(at, row)
  }
}

// Returns the first rows of `wanted`, as far as the limit or the end of this range.
pub fn Range.page(self, wanted: Span, max_rows: Int) -> Page {
  require @span.has(wanted.start) and not wanted.is_empty() and max_rows >= 1

  // The page has exactly the rows from the wanted start to where the scan goes on or ends.
  claim ascending(result.rows) and result.rows.size <= max_rows
  claim every row in result.rows { result.covers(wanted, row.key) and @rows.has(row) }
  claim every row in @rows {
    if result.covers(wanted, row.key) { result.rows.has(row) }
  }

  // It makes progress, and covers no key of another range.
  claim result.covers(wanted, wanted.start)
  claim every key: Text {
    if result.covers(wanted, key) { @span.has(key) }
  }

  claim if result.next is some(key) { wanted.has(key) }

  first = @position(wanted.start)
  end = if wanted.end is some(key) { @position(key) } else { @rows.size }
  if end - first > max_rows {
    return Page { rows: copy @rows[first..first + max_rows], next: @rows[first + max_rows].key }
  }

  goes_on = @span.end is some(boundary) and is_before(boundary, wanted.end)
  Page { rows: copy @rows[first..end], next: if goes_on { @span.end } else { none } }
}
