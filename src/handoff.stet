// The two ends of a range's move between nodes. The sender alone decides whether it happens:
//
// 1. frozen:   The sender stops taking writes for the range, and sends a copy.
// 2. copied:   The receiver saves the copy but doesn't serve it, and asks until it has a verdict.
// 3. released: The sender gives the range up, in one write to its disk. It's now the receiver's.
// 4. arrived:  The receiver hears of that, and starts to serve it.
//
// Before step 3, a timeout or the sender's crash cancels the move. After it, nothing can.
// Where nodes may drain, the receiver then confirms step 4, so the sender knows that it's not
// needed.
import ./range { Range, RangeId }
import ./routes { NodeId, Place }

// A split sends its right half to another node, and a merge brings one neighbor to the other. A
// drain empties a node that's out of service, and a balance evens the loads of two that are in it.
pub type Purpose = split | merge | drain | balance

// What the receiver of a move for a balance needs, to judge it by its own load at that moment.
pub data Terms {
  load_left: Int,  // The sender's load, once all the moves of this round are made.
  timeout: Int,
}

pub data Move {
  number: Int,
  range: RangeId,
  start: Text,  // The start of the range's span.
  from: NodeId,
  to: NodeId,
  purpose: Purpose,
  terms: Terms? = none,
  empty_neighbors: List<Place> = [],  // Where an empty range may be waiting to merge with this one.
} where (terms is not none) == (purpose is :balance)

pub type Verdict = released | canceled

pub type Sender {
  last_number: Int = 0,
  // Each released move is in one of these two.
  pub readonly unconfirmed: Set<Move> = Set(),
  confirmed: Set<Move> = Set(),
  // Unlike the other fields, this isn't on the disk.
  pub readonly open: Map<RangeId, Move> = Map(),
}
  claim every id, move in @open { move.range == id }
  claim every _, move in @open {
    move.number <= @last_number and not @unconfirmed.has(move) and not @confirmed.has(move)
  }
  claim every move in @unconfirmed { move.number <= @last_number }
  claim every move in @confirmed { move.number <= @last_number }
  // A verdict is final.
  claim every method {
    every move: Move {
      if (old self).verdict(move) is some(earlier) { @verdict(move) == earlier }
    }
  }

pub fn Sender.new() -> Sender { Sender {} }

// Returns none for a move that is still open, or hasn't begun.
pub fn Sender.verdict(self, move: Move) -> Verdict? {
  if @unconfirmed.has(move) or @confirmed.has(move) { return :released }
  if move.number > @last_number or @is_open(move) { none } else { :canceled }
}

// Whether a move that had begun is still open or has a verdict, and one that had a verdict keeps
// it.
pub spec fn Sender.follows(self, was: Sender, move: Move) -> Bool {
  if was.verdict(move) is some(earlier) {
    @verdict(move) == earlier
  } else {
    not was.is_open(move) or @is_open(move) or @verdict(move) is not none
  }
}

pub fn Sender.is_open(self, move: Move) -> Bool { @open.get(move.range) == move }

pub fn Sender.is_frozen(self, range: RangeId) -> Bool { @open.has(range) }

pub fn Sender.begin(
  edit self,
  range: Range,
  from: NodeId,
  to: NodeId,
  purpose: Purpose,
  terms: Terms? = none,
  take empty_neighbors: List<Place> = [],
) -> Move {
  require not @is_frozen(range.id)
  claim @is_open(result) and @is_frozen(range.id)

  @last_number += 1
  move = Move {
    number: @last_number,
    range: range.id,
    start: range.span.start,
    from,
    to,
    purpose,
    terms,
    empty_neighbors,
  }

  @open[range.id] = move
  move
}

pub fn Sender.decide(edit self, move: Move, verdict: Verdict) {
  require @is_open(move)

  _ = @open.swap_remove(move.range)
  if verdict is :released { @unconfirmed.add(move) }
}

pub fn Sender.confirm(edit self, move: Move) {
  if @unconfirmed.swap_remove(move) { @confirmed.add(move) }
}

pub fn Sender.crash(edit self) { @open = Map() }

// Both fields are on the disk.
pub type Receiver {
  pub readonly copies: Map<Move, Range> = Map(),  // These are waiting for their verdicts.
  settled: Set<Move> = Set(),
}
  claim every move, _ in @copies { not @settled.has(move) }
  claim every method {
    every move in old @settled { @settled.has(move) }
  }

pub fn Receiver.new() -> Receiver { Receiver {} }

// Whether the move's copy has ever been saved here.
pub spec fn Receiver.has_heard(self, move: Move) -> Bool { @copies.has(move) or @settled.has(move) }

// Saves a copy. Returns false if it's a repeat.
pub fn Receiver.save(edit self, move: Move, take range: Range) -> Bool {
  if @settled.has(move) or @copies.has(move) { return false }
  @copies[move] = range
  true
}

// Returns the range, if it's now to be served here.
pub fn Receiver.settle(edit self, move: Move, verdict: Verdict) -> Range? {
  claim (result is not none) == (verdict is :released and (old @copies).has(move))

  // A move delivers its range at most once.
  claim if result is not none { not (old @settled).has(move) and @settled.has(move) }

  range = try @copies.swap_remove(move)
  @settled.add(move)
  match verdict {
    :released => range
    :canceled => none
  }
}
