// The ranges that a node expects from a balance, and counts in its load before they've arrived.
import ./handoff { Move }

// A verdict is overdue after this many of its sender's timeouts. The copy then stops counting, or a
// sender that's down would keep the others from filling this node.
const timeouts_to_wait = 10

data Expected { bytes: Int, since: Int, timeout: Int }

pub type Arrivals { expected: Map<Move, Expected> = Map(), pub readonly bytes: Int = 0 }
  claim @bytes == @expected.values().sum(each => each.bytes)

pub fn Arrivals.new() -> Arrivals { Arrivals {} }

pub fn Arrivals.add(edit self, move: Move, bytes: Int, now: Int, timeout: Int) {
  @remove(move)
  @expected[move] = Expected { bytes, since: now, timeout }
  @bytes += bytes
}

pub fn Arrivals.remove(edit self, move: Move) {
  if @expected.swap_remove(move) is some(gone) { @bytes -= gone.bytes }
}

pub fn Arrivals.remove_if_overdue(edit self, move: Move, now: Int) {
  waiting = @expected.get(move) else return
  if (now - waiting.since) / timeouts_to_wait > waiting.timeout { @remove(move) }
}
