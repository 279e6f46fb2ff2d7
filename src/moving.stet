// The messages and timers of a move, at both of its ends. handoff.stet explains the steps.
part of node

data Attempt { began: Int, waited: Int }

fn Node.begin_move(
  edit self,
  edit turn: Turn,
  start: Text,
  to: NodeId,
  purpose: Purpose,
  terms: Terms? = none,
) {
  claim @keeps_table(old self)
  claim if (old turn).is_quiet() { @stands_by(turn) }

  leaving = @ranges.get(start) else panic("only a range that's here moves")
  empty_neighbors = neighbors(leaving.span).filter(place => @empty_neighbors.has(place))
  move = @sender.begin(leaving, @id, to, purpose, terms, empty_neighbors)
  turn.add(:record(:move(move, :frozen)))
  turn.add(:send(to, :copy_of(move, leaving.moved())))
  turn.add(:wake(@memory.move_timeout, :cancel_move(move, @memory.move_timeout)))
}

fn Node.cancel_move(edit self, edit turn: Turn, move: Move, waited: Int) {
  claim if (old turn).is_quiet() { turn.is_quiet() }

  if not @sender.is_open(move) { return }
  @sender.decide(move, :canceled)
  turn.add(:record(:move(move, :canceled)))
  turn.review_soon(move.start)
  @memory.timed_out[move] = Attempt { began: turn.now - waited, waited }
}

// Whether the node takes this copy. Out of service, it takes none. In service, it takes any but
// that of a balance that's no longer called for, since several nodes may have picked it at once.
fn Node.admits(self, move: Move, bytes: Int) -> Bool {
  if @service is not :in_service { return false }
  if move.purpose is not :balance { return true }
  terms = move.terms else panic("a balance has terms")
  tolerance = @balance_within else return false
  placement.is_uneven(terms.load_left + bytes - @expected_load(), bytes, tolerance)
}

fn Node.on_copy(edit self, edit turn: Turn, move: Move, take sent: Range) {
  claim if (old turn).is_quiet() { @stands_by(turn) }

  bytes = sent.bytes
  if not @admits(move, bytes) { return }  // The sender will time out, and keep the range.
  if not @receiver.save(move, sent) { return }
  if move.terms is some(terms) { @memory.arrivals.add(move, bytes, turn.now, terms.timeout) }
  turn.add(:record(:move(move, :copied)))
  @ask_verdict(edit turn, move, turn.now, :prompt)
}

fn Node.ask_verdict(edit self, edit turn: Turn, move: Move, since: Int, occasion: Occasion) {
  claim if (old self).stands_by(old turn) { @stands_by(turn) }

  if not @receiver.copies.has(move) { return }
  @memory.arrivals.remove_if_overdue(move, turn.now)
  turn.add(:send(move.from, :copied(move, occasion)))
  next = if occasion is :prompt { Occasion.retry } else { occasion }
  turn.add(:wake(@backoff.wait(turn.now - since), :ask_verdict(move, since, next)))
}

fn Node.on_copied(edit self, edit turn: Turn, move: Move, occasion: Occasion) {
  proved require move.from == @id
  claim if (old turn).is_quiet() { @stands_by(turn) }

  if @sender.is_open(move) {
    @sender.decide(move, :released)
    gone = @ranges.remove(move.start).moved()
    @map.learn(hint_for(gone, move.to))
    @memory.move_timeout = first_timeout
    turn.add(:record(:move(move, :released)))
    @review_left_behind(edit turn, gone.span)
    if @has_pool {
      turn.add(:wake(first_timeout, :repeat_release(move, turn.now)))
    }
  }

  @learn_timeout(turn.now, move, occasion)
  verdict = @sender.verdict(move) else panic("a move that began here and isn't open has a verdict")
  turn.add(:send(move.to, :verdict(move, verdict)))
}

// The receiver stops asking once it has the range, so if its confirmation is lost, this gets
// another.
fn Node.repeat_release(edit self, edit turn: Turn, move: Move, since: Int) {
  claim if (old turn).is_quiet() { @stands_by(turn) }

  if not @sender.unconfirmed.has(move) { return }
  turn.add(:send(move.to, :verdict(move, :released)))
  turn.add(:wake(@backoff.wait(turn.now - since), :repeat_release(move, since)))
}

// The sender is no longer needed. If the receiver still has its copy, the move was canceled.
fn Node.on_over(edit self, edit turn: Turn, move: Move) {
  claim if (old turn).is_quiet() { turn.is_quiet() }

  @sender.confirm(move)
  @on_verdict(edit turn, move, :canceled)
}

// A late answer shows that the timeout was too short. Silence doesn't, since a lost copy would be
// lost however long the range stayed frozen.
fn Node.learn_timeout(edit self, now: Int, move: Move, occasion: Occasion) {
  attempt = @memory.timed_out.get(move) else return

  too_short = match occasion {
    :prompt => now - attempt.began
    :retry => attempt.waited
    :after_restart => return
  }

  @memory.move_timeout = max(@memory.move_timeout, 2 * too_short)
}

fn Node.on_verdict(edit self, edit turn: Turn, move: Move, verdict: Verdict) {
  proved require if verdict is :released and @receiver.copies.get(move) is some(arriving) {
    every key: Text {
      if arriving.span.has(key) { not @ranges.holds(key) }
    }
  }

  @memory.arrivals.remove(move)
  if take @receiver.settle(move, verdict) is some(arrived) {
    turn.add(:record(:move(move, :arrived)))
    turn.review_soon(arrived.span.start)
    @ranges.add(arrived)
    @empty_neighbors.extend(move.empty_neighbors)
  }

  if verdict is :released and @has_pool { turn.add(:send(move.from, :over(move))) }
  @finish_drain(edit turn)
}
