// How a node goes in and out of service.
part of node

fn Node.obey(edit self, edit turn: Turn, order: Order) {
  claim (@service is :in_service) == (order is :join)
  claim if old @service is :drained and order is :drain { @service is :drained }
  claim if (old turn).is_quiet() { turn.is_quiet() }

  match order {
    :join => if @service is not :in_service {
      @set_service(edit turn, :in_service)
      @call_off_drain(edit turn)
      @review_all(edit turn)  // It has passed over any chances to merge with other nodes' ranges.
    }
    :drain => if @service is :in_service {
      @set_service(edit turn, :draining)
      @finish_drain(edit turn)
    }
  }
}

// Makes the drain's open moves time out now. Each is then canceled in a turn of its own, so a crash
// can come in between. The wait is given as 0, so that `learn_timeout` times a late answer from
// now, and doesn't double a timeout that never ran out.
fn Node.call_off_drain(self, edit turn: Turn) {
  claim if (old turn).is_quiet() { turn.is_quiet() }

  for _, move in @sender.open {
    if move.purpose is :drain { turn.add(:wake(0, :cancel_move(move, waited: 0))) }
  }
}

fn Node.set_service(edit self, edit turn: Turn, service: Service) {
  proved require service is not :drained

  @service = service
  @memory.inquiring_since = none
  turn.add(:record(:service(service)))
  @greet_all(edit turn)
  @plan_soon(edit turn)
}

// A saved copy may yet become a range of this node's, and a receiver may yet need its verdict.
fn Node.finish_drain(edit self, edit turn: Turn) {
  if @service is :draining
      and @ranges.by_start.is_empty()
      and @receiver.copies.is_empty()
      and @sender.unconfirmed.is_empty() {
    @service = :drained
    turn.add(:record(:service(:drained)))
  }
}

// The other end of a move may have been drained and switched off, before this node heard its
// verdict or its confirmation. More messages between the two wouldn't help, since the last could
// always be lost. So a node with nothing else left to do asks who has those keys now.
fn Node.inquire_soon(edit self, edit turn: Turn) {
  if @memory.inquiring_since is not none { return }
  @memory.inquiring_since = turn.now
  turn.add(:wake(first_timeout, :inquire(turn.now)))
}

fn Node.inquire(edit self, edit turn: Turn, since: Int) {
  claim @has_disk_of(old self)
  claim if (old turn).is_quiet() { @stands_by(turn) }

  if @memory.inquiring_since != since or @service is not :draining { return }
  for move in @receiver.copies.keys() + @sender.unconfirmed.keys() {
    invariant if (old turn).is_quiet() { @stands_by(turn) }

    turn.add(:broadcast(:at(move.start), :inquire(move)))
  }

  turn.add(:wake(@backoff.wait(turn.now - since), :inquire(since)))
}

// Until a move is over, its keys are with its sender or on no shelf at all.
fn Node.on_inquire(self, edit turn: Turn, from: NodeId, move: Move) {
  if move.from != @id and @ranges.holding(:at(move.start)) is not none {
    turn.add(:send(from, :over(move)))
  }
}
