// How a node goes in and out of service.
part of node

fn Node.obey(edit self, edit turn: Turn, order: Order) {
  match order {
    :join => if @service is not :in_service {
      @set_service(edit turn, :in_service)
      for _, move in @sender.open {
        if move.purpose is :drain { turn.add(:wake(0, :cancel_move(move, 0))) }
      }

      @review_all(edit turn)  // It has passed over any chances to merge with other nodes' ranges.
    }
    :drain => if @service is :in_service {
      @set_service(edit turn, :draining)
      @inquire_soon(edit turn)
      @finish_drain(edit turn)
    }
  }
}

fn Node.set_service(edit self, edit turn: Turn, service: Service) {
  @service = service
  turn.add(:record(:service(service)))
  @greet_all(edit turn)
  @plan_soon(edit turn)
}

// A saved copy may yet become a range of this node's, and a receiver may yet need its verdict.
fn Node.finish_drain(edit self, edit turn: Turn) {
  if @service is :draining
      and @ranges.by_start.is_empty()
      and @receiver.copies.is_empty()
      and @sender.unconfirmed.is_empty() {
    @service = :drained
    turn.add(:record(:service(:drained)))
  }
}

fn Node.resume_in_pool(self, edit turn: Turn) {
  turn.add(:wake(0, :greet_all))
  @inquire_soon(edit turn)
  for move in @sender.unconfirmed { turn.add(:wake(0, :repeat_release(move, turn.now))) }
}

// A sender can't tell who has saved the copy of a move that it canceled, and a copy may even arrive
// after it's drained. So a draining node that lacks a verdict also looks for the keys elsewhere.
fn Node.inquire_soon(self, edit turn: Turn) {
  for move in @receiver.copies.keys() { turn.add(:wake(first_timeout, :inquire(move, turn.now))) }
}

fn Node.inquire(edit self, edit turn: Turn, move: Move, since: Int) {
  if @service is not :draining or not @receiver.copies.has(move) { return }
  @broadcast(edit turn, :inquire(move))
  turn.add(:wake(@backoff.wait(turn.now - since), :inquire(move, since)))
}

// If the keys are here, the move is over, and a copy that's still waiting wasn't released.
fn Node.on_inquire(self, edit turn: Turn, move: Move) {
  if move.from != @id and @ranges.holding(:at(move.start)) is not none {
    turn.add(:send(move.to, :verdict(move, :canceled)))
  }
}
