// The terms of the claims on `Node.handle`, which say what a node may do in one turn.
part of node

// The move whose range this input makes the node give up: an open one, whose copy has been saved.
pub spec fn Node.releases(self, input: Input) -> Move? {
  if input is :peer(_, :copied(move, _)) and @sender.is_open(move) { move } else { none }
}

// The saved copy that this input makes the node serve: one whose move has been released.
pub spec fn Node.receives(self, input: Input) -> Range? {
  if input is :peer(_, :verdict(move, :released)) { @receiver.copies.get(move) } else { none }
}

// The range that the node is to have this key from, after the input. With none, it hasn't the key.
pub spec fn Node.source(self, input: Input, key: Str) -> Range? {
  if @receives(input) is some(arriving) and arriving.span.has(key) { return arriving }
  held = @ranges.range_for(key) else return none
  if @releases(input)?.start == held.span.start { none } else { held }
}

// The copy that the node is to have for this move, after the input. `saves` says if it takes a new
// one.
pub spec fn Node.copy_after(self, input: Input, move: Move, saves: Bool) -> Range? {
  match input {
    :peer(_, :copy_of(named, sent)) if named == move and not @receiver.has_heard(move) and saves =>
      sent
    :peer(_, :verdict(named, _) | :over(named)) if named == move => none
    else => @receiver.copies.get(move)
  }
}

// Whether the node serves a request: it has the key, in the range that's named, and a write's range
// isn't moving.
pub spec fn Node.accepts(self, request: Request) -> Bool {
  @ranges.range_for(request.operation.key()) is some(held)
    and held.id == request.range
    and (request.operation is :scan(_) or not @sender.is_frozen(held.id))
}

// Whether this is the right answer. A page covers only keys that are here, and has just their rows.
pub spec fn Node.may_answer(self, request: Request, answer: Answer) -> Bool {
  match answer {
    :refused => not @accepts(request)
    :written => @accepts(request) and request.operation is :write(_)
    :page(page) => @accepts(request)
      and request.operation is :scan(wanted)
      and page.fits(wanted)
      and every key: Text {
        if page.covers(wanted, key) { @ranges.holds(key) }
      }
      and every row: Row {
        page.rows.has(row) == (page.covers(wanted, row.key) and @ranges.has_row(row))
      }
  }
}

// The write that this input makes the node apply. A repeat isn't applied again.
pub spec fn Node.applies(self, input: Input) -> Write? {
  if input is :request(request)
      and request.operation is :write(write)
      and @accepts(request)
      and not @ranges.has_seen(write.key, request.client, request.number) {
    write
  } else {
    none
  }
}

// It gives up keys only by releasing their move, and gets keys only from a released one.
pub spec fn Node.obeys_verdicts(self, was: Node, input: Input) -> Bool {
  every key: Text { @ranges.holds(key) == (was.source(input, key) is not none) }
    and every move: Move {
      (@sender.verdict(move) == :released)
        == (was.sender.verdict(move) == :released or was.releases(input) == move)
    }
}

// Rows and the records of writes go with their keys. Only a new write changes a row.
pub spec fn Node.carries_rows(self, was: Node, input: Input) -> Bool {
  every row: Row {
    had = was.source(input, row.key) is some(source) and source.rows.has(row)
    @ranges.has_row(row)
      == if was.applies(input) is some(write) { write.leaves(row, had) } else { had }
  }
    and every key: Text, client: Text, number: Int {
      if was.source(input, key) is some(source) and source.has_seen(key, client, number) {
        @ranges.has_seen(key, client, number)
      }
    }
}

// As a sender, it takes no verdict back, and doesn't change a range while its move is open. As a
// receiver, it saves each move's copy once, and keeps it until it hears how the move ended.
pub spec fn Node.keeps_moves_safe(self, was: Node, input: Input) -> Bool {
  every move: Move { @sender.follows(was.sender, move) }
    and every move: Move {
      if was.sender.is_open(move) and @sender.is_open(move) {
        identical(@ranges.range_for(move.start), was.ranges.range_for(move.start))
      }
    }
    and every move: Move {
      identical(@receiver.copies.get(move), was.copy_after(input, move, @receiver.has_heard(move)))
    }
    and every move: Move {
      is_offered = input is :peer(_, :copy_of(named, _)) and named == move
      if was.receiver.has_heard(move) {
        @receiver.has_heard(move)
      } else if is_offered and was.service is :in_service {
        @receiver.has_heard(move) or move.purpose is :balance  // It may turn a balance down.
      } else {
        not @receiver.has_heard(move)
      }
    }
}

// A release stays unconfirmed until the node hears that its move is over.
pub spec fn Node.tracks_releases(self, was: Node, input: Input) -> Bool {
  every move: Move {
    is_over = input is :peer(_, :over(named)) and named == move
    @sender.unconfirmed.has(move)
      == (was.releases(input) == move or (was.sender.unconfirmed.has(move) and not is_over))
  }
}

// Whether a message says what's true of this node's disk.
pub spec fn Node.may_send(self, to: NodeId, message: PeerMessage) -> Bool {
  match message {
    :copy_of(move, sent) => move.from == @id
      and move.to == to
      and @sender.is_open(move)
      and @ranges.range_for(move.start) is some(held)
      and sent.is_copy_of(held)
    :copied(move, _) => move.from == to and @receiver.copies.has(move)
    :verdict(move, verdict) =>
      move.from == @id and move.to == to and @sender.verdict(move) == verdict
    :seek(_) | :inquire(_) => false  // These are only broadcast.
    :over(_) => false                // That depends on the input too, so see `may_end`.
    :probe(_) | :noted(_) | :elsewhere(_, _) | :poll(_) | :polled(_, _) => true
  }
}

pub spec fn Node.may_broadcast(self, message: PeerMessage) -> Bool {
  :inquire(move) = message else return message is :seek(_)
  @receiver.copies.has(move) or @sender.unconfirmed.has(move)
}

// Whether the node may say that a move is over: it has just settled it, or was asked and has the
// keys.
pub spec fn Node.may_end(self, input: Input, move: Move) -> Bool {
  match input {
    :peer(_, :verdict(named, :released)) => named == move and not @receiver.copies.has(move)
    :peer(_, :inquire(named)) => named == move and move.from != @id and @ranges.holds(move.start)
    else => false
  }
}

// Whether any message that this effect sends is true.
pub spec fn Node.may_cause(self, input: Input, effect: Effect) -> Bool {
  if effect is :broadcast(_, message) { return @may_broadcast(message) }
  :send(to, message) = effect else return true
  @may_send(to, message) or (message is :over(move) and @may_end(input, move))
}

// Whether the node is the same one, and its service has changed only if a drain has finished.
spec fn Node.keeps_service(self, was: Node) -> Bool {
  @id == was.id
    and @limits == was.limits
    and (@service == was.service or (was.service is :draining and @service is :drained))
}

// Whether the range with this key is here, and isn't moving.
spec fn Node.is_at_rest(self, key: Str) -> Bool {
  @ranges.range_for(key) is some(held) and not @sender.is_frozen(held.id)
}

// Whether nothing has changed that the claims on `Node.handle` are about.
spec fn Node.has_disk_of(self, was: Node) -> Bool {
  @id == was.id
    and @limits == was.limits
    and @service == was.service
    and identical(@ranges, was.ranges)
    and identical(@sender, was.sender)
    and identical(@receiver, was.receiver)
}

// Whether the node has the same keys and rows as before, however they're now divided into ranges.
// It may have begun a move.
spec fn Node.keeps_table(self, was: Node) -> Bool {
  @id == was.id
    and @limits == was.limits
    and @service == was.service
    and identical(@receiver, was.receiver)
    and identical(@sender.unconfirmed, was.sender.unconfirmed)
    and every key: Text { @ranges.holds(key) == was.ranges.holds(key) }
    and every row: Row { @ranges.has_row(row) == was.ranges.has_row(row) }
    and every key: Text, client: Text, number: Int {
      if was.ranges.has_seen(key, client, number) { @ranges.has_seen(key, client, number) }
    }
    and every move: Move {
      @sender.follows(was.sender, move)
        and (@sender.verdict(move) == :released) == (was.sender.verdict(move) == :released)
        and if was.sender.is_open(move) {
          @sender.is_open(move)
            and identical(@ranges.range_for(move.start), was.ranges.range_for(move.start))
        }
    }
}

// Whether a turn has said nothing yet about a move or a request.
spec fn Turn.is_quiet(self) -> Bool {
  every effect in @effects {
    match effect {
      :reply(_, _) => false
      :send(_, message) =>
        message is :probe(_) | :noted(_) | :elsewhere(_, _) | :poll(_) | :polled(_, _)
      :broadcast(_, message) => message is :seek(_)
      :wake(_, _) | :record(_) => true
    }
  }
}

// Whether a turn replies to no client, and sends only what's true of this node.
spec fn Node.stands_by(self, turn: Turn) -> Bool {
  every effect in turn.effects {
    match effect {
      :reply(_, _) => false
      :send(to, message) => @may_send(to, message)
      :broadcast(_, message) => @may_broadcast(message)
      :wake(_, _) | :record(_) => true
    }
  }
}
