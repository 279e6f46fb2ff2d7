// The terms of the claims about a fleet, which say who has each key.
part of fleet

// Where a range can be: on a node's shelf, or saved by the receiver of a move that's been released.
pub type Owner = node(NodeId) | receiver(Move)

pub spec fn Fleet.verdict(self, move: Move) -> Verdict? {
  if @nodes.get(move.from) is some(node) { node.sender.verdict(move) } else { none }
}

pub spec fn Fleet.has_begun(self, move: Move) -> Bool {
  @nodes.get(move.from) is some(node)
    and (node.sender.is_open(move) or node.sender.verdict(move) is not none)
}

pub spec fn Fleet.copy_for(self, move: Move) -> Range? {
  if @nodes.get(move.to) is some(node) { node.receiver.copies.get(move) } else { none }
}

pub spec fn Fleet.is_copied(self, move: Move) -> Bool {
  @nodes.get(move.to) is some(node) and node.receiver.has_heard(move)
}

pub spec fn Fleet.range_of(self, owner: Owner, key: Str) -> Range? {
  match owner {
    :node(id) => if @nodes.get(id) is some(node) { node.ranges.range_for(key) } else { none }
    :receiver(move) => {
      sent = @copy_for(move) else return none
      if @verdict(move) == :released and sent.span.has(key) { sent } else { none }
    }
  }
}

pub spec fn Fleet.owns(self, owner: Owner, key: Str) -> Bool { @range_of(owner, key) is not none }

pub spec fn Fleet.has_owner(self, key: Str) -> Bool {
  any owner: Owner { @owns(owner, key) }
}

pub spec fn Fleet.every_key_has_one_range(self) -> Bool {
  opaque
  every key: Text { @has_owner(key) } and every key: Text, a: Owner, b: Owner {
    if @owns(a, key) and @owns(b, key) { a == b }
  }
}

// Whether the owner can't serve its keys without this node. A receiver needs its sender's verdict.
spec fn needs(owner: Owner, id: NodeId) -> Bool {
  match owner {
    :node(holder) => holder == id
    :receiver(move) => move.to == id or move.from == id
  }
}

// Whether every drained node could be switched off, and no key would be lost or stuck on its way.
pub spec fn Fleet.needs_no_drained_node(self) -> Bool {
  opaque
  every id: NodeId, owner: Owner, key: Text {
    if @nodes.get(id)?.service == :drained and @owns(owner, key) { not needs(owner, id) }
  }
}

pub proof fn drained_nodes_are_spare(fleet: Fleet) {
  require fleet.moves_agree()
  claim fleet.needs_no_drained_node()
}

// Whether the table has this row, in whichever range its key is.
pub spec fn Fleet.has_row(self, row: Row) -> Bool {
  any owner: Owner {
    @range_of(owner, row.key) is some(held) and held.rows.has(row)
  }
}

pub spec fn Fleet.has_key(self, key: Text) -> Bool {
  any row: Row { row.key == key and @has_row(row) }
}

// Whether the key's range would take this write of the client's as a repeat.
pub spec fn Fleet.has_seen(self, key: Str, client: Str, number: Int) -> Bool {
  any owner: Owner {
    @range_of(owner, key) is some(held) and held.has_seen(key, client, number)
  }
}

// Whether every write that was a repeat before still is one.
pub spec fn Fleet.remembers_writes(self, was: Fleet) -> Bool {
  every key: Text, client: Text, number: Int {
    if was.has_seen(key, client, number) { @has_seen(key, client, number) }
  }
}

// The write that a node applies on this input, if any.
pub spec fn Fleet.applies(self, id: NodeId, input: Input) -> Write? {
  if @nodes.get(id) is some(node) { node.applies(input) } else { none }
}

// Whether an answer is true of the table. A page has just the rows of the keys that it covers.
pub spec fn Fleet.bears_out(self, request: Request, answer: Answer) -> Bool {
  match answer {
    :refused => true
    :written =>
      request.operation is :write(write) and @has_seen(write.key, request.client, request.number)
    :page(page) => request.operation is :scan(wanted)
      and every row: Row {
        page.rows.has(row) == (page.covers(wanted, row.key) and @has_row(row))
      }
      and every key: Text {
        if page.covers(wanted, key) and @has_key(key) { includes(page.rows, key) }
      }
  }
}

// Whether the move has begun, and its range is just like this copy for as long as it's open.
pub spec fn Fleet.is_fair_copy(self, move: Move, sent: Range) -> Bool {
  sender = @nodes.get(move.from) else return false
  sender.sender.verdict(move) is not none
    or (sender.sender.is_open(move)
      and sender.ranges.range_for(move.start) is some(held)
      and sent.is_copy_of(held))
}

// Whether the two ends of each move agree.
pub spec fn Fleet.moves_agree(self) -> Bool {
  opaque
  every id: NodeId {
    if @nodes.get(id) is some(node) { node.id == id }
  }
    and every id: NodeId, move: Move {
      if @nodes.get(id) is some(node) and node.receiver.copies.get(move) is some(sent) {
        move.to == id and sent.span.start == move.start and @is_fair_copy(move, sent)
      }
    }
    and every move: Move {
      if @verdict(move) == :released { @is_copied(move) }
    }
    and every move: Move {
      if @is_copied(move) and @copy_for(move) is none { @verdict(move) is not none }
    }
    and every move: Move {
      if @verdict(move) == :released and @copy_for(move) is not none {
        @nodes.get(move.from) is some(node) and node.sender.unconfirmed.has(move)
      }
    }
}

// Whether a message is true. Once true it stays so, and so it does no harm when it's late or
// repeated.
pub spec fn Fleet.is_true(self, to: NodeId, message: PeerMessage) -> Bool {
  opaque
  match message {
    :copy_of(move, sent) =>
      to == move.to and sent.span.start == move.start and @is_fair_copy(move, sent)
    :copied(move, _) => to == move.from and @is_copied(move)
    :verdict(move, verdict) => to == move.to and @verdict(move) == verdict
    :inquire(move) => @has_begun(move)
    :over(move) => @verdict(move) == :canceled
      or (@verdict(move) == :released and @is_copied(move) and @copy_for(move) is none)
    :probe(_) | :noted(_) | :elsewhere(_, _) | :seek(_) | :poll(_) | :polled(_, _) => true
  }
}

// Whether every message that was true still is.
pub spec fn Fleet.follows(self, was: Fleet) -> Bool {
  every to: NodeId, message: PeerMessage {
    if was.is_true(to, message) { @is_true(to, message) }
  }
}
