// The terms of the claims about a fleet, which say who has each key.
part of fleet

// Where a range can be: on a node's shelf, or saved by the receiver of a move that's been released.
pub type Owner = node(NodeId) | receiver(Move)

pub spec fn Fleet.verdict(self, move: Move) -> Verdict? {
  if @nodes.get(move.from) is some(node) { node.sender.verdict(move) } else { none }
}

pub spec fn Fleet.copy_for(self, move: Move) -> Range? {
  if @nodes.get(move.to) is some(node) { node.receiver.copies.get(move) } else { none }
}

pub spec fn Fleet.is_copied(self, move: Move) -> Bool {
  @nodes.get(move.to) is some(node) and node.receiver.has_heard(move)
}

pub spec fn Fleet.range_of(self, owner: Owner, key: Str) -> Range? {
  match owner {
    :node(id) => if @nodes.get(id) is some(node) { node.ranges.range_for(key) } else { none }
    :receiver(move) => {
      sent = @copy_for(move) else return none
      if @verdict(move) == :released and sent.span.has(key) { sent } else { none }
    }
  }
}

pub spec fn Fleet.owns(self, owner: Owner, key: Str) -> Bool { @range_of(owner, key) is not none }

pub spec fn Fleet.has_owner(self, key: Str) -> Bool {
  any owner: Owner { @owns(owner, key) }
}

pub spec fn Fleet.every_key_has_one_range(self) -> Bool {
  opaque
  every key: Text { @has_owner(key) } and every key: Text, a: Owner, b: Owner {
    if @owns(a, key) and @owns(b, key) { a == b }
  }
}

// Whether the move has begun, and its range is just like this copy for as long as it's open.
pub spec fn Fleet.is_fair_copy(self, move: Move, sent: Range) -> Bool {
  sender = @nodes.get(move.from) else return false
  sender.sender.verdict(move) is not none
    or (sender.sender.is_open(move)
      and sender.ranges.range_for(move.start) is some(held)
      and sent.is_copy_of(held))
}

// Whether the two ends of each move agree.
pub spec fn Fleet.moves_agree(self) -> Bool {
  opaque
  every id: NodeId {
    if @nodes.get(id) is some(node) { node.id == id }
  }
    and every id: NodeId, move: Move {
      if @nodes.get(id) is some(node) {
        if node.receiver.copies.get(move) is some(sent) {
          move.to == id and @is_fair_copy(move, sent)
        }
      }
    }
    and every move: Move {
      if @verdict(move) == :released { @is_copied(move) }
    }
    and every move: Move {
      if @is_copied(move) and @copy_for(move) is none { @verdict(move) is not none }
    }
}

// Whether a message is true. Once true it stays so, and so it does no harm when it's late or
// repeated.
pub spec fn Fleet.is_true(self, to: NodeId, message: PeerMessage) -> Bool {
  opaque
  match message {
    :copy_of(move, sent) => to == move.to and @is_fair_copy(move, sent)
    :copied(move) => to == move.from and @is_copied(move)
    :verdict(move, verdict) => @verdict(move) == verdict
    :probe(_) | :noted(_) | :elsewhere(_, _) => true
  }
}

pub spec fn Fleet.follows(self, was: Fleet) -> Bool {
  every to: NodeId, message: PeerMessage {
    if was.is_true(to, message) { @is_true(to, message) }
  }
}

// Who has the key after a node's input, if this owner had it before.
spec fn heir(owner: Owner, key: Str, node: Node, input: Input) -> Owner {
  if owner == :node(node.id)
      and node.releases(input) is some(move)
      and node.ranges.range_for(key)?.span.start == move.start {
    return :receiver(move)
  }

  if input is :peer(_, :verdict(move, :released))
      and owner == :receiver(move)
      and move.to == node.id {
    return :node(node.id)
  }

  owner
}

// Who had the key before a node's input, if this owner has it after.
spec fn forebear(owner: Owner, key: Str, node: Node, input: Input) -> Owner {
  if node.releases(input) is some(move) and owner == :receiver(move) { return :node(node.id) }
  if input is :peer(_, :verdict(move, :released))
      and owner == :node(node.id)
      and node.receives(input) is some(arriving)
      and arriving.span.has(key) {
    return :receiver(move)
  }

  owner
}
