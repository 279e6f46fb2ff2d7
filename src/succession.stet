// Why one node's turn keeps the rules for the whole fleet: each key passes from its owner to one
// heir.
part of fleet

// Whether the node `before` has become `after` by an input, as the claims on `Node.handle` allow.
spec fn Fleet.took_turn(self, was: Fleet, before: Node, after: Node, input: Input) -> Bool {
  was.every_key_has_one_range()
    and was.moves_agree()
    and (if input is :peer(_, message) { was.is_true(before.id, message) })
    and after.id == before.id
    and identical(was.nodes.get(before.id), some(before))
    and identical(@nodes.get(before.id), some(after))
    and every other: NodeId {
      other == before.id or identical(@nodes.get(other), was.nodes.get(other))
    }
    and after.obeys_verdicts(before, input)
    and after.keeps_moves_safe(before, input)
    and after.tracks_releases(before, input)
}

// Who has the key after a node's input, if this owner had it before.
spec fn heir(owner: Owner, key: Str, node: Node, input: Input) -> Owner {
  if owner == :node(node.id)
      and node.releases(input) is some(move)
      and node.ranges.range_for(key)?.span.start == move.start {
    return :receiver(move)
  }

  if input is :peer(_, :verdict(move, :released))
      and owner == :receiver(move)
      and move.to == node.id {
    return :node(node.id)
  }

  owner
}

// Who had the key before a node's input, if this owner has it after.
spec fn forebear(owner: Owner, key: Str, node: Node, input: Input) -> Owner {
  if node.releases(input) is some(move) and owner == :receiver(move) { return :node(node.id) }
  if input is :peer(_, :verdict(move, :released))
      and owner == :node(node.id)
      and node.receives(input) is some(arriving)
      and arriving.span.has(key) {
    return :receiver(move)
  }

  owner
}

proof fn moves_still_agree(was: Fleet, now: Fleet, before: Node, after: Node, input: Input) {
  require now.took_turn(was, before, after, input)
  claim now.moves_agree()
  claim now.follows(was)
  claim every move: Move {
    (now.verdict(move) == :released)
      == (was.verdict(move) == :released or before.releases(input) == move)
  }

  claim every move: Move {
    if now.verdict(move) == :released
        and not (input is :peer(_, :verdict(named, _) | :over(named))
          and named == move
          and move.to == before.id) {
      identical(now.copy_for(move), was.copy_for(move))
    }
  }

  // What's released is just what the receiver has saved.
  claim if before.releases(input) is some(move) {
    was.verdict(move) is none
      and was.copy_for(move) is some(sent)
      and before.ranges.range_for(move.start) is some(held)
      and sent.is_copy_of(held)
      and every key: Text {
        held.span.has(key) == (before.ranges.range_for(key)?.span.start == move.start)
      }
  }

  prove every move: Move {
    if was.verdict(move) is some(verdict) { now.verdict(move) == verdict }
  }

  prove every move: Move {
    if was.is_copied(move) { now.is_copied(move) }
  }

  prove every move: Move, sent: Range {
    if was.is_fair_copy(move, sent) { now.is_fair_copy(move, sent) }
  }

  // A copy is saved only as it's sent, and dropped only once its move has a verdict.
  prove every move: Move {
    if after.receiver.copies.get(move) is some(sent) {
      move.to == before.id and sent.span.start == move.start and was.is_fair_copy(move, sent)
    }
  }

  prove every move: Move {
    if now.is_copied(move) and now.copy_for(move) is none { was.verdict(move) is not none }
  }

  prove every move: Move {
    if was.has_begun(move) { now.has_begun(move) }
  }
}

proof fn keys_pass_on(was: Fleet, now: Fleet, before: Node, after: Node, input: Input) {
  require now.took_turn(was, before, after, input)
  claim now.every_key_has_one_range()

  moves_still_agree(was, now, before, after, input)
  prove every key: Text, owner: Owner {
    if was.owns(owner, key) { now.owns(heir(owner, key, before, input), key) }
  } by {
    cases owner
  }

  prove every key: Text, owner: Owner {
    if now.owns(owner, key) {
      was.owns(forebear(owner, key, before, input), key)
        and heir(forebear(owner, key, before, input), key, before, input) == owner
    }
  } by {
    cases owner
  }
}

// What the table has for a key is what that key's one owner has.
proof fn owner_decides(fleet: Fleet, owner: Owner, key: Text) {
  require fleet.every_key_has_one_range()
  claim if fleet.range_of(owner, key) is some(held) {
    every row: Row {
      if row.key == key { fleet.has_row(row) == held.rows.has(row) }
    }
      and every client: Text, number: Int {
        fleet.has_seen(key, client, number) == held.has_seen(key, client, number)
      }
  }
}

proof fn heir_has_all(
  was: Fleet,
  now: Fleet,
  before: Node,
  after: Node,
  input: Input,
  owner: Owner,
  key: Text,
) {
  require now.took_turn(was, before, after, input) and after.carries_rows(before, input)
  claim if was.range_of(owner, key) is some(source) {
    now.range_of(heir(owner, key, before, input), key) is some(held)
      and every row: Row {
        if row.key == key {
          held.rows.has(row)
            == if before.applies(input) is some(write) {
              write.leaves(row, source.rows.has(row))
            } else {
              source.rows.has(row)
            }
        }
      }
      and every client: Text, number: Int {
        if source.has_seen(key, client, number) { held.has_seen(key, client, number) }
      }
  }

  moves_still_agree(was, now, before, after, input)
  prove if was.owns(owner, key) and before.ranges.holds(key) {
    was.owns(:node(before.id), key) and owner == :node(before.id)
  }

  prove if was.owns(owner, key)
      and before.receives(input) is some(arriving)
      and arriving.span.has(key)
      and input is :peer(_, :verdict(move, _)) {
    was.owns(:receiver(move), key) and owner == :receiver(move)
  }
}

proof fn rows_pass_on(was: Fleet, now: Fleet, before: Node, after: Node, input: Input) {
  require now.took_turn(was, before, after, input) and after.carries_rows(before, input)
  claim every row: Row {
    now.has_row(row)
      == if before.applies(input) is some(write) {
        write.leaves(row, was.has_row(row))
      } else {
        was.has_row(row)
      }
  }

  claim now.remembers_writes(was)

  keys_pass_on(was, now, before, after, input)
  prove every row: Row, owner: Owner {
    if was.owns(owner, row.key) {
      now.has_row(row)
        == if before.applies(input) is some(write) {
          write.leaves(row, was.has_row(row))
        } else {
          was.has_row(row)
        }
    }
  } by {
    heir_has_all(was, now, before, after, input, owner, row.key)
    owner_decides(was, owner, row.key)

    // The heir is the key's only owner now, so no other range can have the row.
    owner_decides(now, heir(owner, row.key, before, input), row.key)
  }

  prove every row: Row { was.has_owner(row.key) }
  prove every key: Text, owner: Owner, client: Text, number: Int {
    if was.range_of(owner, key) is some(source) and source.has_seen(key, client, number) {
      now.has_seen(key, client, number)
    }
  } by {
    heir_has_all(was, now, before, after, input, owner, key)
  }
}

// What a node has for its keys is what the table has.
proof fn node_speaks_for_table(fleet: Fleet, node: Node) {
  require fleet.every_key_has_one_range() and identical(fleet.nodes.get(node.id), some(node))
  claim every row: Row {
    if node.ranges.holds(row.key) { fleet.has_row(row) == node.ranges.has_row(row) }
  } by {
    owner_decides(fleet, :node(node.id), row.key)
  }

  claim every key: Text, client: Text, number: Int {
    if node.ranges.holds(key) {
      fleet.has_seen(key, client, number) == node.ranges.has_seen(key, client, number)
    }
  } by {
    owner_decides(fleet, :node(node.id), key)
  }
}

// What a node may say, going by its own disk, is true of the fleet.
proof fn node_speaks_truly(fleet: Fleet, node: Node, input: Input) {
  require fleet.every_key_has_one_range() and fleet.moves_agree()
  require identical(fleet.nodes.get(node.id), some(node))
  require if input is :peer(_, message) { fleet.is_true(node.id, message) }
  claim every to: NodeId, message: PeerMessage {
    if node.may_send(to, message) { fleet.is_true(to, message) }
  } by {
    cases message
  }

  claim every to: NodeId, message: PeerMessage {
    if node.may_broadcast(message) { fleet.is_true(to, message) }
  }

  claim every to: NodeId, move: Move {
    if node.may_end(input, move) { fleet.is_true(to, :over(move)) }
  }

  // If the move were open, or its copy released and waiting, the key would have a second owner.
  prove every move: Move {
    if node.ranges.holds(move.start) and move.from != node.id {
      fleet.owns(:node(node.id), move.start)
        and not fleet.owns(:node(move.from), move.start)
        and not fleet.owns(:receiver(move), move.start)
    }
  }
}
