// All the nodes together. The claims here are about every disk at once, as no node's can be.
part ownership

import ./handoff { Move, Verdict }
import ./limits { Limits }
import ./node { Effect, Input, Node }
import ./protocol { PeerMessage }
import ./range { Range, Row }
import ./routes { NodeId, first_node }

pub data Fleet {
  node_count: NodeId,
  limits: Limits,
  nodes: Map<NodeId, Node>,  // A node is added when it first gets an input.
}

pub fn Fleet.new(node_count: NodeId, limits: Limits, take rows: List<Row>) -> Fleet {
  claim result.every_key_has_one_range() and result.moves_agree()

  var fleet = Fleet { node_count, limits, nodes: Map() }
  fleet.nodes[first_node] = Node(first_node, node_count, limits, Range.whole_table(rows))
  prove every key: Text { fleet.owns(:node(first_node), key) }
  fleet
}

pub fn Fleet.crash(edit self, id: NodeId) {
  proved require @every_key_has_one_range() and @moves_agree()
  claim @every_key_has_one_range() and @moves_agree()
  claim @follows(old self)

  if edit @nodes.get(id) is some(victim) { victim.crash() }
  prove every key: Text, owner: Owner {
    identical(@range_of(owner, key), (old self).range_of(owner, key))
  }
}

pub fn Fleet.join(edit self, id: NodeId) {
  proved require @every_key_has_one_range() and @moves_agree()
  claim @every_key_has_one_range() and @moves_agree()
  claim @follows(old self)

  if not @nodes.has(id) { @nodes[id] = Node(id, @node_count, @limits) }
  prove every key: Text, owner: Owner {
    identical(@range_of(owner, key), (old self).range_of(owner, key))
  }
}

pub fn Fleet.handle(edit self, id: NodeId, now: Int, take input: Input) -> List<Effect> {
  proved require @every_key_has_one_range() and @moves_agree()
  proved require if input is :peer(_, message) { @is_true(id, message) }
  claim @every_key_has_one_range()
  claim @moves_agree()
  claim @follows(old self)
  claim every effect in result {
    if effect is :send(to, message) { @is_true(to, message) }
  }

  spec was = self
  spec given = input
  edit actor = @nodes.get(id) else panic("the node has joined")
  spec before = actor
  prove if actor.receives(input) is some(arriving) and input is :peer(_, :verdict(move, _)) {
    every key: Text {
      if arriving.span.has(key) {
        was.owns(:receiver(move), key) and not was.owns(:node(id), key)
      }
    }
  }

  effects = actor.handle(now, input)
  spec after = actor
  proof {
    prove identical(@nodes.get(id), some(after)) and identical(was.nodes.get(id), some(before))
    prove every other: NodeId {
      other == id or identical(@nodes.get(other), was.nodes.get(other))
    }

    prove every move: Move {
      (@verdict(move) == :released)
        == (was.verdict(move) == :released or before.releases(given) == move)
    }

    prove every move: Move {
      if was.verdict(move) is some(verdict) { @verdict(move) == verdict }
    }

    prove every move: Move {
      if was.is_copied(move) { @is_copied(move) }
    }

    prove every move: Move {
      if was.verdict(move) == :released
          and (before.receives(given) is none
            or given is :peer(_, :verdict(named, _)) and named != move) {
        identical(@copy_for(move), was.copy_for(move))
      }
    }

    prove if before.releases(given) is some(move) {
      move.from == id
        and was.verdict(move) is none
        and identical(@copy_for(move), was.copy_for(move))
        and was.copy_for(move) is some(sent)
        and before.ranges.range_for(move.start) is some(held)
        and sent.is_copy_of(held)
        and every key: Text {
          held.span.has(key) == (before.ranges.range_for(key)?.span.start == move.start)
        }
    }

    prove every move: Move, sent: Range {
      if was.is_fair_copy(move, sent) { @is_fair_copy(move, sent) }
    }

    prove every key: Text, owner: Owner {
      if was.owns(owner, key) { @owns(heir(owner, key, before, given), key) }
    } by {
      cases owner
    }

    prove every key: Text, owner: Owner {
      if @owns(owner, key) {
        was.owns(forebear(owner, key, before, given), key)
          and heir(forebear(owner, key, before, given), key, before, given) == owner
      }
    } by {
      cases owner
    }
  }

  effects
}
