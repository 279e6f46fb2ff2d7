// All the nodes together. The claims here are about every disk at once, as no node's can be.
part ownership, succession

import ./handoff { Move, Verdict }
import ./limits { Limits }
import ./node { Effect, Input, Node }
import ./pool { Pool, first_service }
import ./protocol { Answer, PeerMessage, Request }
import ./range { Range, Row, Write, includes }
import ./routes { NodeId, first_node }

pub data Fleet {
  node_count: NodeId,
  limits: Limits,
  pool: Pool?,
  nodes: Map<NodeId, Node>,  // A node is added when it first gets an input.
}

pub fn Fleet.new(node_count: NodeId, limits: Limits, pool: Pool?, take rows: List<Row>) -> Fleet {
  claim result.every_key_has_one_range() and result.moves_agree()
  claim result.needs_no_drained_node()
  claim every row: Row { result.has_row(row) == (old rows).has(row) }

  var fleet = Fleet { node_count, limits, pool, nodes: Map() }
  fleet.nodes[first_node] = Node(first_node, node_count, limits, Range.whole_table(rows), pool)
  prove every key: Text { fleet.owns(:node(first_node), key) }
  fleet
}

pub fn Fleet.is_in_service(self, id: NodeId) -> Bool {
  (@nodes.get(id)?.service else first_service(@pool, id)) is :in_service
}

// Its claims need no `require`, since the audit's tests crash a fleet that breaks the rules.
pub fn Fleet.crash(edit self, id: NodeId) {
  claim if (old self).every_key_has_one_range() { @every_key_has_one_range() }
  claim if (old self).moves_agree() { @moves_agree() and @needs_no_drained_node() }
  claim @follows(old self)
  claim every row: Row { @has_row(row) == (old self).has_row(row) }
  claim @remembers_writes(old self)

  if edit @nodes.get(id) is some(victim) { victim.crash() }
  prove every key: Text, owner: Owner {
    identical(@range_of(owner, key), (old self).range_of(owner, key))
  }
}

// Adds a node with an empty disk, unless it's there already.
pub fn Fleet.add(edit self, id: NodeId) {
  proved require @every_key_has_one_range() and @moves_agree()
  claim @every_key_has_one_range() and @moves_agree()
  claim @follows(old self)
  claim every row: Row { @has_row(row) == (old self).has_row(row) }
  claim @remembers_writes(old self)

  if not @nodes.has(id) { @nodes[id] = Node(id, @node_count, @limits, pool: @pool) }
  prove every key: Text, owner: Owner {
    identical(@range_of(owner, key), (old self).range_of(owner, key))
  }
}

// Gives an input to a node that has been added.
pub fn Fleet.handle(edit self, id: NodeId, now: Int, take input: Input) -> List<Effect> {
  proved require @every_key_has_one_range() and @moves_agree()
  proved require if input is :peer(_, message) { @is_true(id, message) }
  claim @every_key_has_one_range()
  claim @moves_agree()
  claim @needs_no_drained_node()
  claim @follows(old self)
  claim every effect in result {
    if effect is :send(to, message) { @is_true(to, message) }
  }

  claim every effect in result {
    if effect is :broadcast(_, message) {
      every to: NodeId { @is_true(to, message) }
    }
  }

  // No split, move or merge changes a row. A write does, but only the first time that it comes.
  claim every row: Row {
    had = (old self).has_row(row)
    @has_row(row)
      == if (old self).applies(id, old input) is some(write) { write.leaves(row, had) } else { had }
  }

  claim if (old self).applies(id, old input) is some(write) {
    old input is :request(request)
      and request.operation == :write(write)
      and not (old self).has_seen(write.key, request.client, request.number)
      and @has_seen(write.key, request.client, request.number)
  }

  claim @remembers_writes(old self)
  claim every effect in result {
    if effect is :reply(client, reply) {
      old input is :request(request)
        and client == request.client
        and reply.number == request.number
        and @bears_out(request, reply.answer)
    }
  }

  spec was = self
  spec given = input
  edit actor = @nodes.get(id) else panic("the node has been added")
  spec before = actor
  prove if actor.receives(input) is some(arriving) and input is :peer(_, :verdict(move, _)) {
    every key: Text {
      if arriving.span.has(key) {
        was.owns(:receiver(move), key) and not was.owns(:node(id), key)
      }
    }
  }

  effects = actor.handle(now, input)
  spec after = actor
  proof {
    moves_still_agree(was, self, before, after, given)
    keys_pass_on(was, self, before, after, given)
    drained_nodes_are_spare(self)
    node_speaks_truly(self, after, given)
    rows_pass_on(was, self, before, after, given)
    node_speaks_for_table(was, before)
    node_speaks_for_table(self, after)
  }

  effects
}
