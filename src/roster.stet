// What one node has heard of the others, and what it still has to tell them. A poll carries the
// asker's status and its answer the other's, so it serves both to tell and to ask.
import ./placement { Taker }
import ./pool { Pool, first_service }
import ./protocol { Poll, Status, first_timeout }
import ./routes { NodeId }

// After this long with no answer, a node is taken to be down or cut off.
const patience = 10 * first_timeout

data OpenPoll { ticket: Int, since: Int }

data Peer {
  status: Status,
  poll: OpenPoll? = none,      // There's one at most, so a slow network can't multiply them.
  version_seen: Int = 0,       // The latest of this node's statuses that it's known to have.
  has_answered: Bool = false,  // Since the last round of planning.
}

fn Peer.is_silent(self, now: Int) -> Bool { @poll is some(open) and now - open.since > patience }

// It's on the disk. A restart replaces the open polls, whose timers are gone.
pub type Roster {
  pub readonly own: Status,
  peers: Map<NodeId, Peer> = Map(),
  pub readonly in_service: List<NodeId> = [],  // The others that are believed to be, in order.
  last_ticket: Int = 0,
  last_fall: Int = 0,  // The version of the status in which the load last fell.
}

fn first_status(pool: Pool?, id: NodeId) -> Status {
  Status { version: 0, is_in_service: first_service(pool, id) is :in_service, load: 0 }
}

// With no pool, it lists nobody.
pub fn Roster.new(id: NodeId, node_count: NodeId, pool: Pool?) -> Roster {
  var roster = Roster { own: first_status(pool, id) }
  if pool is none { return roster }
  for other in 1..=node_count {
    if other != id {
      roster.peers[other] = Peer { status: first_status(pool, other) }
    }
  }

  roster.list_in_service()
  roster
}

pub fn Roster.others(self) -> List<NodeId> { @peers.keys() }

fn Roster.peer(self, id: NodeId) -> edit Peer {
  @peers.get(id) else panic("only the nodes of a pool poll each other")
}

fn Roster.list_in_service(edit self) {
  @in_service = @peers.filter_map((id, peer) => if peer.status.is_in_service { id } else { none })
}

// Gives the node a status that's news to all, after a restart or a change of service.
pub fn Roster.renew(edit self, is_in_service: Bool) {
  @own = Status { ..@own, version: @own.version + 1, is_in_service }
}

pub fn Roster.set_load(edit self, load: Int) {
  if load < @own.load { @last_fall = @own.version + 1 }
  if load != @own.load { @own = Status { ..@own, version: @own.version + 1, load } }
}

// Returns those that may take this node to be fuller than it is, and aren't being polled.
pub fn Roster.uninformed(self) -> List<NodeId> {
  @peers.filter_map((id, peer) => if peer.version_seen < @last_fall and peer.poll is none {
    id
  } else {
    none
  })
}

// Returns the ticket of a new poll, which replaces any that's open.
pub fn Roster.open_poll(edit self, id: NodeId, now: Int) -> Int {
  @last_ticket += 1
  @peer(id).poll = OpenPoll { ticket: @last_ticket, since: now }
  @peer(id).has_answered = false
  @last_ticket
}

pub fn Roster.open_ticket(self, id: NodeId) -> Int? { @peer(id).poll?.ticket }

pub fn Roster.is_silent(self, id: NodeId, now: Int) -> Bool { @peer(id).is_silent(now) }

// Takes a status if it's newer than the last, and returns whether it was.
pub fn Roster.hear(edit self, id: NodeId, status: Status) -> Bool {
  known = @peer(id).status
  if status.version <= known.version { return false }
  @peer(id).status = status
  if status.is_in_service != known.is_in_service { @list_in_service() }
  true
}

pub fn Roster.close_poll(edit self, id: NodeId, poll: Poll, answer: Status) {
  _ = @hear(id, answer)
  if @open_ticket(id) != poll.ticket { return }
  edit peer = @peer(id)
  peer.poll = none
  peer.version_seen = poll.status.version
  peer.has_answered = true
}

// Returns the others in service that aren't silent, with their last known loads.
pub fn Roster.takers(self, now: Int) -> List<Taker> {
  @peers.filter_map((node, peer) => {
    if peer.status.is_in_service and not peer.is_silent(now) {
      Taker { node, load: peer.status.load }
    } else {
      none
    }
  })
}

// An answer is good for just one round, whether or not that round uses it.
pub fn Roster.expire_answers(edit self) {
  for _, edit peer in @peers { peer.has_answered = false }
}

// Returns those of these that have answered, and expires all the answers.
pub fn Roster.use_answers(edit self, takers: [Taker]) -> List<Taker> {
  ready = takers.filter(taker => @peer(taker.node).has_answered)
  @expire_answers()
  ready
}

pub fn Roster.not_being_polled(self, takers: [Taker]) -> List<NodeId> {
  takers.filter_map(taker => if @open_ticket(taker.node) is none { taker.node } else { none })
}
