// The rules that a storage node follows. It takes one input at a time, and returns what it wants
// done. Its changes to the disk in a turn are saved all at once, before any of that happens.
part duties, moving, merging, polling, planning, draining

import random
import ./arrivals { Arrivals }
import ./handoff { Move, Purpose, Receiver, Sender, Terms, Verdict }
import ./limits { Limits }
import ./placement { Giver, Parcel, Shipment, Taker }
import ./pool { Order, Pool, Service, first_service }
import ./protocol {
  Answer, Backoff, Occasion, PeerMessage, Poll, Probe, Reply, Request, Status, first_timeout,
}
import ./range { Range, RangeId, Row, Write, total_bytes }
import ./roster { Roster }
import ./routes { Hint, NodeId, Place, Route, RouteMap }
import ./shelf { Shelf }
import ./span { Span }

pub type Input = request(Request) | peer(NodeId, PeerMessage) | timer(Timer) | order(Order) | start

pub type Timer =
  | review(start: Text)
  | cancel_move(Move, waited: Int)
  | ask_verdict(Move, since: Int, Occasion)
  | repeat_probe(Probe, since: Int)
  | repeat_release(Move, since: Int)
  | inquire(since: Int)
  | greet_all
  | plan
  | announce
  | ship_for_drain(Shipment)
  | ship_for_balance(Shipment, load_left: Int)
  | repeat_poll(NodeId, ticket: Int, since: Int)

pub type Effect =
  | reply(client: Text, Reply)
  | send(NodeId, PeerMessage)
  | broadcast(Place, PeerMessage)
  | wake(wait: Int, Timer)
  | record(Event)

// The steps of a move, which handoff.stet explains.
pub type Stage = frozen | copied | released | arrived | canceled

pub data Summary { id: RangeId, span: Span, rows: Int, bytes: Int }

pub fn summarize(held: Range) -> Summary {
  Summary { id: held.id, span: held.span, rows: held.rows.size, bytes: held.bytes }
}

pub type Event =
  | split(parent: Summary, left: Summary, right: Summary)
  | merge(left: Summary, right: Summary, merged: Summary)
  | move(Move, Stage)
  | service(Service)

data Turn { now: Int, effects: List<Effect> = [] }

fn Turn.add(edit self, take effect: Effect) { @effects.push(effect) }

// Has the range that starts here looked at in a turn of its own, so a crash can come in between.
fn Turn.review_soon(edit self, start: Str) { @add(:wake(1, :review(start))) }

// What a node loses in a crash, besides its sender's open moves.
data Memory {
  move_timeout: Int = first_timeout,
  timed_out: Map<Move, Attempt> = Map(),
  probes: Map<Place, Int> = Map(),  // The ticket of the unanswered probe for each neighbor.
  probes_seen: Map<(NodeId, Place), Int> = Map(),  // The latest tickets of other nodes' probes.
  arrivals: Arrivals = Arrivals.new(),
  is_round_due: Bool = false,
  is_announcement_due: Bool = false,
  inquiring_since: Int? = none,
}

pub type Node {
  pub readonly id: NodeId,
  node_count: NodeId,
  limits: Limits,
  has_pool: Bool,
  balance_within: Int?,
  dice: random.Rng,
  backoff: Backoff,

  // These are on the disk.
  pub readonly service: Service,
  pub readonly ranges: Shelf,
  pub readonly sender: Sender = Sender.new(),
  pub readonly receiver: Receiver = Receiver.new(),
  map: RouteMap = RouteMap.new(),       // Where the keys that aren't here have gone.
  empty_neighbors: Set<Place> = Set(),  // Where empty ranges have been heard of. Some are gone.
  roster: Roster,
  last_serial: Int = 0,

  // This isn't on the disk.
  memory: Memory = Memory {},
}
  // A range is here for as long as its move is open.
  claim every move: Move {
    if @sender.is_open(move) {
      move.from == @id
        and @ranges.range_for(move.start) is some(held)
        and held.id == move.range
        and held.span.start == move.start
    }
  }
  claim every move in @sender.unconfirmed { move.from == @id }
  // A drained node has no range, no copy that could become one, and no release that may be unheard.
  claim if @service is :drained {
    every key: Text { not @ranges.holds(key) }
      and @receiver.copies.is_empty()
      and @sender.unconfirmed.is_empty()
  }

pub fn Node.new(
  id: NodeId,
  node_count: NodeId,
  limits: Limits,
  take table: Range? = none,
  pool: Pool? = none,
) -> Node {
  require table is none or first_service(pool, id) is :in_service

  has_pool = pool is not none
  var node = Node {
    id,
    node_count,
    limits,
    has_pool,
    balance_within: pool?.balance_within,
    dice: random.new(u64(id)),
    backoff: Backoff(u64(id)),
    service: first_service(pool, id),
    ranges: Shelf.new(has_pool),
    roster: Roster(id, node_count, pool),
  }

  if take table is some(whole) { node.ranges.add(whole) }
  node
}

// Forgets all that isn't on the disk. The node's next input has to be `:start`.
pub fn Node.crash(edit self) {
  // It keeps its ranges, its copies and its verdicts, and each open move is canceled.
  claim @id == old @id and identical(@ranges, old @ranges) and identical(@receiver, old @receiver)
  claim @service == old @service and identical(@sender.unconfirmed, old @sender.unconfirmed)
  claim every move: Move {
    @sender.verdict(move)
      == if (old @sender).is_open(move) {
        some(Verdict.canceled)
      } else {
        (old @sender).verdict(move)
      }
  }

  claim every move: Move { not @sender.is_open(move) }

  @sender.crash()
  @memory = Memory {}
}

// A broadcast goes to all nodes, and is about one place. A node that doesn't have it takes no
// notice, and to the one that does it's an input like any other.
pub fn Node.heeds(self, place: Place) -> Bool { @ranges.holding(place) is not none }

pub fn Node.handle(edit self, now: Int, take input: Input) -> List<Effect> {
  spec was = old self
  spec given = old input
  proved require if input is :peer(_, :copied(move, _)) { move.from == @id }
  proved require if @receives(input) is some(arriving) {
    every key: Text {
      if arriving.span.has(key) { not @ranges.holds(key) }
    }
  }

  claim @id == was.id and @limits == was.limits
  claim @obeys_verdicts(was, given)
  claim @carries_rows(was, given)
  claim @keeps_moves_safe(was, given)
  claim @tracks_releases(was, given)
  claim every effect in result { @may_cause(given, effect) }

  // Only an order puts it in or out of service, and a drained node stays so until it's told to
  // join.
  claim (@service is :in_service)
    == if given is :order(order) { order is :join } else { was.service is :in_service }
  claim if was.service is :drained and given is not :order(:join) { @service is :drained }

  // Out of service, it accepts no new move.
  claim every move: Move {
    if was.service is not :in_service and @receiver.copies.has(move) {
      was.receiver.copies.has(move)
    }
  }

  // It answers each request, and nothing else.
  claim if given is :request(_) { result.last() is some(:reply(_, _)) }
  claim every effect in result {
    if effect is :reply(client, reply) {
      given is :request(request)
        and client == request.client
        and reply.number == request.number
        and was.may_answer(request, reply.answer)
    }
  }

  claim if given is :request(request)
      and request.operation is :write(write)
      and was.accepts(request) {
    @ranges.has_seen(write.key, request.client, request.number)
  }

  var turn = Turn { now }
  if input is not :request(_) { @plan_soon(edit turn) }
  match take input {
    :start => @resume(edit turn)
    :order(order) => @obey(edit turn, order)
    :request(request) => {
      answer = @serve(edit turn, request)
      hint = @best_hint(:at(request.operation.key()))
      turn.add(:reply(request.client, Reply { number: request.number, answer, hint }))
    }
    :peer(from, message) => @on_message(edit turn, from, message)
    :timer(timer) => @on_timer(edit turn, timer)
  }

  turn.effects
}

fn Node.on_message(edit self, edit turn: Turn, from: NodeId, take message: PeerMessage) {
  proved require turn.is_quiet()
  proved require if message is :copied(move, _) { move.from == @id }
  proved require if @receives(:peer(from, message)) is some(arriving) {
    every key: Text {
      if arriving.span.has(key) { not @ranges.holds(key) }
    }
  }

  spec was = old self
  spec given = Input.peer(from, old message)
  claim @obeys_verdicts(was, given)
  claim @carries_rows(was, given)
  claim @keeps_moves_safe(was, given)
  claim @tracks_releases(was, given)
  claim @keeps_service(was)
  claim every effect in turn.effects { effect is not :reply(_, _) and @may_cause(given, effect) }

  match take message {
    :copy_of(move, sent) => @on_copy(edit turn, move, sent)
    :copied(move, occasion) => @on_copied(edit turn, move, occasion)
    :verdict(move, verdict) => @on_verdict(edit turn, move, verdict)
    :over(move) => @on_over(edit turn, move)
    :probe(probe) => @on_probe(edit turn, from, probe)
    :noted(probe) => @close_probe(probe)
    :elsewhere(probe, hint) => @on_elsewhere(edit turn, probe, hint)
    :seek(probe) => @on_seek(edit turn, from, probe)
    :inquire(move) => @on_inquire(edit turn, from, move)
    :poll(poll) => @on_poll(edit turn, from, poll)
    :polled(poll, status) => @roster.close_poll(from, poll, status)
  }
}

fn Node.on_timer(edit self, edit turn: Turn, timer: Timer) {
  proved require turn.is_quiet()
  spec was = old self
  spec given = Input.timer(timer)
  claim @obeys_verdicts(was, given)
  claim @carries_rows(was, given)
  claim @keeps_moves_safe(was, given)
  claim @tracks_releases(was, given)
  claim @keeps_service(was)
  claim @stands_by(turn)

  match timer {
    :review(start) => @review(edit turn, start)
    :cancel_move(move, waited) => @cancel_move(edit turn, move, waited)
    :ask_verdict(move, since, occasion) => @ask_verdict(edit turn, move, since, occasion)
    :repeat_release(move, since) => @repeat_release(edit turn, move, since)
    :repeat_probe(probe, since) => @repeat_probe(edit turn, probe, since)
    :greet_all => @greet_all(edit turn)
    :repeat_poll(to, ticket, since) => @repeat_poll(edit turn, to, ticket, since)
    :announce => @announce(edit turn)
    :plan => @plan(edit turn)
    :ship_for_drain(shipment) => @ship_for_drain(edit turn, shipment)
    :ship_for_balance(shipment, load_left) => @ship_for_balance(edit turn, shipment, load_left)
    :inquire(since) => @inquire(edit turn, since)
  }
}

fn Node.resume(edit self, edit turn: Turn) {
  claim @has_disk_of(old self)
  claim if (old turn).is_quiet() { @stands_by(turn) }

  @review_all(edit turn)
  for move in @receiver.copies.keys() { @ask_verdict(edit turn, move, turn.now, :after_restart) }

  if not @has_pool { return }
  turn.add(:wake(0, :greet_all))
  for move in @sender.unconfirmed { turn.add(:wake(0, :repeat_release(move, turn.now))) }
}

fn hint_for(held: Range, node: NodeId) -> Hint {
  Hint { span: held.span, route: Route { range: held.id, node, version: held.version } }
}

fn Node.best_hint(self, place: Place) -> Hint {
  if @ranges.holding(place) is some(held) { hint_for(held, @id) } else { @map.look_up(place) }
}

fn Node.serve(edit self, edit turn: Turn, request: Request) -> Answer {
  claim (old self).may_answer(request, result)

  held = @ranges.holding(:at(request.operation.key())) else return :refused
  if held.id != request.range { return :refused }

  match request.operation {
    // A frozen range is still this node's, and can't change, so it's safe to read.
    :scan(wanted) => :page(held.page(wanted, request.max_rows))
    :write(write) => {
      if @sender.is_frozen(held.id) { return :refused }
      start = copy held.span.start
      @ranges.apply(start, request.client, request.number, write)
      turn.review_soon(start)
      :written
    }
  }
}

fn Node.review_all(self, edit turn: Turn) {
  claim if (old turn).is_quiet() { turn.is_quiet() }

  for start in @ranges.by_start.keys() { turn.review_soon(start) }
}

// Acts on the size of a range that is new here, or has changed.
fn Node.review(edit self, edit turn: Turn, start: Text) {
  claim @keeps_table(old self)
  claim if (old turn).is_quiet() { @stands_by(turn) }

  held = @ranges.get(start) else return
  if @sender.is_frozen(held.id) { return }  // It's reviewed again when its move ends, either way.

  if @limits.is_large(held.bytes) and held.rows.size >= 2 {
    @split(edit turn, start)
  } else if @limits.is_small(held.bytes) or @limits.can_take_in_empty(held.bytes) {
    @merge_or_probe(edit turn, start)
  }
}

fn Node.split(edit self, edit turn: Turn, start: Text) {
  proved require @is_at_rest(start)
  claim @keeps_table(old self)
  claim if (old turn).is_quiet() { @stands_by(turn) }

  parent = @ranges.remove(start)
  before = summarize(parent)
  (left, right) = parent.split(@new_id(), @new_id())
  turn.add(:record(:split(before, summarize(left), summarize(right))))

  middle = copy right.span.start
  @ranges.add(left)
  @ranges.add(right)
  if @other_node() is some(other) { @begin_move(edit turn, middle, other, :split) }
  turn.review_soon(start)
  turn.review_soon(middle)
}

fn Node.other_node(edit self) -> NodeId? {
  if @has_pool { return @dice.choice(@roster.in_service) }
  if @node_count == 1 { return none }
  choice = 1 + @dice.below(@node_count - 1)
  if choice < @id { choice } else { choice + 1 }
}

fn Node.new_serial(edit self) -> Int {
  @last_serial += 1
  @last_serial
}

fn Node.new_id(edit self) -> RangeId { RangeId { creator: @id, serial: @new_serial() } }
