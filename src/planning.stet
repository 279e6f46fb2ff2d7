// The rounds in which a node sends ranges away. One round polls the nodes that might take some, and
// the next shares them among those that have answered. So a silent node holds up no other.
part of node

// Long enough for a poll or a copy to be answered, if there are no faults.
const round_length = 12

// Any input may change what there is to do, so each is followed by a round, unless one is due.
// That includes a round's own timer, so the rounds stop when nothing else happens. A client's
// request needs none, since only a write changes anything, and that's followed by a review.
fn Node.plan_soon(edit self, edit turn: Turn) {
  claim if (old turn).is_quiet() { turn.is_quiet() }

  is_balancing = @service is :in_service and @balance_within is not none
  if @memory.is_round_due or not (is_balancing or @service is :draining) { return }
  @memory.is_round_due = true
  turn.add(:wake(round_length, :plan))
}

fn Node.plan(edit self, edit turn: Turn) {
  claim @has_disk_of(old self)
  claim if (old turn).is_quiet() { turn.is_quiet() }

  @memory.is_round_due = false
  if @service is :draining { @plan_drain(edit turn) }
  if @service is :in_service and @balance_within is some(tolerance) {
    @announce_soon(edit turn)
    @plan_balance(edit turn, tolerance)
  }
}

fn Node.plan_drain(edit self, edit turn: Turn) {
  claim @has_disk_of(old self)
  claim if (old turn).is_quiet() { turn.is_quiet() }

  if @ranges.by_start.is_empty() {
    @inquire_soon(edit turn)
  } else {
    @memory.inquiring_since = none
  }

  takers = if @parcels(1).is_empty() { [] } else { @roster.takers(turn.now) }
  ready = @call_on(edit turn, takers)
  shipments = placement.spread(@parcels(placement.batch_size * ready.size), ready)
  for shipment in shipments { turn.ship_soon(:ship_for_drain(shipment)) }
}

fn Node.plan_balance(edit self, edit turn: Turn, tolerance: Int) {
  claim @has_disk_of(old self)
  claim if (old turn).is_quiet() { turn.is_quiet() }

  giver = @as_giver(tolerance) else {
    @roster.expire_answers()
    return
  }

  var ready = @call_on(edit turn, giver.choose(@roster.takers(turn.now)))
  if ready.is_empty() { return }

  // Otherwise, all those with just a range or two to give would pick the same taker.
  @dice.shuffle(edit ready)
  shipments = giver.share(@parcels(giver.most_parcels(ready), least_bytes: 1), ready)
  load_left = giver.load - shipments.sum(shipment => shipment.parcel.bytes)
  for shipment in shipments { turn.ship_soon(:ship_for_balance(shipment, load_left)) }
}

// Returns none if the node has nothing to give.
fn Node.as_giver(self, tolerance: Int) -> Giver? {
  smallest = try @parcels(1, least_bytes: 1).first()?.bytes
  var load = @ranges.sizes.total
  for _, move in @sender.open {
    load -= @ranges.get(move.start)?.bytes else panic("a range is here while its move is open")
  }

  Giver { load, smallest, tolerance, nodes_in_service: @roster.in_service.size + 1 }
}

// Returns the takers that have answered since the last round. If none has, it polls them.
fn Node.call_on(edit self, edit turn: Turn, takers: [Taker]) -> List<Taker> {
  ready = @roster.use_answers(takers)
  if ready.is_empty() { @poll(edit turn, @roster.not_being_polled(takers)) }
  ready
}

// Each move begins in a turn of its own, so a crash can come in between.
fn Turn.ship_soon(edit self, take timer: Timer) {
  claim if (old self).is_quiet() { @is_quiet() }

  @add(:wake(0, timer))
}

// Returns up to this many of the ranges that aren't moving, smallest first.
fn Node.parcels(self, count: Int, least_bytes: Int = 0) -> List<Parcel> {
  var found = List<Parcel>()
  for (_, start) in @ranges.sizes.starts.iter().at_least((least_bytes, "")) {
    if found.size == count { break }
    held = @ranges.get(start) else panic("the sizes list just the ranges that are here")
    if not @sender.is_frozen(held.id) {
      found.push(Parcel { id: held.id, start, bytes: held.bytes })
    }
  }

  found
}

// Returns the parcel's range, if it's still free to move. Another input may have come since the
// plan was made.
fn Node.range_to_ship(self, parcel: Parcel) -> read Range? {
  held = try @ranges.get(parcel.start)
  if held.id == parcel.id and not @sender.is_frozen(held.id) { held } else { none }
}

fn Node.ship_for_drain(edit self, edit turn: Turn, shipment: Shipment) {
  claim @keeps_table(old self)
  claim if (old turn).is_quiet() { @stands_by(turn) }

  if @service is not :draining or @range_to_ship(shipment.parcel) is none { return }
  @begin_move(edit turn, shipment.parcel.start, shipment.to, :drain)
}

fn Node.ship_for_balance(edit self, edit turn: Turn, shipment: Shipment, load_left: Int) {
  claim @keeps_table(old self)
  claim if (old turn).is_quiet() { @stands_by(turn) }

  held = @range_to_ship(shipment.parcel) else return
  if @service is not :in_service or @is_about_to_merge(held) { return }
  terms = Terms { load_left, timeout: @memory.move_timeout }
  @begin_move(edit turn, shipment.parcel.start, shipment.to, :balance, terms)
}
