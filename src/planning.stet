// The rounds in which a node sends ranges away. One round polls the nodes that might take some, and
// the next shares them among those that have answered. So a silent node holds up no other.
part of node

// Long enough for a poll or a copy to be answered, if there are no faults.
const round_length = 12

// Any input may change what there is to do, so each is followed by a round, unless one is due.
fn Node.plan_soon(edit self, edit turn: Turn) {
  if @is_round_due or @service is not :draining { return }
  @is_round_due = true
  turn.add(:wake(round_length, :plan))
}

fn Node.plan(edit self, edit turn: Turn) {
  @is_round_due = false
  has_work = @service is :draining and not @parcels(1).is_empty()
  takers = if has_work { @roster.takers() } else { [] }
  ready = @roster.use_answers(takers)
  if ready.is_empty() {
    @poll(edit turn, @roster.not_being_polled(takers))
    return
  }

  // Each move begins in a turn of its own, so a crash can come in between.
  for shipment in placement.spread(@parcels(placement.batch_size * ready.size), ready) {
    turn.add(:wake(0, :ship(shipment)))
  }
}

// Returns up to this many of the ranges that aren't moving, smallest first.
fn Node.parcels(self, count: Int, least_bytes: Int = 0) -> List<Parcel> {
  var found = List<Parcel>()
  for (_, start) in @ranges.sizes.starts.iter().at_least((least_bytes, "")) {
    if found.size == count { break }
    held = @ranges.get(start) else panic("the sizes list just the ranges that are here")
    if not @sender.is_frozen(held.id) {
      found.push(Parcel { id: held.id, start, bytes: held.bytes })
    }
  }

  found
}

fn Node.ship(edit self, edit turn: Turn, shipment: Shipment) {
  claim @keeps_table(old self)
  claim if (old turn).is_quiet() { @stands_by(turn) }

  // Another input may have come since the plan was made.
  held = @ranges.get(shipment.parcel.start) else return
  if held.id != shipment.parcel.id or @sender.is_frozen(held.id) { return }
  if @service is :draining {
    @begin_move(edit turn, shipment.parcel.start, shipment.to, :drain)
  }
}
