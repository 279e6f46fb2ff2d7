// How neighbors that should merge find each other. A range probes whenever it's new, has changed or
// its node has restarted, and what it probes depends on its size:
//
// - A small range probes both its neighbors, and so does an empty one with `merge-empty`.
// - Any other that could take in an empty range probes only where it has been probed by one, since
//   it may not have been ready then. Its node saves those places in `empty_neighbors`, which a move
//   passes on.
//
// If two should merge, the smaller moves to the other's node. The merge itself is then one write to
// one disk, and goes by their sizes at that moment. A node out of service takes no part in those
// moves, since its ranges are reviewed wherever they go next.
part of node

fn neighbors(span: Span) -> List<Place> {
  var places = List<Place>()
  if not span.start.is_empty() { places.push(:below(span.start)) }
  if span.end is some(end) { places.push(:at(end)) }
  places
}

// Merges the range with a neighbor on this node if it can, or else probes those on other nodes.
fn Node.merge_or_probe(edit self, edit turn: Turn, start: Text) {
  proved require @is_at_rest(start)
  claim @keeps_table(old self)
  claim if (old turn).is_quiet() { @stands_by(turn) }

  mine = summarize(@ranges.get(start) else panic("only a range that's here is reviewed"))
  var remote = List<Place>()
  for place in neighbors(mine.span) {
    neighbor = @ranges.holding(place) else {
      remote.push(place)
      continue
    }

    if @sender.is_frozen(neighbor.id) { continue }
    other = copy neighbor.span.start
    (left, right) = if other < start { (other, start) } else { (start, other) }
    if @try_merge(edit turn, left, right) { return }
  }

  if @service is not :in_service { return }
  always_probes = @limits.is_small(mine.bytes) or @limits.merges_as_empty(mine.bytes)
  for place in remote {
    invariant @has_disk_of(old self)
    invariant if (old turn).is_quiet() { turn.is_quiet() }

    if always_probes or @empty_neighbors.has(place) {
      @open_probe(edit turn, place, @best_hint(:at(start)), mine.bytes)
    }
  }
}

// An empty range had no need to probe while its neighbor was here, so it has to once that has gone.
fn Node.review_left_behind(self, edit turn: Turn, gone: Span) {
  claim if (old turn).is_quiet() { turn.is_quiet() }

  if not @limits.merge_empty { return }
  for place in neighbors(gone) {
    if @ranges.holding(place) is some(held) and held.rows.is_empty() {
      turn.review_soon(held.span.start)
    }
  }
}

// Whether the range has a neighbor here to merge with, as it will at its next review.
fn Node.is_about_to_merge(self, held: Range) -> Bool {
  neighbors(held.span).any(place => {
    @ranges.holding(place) is some(other)
      and not @sender.is_frozen(other.id)
      and @limits.should_merge(held.bytes, other.bytes)
  })
}

// Merges two neighbors that are both here, if the limits allow it.
fn Node.try_merge(edit self, edit turn: Turn, left_start: Text, right_start: Text) -> Bool {
  proved require @is_at_rest(left_start) and @is_at_rest(right_start)
  claim @keeps_table(old self)
  claim if (old turn).is_quiet() { @stands_by(turn) }
  claim if not result { @has_disk_of(old self) and identical(turn, old turn) }
  claim if result {
    @ranges.range_for(left_start) is some(merged) and total_bytes(merged.rows) < @limits.split_at
  }

  id = @new_id()
  left = @ranges.get(left_start) else panic("both neighbors are here")
  right = @ranges.get(right_start) else panic("both neighbors are here")
  if not @limits.should_merge(left.bytes, right.bytes) { return false }

  parents = (summarize(left), summarize(right))
  merged = range.merge(@ranges.remove(left_start), @ranges.remove(right_start), id, @limits)
  turn.add(:record(:merge(parents.0, parents.1, summarize(merged))))
  @ranges.add(merged)
  turn.review_soon(left_start)
  true
}

fn Node.open_probe(edit self, edit turn: Turn, neighbor: Place, prober: Hint, bytes: Int) {
  probe = Probe { ticket: @new_serial(), neighbor, prober, bytes }
  @memory.probes[neighbor] = probe.ticket
  @repeat_probe(edit turn, probe, turn.now)
}

fn Node.is_probing(self, probe: Probe) -> Bool {
  @memory.probes.get(probe.neighbor) == probe.ticket
}

fn Node.close_probe(edit self, probe: Probe) {
  if @is_probing(probe) { _ = @memory.probes.swap_remove(probe.neighbor) }
}

fn Node.repeat_probe(edit self, edit turn: Turn, probe: Probe, since: Int) {
  claim @has_disk_of(old self)
  claim if (old turn).is_quiet() { turn.is_quiet() }

  // An outdated probe would start moves for nothing. If the range has changed size, its review has
  // opened any probe that's still wanted.
  is_current = @ranges.get(probe.prober.span.start) is some(held)
    and held.id == probe.prober.route.range
    and held.bytes == probe.bytes
  if not is_current or @ranges.holding(probe.neighbor) is not none { @close_probe(probe) }
  if not @is_probing(probe) { return }

  @send_probe(edit turn, probe)

  // The map may lead to a node that's down, cut off or switched off.
  if turn.now - since > first_timeout { turn.add(:broadcast(probe.neighbor, :seek(probe))) }
  turn.add(:wake(@backoff.wait(turn.now - since), :repeat_probe(probe, since)))
}

fn Node.send_probe(self, edit turn: Turn, probe: Probe) {
  // If the map names this node, the neighbor is on its way here.
  to = @map.look_up(probe.neighbor).route.node
  if to != @id { turn.add(:send(to, :probe(probe))) }
}

fn Node.on_seek(self, edit turn: Turn, from: NodeId, probe: Probe) {
  claim if (old turn).is_quiet() { turn.is_quiet() }

  if @ranges.holding(probe.neighbor) is some(held) {
    turn.add(:send(from, :elsewhere(probe, hint_for(held, @id))))
  }
}

fn Node.on_elsewhere(edit self, edit turn: Turn, probe: Probe, hint: Hint) {
  claim @has_disk_of(old self)
  claim if (old turn).is_quiet() { turn.is_quiet() }

  if @map.reroutes(probe.neighbor, hint) and @is_probing(probe) { @send_probe(edit turn, probe) }
}

fn Node.on_probe(edit self, edit turn: Turn, from: NodeId, probe: Probe) {
  claim @keeps_table(old self)
  claim if (old turn).is_quiet() { @stands_by(turn) }

  @map.learn(probe.prober)
  mine = @ranges.holding(probe.neighbor) else {
    turn.add(:send(from, :elsewhere(probe, @map.look_up(probe.neighbor))))
    return
  }

  (probed, bytes) = (hint_for(mine, @id), mine.bytes)
  is_noted = @note_probe(edit turn, from, probe, probed.route.range)
  if is_noted and @service is :in_service {
    is_new = @memory.add_probe_seen(from, probe)
    if is_new { @choose_mover(edit turn, from, probe, probed, bytes) }
  }
}

// Saves what the probed range has to remember, and tells the prober that it can stop. That's safe,
// since if anything interrupts what follows, this range is reviewed again. Returns false if the
// prober has to try again.
fn Node.note_probe(
  edit self,
  edit turn: Turn,
  from: NodeId,
  probe: Probe,
  probed: RangeId,
) -> Bool {
  claim @has_disk_of(old self)
  claim if (old turn).is_quiet() { turn.is_quiet() }

  if @limits.merges_as_empty(probe.bytes) {
    if @sender.is_frozen(probed) { return false }  // It's too late for its move to pass this on.
    @empty_neighbors.add(probe.neighbor.other_side())
  }

  turn.add(:send(from, :noted(probe)))
  true
}

// Records a probe's ticket, and returns false if it's a repeat or a later one has come. On a slow
// network, acting on every repeat would multiply the retries.
fn Memory.add_probe_seen(edit self, from: NodeId, probe: Probe) -> Bool {
  edit latest = @probes_seen.get_or_insert((from, probe.neighbor), 0)
  if probe.ticket <= latest { return false }
  latest = probe.ticket
  true
}

// If the probed range, which has these bytes, should merge with the prober, sends it there or
// probes back so that the prober comes here.
fn Node.choose_mover(
  edit self,
  edit turn: Turn,
  from: NodeId,
  probe: Probe,
  probed: Hint,
  bytes: Int,
) {
  claim @keeps_table(old self)
  claim if (old turn).is_quiet() { @stands_by(turn) }

  id = probed.route.range
  if @sender.is_frozen(id) or not @limits.should_merge(bytes, probe.bytes) { return }

  if rank(bytes, id) < rank(probe.bytes, probe.prober.route.range) {
    @begin_move(edit turn, probed.span.start, from, :merge)
  } else {
    @open_probe(edit turn, probe.neighbor.other_side(), probed, bytes)
  }
}

// The neighbor of lower rank is the one that moves. There are no ties, so two don't trade places.
fn rank(bytes: Int, id: RangeId) -> (Int, Int, Int) { (bytes, id.serial, id.creator) }
