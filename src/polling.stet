// The messages and timers by which nodes hear of each other. roster.stet keeps what they've heard.
part of node

fn Node.expected_load(self) -> Int { @ranges.sizes.total + @memory.arrivals.bytes }

fn Node.status(edit self) -> Status {
  @roster.set_load(@expected_load())
  @roster.own
}

// Tells every other node that this one has restarted, joined or begun to drain.
fn Node.greet_all(edit self, edit turn: Turn) {
  claim @has_disk_of(old self)
  claim if (old turn).is_quiet() { turn.is_quiet() }

  @roster.renew(@service is :in_service)
  @poll(edit turn, @roster.others())
}

// The fuller of two nodes is the one that acts, so only a fall in load is news. That news goes out
// less often in a larger pool, where it costs more messages.
fn Node.announce_soon(edit self, edit turn: Turn) {
  @roster.set_load(@expected_load())
  if @memory.is_announcement_due or @roster.uninformed().is_empty() { return }
  @memory.is_announcement_due = true
  turn.add(:wake(round_length * @node_count, :announce))
}

fn Node.announce(edit self, edit turn: Turn) {
  claim @has_disk_of(old self)
  claim if (old turn).is_quiet() { turn.is_quiet() }

  @memory.is_announcement_due = false
  @poll(edit turn, @roster.uninformed())
}

fn Node.poll(edit self, edit turn: Turn, peers: [NodeId]) {
  claim @has_disk_of(old self)
  claim if (old turn).is_quiet() { turn.is_quiet() }

  for to in peers {
    @repeat_poll(edit turn, to, @roster.open_poll(to, turn.now), turn.now)
  }
}

fn Node.repeat_poll(edit self, edit turn: Turn, to: NodeId, ticket: Int, since: Int) {
  claim @has_disk_of(old self)
  claim if (old turn).is_quiet() { turn.is_quiet() }

  if @roster.open_ticket(to) != ticket { return }
  turn.add(:send(to, :poll(Poll { ticket, status: @status() })))
  turn.add(:wake(@backoff.wait(turn.now - since), :repeat_poll(to, ticket, since)))
}

fn Node.on_poll(edit self, edit turn: Turn, from: NodeId, poll: Poll) {
  claim @has_disk_of(old self)
  claim if (old turn).is_quiet() { turn.is_quiet() }

  turn.add(:send(from, :polled(poll, @status())))

  // If a silent node is back, the next retry of this one's own poll may be a long way off.
  is_back = @roster.hear(from, poll.status) and @roster.is_silent(from, turn.now)
  if is_back and @roster.open_ticket(from) is some(ticket) {
    turn.add(:send(from, :poll(Poll { ticket, status: @status() })))
  }
}
