// These tests pass each message by hand.
import ./protocol { Operation }
import ./range { Page, Write, first_id }
import ./samples { rows_of, table_of }

const test_limits = Limits { split_at: 8, merge_below: 6 }
const left_id = RangeId { creator: 1, serial: 1 }
const right_id = RangeId { creator: 1, serial: 2 }

// Returns the one message that a turn sent to another node.
fn only_message(effects: [Effect]) -> PeerMessage {
  sends = effects.filter(effect => effect is :send(_, _))
  [:send(_, message)] = sends else panic("expected just one message")
  message
}

fn Node.answer_to(edit self, from: NodeId, message: PeerMessage) -> PeerMessage {
  only_message(@handle(0, :peer(from, message)))
}

fn Node.ask(edit self, id: RangeId, operation: Operation, number: Int = 1) -> Reply {
  request = Request { client: "ann", number, range: id, operation, max_rows: 9 }
  effects = @handle(0, :request(request))
  some(:reply(_, reply)) = effects.last() else panic("expected a reply")
  reply
}

// Returns two nodes, and the copy of [c..) that the first has just split off and sent.
fn after_split() -> (Node, Node, PeerMessage) {
  var first = Node(1, 2, test_limits, table_of("a b c d"))
  sent = only_message(first.handle(0, :timer(:review(""))))
  (first, Node(2, 2, test_limits), sent)
}

const scan_right: Operation = :scan(Span { start: "c" })

test "a request for a range that has split is refused, with the new boundary" {
  var (first, _, _) = after_split()
  reply = first.ask(first_id, :scan(Span {}))
  expect reply.answer == :refused
  expect reply.hint.span == Span { end: "c" } and reply.hint.route.range == left_id
}

test "a moving range takes no writes, and only one node at a time serves it" {
  var (first, second, sent) = after_split()
  page: Answer = :page(Page { rows: rows_of("c d"), next: none })
  copied = second.answer_to(1, sent)
  expect first.ask(right_id, :write(Write { key: "c", value: none })).answer == :refused
  expect first.ask(right_id, scan_right).answer == page
  expect second.ask(right_id, scan_right).answer == :refused

  verdict = first.answer_to(2, copied)
  refusal = first.ask(right_id, scan_right)
  expect refusal.answer == :refused and refusal.hint.route.node == 2

  _ = second.handle(0, :peer(1, verdict))
  expect second.ask(right_id, scan_right).answer == page
}

test "a released range arrives though both nodes crash" {
  var (first, second, sent) = after_split()
  _ = first.answer_to(2, second.answer_to(1, sent))
  first.crash()
  second.crash()

  verdict = first.answer_to(2, only_message(second.handle(0, :start)))
  _ = second.handle(0, :peer(1, verdict))
  expect first.ranges.by_start.keys() == [""] and second.ranges.by_start.keys() == ["c"]
}

test "a range stays if its sender crashes before releasing it" {
  var (first, second, sent) = after_split()
  first.crash()
  verdict = first.answer_to(2, second.answer_to(1, sent))
  _ = second.handle(0, :peer(1, verdict))
  expect first.ranges.by_start.keys() == ["", "c"]
  expect second.ranges.by_start.is_empty() and second.receiver.copies.is_empty()
}

// Returns a node with the rows a and b, another with just c, and the first one's probe.
fn small_neighbors() -> (Node, Node, PeerMessage) {
  var (first, second, sent) = after_split()
  verdict = first.answer_to(2, second.answer_to(1, sent))
  _ = second.handle(0, :peer(1, verdict))
  _ = second.ask(right_id, :write(Write { key: "d", value: none }))
  probe = only_message(first.handle(0, :timer(:review(""))))
  (first, second, probe)
}

fn bring_together(edit first: Node, edit second: Node, probe: PeerMessage) {
  effects = second.handle(0, :peer(1, probe))
  sent = only_message(effects.filter(effect => effect is not :send(_, :noted(_))))
  verdict = second.answer_to(1, first.answer_to(2, sent))
  _ = first.handle(0, :peer(2, verdict))
  _ = first.handle(0, :timer(:review("c")))
}

test "the smaller neighbor moves to the other, and they merge" {
  var (first, second, probe) = small_neighbors()
  bring_together(edit first, edit second, probe)
  expect first.ranges.by_start.values().map(held => held.rows) == [rows_of("a b c")]
  expect second.ranges.by_start.is_empty()
}

test "a merge is called off if a neighbor has grown since its probe" {
  var (first, second, probe) = small_neighbors()
  _ = first.ask(left_id, :write(Write { key: "a", value: "vv" }), number: 2)
  _ = second.ask(right_id, :write(Write { key: "c", value: "vv" }), number: 2)
  bring_together(edit first, edit second, probe)
  expect first.ranges.by_start.values().map(held => held.bytes) == [5, 3]
}

// Returns how long the sender waits for the move that these effects begin, and its timer.
fn move_timer(effects: [Effect]) -> (Int, Timer) {
  timers = effects.filter(effect => effect is :wake(_, :cancel_move(_, _)))
  [:wake(wait, timer)] = timers else panic("expected just one move")
  (wait, timer)
}

// Returns a sender whose first move has timed out, its receiver, and the copy that it sent.
fn after_timeout() -> (Node, Node, PeerMessage) {
  var first = Node(1, 2, test_limits, table_of("a b c d e f g h"))
  effects = first.handle(0, :timer(:review("")))
  (wait, timer) = move_timer(effects)
  expect wait == 50
  _ = first.handle(wait, :timer(timer))
  (first, Node(2, 2, test_limits), only_message(effects))
}

// Returns what a receiver says of its copy on this input, and when its timer next goes off.
fn Node.first_two_answers(edit self, input: Input) -> (PeerMessage, PeerMessage) {
  effects = @handle(0, input)
  some(:wake(wait, timer)) = effects.last() else panic("expected a timer")
  (only_message(effects), only_message(@handle(wait, :timer(timer))))
}

test "a late answer lengthens the timeout, until a release or a crash" {
  var (first, second, sent) = after_timeout()
  (prompt, repeated) = second.first_two_answers(:peer(1, sent))
  (answer, timeout) = each((prompt, 1800), (repeated, 100))
  for _ in 0..each(1, 2) { _ = first.handle(900, :peer(2, answer)) }
  retry = first.handle(900, :timer(:review("")))
  expect move_timer(retry).0 == timeout

  if each(true, false) {
    first.crash()
  } else {
    _ = first.answer_to(2, second.answer_to(1, only_message(retry)))
  }

  expect move_timer(first.handle(900, :timer(:review("e")))).0 == 50
}

test "the timeout stays if a copy is lost, or the sender crashes before the answer" {
  var (first, second, sent) = after_timeout()
  if each(true, false) {
    first.crash()
    _ = first.answer_to(2, second.answer_to(1, sent))
  }

  expect move_timer(first.handle(50, :timer(:review("")))).0 == 50
}

test "the timeout stays if the answer is late because the receiver crashed" {
  var (first, second, sent) = after_timeout()
  _ = second.answer_to(1, sent)
  second.crash()
  (at_start, repeated) = second.first_two_answers(:start)
  _ = first.handle(900, :peer(2, each(at_start, repeated)))
  expect move_timer(first.handle(900, :timer(:review("")))).0 == 50
}

test "a crash makes both neighbors forget a probe" {
  var (first, second, probe) = small_neighbors()
  _ = second.handle(0, :peer(1, probe))
  expect first.memory.probes.size == 1 and second.memory.probes_seen.size == 1
  first.crash()
  second.crash()
  expect first.memory.probes.is_empty() and second.memory.probes_seen.is_empty()
}

// Returns a node with a middling range, and the probe of its empty neighbor on another.
fn beside_empty() -> (Node, PeerMessage) {
  limits = Limits { split_at: 8, merge_below: 0, merge_empty: true }
  var first = Node(1, 2, limits, table_of("a b c d")), second = Node(2, 2, limits)
  sent = only_message(first.handle(0, :timer(:review(""))))
  _ = second.handle(0, :peer(1, first.answer_to(2, second.answer_to(1, sent))))
  _ = second.ask(right_id, :write(Write { key: "c", value: none }))
  _ = second.ask(right_id, :write(Write { key: "d", value: none }), number: 2)
  probe = only_message(second.handle(0, :timer(:review("c"))))
  (first, probe)
}

test "a middling range probes only once it has heard of an empty one, which no crash undoes" {
  var (first, probe) = beside_empty()
  expect first.handle(0, :timer(:review(""))).is_empty()
  _ = first.handle(0, :peer(2, probe))
  first.crash()
  expect only_message(first.handle(0, :timer(:review("")))) is :probe(_)
}

test "an empty range's probe isn't noted while its neighbor is moving" {
  var (first, probe) = beside_empty()
  var turn = Turn { now: 0 }
  first.begin_move(edit turn, "", 2, :drain)
  expect first.handle(0, :peer(2, probe)).is_empty()
}

test "an empty range probes for a neighbor that has left its node" {
  limits = Limits { split_at: 4, merge_below: 0, merge_empty: true }
  var first = Node(1, 2, limits, table_of("a b")), second = Node(2, 2, limits)
  sent = only_message(first.handle(0, :timer(:review(""))))
  _ = first.ask(left_id, :write(Write { key: "a", value: none }))
  expect first.handle(0, :timer(:review(""))).is_empty()  // Its neighbor is here, but frozen.

  release = first.handle(0, :peer(2, second.answer_to(1, sent)))
  expect release.any(effect => effect is :wake(_, :review("")))
  expect only_message(first.handle(0, :timer(:review("")))) is :probe(_)
}
