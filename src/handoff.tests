import ./range { first_id }
import ./samples { table_of }

test "a range is frozen until the verdict, which survives a crash" {
  var sender = Sender.new()
  move = sender.begin(table_of("a"), 1, 2, :merge)
  expect sender.is_frozen(first_id) and sender.verdict(move) is none

  verdict = each(Verdict.all)
  sender.decide(move, verdict)
  expect not sender.is_frozen(first_id)
  sender.crash()
  expect sender.verdict(move) == verdict
}

test "a crash cancels an open move, and a second try doesn't revive it" {
  var sender = Sender.new()
  first = sender.begin(table_of("a"), 1, 2, :merge)
  sender.crash()
  second = sender.begin(table_of("a"), 1, 2, :merge)
  sender.decide(second, :released)
  expect sender.verdict(first) == :canceled
}

test "a copy that comes again after its verdict is ignored" {
  var receiver = Receiver.new()
  move = Move { number: 1, range: first_id, start: "", from: 1, to: 2, purpose: :merge }
  expect receiver.save(move, table_of("a"))
  expect receiver.settle(move, :released) is not none
  expect not receiver.save(move, table_of("a"))
  expect receiver.settle(move, :released) is none
}
