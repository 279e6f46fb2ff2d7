// Returns the transit times of the copies of 10,000 messages that are sent under one fault.
fn times_under(fault: Fault) -> List<Int> {
  var network = Network(1), times = List<Int>()
  network.disturb(fault, until: 1)
  for _ in 0..10_000 { times.append(network.transit_times(0, :with_client)) }
  times
}

test "a fault hits its share of the messages" {
  expect times_under(:lose(0)).size == 10_000 and times_under(:duplicate(0)).size == 10_000
  expect 6_800 < times_under(:lose(30)).size < 7_200
  expect 12_800 < times_under(:duplicate(30)).size < 13_200
}

test "a message takes 1 to 5 ms, and up to its delay more" {
  delay = each(0, 20)
  times = times_under(:delay(delay))
  expect times.min() == 1 and times.max() == 5 + delay
}
