fn status(version: Int, is_in_service: Bool) -> Status {
  Status { version, is_in_service, load: 0 }
}

test "a roster starts from the pool, and a late status doesn't undo a newer one" {
  var roster = Roster(2, 4, Pool { starts_out: Set.of([3]) })
  expect roster.others() == [1, 3, 4] and roster.in_service == [1, 4]
  expect roster.hear(3, status(2, true)) and roster.hear(1, status(1, false))
  expect not roster.hear(3, status(1, false))
  expect roster.in_service == [3, 4]
  expect Roster(2, 4, none).others().is_empty()
}

test "only the answer to the open poll closes it" {
  var roster = Roster(1, 2, Pool {})
  earlier = Poll { ticket: roster.open_poll(2, now: 0), status: roster.own }
  latest = Poll { ticket: roster.open_poll(2, now: 100), status: roster.own }
  roster.close_poll(2, earlier, status(0, true))
  expect not roster.is_silent(2, now: 600) and roster.is_silent(2, now: 601)
  roster.close_poll(2, latest, status(0, true))
  expect roster.open_ticket(2) is none and not roster.is_silent(2, now: 601)
}
