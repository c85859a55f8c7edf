// 60 seconds fast at time 1000, and 40 seconds slow at time 3100.
fn drifting() -> ReaderClock {
  var clock = ReaderClock.new()
  expect clock.add(Check { actual: 1000, shown: 1060 })
  expect clock.add(Check { actual: 3100, shown: 3060 })
  clock
}

test "the error drifts evenly between two checks" {
  expect drifting().correct(1060) == 1000
  expect drifting().correct(1560) == 1525
  expect drifting().correct(3060) == 3100
}

test "outside the checks, the nearest one's error holds" {
  expect drifting().correct(60) == 0
  expect drifting().correct(9000) == 9040
}

test "a check has to be later by both clocks" {
  var clock = drifting()
  expect not clock.add(
    each(Check { actual: 3100, shown: 3200 }, Check { actual: 3200, shown: 3060 })
  )
  expect clock.correct(9000) == 9040
}

type Second = Int where 0 <= it <= 12

test "there's room for two checks just if they'd load, and none shows a time between them" (
  rows: [(Second, Second); 2],
  from: Second,
  shown: Second,
  length: Second,
) {
  checks = rows[..].map(row => Check { actual: row.0, shown: row.1 })
  clock = ReaderClock.from_checks(checks) else return
  first = Check { actual: from, shown }
  last = Check { actual: from + length, shown: shown + length }
  would_load = ReaderClock.from_checks(checks + [first, last]) is not none
  is_between = checks.any(check => first.shown <= check.shown <= last.shown)
  expect clock.has_room_for(first, last) == (would_load and not is_between)
}
