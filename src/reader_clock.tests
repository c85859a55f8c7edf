// 60 seconds fast at time 1000, and 40 seconds slow at time 3100.
fn drifting() -> ReaderClock {
  var clock = ReaderClock.new()
  expect clock.add(Check { actual: 1000, shown: 1060 })
  expect clock.add(Check { actual: 3100, shown: 3060 })
  clock
}

test "the error drifts evenly between two checks" {
  expect drifting().correct(1060) == 1000
  expect drifting().correct(1560) == 1525
  expect drifting().correct(3060) == 3100
}

test "outside the checks, the nearest one's error holds" {
  expect drifting().correct(60) == 0
  expect drifting().correct(9000) == 9040
}

test "a check has to be later by both clocks" {
  var clock = drifting()
  expect not clock.add(
    each(Check { actual: 3100, shown: 3200 }, Check { actual: 3200, shown: 3060 })
  )
  expect clock.correct(9000) == 9040
}
