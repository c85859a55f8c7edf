import ./town { at, doors }

test "a tap fits from when the doors open until they close, with no allowance" {
  times = DoorTimes(doors("A 8:00:00-8:00:02"))
  expect times.fits([at("8:00:01")], -2, 2) == [0, 1, 1, 1, 0]
  expect times.fits([at("8:00:01"), at("8:00:03")], -2, 2) == [0, 1, 1, 2, 1]
}

type Second = Int where 0 <= it <= 30
type Length = Int where 0 <= it <= 8

test "each error's fit is that of trying every tap on every opening, even if they overlap" (
  log: [(Second, Length)?; 6],
  shown: List<Second>,
  lowest: Second,
  width: Length,
) {
  openings = log[..]
    .filter_map(entry => entry)
    .sorted()
    .map(((opened, length)) => Opening { opened, closed: opened + length, place: none })
  taps: List<Reading> = shown.map(each => each)
  expect DoorTimes(openings).fits(taps, lowest - 15, lowest - 15 + width) == List.filled_by(
    width + 1,
    i => taps.count(
      tap => openings.any(each => each.opened <= tap - (lowest - 15 + i) <= each.closed)
    ),
  )
}
