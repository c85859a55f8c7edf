// Readers, door logs and timetables are all good to a second at best, so times are whole seconds.

// Seconds since the start of 1970, in UTC.
pub type Instant = Int

pub type Seconds = Int

pub const minute: Seconds = 60
pub const hour: Seconds = 60 * minute

// Returns the time that's `part / whole` of the way from `from` to `to`, rounded down.
pub fn part_way(from: Instant, to: Instant, part: Int, whole: Int) -> Instant {
  require 0 <= part <= whole

  if whole == 0 { return from }
  from + ((to - from).mul_div(part, whole, :floor) else panic("a part is no more than the whole"))
}

expect part_way(100, 200, 1, 3) == 133
expect part_way(100, 200, 3, 3) == 200
expect part_way(100, 200, 0, 0) == 100
