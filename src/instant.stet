// Readers, door logs and timetables are all good to a second at best, so times are whole seconds.
import time
import zone { Zone }

// Seconds since the start of 1970, in UTC.
pub type Instant = Int

// What a clock can show. This holds every four-digit year, with room for any error in clocks.csv.
pub type Reading = Instant where -(1 << 40) <= it <= 1 << 40

// A time that can be written in UTC, which takes a four-digit year.
pub type Writable = Instant where time.min_millis / 1000 <= it <= time.max_millis / 1000

pub type Seconds = Int

pub const minute: Seconds = 60
pub const hour: Seconds = 60 * minute

// When the clocks change, an hour of local time is skipped or repeated.
pub type TimeError = not_a_time | skipped | repeated

// Reads a time such as 2027-01-07T08:00:05, which is local unless it ends with an offset or Z.
pub fn parse(text: Str, local: Zone) -> Reading fails TimeError {
  if time.parse(text) is some(moment) { return moment.seconds() }

  // With a Z on the end, RFC 3339's parser reads the date and time as they're written.
  written = time.parse("{text}Z") else fail :not_a_time
  match local.to_moment(zone.LocalTime {
    date: time.date(written),
    time: time.time_of_day(written),
  }) {
    :unique(moment) => moment.seconds()
    :skipped(_, _) => fail :skipped
    :ambiguous(_, _) => fail :repeated
  }
}

// Writes a time such as 2027-01-07T13:00:05Z.
pub fn format(at: Writable) -> Text {
  claim time.parse(result)?.seconds() == at

  proof time.timestamp_round_trip(at, [], 0)
  time.Timestamp.of(Moment.from_seconds(at)).format_fixed(0)
}

// Returns the time that's `part / whole` of the way from `from` to `to`, rounded down.
pub fn part_way(from: Instant, to: Instant, part: Int, whole: Int) -> Instant {
  require 0 <= part <= whole
  claim min(from, to) <= result <= max(from, to)

  // It gains or loses no more over the part than over the whole.
  claim min(to - from - whole, 0) <= result - from - part <= max(to - from - whole, 0)

  if whole == 0 { return from }
  from + ((to - from).mul_div(part, whole, :floor) else panic("a part is no more than the whole"))
}

expect part_way(100, 200, 1, 3) == 133
expect part_way(100, 200, 3, 3) == 200
expect part_way(100, 200, 0, 0) == 100
