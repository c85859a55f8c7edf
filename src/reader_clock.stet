// Corrects the time that a fare reader recorded, from the checks that were made of its clock.
import ./instant { Instant, Reading, Seconds, part_way }

// How fast a reader is. This holds the gap between any two readings, with room to spare.
pub type ClockError = Seconds where -(1 << 42) <= it <= 1 << 42

// The reader's clock showed `shown` when the time was `actual`.
pub data Check { actual: Reading, shown: Reading }

// With no checks, a clock is taken to be right.
pub type ReaderClock { checks: List<Check> = [] }
  claim every i in 0..@checks.size {
    every j in 0..i { @checks[j].is_before(@checks[i]) }
  }

fn Check.is_before(self, other: Check) -> Bool { @actual < other.actual and @shown < other.shown }

spec fn Check.error(self) -> Int { @shown - @actual }

pub fn ReaderClock.new() -> ReaderClock { ReaderClock {} }

pub fn ReaderClock.check_count(self) -> Size { @checks.size }

// Returns false unless the check is after the last one by both clocks. Otherwise a time that the
// reader showed could mean two different times.
pub fn ReaderClock.add(edit self, check: Check) -> Bool {
  if @checks.last() is some(last) and not last.is_before(check) { return false }
  @checks.push(check)
  true
}

// Takes checks in any order, and counts repeats once. Returns none if two of them disagree.
pub fn ReaderClock.from_checks(checks: [Check]) -> ReaderClock? {
  claim (result is not none) == every a in checks {
    every b in checks { a == b or a.is_before(b) or b.is_before(a) }
  }

  claim if result is some(clock) {
    every check: Check { clock.checks.has(check) == checks.has(check) }
  }

  var clock = ReaderClock.new()
  sorted = checks.sorted_by(each => each.actual)
  for done, check in sorted {
    invariant clock.checks.last() == sorted[..done].last()
    invariant every each in clock.checks { checks.has(each) }
    invariant every each in sorted[..done] { clock.checks.has(each) }

    if clock.checks.last() != check and not clock.add(check) { return none }
  }

  clock
}

// Whether every check is before `first` or after `last`, by both clocks.
pub fn ReaderClock.has_room_for(self, first: Check, last: Check) -> Bool {
  @checks.all(check => check.is_before(first) or last.is_before(check))
}

// The error drifts evenly from one check to the next, and is steady before the first and after the
// last.
pub fn ReaderClock.correct(self, shown: Reading) -> Instant {
  claim every check in @checks {
    if shown == check.shown { result == check.actual }
  }

  claim if @checks.is_empty() { result == shown }
  claim if @checks.first() is some(first) and shown <= first.shown {
    shown - result == first.error()
  }

  claim if @checks.last() is some(last) and last.shown <= shown { shown - result == last.error() }

  // Between two checks, the error that's taken out is between theirs.
  claim every i in 1..@checks.size {
    (from, to) = (@checks[i - 1], @checks[i])
    if from.shown <= shown <= to.shown {
      min(from.error(), to.error()) <= shown - result <= max(from.error(), to.error())
    }
  }

  if @checks.is_empty() { return shown }
  next = @checks.partition_point(check => check.shown <= shown)
  if next == 0 { return @checks[0].actual - (@checks[0].shown - shown) }
  before = @checks[next - 1]
  after = @checks.get(next) else return before.actual + (shown - before.shown)
  part_way(before.actual, after.actual, shown - before.shown, after.shown - before.shown)
}

// What the checks take off a time that the reader showed.
pub fn ReaderClock.error_at(self, shown: Reading) -> ClockError { shown - @correct(shown) }

pub proof fn correcting_keeps_taps_in_order(clock: ReaderClock, first: Reading, then: Reading) {
  require first <= then
  claim clock.correct(first) <= clock.correct(then)
}

// Whether `rows` are this clock's checks and those two, in any order and with any repeats.
pub spec fn ReaderClock.is_extended_by(self, rows: [Check], first: Check, last: Check) -> Bool {
  every check: Check {
    rows.has(check) == (@checks.has(check) or check == first or check == last)
  }
}

pub proof fn checks_with_room_load_and_hold(
  clock: ReaderClock,
  first: Check,
  last: Check,
  rows: [Check],
  shown: Reading,
) {
  require clock.has_room_for(first, last) and clock.is_extended_by(rows, first, last)
  require first.shown - first.actual == last.shown - last.actual
    and first.shown <= shown <= last.shown
  claim ReaderClock.from_checks(rows) is some(extended)
    and extended.error_at(shown) == first.shown - first.actual
}
