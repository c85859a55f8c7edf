// Corrects the time that a fare reader recorded, from the checks that were made of its clock.
import ./instant { Instant, part_way }

// The reader's clock showed `shown` when the time was `actual`.
pub data Check { actual: Instant, shown: Instant }

// With no checks, a clock is taken to be right.
pub type ReaderClock { checks: List<Check> = [] }
  claim every i in 0..@checks.size {
    every j in 0..i { @checks[j].is_before(@checks[i]) }
  }

fn Check.is_before(self, other: Check) -> Bool { @actual < other.actual and @shown < other.shown }

pub fn ReaderClock.new() -> ReaderClock { ReaderClock {} }

// Returns false unless the check is after the last one by both clocks. Otherwise a time that the
// reader showed could mean two different times.
pub fn ReaderClock.add(edit self, check: Check) -> Bool {
  if @checks.last() is some(last) and not last.is_before(check) { return false }
  @checks.push(check)
  true
}

// The error drifts evenly from one check to the next, and is steady before the first and after the
// last.
pub fn ReaderClock.correct(self, shown: Instant) -> Instant {
  claim every check in @checks {
    if shown == check.shown { result == check.actual }
  }

  claim if @checks.is_empty() { result == shown }

  if @checks.is_empty() { return shown }
  next = @checks.partition_point(check => check.shown <= shown)
  if next == 0 { return @checks[0].actual - (@checks[0].shown - shown) }
  before = @checks[next - 1]
  after = @checks.get(next) else return before.actual + (shown - before.shown)
  part_way(before.actual, after.actual, shown - before.shown, after.shown - before.shown)
}

pub proof fn correcting_keeps_taps_in_order(clock: ReaderClock, first: Instant, then: Instant) {
  require first <= then
  claim clock.correct(first) <= clock.correct(then)
}
