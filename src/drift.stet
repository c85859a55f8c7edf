// Finds a reader's clock error from its taps, since most riders tap while the doors are open.
import ./door_times { DoorTimes }
import ./instant { Reading, Seconds, Writable, hour }
import ./reader_clock { Check, ClockError, ReaderClock }

const min_taps = 20

// How far the search goes on each side of the known error.
const max_drift: Seconds = 2 * hour

// Errors this close to the best one fit much the same taps, so they aren't its rivals.
const peak_width: Seconds = 30

// A known error that's this close to the best one needs no new checks.
const tolerance: Seconds = 10

// With that error, this many of the taps were made with the doors open.
pub data Fit { taps: Int, error: ClockError }

// `drifted` suggests a check with the fit's error at each of its two times.
pub type Verdict =
  | unknown_vehicle
  | too_few
  | unclear
  | ok(Fit)
  | conflict(Fit)
  | drifted(fit: Fit, from: Writable, to: Writable)

// `tap_count` counts taps at the same instant once.
pub data Finding { vehicle: Text, tap_count: Size, verdict: Verdict }

// `usable_taps` counts those whose times could be read, with their repeats.
pub data Report { findings: List<Finding>, usable_taps: Size }

// Returns the position of the highest fit. Of those that tie, that's the middle one or the lower of
// the middle two.
fn find_peak(fits: [Int]) -> Size {
  require not fits.is_empty()
  claim result < fits.size and every fit in fits { fit <= fits[result] }
  claim fits[..result].count(each => each == fits[result])
    == (fits.count(each => each == fits[result]) - 1) / 2

  highest = fits.max() else panic("at least one error is tried")
  var ties = List<Size>()
  for i, fit in fits {
    invariant ties.size == fits[..i].count(each => each == highest)
    invariant every place, tie in ties {
      tie < i and fits[tie] == highest and fits[..tie].count(each => each == highest) == place
    }

    if fit == highest { ties.push(i) }
  }

  ties[(ties.size - 1) / 2]
}

// Of the errors within 7,200 seconds of `known_error`, none fits more taps than this one. It beats
// each that's over 30 seconds away by a fifth of the taps.
spec fn Fit.is_clear_best(self, doors: DoorTimes, taps: [Reading], known_error: Int) -> Bool {
  known_error - 7200 <= @error <= known_error + 7200
    and @taps == doors.fit(taps, @error)
    and every other in known_error - 7200..=known_error + 7200 {
      lead = @taps - doors.fit(taps, other)
      lead >= 0 and (@error - 30 <= other <= @error + 30 or 5 * lead >= taps.size)
    }
}

// Returns none if no error stands out.
fn best_fit(doors: DoorTimes, taps: [Reading], known_error: ClockError) -> Fit? {
  claim if result is some(best) { best.is_clear_best(doors, taps, known_error) }

  lowest = known_error - max_drift
  fits = doors.fits(taps, lowest, known_error + max_drift)
  peak = find_peak(fits)
  most_for_a_rival = fits[peak] - taps.size.ceil_div(5)
  for i, fit in fits {
    if fit > most_for_a_rival and (i - peak).abs() > peak_width { return none }
  }

  Fit { taps: fits[peak], error: lowest + peak }
}

pub spec fn is_rising(taps: [Reading]) -> Bool {
  every i in 0..taps.size {
    every j in 0..i { taps[j] < taps[i] }
  }
}

pub fn once_each(shown: [Reading]) -> List<Reading> {
  claim is_rising(result)
  claim every at: Reading { result.has(at) == shown.has(at) }

  var taps = shown.sorted()
  taps.dedup()
  taps
}

// Whether checks with that error at those two times can go in clocks.csv, with no other between
// them.
spec fn can_add(clock: ReaderClock, from: Writable, to: Writable, error: ClockError) -> Bool {
  i32.of(error) is some(fast)
    and clock.has_room_for(
      Check { actual: from, shown: from + fast },
      Check { actual: to, shown: to + fast },
    )
}

// `taps` has the times that one reader showed.
pub fn judge(doors: DoorTimes, clock: ReaderClock, taps: [Reading]) -> Verdict {
  proved require is_rising(taps)
  claim (result is :too_few) == (taps.size < 20) and result is not :unknown_vehicle
  claim if result is :ok(fit) | :conflict(fit) | :drifted(fit, _, _) {
    fit.is_clear_best(doors, taps, clock.error_at(taps[0]))
      and (result is :ok(_))
        == every shown in taps { -10 <= fit.error - clock.error_at(shown) <= 10 }
  }

  claim if result is :drifted(fit, from, to) {
    from == taps[0] - fit.error
      and to == taps[taps.size - 1] - fit.error
      and can_add(clock, from, to, fit.error)
  }

  // Checks that could be added are always suggested.
  claim if result is :conflict(fit) {
    (earliest, latest) = (taps[0], taps[taps.size - 1])
    if Writable.of(earliest - fit.error) is some(from)
        and Writable.of(latest - fit.error) is some(to) {
      not can_add(clock, from, to, fit.error)
    }
  }

  if taps.size < min_taps { return :too_few }
  (earliest, latest) = (taps[0], taps[taps.size - 1])
  fit = best_fit(doors, taps, clock.error_at(earliest)) else return :unclear
  if taps.all(shown => (fit.error - clock.error_at(shown)).abs() <= tolerance) { return :ok(fit) }

  // A check can only load if clocks.csv can hold its time and its error.
  if Writable.of(earliest - fit.error) is some(from)
      and Writable.of(latest - fit.error) is some(to)
      and i32.of(fit.error) is not none
      and clock.has_room_for(
        Check { actual: from, shown: earliest },
        Check { actual: to, shown: latest },
      ) {
    :drifted(fit, from, to)
  } else {
    :conflict(fit)
  }
}

// `rows` has the reader's checks and the two that were suggested.
pub proof fn suggested_checks_load_and_take_off_the_error(
  doors: DoorTimes,
  clock: ReaderClock,
  taps: [Reading],
  rows: [Check],
  shown: Reading,
) {
  require is_rising(taps) and taps.has(shown)
  claim if judge(doors, clock, taps) is :drifted(fit, from, to) {
    first = Check { actual: from, shown: from + fit.error }
    last = Check { actual: to, shown: to + fit.error }
    if clock.is_extended_by(rows, first, last) {
      ReaderClock.from_checks(rows) is some(extended)
        and extended.correct(shown) == shown - fit.error
    }
  }

  if judge(doors, clock, taps) is :drifted(fit, from, to) {
    spec first = Check { actual: from, shown: from + fit.error }
    spec last = Check { actual: to, shown: to + fit.error }
    if clock.is_extended_by(rows, first, last) {
      reader_clock.checks_with_room_load_and_hold(clock, first, last, rows, shown)
    }
  }
}
