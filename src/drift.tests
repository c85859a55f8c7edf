import random
import ./opening { Opening }

fn open_during(spans: [(Int, Int)]) -> DoorTimes {
  DoorTimes(spans.sorted().map(((opened, closed)) => Opening { opened, closed, place: none }))
}

// Each check is its time and its error.
fn checked(checks: [(Int, Int)]) -> ReaderClock? {
  ReaderClock.from_checks(checks.map(((actual, error)) => Check { actual, shown: actual + error }))
}

// Judges a tap in each of `count` seconds, starting at `first`.
fn verdict(spans: [(Int, Int)], checks: [(Int, Int)], first: Int, count: Size = 20) -> Verdict {
  clock = checked(checks) else panic("those checks agree")
  judge(open_during(spans), clock, List.filled_by(count, i => Reading(first + i)))
}

fn all_fit(error: Int) -> Fit { Fit { taps: 20, error } }

expect find_peak([1, 3, 2]) == 1
expect find_peak([3, 3, 0, 0, 0, 0, 3]) == 1
expect find_peak([2, 2, 3, 3, 1, 3, 3]) == 3

test "the search goes two hours each way from the earliest tap's known error" {
  // The known error is 1,000 at the earliest tap, and more at the others.
  checks = [(-1000, 1000), (-999, 1018)]
  error = each(1000 - 7200, 1000 + 7200)
  expect verdict([(-error, 19 - error)], checks, 0) == :conflict(all_fit(error))

  beyond = error + error.sign()
  expect verdict([(-beyond, 19 - beyond)], checks, 0) == :conflict(Fit { taps: 19, error })
}

test "an error is only a rival if it's over 30 seconds from the best" {
  // 17 taps fit an error of 30 or 31 seconds, and fewer fit any that's further out.
  expect verdict([(0, 19), each((30, 46), (-27, -11))], [], 0) == :ok(all_fit(0))
  expect verdict([(0, 19), each((31, 47), (-28, -12))], [], 0) == :unclear
}

test "a fifth of the taps isn't rounded down" {
  expect verdict([(0, 20), (500, 515)], [], 0, count: 21) == :ok(Fit { taps: 21, error: 0 })
  expect verdict([(0, 20), (500, 516)], [], 0, count: 21) == :unclear
}

test "a reader is only ok if every tap's known error is within ten seconds" {
  expect verdict([(0, 19)], [(-900, each(-10, 10))], 0) == :ok(all_fit(0))
  expect verdict([(0, 19)], [(-900, each(-11, 11))], 0) == :drifted(all_fit(0), 0, 19)

  // The known error is right at both ends, but 11 seconds at the tap that shows 12.
  expect verdict([(0, 19)], [(0, 0), (1, 11), (19, 0)], 0) == :conflict(all_fit(0))
}

test "a check at either end of the taps' span is a conflict, even if it agrees" {
  expect verdict([(0, 19)], [(0, 300), (900, -500)], 300) == :conflict(all_fit(300))
  expect verdict([(0, 19)], [(-1, 300), (900, -500)], 300) == :drifted(all_fit(300), 0, 19)
  expect verdict([(0, 19)], [(-900, 1100), (19, 300)], 300) == :conflict(all_fit(300))
  expect verdict([(0, 19)], [(-900, 1100), (20, 300)], 300) == :drifted(all_fit(300), 0, 19)
}

test "checks that clocks.csv can't hold aren't suggested" {
  (start, end) = (-62_167_219_200, 253_402_300_799)  // the years 0 to 9999
  expect verdict([(start, start + 19)], [], start + 99) is :drifted(_, _, _)
  expect verdict([(start - 1, start + 18)], [], start + 99) is :conflict(_)
  expect verdict([(end - 19, end)], [], end - 99) is :drifted(_, _, _)
  expect verdict([(end - 18, end + 1)], [], end - 99) is :conflict(_)

  most = Int(each(i32.min_value(), i32.max_value()))
  checks = [(-900, most - 99 * most.sign())]
  expect verdict([(0, 19)], checks, most) == :drifted(all_fit(most), 0, 19)
  expect verdict([(0, 19)], checks, most + most.sign()) is :conflict(_)
}

// The rules as README.md words them, with every tap tried on every opening for every error.
fn judge_slowly(spans: [(Int, Int)], checks: [(Int, Int)], taps: [Reading]) -> Verdict {
  if taps.size < 20 { return :too_few }
  clock = checked(checks) else panic("those checks agree")
  known_errors = taps.map(shown => shown - clock.correct(shown))
  tried = List.filled_by(14_401, i => {
    error = known_errors[0] - 7200 + i
    Fit { taps: taps.count(shown => spans.any(span => span.0 <= shown - error <= span.1)), error }
  })

  most = tried.map(each => each.taps).max()
  ties = tried.filter(each => each.taps == most)
  best = ties[if ties.size % 2 == 1 { ties.size / 2 } else { ties.size / 2 - 1 }]
  rivals = tried.filter(each => (each.error - best.error).abs() > 30)
  if not rivals.all(rival => 5 * (best.taps - rival.taps) >= taps.size) { return :unclear }
  if known_errors.all(error => (error - best.error).abs() <= 10) { return :ok(best) }

  (earliest, latest) = (taps[0], taps[taps.size - 1])
  (from, to) = (earliest - best.error, latest - best.error)
  if checks.any(((at, error)) => earliest <= at + error <= latest) { return :conflict(best) }
  suggested: List<(Int, Int)> = [(from, best.error), (to, best.error)]
  extended = checked(suggested + checks) else return :conflict(best)
  expect taps.all(shown => extended.correct(shown) == shown - best.error)
  :drifted(best, from, to)
}

test "a reader gets the verdict of an exhaustive search" (seed: u64) {
  set_time_limit(120s)
  var rng = random.new(seed)
  error = rng.below(600) - 300
  spans = List.filled_by(4, _ => {
    opened = rng.below(900)
    (opened, opened + rng.below(50))
  })

  // Some riders tap after the doors have closed. If they use few openings, the error is unclear.
  used = 1 + rng.below(4)
  var taps = List.filled_by(20 + rng.below(40), i => {
    (opened, closed) = spans[i % used]
    Reading(opened + rng.below(closed - opened + 8) + error)
  })

  taps.sort()
  taps.dedup()
  checks = List.filled_by(rng.below(3), _ => (rng.below(2000) - 500, error + rng.below(60) - 30))
  clock = checked(checks) else return
  expect judge(open_during(spans), clock, taps) == judge_slowly(spans, checks, taps)
}
