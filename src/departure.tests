import ./buses { Minutes, Offset, aligned, circuits, half_hourly, opening_at, timeline_of }
import ./town { assigned, at, describe, doors, tap }

test "a bus leaves on time if its doors close within two minutes, and so next open elsewhere" {
  (start, first) = each(
    ("A 8:10-8:17:59, B 8:25", "x1 x2"),
    ("A 8:10-8:18, B 8:25", "y1 y2"),
    ("A 8:10-8:22, B 8:25", "y1 y2"),
    ("A 8:10-8:22:01, B 8:25", "x1 x2"),
    ("A 8:20, B 8:22:59", "x1 x2"),
    ("A 8:20, B 8:23", "y1 y2"),
    ("A 8:20, B 8:27", "y1 y2"),
    ("A 8:20, B 8:27:01", "x1 x2"),
    ("A 8:20, A 8:23, ? 8:24, B 8:25", "y1 y1 - y2"),
    ("A 8:20, Z 8:24, B 8:25", "x1 - x2"),
  )

  // The bus goes round three times, so it's taken to be late wherever it may be.
  log = doors("{start}, C 8:31, A 8:43, B 8:48, C 8:53, A 9:03, B 9:08, C 9:13")
  expect aligned(circuits(), log).starts_with(first)
}

test "a bus that seems to leave on time can be a trip late if it was within ten minutes of that" {
  rest = "A 8:25, A 8:39-8:40, B 8:45, C 8:50, A 9:00, B 9:05, C 9:10"
  expect aligned(circuits(), doors("A 8:00, C 8:19-8:20, {rest}")) == "x1 x3 y1 y1 y2 y3 z1 z2 z3"
  expect aligned(circuits(), doors("A 8:00, C 8:19-8:19:59, {rest}")) == "x1 x3 y1 z1 z2 z3 z4 - -"
}

test "a bus that's a whole circuit late stays on its own trip, unless it's suddenly that late" {
  rest = "B 8:25, C 8:30, A 8:40, B 8:45, A 9:00, C 9:10"
  expect aligned(circuits(), doors("A 8:17, {rest}")) == "x1 x2 x3 y1 y2 z1 z3"
  expect aligned(circuits(), doors("A 8:20, {rest}")) == "y1 y2 y3 z1 z2 z4 -"
}

test "a bus that missed a circuit, or had no fix on it, isn't a circuit late from then on" {
  log = doors("""
    {each("", "? 7:59-8:00, ? 8:05, ? 8:10,")} A 8:29-8:30, B 8:35, C 8:40,
    A 8:50-9:00, B 9:05, C 9:10, A 9:20-9:30, B 9:35, C 9:40, A 9:50-10:00
    """)
  bus = timeline_of(half_hourly(4, true), log)
  expect tap(bus, "8:35:10") == "t2 B2 observed"
  expect tap(bus, "8:59") == "t3 A1 observed"
  expect tap(bus, "9:35:10") == "t4 B2 observed"
}

test "a bus that sits out a round trip is on the trip that it leaves on time for" {
  assignments = [
    assigned("n", "A 8:00, C 8:10, D 8:12"),
    assigned("m", "D 8:12, C 8:14, A 8:24"),
    assigned("p", "A 8:24, C 8:34, D 8:36"),
    assigned("q", "D 8:36, C 8:38, A 8:48"),
  ]

  bus = timeline_of(
    assignments,
    doors("A 8:05-8:06, C 8:16, D 8:18, D 8:35-8:36, C 8:38, A 8:48-8:49"),
  )
  expect tap(bus, "8:16:10") == "n C2 observed"
  expect tap(bus, "8:35:30") == "q D1 observed"
  expect tap(bus, "8:38:10") == "q C2 observed"
}

test "a bus that leaves between two departures, or was already a trip late, is still late" {
  assignments = half_hourly(4, true)
  expect tap(timeline_of(assignments, doors("A 8:19-8:20, B 8:25, C 8:30")), "8:25:10")
    == "t1 B2 observed"

  log = doors("A 8:14-8:15, B 8:26, C 8:39, A 8:54-9:00, B 9:05, C 9:10")
  expect tap(timeline_of(assignments, log), "9:05:10") == "t2 B2 observed"
}

// Each tap at open doors is observed at the call that the bus was really at.
fn expect_true_calls(assignments: [Assignment], truth: [(Call, Instant, Instant)]) {
  log = truth.map(
    ((call, opened, closed)) => opening_at(assignments[call.run], call.stop, opened, closed)
  )
  bus = timeline_of(assignments, log)
  for (call, opened, closed) in truth {
    trip = assignments[call.run].trip
    for time in [opened, closed] {
      expect describe(bus.match_at(time))
        == "{trip.id} {trip.stops[call.stop].stop_id}{call.stop + 1} observed"
    }
  }
}

type Early = Int where 0 <= it <= 600
type EarlyRun = Int where 0 <= it <= 8

test "a bus that leaves on time keeps its trips, whichever it misses and however early it gets in" (
  is_circuit: Bool,
  misses_round_trip: [Bool; 10],
  early: Early,
  offsets: [(Offset, Offset); 20],
  skips_second_stop: [Bool; 20],
  waits_with_doors_open: Bool,
) {
  assignments = half_hourly(20, is_circuit)
  var truth = List<(Call, Instant, Instant)>()
  for run, given in assignments {
    if misses_round_trip[run / 2] { continue }
    leaves = given.departs() + offsets[run].0
    var boards = leaves - 20
    if run > 0 and not misses_round_trip[(run - 1) / 2] {
      arrives = assignments[run - 1].arrives() - early
      if waits_with_doors_open {
        boards = arrives
      } else {
        truth.push((Call { run, stop: 0 }, arrives, arrives + 20))
      }
    }

    truth.push((Call { run, stop: 0 }, boards, leaves))
    for stop in (if skips_second_stop[run] { 2 } else { 1 })..3 {
      reached = given.departs() + stop * 5 * minute + offsets[run].1
      truth.push((Call { run, stop }, reached, reached + 20))
    }
  }

  expect_true_calls(assignments, truth)
}

// It makes up five minutes in each layover, so it may well leave just when a later trip is due out.
test "a bus that's held up on the way keeps its trips, even if it's more than a trip late" (
  is_circuit: Bool,
  held_on: EarlyRun,
  held_for: Minutes,
) {
  assignments = half_hourly(12, is_circuit)
  var truth = List<(Call, Instant, Instant)>(), now = at("7:59")
  for run, given in assignments {
    leaves = max(given.departs(), now + 20)
    truth.push((Call { run, stop: 0 }, now, leaves))
    now = leaves + if run == held_on { held_for * minute } else { 0 }
    for stop in 1..3 {
      now += 5 * minute
      truth.push((Call { run, stop }, now, now + 20))
    }

    now += 15 * minute
  }

  truth.push((Call { run: 11, stop: 3 }, now, now + 20))
  expect_true_calls(assignments, truth)
}

// The log has a trip too many, so some openings have to be left out. The cheapest are those of a
// trip that skipped a stop, and the next, which leaves a little late, would then seem a trip late.
test "trips that left on time are kept, whatever the bus does after them" (
  skips_on: EarlyRun,
  is_held_up: Bool,
) {
  driven = half_hourly(if is_held_up { 13 } else { 12 }, true)
  var log = List<Opening>()
  for run, given in driven {
    if is_held_up and run == 10 { continue }
    for stop, due in given.trip.stops[..if run == skips_on { 2 } else { 3 }] {
      leaves = given.origin + due.departure + if run == skips_on + 1 { 3 * minute } else { 0 }
      log.push(
        opening_at(given, stop, leaves - if stop == 0 { 5 * minute } else { 0 }, leaves + 20)
      )
    }
  }

  finishes = driven[driven.size - 1].arrives()
  log.push(opening_at(driven[0], 0, finishes, finishes + 20))
  bus = timeline_of(driven[..driven.size - 1], log)
  for run, given in driven[..10] {
    if run == skips_on + 1 { continue }
    expect describe(bus.match_at(given.departs() + 5 * minute)) == "{given.trip.id} B2 observed"
  }
}

test "a bus that keeps getting in early stays on its own trips, even if it missed the first two" {
  (missed, early) = each((0, 6 * minute), (2, 4 * minute))
  assignments = half_hourly(20, false)
  var log = List<Opening>(), ready = assignments[missed].departs() - minute
  for given in assignments[missed..] {
    log.push(opening_at(given, 0, ready, given.departs()))
    for stop in 1..3 {
      due = given.departs() + stop * 5 * minute
      log.push(opening_at(given, stop, due, due + 20))
    }

    ready = given.arrives() - early
  }

  bus = timeline_of(assignments, log)
  for given in assignments[missed..] {
    expect describe(bus.match_at(given.departs() + 5 * minute + 10))
      == "{given.trip.id} {given.trip.stops[1].stop_id}2 observed"
  }
}

test "getting in early doesn't make a bus seem to have been late before its first on-time departure" {
  assignments = half_hourly(20, true)
  var truth = List<(Call, Instant, Instant)>()
  for run in 1..20 {
    leaves = assignments[run].departs() + if run == 1 { 3 * minute } else { 0 }
    truth.push((Call { run, stop: 0 }, leaves - 10 * minute, leaves))
    truth.push((Call { run, stop: 1 }, leaves + 5 * minute, leaves + 5 * minute + 20))
  }

  expect_true_calls(assignments, truth)
}
