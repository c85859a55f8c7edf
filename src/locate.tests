import ./answer { Match }
import ./buses {
  Dwell, Minutes, Pause, Street, bus_with, log_of, north, south, timeline_of, varied_day,
}
import ./instant { Instant }
import ./town { assigned, at, describe, doors, marked, place_of, tap }

test "an opening with no place is put at the stop that the bus had got to" {
  expect tap(bus_with("A 8:00, ? 8:04, C 8:08"), each("8:03:50", "8:04:10")) == "north B2 inferred"
}

test "a bus that's held with its doors open and no fix stays where it is" {
  expect tap(bus_with("A 8:00, ? 8:04-8:20, D 8:28"), each("8:04", "8:19")) == "north B2 inferred"
}

test "doors that stay open long past a departure with no fix are still at the first stop" {
  expect tap(bus_with("E 8:16, ? 8:25-9:10"), each("8:25", "9:05")) == "south E1 inferred"
}

test "boarding at a terminal with no fix is on the departing trip, though the bus gained time" {
  // The bay may be too far from its stop.
  bus = bus_with("D 8:12, {each("?", "E+90")} 8:14:30-{each("8:14:50", "8:26")}, D 8:30")
  expect tap(bus, "8:14:40") == "south E1 inferred"
}

test "doors that stay open through a layover with no fix are at the terminal, even if it's early" {
  expect tap(bus_with("C 8:08, ? 8:11-8:26, D 8:30"), each("8:11", "8:25")) == "south E1 inferred"
}

test "an opening with no fix makes a bus early by ten minutes at most" {
  assignments = [assigned("n", "A 8:00, B 8:30, C 8:35, D 9:00"), assigned("s", "D 9:10, A 10:00")]
  (opening, time, expected) = each(
    ("8:48-8:49", "8:48:30", "n C3 inferred"),
    ("8:49:59-8:51", "8:50:30", "n C3 inferred"),
    ("8:50:01-8:51", "8:50:30", "s D1 inferred"),
  )
  expect tap(timeline_of(assignments, doors("A 7:59-8:00, ? {opening}")), time) == expected
}

test "an opening with no fix makes a bus early by half its trip at most" {
  assignments = [assigned("n", "A 8:00, D 8:04"), assigned("s", "D 8:30, C 8:35, A 8:45")]
  (opening, time, expected) = each(
    ("7:59-8:06", "8:00", "n A1 inferred"),
    ("8:01:59-8:06", "8:03", "n A1 inferred"),
    ("8:02:01-8:06", "8:03", "s D1 inferred"),
  )
  expect tap(timeline_of(assignments, doors("? {opening}")), time) == expected
}

test "an opening with no fix can be put at a stop where nobody may board" {
  bus = timeline_of([marked(north(), [3])], doors("A 8:00, ? 8:08-8:11"))
  expect tap(bus, "8:12:59") == "north B2 inferred"
  expect tap(bus, "8:13") == "north D4 inferred"
}

test "whatever the log says, a bus doesn't move while its doors are open" (
  entries: [(Street, Pause, Dwell); 16],
  has_fix: [Bool; 16],
) {
  log = log_of(entries, has_fix)
  bus = timeline_of(varied_day(), log)
  for opening in log {
    first = bus.match_at(opening.opened) else continue
    before = (first.trip_id, first.stop_sequence)
    after = bus.match_at(opening.closed).map(last => (last.trip_id, last.stop_sequence))

    // Where no layover follows, a standing bus may leave service or begin boarding its next trip.
    match before {
      ("3", 2) => expect after is none | some(("3", 2) | ("4", 1))
      ("4", 3) => expect after is none | some(("4", 3))
      else => expect after == before
    }
  }
}

type Gain = Int where -600 <= it < 120

test "a layover's first boarding is on the departing trip, with or without a fix" (
  lateness: Minutes,
  gain: Gain,
  dwell: Dwell,
  has_fix: Bool,
) {
  // The bus gains less than half of the four minutes from D to the terminal.
  left = at("8:12") + lateness * minute
  arrives = left + 4 * minute - gain
  leaves = max(at("8:26"), arrives + dwell)
  log = [
    Opening { opened: left - 12 * minute, closed: left - 12 * minute, place: place_of("A") },
    Opening { opened: left, closed: left, place: place_of("D") },
    Opening {
      opened: arrives,
      closed: arrives + dwell,
      place: if has_fix { place_of("E") } else { none },
    },
    Opening { opened: leaves + 4 * minute, closed: leaves + 4 * minute, place: place_of("D") },
  ]

  bus = timeline_of([north(), south()], log)
  for time in [arrives, arrives + dwell] {
    expect describe(bus.match_at(time))
      == "south E1 {if has_fix { "observed" } else { "inferred" }}"
  }
}

// The proofs take the alignment as given, so this checks both against a bus whose day is known.
test "a late bus's riders get their own trip and service day, through a layover near midnight" (
  before_midnight: Minutes,
  lateness: Minutes,
  layover: Minutes,
  opens_at: [[Bool; 3]; 2],
) {
  start = at("24:00") - before_midnight * minute
  out = assigned("out", "A 0:00, B 0:04, C 0:08, D 0:12, E 0:16")
  back = assigned("back", "E 0:16, D 0:20, C 0:24, B 0:28, A 0:32", day: 8)
  assignments = [
    Assignment { ..out, origin: start },
    Assignment { ..back, origin: start + layover * minute },
  ]

  // Each boarding is its time, its trip and its stop. The doors open at both ends of the layover.
  arrives = start + (lateness + 16) * minute
  leaves = [start + lateness * minute, max(assignments[1].departs(), arrives + minute)]
  var boardings: List<(Instant, Int, Int)> = [(arrives, 1, 0)]
  for run in 0..2 {
    for stop in 0..4 {
      if stop == 0 or opens_at[run][stop - 1] {
        boardings.push((leaves[run] + 4 * minute * stop, run, stop))
      }
    }
  }

  boardings.sort()
  log = boardings.map(((time, run, stop)) => Opening {
    opened: time,
    closed: time + 20,
    place: assignments[run].trip.stops[stop].place,
  })

  bus = timeline_of(assignments, log)
  for (time, run, stop) in boardings {
    expect bus.match_at(time) == Match {
      basis: :observed,
      service_day: assignments[run].service_day,
      trip_id: assignments[run].trip.id,
      stop_id: assignments[run].trip.stops[stop].stop_id,
      stop_sequence: stop + 1,
    }
  }

  for time in arrives..=leaves[1] by 30 {
    expect describe(bus.match_at(time)).starts_with("back E1")
  }
}
