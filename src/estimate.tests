import ./align
import ./answer { Match }
import ./buses {
  Dwell, Minutes, Offset, Pause, Route, Street, bus_to_terminal, bus_with, four_stops, half_hourly,
  log_of, north, opening_at, south, timeline_of, varied_day,
}
import ./place { Place }
import ./town { assigned, at, describe, doors, marked, place_along, place_of, tap }

test "by the timetable alone, a tap goes to the nearest stop" {
  bus = timeline_of([north(), south()], [])
  expect tap(bus, "7:29:59") == "out of service"
  expect tap(bus, each("7:30", "8:01:59")) == "north A1 inferred"
  expect tap(bus, each("8:02", "8:05:59")) == "north B2 inferred"
  expect tap(bus, each("8:10", "8:15:59")) == "north D4 inferred"
  expect tap(bus, each("8:16", "8:27:59")) == "south E1 inferred"
  expect tap(bus, each("8:42", "9:11:59")) == "south A5 inferred"
  expect tap(bus, "9:12") == "out of service"
}

test "a trip that's due out before the bus is back runs late" {
  bus = timeline_of([north(), assigned("extra", "E 8:06, D 8:10, C 8:14")], [])
  expect tap(bus, "8:15") == "north D4 inferred"
  expect tap(bus, "8:17") == "extra E1 inferred"
  expect tap(bus, "8:20") == "extra D2 inferred"
}

test "a tap is observed within 15 seconds of open doors, and otherwise inferred" {
  bus = bus_with("A 8:10, B 8:14, C 8:18")
  expect tap(bus, "8:13:44") == "north A1 inferred"
  expect tap(bus, each("8:13:45", "8:14:10", "8:14:35")) == "north B2 observed"
  expect tap(bus, "8:14:36") == "north B2 inferred"
}

test "the margin doesn't take a tap from doors that are still open" {
  bus = bus_with("A 8:03, B 8:03:25")
  expect tap(bus, "8:03:20") == "north A1 observed"
  expect tap(bus, "8:03:21") == "north B2 observed"
}

test "a skipped stop gets no taps" {
  bus = bus_with("A 8:00, C 8:08")
  expect tap(bus, each("8:04", "8:07:44")) == "north A1 inferred"
}

test "the doors are believed to have stayed shut for ten minutes, and no longer" {
  expect tap(bus_with("A 8:00, C 8:10:20"), "8:05") == "north A1 inferred"
  expect tap(bus_with("A 8:00, C 8:10:21"), "8:05") == "north B2 inferred"
}

test "a short layover keeps its taps, though the log has no opening in it" {
  assignments = [north(), assigned("back", "E 8:18, D 8:21, A 8:30")]
  bus = timeline_of(assignments, doors("D 8:11:40, D 8:21"))
  expect tap(bus, "8:15:59") == "north D4 inferred"
  expect tap(bus, each("8:16", "8:18")) == "back E1 inferred"
  expect tap(bus, "8:21") == "back D2 observed"
}

test "a gap in the log is filled in between the openings on each side" {
  bus = bus_with("A 8:00, D 8:24:20")  // It takes twice as long as it should.
  expect tap(bus, "8:04:19") == "north A1 inferred"
  expect tap(bus, each("8:04:20", "8:12:19")) == "north B2 inferred"
  expect tap(bus, each("8:12:20", "8:24:04")) == "north C3 inferred"
}

test "a slow tapper has two minutes, even if the log goes silent" {
  bus = timeline_of([assigned("t", "A 8:00, B 8:01, C 8:02, D 8:09")], doors("A 8:00"))
  expect tap(bus, "8:02:19") == "t A1 inferred"
  expect tap(bus, "8:02:20") == "t C3 inferred"
}

test "if a layover's opening is lost, slow taps get the time to the last stop, from 30 s to 2 min" {
  (stops, log, ends, next) = each(
    ("C 8:14, D 8:15", "C 8:13:45-8:14", "8:15", "s D1"),
    ("C 8:15, D 8:15", "C 8:14:45-8:15", "8:15:30", "s D1"),
    ("C 8:12-8:14, D 8:15", "C 8:12, C 8:13:45-8:14, C 8:35", "8:15", "s D1"),
    ("C 8:10, E 8:11, D 8:15", "C 8:09:45-8:10", "8:12", "n E4"),
  )
  bus = bus_to_terminal("A 8:00, B 8:05, {stops}", "A 7:59-8:00, {log}")
  expect describe(bus.match_at(at(ends) - 1)) == "n C3 inferred"
  expect tap(bus, ends) == "{next} inferred"
}

test "if a layover's opening is lost, a later opening still cuts the slow taps short" {
  bus = bus_to_terminal("A 8:00, B 8:14, D 8:15", "B 8:33-8:34, C 8:34:40")
  expect tap(bus, "8:34:24") == "n B2 inferred"
  expect tap(bus, "8:34:25") == "s C2 observed"
}

test "if a layover's opening is lost, the trip's earlier openings keep their two minutes" {
  bus = bus_to_terminal("A 8:00, B 8:14, E 8:14, F 8:15, D 8:15", "B 8:13-8:14, F 8:25")
  expect tap(bus, "8:15:59") == "n B2 inferred"
  expect tap(bus, "8:16") == "n E3 inferred"
}

test "slow tappers keep their two minutes where no layover follows" {
  assignments = [assigned("n", "A 8:00, C 8:14, D 8:15"), assigned("s", "D 10:15:01, A 10:30")]
  bus = timeline_of(assignments[..each(1, 2)], doors("C 8:13:45-8:14"))
  expect tap(bus, "8:15:59") == "n C2 inferred"
  expect tap(bus, "8:16") == "n D3 inferred"
}

test "slow tappers keep their two minutes after a layover's opening at the last stop" {
  assignments = [assigned("n", "A 8:00, D 8:15"), assigned("s", "E 8:15, F 8:16, G 8:30")]
  bus = timeline_of(assignments, doors("D 8:14:45-8:15"))
  expect tap(bus, "8:16:59") == "s E1 inferred"
  expect tap(bus, "8:17") == "s F2 inferred"
}

test "an opening with no place is put at the stop that the bus had got to" {
  expect tap(bus_with("A 8:00, ? 8:04, C 8:08"), each("8:03:50", "8:04:10")) == "north B2 inferred"
}

test "an opening with no place ends the slow tappers' time, 15 seconds ahead" {
  bus = timeline_of([assigned("t", "A 8:00, B 8:01, C 8:09")], doors("A 8:00, ? 8:01:30"))
  expect tap(bus, "8:01:14") == "t A1 inferred"
  expect tap(bus, "8:01:15") == "t B2 inferred"
}

test "boarding at a terminal with no fix is on the departing trip, though the bus gained time" {
  // The bay may be too far from its stop.
  bus = bus_with("D 8:12, {each("?", "E+90")} 8:14:30-{each("8:14:50", "8:26")}, D 8:30")
  expect tap(bus, "8:14:40") == "south E1 inferred"
}

test "doors that stay open through a layover with no fix are at the terminal, even if it's early" {
  expect tap(bus_with("C 8:08, ? 8:11-8:26, D 8:30"), each("8:11", "8:25")) == "south E1 inferred"
}

test "an opening with no fix makes a bus early by ten minutes at most" {
  assignments = [assigned("n", "A 8:00, B 8:30, C 8:35, D 9:00"), assigned("s", "D 9:10, A 10:00")]
  (opening, time, expected) = each(
    ("8:48-8:49", "8:48:30", "n C3 inferred"),
    ("8:49:59-8:51", "8:50:30", "n C3 inferred"),
    ("8:50:01-8:51", "8:50:30", "s D1 inferred"),
  )
  expect tap(timeline_of(assignments, doors("A 7:59-8:00, ? {opening}")), time) == expected
}

test "an opening with no fix makes a bus early by half its trip at most" {
  assignments = [assigned("n", "A 8:00, D 8:04"), assigned("s", "D 8:30, C 8:35, A 8:45")]
  (opening, time, expected) = each(
    ("7:59-8:06", "8:00", "n A1 inferred"),
    ("8:01:59-8:06", "8:03", "n A1 inferred"),
    ("8:02:01-8:06", "8:03", "s D1 inferred"),
  )
  expect tap(timeline_of(assignments, doors("? {opening}")), time) == expected
}

test "doors that stay open long past a departure with no fix are still at the first stop" {
  expect tap(bus_with("E 8:16, ? 8:25-9:10"), each("8:25", "9:05")) == "south E1 inferred"
}

test "a bus that's held with its doors open and no fix stays where it is" {
  expect tap(bus_with("A 8:00, ? 8:04-8:20, D 8:28"), each("8:04", "8:19")) == "north B2 inferred"
}

test "doors that open again in a garage count once, even with no fix in between" {
  log = doors("""
    A 7:59-8:00, B 8:05-8:06, C 8:14-8:14:10,
    A 8:30-8:30:10, ? 8:31-8:31:10, A 8:32-8:32:10, ? 8:33-8:33:10, A 8:34-8:34:10
    """)
  bus = timeline_of([assigned("n", "A 8:00, B 8:05, C 8:14, D 8:15")], log)
  expect tap(bus, "8:05:30") == "n B2 observed"
}

test "a delay is carried back to the start of its trip" {
  bus = bus_with("D 8:22")
  expect tap(bus, "8:10") == "north A1 inferred"
  expect tap(bus, "8:14") == "north B2 inferred"
}

test "a delay is carried forward, less what the layover takes up" {
  bus = bus_with("A 8:15, B 8:18:40")
  expect tap(bus, "8:30:59") == "north D4 inferred"
  expect tap(bus, "8:31") == "south E1 inferred"
  expect tap(bus, "8:35") == "south D2 inferred"
}

test "a wait in the middle of a trip is cut short by a late bus, but not drawn out by an early one" {
  assignments = [assigned("t", "A 8:00, B 8:04, C 8:08-8:18, D 8:22")]
  (log, arrives) = each(("B 8:01:40", "8:20"), ("B 8:09:40", "8:22"), ("B 8:18:40", "8:27"))
  bus = timeline_of(assignments, doors(log))
  expect describe(bus.match_at(at(arrives) - 1)) == "t C3 inferred"
  expect tap(bus, arrives) == "t D4 inferred"
}

test "a bus enters service 30 minutes before it's due out, or when its doors open if that's sooner" {
  expect tap(bus_with("A 7:58"), "7:30") == "north A1 inferred"
  expect tap(bus_with("A 7:10"), "7:09:44") == "out of service"
  expect tap(bus_with("A 7:10"), "7:20") == "north A1 inferred"
}

test "boarding in a layover is on the departing trip, however early the bus came in" {
  bus = bus_with("D 8:09, E 8:12, A 8:42")
  expect tap(bus, "8:11:44") == "north D4 inferred"
  expect tap(bus, "8:12:10") == "south E1 observed"
  expect tap(bus, each("8:13", "8:26")) == "south E1 inferred"
}

test "a layover may begin at another bay than the next trip leaves from" {
  bus = timeline_of([north(), assigned("back", "F 8:26, A 8:40")], doors("E 8:17, F 8:25"))
  expect tap(bus, "8:17:10") == "back F1 inferred"
  expect tap(bus, "8:25:10") == "back F1 observed"
}

test "the next trip waits while the doors are still opening at the last stop" {
  assignments = [north(), assigned("back", "F 8:16, D 8:18, A 8:30")]
  expect tap(timeline_of(assignments, doors("E 8:16, E 8:25")), "8:25:20") == "back F1 inferred"
}

test "service ends two minutes after the doors close at the last stop" {
  bus = bus_with("A 8:45")
  expect tap(bus, "8:45:10") == "south A5 observed"
  expect tap(bus, "8:47:19") == "south A5 inferred"
  expect tap(bus, "8:47:20") == "out of service"
}

test "a bus that comes in very late is on its next trip once it's time to board" {
  // The gap is too long for a layover, but the bus is only in by 10:06.
  later = assigned("later", "E 10:20, D 10:24, C 10:28, A 10:36")
  bus = timeline_of([north(), later], doors("A 9:50, D 10:01:40, C 10:28"))
  expect tap(bus, "10:05:59") == "north D4 inferred"
  expect tap(bus, each("10:06", "10:20")) == "later E1 inferred"
  expect tap(bus, "10:24") == "later D2 inferred"
}

test "doors that are left open between the peaks don't keep the next trip's riders" {
  log = doors("A 8:00, E 8:16-10:30, D 10:34")
  bus = timeline_of([north(), assigned("later", "E 10:30, D 10:34, A 10:46")], log)
  expect tap(bus, each("8:16", "9:59:59")) == "north E5 observed"
  expect tap(bus, each("10:00", "10:30")) == "later E1 inferred"
}

test "doors that are left open overnight don't keep the morning's riders on yesterday" {
  log = doors("E 25:16-29:00")
  assignments = [assigned("last", "A 25:00, E 25:16"), assigned("first", "E 5:00, A 5:16", day: 8)]
  bus = timeline_of(assignments, log)
  expect bus.match_at(at("25:17"))?.service_day.day == 7
  expect bus.match_at(at("28:59"))?.service_day.day == 8
}

test "a long wait that the timetable puts at the last stop takes no taps from the next trip" {
  assignments = [
    assigned("in", "A 8:00, E 8:16-11:00"),
    assigned("out", "E 11:00, D 11:04, A 11:16"),
  ]
  bus = timeline_of(assignments, [])
  expect tap(bus, "10:29:59") == "in E2 inferred"
  expect tap(bus, each("10:30", "11:00")) == "out E1 inferred"
  expect tap(bus, "11:04") == "out D2 inferred"
}

test "a door that's stuck open doesn't hold the bus back" {
  bus = timeline_of([north()], doors("B 8:04-12:00, B 8:04:05, C 8:08"))
  expect tap(bus, "8:06") == "north B2 observed"
  expect tap(bus, "8:08") == "north C3 observed"
}

test "whatever the log says, a tap at open doors goes to the stop that they're aligned with" (
  entries: [(Street, Pause, Dwell); 16],
) {
  assignments = varied_day()
  log = log_of(entries)
  bus = timeline_of(assignments, log)
  for index, found in align.align(assignments, log) {
    call = found else continue
    trip = assignments[call.run].trip
    for time in [log[index].opened, log[index].closed] {
      matched = bus.match_at(time) else panic("the bus is in service")
      if call.stop == trip.stops.size - 1 and trip.id is "1" | "2" {
        expect (matched.trip_id, matched.stop_sequence) == (assignments[call.run + 1].trip.id, 1)
      } else {
        expect describe(matched)
          == "{trip.id} {trip.stops[call.stop].stop_id}{call.stop + 1} observed"
      }
    }
  }
}

test "whatever the log says, an observed tap had open doors at its stop" (
  entries: [(Street, Pause, Dwell); 16],
) {
  log = log_of(entries)
  bus = timeline_of(varied_day(), log)
  for time in at("7:00")..at("13:00") by 11 {
    found = bus.match_at(time) else continue
    if found.basis is :inferred { continue }
    expect log.any(
      opening => opening.place == place_of(found.stop_id)
        and opening.opened - 15 <= time <= opening.closed + 15
    )
  }
}

test "whatever the log says, a bus doesn't move while its doors are open" (
  entries: [(Street, Pause, Dwell); 16],
  has_fix: [Bool; 16],
) {
  log = log_of(entries, has_fix)
  bus = timeline_of(varied_day(), log)
  for opening in log {
    first = bus.match_at(opening.opened) else continue
    before = (first.trip_id, first.stop_sequence)
    after = bus.match_at(opening.closed).map(last => (last.trip_id, last.stop_sequence))

    // Where no layover follows, a standing bus may leave service or begin boarding its next trip.
    match before {
      ("3", 2) => expect after is none | some(("3", 2) | ("4", 1))
      ("4", 3) => expect after is none | some(("4", 3))
      else => expect after == before
    }
  }
}

type Gain = Int where -600 <= it < 120

test "a layover's first boarding is on the departing trip, with or without a fix" (
  lateness: Minutes,
  gain: Gain,
  dwell: Dwell,
  has_fix: Bool,
) {
  // The bus gains less than half of the four minutes from D to the terminal.
  left = at("8:12") + lateness * minute
  arrives = left + 4 * minute - gain
  leaves = max(at("8:26"), arrives + dwell)
  log = [
    Opening { opened: left - 12 * minute, closed: left - 12 * minute, place: place_of("A") },
    Opening { opened: left, closed: left, place: place_of("D") },
    Opening {
      opened: arrives,
      closed: arrives + dwell,
      place: if has_fix { place_of("E") } else { none },
    },
    Opening { opened: leaves + 4 * minute, closed: leaves + 4 * minute, place: place_of("D") },
  ]

  bus = timeline_of([north(), south()], log)
  for time in [arrives, arrives + dwell] {
    expect describe(bus.match_at(time))
      == "south E1 {if has_fix { "observed" } else { "inferred" }}"
  }
}

type Drive = Int where 0 <= it <= 180
type LayoverLog = lost | at_last_stop | at_first_stop | without_fix

test "a layover's riders give way to slow tappers for 30 seconds, or two minutes if it's logged" (
  drive: Drive,
  lateness: Minutes,
  layover: LayoverLog,
  is_seen_again: Bool,
) {
  // The bus ends at D and leaves from E. Its doors open late in the layover, if at all.
  due = at("8:14") + drive
  assignments = [
    assigned("n", "A 8:00, C 8:14, D 8:14:{drive}"),
    Assignment { ..assigned("s", "E 0:00, F 0:10, G 0:15"), origin: due + 10 * minute },
  ]

  left = at("8:14") + lateness * minute
  leaves = max(assignments[1].departs(), left + 5 * minute)
  var log: List<Opening> = [Opening { opened: left - 15, closed: left, place: place_of("C") }]
  boarding = Opening { opened: leaves - 15, closed: leaves, place: none }
  match layover {
    :lost => {}
    :at_last_stop => log.push(Opening { ..boarding, place: place_of("D") })
    :at_first_stop => log.push(Opening { ..boarding, place: place_of("E") })
    :without_fix => log.push(boarding)
  }

  if is_seen_again {
    log.push(Opening { opened: leaves + 600, closed: leaves + 615, place: place_of("F") })
  }

  bus = timeline_of(assignments, log)
  begins = match layover {
    :lost => left + max(drive, 30)
    :at_first_stop | :without_fix => left + max(drive, 120)
    :at_last_stop => boarding.opened - 15  // That opening is taken as the bus's arrival.
  }

  expect describe(bus.match_at(begins - 1)) == "n C2 inferred"
  expect describe(bus.match_at(begins)) == "s E1 inferred"
}

// The proofs take the alignment as given, so this checks both against a bus whose day is known.
test "a late bus's riders get their own trip and service day, through a layover near midnight" (
  before_midnight: Minutes,
  lateness: Minutes,
  layover: Minutes,
  opens_at: [[Bool; 3]; 2],
) {
  start = at("24:00") - before_midnight * minute
  out = assigned("out", "A 0:00, B 0:04, C 0:08, D 0:12, E 0:16")
  back = assigned("back", "E 0:16, D 0:20, C 0:24, B 0:28, A 0:32", day: 8)
  assignments = [
    Assignment { ..out, origin: start },
    Assignment { ..back, origin: start + layover * minute },
  ]

  // Each boarding is its time, its trip and its stop. The doors open at both ends of the layover.
  arrives = start + (lateness + 16) * minute
  leaves = [start + lateness * minute, max(assignments[1].departs(), arrives + minute)]
  var boardings: List<(Instant, Int, Int)> = [(arrives, 1, 0)]
  for run in 0..2 {
    for stop in 0..4 {
      if stop == 0 or opens_at[run][stop - 1] {
        boardings.push((leaves[run] + 4 * minute * stop, run, stop))
      }
    }
  }

  boardings.sort()
  log = boardings.map(((time, run, stop)) => Opening {
    opened: time,
    closed: time + 20,
    place: assignments[run].trip.stops[stop].place,
  })

  bus = timeline_of(assignments, log)
  for (time, run, stop) in boardings {
    expect bus.match_at(time) == Match {
      basis: :observed,
      service_day: assignments[run].service_day,
      trip_id: assignments[run].trip.id,
      stop_id: assignments[run].trip.stops[stop].stop_id,
      stop_sequence: stop + 1,
    }
  }

  for time in arrives..=leaves[1] by 30 {
    expect describe(bus.match_at(time)).starts_with("back E1")
  }
}

test "a tap that's moved is observed only within 15 seconds of its new stop's open doors" {
  log = doors("A 8:00, B 8:04, C 8:04:25")
  back = timeline_of([marked(north(), [3])], log)
  expect tap(back, "8:04:35") == "north B2 observed"
  expect tap(back, "8:04:36") == "north B2 inferred"

  onward = timeline_of([marked(north(), [1, 2])], log)
  expect tap(onward, "8:04:09") == "north C3 inferred"
  expect tap(onward, "8:04:10") == "north C3 observed"
}

test "a tap that's moved to another pass of the same stop is inferred" {
  circuit = marked(assigned("c", "A 8:00, B 8:05, A 8:10"), [2, 3])
  expect tap(timeline_of([circuit], doors("A 8:00, B 8:05, A 8:10")), "8:10:10") == "c A1 inferred"
}

test "a layover's taps stay with the departing trip, even if nobody may board at the terminal" {
  bus = timeline_of([marked(north(), [4, 5]), marked(south(), [1])], doors("E 8:16-8:26"))
  expect tap(bus, "8:15") == "north C3 inferred"
  expect tap(bus, each("8:16", "8:26")) == "south D2 inferred"
}

test "an opening with no fix can be put at a stop where nobody may board" {
  bus = timeline_of([marked(north(), [3])], doors("A 8:00, ? 8:08-8:11"))
  expect tap(bus, "8:12:59") == "north B2 inferred"
  expect tap(bus, "8:13") == "north D4 inferred"
}

test "whatever the log says, marking stops moves just their taps, and only along their trips" (
  entries: [(Street, Pause, Dwell); 16],
  has_fix: [Bool; 16],
  is_marked: [[Bool; 5]; 4],
) {
  log = log_of(entries, has_fix)
  assignments = varied_day()
  marks = List.filled_by(4, run => {
    assignments[run].trip.stops
      .map(stop => stop.sequence)
      .filter(number => is_marked[run][number - 1])
  })

  plain = timeline_of(assignments, log)
  bus = timeline_of(List.filled_by(4, run => marked(assignments[run], marks[run])), log)
  for time in log.map(opening => opening.closed)
      + List.filled_by(360, i => at("7:00") + i * minute) {
    was = plain.match_at(time) else {
      expect bus.match_at(time) is none
      continue
    }

    run = assignments.find_where(given => given.trip.id == was.trip_id)
      else panic("it's the bus's trip")
    open = assignments[run].trip.stops.filter(stop => not marks[run].has(stop.sequence))
    if open.is_empty() or not marks[run].has(was.stop_sequence) {
      expect bus.match_at(time) == was
      continue
    }

    due = open.last_where(stop => stop.sequence < was.stop_sequence) else open[0]
    is_seen = plain.runs[run].sightings.any(seen => {
      seen.stop + 1 == due.sequence and seen.opened - 15 <= time <= seen.closed + 15
    })

    expect bus.match_at(time) == Match {
      ..was,
      basis: if is_seen { :observed } else { :inferred },
      stop_id: due.stop_id,
      stop_sequence: due.sequence,
    }
  }
}

test "a bus that keeps getting in early stays on its own trips, even if it missed the first two" {
  (missed, early) = each((0, 6 * minute), (2, 4 * minute))
  assignments = half_hourly(20, false)
  var log = List<Opening>(), ready = assignments[missed].departs() - minute
  for given in assignments[missed..] {
    log.push(opening_at(given, 0, ready, given.departs()))
    for stop in 1..3 {
      due = given.departs() + stop * 5 * minute
      log.push(opening_at(given, stop, due, due + 20))
    }

    ready = given.arrives() - early
  }

  bus = timeline_of(assignments, log)
  for given in assignments[missed..] {
    expect describe(bus.match_at(given.departs() + 5 * minute + 10))
      == "{given.trip.id} {given.trip.stops[1].stop_id}2 observed"
  }
}

test "a bus that missed a circuit, or had no fix on it, isn't a circuit late from then on" {
  log = doors("""
    {each("", "? 7:59-8:00, ? 8:05, ? 8:10,")} A 8:29-8:30, B 8:35, C 8:40,
    A 8:50-9:00, B 9:05, C 9:10, A 9:20-9:30, B 9:35, C 9:40, A 9:50-10:00
    """)
  bus = timeline_of(half_hourly(4, true), log)
  expect tap(bus, "8:35:10") == "t2 B2 observed"
  expect tap(bus, "8:59") == "t3 A1 observed"
  expect tap(bus, "9:35:10") == "t4 B2 observed"
}

test "a bus that leaves between two departures, or was already a trip late, is still late" {
  assignments = half_hourly(4, true)
  expect tap(timeline_of(assignments, doors("A 8:19-8:20, B 8:25, C 8:30")), "8:25:10")
    == "t1 B2 observed"

  log = doors("A 8:14-8:15, B 8:26, C 8:39, A 8:54-9:00, B 9:05, C 9:10")
  expect tap(timeline_of(assignments, log), "9:05:10") == "t2 B2 observed"
}

test "a bus that sits out a round trip is on the trip that it leaves on time for" {
  assignments = [
    assigned("n", "A 8:00, C 8:10, D 8:12"),
    assigned("m", "D 8:12, C 8:14, A 8:24"),
    assigned("p", "A 8:24, C 8:34, D 8:36"),
    assigned("q", "D 8:36, C 8:38, A 8:48"),
  ]

  bus = timeline_of(
    assignments,
    doors("A 8:05-8:06, C 8:16, D 8:18, D 8:35-8:36, C 8:38, A 8:48-8:49"),
  )
  expect tap(bus, "8:16:10") == "n C2 observed"
  expect tap(bus, "8:35:30") == "q D1 observed"
  expect tap(bus, "8:38:10") == "q C2 observed"
}

type Early = Int where 0 <= it <= 600

// Each tap at open doors is observed at the call that the bus was really at.
fn expect_true_calls(assignments: [Assignment], truth: [(Call, Instant, Instant)]) {
  log = truth.map(
    ((call, opened, closed)) => opening_at(assignments[call.run], call.stop, opened, closed)
  )
  bus = timeline_of(assignments, log)
  for (call, opened, closed) in truth {
    trip = assignments[call.run].trip
    for time in [opened, closed] {
      expect describe(bus.match_at(time))
        == "{trip.id} {trip.stops[call.stop].stop_id}{call.stop + 1} observed"
    }
  }
}

test "a bus that leaves on time keeps its trips, whichever it misses and however early it gets in" (
  is_circuit: Bool,
  misses_round_trip: [Bool; 10],
  early: Early,
  offsets: [(Offset, Offset); 20],
  skips_second_stop: [Bool; 20],
  waits_with_doors_open: Bool,
) {
  assignments = half_hourly(20, is_circuit)
  var truth = List<(Call, Instant, Instant)>()
  for run, given in assignments {
    if misses_round_trip[run / 2] { continue }
    leaves = given.departs() + offsets[run].0
    var boards = leaves - 20
    if run > 0 and not misses_round_trip[(run - 1) / 2] {
      arrives = assignments[run - 1].arrives() - early
      if waits_with_doors_open {
        boards = arrives
      } else {
        truth.push((Call { run, stop: 0 }, arrives, arrives + 20))
      }
    }

    truth.push((Call { run, stop: 0 }, boards, leaves))
    for stop in (if skips_second_stop[run] { 2 } else { 1 })..3 {
      reached = given.departs() + stop * 5 * minute + offsets[run].1
      truth.push((Call { run, stop }, reached, reached + 20))
    }
  }

  expect_true_calls(assignments, truth)
}

test "getting in early doesn't make a bus seem to have been late before its first on-time departure" {
  assignments = half_hourly(20, true)
  var truth = List<(Call, Instant, Instant)>()
  for run in 1..20 {
    leaves = assignments[run].departs() + if run == 1 { 3 * minute } else { 0 }
    truth.push((Call { run, stop: 0 }, leaves - 10 * minute, leaves))
    truth.push((Call { run, stop: 1 }, leaves + 5 * minute, leaves + 5 * minute + 20))
  }

  expect_true_calls(assignments, truth)
}

type EarlyRun = Int where 0 <= it <= 8

// It makes up five minutes in each layover, so it may well leave just when a later trip is due out.
test "a bus that's held up on the way keeps its trips, even if it's more than a trip late" (
  is_circuit: Bool,
  held_on: EarlyRun,
  held_for: Minutes,
) {
  assignments = half_hourly(12, is_circuit)
  var truth = List<(Call, Instant, Instant)>(), now = at("7:59")
  for run, given in assignments {
    leaves = max(given.departs(), now + 20)
    truth.push((Call { run, stop: 0 }, now, leaves))
    now = leaves + if run == held_on { held_for * minute } else { 0 }
    for stop in 1..3 {
      now += 5 * minute
      truth.push((Call { run, stop }, now, now + 20))
    }

    now += 15 * minute
  }

  truth.push((Call { run: 11, stop: 3 }, now, now + 20))
  expect_true_calls(assignments, truth)
}

// From 8:30, the doors open for a minute in every two, at each of these places by turns.
fn garage_moves(count: Size, places: [Place]) -> List<Opening> {
  List.filled_by(count, i => {
    opened = at("8:30") + 2 * minute * i
    Opening { opened, closed: opened + minute, place: places[i % places.size] }
  })
}

test "a bus that's moved around a garage beside a stop keeps the trips that it drove on time" {
  assignments = [assigned("n", four_stops), assigned("m", "D 8:16, E 8:20")]
  log = doors("A 7:59-8:00, B 8:05, C 8:10, D 8:15")
  one = timeline_of(assignments[..1], log + garage_moves(3, [place_of("B+40"), place_of("B-40")]))
  expect tap(one, "8:10:10") == "n C3 observed"
  expect tap(one, "8:30:30") == "out of service"

  moves = garage_moves(9, [place_of("B+40"), place_of("B+120")])
  expect tap(timeline_of(assignments, log + doors("E 8:20") + moves), "8:15:10") == "m D1 observed"
}

type Moves = Int where 0 <= it <= 60
type Spot = Int where -130 <= it <= 130

test "trips that ran on time keep every answer, however the bus is moved around a garage later" (
  route: Route,
  returns: Bool,
  offsets: [Offset; 8],
  garage: Street,
  spots: [Spot; 3],
  count: Moves,
) {
  assignments = [assigned("n", route.stops), assigned("s", "D 7:45, C 7:50, B+100 7:55, A 8:00")]
  driven = assignments[..if returns { 2 } else { 1 }]
  var log = List<Opening>()
  for given in driven {
    for stop, due in given.trip.stops {
      opened = due.arrival + offsets[log.size % 8] / 2
      log.push(opening_at(given, stop, opened, opened + 20))
    }
  }

  moves = garage_moves(count, spots[..].map(spot => place_along(500 * garage + spot)))
  (alone, bus) = (timeline_of(driven, log), timeline_of(driven, log + moves))
  for time in at("6:25")..=log[log.size - 1].closed by 10 {
    expect bus.match_at(time) == alone.match_at(time)
  }
}

test "a bus that's held at its last stop but one is as late as the last opening there shows" {
  held = each("C 8:10-8:39", "C 8:10, C 8:39", "C 8:10, ? 8:20, C 8:39")
  log = doors("A 7:59-8:00, B 8:05, {held}, A 8:54-9:00, B 9:05, C 9:10, A 9:25, B 9:30")
  expect tap(timeline_of(half_hourly(3, true), log), "9:05:10") == "t2 B2 observed"
}

test "a late bus that's moved at a stop isn't taken to have passed it again on the next trip" {
  moved = each("C-40 8:10, C+40 8:39, A 8:54-9:00", "C 8:39, A-40 8:54, A+40 8:59-9:00")
  log = doors("A 7:59-8:00, B 8:05, {moved}, B 9:05, C 9:10, A 9:25, B 9:30")
  expect tap(timeline_of(half_hourly(3, true), log), "9:05:10") == "t2 B2 observed"
}

test "a garage doesn't take the last stop's opening because the doors opened just short of it" {
  log = doors("A 8:00, B 8:05, C 8:10, D-80 8:14, D-20 8:15")
  moves = garage_moves(9, [place_of("C+40"), place_of("C-40")])
  expect tap(timeline_of([assigned("n", four_stops)], log + moves), "8:15:10") == "n D4 observed"
}

// The log has a trip too many, so some openings have to be left out. The cheapest are those of a
// trip that skipped a stop, and the next, which leaves a little late, would then seem a trip late.
test "trips that left on time are kept, whatever the bus does after them" (
  skips_on: EarlyRun,
  is_held_up: Bool,
) {
  driven = half_hourly(if is_held_up { 13 } else { 12 }, true)
  var log = List<Opening>()
  for run, given in driven {
    if is_held_up and run == 10 { continue }
    for stop, due in given.trip.stops[..if run == skips_on { 2 } else { 3 }] {
      leaves = given.origin + due.departure + if run == skips_on + 1 { 3 * minute } else { 0 }
      log.push(
        opening_at(given, stop, leaves - if stop == 0 { 5 * minute } else { 0 }, leaves + 20)
      )
    }
  }

  finishes = driven[driven.size - 1].arrives()
  log.push(opening_at(driven[0], 0, finishes, finishes + 20))
  bus = timeline_of(driven[..driven.size - 1], log)
  for run, given in driven[..10] {
    if run == skips_on + 1 { continue }
    expect describe(bus.match_at(given.departs() + 5 * minute)) == "{given.trip.id} B2 observed"
  }
}
