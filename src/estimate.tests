import ./align
import ./buses {
  Dwell, Minutes, Pause, Street, bus_to_terminal, bus_with, log_of, north, south, timeline_of,
  varied_day,
}
import ./town { assigned, at, describe, doors, place_of, tap }

// Taps at open doors.

test "a tap is observed within 15 seconds of open doors, and otherwise inferred" {
  bus = bus_with("A 8:10, B 8:14, C 8:18")
  expect tap(bus, "8:13:44") == "north A1 inferred"
  expect tap(bus, each("8:13:45", "8:14:10", "8:14:35")) == "north B2 observed"
  expect tap(bus, "8:14:36") == "north B2 inferred"
}

test "the margin doesn't take a tap from doors that are still open" {
  bus = bus_with("A 8:03, B 8:03:25")
  expect tap(bus, "8:03:20") == "north A1 observed"
  expect tap(bus, "8:03:21") == "north B2 observed"
}

test "a door that's stuck open doesn't hold the bus back" {
  bus = timeline_of([north()], doors("B 8:04-12:00, B 8:04:05, C 8:08"))
  expect tap(bus, "8:06") == "north B2 observed"
  expect tap(bus, "8:08") == "north C3 observed"
}

test "whatever the log says, a tap at open doors goes to the stop that they're aligned with" (
  entries: [(Street, Pause, Dwell); 16],
) {
  assignments = varied_day()
  log = log_of(entries)
  bus = timeline_of(assignments, log)
  for index, found in align.align(assignments, log) {
    call = found else continue
    trip = assignments[call.run].trip
    for time in [log[index].opened, log[index].closed] {
      matched = bus.match_at(time) else panic("the bus is in service")
      if call.stop == trip.stops.size - 1 and trip.id is "1" | "2" {
        expect (matched.trip_id, matched.stop_sequence) == (assignments[call.run + 1].trip.id, 1)
      } else {
        expect describe(matched)
          == "{trip.id} {trip.stops[call.stop].stop_id}{call.stop + 1} observed"
      }
    }
  }
}

test "whatever the log says, an observed tap had open doors at its stop" (
  entries: [(Street, Pause, Dwell); 16],
) {
  log = log_of(entries)
  bus = timeline_of(varied_day(), log)
  for time in at("7:00")..at("13:00") by 11 {
    found = bus.match_at(time) else continue
    if found.basis is :inferred { continue }
    expect log.any(
      opening => opening.place == place_of(found.stop_id)
        and opening.opened - 15 <= time <= opening.closed + 15
    )
  }
}

// Taps between openings, or where there are none.

test "by the timetable alone, a tap goes to the nearest stop" {
  bus = timeline_of([north(), south()], [])
  expect tap(bus, "7:29:59") == "out of service"
  expect tap(bus, each("7:30", "8:01:59")) == "north A1 inferred"
  expect tap(bus, each("8:02", "8:05:59")) == "north B2 inferred"
  expect tap(bus, each("8:10", "8:15:59")) == "north D4 inferred"
  expect tap(bus, each("8:16", "8:27:59")) == "south E1 inferred"
  expect tap(bus, each("8:42", "9:11:59")) == "south A5 inferred"
  expect tap(bus, "9:12") == "out of service"
}

test "a trip that's due out before the bus is back runs late" {
  bus = timeline_of([north(), assigned("extra", "E 8:06, D 8:10, C 8:14")], [])
  expect tap(bus, "8:15") == "north D4 inferred"
  expect tap(bus, "8:17") == "extra E1 inferred"
  expect tap(bus, "8:20") == "extra D2 inferred"
}

test "a skipped stop gets no taps" {
  bus = bus_with("A 8:00, C 8:08")
  expect tap(bus, each("8:04", "8:07:44")) == "north A1 inferred"
}

test "the doors are believed to have stayed shut for ten minutes, and no longer" {
  expect tap(bus_with("A 8:00, C 8:10:20"), "8:05") == "north A1 inferred"
  expect tap(bus_with("A 8:00, C 8:10:21"), "8:05") == "north B2 inferred"
}

test "a gap in the log is filled in between the openings on each side" {
  bus = bus_with("A 8:00, D 8:24:20")  // It takes twice as long as it should.
  expect tap(bus, "8:04:19") == "north A1 inferred"
  expect tap(bus, each("8:04:20", "8:12:19")) == "north B2 inferred"
  expect tap(bus, each("8:12:20", "8:24:04")) == "north C3 inferred"
}

test "a delay is carried back to the start of its trip" {
  bus = bus_with("D 8:22")
  expect tap(bus, "8:10") == "north A1 inferred"
  expect tap(bus, "8:14") == "north B2 inferred"
}

test "a delay is carried forward, less what the layover takes up" {
  bus = bus_with("A 8:15, B 8:18:40")
  expect tap(bus, "8:30:59") == "north D4 inferred"
  expect tap(bus, "8:31") == "south E1 inferred"
  expect tap(bus, "8:35") == "south D2 inferred"
}

test "a wait in the middle of a trip is cut short by a late bus, but not drawn out by an early one" {
  assignments = [assigned("t", "A 8:00, B 8:04, C 8:08-8:18, D 8:22")]
  (log, arrives) = each(("B 8:01:40", "8:20"), ("B 8:09:40", "8:22"), ("B 8:18:40", "8:27"))
  bus = timeline_of(assignments, doors(log))
  expect describe(bus.match_at(at(arrives) - 1)) == "t C3 inferred"
  expect tap(bus, arrives) == "t D4 inferred"
}

// Slow tappers.

test "a slow tapper has two minutes, even if the log goes silent" {
  bus = timeline_of([assigned("t", "A 8:00, B 8:01, C 8:02, D 8:09")], doors("A 8:00"))
  expect tap(bus, "8:02:19") == "t A1 inferred"
  expect tap(bus, "8:02:20") == "t C3 inferred"
}

test "an opening with no place ends the slow tappers' time, 15 seconds ahead" {
  bus = timeline_of([assigned("t", "A 8:00, B 8:01, C 8:09")], doors("A 8:00, ? 8:01:30"))
  expect tap(bus, "8:01:14") == "t A1 inferred"
  expect tap(bus, "8:01:15") == "t B2 inferred"
}

test "if a layover's opening is lost, slow taps get the time to the last stop, from 30 s to 2 min" {
  (stops, log, ends, next) = each(
    ("C 8:14, D 8:15", "C 8:13:45-8:14", "8:15", "s D1"),
    ("C 8:15, D 8:15", "C 8:14:45-8:15", "8:15:30", "s D1"),
    ("C 8:12-8:14, D 8:15", "C 8:12, C 8:13:45-8:14, C 8:35", "8:15", "s D1"),
    ("C 8:10, E 8:11, D 8:15", "C 8:09:45-8:10", "8:12", "n E4"),
  )
  bus = bus_to_terminal("A 8:00, B 8:05, {stops}", "A 7:59-8:00, {log}")
  expect describe(bus.match_at(at(ends) - 1)) == "n C3 inferred"
  expect tap(bus, ends) == "{next} inferred"
}

test "if a layover's opening is lost, a later opening still cuts the slow taps short" {
  bus = bus_to_terminal("A 8:00, B 8:14, D 8:15", "B 8:33-8:34, C 8:34:40")
  expect tap(bus, "8:34:24") == "n B2 inferred"
  expect tap(bus, "8:34:25") == "s C2 observed"
}

test "if a layover's opening is lost, the trip's earlier openings keep their two minutes" {
  bus = bus_to_terminal("A 8:00, B 8:14, E 8:14, F 8:15, D 8:15", "B 8:13-8:14, F 8:25")
  expect tap(bus, "8:15:59") == "n B2 inferred"
  expect tap(bus, "8:16") == "n E3 inferred"
}

test "slow tappers keep their two minutes where no layover follows" {
  assignments = [assigned("n", "A 8:00, C 8:14, D 8:15"), assigned("s", "D 10:15:01, A 10:30")]
  bus = timeline_of(assignments[..each(1, 2)], doors("C 8:13:45-8:14"))
  expect tap(bus, "8:15:59") == "n C2 inferred"
  expect tap(bus, "8:16") == "n D3 inferred"
}

test "slow tappers keep their two minutes after a layover's opening at the last stop" {
  assignments = [assigned("n", "A 8:00, D 8:15"), assigned("s", "E 8:15, F 8:16, G 8:30")]
  bus = timeline_of(assignments, doors("D 8:14:45-8:15"))
  expect tap(bus, "8:16:59") == "s E1 inferred"
  expect tap(bus, "8:17") == "s F2 inferred"
}

type Drive = Int where 0 <= it <= 180
type LayoverLog = lost | at_last_stop | at_first_stop | without_fix

test "a layover's riders give way to slow tappers for 30 seconds, or two minutes if it's logged" (
  drive: Drive,
  lateness: Minutes,
  layover: LayoverLog,
  is_seen_again: Bool,
) {
  // The bus ends at D and leaves from E. Its doors open late in the layover, if at all.
  due = at("8:14") + drive
  assignments = [
    assigned("n", "A 8:00, C 8:14, D 8:14:{drive}"),
    Assignment { ..assigned("s", "E 0:00, F 0:10, G 0:15"), origin: due + 10 * minute },
  ]

  left = at("8:14") + lateness * minute
  leaves = max(assignments[1].departs(), left + 5 * minute)
  var log: List<Opening> = [Opening { opened: left - 15, closed: left, place: place_of("C") }]
  boarding = Opening { opened: leaves - 15, closed: leaves, place: none }
  match layover {
    :lost => {}
    :at_last_stop => log.push(Opening { ..boarding, place: place_of("D") })
    :at_first_stop => log.push(Opening { ..boarding, place: place_of("E") })
    :without_fix => log.push(boarding)
  }

  if is_seen_again {
    log.push(Opening { opened: leaves + 600, closed: leaves + 615, place: place_of("F") })
  }

  bus = timeline_of(assignments, log)
  begins = match layover {
    :lost => left + max(drive, 30)
    :at_first_stop | :without_fix => left + max(drive, 120)
    :at_last_stop => boarding.opened - 15  // That opening is taken as the bus's arrival.
  }

  expect describe(bus.match_at(begins - 1)) == "n C2 inferred"
  expect describe(bus.match_at(begins)) == "s E1 inferred"
}

// A layover's taps.

test "boarding in a layover is on the departing trip, however early the bus came in" {
  bus = bus_with("D 8:09, E 8:12, A 8:42")
  expect tap(bus, "8:11:44") == "north D4 inferred"
  expect tap(bus, "8:12:10") == "south E1 observed"
  expect tap(bus, each("8:13", "8:26")) == "south E1 inferred"
}

test "a short layover keeps its taps, though the log has no opening in it" {
  assignments = [north(), assigned("back", "E 8:18, D 8:21, A 8:30")]
  bus = timeline_of(assignments, doors("D 8:11:40, D 8:21"))
  expect tap(bus, "8:15:59") == "north D4 inferred"
  expect tap(bus, each("8:16", "8:18")) == "back E1 inferred"
  expect tap(bus, "8:21") == "back D2 observed"
}

test "a layover may begin at another bay than the next trip leaves from" {
  bus = timeline_of([north(), assigned("back", "F 8:26, A 8:40")], doors("E 8:17, F 8:25"))
  expect tap(bus, "8:17:10") == "back F1 inferred"
  expect tap(bus, "8:25:10") == "back F1 observed"
}

test "the next trip waits while the doors are still opening at the last stop" {
  assignments = [north(), assigned("back", "F 8:16, D 8:18, A 8:30")]
  expect tap(timeline_of(assignments, doors("E 8:16, E 8:25")), "8:25:20") == "back F1 inferred"
}

// Entering and leaving service.

test "a bus enters service 30 minutes before it's due out, or when its doors open if that's sooner" {
  expect tap(bus_with("A 7:58"), "7:30") == "north A1 inferred"
  expect tap(bus_with("A 7:10"), "7:09:44") == "out of service"
  expect tap(bus_with("A 7:10"), "7:20") == "north A1 inferred"
}

test "service ends two minutes after the doors close at the last stop" {
  bus = bus_with("A 8:45")
  expect tap(bus, "8:45:10") == "south A5 observed"
  expect tap(bus, "8:47:19") == "south A5 inferred"
  expect tap(bus, "8:47:20") == "out of service"
}

test "a bus that comes in very late is on its next trip once it's time to board" {
  // The gap is too long for a layover, but the bus is only in by 10:06.
  later = assigned("later", "E 10:20, D 10:24, C 10:28, A 10:36")
  bus = timeline_of([north(), later], doors("A 9:50, D 10:01:40, C 10:28"))
  expect tap(bus, "10:05:59") == "north D4 inferred"
  expect tap(bus, each("10:06", "10:20")) == "later E1 inferred"
  expect tap(bus, "10:24") == "later D2 inferred"
}

test "doors that are left open between the peaks don't keep the next trip's riders" {
  log = doors("A 8:00, E 8:16-10:30, D 10:34")
  bus = timeline_of([north(), assigned("later", "E 10:30, D 10:34, A 10:46")], log)
  expect tap(bus, each("8:16", "9:59:59")) == "north E5 observed"
  expect tap(bus, each("10:00", "10:30")) == "later E1 inferred"
}

test "doors that are left open overnight don't keep the morning's riders on yesterday" {
  log = doors("E 25:16-29:00")
  assignments = [assigned("last", "A 25:00, E 25:16"), assigned("first", "E 5:00, A 5:16", day: 8)]
  bus = timeline_of(assignments, log)
  expect bus.match_at(at("25:17"))?.service_day.day == 7
  expect bus.match_at(at("28:59"))?.service_day.day == 8
}

test "a long wait that the timetable puts at the last stop takes no taps from the next trip" {
  assignments = [
    assigned("in", "A 8:00, E 8:16-11:00"),
    assigned("out", "E 11:00, D 11:04, A 11:16"),
  ]
  bus = timeline_of(assignments, [])
  expect tap(bus, "10:29:59") == "in E2 inferred"
  expect tap(bus, each("10:30", "11:00")) == "out E1 inferred"
  expect tap(bus, "11:04") == "out D2 inferred"
}
