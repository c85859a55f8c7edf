import ./buses { Minutes, Pause, bus_to_terminal, four_stops, south, timeline_of }
import ./place { Place }
import ./town { assigned, at, describe, doors, place_of, tap }

const beside_terminal = "A 8:00, B 8:05, X 8:14, D 8:15"
const past_terminal = "A 8:00, B 8:05, D 8:10, C 8:13, D 8:16"

test "a layover doesn't go to a stop beside the terminal" {
  bus = bus_to_terminal(beside_terminal, "A 7:59-8:00, D 8:10-8:30")
  expect tap(bus, each("8:11", "8:28")) == "s D1 observed"
}

test "a stop beside the terminal keeps its own riders, though the bus lays over there" {
  bus = bus_to_terminal(beside_terminal, "A 7:59-8:00, X 8:14-8:14:10, X 8:15-8:29")
  expect tap(bus, "8:14:05") == "n X3 observed"
  expect tap(bus, "8:28") == "s D1 observed"
}

test "a layover doesn't go to an earlier pass of the terminal" {
  expect tap(bus_to_terminal(past_terminal, "A 7:59-8:00, D 8:11-8:30"), "8:28") == "s D1 observed"
}

test "a bus that's held as it passes the terminal, and then drives on, isn't in its layover" {
  bus = bus_to_terminal(past_terminal, "A 7:59-8:00, D 8:14-8:17, C 8:20-8:20:10, D 8:23-8:30")
  expect tap(bus, "8:16:30") == "n D3 observed"
}

// The trip passes its terminal, goes round the block and ends there.
fn round_the_block() -> Assignment { assigned("north", "A 8:00, C 8:08, E 8:13, F 8:14, E 8:16") }

test "an early bus's layover isn't taken for its first pass of the terminal" {
  bus = timeline_of([round_the_block(), south()], doors("A 8:00, C 8:04, E 8:12-8:26, C 8:34"))
  expect tap(bus, each("8:12", "8:25")) == "south E1 observed"
}

test "a late bus's first pass of the terminal isn't taken for its layover" {
  bus = timeline_of([round_the_block(), south()], doors("C 8:13, E 8:18:30, E 8:22, C 8:34"))
  expect tap(bus, "8:18:40") == "north E3 observed"
  expect tap(bus, "8:22:10") == "south E1 observed"
}

test "a layover's opening lasts over two minutes, and closes no earlier than its trip is due in" {
  (log, expected) = each(
    ("X 8:12:59-8:15", "s D1 observed"),
    ("X 8:13-8:15", "n X3 observed"),
    ("X 8:10-8:14:59", "n X3 observed"),
  )
  expect tap(bus_to_terminal(beside_terminal, "A 7:59-8:00, {log}"), "8:14") == expected
}

test "a layover's opening is within 75 m of the last stop" {
  (meters, expected) = each((75, "s D1 observed"), (76, "n X3 observed"))
  log = doors("A 7:59-8:00, D-{meters} 8:10-8:30")
  assignments = [assigned("n", beside_terminal), assigned("s", "D 8:30, A 8:45")]
  expect tap(timeline_of(assignments, log), "8:14") == expected
}

test "a long opening beside the last stop stays there if no layover follows" {
  assignments = [assigned("n", beside_terminal), assigned("s", "D 10:15:01, A 10:30")]
  bus = timeline_of(assignments[..each(1, 2)], doors("A 7:59-8:00, X 8:10-8:30"))
  expect tap(bus, "8:28") == "n X3 observed"
}

test "a long opening at a circuit's first stop stays there" {
  bus = bus_to_terminal("D 8:00, B 8:05, D 8:10", "D 7:55-8:12")
  expect tap(bus, each("7:56", "8:11")) == "n D1 observed"
}

test "a layover beside the last stop is inferred, if the next trip leaves from another bay" {
  assignments = [assigned("n", beside_terminal), assigned("s", "E 8:30, F 8:35")]
  bus = timeline_of(assignments, doors("A 7:59-8:00, X 8:10-8:25, X 8:26, E 8:29"))
  expect tap(bus, each("8:11", "8:26:10")) == "s E1 inferred"
  expect tap(bus, "8:29:10") == "s E1 observed"
}

test "an opening that's at no stop also shows that a bus drove on from the terminal" {
  (log, time) = each(
    ("A 7:59-8:00, D 8:12-8:17, Z 8:20", "8:16:30"),
    ("A 8:19-8:20, D 8:30-8:33, Z 8:36, D 8:39-8:40", "8:32"),
  )
  expect tap(bus_to_terminal(past_terminal, log), time) == "n D3 observed"
}

test "an opening with no fix, or at another bay in the layover, doesn't show that a bus drove on" {
  (stops, later) = each((past_terminal, "? 8:21"), (beside_terminal, "Z 8:21"))
  bus = bus_to_terminal(stops, "A 7:59-8:00, D 8:10-8:20, {later}")
  expect tap(bus, "8:15") == "s D1 observed"
  expect tap(bus, "8:21:10") == "s D1 inferred"
}

test "the next trip's openings that are at no stop are placed from the layover, and don't undo it" {
  bus = bus_to_terminal(past_terminal, "A 7:59-8:00, D 8:11-8:30, {each("?", "Z")} 8:33")
  expect tap(bus, "8:28") == "s D1 observed"
  expect tap(bus, "8:33") == "s C2 inferred"
}

test "a layover's opening that's too early to be aligned still goes to the departing trip" {
  bus = bus_to_terminal("A 7:00, B 7:30, C 8:00, D 8:15", "A 6:59-7:00, D 7:40-8:30")
  expect tap(bus, each("7:41", "8:28")) == "s D1 observed"
}

type Fix = exact | off_route | missing

test "a long layover and the trip after it keep their riders, however the route nears the terminal" (
  passes_terminal: Bool,
  arrival: Pause,
  dwell: Pause,
  opens_again: Bool,
  is_at_x: [Bool; 2],
  next_fix: Fix,
) {
  assignments = [
    assigned("n", if passes_terminal { past_terminal } else { beside_terminal }),
    assigned("s", "D 8:30, E 8:32, F 8:40, G 8:50"),
  ]

  // The doors stay open for over two minutes, and until the trip is due in.
  bays = is_at_x[..].map(is_x => place_of(if is_x { "X" } else { "D" }))
  opened = at("8:06") + arrival
  closed = max(opened + 2 * minute + dwell, assignments[0].arrives())
  var log = doors("A 7:59-8:00") + [Opening { opened, closed, place: bays[0] }]
  if opens_again {
    log.push(Opening { opened: closed + 10, closed: closed + 20, place: bays[1] })
  }

  leaves = max(at("8:30"), log[log.size - 1].closed)
  position: Place? = match next_fix {
    :exact => place_of("E")
    :off_route => place_of("E+100")
    :missing => none
  }

  log.push(Opening { opened: leaves + 120, closed: leaves + 130, place: position })
  bus = timeline_of(assignments, log)
  for time in opened..=leaves by 10 { expect describe(bus.match_at(time)).starts_with("s D1") }
  expect describe(bus.match_at(closed)) == "s D1 observed"
  expect describe(bus.match_at(leaves + 125)).starts_with("s E2")
}

test "a late bus's pickup at a moved stop, or with no fix, doesn't begin its layover" {
  bus = bus_to_terminal(four_stops, "A 7:59-8:00, B 8:05, {each("C+100", "?")} 8:13, D 8:18-8:30")
  expect tap(bus, "8:13:10") == "n C3 inferred"
  expect tap(bus, "8:20") == "s D1 observed"
}

test "an opening with no fix still begins the layover if the next at the terminal is long after" {
  bus = bus_to_terminal(four_stops, "A 7:59-8:00, B 8:05, ? 8:14-8:15, D 8:28-8:30")
  expect tap(bus, "8:14:30") == "s D1 inferred"
}

test "a pickup lasts two minutes at most, and is half to twice the running time from the terminal" {
  (log, expected) = each(
    ("? 8:14-8:15, D 8:17:29", "s D1"),
    ("? 8:14-8:15, D 8:17:30", "n C3"),
    ("? 8:14-8:15, D 8:25", "n C3"),
    ("? 8:14-8:15, D 8:25:01", "s D1"),
    ("? 8:13-8:15, D 8:20", "n C3"),
    ("? 8:12:59-8:15, D 8:20", "s D1"),
    ("? 8:14-8:15, ? 8:20-8:30", "s D1"),
  )
  bus = bus_to_terminal(four_stops, "A 7:59-8:00, B 8:05, {log}")
  expect tap(bus, "8:14:30") == "{expected} inferred"
}

test "a short opening with no fix doesn't undo a layover that has begun" {
  (stops, log) = each(
    (four_stops, "D 8:15, ? 8:24, D 8:29-8:30"),
    (four_stops, "? 8:14-8:22, ? 8:24, D 8:29-8:30"),
    (beside_terminal, "D 8:10-8:20, Z 8:24, D 8:25-8:30"),
  )
  bus = bus_to_terminal(stops, "A 7:59-8:00, B 8:05, {log}")
  expect tap(bus, each("8:15:10", "8:24:10")).starts_with("s D1")
}

test "an opening with no fix before a bus enters service isn't a pickup on its last trip" {
  assignments = [assigned("n", four_stops), assigned("s", "D 15:00, A 15:15")]
  bus = timeline_of(assignments, doors("C 8:10, ? 14:50, D 14:55"))
  expect tap(bus, "12:00") == "out of service"
  expect tap(bus, "14:50:10") == "s D1 inferred"
}

type Pickup = Int where 0 <= it <= 120
type LastLeg = Int where 150 <= it <= 600  // The timetable has five minutes.

test "however late a bus is, its riders are on the arriving trip until it's seen to drive in" (
  lost: Minutes,
  dwell: Pickup,
  drive: LastLeg,
  has_fix: Bool,
  picks_up_before: Bool,
  next_bay: Bool,
) {
  assignments = [
    assigned("n", four_stops),
    assigned("s", "{if next_bay { "D+100" } else { "D" }} 8:30, A 8:45"),
  ]
  opened = at("8:10") + lost * minute
  pickup = Opening {
    opened,
    closed: opened + dwell,
    place: if has_fix { place_of("C+100") } else { none },
  }

  arrives = pickup.closed + drive
  var log = doors("A 7:59-8:00, B 8:05")
  if picks_up_before {
    log.push(Opening { ..pickup, opened: opened - 90, closed: opened - 70 })
  }

  log += [pickup, Opening { opened: arrives, closed: arrives + 20, place: place_of("D") }]

  bus = timeline_of(assignments, log)
  for time in at("8:00")..=pickup.closed by 10 { expect bus.match_at(time)?.trip_id == "n" }
  for time in [pickup.opened, pickup.closed] {
    expect describe(bus.match_at(time)) == "n C3 inferred"
  }

  expect bus.match_at(arrives)?.trip_id == "s"
}
