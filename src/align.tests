import ./buses { aligned, circuits, there_and_back }
import ./instant { minute }
import ./place { Place }
import ./town { assigned, at, doors, place_along }

expect aligned([], doors("A 8:00")) == "-"
expect aligned(there_and_back(), []) == ""

test "stops can be skipped, and doors can open twice at one" {
  expect aligned(there_and_back(), doors("A 8:00, C 8:08, C 8:09, B 8:24"))
    == "north1 north3 north3 south3"
}

test "a late bus isn't taken for its own return trip" {
  expect aligned(there_and_back(), doors("A 8:12, C 8:20")) == "north1 north3"
  expect aligned(there_and_back(), doors("A 8:00, C 8:20")) == "north1 south2"
}

test "a bus is likelier to be late than early" {
  expect aligned(there_and_back(), doors("C 8:15")) == "north3"
  expect aligned(there_and_back(), doors("C 8:19")) == "south2"
}

test "the two visits of a loop are told apart by the bus's delay" {
  loop_trip = [assigned("t", "A 8:00, B 8:05, C 8:10, B 8:15, D 8:20")]
  expect aligned(loop_trip, doors("A 8:10, B 8:15, D 8:30")) == "t1 t2 t5"
  expect aligned(loop_trip, doors("A 8:00, B 8:15, D 8:20")) == "t1 t4 t5"
  expect aligned(loop_trip, doors("B 8:15, C 8:20, B 8:25")) == "t2 t3 t4"
}

test "of two stops that are both in reach, the nearer is chosen unless the time is against it" {
  assignments = [assigned("t", "A 8:00, B 8:04, B+60 8:06, C 8:10")]
  (log, call) = each(("B+5 8:05", "t2"), ("B+55 8:05", "t3"), ("B+20 8:06", "t3"))
  expect aligned(assignments, doors(log)) == call
}

test "a bus that's very late is put where it's least late" {
  expect aligned(there_and_back(), doors("C 9:30")) == "south2"
}

test "running up to three minutes early is as likely as running late" {
  loop_trip = [assigned("t", "A 8:00, B 8:05, C 8:08, B 8:11, D 8:20")]
  expect aligned(loop_trip, doors("B 8:07:55")) == "t2"
  expect aligned(loop_trip, doors("B 8:08:05")) == "t4"
}

test "a trip that wasn't driven is passed over" {
  expect aligned(circuits(), doors("A 8:00, B 8:05, C 8:10, B 8:45, C 8:50")) == "x1 x2 x3 z2 z3"
}

test "every opening at the terminal is the departing trip's" {
  expect aligned(there_and_back(), doors("C 8:07, D 8:11, D 8:15, C 8:20"))
    == "north3 south1 south1 south2"
}

test "a late bus is expected to catch up during a wait in the middle of its trip" {
  // Ten minutes late at its first pass of B, or on time at its second?
  log = doors("A 8:10, B 8:30")
  rest = "B 8:20, C 8:25, B 8:30, D 8:35"
  expect aligned([assigned("t", "A 8:00, E 8:15, {rest}")], log) == "t1 t3"
  expect aligned([assigned("t", "A 8:00, E 8:05-8:15, {rest}")], log) == "t1 t5"
}

test "a late bus is expected to catch up during a layover" {
  log = doors("A 8:10, B 8:30")
  back = assigned("back", "E 8:15, B 8:20, C 8:25, B 8:30, D 8:35")
  expect aligned([assigned("out", "A 8:00, E 8:15"), back], log) == "out1 back2"
  expect aligned([assigned("out", "A 8:00, E 8:05"), back], log) == "out1 back4"
}

test "an early bus is expected to wait for its time at the terminal, even if it isn't seen there" {
  assignments = [
    assigned("out", "A 8:00, C 8:08, E 8:16"),
    assigned("back", "E 8:16, B 8:20, D 8:22, B 8:25, A 8:30"),
  ]
  expect aligned(assignments, doors("C 8:03, B 8:20")) == "out2 back2"
}

test "a wait that's already over doesn't help a bus catch up" {
  back = assigned("back", "E 8:15, B 8:20, C 8:25, B 8:30, D 8:35")
  expect aligned([assigned("out", "A 7:00, E 7:05"), back], doors("E 8:25, B 8:30"))
    == "back1 back2"
}

test "a bus is ready for its next trip all through a long layover" {
  bay = each("D", "E")
  assignments = [assigned("out", "A 8:00, D 8:12"), assigned("back", "{bay} 10:12, A 10:24")]
  expect aligned(assignments, doors("{bay} {each("8:12", "9:00", "10:12")}")) == "back1"
}

test "after a longer gap, a bus is ready 30 minutes ahead, and may be 30 minutes early for that" {
  assignments = [assigned("out", "A 8:00, D 8:12"), assigned("back", "D 10:13, A 10:25")]
  expect aligned(assignments, doors("D 9:12:59")) == "out2"
  expect aligned(assignments, doors("D 9:13")) == "back1"
}

test "an opening with no place, off the route or out of order is at no stop" {
  expect aligned(there_and_back(), doors("A 8:00, ? 8:02, Z 8:03, B 8:04, A 8:06, C 8:08"))
    == "north1 - - north2 - north3"
}

test "an opening may be 75 m from its stop, 30 minutes early or four hours late" {
  north = there_and_back()[..1]
  expect aligned(north, doors("B+75 8:04")) == "north2"
  expect aligned(north, doors("B+76 8:04")) == "-"
  expect aligned(north, doors(each("B 7:34", "B 12:04"))) == "north2"
  expect aligned(north, doors(each("B 7:33:59", "B 12:04:01"))) == "-"
}

// Tries every way to put the openings at calls or leave them out.
fn best_score(search: Search, index: Size, path: Path) -> Int {
  if index == search.openings.size { return path.score }
  var best = best_score(search, index + 1, path)
  for position in path.position..search.plan.size {
    if step(search, path, position, index) is some(next) {
      best = max(best, best_score(search, index + 1, next))
    }
  }

  best
}

fn step(search: Search, path: Path, position: Size, index: Size) -> Path? {
  Search { plan, openings, stage, .. } = search
  if stage is :outline and path.position == position and path.last_link is not none { return none }
  stand = try stage.stand_at(plan, position, openings, index)
  cost = surprise_cost(plan, path.position, path.closed, stand, stage)
  score = path.score + (try points_at(plan, position, openings[index])) - cost
  Path { ..path, last_link: 0, position, closed: openings[index].closed, score }
}

type Street = Int where 0 <= it <= 2
type Wait = Int where 0 <= it <= 70
type Delay = Int where -10 <= it <= 40
type Layover = Int where 0 <= it <= 20

// This owes nothing to the costs. The bus runs exactly to the timetable, but for a steady delay
// that only the layover changes, so there's just one right answer.
test "a steadily early or late bus is aligned exactly, however its route loops" (
  streets: [Street; 7],
  opens_at: [Bool; 7],
  opens_to_leave: Bool,
  delay: Delay,
  layover: Layover,
) {
  // The fourth street has the terminal. G and H are only passed once, which shows the delay.
  [a, b, c, end, d, e, f] =
    streets[..].map(street => Char(u8('A') + u8(street))) else panic("there are seven streets")
  out = assigned("out", "G 7:00, H 7:57, {a} 8:00, {b} 8:03, {c} 8:06, {end} 8:09")
  back = assigned("back", "{end} 8:09, {d} 8:12, {e} 8:15, {f} 8:18, I 8:21")
  assignments = [out, Assignment { ..back, origin: layover * minute }]

  delay_back = max(delay, layover)
  var truth: List<(Int, Call)> = [(delay - 3, Call { run: 0, stop: 1 })]
  for i in 0..3 {
    if opens_at[i] { truth.push((delay + 3 * i, Call { run: 0, stop: i + 2 })) }
  }

  if opens_at[3] { truth.push((delay + 9, Call { run: 1, stop: 0 })) }
  if opens_to_leave { truth.push((delay_back + 9, Call { run: 1, stop: 0 })) }
  for i in 4..7 {
    if opens_at[i] {
      truth.push((delay_back + 3 * i, Call { run: 1, stop: i - 3 }))
    }
  }

  log = truth.map(((minutes, call)) => {
    time = at("8:00") + minutes * minute
    Opening { opened: time, closed: time, place: assignments[call.run].trip.stops[call.stop].place }
  })

  for index, found in align(assignments, log) { expect found == truth[index].1 }
}

type Repeats = Int where 0 <= it <= 30
type Interval = Int where 30 <= it <= 300

// Each circuit skips one stop at most. One with no openings can't be told from a wait at A.
test "however a parked bus's doors are worked, the trips that it drove on time keep their openings" (
  garage: Street,
  skips: [Street; 3],
  before: Repeats,
  after: Repeats,
  interval: Interval,
) {
  assignments = circuits()
  parked = place_along(500 * garage + 30)
  var log = List<(Instant, Place, Call?)>()
  for i in reverse 0..before { log.push((at("7:45") - i * interval, parked, none)) }

  for run, assignment in assignments {
    for stop, due in assignment.trip.stops[..3] {
      if stop == 0 or stop != skips[run] { log.push((due.arrival, due.place, Call { run, stop })) }
    }
  }

  log.push((at("9:00"), place_along(0), Call { run: 2, stop: 3 }))
  for i in 0..after { log.push((at("9:25") + i * interval, parked, none)) }

  found = align(assignments, log.map(((time, place, _)) => Opening {
    opened: time,
    closed: time + 10,
    place,
  }))

  for index, (_, _, driven) in log {
    if driven is not none { expect found[index] == driven }
  }
}

fn expect_best_alignment(log: [(Street, Wait)], is_outline: Bool) {
  // The last trip overlaps the one before it.
  assignments =
    circuits() + [assigned("w", "C 11:30, B 11:50, A 12:10"), assigned("v", "A 11:40, C 11:45")]
  var openings = List<Opening>(), now = at("7:40")
  for (street, wait) in log {
    now += wait * minute
    openings.push(Opening { opened: now, closed: now + 20, place: place_along(500 * street) })
  }

  anywhere = rooms_in(openings.map(_ => none))
  stage: Stage = if is_outline { :outline } else { :detail(anywhere) }
  plan = plan_calls(assignments)
  search = Search { plan, openings, departures: [], stage }
  var path = first_path(plan)
  for index, found in search.best_alignment() {
    position = plan.find_where(planned => found == planned.call) else continue
    expect position >= path.position
    path = step(search, path, position, index) else panic("the opening can't be there")
  }

  expect path.score == best_score(search, 0, first_path(plan))
}

test "the search finds as good an alignment as trying them all" (
  log: [(Street, Wait); 7],
  is_outline: Bool,
) {
  expect_best_alignment(log, is_outline)
}

test "the outline can count a later opening at the first open call in place of an earlier one" {
  expect_best_alignment(
    [(0, 9), (0, 11), (0, 10), (0, 11), (0, 0), (0, 0), (0, 0)],
    is_outline: true,
  )
}
