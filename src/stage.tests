import ./buses {
  Offset, Route, Street, aligned, circuits, four_stops, half_hourly, opening_at, there_and_back,
  timeline_of,
}
import ./place { Place }
import ./town { assigned, at, doors, place_along, place_of, tap }

test "doors that are worked in a garage beside the route don't outweigh a trip" {
  before = doors("D 7:43, D 7:44, D 7:45, D 7:46, D 7:47, A 7:59, B 8:04, C 8:08")
  expect aligned(there_and_back(), before) == "- - - - - north1 north2 north3"

  after = doors("D 8:15, C 8:20, B 8:24, A 8:28, D 9:20, D 9:21, D 9:22, D 9:23, D 9:25")
  expect aligned(there_and_back(), after) == "south1 south2 south3 south4 - - - - -"
}

test "doors that open again in a garage count once, even with no fix in between" {
  log = doors("""
    A 7:59-8:00, B 8:05-8:06, C 8:14-8:14:10,
    A 8:30-8:30:10, ? 8:31-8:31:10, A 8:32-8:32:10, ? 8:33-8:33:10, A 8:34-8:34:10
    """)
  bus = timeline_of([assigned("n", "A 8:00, B 8:05, C 8:14, D 8:15")], log)
  expect tap(bus, "8:05:30") == "n B2 observed"
}

// From 8:30, the doors open for a minute in every two, at each of these places by turns.
fn garage_moves(count: Size, places: [Place]) -> List<Opening> {
  List.filled_by(count, i => {
    opened = at("8:30") + 2 * minute * i
    Opening { opened, closed: opened + minute, place: places[i % places.size] }
  })
}

test "a bus that's moved around a garage beside a stop keeps the trips that it drove on time" {
  assignments = [assigned("n", four_stops), assigned("m", "D 8:16, E 8:20")]
  log = doors("A 7:59-8:00, B 8:05, C 8:10, D 8:15")
  one = timeline_of(assignments[..1], log + garage_moves(3, [place_of("B+40"), place_of("B-40")]))
  expect tap(one, "8:10:10") == "n C3 observed"
  expect tap(one, "8:30:30") == "out of service"

  moves = garage_moves(9, [place_of("B+40"), place_of("B+120")])
  expect tap(timeline_of(assignments, log + doors("E 8:20") + moves), "8:15:10") == "m D1 observed"
}

test "a garage doesn't take the last stop's opening because the doors opened just short of it" {
  log = doors("A 8:00, B 8:05, C 8:10, D-80 8:14, D-20 8:15")
  moves = garage_moves(9, [place_of("C+40"), place_of("C-40")])
  expect tap(timeline_of([assigned("n", four_stops)], log + moves), "8:15:10") == "n D4 observed"
}

test "a bus that's held at its last stop but one is as late as the last opening there shows" {
  held = each("C 8:10-8:39", "C 8:10, C 8:39", "C 8:10, ? 8:20, C 8:39")
  log = doors("A 7:59-8:00, B 8:05, {held}, A 8:54-9:00, B 9:05, C 9:10, A 9:25, B 9:30")
  expect tap(timeline_of(half_hourly(3, true), log), "9:05:10") == "t2 B2 observed"
}

test "a late bus that's moved at a stop isn't taken to have passed it again on the next trip" {
  moved = each("C-40 8:10, C+40 8:39, A 8:54-9:00", "C 8:39, A-40 8:54, A+40 8:59-9:00")
  log = doors("A 7:59-8:00, B 8:05, {moved}, B 9:05, C 9:10, A 9:25, B 9:30")
  expect tap(timeline_of(half_hourly(3, true), log), "9:05:10") == "t2 B2 observed"
}

test "a door that flaps all day, with a fix that wanders, doesn't slow the search or take the trips" {
  flaps = List.filled_by(20_000, i => {
    opened = at("9:05") + i
    Opening { opened, closed: opened, place: place_along(460 + 80 * (i % 2)) }
  })

  log = doors("A 8:00, B 8:05, C 8:10, A 8:20, B 8:25, C 8:30, A 8:40, B 8:45, C 8:50, A 9:00")
  expect aligned(circuits(), log + flaps).starts_with("x1 x2 x3 y1 y2 y3 z1 z2 z3 z4 - -")
}

type Moves = Int where 0 <= it <= 60
type Spot = Int where -130 <= it <= 130

test "trips that ran on time keep every answer, however the bus is moved around a garage later" (
  route: Route,
  returns: Bool,
  offsets: [Offset; 8],
  garage: Street,
  spots: [Spot; 3],
  count: Moves,
) {
  assignments = [assigned("n", route.stops), assigned("s", "D 7:45, C 7:50, B+100 7:55, A 8:00")]
  driven = assignments[..if returns { 2 } else { 1 }]
  var log = List<Opening>()
  for given in driven {
    for stop, due in given.trip.stops {
      opened = due.arrival + offsets[log.size % 8] / 2
      log.push(opening_at(given, stop, opened, opened + 20))
    }
  }

  moves = garage_moves(count, spots[..].map(spot => place_along(500 * garage + spot)))
  (alone, bus) = (timeline_of(driven, log), timeline_of(driven, log + moves))
  for time in at("6:25")..=log[log.size - 1].closed by 10 {
    expect bus.match_at(time) == alone.match_at(time)
  }
}
