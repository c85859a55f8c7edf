import ./buses { Dwell, Minutes, Pause, Route, Scatter, four_stops, timeline_of }
import ./town { assigned, at, doors, place_of, tap }

test "a parked bus's doors don't bring its last trip back, once they've been shut for 30 minutes" {
  assignments = [assigned("n", four_stops), assigned("later", "A 15:00, D 15:15")][..each(1, 2)]
  bus = timeline_of(assignments, doors("A 7:59-8:00, D 8:15-8:16, D 11:00-11:01"))
  expect tap(bus, "8:17:59") == "n D4 inferred"
  expect tap(bus, each("8:18", "9:30", "11:00:30")) == "out of service"
}

test "a bus stays in service at its last stop if its doors open again within 30 minutes" {
  (opens, expected) = each(("8:46", "n D4 inferred"), ("8:46:01", "out of service"))
  log = doors("A 7:59-8:00, D 8:15-8:16, D {opens}-8:47")
  expect tap(timeline_of([assigned("n", four_stops)], log), "8:30") == expected
}

type Shut = Int where 1801 <= it <= 9000
type NextTrip = nothing | from_there | from_elsewhere

test "once a finished bus has been shut for 30 minutes, its doors can only begin its next trip" (
  route: Route,
  is_circuit: Bool,
  next: NextTrip,
  lateness: Minutes,
  shut: Shut,
  parked: [(Scatter?, Dwell, Pause); 4],
) {
  stops = route.stops + if is_circuit { ", A 7:30" } else { "" }
  var assignments: List<Assignment> = [assigned("n", stops)]
  last_stop = if is_circuit { "A" } else { "D" }
  if next is :from_there {
    assignments.push(assigned("s", "{last_stop} 16:00, F 16:15"))
  }

  if next is :from_elsewhere { assignments.push(assigned("s", "E 16:00, F 16:15")) }

  log = assignments[0].trip.stops.map(due => {
    opened = due.arrival + lateness * minute
    Opening { opened, closed: opened + 20, place: due.place }
  })

  var more = List<Opening>(), now = log[log.size - 1].closed + shut
  for (fix, dwell, pause) in parked {
    place = fix.map(meters => place_of("{last_stop}{if meters < 0 { "" } else { "+" }}{meters}"))
    more.push(Opening { opened: now, closed: now + dwell, place })
    now += dwell + pause
  }

  boarding = doors("{last_stop} 15:10")
  (alone, bus) =
    (timeline_of(assignments, log + boarding), timeline_of(assignments, log + more + boarding))
  for time in at("7:00")..at("17:00") by 17 { expect bus.match_at(time) == alone.match_at(time) }
  if next is :from_there { expect tap(bus, "15:10") == "s {last_stop}1 observed" }
}
