// Helpers for tests. The town has one straight street, with stops A, B, C and so on 500 m apart.
// The exception is X, which is 40 m before D.
import time
import ./answer { Match }
import ./assignment { Assignment }
import ./instant { Instant, hour, minute }
import ./opening { Opening }
import ./place { Place }
import ./timeline { Timeline }
import ./timetable { ListedStop, Times, make_trip }

// Reads a time such as 8:05 or 24:10:30, which counts from the start of January 7.
pub fn at(text: Str) -> Instant {
  parts = text.split(':').map(part => part.to_int() else panic("that isn't a time"))
  parts[0] * hour + parts[1] * minute + (parts.get(2) else 0)
}

pub fn place_along(meters: Int) -> Place { Place(45.0 + F64(meters) / 111_195.0, -75.0) }

// A name such as C+100 is that many meters past a stop, and C-40 is short of it.
pub fn place_of(name: Str) -> Place {
  stop = if name[0] == 'X' { 1460 } else { 500 * (Int(name[0]) - Int('A')) }
  if name.size == 1 { return place_along(stop) }
  place_along(stop + (name[1..].to_int() else panic("that isn't a distance")))
}

// `stops` is written as "A 8:00, B 8:05-8:10", where B has a wait. They're numbered from 1.
pub fn assigned(trip_id: Str, stops: Str, day: time.Day = 7) -> Assignment {
  var listed = List<ListedStop>()
  for stop in stops.split(',') {
    [stop_id, due] = stop.words().list()[..] else panic("that isn't a stop and a time")
    (arrival, departure) = due.cut('-')
    times = Times { arrival: at(arrival), departure: at(departure else arrival) }
    listed.push(ListedStop { stop_id, sequence: listed.size + 1, place: place_of(stop_id), times })
  }

  Assignment {
    service_day: time.Date { year: 2027, month: 1, day },
    trip: Frozen.of(make_trip(trip_id, listed)),
    origin: (day - 7) * 24 * hour,
  }
}

// The same trip, but that nobody may board at the stops with these numbers.
pub fn marked(given: Assignment, sequences: [Int]) -> Assignment {
  listed = given.trip.stops.map(stop => ListedStop {
    stop_id: stop.stop_id,
    sequence: stop.sequence,
    place: stop.place,
    times: Times { arrival: stop.arrival, departure: stop.departure },
    takes_riders: not sequences.has(stop.sequence),
  })

  Assignment { ..given, trip: Frozen.of(make_trip(given.trip.id, listed)) }
}

// `log` is written as "A 8:00, ? 8:05-8:07", where ? is no place. With just one time, the doors
// stay open for 20 seconds.
pub fn doors(log: Str) -> List<Opening> {
  log.split(',').map(entry => {
    [stop_id, time] = entry.words().list()[..] else panic("that isn't a stop and a time")
    place: Place? = if stop_id == "?" { none } else { place_of(stop_id) }
    (opened, closed) = time.cut('-')
    Opening { opened: at(opened), closed: closed.map(at) else (at(opened) + 20), place }
  })
}

// Gives the trip, the stop and its number, as in "north B2 inferred".
pub fn describe(found: Match?) -> Text {
  matched = found else return "out of service"
  "{matched.trip_id} {matched.stop_id}{matched.stop_sequence} {matched.basis.name}"
}

pub fn tap(bus: Timeline, time: Str) -> Text { describe(bus.match_at(at(time))) }
