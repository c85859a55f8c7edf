// The timetable, which is read from three files of the agency's GTFS feed.
import csv { Csv }
import time
import tzdata
import zone { Zone }
import ./data_file { BadFile, BadRow, each_row }
import ./instant { Instant, Seconds, hour, minute, part_way }
import ./place { Place }

// With this limit, the results of a full batch always fit in a datagram.
pub const max_id_size = 128

pub type Id = Text where 1 <= it.size <= max_id_size, "must be 1 to 128 bytes long"

// The times count from the origin of a service day, so they pass 24 hours after midnight.
pub data StopTime { stop_id: Id, sequence: Int, place: Place, arrival: Seconds, departure: Seconds }

// `takes_riders` says whether riders may board at each stop. It's private, since it has no bearing
// on where a bus was.
pub type Trip { pub readonly id: Id, pub readonly stops: List<StopTime>, takes_riders: List<Bool> }
  claim @stops.size >= 2 and is_in_sequence(@stops)
  claim @takes_riders.size == @stops.size

pub data Timetable { zone: Zone, trips: Map<Text, Frozen<Trip>> }

data AgencyRow is Csv { agency_timezone: Text }
data StopRow is Csv { stop_id: Id, stop_lat: F64?, stop_lon: F64? }

data StopTimeRow is Csv {
  trip_id: Id,
  arrival_time: Text,
  departure_time: Text,
  stop_id: Id,
  stop_sequence: u32,
  pickup_type: Text = "",
}

pub data Times { arrival: Seconds, departure: Seconds }

// GTFS lets a stop between two timed ones go without times.
pub data ListedStop {
  stop_id: Id,
  sequence: Int,
  place: Place,
  times: Times?,
  takes_riders: Bool = true,
}

// The stops' numbers go up, and their times never go back.
pub spec fn is_in_sequence(stops: [StopTime]) -> Bool {
  every i in 0..stops.size {
    stops[i].arrival <= stops[i].departure and every j in 0..i {
      stops[j].sequence < stops[i].sequence and stops[j].departure <= stops[i].arrival
    }
  }
}

// From leaving one stop until reaching another, or 0 if that isn't further on.
pub spec fn Trip.time_between(self, from: Int, to: Int) -> Int {
  if 0 <= from < to < @stops.size { @stops[to].arrival - @stops[from].departure } else { 0 }
}

pub spec fn Trip.time_to_finish(self, from: Int) -> Int { @time_between(from, @stops.size - 1) }

// Some timetables have a wait at the last stop.
pub spec fn Trip.final_wait(self) -> Int {
  if @stops.last() is some(last) { last.departure - last.arrival } else { 0 }
}

pub spec fn Trip.may_board(self, stop: Int) -> Bool {
  0 <= stop < @stops.size and @takes_riders[stop]
}

pub spec fn Trip.has_boarding(self) -> Bool {
  any stop in 0..@stops.size { @may_board(stop) }
}

// Returns the stop that gets the taps while the bus is at this one. Both are positions in the trip.
pub fn Trip.boarding_stop(self, stop: Size) -> Size {
  require stop < @stops.size
  claim result < @stops.size
  claim if @has_boarding() { @may_board(result) } else { result == stop }
  claim if @may_board(stop) { result == stop }

  // It's the last stop so far where riders may board, or else the trip's first such stop.
  claim every other in 0..@stops.size {
    if @may_board(other) {
      if other <= stop { other <= result <= stop } else { result <= other }
    }
  }

  @takes_riders[..stop + 1].find_last_where(is_open => is_open)
    else @takes_riders.find(true)
    else stop
}

// GTFS counts from twelve hours before noon, which isn't midnight on a day when the clocks change.
pub fn Timetable.origin(self, service_day: time.Date) -> Instant {
  noon = time.TimeOfDay { hour: 12, minute: 0, second: 0, ms: 0 }
  match @zone.to_moment(zone.LocalTime { date: service_day, time: noon }) {
    :unique(at) | :ambiguous(at, _) | :skipped(_, at) => at.seconds() - 12 * hour
  }
}

// Reads a time such as 8:05:00 or 25:10:30.
fn parse_time(text: Str) -> Seconds? {
  [hours, minutes, seconds] = text.split(':').list()[..] else return none
  if hours.size > 3 or minutes.size != 2 or seconds.size != 2 { return none }
  h = Int(try hours.parse_digits(10))
  m = Int(try minutes.parse_digits(10))
  s = Int(try seconds.parse_digits(10))
  if m < 60 and s < 60 { h * hour + m * minute + s } else { none }
}

// If just one of the two times is given, it stands for both.
fn parse_times(row: StopTimeRow) -> Times? {
  given = [row.arrival_time, row.departure_time].filter(text => not text.is_empty())
  times = given.map(text => parse_time(text) else fail BadRow { problem: "{text} isn't HH:MM:SS" })
  Times { arrival: try times.first(), departure: try times.last() }
}

// With 2 or 3, riders may board by arrangement with the agency or the driver.
fn allows_boarding(pickup_type: Str) -> Bool {
  match pickup_type {
    "" | "0" | "2" | "3" => true
    "1" => false
    else => fail BadRow { problem: "pickup_type {pickup_type} isn't 0, 1, 2 or 3" }
  }
}

fn bad_trip(id: Str, problem: Str) -> BadFile {
  BadFile { name: "stop_times.txt", problem: "trip {id} {problem}" }
}

// Spaces the stops that have no times evenly between those that do.
fn times_at(stops: [ListedStop], at: Size) -> Times? {
  if stops[at].times is some(times) { return times }
  before = try stops[..at].find_last_where(stop => stop.times is not none)
  after = at + try stops[at..].find_where(stop => stop.times is not none)
  from = (try stops[before].times).departure
  to = (try stops[after].times).arrival
  passing = part_way(from, to, at - before, after - before)
  Times { arrival: passing, departure: passing }
}

pub fn make_trip(id: Id, take listed: List<ListedStop>) -> Trip {
  // Each stop takes riders just if its own row says so, in whatever order they're listed.
  claim if succeeds {
    every row in old listed {
      any i, stop in result.stops {
        stop.sequence == row.sequence and result.may_board(i) == row.takes_riders
      }
    }
  }

  listed.sort_by(stop => stop.sequence)
  var stops = List<StopTime>()
  for at, stop in listed {
    Times { arrival, departure } =
      times_at(listed, at) else fail bad_trip(id, "needs times at its first and last stops")
    if stops.last() is some(previous) and previous.sequence >= stop.sequence {
      fail bad_trip(id, "repeats stop_sequence {stop.sequence}")
    }

    if departure < arrival or (stops.last() is some(previous) and arrival < previous.departure) {
      fail bad_trip(id, "goes back in time at stop_sequence {stop.sequence}")
    }

    stops.push(StopTime {
      stop_id: stop.stop_id,
      sequence: stop.sequence,
      place: stop.place,
      arrival,
      departure,
    })
  }

  if stops.size < 2 { fail bad_trip(id, "has only one stop") }
  Trip { id, stops, takes_riders: listed.map(stop => stop.takes_riders) }
}

fn read_zone(folder: Path) -> Zone {
  var names = Set<Text>()
  each_row<AgencyRow>(folder, "agency.txt", row => { names.add(row.agency_timezone) })
  [name] = names.keys()[..] else fail BadFile { name: "agency.txt", problem: "needs one time zone" }
  tzdata.load(name) else fail BadFile { name: "agency.txt", problem: "{name} isn't a time zone" }
}

// Leaves out what has no place, such as a station's inner passages.
fn read_places(folder: Path) -> Map<Text, Place> {
  var places = Map<Text, Place>()
  each_row<StopRow>(folder, "stops.txt", row => {
    if places.has(row.stop_id) { fail BadRow { problem: "stop {row.stop_id} is repeated" } }
    if place.from_cells(row.stop_lat, row.stop_lon) is some(found) { places[row.stop_id] = found }
  })

  places
}

pub fn load(folder: Path) -> Timetable {
  agency_zone = read_zone(folder)
  places = read_places(folder)
  var listed = Map<Id, List<ListedStop>>()
  each_row<StopTimeRow>(folder, "stop_times.txt", optional: ["pickup_type"], row => {
    listed.get_or_insert(row.trip_id, []).push(ListedStop {
      stop_id: row.stop_id,
      sequence: row.stop_sequence,
      place: places.get(row.stop_id)
        else fail BadRow { problem: "stops.txt has no place for stop {row.stop_id}" },
      times: parse_times(row),
      takes_riders: allows_boarding(row.pickup_type),
    })
  })

  var trips = Map<Text, Frozen<Trip>>()
  for id, stops in listed { trips[id] = Frozen.of(make_trip(id, stops)) }
  Timetable { zone: agency_zone, trips }
}
