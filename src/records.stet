// All that the server knows, which is read from the data folder when it starts.
import csv { Csv }
import time
import zone { Zone }
import ./align { Opening }
import ./answer { Answer, Match, Tap }
import ./assignment { Assignment, DatedTrip }
import ./data_file { BadFile, BadRow, each_row }
import ./estimate
import ./evidence
import ./instant { Instant }
import ./place
import ./reader_clock { Check, ReaderClock }
import ./timeline { Timeline }
import ./timetable { Id, Timetable }

pub type Vehicle { clock: ReaderClock, timeline: Timeline }

pub type Records { zone: Zone, vehicles: Map<Text, Vehicle> }

data AssignmentRow is Csv { service_day: time.Date, vehicle: Id, trip_id: Id }
data ClockRow is Csv { vehicle: Id, checked_at: Text, seconds_fast: i32 }
data DoorRow is Csv { vehicle: Id, opened: Text, closed: Text, lat: F64?, lon: F64? }

fn time_in_row(text: Str, local: Zone) -> Instant {
  instant.parse(text, local) catch e {
    fail BadRow {
      problem: match e {
        :not_a_time => "{text} isn't a date and time"
        :skipped | :repeated => "{text} needs an offset, since the clocks changed then"
      },
    }
  }
}

// Returns each vehicle's trips, in order of departure.
fn read_assignments(folder: Path, timetable: Timetable) -> Map<Text, List<Assignment>> {
  var by_vehicle = Map<Text, List<Assignment>>(), drivers = Map<DatedTrip, Text>()
  each_row<AssignmentRow>(folder, "assignments.csv", row => {
    assignment = Assignment {
      service_day: row.service_day,
      trip: timetable.trips.get(row.trip_id)
        else fail BadRow { problem: "trip {row.trip_id} isn't in the timetable" },
      origin: timetable.origin(row.service_day),
    }

    // With two buses on a trip, a later tap on one could be at an earlier stop than the other's.
    if drivers.get(assignment.dated_trip()) is some(vehicle) {
      if vehicle == row.vehicle { return }
      fail BadRow { problem: "vehicle {vehicle} already has trip {row.trip_id} on that day" }
    }

    drivers[assignment.dated_trip()] = row.vehicle
    by_vehicle.get_or_insert(row.vehicle, []).push(assignment)
  })

  for _, edit assignments in by_vehicle {
    assignments.sort_by(each => (each.departs(), each.arrives()))
  }

  by_vehicle
}

fn read_clocks(folder: Path, local: Zone) -> Map<Text, ReaderClock> {
  var by_vehicle = Map<Text, List<Check>>()
  each_row<ClockRow>(folder, "clocks.csv", row => {
    actual = time_in_row(row.checked_at, local)
    by_vehicle.get_or_insert(row.vehicle, [])
      .push(Check { actual, shown: actual + row.seconds_fast })
  })

  var clocks = Map<Text, ReaderClock>()
  for vehicle, checks in by_vehicle {
    edit clock = clocks.get_or_insert(vehicle, ReaderClock.new())
    for check in checks.sorted_by(each => each.actual) {
      if clock.add(check) { continue }
      problem = "vehicle {vehicle}'s clock doesn't move forward from one check to the next"
      fail BadFile { name: "clocks.csv", problem }
    }
  }

  clocks
}

// Returns each vehicle's door openings, in order of time.
fn read_doors(folder: Path, local: Zone) -> Map<Text, List<Opening>> {
  claim if succeeds {
    every _, openings in result { evidence.is_in_order(openings) }
  }

  var by_vehicle = Map<Text, List<Opening>>()
  each_row<DoorRow>(folder, "doors.csv", row => {
    invariant every _, openings in by_vehicle {
      every each in openings { each.opened <= each.closed }
    }

    opened = time_in_row(row.opened, local)
    closed = time_in_row(row.closed, local)
    if closed < opened { fail BadRow { problem: "the doors close before they open" } }
    opening = Opening { opened, closed, place: place.from_cells(row.lat, row.lon) }
    by_vehicle.get_or_insert(row.vehicle, []).push(opening)
  })

  for _, edit openings in by_vehicle { openings.sort_by(each => (each.opened, each.closed)) }

  by_vehicle
}

pub fn load(folder: Path) -> Records {
  schedule = timetable.load(folder)
  assigned = read_assignments(folder, schedule)
  var clocks = read_clocks(folder, schedule.zone), doors = read_doors(folder, schedule.zone)
  var vehicles = Map<Text, Vehicle>()
  for vehicle, assignments in assigned {
    invariant every _, openings in doors { evidence.is_in_order(openings) }

    vehicles[vehicle] = Vehicle {
      clock: clocks.swap_remove(vehicle) else ReaderClock.new(),
      timeline: estimate.timeline_of(assignments, doors.swap_remove(vehicle) else []),
    }
  }

  Records { zone: schedule.zone, vehicles }
}

pub fn Records.vehicle_count(self) -> Size { @vehicles.size }

// Takes the time that the vehicle's reader showed.
fn Vehicle.match_at(self, shown: Instant) -> Match? { @timeline.match_at(@clock.correct(shown)) }

// The timeline's rule holds for the times that the reader showed, too.
pub proof fn later_readings_never_map_to_earlier_stops(
  vehicle: Vehicle,
  first: Instant,
  then: Instant,
) {
  require first <= then
  claim if vehicle.match_at(first) is some(a) and vehicle.match_at(then) is some(b) {
    if a.service_day == b.service_day and a.trip_id == b.trip_id {
      a.stop_sequence <= b.stop_sequence
    }
  }

  // Correction keeps the two taps in order, and the timeline does the rest.
  reader_clock.correcting_keeps_taps_in_order(vehicle.clock, first, then)
  timeline.later_taps_never_map_to_earlier_stops(
    vehicle.timeline,
    vehicle.clock.correct(first),
    vehicle.clock.correct(then),
  )
}

pub fn Records.answer(self, tap: Tap) -> Answer {
  shown = instant.parse(tap.time, @zone) catch e {
    return :unmatched(match e {
      :not_a_time => :bad_tap
      :skipped => :skipped_time
      :repeated => :ambiguous_time
    })
  }

  vehicle = @vehicles.get(tap.vehicle) else return :unmatched(:unknown_vehicle)
  :matched(vehicle.match_at(shown) else return :unmatched(:not_in_service))
}
