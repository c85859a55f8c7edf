// All that the server knows, which is read from the data folder when it starts.
import csv { Csv }
import time
import zone { Zone }
import ./answer { Answer, Tap }
import ./assignment { Assignment, DatedTrip }
import ./data_file { BadRow, each_row }
import ./estimate
import ./instant
import ./timeline { Timeline }
import ./timetable { Id, Timetable }

pub type Records { zone: Zone, vehicles: Map<Text, Timeline> }

data AssignmentRow is Csv { service_day: time.Date, vehicle: Id, trip_id: Id }

// Returns each vehicle's trips, in order of departure.
fn read_assignments(folder: Path, timetable: Timetable) -> Map<Text, List<Assignment>> {
  var by_vehicle = Map<Text, List<Assignment>>(), drivers = Map<DatedTrip, Text>()
  each_row<AssignmentRow>(folder, "assignments.csv", row => {
    assignment = Assignment {
      service_day: row.service_day,
      trip: timetable.trips.get(row.trip_id)
        else fail BadRow { problem: "trip {row.trip_id} isn't in the timetable" },
      origin: timetable.origin(row.service_day),
    }

    // With two buses on a trip, a later tap on one could be at an earlier stop than the other's.
    if drivers.get(assignment.dated_trip()) is some(vehicle) {
      if vehicle == row.vehicle { return }
      fail BadRow { problem: "vehicle {vehicle} already has trip {row.trip_id} on that day" }
    }

    drivers[assignment.dated_trip()] = row.vehicle
    by_vehicle.get_or_insert(row.vehicle, []).push(assignment)
  })

  for _, edit assignments in by_vehicle {
    assignments.sort_by(each => (each.departs(), each.arrives()))
  }

  by_vehicle
}

pub fn load(folder: Path) -> Records {
  schedule = timetable.load(folder)
  var vehicles = Map<Text, Timeline>()
  for vehicle, assignments in read_assignments(folder, schedule) {
    vehicles[vehicle] = estimate.timeline_of(assignments)
  }

  Records { zone: schedule.zone, vehicles }
}

pub fn Records.vehicle_count(self) -> Size { @vehicles.size }

pub fn Records.answer(self, tap: Tap) -> Answer {
  at = instant.parse(tap.time, @zone) catch e {
    return :unmatched(match e {
      :not_a_time => :bad_tap
      :skipped => :skipped_time
      :repeated => :ambiguous_time
    })
  }

  timeline = @vehicles.get(tap.vehicle) else return :unmatched(:unknown_vehicle)
  :matched(timeline.match_at(at) else return :unmatched(:not_in_service))
}
