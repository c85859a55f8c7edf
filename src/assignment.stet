// A trip that a vehicle was given to drive.
import time
import ./instant { Instant, Seconds, hour, minute }
import ./timetable { Trip }

const max_layover: Seconds = 2 * hour

// How long before its departure a bus that's entering service takes passengers.
const boarding_lead: Seconds = 30 * minute

// The trip's times count from `origin`.
pub data Assignment { service_day: time.Date, trip: Frozen<Trip>, origin: Instant }

// A trip's id comes round again on each day that it's in service.
pub data DatedTrip { service_day: time.Date, trip_id: Text }

pub fn Assignment.dated_trip(self) -> DatedTrip {
  DatedTrip { service_day: @service_day, trip_id: @trip.id }
}

pub fn Assignment.departs(self) -> Instant { @origin + @trip.stops[0].departure }

pub fn Assignment.starts_boarding(self) -> Instant { @departs() - boarding_lead }

pub fn Assignment.arrives(self) -> Instant { @origin + @trip.stops[@trip.stops.size - 1].arrival }

// Whether the bus waits in service between two of its trips. It may do so from one service day to
// the next.
pub fn is_layover(arriving: Assignment, departing: Assignment) -> Bool {
  departing.departs() - arriving.arrives() <= max_layover
}

pub fn has_layover_after(assignments: [Assignment], run: Size) -> Bool {
  run < assignments.size - 1 and is_layover(assignments[run], assignments[run + 1])
}

// Service days don't come into it, since one day's 25:30 trip leaves after the next day's 0:30.
pub spec fn are_in_order(assignments: [Assignment]) -> Bool {
  every i in 0..assignments.size {
    every j in 0..i {
      assignments[j].origin + assignments[j].trip.stops[0].departure
        <= assignments[i].origin + assignments[i].trip.stops[0].departure
    }
  }
}
