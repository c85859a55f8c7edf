// One row of a vehicle's door log, and whether it was at a stop.
import ./instant { Instant }
import ./place { Place }

pub const max_meters_from_stop = 75

// `place` is none if the bus had no fix on its position.
pub data Opening { opened: Instant, closed: Instant, place: Place? }

pub fn are_near(stop: Place, other: Place) -> Bool {
  // Many claims rest on this one. It has its own copy of README.md's figure, so that changing the
  // constant can't quietly change what they say.
  claim result == (stop.meters_to(other).round() <= 75.0)

  stop.meters_to(other).round() <= F64(max_meters_from_stop)
}

pub fn Opening.is_near(self, stop: Place) -> Bool { @place is some(bus) and are_near(stop, bus) }
