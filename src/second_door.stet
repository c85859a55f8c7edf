// Some buses log each door on its own row. One that lies wholly within another at the same stop
// says nothing new, so it's left out before any rule can take it for the bus's next opening.
import ./assignment { Assignment }
import ./evidence
import ./opening { Opening }
import ./place { Place, PlaceKey }

// Returns each place that the vehicle's trips stop at, once.
fn stops_of(assignments: [Assignment]) -> List<Place> {
  claim are_stops_of(result, assignments)

  var stops = Map<PlaceKey, Place>()
  for run, given in assignments {
    invariant every key, place in stops { key == place.key() }
    invariant every done in assignments[..run] {
      every stop in done.trip.stops { stops.has(stop.place.key()) }
    }

    for at, stop in given.trip.stops {
      invariant every key, place in stops { key == place.key() }
      invariant every done in given.trip.stops[..at] { stops.has(done.place.key()) }
      invariant every done in assignments[..run] {
        every each in done.trip.stops { stops.has(each.place.key()) }
      }

      stops[stop.place.key()] = stop.place
    }
  }

  stops.values()
}

// A door can stick open as the bus drives on, so the times alone aren't enough.
fn is_second_door(inner: Opening, outer: Opening, stops: [Place]) -> Bool {
  claim every assignments: List<Assignment> {
    if are_stops_of(stops, assignments) { result == is_second_door_of(inner, outer, assignments) }
  }

  if inner.opened < outer.opened or outer.closed < inner.closed { return false }
  here = inner.place else return true
  if not stops.any(stop => inner.is_near(stop)) { return outer.is_near(here) }
  stops.any(stop => inner.is_near(stop) and outer.is_near(stop))
}

// Returns one vehicle's log without its second doors.
pub fn leave_out(assignments: [Assignment], log: [Opening]) -> List<Opening> {
  proved require evidence.is_in_order(log)
  claim evidence.is_in_order(result)
  claim is_abridged_from(result, log, assignments)

  stops = stops_of(assignments)
  var kept = List<Opening>()
  for index, row in log {
    invariant is_abridged_from(kept, log[..index], assignments)

    if kept.last() is some(last) and is_second_door(row, last, stops) { continue }

    // Of those that open together, the shorter ones come first.
    while kept.last() is some(last) and is_second_door(last, row, stops) {
      invariant every each in kept {
        any earlier in log[..index] { identical(earlier, each) }
      }

      invariant every earlier in log[..index] {
        is_during(earlier, row) or any each in kept { is_during(earlier, each) }
      }

      invariant every done in 0..index {
        is_accounted_for(done, kept, log[..index + 1], assignments)
      }

      _ = kept.pop()
    }

    kept.push(row)
  }

  kept
}

// The rest is for the claims, and owes nothing to the code above.

spec fn is_during(inner: Opening, outer: Opening) -> Bool {
  outer.opened <= inner.opened and inner.closed <= outer.closed
}

spec fn is_stop_of(place: Place, assignments: [Assignment]) -> Bool {
  any given in assignments {
    any stop in given.trip.stops { identical(stop.place, place) }
  }
}

spec fn are_stops_of(places: [Place], assignments: [Assignment]) -> Bool {
  (every place in places { is_stop_of(place, assignments) }) and every given in assignments {
    every stop in given.trip.stops {
      any place in places { identical(stop.place, place) }
    }
  }
}

spec fn share_a_stop(a: Opening, b: Opening, assignments: [Assignment]) -> Bool {
  any given in assignments {
    any stop in given.trip.stops { a.is_near(stop.place) and b.is_near(stop.place) }
  }
}

spec fn is_at_no_stop(opening: Opening, assignments: [Assignment]) -> Bool {
  every given in assignments {
    every stop in given.trip.stops { not opening.is_near(stop.place) }
  }
}

// It lies within the other, and at the same stop. One with no fix is at any stop.
spec fn is_second_door_of(inner: Opening, outer: Opening, assignments: [Assignment]) -> Bool {
  opaque
  is_during(inner, outer)
    and if inner.place is some(here) {
      share_a_stop(inner, outer, assignments)
        or (is_at_no_stop(inner, assignments) and outer.is_near(here))
    }
}

// The row, or one that it's a second door of, is kept. Or else that one is in turn a second door of
// a row that's later than this one, so two rows can't excuse each other.
spec fn is_accounted_for(
  index: Int,
  openings: [Opening],
  log: [Opening],
  assignments: [Assignment],
) -> Bool {
  0 <= index < log.size and any outer in log {
    (identical(log[index], outer) or is_second_door_of(log[index], outer, assignments))
      and ((any kept in openings { identical(outer, kept) })
        or any later in index + 1..log.size { is_second_door_of(outer, log[later], assignments) })
  }
}

// No opening is made up, the doors are open at just the same times, and a row is only left out if
// it lies within another at the same stop.
pub spec fn is_abridged_from(
  openings: [Opening],
  log: [Opening],
  assignments: [Assignment],
) -> Bool {
  (every kept in openings {
    any row in log { identical(row, kept) }
  })
    and (every row in log {
      any kept in openings { is_during(row, kept) }
    })
    and every index in 0..log.size { is_accounted_for(index, openings, log, assignments) }
}
