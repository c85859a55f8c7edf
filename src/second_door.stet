// Some buses log each door on its own row. One that lies wholly within another at the same stop
// says nothing new, so it's left out before any rule can take it for the bus's next opening.
import ./assignment { Assignment }
import ./evidence
import ./opening { Opening }
import ./place { Place }

fn is_within(inner: Opening, outer: Opening) -> Bool {
  outer.opened <= inner.opened and inner.closed <= outer.closed
}

// A door can stick open as the bus drives on, so the times alone aren't enough.
fn is_at_same_stop(inner: Opening, outer: Opening, stops: Map<Text, Place>) -> Bool {
  here = inner.place else return true
  if not stops.any((_, stop) => inner.is_near(stop)) { return outer.is_near(here) }
  stops.any((_, stop) => inner.is_near(stop) and outer.is_near(stop))
}

// No opening is made up, and the doors are open at just the same times.
pub spec fn is_abridged_from(openings: [Opening], log: [Opening]) -> Bool {
  (every kept in openings {
    any row in log { identical(row, kept) }
  })
    and every row in log {
      any kept in openings { is_within(row, kept) }
    }
}

// Returns one vehicle's log without its second doors.
pub fn leave_out(assignments: [Assignment], log: [Opening]) -> List<Opening> {
  proved require evidence.is_in_order(log)
  claim evidence.is_in_order(result)
  claim is_abridged_from(result, log)

  var stops = Map<Text, Place>()
  for given in assignments {
    for stop in given.trip.stops { stops[stop.stop_id] = stop.place }
  }

  var kept = List<Opening>()
  for row in log {
    if kept.last() is some(last) and is_within(row, last) and is_at_same_stop(row, last, stops) {
      continue
    }

    // Of those that open together, the shorter ones come first.
    while kept.last() is some(last) and is_within(last, row) and is_at_same_stop(last, row, stops) {
      _ = kept.pop()
    }

    kept.push(row)
  }

  kept
}
