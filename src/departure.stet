// Finds the trips that the door log has leaving on time. A bus that's a whole trip late leaves just
// the same record, so the alignment weighs each one against how late the bus already was.
import ./assignment { Assignment }
import ./call { Call }
import ./instant { Instant, Seconds, minute }
import ./opening { Opening }
import ./place { Place }
import ./planned_call { max_late }

const on_time_margin: Seconds = 2 * minute

// How much time a bus can have lost since it was last seen, and still be taken for a late one.
const max_unseen_loss: Seconds = 10 * minute

// An earlier trip's call at the same place, and how late the bus was if it was really there.
data Pass { call: Call, delay: Seconds }

// The doors closed on time at `place`, the first stop of this run, and next opened on time further
// along it. `opening` is the position of the one at the first stop.
pub type Departure {
  run: Size,
  pub readonly opening: Size,
  pub readonly place: Place,
  passes: List<Pass>,
}

// Whether that opening or a later one may be put at this call. It can only be on an earlier trip if
// the bus was already about that late, where it was last seen before this stop.
pub fn Departure.allows(self, call: Call, earlier_delay: Seconds?) -> Bool {
  if call.run >= @run { return true }
  seen = earlier_delay else return false
  @passes.any(pass => pass.call <= call and pass.delay <= seen + max_unseen_loss)
}

fn is_on_time(at: Instant, from: Instant, until: Instant) -> Bool {
  from - on_time_margin <= at <= until + on_time_margin
}

// `later` has the openings after one at the trip's first stop. One with no fix isn't elsewhere.
fn goes_on_in_time(assignment: Assignment, later: [Opening]) -> Bool {
  stops = assignment.trip.stops
  next = later.first_where(each => each.place is not none and not each.is_near(stops[0].place))
    else return false
  stops[1..].any(due => {
    is_on_time(next.opened, assignment.origin + due.arrival, assignment.origin + due.departure)
      and next.is_near(due.place)
  })
}

fn passes_in(earlier: [Assignment], opening: Opening) -> List<Pass> {
  var passes = List<Pass>()
  for run, assignment in reverse earlier {
    if opening.opened - assignment.arrives() > max_late { break }
    for stop, due in assignment.trip.stops {
      delay = opening.closed - assignment.origin - due.departure
      if opening.is_near(due.place) { passes.push(Pass { call: Call { run, stop }, delay }) }
    }
  }

  passes
}

// They're in order of their openings.
pub fn on_time(assignments: [Assignment], openings: [Opening]) -> List<Departure> {
  var found = List<Departure>()
  for index, opening in openings {
    first = assignments.partition_point(each => each.departs() + on_time_margin < opening.closed)
    for run in first..assignments.size {
      assignment = assignments[run]
      if not is_on_time(opening.closed, assignment.departs(), assignment.departs()) { break }
      place = assignment.trip.stops[0].place
      if opening.is_near(place) and goes_on_in_time(assignment, openings[index + 1..]) {
        passes = passes_in(assignments[..run], opening)
        found.push(Departure { run, opening: index, place, passes })
      }
    }
  }

  found
}
