// Keeps a bus that leaves on time off earlier trips. One that's a whole trip late leaves just the
// same record, so each on-time departure is weighed against how late the bus already was. That
// differs from path to path of the search, and each keeps it as its `Lateness`.
import ./assignment { Assignment }
import ./call { Call }
import ./instant { Instant, Seconds, minute }
import ./opening { Opening, are_near }
import ./place { Place }
import ./planned_call { PlannedCall, max_late }
import ./score { points_per_opening }

const on_time_margin: Seconds = 2 * minute

// How much time a bus can have lost since it was last seen, and still be taken for a late one.
const max_unseen_loss: Seconds = 10 * minute

// An earlier trip's call at the same place, and how late the bus was if it was really there.
data Pass { call: Call, delay: Seconds }

// The doors closed on time at `place`, the first stop of this run, and next opened on time further
// along it. `opening` is the index of the one at the first stop.
pub type Departure { run: Size, pub readonly opening: Size, place: Place, passes: List<Pass> }

fn is_on_time(at: Instant, from: Instant, until: Instant) -> Bool {
  from - on_time_margin <= at <= until + on_time_margin
}

// `later` has the openings after one at the trip's first stop. One with no fix isn't elsewhere.
fn goes_on_in_time(assignment: Assignment, later: [Opening]) -> Bool {
  stops = assignment.trip.stops
  next = later.first_where(each => each.place is not none and not each.is_near(stops[0].place))
    else return false
  stops[1..].any(due => {
    is_on_time(next.opened, assignment.origin + due.arrival, assignment.origin + due.departure)
      and next.is_near(due.place)
  })
}

fn passes_in(earlier: [Assignment], opening: Opening) -> List<Pass> {
  var passes = List<Pass>()
  for run, assignment in reverse earlier {
    if opening.opened - assignment.arrives() > max_late { break }
    for stop, due in assignment.trip.stops {
      delay = opening.closed - assignment.origin - due.departure
      if opening.is_near(due.place) { passes.push(Pass { call: Call { run, stop }, delay }) }
    }
  }

  passes
}

// Returns the log's on-time departures, in order of their openings.
pub fn on_time(assignments: [Assignment], openings: [Opening]) -> List<Departure> {
  var found = List<Departure>()
  for index, opening in openings {
    first = assignments.partition_point(each => each.departs() + on_time_margin < opening.closed)
    for run in first..assignments.size {
      assignment = assignments[run]
      if not is_on_time(opening.closed, assignment.departs(), assignment.departs()) { break }
      place = assignment.trip.stops[0].place
      if opening.is_near(place) and goes_on_in_time(assignment, openings[index + 1..]) {
        passes = passes_in(assignments[..run], opening)
        found.push(Departure { run, opening: index, place, passes })
      }
    }
  }

  found
}

// Returns those that began with this opening or an earlier one.
pub fn up_to(departures: [Departure], index: Size) -> [Departure] {
  departures[..departures.partition_point(each => each.opening <= index)]
}

// Whether the departure's opening or a later one may be put at this call. It can only be on an
// earlier trip if the bus was already about that late, where it was last seen before this stop.
fn Departure.allows(self, call: Call, earlier_delay: Seconds?) -> Bool {
  if call.run >= @run { return true }
  seen = earlier_delay else return false
  @passes.any(pass => pass.call <= call and pass.delay <= seen + max_unseen_loss)
}

// How late the bus left a stop.
data Seen { stop: Place, delay: Seconds }

// All that a path has to remember for this rule.
pub type Lateness {
  last: Seen? = none,
  earlier_delay: Seconds? = none,  // at the last stop elsewhere
  stands: Size = 0,                // how many the path has
  departures: Size = 0,            // how many there are up to its last stand
}

pub fn Lateness.new() -> Lateness { Lateness {} }

// Returns how late the bus was where it was last seen before this stop, if it was seen.
fn Lateness.before(self, stop: Place) -> Seconds? {
  last = try @last
  if are_near(last.stop, stop) { @earlier_delay } else { last.delay }
}

// `passed` has the departures so far. Each one since the path's last stand has a say, so leaving
// out their openings is no way around them.
pub fn Lateness.may_reach(self, call: Call, passed: [Departure]) -> Bool {
  passed[@departures..].all(each => each.allows(call, @before(each.place)))
}

// Returns what the path remembers once it has gone on to this call, and left it at this time.
pub fn Lateness.after(self, planned: PlannedCall, left: Instant, passed: [Departure]) -> Lateness {
  Lateness {
    last: Seen { stop: planned.place, delay: planned.delay(left) },
    earlier_delay: @before(planned.place),
    stands: @stands + 1,
    departures: passed.size,
  }
}

// A path can make the bus late by leaving openings out. If that has put it well behind the best one
// when a departure comes, it isn't what the log has so far, and its delay excuses nothing.
pub fn Lateness.forget_if_unlikely(edit self, best: Lateness, points_behind: Int) {
  if @stands < best.stands and points_behind > points_per_opening {
    @last = none
    @earlier_delay = none
  }
}

// Returns the first position, at `from` or beyond, that this departure lets any of the paths reach.
// That only saves time, since `may_reach` would refuse those before it.
pub fn Departure.first_reachable(self, plan: [PlannedCall], from: Size, paths: [Lateness]) -> Size {
  latest = paths.filter_map(each => each.before(@place)).max()
  var position = from
  while position < plan.size and not @allows(plan[position].call, latest) { position += 1 }
  position
}
