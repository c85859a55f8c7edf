// When the timetable has a vehicle at each stop of its trips. A list of them all, in order, is its
// `plan`, and a `position` is an index into that.
import ./assignment { Assignment, is_layover }
import ./call { Call }
import ./instant { Instant, Seconds, hour, minute }
import ./opening { Opening, max_meters_from_stop }
import ./place { Place }

const max_early: Seconds = 30 * minute
pub const max_late: Seconds = 4 * hour

// The bus is on time if it's there between `from` and `until`. `slack` is all the waiting that the
// timetable has given the vehicle up to then.
pub data PlannedCall { call: Call, place: Place, from: Instant, until: Instant, slack: Seconds }

pub spec fn is_in_call_order(plan: [PlannedCall]) -> Bool {
  every i in 0..plan.size {
    every j in 0..i { plan[j].call.is_before(plan[i].call) }
  }
}

pub fn plan_calls(assignments: [Assignment]) -> List<PlannedCall> {
  claim every planned in result {
    planned.call.is_in(assignments)
      and identical(
        planned.place,
        assignments[planned.call.run].trip.stops[planned.call.stop].place,
      )
  }

  claim is_in_call_order(result)

  var plan = List<PlannedCall>(), slack = 0
  for run, assignment in assignments {
    var ready = assignment.starts_boarding()
    if run > 0 {
      free_at = min(assignments[run - 1].arrives(), assignment.departs())
      slack += assignment.departs() - free_at
      if is_layover(assignments[run - 1], assignment) { ready = free_at }
    }

    for stop, due in assignment.trip.stops {
      if stop > 0 { slack += due.departure - due.arrival }
      plan.push(PlannedCall {
        call: Call { run, stop },
        place: due.place,
        from: if stop == 0 { ready } else { assignment.origin + due.arrival },
        until: assignment.origin + due.departure,
        slack,
      })
    }
  }

  plan
}

// Negative if the bus is early.
pub fn PlannedCall.delay(self, at: Instant) -> Seconds { at - at.clamp(@from, @until) }

// Returns none if the opening can't have been at this call.
pub fn PlannedCall.meters_from(self, opening: Opening) -> Int? {
  if not (-max_early <= @delay(opening.opened) <= max_late) { return none }
  meters = @place.meters_to(try opening.place)
  if meters > F64(max_meters_from_stop + 1) { return none }  // Most are, and rounding is slow.
  meters.round().to_int(0, max_meters_from_stop)
}

// Returns the first position, at `from` or beyond, that the bus isn't yet too late for.
pub fn first_in_time(plan: [PlannedCall], from: Size, at: Instant) -> Size {
  var position = from
  while position < plan.size and plan[position].delay(at) > max_late { position += 1 }
  position
}

// Whether it's too soon for this call, and for every one after it.
pub fn PlannedCall.is_out_of_reach(self, at: Instant) -> Bool {
  @call.stop == 0 and @delay(at) < -max_early
}
