// Says where in its work a vehicle was. A list that's named `calls` has one for each of its door
// openings, or none where that opening is at no stop.
import ./assignment { Assignment }
import ./opening { Opening }

// One stop of one trip, as their positions in the vehicle's assignments and in that trip.
pub data Call { run: Size, stop: Size }

pub Call is Ordered

pub spec fn Call.is_before(self, other: Call) -> Bool {
  @run < other.run or (@run == other.run and @stop < other.stop)
}

pub spec fn Call.is_in(self, assignments: [Assignment]) -> Bool {
  @run < assignments.size and @stop < assignments[@run].trip.stops.size
}

pub spec fn moves_forward(calls: [Call?]) -> Bool {
  every i in 0..calls.size {
    if calls[i] is some(call) {
      every j in 0..i {
        if calls[j] is some(earlier) { not call.is_before(earlier) }
      }
    }
  }
}

// `calls` puts each opening at a stop that it was near, or at none, and the bus never goes back.
pub spec fn is_alignment(calls: [Call?], assignments: [Assignment], openings: [Opening]) -> Bool {
  calls.size == openings.size and moves_forward(calls) and every i in 0..calls.size {
    if calls[i] is some(call) {
      call.is_in(assignments)
        and openings[i].is_near(assignments[call.run].trip.stops[call.stop].place)
    }
  }
}
