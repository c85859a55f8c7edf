// What one vehicle's timetable and door log say about where it was. The rules are claimed in these
// terms, which owe nothing to the estimates, so a bad estimate can't satisfy them.
import ./align { Call, Opening }
import ./answer { Match }
import ./assignment { Assignment }
import ./instant { Instant }

// `calls` says where the alignment put each opening.
pub spec data Evidence { trips: List<Assignment>, openings: List<Opening>, calls: List<Call?> }

pub spec fn is_in_order(openings: [Opening]) -> Bool {
  every i in 0..openings.size {
    openings[i].opened <= openings[i].closed
      and every j in 0..i { openings[j].opened <= openings[i].opened }
  }
}

pub spec fn Evidence.is_valid(self) -> Bool {
  is_in_order(@openings) and align.is_alignment(@calls, @trips, @openings)
}

pub spec fn Evidence.call_of(self, opening: Int) -> Call? {
  if 0 <= opening < @calls.size { @calls[opening] } else { none }
}

pub spec fn Evidence.has_opening(self, call: Call, opened: Instant, closed: Instant) -> Bool {
  any i, opening in @openings {
    @call_of(i) == call and opening.opened == opened and opening.closed == closed
  }
}

// Whether the match has this call's service day, trip and stop.
pub spec fn Evidence.names(self, found: Match, call: Call) -> Bool {
  if not call.is_in(@trips) { return false }
  assignment = @trips[call.run]
  found.service_day == assignment.service_day
    and found.trip_id == assignment.trip.id
    and found.stop_id == assignment.trip.stops[call.stop].stop_id
    and found.stop_sequence == assignment.trip.stops[call.stop].sequence
}

// A match is only observed if the log has the doors open near its stop, within 15 seconds.
pub spec fn Evidence.keeps_observed_rule(self, at: Instant, answer: Match?) -> Bool {
  if answer is some(found) and found.basis == :observed {
    any i, opening in @openings {
      @call_of(i) is some(call)
        and @names(found, call)
        and opening.is_near(@trips[call.run].trip.stops[call.stop].place)
        and opening.opened - 15 <= at <= opening.closed + 15
    }
  }
}

// Whether a tap at this true time may get this answer, which is none for out of service.
pub spec fn Evidence.allows(self, at: Instant, answer: Match?) -> Bool {
  @keeps_observed_rule(at, answer)
}
