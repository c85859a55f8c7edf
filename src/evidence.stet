// What one vehicle's timetable and door log say about where it was. The rules are claimed in these
// terms, which owe nothing to the estimates, so a bad estimate can't satisfy them.
import ./align { Call, Opening }
import ./answer { Match }
import ./assignment { Assignment }
import ./instant { Instant }

// `calls` says where the alignment put each opening.
pub data Evidence { trips: List<Assignment>, openings: List<Opening>, calls: List<Call?> }

pub spec fn is_in_order(openings: [Opening]) -> Bool {
  every i in 0..openings.size {
    openings[i].opened <= openings[i].closed
      and every j in 0..i { openings[j].opened <= openings[i].opened }
  }
}

pub spec fn Evidence.is_valid(self) -> Bool {
  is_in_order(@openings) and align.is_alignment(@calls, @trips, @openings)
}

pub spec fn Evidence.call_of(self, opening: Int) -> Call? {
  if 0 <= opening < @calls.size { @calls[opening] } else { none }
}

pub spec fn Evidence.has_opening(self, call: Call, opened: Instant, closed: Instant) -> Bool {
  any i, opening in @openings {
    @call_of(i) == call and opening.opened == opened and opening.closed == closed
  }
}

pub spec fn Evidence.last_call(self, run: Size) -> Call {
  require run < @trips.size

  Call { run, stop: @trips[run].trip.stops.size - 1 }
}

// When the timetable has the bus leave this trip's first stop.
pub spec fn Evidence.departs(self, run: Size) -> Int {
  require run < @trips.size

  @trips[run].origin + @trips[run].trip.stops[0].departure
}

// When the timetable has the bus reach this trip's last stop.
pub spec fn Evidence.arrives(self, run: Size) -> Int {
  require run < @trips.size

  @trips[run].origin + @trips[run].trip.stops[@last_call(run).stop].arrival
}

// Whether the timetable has the next trip leave within two hours of this one's arrival.
pub spec fn Evidence.has_layover_after(self, run: Size) -> Bool {
  run + 1 < @trips.size and @departs(run + 1) - @arrives(run) <= 7200
}

// The doors had opened at this call or a later one by then.
pub spec fn Evidence.is_seen_by(self, call: Call, at: Int) -> Bool {
  any i, opening in @openings {
    @call_of(i) is some(seen) and not seen.is_before(call) and opening.opened <= at
  }
}

// The doors had yet to close for the last time at this call, and hadn't opened at a later one.
pub spec fn Evidence.is_seen_until(self, call: Call, at: Int) -> Bool {
  (any i, opening in @openings { @call_of(i) == call and at <= opening.closed })
    and every i, opening in @openings {
      if @call_of(i) is some(seen) and call.is_before(seen) { at < opening.opened }
    }
}

// Whether the match has this call's service day, trip and stop.
pub spec fn Evidence.names(self, found: Match, call: Call) -> Bool {
  if not call.is_in(@trips) { return false }
  assignment = @trips[call.run]
  found.service_day == assignment.service_day
    and found.trip_id == assignment.trip.id
    and found.stop_id == assignment.trip.stops[call.stop].stop_id
    and found.stop_sequence == assignment.trip.stops[call.stop].sequence
}

// A match is only observed if the log has the doors open near its stop, within 15 seconds.
pub spec fn Evidence.keeps_observed_rule(self, at: Instant, answer: Match?) -> Bool {
  if answer is some(found) and found.basis == :observed {
    any i, opening in @openings {
      @call_of(i) is some(call)
        and @names(found, call)
        and opening.is_near(@trips[call.run].trip.stops[call.stop].place)
        and opening.opened - 15 <= at <= opening.closed + 15
    }
  }
}

// A tap at open doors is observed at their stop, and so has its trip's service day. That leaves out
// the last stop before a layover, and doors that are logged as open after the bus has moved on.
pub spec fn Evidence.keeps_open_door_rule(self, at: Instant, answer: Match?) -> Bool {
  every i, opening in @openings {
    if @call_of(i) is some(call)
        and opening.opened <= at <= opening.closed
        and @is_seen_until(call, at)
        and not (@has_layover_after(call.run) and call == @last_call(call.run)) {
      answer is some(found) and @names(found, call) and found.basis == :observed
    }
  }
}

// Once the bus is in, and until it leaves again, a tap is at the departing trip's first stop.
pub spec fn Evidence.keeps_layover_rule(self, at: Instant, answer: Match?) -> Bool {
  every run, _ in @trips {
    if @has_layover_after(run) {
      arrival = @last_call(run)
      departure = Call { run: run + 1, stop: 0 }
      is_in = @is_seen_by(arrival, at)
      is_waiting = @is_seen_until(arrival, at) or @is_seen_until(departure, at)
      if is_in and is_waiting { answer is some(found) and @names(found, departure) }
    }
  }
}

// Whether a tap at this true time may get this answer, which is none for out of service.
pub spec fn Evidence.allows(self, at: Instant, answer: Match?) -> Bool {
  @keeps_observed_rule(at, answer)
    and @keeps_open_door_rule(at, answer)
    and @keeps_layover_rule(at, answer)
}
