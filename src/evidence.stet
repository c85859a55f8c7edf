// What one vehicle's timetable and door log say about where it was. The rules are claimed in these
// terms, which owe nothing to the estimates, so a bad estimate can't satisfy them.
import ./answer { Match }
import ./assignment { Assignment }
import ./call { Call, moves_forward }
import ./instant { Instant }
import ./opening { Opening }

// `calls` says where each opening was put, by its place or else by its time.
pub data Evidence { assignments: List<Assignment>, openings: List<Opening>, calls: List<Call?> }

pub spec fn is_in_order(openings: [Opening]) -> Bool {
  every i in 0..openings.size {
    openings[i].opened <= openings[i].closed
      and every j in 0..i { openings[j].opened <= openings[i].opened }
  }
}

pub spec fn Evidence.is_valid(self) -> Bool {
  assignment.are_in_order(@assignments)
    and is_in_order(@openings)
    and @calls.size == @openings.size
    and moves_forward(@calls)
    and every found in @calls {
      if found is some(call) { call.is_in(@assignments) }
    }
}

pub spec fn Evidence.call_of(self, opening: Int) -> Call? {
  if 0 <= opening < @calls.size { @calls[opening] } else { none }
}

pub spec fn Evidence.is_near(self, opening: Opening, call: Call) -> Bool {
  call.is_in(@assignments) and opening.is_near(@assignments[call.run].trip.stops[call.stop].place)
}

pub spec fn Evidence.has_sighting(self, call: Call, opened: Instant, closed: Instant) -> Bool {
  any i, opening in @openings {
    @call_of(i) == call
      and @is_near(opening, call)
      and opening.opened == opened
      and opening.closed == closed
  }
}

pub spec fn Evidence.last_call(self, run: Size) -> Call {
  require run < @assignments.size

  Call { run, stop: @assignments[run].trip.stops.size - 1 }
}

// When the timetable has the bus leave this trip's first stop.
pub spec fn Evidence.departs(self, run: Size) -> Int {
  require run < @assignments.size

  @assignments[run].origin + @assignments[run].trip.stops[0].departure
}

// When the timetable has the bus reach this trip's last stop.
pub spec fn Evidence.arrives(self, run: Size) -> Int {
  require run < @assignments.size

  @assignments[run].origin + @assignments[run].trip.stops[@last_call(run).stop].arrival
}

// Whether the timetable has the next trip leave within two hours of this one's arrival.
pub spec fn Evidence.has_layover_after(self, run: Size) -> Bool {
  run + 1 < @assignments.size and @departs(run + 1) - @arrives(run) <= 7200
}

// Whether a bus that has finished this trip by then is waiting for its next one. However long the
// gap, it is for the last 30 minutes.
pub spec fn Evidence.awaits_next_trip(self, run: Size, at: Int) -> Bool {
  @has_layover_after(run) or (run + 1 < @assignments.size and @departs(run + 1) - 1800 <= at)
}

// A layover follows this trip, and the doors are open near its last stop for over two minutes,
// until it's due in or later. No later opening on the way there is away from that stop.
pub spec fn Evidence.is_layover_opening(self, index: Size, run: Size) -> Bool {
  if index >= @openings.size or not @has_layover_after(run) { return false }
  (opening, terminal) = (@openings[index], @last_call(run))
  @is_near(opening, terminal)
    and opening.closed - opening.opened > 120
    and opening.closed >= @arrives(run)
    and every i, later in @openings {
      if index < i and @call_of(i) is some(call) and call.is_before(terminal) {
        later.place is none or @is_near(later, terminal)
      }
    }
}

// No layover's opening was put at a middle stop of the arriving trip.
pub spec fn Evidence.misplaces_no_layover(self) -> Bool {
  every i in 0..@openings.size {
    if @call_of(i) is some(call) and @is_layover_opening(i, call.run) {
      call.stop == 0 or call == @last_call(call.run)
    }
  }
}

// An opening keeps its call, unless that's past a trip's first stop and the layover has begun.
pub spec fn Evidence.may_settle_at(self, index: Size, settled: Call?) -> Bool {
  if settled == @call_of(index) { return true }
  call = @call_of(index) else return false
  call.stop > 0
    and @has_layover_after(call.run)
    and (settled == @last_call(call.run) or settled == Call { run: call.run + 1, stop: 0 })
    and any first in 0..=index {
      @is_layover_opening(first, call.run)
        and if @call_of(first) is some(began) { Call { run: call.run, stop: 0 }.is_before(began) }
    }
}

// Each opening that has a call keeps it in `calls`, unless it goes to a layover.
pub spec fn Evidence.is_kept_in(self, calls: [Call?]) -> Bool {
  every i, call in calls { @call_of(i) is none or @may_settle_at(i, call) }
}

// The doors had opened at this call or a later one by then.
pub spec fn Evidence.is_seen_by(self, call: Call, at: Int) -> Bool {
  any i, opening in @openings {
    @call_of(i) is some(seen) and not seen.is_before(call) and opening.opened <= at
  }
}

// The doors had yet to close for the last time at this call, and hadn't opened at a later one.
pub spec fn Evidence.is_seen_until(self, call: Call, at: Int) -> Bool {
  (any i, opening in @openings { @call_of(i) == call and at <= opening.closed })
    and every i, opening in @openings {
      if @call_of(i) is some(seen) and call.is_before(seen) { at < opening.opened }
    }
}

// A layover follows this trip, and no opening is at either end of it.
pub spec fn Evidence.has_unlogged_layover_after(self, run: Size) -> Bool {
  @has_layover_after(run) and every i in 0..@openings.size {
    @call_of(i) != @last_call(run) and @call_of(i) != Call { run: run + 1, stop: 0 }
  }
}

// How long slow tappers at this call may put off a layover, once its doors have closed.
pub spec fn Evidence.grace_at(self, call: Call) -> Int {
  if not @has_unlogged_layover_after(call.run) { return 120 }
  min(max(@assignments[call.run].trip.time_to_finish(call.stop), 30), 120)
}

// The trip is due at its last stop by then. Driving at the timetable's speed also gets the bus
// there from each of its openings so far, and from its previous trip. Slow tappers have had their
// time.
pub spec fn Evidence.is_due_in(self, run: Size, at: Int) -> Bool {
  require run < @assignments.size
  decreases run

  trip = @assignments[run].trip
  @arrives(run) <= at
    and (every i, opening in @openings {
      if @call_of(i) is some(call) and call.run <= run {
        to_go = if call.run == run { trip.time_to_finish(call.stop) } else { 0 }
        opening.closed + max(to_go, @grace_at(call)) <= at
      }
    })
    and (run == 0
      or @is_due_in(run - 1, at - trip.time_to_finish(0) - @assignments[run - 1].trip.final_wait()))
}

// The trip isn't due out yet. Leaving then, at the timetable's speed, the bus would also be over 15
// seconds early for each opening that's further on.
pub spec fn Evidence.is_yet_to_leave(self, run: Size, at: Int) -> Bool {
  require run < @assignments.size

  at < @departs(run) and every i, opening in @openings {
    if @call_of(i) is some(call) and Call { run, stop: 0 }.is_before(call) {
      drive = if call.run == run { @assignments[run].trip.time_between(0, call.stop) } else { 0 }
      at + drive < opening.opened - 15
    }
  }
}

// The trip isn't due at its last stop yet, and no opening puts the bus on course to be there within
// 15 seconds.
pub spec fn Evidence.is_yet_to_arrive(self, run: Size, at: Int) -> Bool {
  require run < @assignments.size

  at < @arrives(run) and every i, opening in @openings {
    if @call_of(i) is some(call) and Call { run, stop: 0 }.is_before(call) {
      to_go = if call.run == run { @assignments[run].trip.time_to_finish(call.stop) } else { 0 }
      at < opening.opened - 15 + to_go
    }
  }
}

// The bus has been seen on the trip, or it's due out and has had time to finish the one before.
pub spec fn Evidence.has_begun(self, run: Size, at: Int) -> Bool {
  require run < @assignments.size

  @is_seen_by(Call { run, stop: 0 }, at)
    or (@departs(run) <= at and (run == 0 or @is_due_in(run - 1, at)))
}

pub spec fn Evidence.is_unfinished(self, run: Size, at: Int) -> Bool {
  require run < @assignments.size

  @is_yet_to_arrive(run, at)
    or any stop in 0..@last_call(run).stop { @is_seen_until(Call { run, stop }, at) }
}

// The bus has finished this trip and hasn't left on the next, by the log or by the timetable.
pub spec fn Evidence.is_in_layover_after(self, run: Size, at: Int) -> Bool {
  if not @awaits_next_trip(run, at) { return false }
  arrival = @last_call(run)
  is_in = @is_seen_by(arrival, at) or @is_due_in(run, at)
  is_waiting = @is_seen_until(arrival, at)
    or @is_seen_until(Call { run: run + 1, stop: 0 }, at)
    or @is_yet_to_leave(run + 1, at)
  is_in and is_waiting
}

// Whether the match has this call's service day, trip and stop.
pub spec fn Evidence.names(self, found: Match, call: Call) -> Bool {
  if not call.is_in(@assignments) { return false }
  assignment = @assignments[call.run]
  found.service_day == assignment.service_day
    and found.trip_id == assignment.trip.id
    and found.stop_id == assignment.trip.stops[call.stop].stop_id
    and found.stop_sequence == assignment.trip.stops[call.stop].sequence
}

// Whether the match has this call, or the one that gets its taps if nobody may board there.
pub spec fn Evidence.names_boarding_for(self, found: Match, call: Call) -> Bool {
  call.is_in(@assignments)
    and @names(found, Call { ..call, stop: @assignments[call.run].trip.boarding_stop(call.stop) })
}

// A match is only observed if the log has the doors open near its stop, within 15 seconds.
pub spec fn Evidence.keeps_observed_rule(self, at: Instant, answer: Match?) -> Bool {
  if answer is some(found) and found.basis == :observed {
    any i, opening in @openings {
      @call_of(i) is some(call)
        and @names(found, call)
        and @is_near(opening, call)
        and opening.opened - 15 <= at <= opening.closed + 15
    }
  }
}

// A tap at open doors has their stop, and so its trip's service day, and is observed if they were
// near it. That leaves out a last stop where the bus awaits its next trip, and doors that are
// logged as open after the bus has moved on. If nobody may board there, the tap is moved.
pub spec fn Evidence.keeps_open_door_rule(self, at: Instant, answer: Match?) -> Bool {
  every i, opening in @openings {
    if @call_of(i) is some(call)
        and opening.opened <= at <= opening.closed
        and @is_seen_until(call, at)
        and not (@awaits_next_trip(call.run, at) and call == @last_call(call.run)) {
      answer is some(found)
        and @names_boarding_for(found, call)
        and if @names(found, call) and @is_near(opening, call) { found.basis == :observed }
    }
  }
}

// Once the bus is in, and until it leaves again, a tap is at the departing trip's first stop, or
// the first where riders may board.
pub spec fn Evidence.keeps_layover_rule(self, at: Instant, answer: Match?) -> Bool {
  every run, _ in @assignments {
    if @is_in_layover_after(run, at) {
      answer is some(found) and @names_boarding_for(found, Call { run: run + 1, stop: 0 })
    }
  }
}

// Once a trip has begun, and until it ends, a tap has that trip and its service day.
pub spec fn Evidence.keeps_service_day_rule(self, at: Instant, answer: Match?) -> Bool {
  every run, assignment in @assignments {
    if @has_begun(run, at) and @is_unfinished(run, at) {
      answer is some(found)
        and found.trip_id == assignment.trip.id
        and found.service_day == assignment.service_day
    }
  }
}

// No tap is at a stop where nobody may board, if its trip has one where riders may.
pub spec fn Evidence.keeps_boarding_rule(self, answer: Match?) -> Bool {
  if answer is some(found) {
    any run, given in @assignments {
      any stop in 0..given.trip.stops.size {
        @names(found, Call { run, stop })
          and if given.trip.has_boarding() { given.trip.may_board(stop) }
      }
    }
  }
}

// Whether a tap at this true time may get this answer, which is none for out of service.
pub spec fn Evidence.allows(self, at: Instant, answer: Match?) -> Bool {
  @keeps_observed_rule(at, answer)
    and @keeps_open_door_rule(at, answer)
    and @keeps_layover_rule(at, answer)
    and @keeps_service_day_rule(at, answer)
    and @keeps_boarding_rule(answer)
}

// The rules aren't empty. With no door log and no trips that overlap, they cover every second of
// each trip and each layover in the timetable, and the last 30 minutes of a longer gap.
pub proof fn rules_cover_the_whole_timetable(known: Evidence, run: Size, at: Int) {
  require known.openings.is_empty() and run < known.assignments.size
  require every i in 1..known.assignments.size {
    known.arrives(i - 1) + known.assignments[i - 1].trip.final_wait() <= known.departs(i)
  }

  claim if known.departs(run) <= at < known.arrives(run) {
    known.has_begun(run, at) and known.is_unfinished(run, at)
  }

  claim if known.awaits_next_trip(run, at) and known.arrives(run) <= at < known.departs(run + 1) {
    known.is_in_layover_after(run, at)
  }

  claim if known.arrives(run) <= at { known.is_due_in(run, at) }

  if run > 0 {
    spec taken =
      known.assignments[run].trip.time_to_finish(0) + known.assignments[run - 1].trip.final_wait()
    rules_cover_the_whole_timetable(known, run - 1, at)
    rules_cover_the_whole_timetable(known, run - 1, at - taken)
  }
}
