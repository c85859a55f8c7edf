// Why the timeline agrees with the timetable where the door log is silent.
part of estimate

// The bus can finish the trip by then, from its timetable, from each visit and from `free_at`.
spec fn can_finish_by(assignment: Assignment, visits: [Visit], free_at: Instant?, at: Int) -> Bool {
  trip = assignment.trip
  assignment.origin + trip.stops[trip.stops.size - 1].arrival <= at
    and (if free_at is some(free) { free + trip.time_to_finish(0) <= at })
    and every visit in visits { visit.stay.left + trip.time_to_finish(visit.call.stop) <= at }
}

spec fn leaves_after(assignment: Assignment, visits: [Visit], at: Int) -> Bool {
  trip = assignment.trip
  at < assignment.origin + trip.stops[0].departure and every visit in visits {
    if visit.call.stop > 0 {
      at + trip.time_between(0, visit.call.stop) < visit.stay.reached
    }
  }
}

spec fn arrives_after(assignment: Assignment, visits: [Visit], at: Int) -> Bool {
  trip = assignment.trip
  at < assignment.origin + trip.stops[trip.stops.size - 1].arrival and every visit in visits {
    if visit.call.stop > 0 {
      at < visit.stay.reached + trip.time_to_finish(visit.call.stop)
    }
  }
}

// The visits are at the trip's stops, in order.
spec fn are_along(visits: [Visit], assignment: Assignment) -> Bool {
  every i, visit in visits {
    visit.call.stop < assignment.trip.stops.size
      and visit.stay.reached <= visit.stay.left
      and every j in 0..i { visits[j].call.stop < visit.call.stop }
  }
}

// The stay at this stop keeps within those three limits. After the last visit, so does the arrival
// that it leads to.
spec fn Stay.is_on_course(
  self,
  stop: Size,
  assignment: Assignment,
  visits: [Visit],
  free_at: Instant?,
) -> Bool {
  trip = assignment.trip
  is_last = stop == trip.stops.size - 1
  is_past_visits = every visit in visits { visit.call.stop <= stop }
  arrival = if is_last { @reached } else { @left + trip.time_to_finish(stop) }
  (every at: Instant {
    if can_finish_by(assignment, visits, free_at, at) {
      @reached <= at
        and @left <= at + (if is_last { trip.final_wait() } else { 0 })
        and if is_past_visits { arrival <= at }
    }
  })
    and (every at: Instant {
      if stop <= 1 and leaves_after(assignment, visits, at) {
        at < @reached and (stop > 0 or at < @left)
      }
    })
    and every at: Instant {
      if is_past_visits and arrives_after(assignment, visits, at) { at < arrival }
    }
}

proof fn limits_hold_for_visits(visits: [Visit], free_at: Instant?, known: Evidence, run: Size) {
  require known.is_valid() and run < known.assignments.size and are_visits_on(visits, known, run)
  require is_free_in_time(free_at, known, run)

  spec assignment = known.assignments[run]
  claim are_along(visits, assignment)
  claim every at: Instant {
    if known.is_due_in(run, at) { can_finish_by(assignment, visits, free_at, at) }
  }

  claim every at: Instant {
    if known.is_yet_to_leave(run, at) { leaves_after(assignment, visits, at) }
  }

  claim every at: Instant {
    if known.is_yet_to_arrive(run, at) { arrives_after(assignment, visits, at) }
  }
}

// The bus is free for this trip as soon as the one before is due in, and any wait there is over.
spec fn is_free_in_time(free_at: Instant?, known: Evidence, run: Int) -> Bool {
  if free_at is some(free) {
    0 < run <= known.assignments.size
      and known.arrives(run - 1) >= Int.min_value()
      and every at: Instant {
        if known.is_due_in(run - 1, at) {
          free <= at + known.assignments[run - 1].trip.final_wait()
        }
      }
  }
}

// The start is the estimate, unless an opening before the call puts it off or a later one brings it
// forward.
spec fn is_moved_only_by_log(start: Int, estimate: Int, call: Call, known: Evidence) -> Bool {
  (start <= estimate or any i, opening in known.openings {
    known.call_of(i) is some(seen)
      and (seen.run < call.run or (seen.run == call.run and call.stop > 0))
      and start <= opening.closed + known.grace_at(seen)
  }) and (start >= estimate or known.is_seen_by(call, start + 15))
}

// The trip begins and ends in time, but neither leaves nor arrives too soon.
spec fn fits_timetable(starts: [Instant], known: Evidence, run: Size) -> Bool {
  run < known.assignments.size
    and starts.size >= 2
    and (every at: Instant {
      if known.is_due_in(run, at) {
        every start in starts { start <= at }
      }
    })
    and (every at: Instant {
      if known.is_yet_to_leave(run, at) { at < starts[1] }
    })
    and (every at: Instant {
      if known.is_yet_to_arrive(run, at) { at < starts[starts.size - 1] }
    })
    and every at: Instant {
      if known.departs(run) <= at and (run == 0 or known.is_due_in(run - 1, at)) { starts[0] <= at }
    }
}

// A trip starts by its departure, and each later stop on the way there from the one before.
spec fn is_estimate_for(start: Instant, stop: Size, assignment: Assignment, stays: [Stay]) -> Bool {
  if stop == 0 {
    return start <= assignment.origin + assignment.trip.stops[0].departure
  }

  if stop >= stays.size { return false }
  (from, to) = (stays[stop - 1].left, stays[stop].reached)
  if stop == stays.size - 1 { start == to } else { min(from, to) <= start <= max(from, to) }
}

// Limits on the stays are limits on the starts too, since the openings keep within them.
proof fn starts_fit_timetable(starts: [Instant], stays: [Stay], known: Evidence, run: Size) {
  require run < known.assignments.size
    and starts.size == stays.size == known.assignments[run].trip.stops.size
  require every stop, start in starts {
    any estimate: Instant {
      is_estimate_for(estimate, stop, known.assignments[run], stays)
        and is_moved_only_by_log(start, estimate, Call { run, stop }, known)
    }
  }

  require every at: Instant {
    if known.is_due_in(run, at) {
      every stop in 1..stays.size { stays[stop - 1].left <= at and stays[stop].reached <= at }
    }
  }

  require every at: Instant {
    if known.is_yet_to_leave(run, at) { at < stays[0].left and at < stays[1].reached }
  }

  require every at: Instant {
    if known.is_yet_to_arrive(run, at) { at < stays[stays.size - 1].reached }
  }

  claim fits_timetable(starts, known, run)
}

proof fn stays_due_in(known: Evidence, run: Size, at: Int, later: Int) {
  require run < known.assignments.size and known.is_due_in(run, at) and at <= later
  decreases run
  claim known.is_due_in(run, later)

  if run > 0 {
    spec taken =
      known.assignments[run].trip.time_to_finish(0) + known.assignments[run - 1].trip.final_wait()
    stays_due_in(known, run - 1, at - taken, later - taken)
  }
}

// `earlier` has the runs before this one.
proof fn ordering_fits_timetable(
  ordered: Run,
  estimated: Run,
  earlier: [Run],
  known: Evidence,
  run: Size,
) {
  require earlier.size == run
    and ordered.is_ordering_of(estimated)
    and fits_timetable(estimated.starts, known, run)
  require if earlier.last() is some(previous) {
    fits_timetable(previous.starts, known, run - 1)
      and ordered.starts[0] <= max(estimated.starts[0], previous.starts[previous.starts.size - 1])
  } else {
    ordered.starts[0] == estimated.starts[0]
  }

  claim fits_timetable(ordered.starts, known, run)

  prove every at: Instant {
    if run > 0 and known.is_due_in(run, at) { known.is_due_in(run - 1, at) }
  } by {
    spec taken =
      known.assignments[run].trip.time_to_finish(0) + known.assignments[run - 1].trip.final_wait()
    stays_due_in(known, run - 1, at - taken, at)
  }

  prove every stop in 0..ordered.starts.size {
    every at: Instant {
      if known.is_due_in(run, at) { ordered.starts[stop] <= at }
    }
  }
}
