// Why the timeline agrees with the door log.
part of estimate

// The visit is made of openings that were aligned with its call.
spec fn Visit.is_from(self, known: Evidence) -> Bool {
  @stay.reached - 15 <= @start <= @stay.reached <= @stay.left < @holds_until
    and (any i, opening in known.openings {
      known.call_of(i) == @call and opening.opened == @stay.reached
    })
    and (any i, opening in known.openings {
      known.call_of(i) == @call and opening.closed == @stay.left
    })
    and (any i, opening in known.openings {
      known.call_of(i) is some(call)
        and call.run == @call.run
        and @holds_until <= opening.closed + known.grace_at(call)
    })
    and every seen in @sightings {
      seen.stop == @call.stop and known.has_sighting(@call, seen.opened, seen.closed)
    }
}

spec fn Visit.includes(self, opening: Opening, known: Evidence) -> Bool {
  @stay.reached <= opening.opened
    and opening.closed <= @stay.left
    and if known.is_near(opening, @call) {
      @sightings.has(Sighting { stop: @call.stop, opened: opening.opened, closed: opening.closed })
    }
}

spec fn Visit.follows(self, earlier: Visit) -> Bool {
  earlier.call.is_before(@call) and earlier.stay.reached <= @start
}

// The visits are in order, and have all of the first `count` openings that were aligned.
spec fn are_visits_of(visits: [Visit], known: Evidence, count: Int) -> Bool {
  (every visit in visits { visit.is_from(known) })
    and (every i in 0..visits.size {
      every j in 0..i { visits[i].follows(visits[j]) }
    })
    and (every i in 1..visits.size {
      visits[i].start >= min(visits[i - 1].stay.left + 1, visits[i].stay.reached)
    })
    and every i, opening in known.openings {
      if i < count and known.call_of(i) is some(call) {
        any visit in visits { visit.call == call and visit.includes(opening, known) }
      }
    }
}

// They're all the visits on one trip, in order.
spec fn are_visits_on(visits: [Visit], known: Evidence, run: Size) -> Bool {
  (every visit in visits { visit.call.run == run and visit.is_from(known) })
    and (every i in 0..visits.size {
      every j in 0..i { visits[j].call.stop < visits[i].call.stop }
    })
    and every i, opening in known.openings {
      if known.call_of(i) is some(call) and call.run == run {
        any visit in visits { visit.call == call and visit.includes(opening, known) }
      }
    }
}

proof fn trip_has_its_visits(
  visits: [Visit],
  first: Size,
  after: Size,
  known: Evidence,
  run: Size,
) {
  require are_visits_of(visits, known, known.openings.size) and first <= after <= visits.size
  require every i, visit in visits { (visit.call.run == run) == (first <= i < after) }
  claim are_visits_on(visits[first..after], known, run)
}

// A call that starts then is in time for every opening at it or after it.
spec fn is_soon_enough(start: Int, call: Call, known: Evidence) -> Bool {
  not known.is_seen_by(call, start - 1)
}

// A call that starts then takes no taps from the open doors of an earlier one.
spec fn is_late_enough(start: Int, call: Call, known: Evidence) -> Bool {
  every i in 0..known.openings.size {
    if known.call_of(i) is some(earlier) and earlier.is_before(call) {
      not known.is_seen_until(earlier, start)
    }
  }
}

// The run has its trip, and its sightings are the openings near that trip's stops.
spec fn is_run_of(done: Run, known: Evidence, run: Size) -> Bool {
  run < known.assignments.size
    and identical(done.assignment, known.assignments[run])
    and every seen in done.sightings {
      known.has_sighting(Call { run, stop: seen.stop }, seen.opened, seen.closed)
    }
    and every i, opening in known.openings {
      if known.call_of(i) is some(call) and call.run == run and known.is_near(opening, call) {
        done.sightings.has(Sighting {
          stop: call.stop,
          opened: opening.opened,
          closed: opening.closed,
        })
      }
    }
}

proof fn run_has_its_sightings(done: Run, visits: [Visit], known: Evidence, run: Size) {
  require run < known.assignments.size and identical(done.assignment, known.assignments[run])
  require are_visits_on(visits, known, run)
    and done.sightings == visits.flat_map(visit => visit.sightings)
  claim is_run_of(done, known, run)
}

// No stop starts too soon or too late for the log, and only the next trip cuts the last short.
spec fn fits_log(done: Run, known: Evidence, run: Size) -> Bool {
  end = max(done.end, done.starts.last() else done.end)
  (every stop, start in done.starts {
    is_soon_enough(start, Call { run, stop }, known)
      and (stop == 0 or is_late_enough(start, Call { run, stop }, known))
  })
    and (known.awaits_next_trip(run, end)
      or is_late_enough(end, Call { run, stop: done.starts.size }, known))
}

proof fn ordering_fits_log(ordered: Run, estimated: Run, known: Evidence, run: Size) {
  require ordered.is_ordering_of(estimated) and fits_log(estimated, known, run)
  require is_soon_enough(ordered.starts[0], Call { run, stop: 0 }, known)
  claim fits_log(ordered, known, run)
}
