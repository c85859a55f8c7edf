// Why a timeline that agrees with the door log and the timetable keeps each rule.
part of estimate

spec fn is_timeline_of(timeline: Timeline, known: Evidence) -> Bool {
  known.is_valid()
    and timeline.runs.size == known.assignments.size
    and every run, done in timeline.runs {
      is_run_of(done, known, run)
        and fits_log(done, known, run)
        and fits_timetable(done.starts, known, run)
    }
}

proof fn observed_matches_are_logged(timeline: Timeline, known: Evidence, at: Instant) {
  require is_timeline_of(timeline, known)
  claim if timeline.match_at(at) returns answer { known.keeps_observed_rule(at, answer) }
}

proof fn open_doors_are_observed(timeline: Timeline, known: Evidence, at: Instant) {
  require is_timeline_of(timeline, known)
  claim if timeline.match_at(at) returns answer { known.keeps_open_door_rule(at, answer) }

  prove every i, opening in known.openings {
    if known.call_of(i) is some(call)
        and opening.opened <= at <= opening.closed
        and known.is_seen_until(call, at)
        and not (known.awaits_next_trip(call.run, at) and call == known.last_call(call.run)) {
      timeline.runs[call.run].is_at(call.stop, at)
    }
  }
}

proof fn layovers_go_to_the_departing_trip(timeline: Timeline, known: Evidence, at: Instant) {
  require is_timeline_of(timeline, known)
  claim if timeline.match_at(at) returns answer { known.keeps_layover_rule(at, answer) }

  prove every run, _ in known.assignments {
    if known.is_in_layover_after(run, at) { timeline.runs[run + 1].is_at(0, at) }
  }
}

proof fn trips_keep_their_taps(timeline: Timeline, known: Evidence, at: Instant) {
  require is_timeline_of(timeline, known)
  claim if timeline.match_at(at) returns answer { known.keeps_service_day_rule(at, answer) }

  // A trip that is under way covers the tap, so its run is the one that answers.
  prove every run, done in timeline.runs {
    if known.has_begun(run, at) and known.is_unfinished(run, at) { done.starts[0] <= at < done.end }
  }
}

proof fn taps_are_where_riders_may_board(timeline: Timeline, known: Evidence, at: Instant) {
  require is_timeline_of(timeline, known)
  claim if timeline.match_at(at) returns answer { known.keeps_boarding_rule(answer) }
}
