// Builds a vehicle's timeline, once its door openings have been put at stops. It estimates when the
// bus was at each stop of its trips, and so which taps each stop gets.
import ./assignment { Assignment, has_layover_after }
import ./call { Call }
import ./evidence { Evidence }
import ./instant { Instant, Seconds, minute, part_way }
import ./opening { Opening }
import ./timeline { Run, Sighting, Timeline, door_margin }

part proofs/estimate_log, proofs/estimate_rules, proofs/estimate_timetable

// How long a passenger may take to tap after boarding.
const tapping_time: Seconds = 2 * minute

// How much of that they keep when a layover may have begun.
const min_tapping_time: Seconds = 30

// Up to this long between two openings, the doors are believed to have stayed shut. After a longer
// silence, the log may have missed some.
const max_silence: Seconds = 10 * minute

// How much later than estimated a bus may finish, if it wasn't seen at its last stop.
const unseen_lateness: Seconds = 30 * minute

// When the bus was at a stop. It's just a moment if the bus drove past.
data Stay { reached: Instant, left: Instant }

// A stay that's in the door log, with one opening or several. The stop is sure to have the taps
// from `start` until `holds_until`, unless the next visit starts sooner.
data Visit {
  call: Call,
  stay: Stay,
  start: Instant,
  holds_until: Instant,
  sightings: List<Sighting>,
}

// If the log has lost a layover's opening, its first riders look like slow tappers from the opening
// before. The layover matters more, so those only get the time that it takes to drive there.
fn tapping_time_at(assignments: [Assignment], call: Call, later: [Call?]) -> Seconds {
  stops = assignments[call.run].trip.stops
  last = stops.size - 1
  if call.stop == last or not has_layover_after(assignments, call.run) { return tapping_time }
  for found in later {
    next = found else continue
    if next <= Call { run: call.run + 1, stop: 0 } { return tapping_time }
    break
  }

  (stops[last].arrival - stops[call.stop].departure).clamp(min_tapping_time, tapping_time)
}

// Nobody boards while the doors are shut, so a tap on the move is from the stop where they last
// opened, and not from one that the bus has skipped since. `closed` is when every door is shut,
// which may be after this opening ends.
fn holds_until(
  openings: [Opening],
  calls: [Call?],
  at: Size,
  closed: Instant,
  grace: Seconds,
) -> Instant {
  next = openings.get(at + 1) else return closed + grace
  if calls[at + 1]?.run == calls[at]?.run and next.opened - closed <= max_silence {
    return max(next.opened, closed + 1)
  }

  (next.opened - door_margin).clamp(closed + 1, closed + grace)
}

// `calls` says where each opening was.
fn visits_in(
  assignments: [Assignment],
  openings: [Opening],
  calls: [Call?],
  known: ProofOnly<Evidence>,
) -> List<Visit> {
  proved require known.is_valid() and identical(known.openings, openings) and known.calls == calls
  proved require identical(known.assignments, assignments)
  claim are_visits_of(result, known, openings.size)

  var visits = List<Visit>()
  for at, opening in openings {
    invariant are_visits_of(visits, known, at)
    invariant if visits.last() is some(last) {
      any i in 0..at {
        calls[i] == last.call and last.stay.reached <= openings[i].opened
      }
    }

    call = calls[at] else continue
    Opening { opened, closed, .. } = opening
    if visits.last()?.call != call {
      // The margin before an opening never takes time from the previous stop's open doors.
      earliest = opened - door_margin
      start = (visits.last().map(previous => previous.stay.left + 1) else earliest).clamp(
        earliest, opened,
      )
      stay = Stay { reached: opened, left: closed }
      visits.push(Visit { call, stay, start, holds_until: closed, sightings: [] })
    }

    edit visit = visits[visits.size - 1]
    visit.stay.left = max(visit.stay.left, closed)
    grace = tapping_time_at(assignments, call, calls[at + 1..])
    until = holds_until(openings, calls, at, visit.stay.left, grace)
    visit.holds_until = max(visit.holds_until, until)
    if opening.is_near(assignments[call.run].trip.stops[call.stop].place) {
      visit.sightings.push(Sighting { stop: call.stop, opened, closed })
    }
  }

  visits
}

// Returns the position of the first of a trip's visits that's at this stop or a later one.
fn next_visit(visits: [Visit], stop: Size) -> Size {
  visits.partition_point(visit => visit.call.stop < stop)
}

// Returns when the bus left its first stop. `free_at` is when it finished its previous trip.
fn estimate_departure(assignment: Assignment, visits: [Visit], free_at: Instant?) -> Instant {
  proved require are_along(visits, assignment)
  claim Stay { reached: result, left: result }.is_on_course(0, assignment, visits, free_at)

  stops = assignment.trip.stops
  due = assignment.departs()
  worked_back = visits.get(next_visit(visits, 1))
      .map(next => next.stay.reached - (stops[next.call.stop].arrival - stops[0].departure))
    else due

  // A bus that has closed its doors early still waits for its time.
  if visits.first() is some(first) and first.call.stop == 0 {
    return max(first.stay.left, min(due, worked_back))
  }

  max(worked_back, free_at else worked_back)
}

// Estimates the stay at a stop after the first, given the one before.
fn estimate_stay(assignment: Assignment, visits: [Visit], stop: Size, previous: Stay) -> Stay {
  require 1 <= stop < assignment.trip.stops.size
  proved require are_along(visits, assignment)
  claim every free_at: Instant? {
    if previous.is_on_course(stop - 1, assignment, visits, free_at) {
      result.is_on_course(stop, assignment, visits, free_at)
    }
  }

  stops = assignment.trip.stops
  since = stops[stop - 1].departure
  due = stops[stop]
  if visits.get(next_visit(visits, stop)) is some(next) {
    if next.call.stop == stop { return next.stay }

    // Time that's gained or lost is spread over the way to the next visit.
    whole = stops[next.call.stop].arrival - since
    return Stay {
      reached: part_way(previous.left, next.stay.reached, due.arrival - since, whole),
      left: part_way(previous.left, next.stay.reached, due.departure - since, whole),
    }
  }

  // The bus keeps its delay, except that it cuts short a wait that's in the timetable.
  reached = previous.left + due.arrival - since
  left = (assignment.origin + due.departure).clamp(reached, reached + due.departure - due.arrival)
  Stay { reached, left }
}

fn estimate_stays(assignment: Assignment, visits: [Visit], free_at: Instant?) -> List<Stay> {
  proved require are_along(visits, assignment)
  claim every stop, stay in result { stay.is_on_course(stop, assignment, visits, free_at) }
  claim result.size == assignment.trip.stops.size
  claim every visit in visits {
    if 0 < visit.call.stop < result.size { result[visit.call.stop] == visit.stay }
  }

  left = estimate_departure(assignment, visits, free_at)
  var stays: List<Stay> = [Stay { reached: left, left }]
  for stop in 1..assignment.trip.stops.size {
    stays.push(estimate_stay(assignment, visits, stop, stays[stop - 1]))
  }

  stays
}

// Where the log is silent, a tap goes to the stop that the bus was nearest to. But the last stop
// starts only when the bus gets there, since that may begin a layover.
fn unseen_start(assignment: Assignment, stays: [Stay], stop: Size) -> Instant {
  claim is_estimate_for(result, stop, assignment, stays)

  if stop == 0 { return assignment.starts_boarding() }
  if stop == stays.size - 1 { return stays[stop].reached }
  part_way(stays[stop - 1].left, stays[stop].reached, 1, 2)
}

// Returns when a stop's taps start. An estimate always gives way to the visits on each side of it,
// even if they're on other trips.
fn stop_start(
  all_visits: [Visit],
  call: Call,
  estimate: Instant,
  known: ProofOnly<Evidence>,
) -> Instant {
  proved require known.is_valid() and are_visits_of(all_visits, known, known.openings.size)
  claim is_soon_enough(result, call, known) and is_late_enough(result, call, known)
  claim is_moved_only_by_log(result, estimate, call, known)

  next =
    all_visits.partition_point(visit => (visit.call.run, visit.call.stop) < (call.run, call.stop))
  start = max(estimate, all_visits.get(next - 1)?.holds_until else estimate)
  visit = all_visits.get(next) else return start
  if visit.call == call and call.stop > 0 { visit.start } else { min(start, visit.start) }
}

// Returns the trip as it was driven, and when the bus was free for its next one.
fn estimate_run(
  assignment: Assignment,
  run: Size,
  all_visits: [Visit],
  free_at: Instant?,
  known: ProofOnly<Evidence>,
) -> (Run, Instant) {
  proved require known.is_valid() and are_visits_of(all_visits, known, known.openings.size)
  proved require run < known.assignments.size and identical(assignment, known.assignments[run])
  proved require is_free_in_time(free_at, known, run)
  claim is_run_of(result.0, known, run)
  claim fits_log(result.0, known, run)
  claim fits_timetable(result.0.starts, known, run)
  claim is_free_in_time(result.1, known, run + 1)
  claim result.0.starts.first() is some(start)
    and is_late_enough(start, Call { run, stop: 0 }, known)

  first = all_visits.partition_point(visit => visit.call.run < run)
  after = all_visits.partition_point(visit => visit.call.run <= run)
  visits = all_visits[first..after]
  proof trip_has_its_visits(all_visits, first, after, known, run)
  proof limits_hold_for_visits(visits, free_at, known, run)

  stays = estimate_stays(assignment, visits, free_at)
  last = stays.size - 1
  end = stays[last].left
    + if visits.last()?.call.stop == last { tapping_time } else { unseen_lateness }
  driven = Run {
    assignment,
    starts: List.filled_by(stays.size, stop => {
      stop_start(all_visits, Call { run, stop }, unseen_start(assignment, stays, stop), known)
    }),
    end: min(end, all_visits.get(after)?.start else end),
    sightings: visits.flat_map(visit => visit.sightings),
  }

  proof run_has_its_sightings(driven, visits, known, run)
  proof starts_fit_timetable(driven.starts, stays, known, run)

  // The trip doesn't end while the log has its doors open.
  prove is_late_enough(driven.starts[last], Call { run, stop: last }, known)
  prove not known.is_seen_until(Call { run, stop: last }, driven.end) by {
    prove every visit in visits {
      if visit.call.stop == last { visit == all_visits[after - 1] and visit.stay.left < end }
    }
  }

  (driven, stays[last].left)
}

// Every answer that the timeline gives keeps the rules.
pub spec fn keeps_rules(timeline: Timeline, known: Evidence) -> Bool {
  timeline.has_assignments(known.assignments) and every at: Instant {
    if timeline.match_at(at) returns answer { known.allows(at, answer) }
  }
}

// Takes one vehicle's trips and door openings, and the call that each opening was at.
pub fn build_timeline(assignments: [Assignment], openings: [Opening], calls: [Call?]) -> Timeline {
  spec known = Evidence { assignments, openings, calls }
  proved require known.is_valid()
  claim keeps_rules(result, known)

  visits = visits_in(assignments, openings, calls, proof_only(known))
  var timeline = Timeline.new(), free_at: Instant? = none
  for run, assignment in assignments {
    invariant timeline.runs.size == run
    invariant every i, done in timeline.runs { is_run_of(done, known, i) }
    invariant every i, done in timeline.runs { fits_log(done, known, i) }
    invariant every i, done in timeline.runs { fits_timetable(done.starts, known, i) }
    invariant is_free_in_time(free_at, known, run)

    (driven, finished) = estimate_run(assignment, run, visits, free_at, proof_only(known))
    spec estimated = driven
    spec earlier = timeline.runs
    timeline.add(driven)
    free_at = finished
    proof ordering_fits_log(timeline.runs[run], estimated, known, run)
    proof ordering_fits_timetable(timeline.runs[run], estimated, earlier, known, run)
  }

  prove every at: Instant {
    if timeline.match_at(at) returns answer { known.allows(at, answer) }
  } by {
    observed_matches_are_logged(timeline, known, at)
    open_doors_are_observed(timeline, known, at)
    layovers_go_to_the_departing_trip(timeline, known, at)
    trips_keep_their_taps(timeline, known, at)
    taps_are_where_riders_may_board(timeline, known, at)
  }

  timeline
}
