// Estimates when a bus was at each stop of its trips, and so which taps each stop gets.
import ./align { Call, Opening }
import ./assignment { Assignment, boarding_lead }
import ./instant { Instant, Seconds, minute, part_way }
import ./timeline { Run, Sighting, Timeline, door_margin }

// How long a passenger may take to tap after boarding.
const tapping_time: Seconds = 2 * minute

// Up to this long between two openings, the doors are believed to have stayed shut. After a longer
// silence, the log may have missed some.
const max_silence: Seconds = 10 * minute

// How much later than estimated a bus may finish, if it wasn't seen at its last stop.
const unseen_lateness: Seconds = 30 * minute

// When the bus was at a stop. It's just a moment if the bus drove past.
data Stay { reached: Instant, left: Instant }

// A stay that's in the door log, with one opening or several. The stop is sure to have the taps
// from `start` until `holds_until`, unless the next visit starts sooner.
data Visit {
  call: Call,
  stay: Stay,
  start: Instant,
  holds_until: Instant,
  sightings: List<Sighting>,
}

// Nobody boards while the doors are shut, so a tap on the move is from the stop where they last
// opened, and not from one that the bus has skipped since.
fn holds_until(openings: [Opening], calls: [Call?], at: Size) -> Instant {
  closed = openings[at].closed
  next = openings.get(at + 1) else return closed + tapping_time
  if calls[at + 1]?.run == calls[at]?.run and next.opened - closed <= max_silence {
    return max(next.opened, closed + 1)
  }

  (next.opened - door_margin).clamp(closed + 1, closed + tapping_time)
}

// `calls` says where each opening was.
fn visits_in(openings: [Opening], calls: [Call?]) -> List<Visit> {
  var visits = List<Visit>()
  for at, opening in openings {
    call = calls[at] else continue
    Opening { opened, closed, .. } = opening
    if visits.last()?.call != call {
      // The margin before an opening never takes time from the previous stop's open doors.
      earliest = opened - door_margin
      start = (visits.last().map(previous => previous.stay.left + 1) else earliest).clamp(
        earliest, opened,
      )
      stay = Stay { reached: opened, left: closed }
      visits.push(Visit { call, stay, start, holds_until: closed, sightings: [] })
    }

    edit visit = visits[visits.size - 1]
    visit.stay.left = max(visit.stay.left, closed)
    visit.holds_until = max(visit.holds_until, holds_until(openings, calls, at))
    visit.sightings.push(Sighting { stop: call.stop, opened, closed })
  }

  visits
}

// Returns the position of the first of a trip's visits that's at this stop or a later one.
fn next_visit(visits: [Visit], stop: Size) -> Size {
  visits.partition_point(visit => visit.call.stop < stop)
}

// Returns when the bus left its first stop. `free_at` is when it finished its previous trip.
fn estimate_departure(assignment: Assignment, visits: [Visit], free_at: Instant?) -> Instant {
  stops = assignment.trip.stops
  due = assignment.departs()
  worked_back = visits.get(next_visit(visits, 1))
      .map(next => next.stay.reached - (stops[next.call.stop].arrival - stops[0].departure))
    else due

  // A bus that has closed its doors early still waits for its time.
  if visits.first() is some(first) and first.call.stop == 0 {
    return max(first.stay.left, min(due, worked_back))
  }

  max(worked_back, free_at else worked_back)
}

// Estimates the stay at a stop after the first, given when the bus left the one before.
fn estimate_stay(
  assignment: Assignment,
  visits: [Visit],
  stop: Size,
  left_previous: Instant,
) -> Stay {
  stops = assignment.trip.stops
  since = stops[stop - 1].departure
  due = stops[stop]
  if visits.get(next_visit(visits, stop)) is some(next) {
    if next.call.stop == stop { return next.stay }

    // Time that's gained or lost is spread over the way to the next visit.
    whole = stops[next.call.stop].arrival - since
    return Stay {
      reached: part_way(left_previous, next.stay.reached, due.arrival - since, whole),
      left: part_way(left_previous, next.stay.reached, due.departure - since, whole),
    }
  }

  // The bus keeps its delay, except that it cuts short a wait that's in the timetable.
  reached = left_previous + due.arrival - since
  left = (assignment.origin + due.departure).clamp(reached, reached + due.departure - due.arrival)
  Stay { reached, left }
}

fn estimate_stays(assignment: Assignment, visits: [Visit], free_at: Instant?) -> List<Stay> {
  left = estimate_departure(assignment, visits, free_at)
  var stays: List<Stay> = [Stay { reached: left, left }]
  for stop in 1..assignment.trip.stops.size {
    stays.push(estimate_stay(assignment, visits, stop, stays[stop - 1].left))
  }

  stays
}

// Where the log is silent, a tap goes to the stop that the bus was nearest to. But the last stop
// starts only when the bus gets there, since that may begin a layover.
fn unseen_start(assignment: Assignment, stays: [Stay], stop: Size) -> Instant {
  if stop == 0 { return assignment.departs() - boarding_lead }
  if stop == stays.size - 1 { return stays[stop].reached }
  part_way(stays[stop - 1].left, stays[stop].reached, 1, 2)
}

// Returns when a stop's taps start. An estimate always gives way to the visits on each side of it,
// even if they're on other trips.
fn stop_start(all_visits: [Visit], call: Call, estimate: Instant) -> Instant {
  next =
    all_visits.partition_point(visit => (visit.call.run, visit.call.stop) < (call.run, call.stop))
  start = max(estimate, all_visits.get(next - 1)?.holds_until else estimate)
  visit = all_visits.get(next) else return start
  if visit.call == call and call.stop > 0 { visit.start } else { min(start, visit.start) }
}

// Takes one vehicle's trips in order of departure, and its door openings in order of time.
pub fn timeline_of(assignments: [Assignment], openings: [Opening]) -> Timeline {
  all_visits = visits_in(openings, align.align(assignments, openings))
  var timeline = Timeline.new(), free_at: Instant? = none, first = 0
  for run, assignment in assignments {
    after = all_visits.partition_point(visit => visit.call.run <= run)
    visits = all_visits[first..after]
    stays = estimate_stays(assignment, visits, free_at)
    last = stays.size - 1
    end = stays[last].left
      + if visits.last()?.call.stop == last { tapping_time } else { unseen_lateness }
    timeline.add(Run {
      assignment,
      starts: List.filled_by(stays.size, stop => {
        stop_start(all_visits, Call { run, stop }, unseen_start(assignment, stays, stop))
      }),
      end: min(end, all_visits.get(after)?.start else end),
      sightings: visits.flat_map(visit => visit.sightings),
    })

    free_at = stays[last].left
    first = after
  }

  timeline
}
