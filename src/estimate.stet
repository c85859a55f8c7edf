// Estimates when a bus was at each stop of its trips, and so which taps each stop gets.
import ./assignment { Assignment, boarding_lead }
import ./instant { Instant, Seconds, minute, part_way }
import ./timeline { Run, Timeline }

// How long a passenger may take to tap after boarding.
const tapping_time: Seconds = 2 * minute

// When the bus was at a stop. It's just a moment if the bus drove past.
data Stay { reached: Instant, left: Instant }

// `free_at` is when the bus finished its previous trip.
fn estimate_stays(assignment: Assignment, free_at: Instant?) -> List<Stay> {
  stops = assignment.trip.stops
  var left = max(assignment.departs(), free_at else assignment.departs())
  var stays: List<Stay> = [Stay { reached: left, left }]
  for stop in 1..stops.size {
    due = stops[stop]
    reached = left + due.arrival - stops[stop - 1].departure

    // A late bus cuts short a wait that's in the timetable.
    left = (assignment.origin + due.departure).clamp(reached, reached + due.departure - due.arrival)
    stays.push(Stay { reached, left })
  }

  stays
}

// A tap goes to the stop that the bus was nearest to. But the last stop starts only when the bus
// gets there, since that may begin a layover.
fn estimate_run(assignment: Assignment, stays: [Stay]) -> Run {
  last = stays.size - 1
  starts = List.filled_by(stays.size, stop => {
    if stop == 0 { return assignment.departs() - boarding_lead }
    if stop == last {
      stays[stop].reached
    } else {
      part_way(stays[stop - 1].left, stays[stop].reached, 1, 2)
    }
  })

  Run { assignment, starts, end: stays[last].left + tapping_time }
}

// Takes one vehicle's trips, in order of departure.
pub fn timeline_of(assignments: [Assignment]) -> Timeline {
  var timeline = Timeline.new(), free_at: Instant? = none
  for assignment in assignments {
    stays = estimate_stays(assignment, free_at)
    timeline.add(estimate_run(assignment, stays))
    free_at = stays[stays.size - 1].reached
  }

  timeline
}
