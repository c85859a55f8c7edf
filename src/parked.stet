// A bus that has finished its work often stands at its last stop, where its doors can open hours
// later. Those openings would keep its trip going, and give it every tap until then.
import ./assignment { Assignment, has_layover_after }
import ./call { Call, is_alignment }
import ./instant { Instant, Seconds, minute }
import ./opening { Opening }

// A bus that has finished its work is parked once its doors have been shut for longer than this.
const max_idle: Seconds = 30 * minute

fn leaves_service(assignments: [Assignment], call: Call) -> Bool {
  call.stop == assignments[call.run].trip.stops.size - 1
    and not has_layover_after(assignments, call.run)
}

// Takes a parked bus's openings off its last stop.
pub fn leave_out(assignments: [Assignment], openings: [Opening], calls: [Call?]) -> List<Call?> {
  proved require is_alignment(calls, assignments, openings)
  claim is_alignment(result, assignments, openings)

  var kept = copy calls, reached: Call? = none, shut_since: Instant? = none, has_idled = false
  for index, opening in openings {
    if shut_since is some(shut) and opening.opened - shut > max_idle { has_idled = true }
    shut_since = max(opening.closed, shut_since else opening.closed)
    call = calls[index] else continue
    if reached != call {
      reached = call
      has_idled = false
    }

    if has_idled and leaves_service(assignments, call) { kept[index] = none }
  }

  kept
}
