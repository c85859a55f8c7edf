// Decides when a layover begins, where the alignment's scores and the estimates can't. A long wait
// at the terminal is the layover, and not a middle stop that's beside it or an earlier pass of it.
// A short opening at no stop isn't, if the bus then takes the usual time to drive in.
import ./assignment { Assignment, has_layover_after }
import ./call { Call, moves_forward }
import ./evidence { Evidence }
import ./instant { Seconds, minute }
import ./opening { Opening }
import ./room { fill_in }

// Doors that are open for longer than this aren't just letting people on and off.
const max_dwell: Seconds = 2 * minute

fn is_layover_opening(
  assignments: [Assignment],
  openings: [Opening],
  calls: [Call?],
  index: Size,
  run: Size,
) -> Bool {
  spec known = Evidence { assignments, openings, calls }
  proved require known.is_valid()
  claim result == known.is_layover_opening(index, run)

  opening = openings[index]
  if opening.closed - opening.opened <= max_dwell or not has_layover_after(assignments, run) {
    return false
  }

  last = assignments[run].trip.stops.size - 1
  terminal = assignments[run].trip.stops[last].place
  if opening.closed < assignments[run].arrives() or not opening.is_near(terminal) { return false }
  for later in index + 1..openings.size {
    call = calls[later] else continue
    if call >= Call { run, stop: last } { break }
    if openings[later].place is not none and not openings[later].is_near(terminal) { return false }
  }

  true
}

// As in the alignment, it's the departing trip's first stop, unless that's at another bay.
fn call_in_layover(assignments: [Assignment], run: Size, opening: Opening) -> Call {
  if opening.is_near(assignments[run + 1].trip.stops[0].place) {
    return Call { run: run + 1, stop: 0 }
  }

  Call { run, stop: assignments[run].trip.stops.size - 1 }
}

// Moves each layover's opening that's at a middle stop to its layover. The trip's later openings go
// with it, so that the bus never goes back.
pub fn settle(assignments: [Assignment], openings: [Opening], calls: [Call?]) -> List<Call?> {
  spec known = Evidence { assignments, openings, calls }
  proved require known.is_valid()
  claim Evidence { ..known, calls: result }.is_valid()
  claim Evidence { ..known, calls: result }.misplaces_no_layover()
  claim every i, call in result { known.may_settle_at(i, call) }

  var settled = List<Call?>(), reached = Call { run: 0, stop: 0 }
  for index, found in calls {
    // The bus never goes back.
    invariant settled.size == index and moves_forward(settled)
    invariant every i, done in settled { known.may_settle_at(i, done) }
    invariant reached == Call { run: 0, stop: 0 } or settled.has(reached)
    invariant every i, done in settled {
      if done is some(call) {
        call.is_in(assignments)
          and not reached.is_before(call)
          and if known.is_layover_opening(i, call.run) {
            call.stop == 0 or call == known.last_call(call.run)
          }
      }
    }

    if found is some(call) {
      is_mid_trip = 0 < call.stop < assignments[call.run].trip.stops.size - 1
      if call < reached
          or (is_mid_trip and is_layover_opening(assignments, openings, calls, index, call.run)) {
        reached = max(reached, call_in_layover(assignments, call.run, openings[index]))
      } else {
        reached = call
      }
    }

    settled.push(found.map(_ => reached))
  }

  settled
}

// Placing more of the openings, or settling them again, gives none a new reason to move.
pub proof fn settling_keeps_calls(known: Evidence, calls: [Call?], settled: [Call?]) {
  require known.is_valid() and calls.size == settled.size == known.calls.size
  require known.is_kept_in(calls) and Evidence { ..known, calls }.is_kept_in(settled)
  claim known.is_kept_in(settled)

  prove every i in 0..calls.size {
    every run in 0..known.assignments.size {
      if Evidence { ..known, calls }.is_layover_opening(i, run) { known.is_layover_opening(i, run) }
    }
  }
}

// If this is a pickup at no stop, and the doors next open at the terminal after about the running
// time from the last stop but one, returns that stop.
fn stop_before_drive_in(
  assignments: [Assignment],
  pickup: Opening,
  next: Opening,
  reached: Call,
) -> Call? {
  claim if result is some(call) { call.is_in(assignments) }

  run = if reached.stop == 0 { try Size.of(reached.run - 1) } else { reached.run }
  if not has_layover_after(assignments, run) { return none }
  stops = assignments[run].trip.stops
  last = stops.size - 1
  if reached < Call { run, stop: last } or stops.any(stop => pickup.is_near(stop.place)) {
    return none
  }

  due = stops[last].arrival - stops[last - 1].departure
  taken = next.opened - pickup.closed
  if due <= 2 * taken and taken <= 2 * due { Call { run, stop: last - 1 } } else { none }
}

// `placed` has the aligned openings' calls, and guesses for the rest. Takes a guess back to the
// arriving trip if the bus had yet to drive in, along with the pickups that led up to it. A layover
// that began before those isn't undone.
pub fn keep_pickups_out(
  assignments: [Assignment],
  openings: [Opening],
  aligned: [Call?],
  placed: [Call?],
) -> List<Call?> {
  proved require Evidence { assignments, openings, calls: aligned }.is_valid()
  proved require Evidence { assignments, openings, calls: placed }.is_valid()
  claim Evidence { assignments, openings, calls: result }.is_valid()
  claim every i, call in aligned { call is none or result[i] == call }

  var guesses = copy placed, furthest: Call? = none
  for index in reverse 0..guesses.size {
    invariant if furthest is some(limit) { limit.is_in(assignments) }
    invariant every guess in guesses {
      if guess is some(call) { call.is_in(assignments) }
    }

    opening = openings[index]
    if aligned[index] is not none or opening.closed - opening.opened > max_dwell {
      furthest = none
    } else if aligned.get(index + 1) is some(some(reached)) {
      furthest = stop_before_drive_in(assignments, opening, openings[index + 1], reached)
    }

    if furthest is some(limit) {
      guesses[index] = guesses[index].map(guess => min(guess, limit))
    }
  }

  fill_in(aligned, guesses)
}
