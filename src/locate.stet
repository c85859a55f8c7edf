// Puts each of a vehicle's door openings at a stop. The alignment places those that it can by where
// they were, the rest are guessed by when they were, and the layover rules then correct both.
import ./align
import ./assignment { Assignment }
import ./call { Call }
import ./estimate
import ./evidence { Evidence }
import ./instant { Seconds, minute }
import ./layover
import ./opening { Opening }
import ./room { Room, fill_in, rooms_in }
import ./timeline { Run, Timeline }

// How much sooner than estimated a bus may finish, if it has an opening that isn't aligned.
const max_gain: Seconds = 10 * minute

// Where the openings were. `aligned` has calls only for those that went by their places, and `all`
// has those calls and the guesses for the rest.
data Placement { aligned: List<Call?>, all: List<Call?> }

spec fn Placement.is_valid_for(self, assignments: [Assignment], openings: [Opening]) -> Bool {
  Evidence { assignments, openings, calls: @aligned }.is_valid()
    and Evidence { assignments, openings, calls: @all }.is_valid()
    and every i, call in @aligned { call is none or @all[i] == call }
}

// Doors only open at stops. So if they open late in a trip, and are mostly open after the bus
// should be halfway from its last stop but one, it has gained time and is at the end.
fn is_at_last_stop(driven: Run, opening: Opening) -> Bool {
  stops = driven.assignment.trip.stops
  last = stops[stops.size - 1]
  gain = driven.reaches_last_stop() - opening.opened
  gain < min((last.arrival - stops[0].departure) / 2, max_gain)
    and 2 * gain - (opening.closed - opening.opened)
      < last.arrival - stops[stops.size - 2].departure
}

// Returns none if the bus was out of service.
fn likeliest_call(timeline: Timeline, opening: Opening) -> Call? {
  run = try timeline.run_at(opening.opened)
  driven = timeline.runs[run]
  if is_at_last_stop(driven, opening) { return Call { run, stop: driven.starts.size - 1 } }
  Call { run, stop: driven.stop_at(opening.opened) }
}

// Puts each opening that isn't aligned where the rest of the log has the bus then, so that it isn't
// driven on with its doors open.
fn place_by_time(assignments: [Assignment], openings: [Opening], aligned: [Call?]) -> Placement {
  proved require Evidence { assignments, openings, calls: aligned }.is_valid()
  claim result.aligned == aligned and result.is_valid_for(assignments, openings)

  draft = estimate.build_timeline(assignments, openings, aligned)
  guesses = openings.map(opening => likeliest_call(draft, opening))
  Placement { aligned, all: fill_in(aligned, guesses) }
}

// Whether the trip after this one is due out by then, and the aligned openings let it have left.
fn may_be_on_next_trip(assignments: [Assignment], run: Size, opening: Opening, room: Room) -> Bool {
  assignments.get(run + 1) is some(next)
    and next.departs() <= opening.opened
    and room.has(Call { run: run + 1, stop: 1 })
}

// Returns the aligned openings' calls, once any long wait at a terminal has gone to its layover.
// A guess can show that the bus drove on from the terminal, so that the wait wasn't a layover.
fn settle_aligned(
  assignments: [Assignment],
  openings: [Opening],
  placed: Placement,
) -> List<Call?> {
  spec known = Evidence { assignments, openings, calls: placed.aligned }
  proved require placed.is_valid_for(assignments, openings)
  claim Evidence { ..known, calls: result }.is_valid() and known.is_kept_in(result)

  // But a layover that was taken for a middle stop makes its trip seem to run on into the next
  // one's time. So a guess in that time shows nothing.
  rooms = rooms_in(placed.aligned)
  trusted: List<Call?> = List.filled_by(placed.all.size, i => {
    call = try placed.all[i]
    is_doubtful = placed.aligned[i] is none
      and may_be_on_next_trip(assignments, call.run, openings[i], rooms[i])
    if is_doubtful { none } else { call }
  })

  settled = layover.settle(assignments, openings, trusted)
  proof layover.settling_keeps_calls(known, trusted, settled)
  List.filled_by(settled.size, i => if placed.aligned[i] is none { none } else { settled[i] })
}

// Returns the call that each opening was at.
pub fn locate(assignments: [Assignment], openings: [Opening]) -> List<Call?> {
  proved require assignment.are_in_order(assignments) and evidence.is_in_order(openings)
  claim Evidence { assignments, openings, calls: result }.is_valid()
  claim Evidence { assignments, openings, calls: result }.misplaces_no_layover()

  spec by_place = Evidence { assignments, openings, calls: align.align(assignments, openings) }

  claim by_place.is_kept_in(result)

  var placed = place_by_time(assignments, openings, align.align(assignments, openings))

  // The guesses rest on the aligned openings, so they're made again if a layover moves one.
  aligned = settle_aligned(assignments, openings, placed)
  if aligned != placed.aligned { placed = place_by_time(assignments, openings, aligned) }

  // This has to follow the last guessing, which would undo it. It also has to follow the settling,
  // which says what's at the terminal, and so what the bus has driven in to.
  calls = layover.keep_pickups_out(assignments, openings, placed.aligned, placed.all)

  // So far only aligned openings have gone to layovers, and a long wait may be among the guesses.
  // Settling comes last, since the layover rule outranks the others.
  settled = layover.settle(assignments, openings, calls)
  proof layover.settling_keeps_calls(by_place, calls, settled)
  settled
}
