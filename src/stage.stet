// The alignment searches twice, and this module has all that differs between the two searches.
//
// The outline settles which trips the bus drove. It counts each call once, however often the doors
// open there, or moving a bus around a garage beside a stop would outweigh a whole trip. The detail
// then counts every opening, but only within the room that the outline leaves it.
import ./call { Call }
import ./instant { Instant, minute }
import ./opening { Opening }
import ./planned_call { PlannedCall }
import ./room { Room }

// The detail has a room for each opening.
pub type Stage = outline | detail(List<Room>)

// The time that a bus stood at a call, which the search counts as one step. `first` is the opening
// that it's scored by, and `left` is when the doors last closed.
pub data Stand { position: Size, first: Opening, left: Instant }

// Returns the first position that this opening has room at, and the one after the last.
pub fn Stage.positions_for(self, index: Size, plan: [PlannedCall]) -> (Size, Size) {
  :detail(rooms) = self else return (0, plan.size)
  Room { first, last } = rooms[index]
  from = plan.partition_point(each => first is some(call) and each.call < call)
  (from, plan.partition_point(each => each.call <= (last else each.call)))
}

// The outline lets a bus off for getting in early, or over a day it would be cheaper to be a whole
// trip late.
pub fn Stage.excuses_being_early(self, from: Call, to: Call) -> Bool {
  self is :outline and from.stop > 0 and to == Call { run: from.run + 1, stop: 0 }
}

// Whether a path may have a second stand at a call. In the outline, coming back to it from
// somewhere else gains nothing.
pub fn Stage.may_stand_again(self) -> Bool { self is not :outline }

// Returns the stand that this opening begins at a call, or none if it's part of an earlier one. In
// the detail, each opening is its own. In the outline, one lasts until the bus is seen elsewhere,
// or a bus that's standing could seem to pass the stop on trip after trip.
pub fn Stage.stand_at(
  self,
  plan: [PlannedCall],
  position: Size,
  openings: [Opening],
  index: Size,
) -> Stand? {
  first = openings[index]
  var left = first.closed
  if self is :outline {
    if is_already_at(plan, position, first, openings[..index]) { return none }
    for later in openings[index + 1..] {
      if later.is_near(plan[position].place) {
        left = max(left, later.closed)
      } else if later.place is not none {
        break
      }
    }
  }

  Stand { position, first, left }
}

// Whether the doors last opened at this call's stop too, or did in the last minute. The minute
// keeps a flapping door with a wandering fix from swamping the search with paths.
fn is_already_at(
  plan: [PlannedCall],
  position: Size,
  opening: Opening,
  earlier: [Opening],
) -> Bool {
  var is_past_last_fix = false
  for each in reverse earlier {
    if is_past_last_fix and opening.opened - each.opened > minute { break }
    has_pulled_up = is_short_of(plan, position, each) and not is_short_of(plan, position, opening)
    if each.is_near(plan[position].place) and not has_pulled_up { return true }
    if each.place is not none { is_past_last_fix = true }
  }

  false
}

// Whether the opening is nearer to the trip's stop before this call than to the call's own.
fn is_short_of(plan: [PlannedCall], position: Size, opening: Opening) -> Bool {
  plan[position].call.stop > 0
    and opening.place is some(bus)
    and plan[position - 1].place.meters_to(bus) < plan[position].place.meters_to(bus)
}
