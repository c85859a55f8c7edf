// Scores the steps of an alignment. It gains for each opening that it explains, and loses for
// distance from the stop and for changes in the bus's delay. Skipping a stop is free, and so is
// being steadily late.
import ./instant { Instant, Seconds, minute }
import ./opening { Opening }
import ./planned_call { PlannedCall }
import ./stage { Stage, Stand }

const usual_early: Seconds = 3 * minute

// An opening earns more than the most that it can cost, so no delay is too odd to believe if
// there's no other way to explain it.
pub const points_per_opening = 1200
const cost_per_meter = 2
pub const max_surprise_cost = 1000

// Returns the points for putting an opening at a call, before any cost for its delay, or none if it
// can't go there. Where one trip ends and the next begins, the opening is the departing trip's.
pub fn points_at(plan: [PlannedCall], position: Size, opening: Opening) -> Int? {
  claim if result is not none { opening.is_near(plan[position].place) }

  meters = try plan[position].meters_from(opening)
  if plan.get(position + 1) is some(next)
      and next.call.stop == 0
      and next.meters_from(opening) is not none {
    return none
  }

  points_per_opening - cost_per_meter * meters
}

// Returns when the bus should be at position `to`, if its doors closed at `from` at this time. It
// keeps its delay, except that the waits on the way bring it back toward its schedule.
fn expected_arrival(plan: [PlannedCall], from: Size, closed: Instant, to: Size) -> Instant {
  if to == from { return closed }
  (origin, target) = (plan[from], plan[to])
  var delay = origin.delay(closed)

  // A bus doesn't begin a trip early just because it was ready early.
  begins_a_trip = origin.call.stop == 0 or plan[to - 1].call.run > origin.call.run
  if begins_a_trip { delay = max(delay, 0) }

  // The wait at the call itself is still to come.
  slack = target.slack - origin.slack - (target.until - target.from)
  target.from + delay - delay.clamp(-slack, slack)
}

// The cost of finding the bus at a stand, after its doors closed at position `from`. Beyond ten
// minutes one surprise is hardly worse than another, so a breakdown can be believed.
pub fn surprise_cost(
  plan: [PlannedCall],
  from: Size,
  closed: Instant,
  stand: Stand,
  stage: Stage,
) -> Int {
  (target, opened) = (plan[stand.position], stand.first.opened)
  arrives = expected_arrival(plan, from, closed, stand.position)
  waits_for_its_time = target.call.stop == 0 or target.from < target.until
  leaves = if waits_for_its_time { max(arrives, target.until) } else { arrives }
  surprise = (opened - opened.clamp(arrives, leaves)).abs()

  // Buses seldom run very early, so getting further ahead than usual costs extra.
  is_excused = stage.excuses_being_early(plan[from].call, target.call)
  too_early = if is_excused { 0 } else { max(min(arrives, target.from - usual_early) - opened, 0) }
  min(min(surprise, 10 * minute) + surprise / 20 + 2 * too_early, max_surprise_cost)
}
