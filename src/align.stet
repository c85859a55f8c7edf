// Aligns one vehicle's door openings with the stops of its trips.
//
// Place alone can't do it, since a loop or the return trip passes the same stop again. Nor can time
// alone, since a late bus is where the timetable has some other visit. So this searches, as the
// Viterbi algorithm does, for the alignment that only moves forward and scores best. It gains for
// each opening that it explains, and loses for distance from the stop and for changes in the bus's
// delay. Skipping a stop is free, and so is being steadily late.
import ./assignment { Assignment }
import ./call { Call, is_alignment }
import ./departure { Departure }
import ./instant { Instant, Seconds, minute }
import ./opening { Opening, are_near }
import ./parked
import ./place { Place }
import ./planned_call { PlannedCall, max_early, max_late, plan_calls }
import ./room { rooms_in }

const usual_early: Seconds = 3 * minute

// An opening earns more than the most that it can cost, so no delay is too odd to believe if
// there's no other way to explain it.
const points_per_opening = 1200
const cost_per_meter = 2
const max_surprise_cost = 1000

// The search runs twice. The outline settles which trips the bus drove, and counts each call once,
// however often the doors open there. The detail then fits each opening in between its neighbours.
type Stage = outline | detail

// Says that an opening was at a call, by their positions, after the link that `previous` names.
data Link { opening: Size, call: Size, previous: Size? }

// An alignment of the openings so far, which last has the doors close at `call` at this time.
data Path {
  last_link: Size?,
  call: Size,
  closed: Instant,
  score: Int,
  length: Size = 0,                // how many openings it has placed
  delay: Seconds? = none,          // how late the bus leaves `call`
  earlier_delay: Seconds? = none,  // the same, for the last stop elsewhere
  departures: Size = 0,            // how many on-time departures there are up to its last link
}

// Returns the points for putting an opening at a call, before any cost for its delay, or none if it
// can't go there. Where one trip ends and the next begins, the opening is the departing trip's.
fn points_at(calls: [PlannedCall], at: Size, opening: Opening) -> Int? {
  claim if result is not none { opening.is_near(calls[at].place) }

  meters = try calls[at].meters_from(opening)
  if calls.get(at + 1) is some(next)
      and next.call.stop == 0
      and next.meters_from(opening) is not none {
    return none
  }

  points_per_opening - cost_per_meter * meters
}

// Returns when the bus should be at a call, if it goes on from `path`. It keeps its delay, except
// that the waits on the way bring it back toward its schedule.
fn expected_arrival(calls: [PlannedCall], path: Path, at: Size) -> Instant {
  if at == path.call { return path.closed }
  (origin, target) = (calls[path.call], calls[at])
  var delay = origin.delay(path.closed)

  // A bus doesn't begin a trip early just because it was ready early.
  begins_a_trip = origin.call.stop == 0 or calls[at - 1].call.run > origin.call.run
  if begins_a_trip { delay = max(delay, 0) }

  // The wait at the call itself is still to come.
  slack = target.slack - origin.slack - (target.until - target.from)
  target.from + delay - delay.clamp(-slack, slack)
}

// The cost of finding the bus at a call at this time, after `path`. Beyond ten minutes one surprise
// is hardly worse than another, so a breakdown can be believed.
fn surprise_cost(calls: [PlannedCall], path: Path, at: Size, opened: Instant, stage: Stage) -> Int {
  target = calls[at]
  arrives = expected_arrival(calls, path, at)
  waits_for_its_time = target.call.stop == 0 or target.from < target.until
  leaves = if waits_for_its_time { max(arrives, target.until) } else { arrives }
  surprise = (opened - opened.clamp(arrives, leaves)).abs()

  // Buses seldom run very early, so getting further ahead than usual costs extra. The outline lets
  // a bus off for getting in early, or over a day it would be cheaper to be a whole trip late.
  origin = calls[path.call].call
  gets_in = origin.stop > 0 and target.call == Call { run: origin.run + 1, stop: 0 }
  is_let_off = gets_in and stage is :outline
  too_early = if is_let_off { 0 } else { max(min(arrives, target.from - usual_early) - opened, 0) }
  min(min(surprise, 10 * minute) + surprise / 20 + 2 * too_early, max_surprise_cost)
}

// Before any opening, the bus is taken to be ready on time for its first trip.
fn first_path(calls: [PlannedCall]) -> Path {
  Path { last_link: none, call: 0, closed: calls.first()?.from else 0, score: 0 }
}

// More openings at the call where the bus already is add nothing to the outline. Otherwise moving a
// bus around a garage beside a stop would outweigh a whole trip.
fn Path.has_counted(self, at: Size, stage: Stage) -> Bool {
  stage is :outline and @call == at and @last_link is not none
}

// Returns how late the bus was where it was last seen before this stop, if it was seen.
fn Path.delay_before(self, calls: [PlannedCall], stop: Place) -> Seconds? {
  if are_near(calls[@call].place, stop) { @earlier_delay } else { @delay }
}

// Each of `departures` since the path's last link has a say, so leaving out their openings is no
// way around them.
fn Path.may_reach(self, calls: [PlannedCall], departures: [Departure], call: Call) -> Bool {
  departures[@departures..].all(left => left.allows(call, @delay_before(calls, left.place)))
}

// A path can make the bus late by leaving openings out. If that has put it well behind the best,
// it isn't what the log has so far, and its delay excuses nothing.
fn forget_unlikely_delays(edit paths: List<Path>) {
  best = copy (paths.max_by(path => path.score) else return)
  for edit path in paths {
    if path.length < best.length and path.score + points_per_opening < best.score {
      path.delay = none
      path.earlier_delay = none
    }
  }
}

// Drops each path that can never overtake a better one that's no further along. Later openings are
// all at `first_open` or beyond, so it doesn't matter how far short of there a path is.
fn drop_hopeless(edit paths: List<Path>, first_open: Size) {
  short = paths[..paths.partition_point(path => path.call < first_open)]
  var best = short.max_by(path => path.score)?.score else Int.min_value()
  paths.retain(path => {
    best = max(best, path.score)
    path.score + max_surprise_cost > best
  })
}

// The paths are kept in order of their calls.
spec fn are_in_order(paths: [Path]) -> Bool {
  every i in 0..paths.size {
    every j in 0..i { paths[j].call <= paths[i].call }
  }
}

fn count_up_to(paths: [Path], call: Size) -> Size {
  paths.partition_point(path => path.call <= call)
}

// Returns the best allowed path to go on from, and its score once it has paid for the delay.
fn best_way_to(
  calls: [PlannedCall],
  paths: [Path],
  at: Size,
  opened: Instant,
  stage: Stage,
  is_allowed: fn(Path) -> Bool,
) -> (Path, Int)? {
  proved require are_in_order(paths)
  claim if result is some((path, _)) { paths.has(path) and path.call <= at }

  var best: (Path, Int)? = none
  for path in reverse paths[..count_up_to(paths, at)] {
    // If an earlier path were that much better than this one, this one would have been dropped.
    if best is some((_, to_beat)) and path.score + max_surprise_cost <= to_beat { break }
    if not is_allowed(path) { continue }
    score = path.score - surprise_cost(calls, path, at, opened, stage)
    if best is some((_, to_beat)) and score < to_beat { continue }
    best = (path, score)
  }

  best
}

// Each link is to a nearby stop, and follows one for an earlier opening that's no further along.
spec fn are_sound(links: [Link], calls: [PlannedCall], openings: [Opening]) -> Bool {
  every link in links {
    link.opening < openings.size
      and link.call < calls.size
      and openings[link.opening].is_near(calls[link.call].place)
      and if link.previous is some(at) {
        at < links.size and links[at].opening < link.opening and links[at].call <= link.call
      }
  }
}

// The path's last link is at its call, and is for one of the first `count` openings.
spec fn Path.ends_within(self, links: [Link], count: Int) -> Bool {
  if @last_link is some(at) {
    at < links.size and links[at].opening < count and links[at].call == @call
  }
}

// Whether the opening is nearer to the trip's stop before this call than to the call's own.
fn is_short_of(calls: [PlannedCall], at: Size, opening: Opening) -> Bool {
  calls[at].call.stop > 0
    and opening.place is some(bus)
    and calls[at - 1].place.meters_to(bus) < calls[at].place.meters_to(bus)
}

// Whether the doors last opened at this call's stop too, or did in the last minute. The outline
// leaves such an opening out, or a bus that's standing could seem to pass on trip after trip. The
// minute keeps a flapping door with a wandering fix from swamping it with paths.
fn is_repeat(calls: [PlannedCall], at: Size, opening: Opening, earlier: [Opening]) -> Bool {
  var is_past_last_fix = false
  for each in reverse earlier {
    if is_past_last_fix and opening.opened - each.opened > minute { break }
    has_pulled_up = is_short_of(calls, at, each) and not is_short_of(calls, at, opening)
    if each.is_near(calls[at].place) and not has_pulled_up { return true }
    if each.place is not none { is_past_last_fix = true }
  }

  false
}

// Returns when the doors last closed at this stop, before the bus was seen elsewhere.
fn last_closed(stop: Place, opening: Opening, later: [Opening]) -> Instant {
  var closed = opening.closed
  for each in later {
    if each.is_near(stop) {
      closed = max(closed, each.closed)
    } else if each.place is not none {
      break
    }
  }

  closed
}

// Returns the best alignment of those that `may_be_at` allows, which is given an opening's
// position.
fn search(
  assignments: [Assignment],
  openings: [Opening],
  departures: [Departure],
  stage: Stage,
  may_be_at: fn(Size, Call) -> Bool,
) -> List<Call?> {
  claim is_alignment(result, assignments, openings)

  calls = plan_calls(assignments)
  var links = List<Link>(), first_open = 0
  var paths: List<Path> = [first_path(calls)]
  for index, opening in openings {
    invariant are_sound(links, calls, openings)
    invariant every path in paths { path.ends_within(links, index) }
    invariant are_in_order(paths)

    while first_open < calls.size and calls[first_open].delay(opening.opened) > max_late {
      first_open += 1
    }

    passed = departures[..departures.partition_point(left => left.opening <= index)]
    if passed.last() is some(left) and left.opening == index {
      forget_unlikely_delays(edit paths)

      // This only saves time, by closing the calls that no path may reach.
      latest = paths.filter_map(path => path.delay_before(calls, left.place)).max()
      while first_open < calls.size and not left.allows(calls[first_open].call, latest) {
        first_open += 1
      }
    }

    drop_hopeless(edit paths, first_open)
    var extended = List<Path>()
    for at in first_open..calls.size {
      invariant are_sound(links, calls, openings)
      invariant every path in paths { path.ends_within(links, index) }
      invariant every path in extended { path.ends_within(links, index + 1) }

      delay = calls[at].delay(opening.opened)
      if calls[at].call.stop == 0 and delay < -max_early { break }  // So are all later trips.
      if not may_be_at(index, calls[at].call) { continue }
      points = points_at(calls, at, opening) else continue
      if stage is :outline and is_repeat(calls, at, opening, openings[..index]) { continue }
      (best, score) = best_way_to(calls, paths, at, opening.opened, stage, path => {
        not path.has_counted(at, stage) and path.may_reach(calls, passed, calls[at].call)
      }) else continue

      // The repeats that the outline leaves out still show how late the bus is.
      leaves = match stage {
        :outline => last_closed(calls[at].place, opening, openings[index + 1..])
        :detail => opening.closed
      }

      extended.push(Path {
        last_link: links.size,
        call: at,
        closed: opening.closed,
        score: score + points,
        length: best.length + 1,
        delay: calls[at].delay(leaves),
        earlier_delay: best.delay_before(calls, calls[at].place),
        departures: passed.size,
      })

      links.push(Link { opening: index, call: at, previous: best.last_link })
    }

    for path in extended { paths.insert(count_up_to(paths, path.call), path) }
  }

  var found: List<Call?> = List.filled(openings.size, none)
  var next = paths.max_by(path => path.score)?.last_link
  while next is some(at) {
    invariant if next is some(link) {
      link < links.size and every i in 0..found.size {
        if found[i] is some(later) {
          links[link].opening < i and not later.is_before(calls[links[link].call].call)
        }
      }
    }

    found[links[at].opening] = calls[links[at].call].call
    next = links[at].previous
  }

  found
}

// Returns the call that each opening was at, if any. The assignments are in order of departure, and
// the openings in order of time.
pub fn align(assignments: [Assignment], openings: [Opening]) -> List<Call?> {
  claim is_alignment(result, assignments, openings)

  departures = departure.on_time(assignments, openings)
  rooms = rooms_in(search(assignments, openings, departures, :outline, (_, _) => true))
  calls =
    search(assignments, openings, departures, :detail, (index, call) => rooms[index].has(call))
  parked.leave_out(assignments, openings, calls)
}
