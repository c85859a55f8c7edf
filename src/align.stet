// Aligns one vehicle's door openings with the stops of its trips.
//
// Place alone can't do it, since a loop or the return trip passes the same stop again. Nor can time
// alone, since a late bus is where the timetable has some other visit. So this searches, as the
// Viterbi algorithm does, for the alignment that only moves forward and scores best. It gains for
// each opening that it explains, and loses for distance from the stop and for changes in the bus's
// delay. Skipping a stop is free, and so is being steadily late.
import ./assignment { Assignment }
import ./call { Call, is_alignment }
import ./departure { Departure }
import ./instant { Instant, Seconds }
import ./opening { Opening, are_near }
import ./parked
import ./place { Place }
import ./planned_call { PlannedCall, max_early, max_late, plan_calls }
import ./room { rooms_in }
import ./score { max_surprise_cost, points_at, points_per_opening, surprise_cost }
import ./stage { Stage, Stand }

// Says that an opening was at a call, by their positions, after the link that `previous` names.
data Link { opening: Size, call: Size, previous: Size? }

// An alignment of the openings so far, which last has the doors close at `call` at this time.
data Path {
  last_link: Size?,
  call: Size,
  closed: Instant,
  score: Int,
  length: Size = 0,                // how many openings it has placed
  delay: Seconds? = none,          // how late the bus leaves `call`
  earlier_delay: Seconds? = none,  // the same, for the last stop elsewhere
  departures: Size = 0,            // how many on-time departures there are up to its last link
}

// Before any opening, the bus is taken to be ready on time for its first trip.
fn first_path(calls: [PlannedCall]) -> Path {
  Path { last_link: none, call: 0, closed: calls.first()?.from else 0, score: 0 }
}

// Returns how late the bus was where it was last seen before this stop, if it was seen.
fn Path.delay_before(self, calls: [PlannedCall], stop: Place) -> Seconds? {
  if are_near(calls[@call].place, stop) { @earlier_delay } else { @delay }
}

// Each of `departures` since the path's last link has a say, so leaving out their openings is no
// way around them.
fn Path.may_reach(self, calls: [PlannedCall], departures: [Departure], call: Call) -> Bool {
  departures[@departures..].all(left => left.allows(call, @delay_before(calls, left.place)))
}

// A path can make the bus late by leaving openings out. If that has put it well behind the best,
// it isn't what the log has so far, and its delay excuses nothing.
fn forget_unlikely_delays(edit paths: List<Path>) {
  best = copy (paths.max_by(path => path.score) else return)
  for edit path in paths {
    if path.length < best.length and path.score + points_per_opening < best.score {
      path.delay = none
      path.earlier_delay = none
    }
  }
}

// Drops each path that can never overtake a better one that's no further along. Later openings are
// all at `first_open` or beyond, so it doesn't matter how far short of there a path is.
fn drop_hopeless(edit paths: List<Path>, first_open: Size) {
  short = paths[..paths.partition_point(path => path.call < first_open)]
  var best = short.max_by(path => path.score)?.score else Int.min_value()
  paths.retain(path => {
    best = max(best, path.score)
    path.score + max_surprise_cost > best
  })
}

// The paths are kept in order of their calls.
spec fn are_in_order(paths: [Path]) -> Bool {
  every i in 0..paths.size {
    every j in 0..i { paths[j].call <= paths[i].call }
  }
}

fn count_up_to(paths: [Path], call: Size) -> Size {
  paths.partition_point(path => path.call <= call)
}

// Returns the best allowed path to go on from, and its score once it has paid for the delay.
fn best_way_to(
  calls: [PlannedCall],
  paths: [Path],
  stand: Stand,
  stage: Stage,
  is_allowed: fn(Path) -> Bool,
) -> (Path, Int)? {
  proved require are_in_order(paths)
  claim if result is some((path, _)) { paths.has(path) and path.call <= stand.position }

  var best: (Path, Int)? = none
  for path in reverse paths[..count_up_to(paths, stand.position)] {
    // If an earlier path were that much better than this one, this one would have been dropped.
    if best is some((_, to_beat)) and path.score + max_surprise_cost <= to_beat { break }
    has_stood_here = path.call == stand.position and path.last_link is not none
    if (has_stood_here and not stage.may_stand_again()) or not is_allowed(path) { continue }
    score = path.score - surprise_cost(calls, path.call, path.closed, stand, stage)
    if best is some((_, to_beat)) and score < to_beat { continue }
    best = (path, score)
  }

  best
}

// Each link is to a nearby stop, and follows one for an earlier opening that's no further along.
spec fn are_sound(links: [Link], calls: [PlannedCall], openings: [Opening]) -> Bool {
  every link in links {
    link.opening < openings.size
      and link.call < calls.size
      and openings[link.opening].is_near(calls[link.call].place)
      and if link.previous is some(at) {
        at < links.size and links[at].opening < link.opening and links[at].call <= link.call
      }
  }
}

// The path's last link is at its call, and is for one of the first `count` openings.
spec fn Path.ends_within(self, links: [Link], count: Int) -> Bool {
  if @last_link is some(at) {
    at < links.size and links[at].opening < count and links[at].call == @call
  }
}

// Returns the best alignment of those that this stage allows.
fn search(
  assignments: [Assignment],
  openings: [Opening],
  departures: [Departure],
  stage: Stage,
) -> List<Call?> {
  claim is_alignment(result, assignments, openings)

  calls = plan_calls(assignments)
  var links = List<Link>(), first_open = 0
  var paths: List<Path> = [first_path(calls)]
  for index, opening in openings {
    invariant are_sound(links, calls, openings)
    invariant every path in paths { path.ends_within(links, index) }
    invariant are_in_order(paths)

    while first_open < calls.size and calls[first_open].delay(opening.opened) > max_late {
      first_open += 1
    }

    passed = departures[..departures.partition_point(left => left.opening <= index)]
    if passed.last() is some(left) and left.opening == index {
      forget_unlikely_delays(edit paths)

      // This only saves time, by closing the calls that no path may reach.
      latest = paths.filter_map(path => path.delay_before(calls, left.place)).max()
      while first_open < calls.size and not left.allows(calls[first_open].call, latest) {
        first_open += 1
      }
    }

    drop_hopeless(edit paths, first_open)
    var extended = List<Path>()
    for at in first_open..calls.size {
      invariant are_sound(links, calls, openings)
      invariant every path in paths { path.ends_within(links, index) }
      invariant every path in extended { path.ends_within(links, index + 1) }

      delay = calls[at].delay(opening.opened)
      if calls[at].call.stop == 0 and delay < -max_early { break }  // So are all later trips.
      if not stage.has_room(index, calls[at].call) { continue }
      points = points_at(calls, at, opening) else continue
      stand = stage.stand_at(calls, at, openings, index) else continue
      (best, score) = best_way_to(calls, paths, stand, stage, path => {
        path.may_reach(calls, passed, calls[at].call)
      }) else continue

      extended.push(Path {
        last_link: links.size,
        call: at,
        closed: opening.closed,
        score: score + points,
        length: best.length + 1,
        delay: calls[at].delay(stand.left),
        earlier_delay: best.delay_before(calls, calls[at].place),
        departures: passed.size,
      })

      links.push(Link { opening: index, call: at, previous: best.last_link })
    }

    for path in extended { paths.insert(count_up_to(paths, path.call), path) }
  }

  var found: List<Call?> = List.filled(openings.size, none)
  var next = paths.max_by(path => path.score)?.last_link
  while next is some(at) {
    invariant if next is some(link) {
      link < links.size and every i in 0..found.size {
        if found[i] is some(later) {
          links[link].opening < i and not later.is_before(calls[links[link].call].call)
        }
      }
    }

    found[links[at].opening] = calls[links[at].call].call
    next = links[at].previous
  }

  found
}

// Returns the call that each opening was at, if any. The assignments are in order of departure, and
// the openings in order of time.
pub fn align(assignments: [Assignment], openings: [Opening]) -> List<Call?> {
  claim is_alignment(result, assignments, openings)

  departures = departure.on_time(assignments, openings)
  rooms = rooms_in(search(assignments, openings, departures, :outline))
  calls = search(assignments, openings, departures, :detail(rooms))
  parked.leave_out(assignments, openings, calls)
}
