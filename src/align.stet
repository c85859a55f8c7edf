// Aligns one vehicle's door openings with the stops of its trips.
//
// Place alone can't do it, since a loop or the return trip passes the same stop again. Nor can time
// alone, since a late bus is where the timetable has some other visit. So this searches, as the
// Viterbi algorithm does, for the alignment that only moves forward and scores best (score.stet).
//
// It searches twice: for an outline of the trips that the bus drove, and then for the detail within
// that (stage.stet). Both times, a trip that left on time keeps the bus off earlier ones, unless it
// was already that late (departure.stet). Then a parked bus's openings are left out (parked.stet).
import ./assignment { Assignment }
import ./call { Call, is_alignment, moves_forward }
import ./departure { Departure, Lateness }
import ./instant { Instant }
import ./opening { Opening }
import ./parked
import ./planned_call { PlannedCall, first_in_time, is_in_call_order, plan_calls }
import ./room { rooms_in }
import ./score { max_surprise_cost, points_at, surprise_cost }
import ./stage { Stage, Stand }

// Says that the opening with this index was at a position in the plan, after the link `previous`.
data Link { opening: Size, position: Size, previous: Size? }

// An alignment of the openings so far, which last has the doors close at `position` at this time.
data Path { last_link: Size?, position: Size, closed: Instant, score: Int, lateness: Lateness }

// Each link is to a nearby stop, and follows one for an earlier opening that's no further along.
spec fn are_sound(links: [Link], plan: [PlannedCall], openings: [Opening]) -> Bool {
  every link in links {
    link.opening < openings.size
      and link.position < plan.size
      and openings[link.opening].is_near(plan[link.position].place)
      and if link.previous is some(at) {
        at < links.size and links[at].opening < link.opening and links[at].position <= link.position
      }
  }
}

// The path's last link is at its position, and is for one of the first `count` openings.
spec fn Path.ends_within(self, links: [Link], count: Int) -> Bool {
  if @last_link is some(at) {
    at < links.size and links[at].opening < count and links[at].position == @position
  }
}

// The paths are kept in order of their positions.
spec fn are_in_order(paths: [Path]) -> Bool {
  every i in 0..paths.size {
    every j in 0..i { paths[j].position <= paths[i].position }
  }
}

fn count_up_to(paths: [Path], position: Size) -> Size {
  paths.partition_point(path => path.position <= position)
}

// Before any opening, the bus is taken to be ready on time for its first trip.
fn first_path(plan: [PlannedCall]) -> Path {
  ready = plan.first()?.from else 0
  Path { last_link: none, position: 0, closed: ready, score: 0, lateness: Lateness() }
}

fn weigh_against_best(edit paths: List<Path>) {
  best = copy (paths.max_by(path => path.score) else return)
  for edit path in paths {
    path.lateness.forget_if_unlikely(best.lateness, best.score - path.score)
  }
}

// Drops each path that can never overtake a better one that's no further along. Later openings are
// all at `first_open` or beyond, so it doesn't matter how far short of there a path is.
fn drop_hopeless(edit paths: List<Path>, first_open: Size) {
  short = paths[..paths.partition_point(path => path.position < first_open)]
  var best = short.max_by(path => path.score)?.score else Int.min_value()
  paths.retain(path => {
    best = max(best, path.score)
    path.score + max_surprise_cost > best
  })
}

// One of the two searches, and all that stays the same while it runs.
data Search { plan: [PlannedCall], openings: [Opening], departures: [Departure], stage: Stage }

// `calls` puts each opening at a planned call that it was near, or at none, and never goes back.
spec fn Search.is_answered_by(self, calls: [Call?]) -> Bool {
  calls.size == @openings.size and moves_forward(calls) and every i, found in calls {
    found is none or any planned in @plan {
      found == planned.call and @openings[i].is_near(planned.place)
    }
  }
}

// Returns the best path that may go on to a stand, and its score once it has paid for the delay.
fn Search.best_way_to(self, stand: Stand, paths: [Path], passed: [Departure]) -> (Path, Int)? {
  proved require are_in_order(paths)
  claim if result is some((path, _)) {
    path.position <= stand.position and any each in paths { identical(each, path) }
  }

  var best: (Path, Int)? = none
  for path in reverse paths[..count_up_to(paths, stand.position)] {
    // If an earlier path were that much better than this one, this one would have been dropped.
    if best is some((_, to_beat)) and path.score + max_surprise_cost <= to_beat { break }
    has_stood_here = path.position == stand.position and path.last_link is not none
    if has_stood_here and not @stage.may_stand_again() { continue }
    if not path.lateness.may_reach(@plan[stand.position].call, passed) { continue }
    score = path.score - surprise_cost(@plan, path.position, path.closed, stand, @stage)
    if best is some((_, to_beat)) and score < to_beat { continue }
    best = (path, score)
  }

  best
}

// For each call that this opening can be at, adds the best path that puts it there. The old paths
// stay, since the opening may be at none.
fn Search.extend(
  self,
  edit paths: List<Path>,
  edit links: List<Link>,
  index: Size,
  first_open: Size,
  passed: [Departure],
) {
  proved require are_sound(links, @plan, @openings) and are_in_order(paths)
  proved require every path in paths { path.ends_within(links, index) }
  claim are_sound(links, @plan, @openings) and are_in_order(paths)
  claim every path in paths { path.ends_within(links, index + 1) }

  opening = @openings[index]
  (from, to) = @stage.positions_for(index, @plan)
  var extended = List<Path>()
  for position in max(first_open, from)..to {
    invariant every path in extended { path.ends_within(links, index + 1) }

    planned = @plan[position]
    if planned.is_out_of_reach(opening.opened) { break }
    points = points_at(@plan, position, opening) else continue
    stand = @stage.stand_at(@plan, position, @openings, index) else continue
    (best, score) = @best_way_to(stand, paths, passed) else continue
    extended.push(Path {
      last_link: links.size,
      position,
      closed: opening.closed,
      score: score + points,
      lateness: best.lateness.after(planned, stand.left, passed),
    })

    links.push(Link { opening: index, position, previous: best.last_link })
  }

  for path in extended { paths.insert(count_up_to(paths, path.position), path) }
}

// Returns the call that each opening is at, on the path that ends with this link.
fn Search.trace_back(self, links: [Link], last_link: Size?) -> List<Call?> {
  proved require is_in_call_order(@plan) and are_sound(links, @plan, @openings)
  proved require if last_link is some(at) { at < links.size }
  claim @is_answered_by(result)

  var calls: List<Call?> = List.filled(@openings.size, none)
  var next = last_link
  while next is some(at) {
    invariant if next is some(link) {
      link < links.size and every i in 0..calls.size {
        if calls[i] is some(later) {
          links[link].opening < i and not later.is_before(@plan[links[link].position].call)
        }
      }
    }

    calls[links[at].opening] = @plan[links[at].position].call
    next = links[at].previous
  }

  calls
}

fn Search.best_alignment(self) -> List<Call?> {
  proved require is_in_call_order(@plan)
  claim @is_answered_by(result)

  var paths: List<Path> = [first_path(@plan)]
  var links = List<Link>(), first_open = 0
  for index, opening in @openings {
    first_open = first_in_time(@plan, first_open, opening.opened)
    passed = departure.up_to(@departures, index)
    if passed.last() is some(latest) and latest.opening == index {
      weigh_against_best(edit paths)
      first_open = latest.first_reachable(@plan, first_open, paths.map(path => path.lateness))
    }

    drop_hopeless(edit paths, first_open)
    @extend(edit paths, edit links, index, first_open, passed)
  }

  @trace_back(links, paths.max_by(path => path.score)?.last_link)
}

// Returns the call that each opening was at, if any. The assignments are in order of departure, and
// the openings in order of time.
pub fn align(assignments: [Assignment], openings: [Opening]) -> List<Call?> {
  claim is_alignment(result, assignments, openings)

  plan = plan_calls(assignments)
  departures = departure.on_time(assignments, openings)
  outline = Search { plan, openings, departures, stage: :outline }.best_alignment()
  detail = Search { plan, openings, departures, stage: :detail(rooms_in(outline)) }.best_alignment()
  parked.leave_out(assignments, openings, detail)
}
