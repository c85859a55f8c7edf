// Divides a vehicle's time among the stops of its trips. Estimates go in, and whatever they say,
// the timeline keeps the rules about order, service days and layovers.
import ./answer { Match }
import ./assignment { Assignment, DatedTrip, is_layover }
import ./instant { Instant, Seconds }

// Clocks are never corrected exactly, so a tap this close to an opening counts as during it.
pub const door_margin: Seconds = 15

// The log has the doors open at the stop with this position in the trip.
pub data Sighting { stop: Size, opened: Instant, closed: Instant }

// One trip, as it was driven. A stop has the taps from its start until the next stop's, and the
// last one has them until `end`. So a stop that starts when the next does has none. One where
// nobody may board has its time like any other, and `match_at` passes its taps on.
pub data Run {
  assignment: Assignment,
  starts: List<Instant>,
  end: Instant,
  sightings: List<Sighting> = [],
}

pub type Timeline { pub readonly runs: List<Run> = [], trips: Set<DatedTrip> = Set() }
  claim every run in @runs {
    run.is_in_order() and @trips.has(run.assignment.dated_trip())
  }

  // No trip is driven twice.
  claim every i in 0..@runs.size {
    every j in 0..i {
      @runs[j].assignment.dated_trip() != @runs[i].assignment.dated_trip()
    }
  }

  // A bus is on one trip at a time.
  claim every i in 0..@runs.size {
    every j in 0..i { @runs[j].end <= @runs[i].starts[0] }
  }

  claim every i in 1..@runs.size { keeps_layover(@runs[i - 1], @runs[i]) }

spec fn Run.is_in_order(self) -> Bool {
  @starts.size == @assignment.trip.stops.size and every i in 0..@starts.size {
    @starts[i] <= @end and every j in 0..i { @starts[j] <= @starts[i] }
  }
}

// In a layover, the departing trip takes over as soon as the bus reaches the last stop. After
// a longer gap, it does so once it's also time to board.
spec fn keeps_layover(arriving: Run, departing: Run) -> Bool {
  if is_layover(arriving.assignment, departing.assignment) {
    arriving.end == arriving.reaches_last_stop() and departing.starts[0] == arriving.end
  } else {
    departing.starts[0] <= max(arriving.reaches_last_stop(), departing.assignment.starts_boarding())
  }
}

pub fn Run.reaches_last_stop(self) -> Instant { @starts[@starts.size - 1] }

fn Run.covers(self, at: Instant) -> Bool { @starts[0] <= at < @end }

// Whether a tap at that time is this stop's.
pub spec fn Run.is_at(self, stop: Size, at: Instant) -> Bool {
  stop < @starts.size
    and @starts[stop] <= at < if stop + 1 < @starts.size { @starts[stop + 1] } else { @end }
}

// This is the estimated run, but for times that were put off until an earlier stop's.
pub spec fn Run.is_ordering_of(self, estimated: Run) -> Bool {
  identical(@assignment, estimated.assignment)
    and @sightings == estimated.sightings
    and @starts.size == estimated.starts.size
    and @starts.size >= 2
    and @end == max(estimated.end, @starts[@starts.size - 1])
    and every i in 1..@starts.size { @starts[i] == max(estimated.starts[i], @starts[i - 1]) }
}

// Puts off any stop that's estimated to start before the one ahead of it.
fn Run.put_in_order(edit self) {
  require @starts.size == @assignment.trip.stops.size
  claim @is_in_order() and @starts[0] == old @starts[0]
  claim @is_ordering_of(old self)

  for stop in 1..@starts.size { @starts[stop] = max(@starts[stop], @starts[stop - 1]) }

  @end = max(@end, @reaches_last_stop())
}

pub spec fn Timeline.has_assignments(self, assignments: [Assignment]) -> Bool {
  @runs.size == assignments.size
    and every i, run in @runs { identical(run.assignment, assignments[i]) }
}

pub fn Timeline.new() -> Timeline { Timeline {} }

// Adds the vehicle's next trip.
pub fn Timeline.add(edit self, take run: Run) {
  require run.starts.size == run.assignment.trip.stops.size
  require not @trips.has(run.assignment.dated_trip())

  // The run is put in order, and only the end of the one before it changes.
  spec count = old @runs.size
  claim @runs.size == count + 1 and @runs[count].is_ordering_of(old run)
  claim every i in 0..count {
    identical(
      @runs[i],
      if i == count - 1 { Run { ..(old @runs)[i], end: @runs[i].end } } else { (old @runs)[i] },
    )
  }

  claim if (old @runs).last() is some(previous) {
    if not is_layover(previous.assignment, old run.assignment) {
      boarding = min(old run.starts[0], (old run).assignment.starts_boarding())
      @runs[count].starts[0] == max(boarding, previous.reaches_last_stop())
        and @runs[count - 1].end == min(previous.end, @runs[count].starts[0])
    }
  } else {
    @runs[count].starts[0] == old run.starts[0]
  }

  if edit @runs.last() is some(previous) {
    if is_layover(previous.assignment, run.assignment) {
      previous.end = previous.reaches_last_stop()
      run.starts[0] = previous.end
    } else {
      // The last stop keeps no taps once the next trip is boarding, even if its doors are open.
      boarding = min(run.starts[0], run.assignment.starts_boarding())
      previous.end = boarding.clamp(previous.reaches_last_stop(), previous.end)
      run.starts[0] = max(boarding, previous.end)
    }
  }

  run.put_in_order()
  @trips.add(run.assignment.dated_trip())
  @runs.push(run)
}

pub fn Run.stop_at(self, at: Instant) -> Size {
  require @covers(at)

  @starts.partition_point(start => start <= at) - 1
}

fn Run.match_at(self, at: Instant) -> Match {
  require @covers(at)
  proved require @is_in_order()

  claim result.service_day == @assignment.service_day and result.trip_id == @assignment.trip.id
  claim every i in 0..@assignment.trip.stops.size {
    if @is_at(i, at) {
      due = @assignment.trip.stops[@assignment.trip.boarding_stop(i)]
      result.stop_id == due.stop_id and result.stop_sequence == due.sequence
    }
  }

  // A match is observed exactly when the doors were open at its stop, give or take 15 seconds.
  claim (result.basis == :observed) == @sightings.any(seen => {
    @assignment.trip.stops.get(seen.stop)?.sequence == result.stop_sequence
      and seen.opened - 15 <= at <= seen.closed + 15
  })

  trip = @assignment.trip
  stop = trip.boarding_stop(@stop_at(at))
  is_seen = @sightings.any(
    seen => seen.stop == stop
      and seen.opened <= at + door_margin
      and at - door_margin <= seen.closed
  )
  Match {
    basis: if is_seen { :observed } else { :inferred },
    service_day: @assignment.service_day,
    trip_id: trip.id,
    stop_id: trip.stops[stop].stop_id,
    stop_sequence: trip.stops[stop].sequence,
  }
}

// Returns the position of the run that has the taps at that time.
pub fn Timeline.run_at(self, at: Instant) -> Size? {
  run = @runs.partition_point(run => run.end <= at)
  if (try @runs.get(run)).covers(at) { run } else { none }
}

// Returns none if the bus was out of service.
pub fn Timeline.match_at(self, at: Instant) -> Match? {
  claim (result is none) == not @runs.any(run => run.covers(at))
  claim every run in @runs {
    if run.covers(at) { result == run.match_at(at) }
  }

  @runs[try @run_at(at)].match_at(at)
}

pub proof fn later_taps_never_map_to_earlier_stops(
  timeline: Timeline,
  first: Instant,
  then: Instant,
) {
  require first <= then
  claim if timeline.match_at(first) is some(a) and timeline.match_at(then) is some(b) {
    if a.service_day == b.service_day and a.trip_id == b.trip_id {
      a.stop_sequence <= b.stop_sequence
    }
  }
}

// All through a run, whatever the date has become.
pub proof fn taps_keep_their_trips_service_day(timeline: Timeline, run: Size, at: Instant) {
  require run < timeline.runs.size and timeline.runs[run].covers(at)
  claim timeline.match_at(at) is some(found)
    and found.trip_id == timeline.runs[run].assignment.trip.id
    and found.service_day == timeline.runs[run].assignment.service_day
}

// From reaching one trip's last stop until the next trip's second stop starts.
pub proof fn layovers_belong_to_the_departing_trip(timeline: Timeline, run: Size, at: Instant) {
  require 1 <= run < timeline.runs.size

  spec arriving = timeline.runs[run - 1]
  spec departing = timeline.runs[run]
  spec trip = departing.assignment.trip
  claim if is_layover(arriving.assignment, departing.assignment)
      and arriving.reaches_last_stop() <= at < departing.starts[1] {
    timeline.match_at(at) is some(found)
      and found.trip_id == trip.id
      and found.service_day == departing.assignment.service_day
      and found.stop_sequence == trip.stops[trip.boarding_stop(0)].sequence
  }
}
