// All that the server knows, which is read from the data folder when it starts. Only the clock
// checks are ever read again.
import csv { Csv }
import time
import zone { Zone }
import ./answer { Answer, Match, Tap }
import ./assignment { Assignment, DatedTrip }
import ./data_file { BadFile, BadRow, each_row }
import ./door_times { DoorTimes }
import ./drift { Finding, Report }
import ./estimate
import ./evidence { Evidence }
import ./instant { Instant, Reading }
import ./locate { locate }
import ./opening { Opening }
import ./place
import ./reader_clock { Check, ReaderClock }
import ./second_door
import ./timeline { Timeline }
import ./timetable { Id, Timetable }

const unchecked_clock = ReaderClock.new()

// The server keeps only the timeline and the doors' times. The evidence that they came from is for
// the claims.
pub type Vehicle { timeline: Timeline, doors: DoorTimes, known: ProofOnly<Evidence> }
  claim @known.is_valid() and estimate.keeps_rules(@timeline, @known)
  claim @known.misplaces_no_layover()
  claim @doors.are_those_of(@known.openings)

// The vehicles owe nothing to the clocks, so records with other checks can share them.
pub type Records {
  zone: Zone,
  vehicles: Frozen<Map<Text, Vehicle>>,
  clocks: Map<Text, ReaderClock>,
}
  // No trip has two vehicles.
  claim every id, vehicle in @vehicles {
    every other_id, other in @vehicles {
      id == other_id or share_no_trip(vehicle.known.assignments, other.known.assignments)
    }
  }

spec fn share_no_trip(ours: [Assignment], theirs: [Assignment]) -> Bool {
  every a in ours {
    every b in theirs { a.service_day != b.service_day or a.trip.id != b.trip.id }
  }
}

// Each vehicle's trips are in order of departure, and no other vehicle has one of them.
spec fn is_roster(assigned: Map<Text, List<Assignment>>) -> Bool {
  every vehicle, assignments in assigned {
    assignment.are_in_order(assignments)
      and every other, theirs in assigned { vehicle == other or share_no_trip(assignments, theirs) }
  }
}

data AssignmentRow is Csv { service_day: time.Date, vehicle: Id, trip_id: Id }
data ClockRow is Csv { vehicle: Id, checked_at: Text, seconds_fast: i32 }
data DoorRow is Csv { vehicle: Id, opened: Text, closed: Text, lat: F64?, lon: F64? }

fn time_in_row(text: Str, local: Zone) -> Instant {
  instant.parse(text, local) catch e {
    fail BadRow {
      problem: match e {
        :not_a_time => "{text} isn't a date and time"
        :skipped | :repeated => "{text} needs an offset, since the clocks changed then"
      },
    }
  }
}

spec fn are_drivers_of(
  drivers: Map<DatedTrip, Text>,
  assigned: Map<Text, List<Assignment>>,
) -> Bool {
  every vehicle, assignments in assigned {
    every each in assignments { drivers.get(each.dated_trip()) == vehicle }
  }
}

fn read_assignments(folder: Path, timetable: Timetable) -> Map<Text, List<Assignment>> {
  claim if succeeds { is_roster(result) }

  var by_vehicle = Map<Text, List<Assignment>>(), drivers = Map<DatedTrip, Text>()
  each_row<AssignmentRow>(folder, "assignments.csv", row => {
    invariant are_drivers_of(drivers, by_vehicle)

    assignment = Assignment {
      service_day: row.service_day,
      trip: timetable.trips.get(row.trip_id)
        else fail BadRow { problem: "trip {row.trip_id} isn't in the timetable" },
      origin: timetable.origin(row.service_day),
    }

    // With two buses on a trip, a later tap on one could be at an earlier stop than the other's.
    if drivers.get(assignment.dated_trip()) is some(vehicle) {
      if vehicle == row.vehicle { return }
      fail BadRow { problem: "vehicle {vehicle} already has trip {row.trip_id} on that day" }
    }

    drivers[assignment.dated_trip()] = row.vehicle
    by_vehicle.get_or_insert(row.vehicle, []).push(assignment)
  })

  for _, edit assignments in by_vehicle {
    invariant are_drivers_of(drivers, by_vehicle)
    invariant every vehicle, assignments in by_vehicle {
      _rest.has(vehicle) or assignment.are_in_order(assignments)
    }

    assignments.sort_by(each => (each.departs(), each.arrives()))
  }

  by_vehicle
}

fn read_clocks(folder: Path, local: Zone) -> Map<Text, ReaderClock> {
  var by_vehicle = Map<Text, List<Check>>()
  each_row<ClockRow>(folder, "clocks.csv", row => {
    actual = time_in_row(row.checked_at, local)
    by_vehicle.get_or_insert(row.vehicle, [])
      .push(Check { actual, shown: actual + row.seconds_fast })
  })

  var clocks = Map<Text, ReaderClock>()
  for vehicle, checks in by_vehicle {
    clocks[vehicle] = ReaderClock.from_checks(checks) else {
      problem = "vehicle {vehicle}'s clock doesn't move forward from one check to the next"
      fail BadFile { name: "clocks.csv", problem }
    }
  }

  clocks
}

// Returns each vehicle's door openings, in order of time.
fn read_doors(folder: Path, local: Zone) -> Map<Text, List<Opening>> {
  claim if succeeds {
    every _, openings in result { evidence.is_in_order(openings) }
  }

  var by_vehicle = Map<Text, List<Opening>>()
  each_row<DoorRow>(folder, "doors.csv", row => {
    invariant every _, openings in by_vehicle {
      every each in openings { each.opened <= each.closed }
    }

    opened = time_in_row(row.opened, local)
    closed = time_in_row(row.closed, local)
    if closed < opened { fail BadRow { problem: "the doors close before they open" } }
    opening = Opening { opened, closed, place: place.from_cells(row.lat, row.lon) }
    by_vehicle.get_or_insert(row.vehicle, []).push(opening)
  })

  for _, edit openings in by_vehicle { openings.sort_by(each => (each.opened, each.closed)) }

  by_vehicle
}

fn assemble(
  local: Zone,
  assigned: Map<Text, List<Assignment>>,
  take doors: Map<Text, List<Opening>>,
) -> Records {
  proved require is_roster(assigned)
  proved require every _, openings in doors { evidence.is_in_order(openings) }

  // Each vehicle that has assignments is known, with its own trips and door log.
  claim every id: Text { result.vehicles.has(id) == assigned.has(id) }
  claim every id, vehicle in result.vehicles { vehicle.is_made_from(id, assigned, old doors) }

  // Working out where a bus was takes no notice of where riders may board.
  claim timetable.Trip.boarding_stop never called

  var vehicles = Map<Text, Vehicle>()
  for id, assignments in assigned {
    invariant every key: Text {
      if not vehicles.has(key) { identical(doors.get(key), (old doors).get(key)) }
    }

    // Taking each log out frees it as its timeline is built.
    openings = second_door.leave_out(assignments, doors.swap_remove(id) else [])
    calls = locate(assignments, openings)
    vehicles[id] = Vehicle {
      timeline: estimate.build_timeline(assignments, openings, calls),
      doors: DoorTimes(openings),
      known: proof_only(Evidence { assignments, openings, calls }),
    }
  }

  Records { zone: local, vehicles: Frozen.of(vehicles), clocks: Map() }
}

spec fn Vehicle.is_made_from(
  self,
  id: Text,
  assigned: Map<Text, List<Assignment>>,
  doors: Map<Text, List<Opening>>,
) -> Bool {
  assigned.get(id) is some(assignments)
    and identical(@known.assignments, assignments)
    and second_door.is_abridged_from(@known.openings, doors.get(id) else [], assignments)
}

// Starting and reloading both end here, so the same checks give the same records.
fn Records.with_clocks(self, take clocks: Map<Text, ReaderClock>) -> Records {
  claim identical(result.zone, @zone) and identical(result.vehicles, @vehicles)
  claim identical(result.clocks, old clocks)

  Records { zone: @zone, vehicles: @vehicles, clocks }
}

pub fn load(folder: Path) -> Records {
  schedule = timetable.load(folder)
  assigned = read_assignments(folder, schedule)
  clocks = read_clocks(folder, schedule.zone)
  assemble(schedule.zone, assigned, read_doors(folder, schedule.zone)).with_clocks(clocks)
}

// Returns these records with the checks that clocks.csv has now, and none of their own.
pub fn Records.reloaded(self, folder: Path) -> Records {
  claim never panics
  claim never uses files except [read_clocks]
  claim if succeeds {
    last read_clocks returned clocks and identical(result, @with_clocks(clocks))
  }

  @with_clocks(read_clocks(folder, @zone))
}

pub fn Records.vehicle_count(self) -> Size { @vehicles.size }

pub fn Records.check_count(self) -> Int { @clocks.map((_, clock) => clock.check_count()).sum() }

fn Records.clock_of(self, vehicle: Str) -> read ReaderClock {
  claim result == (@clocks.get(vehicle) else ReaderClock.new())

  @clocks.get(vehicle) else unchecked_clock
}

pub fn Records.answer(self, tap: Tap) -> Answer {
  // A tap that panicked would take the rest of its batch with it.
  claim never panics
  claim terminates

  // At the tap's corrected time, the answer keeps the rules, by its own vehicle's records.
  claim if instant.parse(tap.time, @zone) returns shown {
    if @vehicles.get(tap.vehicle) is some(vehicle) {
      at = @clock_of(tap.vehicle).correct(shown)
      match result {
        :matched(found) => vehicle.known.allows(at, found)
        :unmatched(reason) => reason == :not_in_service and vehicle.known.allows(at, none)
      }
    } else {
      result == :unmatched(:unknown_vehicle)
    }
  }

  // A match is always on a trip that the vehicle was given on that service day.
  claim if result is :matched(found) {
    @vehicles.get(tap.vehicle) is some(vehicle) and any given in vehicle.known.assignments {
      given.trip.id == found.trip_id and given.service_day == found.service_day
    }
  }

  claim if instant.parse(tap.time, @zone) fails {
    result is :unmatched(:bad_tap | :skipped_time | :ambiguous_time)
  }

  shown = instant.parse(tap.time, @zone) catch e {
    return :unmatched(match e {
      :not_a_time => :bad_tap
      :skipped => :skipped_time
      :repeated => :ambiguous_time
    })
  }

  vehicle = @vehicles.get(tap.vehicle) else return :unmatched(:unknown_vehicle)
  at = @clock_of(tap.vehicle).correct(shown)
  :matched(vehicle.timeline.match_at(at) else return :unmatched(:not_in_service))
}

// `shown` has the times that the vehicle's reader showed, in any order.
fn Records.judge_reader(self, id: Str, shown: [Reading]) -> Finding {
  taps = drift.once_each(shown)
  verdict: drift.Verdict = if @vehicles.get(id) is some(vehicle) {
    drift.judge(vehicle.doors, @clock_of(id), taps)
  } else {
    :unknown_vehicle
  }

  Finding { vehicle: id, tap_count: taps.size, verdict }
}

// The times of that vehicle's taps, without those that can't be read.
spec fn Records.times_shown(self, id: Text, taps: [Tap]) -> [Reading] {
  tap = taps.last() else return []
  earlier = @times_shown(id, taps[..taps.size - 1])
  if tap.vehicle == id and instant.parse(tap.time, @zone) returns shown {
    earlier + [shown]
  } else {
    earlier
  }
}

// Judges each vehicle by its own taps, in order of its first one whose time can be read.
pub fn Records.judge_readers(self, taps: [Tap]) -> Report {
  claim never panics
  claim terminates

  // A finding comes from all of its vehicle's taps, and from no others.
  claim every finding in result.findings {
    finding == @judge_reader(finding.vehicle, @times_shown(finding.vehicle, taps))
  }

  var by_vehicle = Map<Text, List<Reading>>(), usable_taps: Size = 0
  for done, tap in taps {
    invariant every id: Text {
      (by_vehicle.get(id) else []) == @times_shown(id, taps[..done])
    }

    shown = instant.parse(tap.time, @zone) catch _ { continue }
    by_vehicle.get_or_insert(tap.vehicle, []).push(shown)
    usable_taps += 1
  }

  Report { findings: by_vehicle.map((id, shown) => @judge_reader(id, shown)), usable_taps }
}

// The two taps may name any vehicles. Their order is by the times that the readers showed.
pub proof fn later_taps_never_get_earlier_stops(
  loaded: Records,
  first: Tap,
  then: Tap,
  a: Match,
  b: Match,
) {
  require loaded.answer(first) == :matched(a) and loaded.answer(then) == :matched(b)
  require a.service_day == b.service_day and a.trip_id == b.trip_id
  claim first.vehicle == then.vehicle
  claim if instant.parse(first.time, loaded.zone) <= instant.parse(then.time, loaded.zone) {
    a.stop_sequence <= b.stop_sequence
  }

  // Correction keeps the two taps in order, and the timeline does the rest.
  spec vehicle = loaded.vehicles[first.vehicle]
  spec clock = loaded.clock_of(first.vehicle)
  spec earlier = instant.parse(first.time, loaded.zone)
  spec later = instant.parse(then.time, loaded.zone)
  if earlier <= later {
    reader_clock.correcting_keeps_taps_in_order(clock, earlier, later)
    timeline.later_taps_never_map_to_earlier_stops(
      vehicle.timeline,
      clock.correct(earlier),
      clock.correct(later),
    )
  }
}
