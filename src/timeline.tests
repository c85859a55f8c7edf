import ./buses { Dwell, Pause, Street, log_of, north, south, timeline_of, varied_day }
import ./instant { minute }
import ./town { assigned, at, doors, marked, tap }

fn run_of(assignment: Assignment, starts: Str, end: Str) -> Run {
  Run { assignment, starts: starts.words().map(start => at(start)), end: at(end) }
}

fn north_run() -> Run {
  run_of(assigned("north", "A 8:00, B 8:05, C 8:10"), "7:30 8:03 8:10", "8:12")
}

fn timeline_from(runs: [Run]) -> Timeline {
  var timeline = Timeline {}
  for run in runs { timeline.add(run) }
  timeline
}

expect tap(Timeline {}, "8:00") == "out of service"

test "each stop has the taps from its start until the next one's" {
  timeline = timeline_from([north_run()])
  expect tap(timeline, "7:29:59") == "out of service"
  expect tap(timeline, each("7:30", "8:02:59")) == "north A1 inferred"
  expect tap(timeline, each("8:03", "8:09:59")) == "north B2 inferred"
  expect tap(timeline, each("8:10", "8:11:59")) == "north C3 inferred"
  expect tap(timeline, "8:12") == "out of service"
}

test "a layover of up to two hours all belongs to the departing trip" {
  south = run_of(assigned("south", "C 10:10, A 10:20"), "9:40 10:20", "10:22")
  timeline = timeline_from([north_run(), south])
  expect tap(timeline, "8:09:59") == "north B2 inferred"
  expect tap(timeline, each("8:10", "9:00", "10:10")) == "south C1 inferred"
}

test "in a longer gap the bus is out of service" {
  south = run_of(assigned("south", "C 10:10:01, A 10:20"), "9:40 10:20", "10:22")
  timeline = timeline_from([north_run(), south])
  expect tap(timeline, "8:10") == "north C3 inferred"
  expect tap(timeline, "9:00") == "out of service"
  expect tap(timeline, "9:40") == "south C1 inferred"
}

test "a tap after midnight has its trip's service day" {
  last = run_of(assigned("last", "A 23:50, B 24:05, C 24:20"), "23:20 24:00 24:20", "24:22")
  first = run_of(assigned("first", "C 0:30, A 0:50", day: 8), "24:00 24:50", "24:52")
  timeline = timeline_from([last, first])
  expect timeline.match_at(at("24:19"))?.service_day.day == 7
  expect timeline.match_at(at("24:20"))?.service_day.day == 8
}

test "whatever the estimates say, the bus never goes back" (estimates: [[u8; 4]; 3]) {
  assignments = [
    assigned("1", "A 8:00, B 8:05, C 8:10"),
    assigned("2", "C 8:15, B 8:20, A 8:25"),
    assigned("3", "A 16:00, B 16:05, C 16:10"),
  ]
  timeline = timeline_from(List.filled_by(3, i => Run {
    assignment: assignments[i],
    starts: estimates[i][..3].map(start => Int(start)),
    end: estimates[i][3],
  }))

  matches = List.filled_by(256, time => time).filter_map(time => timeline.match_at(time))
  expect matches.map(found => (found.trip_id, found.stop_sequence)).is_sorted()
}

test "a tap that's moved is observed only within 15 seconds of its new stop's open doors" {
  log = doors("A 8:00, B 8:04, C 8:04:25")
  back = timeline_of([marked(north(), [3])], log)
  expect tap(back, "8:04:35") == "north B2 observed"
  expect tap(back, "8:04:36") == "north B2 inferred"

  onward = timeline_of([marked(north(), [1, 2])], log)
  expect tap(onward, "8:04:09") == "north C3 inferred"
  expect tap(onward, "8:04:10") == "north C3 observed"
}

test "a tap that's moved to another pass of the same stop is inferred" {
  circuit = marked(assigned("c", "A 8:00, B 8:05, A 8:10"), [2, 3])
  expect tap(timeline_of([circuit], doors("A 8:00, B 8:05, A 8:10")), "8:10:10") == "c A1 inferred"
}

test "a layover's taps stay with the departing trip, even if nobody may board at the terminal" {
  bus = timeline_of([marked(north(), [4, 5]), marked(south(), [1])], doors("E 8:16-8:26"))
  expect tap(bus, "8:15") == "north C3 inferred"
  expect tap(bus, each("8:16", "8:26")) == "south D2 inferred"
}

test "whatever the log says, marking stops moves just their taps, and only along their trips" (
  entries: [(Street, Pause, Dwell); 16],
  has_fix: [Bool; 16],
  is_marked: [[Bool; 5]; 4],
) {
  log = log_of(entries, has_fix)
  assignments = varied_day()
  marks = List.filled_by(4, run => {
    assignments[run].trip.stops
      .map(stop => stop.sequence)
      .filter(number => is_marked[run][number - 1])
  })

  plain = timeline_of(assignments, log)
  bus = timeline_of(List.filled_by(4, run => marked(assignments[run], marks[run])), log)
  for time in log.map(opening => opening.closed)
      + List.filled_by(360, i => at("7:00") + i * minute) {
    was = plain.match_at(time) else {
      expect bus.match_at(time) is none
      continue
    }

    run = assignments.find_where(given => given.trip.id == was.trip_id)
      else panic("it's the bus's trip")
    open = assignments[run].trip.stops.filter(stop => not marks[run].has(stop.sequence))
    if open.is_empty() or not marks[run].has(was.stop_sequence) {
      expect bus.match_at(time) == was
      continue
    }

    due = open.last_where(stop => stop.sequence < was.stop_sequence) else open[0]
    is_seen = plain.runs[run].sightings.any(seen => {
      seen.stop + 1 == due.sequence and seen.opened - 15 <= time <= seen.closed + 15
    })

    expect bus.match_at(time) == Match {
      ..was,
      basis: if is_seen { :observed } else { :inferred },
      stop_id: due.stop_id,
      stop_sequence: due.sequence,
    }
  }
}
