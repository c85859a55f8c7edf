import ./town { assigned, at, tap }

fn run_of(assignment: Assignment, starts: Str, end: Str) -> Run {
  Run { assignment, starts: starts.words().map(start => at(start)), end: at(end) }
}

fn north() -> Run {
  run_of(assigned("north", "A 8:00, B 8:05, C 8:10"), "7:30 8:03 8:10", "8:12")
}

fn timeline_of(runs: [Run]) -> Timeline {
  var timeline = Timeline {}
  for run in runs { timeline.add(run) }
  timeline
}

expect tap(Timeline {}, "8:00") == "out of service"

test "each stop has the taps from its start until the next one's" {
  timeline = timeline_of([north()])
  expect tap(timeline, "7:29:59") == "out of service"
  expect tap(timeline, each("7:30", "8:02:59")) == "north A1 inferred"
  expect tap(timeline, each("8:03", "8:09:59")) == "north B2 inferred"
  expect tap(timeline, each("8:10", "8:11:59")) == "north C3 inferred"
  expect tap(timeline, "8:12") == "out of service"
}

test "a layover of up to two hours all belongs to the departing trip" {
  south = run_of(assigned("south", "C 10:10, A 10:20"), "9:40 10:20", "10:22")
  timeline = timeline_of([north(), south])
  expect tap(timeline, "8:09:59") == "north B2 inferred"
  expect tap(timeline, each("8:10", "9:00", "10:10")) == "south C1 inferred"
}

test "in a longer gap the bus is out of service" {
  south = run_of(assigned("south", "C 10:10:01, A 10:20"), "9:40 10:20", "10:22")
  timeline = timeline_of([north(), south])
  expect tap(timeline, "8:10") == "north C3 inferred"
  expect tap(timeline, "9:00") == "out of service"
  expect tap(timeline, "9:40") == "south C1 inferred"
}

test "a tap after midnight has its trip's service day" {
  last = run_of(assigned("last", "A 23:50, B 24:05, C 24:20"), "23:20 24:00 24:20", "24:22")
  first = run_of(assigned("first", "C 0:30, A 0:50", day: 8), "24:00 24:50", "24:52")
  timeline = timeline_of([last, first])
  expect timeline.match_at(at("24:19"))?.service_day.day == 7
  expect timeline.match_at(at("24:20"))?.service_day.day == 8
}

test "whatever the estimates say, the bus never goes back" (estimates: [[u8; 4]; 3]) {
  assignments = [
    assigned("1", "A 8:00, B 8:05, C 8:10"),
    assigned("2", "C 8:15, B 8:20, A 8:25"),
    assigned("3", "A 16:00, B 16:05, C 16:10"),
  ]
  timeline = timeline_of(List.filled_by(3, i => Run {
    assignment: assignments[i],
    starts: estimates[i][..3].map(start => Int(start)),
    end: estimates[i][3],
  }))

  matches = List.filled_by(256, time => time).filter_map(time => timeline.match_at(time))
  expect matches.map(found => (found.trip_id, found.stop_sequence)).is_sorted()
}
