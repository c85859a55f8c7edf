import system { FakeDisk }

with Fs, Disk, FileInfo, FileControl = FakeDisk.new()

const sample = embed "../sample/"

// Loads the sample, with more rows at the end of one of its files.
fn sample_with(file: Str, rows: Str) -> Records {
  for (name, bytes) in sample {
    Fs.files["sample/{name}"] = concat([bytes, if name == file { rows } else { "" }])
  }

  load("sample")
}

fn refusal(file: Str, rows: Str) -> Text {
  _ = sample_with(file, rows) catch BadFile(e) { return e.problem }
  "accepted"
}

fn Records.tap(self, vehicle: Str, time: Str) -> Text {
  match @answer(Tap { vehicle, time }) {
    :matched(found) => "{found.service_day} {found.trip_id} {found.stop_id} {found.basis.name}"
    :unmatched(reason) => reason.name
  }
}

test "a time is local unless it has an offset" {
  records = sample_with("assignments.csv", "")
  time = each(
    "2027-01-08T00:07:40",
    "2027-01-08 00:07:40.250",
    "2027-01-08T05:07:40Z",
    "2027-01-07T21:07:40-08:00",
  )
  expect records.tap("8102", time) == "2027-01-07 7-north-2350 COLLEGE observed"
}

test "a tap that can't be matched says why" {
  records = sample_with("assignments.csv", "")
  expect records.tap("8102", each("", "2027-01-07", "2027-02-30T08:00:00", "08:00:00")) == "bad_tap"
  expect records.tap("8102", "2027-03-14T02:30:00") == "skipped_time"
  expect records.tap("8102", "2026-11-01T01:30:00") == "ambiguous_time"
  expect records.tap("9999", "2027-01-07T08:00:00") == "unknown_vehicle"
  expect records.tap("8102", each("0000-01-01T00:00:00", "9999-12-31T23:59:59")) == "not_in_service"
}

test "a trip is told apart from the same one on another day, in whatever order they're listed" {
  records = sample_with("assignments.csv", "2027-01-06,8102,7-north-2350\n")
  expect records.tap("8102", "2027-01-07T00:06:00") == "2027-01-06 7-north-2350 COLLEGE inferred"
  expect records.tap("8102", "2027-01-08T00:07:40") == "2027-01-07 7-north-2350 COLLEGE observed"
}

test "trips are driven in order of departure, even if an earlier service day's leaves later" {
  _ = sample_with(
    "stop_times.txt",
    """
      owl,25:30:00,25:30:00,HARBOUR,1
      owl,25:50:00,25:50:00,STATION,2
      first,0:30:00,0:30:00,STATION,1
      first,0:50:00,0:50:00,HARBOUR,2
      """,
  )
  Fs.files["sample/assignments.csv"] =
    concat(["service_day,vehicle,trip_id\n2027-01-07,8103,owl\n2027-01-08,8103,first\n"])
  records = load("sample")
  expect records.tap("8103", "2027-01-08T00:30:00") == "2027-01-08 first STATION inferred"
  expect records.tap("8103", "2027-01-08T00:55:00") == "2027-01-07 owl HARBOUR inferred"
  expect records.tap("8103", "2027-01-08T01:50:00") == "2027-01-07 owl STATION inferred"
}

test "trips keep to local time on the days that the clocks change" {
  day = each("2026-11-01", "2027-03-14")
  records = sample_with("assignments.csv", "{day},8103,7-north-0800\n")
  expect records.tap("8103", "{day}T08:10:00") == "{day} 7-north-0800 HOSPITAL inferred"
}

test "an assignment needs a known trip that no other bus has" {
  expect refusal("assignments.csv", "2027-01-07,8101,7-north-0800\n") == "accepted"
  expect refusal("assignments.csv", "2027-01-07,8103,7-north-0800\n")
    == "vehicle 8101 already has trip 7-north-0800 on that day"
  expect refusal("assignments.csv", "2027-01-07,8101,9-west\n")
    == "trip 9-west isn't in the timetable"
}

test "a reader's clock error is taken out before matching" {
  records =
    sample_with("clocks.csv", "8102,2027-01-09T04:00:00,3600\n8102,2027-01-01T04:00:00,3600\n")
  expect records.tap("8102", "2027-01-08T00:50:00") == "2027-01-07 7-north-2350 STATION observed"
  expect records.tap("8102", "2027-01-07T23:50:00") == "not_in_service"
}

test "the earliest and latest clock checks, with the largest errors, can be used" {
  records = sample_with(
    "clocks.csv",
    "8102,0000-01-01T00:00:00Z,-2147483648\n8102,9999-12-31T23:59:59Z,2147483647\n",
  )
  expect records.tap("8102", each("0000-01-01T00:00:00", "9999-12-31T23:59:59")) == "not_in_service"
}

test "a clock check that's entered twice counts once, unless the two disagree" {
  check = "8103,2027-01-07T04:00:00,300\n"
  _ = sample_with("clocks.csv", check + check)
  Fs.files["sample/assignments.csv"].extend("2027-01-08,8103,7-north-0800\n")
  expect load("sample").tap("8103", "2027-01-08T08:10:00")
    == "2027-01-08 7-north-0800 MARKET inferred"
  expect refusal("clocks.csv", check + "8103,2027-01-07T04:00:00,301\n")
    == "vehicle 8103's clock doesn't move forward from one check to the next"
}

type OneOfThree = Int where 0 <= it <= 2

data EnteredCheck { day: OneOfThree, spelling: OneOfThree, is_mistyped: Bool }

test "clock checks load just when they agree, however they're repeated, ordered or written" (
  entered: [EnteredCheck; 5],
) {
  times = ["T04:00:00", "T09:00:00Z", " 01:00:00.000-08:00"]
  rows = entered[..].map(check => {
    seconds_fast = 300 * check.day + if check.is_mistyped { 1 } else { 0 }
    "8102,2027-01-1{check.day}{times[check.spelling]},{seconds_fast}\n"
  })

  if entered.any(a => entered.any(b => a.day == b.day and a.is_mistyped != b.is_mistyped)) {
    expect sample_with("clocks.csv", rows.join("")) fails BadFile { name: "clocks.csv", .. }
    return
  }

  once_each =
    [0, 1, 2].filter_map(day => rows.get(try entered.find_where(check => check.day == day)))
  expect sample_with("clocks.csv", rows.join("")).clocks["8102"]
    == sample_with("clocks.csv", once_each.join("")).clocks["8102"]
}

test "clock checks that can't be used are refused" {
  expect refusal("clocks.csv", "8101,2027-01-07T04:01:00,0\n")
    == "vehicle 8101's clock doesn't move forward from one check to the next"
  expect refusal("clocks.csv", "8101,2027-01-07T04:02:00,0\n") == "accepted"
  expect refusal("clocks.csv", "8101,Thursday,0\n") == "Thursday isn't a date and time"
  expect refusal("clocks.csv", "8101,2026-11-01T01:30:00,0\n")
    == "2026-11-01T01:30:00 needs an offset, since the clocks changed then"
}

test "the door log may be in any order, and may have vehicles with no trips" {
  records = sample_with(
    "doors.csv",
    """
      9999,2027-01-08T00:01:00,2027-01-08T00:01:20,45.4180,-75.7000
      8102,2027-01-08T00:01:00,2027-01-08T00:01:20,45.4180,-75.7000
      """,
  )
  expect records.tap("8102", "2027-01-08T00:01:10") == "2027-01-07 7-north-2350 LIBRARY observed"
  expect records.tap("9999", "2027-01-08T00:01:10") == "unknown_vehicle"
}

test "a door opening that makes no sense is refused" {
  expect refusal("doors.csv", "8102,2027-01-08T01:00:01,2027-01-08T01:00:00,,\n")
    == "the doors close before they open"
  expect refusal("doors.csv", "8102,2027-01-08T01:00:00,2027-01-08T01:00:00,91,0\n")
    == "that isn't a latitude and a longitude"
}

test "a file may have no rows, but it needs its header" {
  _ = sample_with("doors.csv", "")
  Fs.files["sample/doors.csv"] = concat(["lon,lat,vehicle,opened,closed"])
  expect load("sample").tap("8102", "2027-01-08T00:05:00")
    == "2027-01-07 7-north-2350 COLLEGE inferred"

  Fs.files["sample/doors.csv"] = concat([each("", "bus,opened,closed,lat,lon\n1,2,3,4,5\n")])
  expect load("sample") fails BadFile {
    name: "doors.csv",
    problem: "the header has no vehicle",
    ..,
  }
}

// A few minutes either way, so that some checks clash and most taps are on a trip.
type SmallError = Int where -400 <= it <= 400
type Minute = Int where 0 <= it <= 59

data MorningCheck { vehicle: OneOfThree, minute: Minute, seconds_fast: SmallError }

test "reloading reads clocks.csv alone, and does just what starting with it would" (
  checks: [MorningCheck?; 4],
) {
  running = sample_with("clocks.csv", "8102,2027-01-07T04:00:00,-600\n")
  rows = checks[..].filter_map(check => check.map(row => {
    "810{row.vehicle + 1},2027-01-07T08:{row.minute.zero_pad(2)}:00,{row.seconds_fast}\n"
  }))

  Fs.files["sample/clocks.csv"] = concat(["vehicle,checked_at,seconds_fast\n", rows.join("")])
  started = load("sample") catch BadFile(_) {
    expect running.reloaded("sample") fails BadFile { name: "clocks.csv", .. }
    return
  }

  Fs.files.retain((name, _) => name == "sample/clocks.csv")
  reloaded = running.reloaded("sample")
  expect reloaded.check_count() == Set.of(rows).size
  for minute in 0..60 {
    for (vehicle, hour) in [("8101", "2027-01-07T08"), ("8102", "2027-01-08T00")] {
      time = "{hour}:{minute.zero_pad(2)}:00"
      expect reloaded.tap(vehicle, time) == started.tap(vehicle, time)
    }
  }
}

test "a second door's row changes no answer" {
  _ = sample_with("assignments.csv", "2027-01-06,8103,7-north-0800\n")
  Fs.files["sample/doors.csv"] = concat([
    "vehicle,opened,closed,lat,lon\n8103,2027-01-06T07:59:00,2027-01-06T08:12:00,,\n",
    each("", "8103,2027-01-06T08:10:00,2027-01-06T08:10:20,,\n"),
  ])
  expect load("sample").tap("8103", "2027-01-06T08:11:00")
    == "2027-01-06 7-north-0800 STATION inferred"
}
