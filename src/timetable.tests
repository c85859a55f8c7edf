import system { FakeDisk }

with Fs, Disk, FileInfo, FileControl = FakeDisk.new()

const header = "trip_id,arrival_time,departure_time,stop_id,stop_sequence\n"
const pickup_header = "trip_id,arrival_time,departure_time,stop_id,stop_sequence, pickup_type\n"

fn load_with(
  stop_times: Str,
  zone_name: Str = "America/Toronto",
  columns: Str = header,
) -> Timetable {
  Fs.files["feed/agency.txt"] =
    copy "\u{feff}agency_timezone,agency_name\r\n{zone_name},Lakeview\r\n".bytes
  Fs.files["feed/stops.txt"] =
    copy "stop_id,stop_lat,stop_lon\nA,45,-75\nB,45.01,-75\nhall,,\n".bytes
  Fs.files["feed/stop_times.txt"] = copy "{columns}{stop_times}".bytes
  load("feed")
}

// Each stop of trip t, with its arrival and departure in minutes.
fn minutes(stop_times: Str) -> List<Text> {
  timetable = load_with(stop_times)
  trip = timetable.trips.get("t") else panic("there's no trip t")
  trip.stops.map(stop => "{stop.stop_id} {stop.arrival / 60} {stop.departure / 60}")
}

fn refusal(stop_times: Str, columns: Str = header) -> Text {
  _ = load_with(stop_times, columns: columns) catch BadFile(e) {
    return "{e.line else 0}: {e.problem}"
  }

  "accepted"
}

test "stops are put in order, and times go on past midnight" {
  expect minutes("t,24:10:00,24:12:00,B,20\nt,23:50:00,23:50:00,A,3\nt,25:00:00,,A,100")
    == ["A 1430 1430", "B 1450 1452", "A 1500 1500"]
}

test "stops without times are spaced evenly" {
  expect minutes("t,1:00:00,1:00:00,A,1\nt,,,B,2\nt,,,A,3\nt,1:09:00,1:09:00,B,9\n")
    == ["A 60 60", "B 63 63", "A 66 66", "B 69 69"]
}

test "a stop without times is spaced between its nearest timed neighbours" {
  expect minutes("t,1:00:00,,A,1\nt,1:02:00,1:10:00,B,2\nt,,,A,3\nt,1:20:00,1:40:00,B,4\n")
    == ["A 60 60", "B 62 70", "A 75 75", "B 80 100"]
}

test parse_time {
  "8:05:09"    => 29_109
  "100:59:59"  => 363_599
  "1000:00:00" => none
  "8:05:60"    => none
  "8:5:00"     => none
  "8:05"       => none
  "-8:05:00"   => none
}

test "a trip that makes no sense is refused" {
  first = "t,8:00:00,8:00:00,A,1\n"
  expect refusal(first) == "0: trip t has only one stop"
  expect refusal("{first}t,,,B,2\n") == "0: trip t needs times at its first and last stops"
  expect refusal("{first}t,8:05:00,8:05:00,B,1\n") == "0: trip t repeats stop_sequence 1"
  expect refusal("{first}t,7:59:00,8:05:00,B,2\n")
    == "0: trip t goes back in time at stop_sequence 2"
  expect refusal("{first}t,8:06:00,8:05:00,B,2\n")
    == "0: trip t goes back in time at stop_sequence 2"
}

test "a bad row is refused with its line" {
  expect refusal("t,8:00:00,8:60:00,A,1\n") == "2: 8:60:00 isn't HH:MM:SS"
  expect refusal("\nt,8:00:00,8:00:00,hall,1\n") == "3: stops.txt has no place for stop hall"
  expect refusal("{"t".repeat(129)},8:00:00,8:00:00,A,1\n")
    == "2: trip_id must be 1 to 128 bytes long"
  expect refusal("{"t".repeat(128)},8:00:00,,A,1\n{"t".repeat(128)},8:05:00,,B,2\n") == "accepted"
  expect refusal("t,8:00:00\n") == "2: a row has a different number of cells than the header"
  expect refusal("t,8:00:00,8:00:00,A,\"1\n") == "2: a quote isn't closed"
}

test "riders may board unless that row's pickup_type is 1" {
  (open, shut) = (each("", "0", "2", "3"), each("1", " 1 ", `"1"`))
  rows = "t,8:10:00,,A,3,{shut}\nt,8:00:00,,A,1,{open}\nt,,,B,2,{shut}\n"
  expect load_with(rows, columns: pickup_header).trips["t"].takes_riders == [true, false, false]
}

test "pickup_type is the only column that may be left out" {
  expect load_with("t,8:00:00,,A,1\nt,8:05:00,,B,2\n").trips["t"].takes_riders == [true, true]
  column = each("trip_id", "arrival_time", "departure_time", "stop_id", "stop_sequence")
  expect refusal("", pickup_header.replace("{column},", "")) == "0: the header has no {column}"
}

test "any other pickup_type is refused with its line" {
  value = each("4", "no", "-1", "01", "+1", "1.0", "true")
  expect refusal("t,8:00:00,,A,1,0\nt,8:05:00,,B,2,{value}\n", pickup_header)
    == "3: pickup_type {value} isn't 0, 1, 2 or 3"
}

test "an unknown time zone is refused" {
  expect load_with("", "Canada/Atlantis") fails BadFile { name: "agency.txt", .. }
}

test "a feed with two time zones, or two places for a stop, is refused" {
  _ = load_with("")
  (name, row, problem) = each(
    ("agency.txt", "America/Halifax,Seaview\n", `"agency.txt": "needs one time zone"`),
    ("stops.txt", "A,46,-75\n", `"stops.txt", line 5: "stop A is repeated"`),
  )
  Fs.files["feed/{name}"].extend(row)
  expect load("feed") fails BadFile(e) and "{e}" == problem
}

test "a service day counts from twelve hours before noon" {
  (day, origin) = each(
    ("2027-01-07", "2027-01-07T00:00:00-05:00"),
    ("2027-03-14", "2027-03-13T23:00:00-05:00"),
    ("2026-11-01", "2026-11-01T01:00:00-04:00"),
  )
  expect load_with("").origin(time.Date.parse(day) else panic("that's a date"))
    == time.parse(origin)?.seconds()
}
