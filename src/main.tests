// These tests run the real main on a simulated network and clock.
import server/scenarios {
  checkpoint, remove_file, send_sigterm, udp_connect_to, write_bytes, write_file,
}
import ./instant
import ./town

with scenarios

const arguments: [Str] = ["--listen", "127.0.0.1:8090", "--data", "."]
const sample = embed "../sample/"

fn with_server(scenario: fn()) {
  scenarios.run(main, settings: arguments, files: sample, scenario)
}

// Sends a datagram, and returns the one that comes back within a second, if any.
fn send(client: Str, request: Str) -> Text {
  udp_connect_to(client, 8090)
  write_bytes(client, request, 1s).bytes().utf8_lossy()
}

test "a batch is answered, even after a datagram that isn't one" {
  with_server(() => {
    expect send("script", "hello") == ""
    expect send("script", "taps,1\n9999,2027-01-07T08:00:00\nnonsense\n")
      == "results,1,2\nunmatched,unknown_vehicle\nunmatched,bad_tap\n"
  })
}

// Bus 8101 runs ten minutes late, loops through the market twice and skips the library. Its reader
// is 90 seconds fast.
test "each tap gets its service day, trip and stop" {
  with_server(() => {
    reply = send(
      "script",
      """
        taps,thursday
        8101,2027-01-07T08:16:50
        8101,2027-01-07T08:27:40
        8101,2027-01-07T08:32:00
        8101,2027-01-07T08:46:00
        8102,2027-01-08T00:07:40
        8102,2027-01-08T03:00:00
        """,
    )
    expect reply.lines() == [
      "results,thursday,6",
      "observed,2027-01-07,7-north-0800,MARKET,2",
      "observed,2027-01-07,7-north-0800,MARKET,4",
      "inferred,2027-01-07,7-north-0800,MARKET,4",
      "inferred,2027-01-07,7-south-0850,HARBOUR,1",
      "observed,2027-01-07,7-north-2350,COLLEGE,4",
      "unmatched,not_in_service",
    ]
  })
}

test "scripts that ask at once, or ask again, each get their own results" {
  with_server(() => {
    times = ["08:10:40", "08:16:50", "08:22:10"]
    stops = ["STATION,1", "MARKET,2", "HOSPITAL,3"]
    for _ in 0..2 {
      replies = simulate(
        only: [],
        () => tasks.map_index(3, i => send("script-{i}", "taps,{i}\n8101,2027-01-07T{times[i]}")),
      )
      for i, reply in replies {
        expect reply == "results,{i},1\nobserved,2027-01-07,7-north-0800,{stops[i]}\n"
      }
    }
  })
}

fn write_checks(rows: Str) {
  write_file("clocks.csv", "vehicle,checked_at,seconds_fast\n{rows}")
}

// By the sample's check, this tap is at the market. With `check_fast_by(400)`, it's at the station.
const market_tap = "8101,2027-01-07T08:16:40\n"
const at_market = "observed,2027-01-07,7-north-0800,MARKET,2\n"
const at_station = "observed,2027-01-07,7-north-0800,STATION,1\n"

fn check_fast_by(seconds: Int) -> Text { "8101,2027-01-07T04:00:00,{seconds}\n" }

test "a reload replaces the checks, counts each once, and ignores the rest of its request" {
  with_server(() => {
    write_checks(check_fast_by(400).repeat(2) + "9999,2027-01-07T04:00:00,0\n")
    remove_file("doors.csv")
    expect send("script", "taps,t\n{market_tap}") == "results,t,1\n{at_market}"
    expect send("script", "reload,r\n{"x\n".repeat(101)}") == "reloaded,r,2\n"
    expect send("script", "taps,t\n{market_tap}") == "results,t,1\n{at_station}"
  })
}

test "a reload that fails says why, and takes up none of the file's checks" {
  with_server(() => {
    since = checkpoint()
    write_checks(check_fast_by(400) + "8102,Thursday,0\n")
    expect send("script", "reload,r") == "error,r,bad_clocks\n"
    expect since.was_logged("line 3") and since.was_logged("Thursday isn't a date and time")

    write_file("clocks.csv", "")
    expect send("script", "reload,r") == "error,r,bad_clocks\n"
    expect since.was_logged("the header has no vehicle")
    expect send("script", "taps,t\n{market_tap}") == "results,t,1\n{at_market}"

    write_checks(check_fast_by(400))
    expect send("script", "reload,r") == "reloaded,r,1\n"
  })
}

test "while scripts reload at once, a batch gets one set of checks, and the newest file wins" {
  with_server(() => {
    batch = "taps,t\n{market_tap.repeat(100)}"
    by_old = "results,t,100\n{at_market.repeat(100)}"
    by_new = "results,t,100\n{at_station.repeat(100)}"
    simulate(only: [], () => {
      _ = tasks.map_index(3, i => match i {
        0 => expect send("early", "reload,a") == "reloaded,a,1\n"
        1 => { expect [by_old, by_new].has(send("batch", batch)) }
        else => {
          write_checks(check_fast_by(400))
          expect send("late", "reload,b") == "reloaded,b,1\n"
          expect send("late", batch) == by_new
        }
      })
    })

    expect send("batch", batch) == by_new
  })
}

test "SIGTERM stops the server at once" {
  with_server(() => {
    since = checkpoint()
    send_sigterm()
    expect since.exit_codes() == [0] and checkpoint().at - since.at < 1000
  })
}

// In the rest of these tests, stops A to D are 1,000 m apart, and vehicle 1 has one trip along
// them, unless the test gives it others.
const street: [(Str, Str)] = [
  ("agency.txt", "agency_timezone\nAmerica/Toronto\n"),
  ("stops.txt", "stop_id,stop_lat,stop_lon\nA,45,-75\nB,45.009,-75\nC,45.018,-75\nD,45.027,-75\n"),
]

const trip_n = """
  trip_id,arrival_time,departure_time,stop_id,stop_sequence
  n,8:00:00,8:00:00,A,1
  n,8:05:00,8:05:00,B,2
  n,8:10:00,8:10:00,C,3
  n,8:15:00,8:15:00,D,4
  """

fn on_street(
  doors: Str,
  checks: Str,
  stop_times: Str = trip_n,
  trip_ids: [Str] = ["n"],
  scenario: fn(),
) {
  door_log = "vehicle,opened,closed,lat,lon\n{doors}"
  clocks = "vehicle,checked_at,seconds_fast\n{checks}"
  assignments = "service_day,vehicle,trip_id\n" + trip_ids.map(id => "2027-01-07,1,{id}\n").join("")
  var files: List<(Str, [u8])> = [
    ("stop_times.txt", stop_times.bytes),
    ("assignments.csv", assignments.bytes),
    ("doors.csv", door_log.bytes),
    ("clocks.csv", clocks.bytes),
  ]
  for (name, text) in street { files.push((name, text.bytes)) }
  scenarios.run(main, settings: arguments, files: files, scenario)
}

fn opening(minute: Str, seconds: Int, place: Str) -> Text {
  "1,2027-01-07T{minute}:00,2027-01-07T{minute}:{seconds.zero_pad(2)},{place}\n"
}

fn doors_at_a_and_b(seconds: Int = 9) -> Text {
  opening("08:00", seconds, "45,-75") + opening("08:05", seconds, "45.009,-75")
}

// One for each second of those openings, by a reader that's five minutes fast.
const fast_taps: List<Text> =
  List.filled_by(20, i => "1,2027-01-07T08:{if i < 10 { "05" } else { "10" }}:0{i % 10}\n")

const drifted = "clocks,a,1,0\ndrifted,1,20,20,300,2027-01-07T13:00:00Z,2027-01-07T13:05:09Z\n"
const at_a = "results,t,1\nobserved,2027-01-07,n,A,1\n"
const at_b = "results,t,1\nobserved,2027-01-07,n,B,2\n"

fn ask_clock(lines: [Text]) -> Text { send("script", "clock,a\n{lines.join("")}") }

fn ask_one_tap() -> Text { send("script", "taps,t\n1,2027-01-07T08:05:05\n") }

test "a drifted reader is found from its taps in any order, and that changes nothing" {
  on_street(doors_at_a_and_b(), "", () => {
    expect ask_one_tap() == at_b
    expect ask_clock(fast_taps) == drifted
    expect ask_clock(fast_taps.reversed()) == drifted
    expect ask_one_tap() == at_b
  })
}

test "an opening with no fix counts toward a fit" {
  on_street(opening("08:00", 9, ",") + opening("08:05", 9, ","), "", () => {
    expect ask_clock(fast_taps) == drifted
  })
}

test "an opening that's out of service counts toward a fit" {
  on_street(opening("06:30", 9, "46,-75") + opening("06:35", 9, "46,-75"), "", () => {
    expect ask_clock(fast_taps)
      == "clocks,a,1,0\ndrifted,1,20,20,5700,2027-01-07T11:30:00Z,2027-01-07T11:35:09Z\n"
  })
}

test "suggested checks take effect at a reload, and last until one succeeds without them" {
  on_street(doors_at_a_and_b(), "", () => {
    suggested = "1,2027-01-07T13:00:00Z,300\n1,2027-01-07T13:05:09Z,300\n"
    write_checks(suggested)
    expect ask_one_tap() == at_b
    for _ in 0..2 { expect send("script", "reload,r") == "reloaded,r,2\n" }
    expect ask_one_tap() == at_a
    expect ask_clock(fast_taps) == "clocks,a,1,0\nok,1,20,20,300\n"

    write_checks(suggested + "1,2027-01-07T08:00:00,301\n")
    expect send("script", "reload,r") == "error,r,bad_clocks\n"
    expect ask_one_tap() == at_a

    remove_file("clocks.csv")
    expect send("script", "reload,r") == "error,r,bad_clocks\n"
    expect ask_one_tap() == at_a

    write_checks("")
    expect send("script", "reload,r") == "reloaded,r,0\n"
    expect ask_one_tap() == at_b
  })
}

test "of four errors that tie, the second is taken" {
  on_street(doors_at_a_and_b(seconds: 12), "", () => {
    expect ask_clock(fast_taps)
      == "clocks,a,1,0\ndrifted,1,20,20,298,2027-01-07T13:00:02Z,2027-01-07T13:05:11Z\n"
  })
}

test "an error is unclear unless it leads by a fifth of the taps" {
  unclear = "clocks,a,1,0\nunclear,1,20\n"
  (doors, expected): (Text, Text) = each(
    (doors_at_a_and_b() + opening("08:10", 5, "45.018,-75"), drifted),
    (doors_at_a_and_b() + opening("08:10", 6, "45.018,-75"), unclear),
    ("", unclear),
  )
  on_street(doors, "", () => { expect ask_clock(fast_taps) == expected })
}

test "a loaded check can make a reader ok, or conflict with the new ones" {
  (check, expected): (Str, Str) = each(
    ("04:00:00,290", "clocks,a,1,0\nok,1,20,20,300\n"),
    ("04:00:00,289", drifted),
    ("08:07:00,0", "clocks,a,1,0\nconflict,1,20,20,300\n"),
    ("08:02:00,0", "clocks,a,1,0\nconflict,1,20,20,300\n"),
    ("07:59:00,0", drifted),
  )
  on_street(doors_at_a_and_b(), "1,2027-01-07T{check}\n", () => {
    expect ask_clock(fast_taps) == expected
  })
}

test "a clock request counts each instant once, and has a batch's limit" {
  on_street(doors_at_a_and_b(), "", () => {
    nineteen = fast_taps[..19].join("")
    expect ask_clock(["9,2027-01-07T08:00:00\nhello\n", nineteen, "1,2027-01-07T13:05:00Z\n"])
      == "clocks,a,2,1\nunknown_vehicle,9,1\ntoo_few,1,19\n"
    expect ask_clock([]) == "clocks,a,0,0\n"
    expect ask_clock(List.filled(101, fast_taps[0])) == "error,a,too_many_taps,100\n"
  })
}

test "vehicles are judged apart, in order of their first lines that aren't skipped" {
  on_street(doors_at_a_and_b(), "", () => {
    skipped = "9,2026-11-01T01:30:00\n8,2027-03-14T02:30:00\n1,noon\n"
    expect ask_clock([skipped, fast_taps.join("9,2027-01-07T08:07:00\n")])
      == "clocks,a,2,3\n{drifted.lines()[1]}\nunknown_vehicle,9,1\n"
  })
}

// Trip n, with a pickup_type for each stop, as in ",1,,". Its stops are numbered in `step`s.
fn with_pickups(pickups: Str, step: Int = 1) -> Text {
  var text = "trip_id,arrival_time,departure_time,stop_id,stop_sequence,pickup_type\n"
  for i, pickup in pickups.split(',').list() {
    text.add("n,8:{(5 * i).zero_pad(2)}:00,,{Char("ABCD"[i])},{step * (i + 1)},{pickup}\n")
  }

  text
}

fn tap_at(time: Str) -> Text {
  send("script", "taps,t\n1,2027-01-07T{time}\n").trim_prefix("results,t,1\n").trim_suffix("\n")
}

test "a tap at a stop where nobody may board gets the stop before" {
  on_street("", "", with_pickups(",1,,"), () => {
    expect tap_at("08:05:00") == "inferred,2027-01-07,n,A,1"
    expect tap_at("08:07:29") == "inferred,2027-01-07,n,A,1"
    expect tap_at("08:07:30") == "inferred,2027-01-07,n,C,3"
  })
}

test "a stop keeps its taps with any other pickup_type, or without the column" {
  pickup: Str? = each("", "0", "2", "3", none)
  stop_times: Text = if pickup is some(value) { with_pickups(",{value},,") } else { trip_n }
  on_street("", "", stop_times, () => { expect tap_at("08:05:00") == "inferred,2027-01-07,n,B,2" })
}

test "a tap is moved back as far as it takes, and has its new stop's number" {
  on_street("", "", with_pickups(",1,1,", step: 10), () => {
    expect tap_at("08:10:00") == "inferred,2027-01-07,n,A,10"
  })
}

test "a tap is moved on if no stop so far takes riders" {
  on_street("", "", with_pickups("1,1,,"), () => {
    expect tap_at("07:50:00") == "inferred,2027-01-07,n,C,3"
    expect tap_at("08:05:00") == "inferred,2027-01-07,n,C,3"
  })
}

test "pickup_type is ignored on a trip that takes no riders at all" {
  on_street("", "", with_pickups("1,1,1,1"), () => {
    expect tap_at("08:05:00") == "inferred,2027-01-07,n,B,2"
  })
}

test "a trip whose last stops take no riders leaves service at the same time" {
  on_street("", "", with_pickups(",,1,1"), () => {
    expect tap_at("08:20:00") == "inferred,2027-01-07,n,B,2"
    expect tap_at("08:44:59") == "inferred,2027-01-07,n,B,2"
    expect tap_at("08:45:00") == "unmatched,not_in_service"
  })
}

test "an opening where nobody may board still shows how late the bus is" {
  late_at_b = opening("08:09", 20, "45.009,-75")
  on_street(late_at_b, "", with_pickups(",1,,"), () => {
    expect tap_at("08:09:10") == "inferred,2027-01-07,n,A,1"
    expect tap_at("08:10:00") == "inferred,2027-01-07,n,A,1"
    expect tap_at("08:16:00") == "inferred,2027-01-07,n,C,3"
  })
}

test "a tap is observed at the stop after one where nobody may board" {
  doors = opening("08:09", 20, "45.009,-75") + opening("08:14", 20, "45.018,-75")
  on_street(doors, "", with_pickups(",1,,"), () => {
    expect tap_at("08:14:10") == "observed,2027-01-07,n,C,3"
  })
}

test "an opening where nobody may board counts toward a fit" {
  on_street(doors_at_a_and_b(), "", with_pickups(",1,,"), () => {
    expect ask_clock(fast_taps) == drifted
  })
}

test "a stop can take riders on one trip, or one pass of a loop, and not on another" {
  stop_times = """
    trip_id,arrival_time,departure_time,stop_id,stop_sequence,pickup_type
    n,8:00:00,,A,1,
    n,8:05:00,,B,2,
    n,8:10:00,,C,3,
    n,8:15:00,,B,4,1
    n,8:20:00,,A,5,
    m,12:00:00,,A,1,
    m,12:05:00,,B,2,
    m,12:10:00,,C,3,
    m,12:15:00,,B,4,
    m,12:20:00,,A,5,
    """
  on_street("", "", stop_times, ["n", "m"], () => {
    expect tap_at("08:05:00") == "inferred,2027-01-07,n,B,2"
    expect tap_at("08:15:00") == "inferred,2027-01-07,n,C,3"
    expect tap_at("12:15:00") == "inferred,2027-01-07,m,B,4"
  })
}

// `log` is written as in town.tests: "A 8:00, ? 8:05-8:07", where ? has no fix and 24:00 is
// midnight.
fn door_rows(log: Str, vehicle: Str = "1") -> Text {
  places = Map.of_pairs([
    ("A", "45,-75"),
    ("B", "45.009,-75"),
    ("C", "45.018,-75"),
    ("D", "45.027,-75"),
    ("?", ","),
  ])
  var rows = ""
  for entry in log.split(',') {
    times = town.doors(entry)[0]
    rows.add(
      "{vehicle},{written(times.opened)},{written(times.closed)},{places[entry.trim()[..1]]}\n"
    )
  }

  rows
}

// The town's times count from the start of January 7, which is this instant in Toronto.
const january_7 = 1_799_298_000

fn written(time: instant.Instant) -> Text { instant.format(january_7 + time) }

test "a bus that's first seen at its last stop hours later is very late" {
  on_street(door_rows("A 7:59-8:00, B 8:05, D 12:00-12:01"), "", () => {
    expect tap_at("11:00:00") == "inferred,2027-01-07,n,C,3"
    expect tap_at("12:00:30") == "observed,2027-01-07,n,D,4"
  })
}

test "a bus that breaks down on the way isn't parked" {
  on_street(door_rows("A 7:59-8:00, B 8:05, B 8:40, D 8:50"), "", () => {
    expect tap_at("08:30:00") == "inferred,2027-01-07,n,B,2"
    expect tap_at("08:40:10") == "observed,2027-01-07,n,B,2"
  })
}

test "a parked bus's 30 minutes count from when all its doors are shut" {
  on_street(door_rows("A 7:59-8:00, ? 8:15-9:00, D 8:16, D 9:10"), "", () => {
    expect tap_at("09:05:00") == "inferred,2027-01-07,n,D,4"
    expect tap_at("09:10:10") == "observed,2027-01-07,n,D,4"
  })
}

test "a bus can park where nobody may board" {
  on_street(door_rows("A 7:59-8:00, D 8:15-8:16, D 11:00-11:01"), "", with_pickups(",,,1"), () => {
    for time in ["08:15:30", "08:17:59"] { expect tap_at(time) == "inferred,2027-01-07,n,C,3" }
    for time in ["08:18:00", "11:00:30"] { expect tap_at(time) == "unmatched,not_in_service" }
  })
}

test "two doors that only partly overlap both count" {
  on_street(door_rows("A 7:59-8:00, A 7:59:30-8:00:30, B 8:05"), "", () => {
    expect tap_at("08:00:45") == "observed,2027-01-07,n,A,1"
    expect tap_at("08:00:46") == "inferred,2027-01-07,n,A,1"
  })
}

test "a bus that misses a trip just before midnight is on its next, on the same service day" {
  stop_times = """
    trip_id,arrival_time,departure_time,stop_id,stop_sequence
    t1,23:30:00,,A,1
    t1,23:35:00,,B,2
    t1,23:40:00,,C,3
    t1,23:55:00,,A,4
    t2,24:00:00,,A,1
    t2,24:05:00,,B,2
    t2,24:10:00,,C,3
    t2,24:25:00,,A,4
    t3,24:30:00,,A,1
    t3,24:35:00,,B,2
    t3,24:40:00,,C,3
    t3,24:55:00,,A,4
    """
  doors = door_rows("A 23:59-24:00, B 24:05, C 24:10, A 24:20-24:30, B 24:35")
  on_street(doors, "", stop_times, ["t1", "t2", "t3"], () => {
    expect send("script", "taps,t\n1,2027-01-08T00:05:10\n1,2027-01-08T00:25:00\n")
      == "results,t,2\nobserved,2027-01-07,t2,B,2\nobserved,2027-01-07,t3,A,1\n"
  })
}

test "a late bus's last pickup stays on its trip, though it's where nobody may board" {
  trip_m = "m,8:30:00,,D,1,\nm,8:35:00,,C,2,\nm,8:40:00,,B,3,\nm,8:45:00,,A,4,\n"
  doors = door_rows("A 7:59-8:00, B 8:05, ? 8:13, D 8:18-8:30")
  on_street(doors, "", with_pickups(",,1,") + trip_m, ["n", "m"], () => {
    expect tap_at("08:13:10") == "inferred,2027-01-07,n,B,2"
    expect tap_at("08:20:00") == "observed,2027-01-07,m,D,1"
  })
}

test "vehicle numbers are compared as written" {
  on_street(door_rows("A 8:09-8:10", vehicle: "01"), "", () => {
    expect tap_at("08:09:30") == "inferred,2027-01-07,n,C,3"
    expect send("script", "taps,t\n01,2027-01-07T08:09:30\n")
      == "results,t,1\nunmatched,unknown_vehicle\n"
  })
}
