import time
import ./timetable

// Puts every tap at the stop that's named as its time is, on the trip that's named as its vehicle.
fn echo(tap: Tap) -> Answer {
  :matched(answer.Match {
    basis: :observed,
    service_day: time.Date { year: 2027, month: 1, day: 7 },
    trip_id: tap.vehicle,
    stop_id: tap.time,
    stop_sequence: 3,
  })
}

fn ask(request: [u8]) -> Text? { (try parse(request)).taps_reply(echo) }

test "results come in the order of the taps, and a repeated tap gets its own" {
  expect ask("taps,b-1\n8101,noon\n8102,dusk\n8101,noon\n") == """
    results,b-1,3
    observed,2027-01-07,8101,noon,3
    observed,2027-01-07,8102,dusk,3
    observed,2027-01-07,8101,noon,3

    """
}

test "a bad line spoils only itself" {
  bad: List<u8> = each("8101", "8101,noon,extra", "\"8101,noon", "8101,no\ron").bytes.map(b => b)
  expect ask(concat(["taps,b\n", bad, "\n8102,dusk"]))
    == "results,b,2\nunmatched,bad_tap\nobserved,2027-01-07,8102,dusk,3\n"
}

expect ask(concat(["taps,b\n", [u8(0xff)], ",noon"])) == "results,b,1\nunmatched,bad_tap\n"
expect ask("taps,b") == "results,b,0\n"

test "CR LF, blank lines, spaces and quotes are accepted" {
  expect ask("taps,b\r\n\r\n 8101 , noon\r\n  \n\"81,02\",\"Côte\"\r\n")
    == "results,b,2\nobserved,2027-01-07,8101,noon,3\nobserved,2027-01-07,\"81,02\",Côte,3\n"
}

const mark: [u8] = [0xef, 0xbb, 0xbf]

test "a batch may begin with a byte order mark, a blank line or both" {
  start = each(concat([mark]), concat(["\n"]), concat([mark, "\n"]))
  expect ask(concat([start, "taps,a\n1,noon\n"])) == "results,a,1\nobserved,2027-01-07,1,noon,3\n"
  expect ask(concat([start, "hello\ntaps,a\n1,noon\n"])) is none
  expect ask(start) is none
}

test "only one byte order mark is ignored, and only at the very start" {
  expect ask(concat([each(mark, "\n".bytes, " ".bytes), mark, "taps,a\n"])) is none
  expect ask(concat([mark[..2], "taps,a\n"])) is none
}

test "a batch holds up to 100 taps" {
  expect ask("taps,b\n{"8101,2027-01-07T08:00:00\n".repeat(100)}")?.lines().size == 101
  expect ask("taps,b\n{"8101,2027-01-07T08:00:00\n".repeat(101)}") == "error,b,too_many_taps,100\n"
}

test "a datagram that isn't a request gets no reply" {
  expect ask(each("", "taps", "taps,", "taps,a b", "results,b,0\n", "error,b,too_many_taps,100\n"))
    is none
  expect ask("taps,{"x".repeat(64)}") is not none
  expect ask("taps,{"x".repeat(65)}") is none
}

test "any lines get one result each" (lines: List<List<u8>>) {
  taps = lines.first_items(max_taps).map(line => concat(["x", line.filter(byte => byte != '\n')]))
  padding = "\n".repeat(2000)
  text = ask(concat(["taps,b\n", taps.join("\n"), padding])) else panic("that's a request")
  expect text.starts_with("results,b,{taps.size}\n")
  expect csv.rows(text, ',').size == 1 + taps.size
}

test "a request that's too small for its reply is told how far to pad" {
  request = "taps,b\n{"x\n".repeat(20)}"
  expect ask(request) == "error,b,pad_to,106\n"
  expect ask(request.pad_end(105, '\n')) == "error,b,pad_to,106\n"
  expect ask(request.pad_end(106, '\n')) == "results,b,20\n{"unmatched,bad_tap\n".repeat(20)}"
}

test "a byte order mark and blank lines before the header count toward a request's size" {
  request = "\r\n \t\ntaps,b\n{"x\n".repeat(20)}"
  expect ask(concat([mark, request.pad_start(102, '\n')])) == "error,b,pad_to,106\n"
  expect ask(concat([mark, request.pad_start(103, '\n')]))
    == "results,b,20\n{"unmatched,bad_tap\n".repeat(20)}"
}

test "the largest reply fits in a datagram" {
  id = "\"".repeat(timetable.max_id_size)  // CSV doubles each of these.
  longest = answer.Match {
    basis: :observed,
    service_day: time.Date { year: 2027, month: 1, day: 7 },
    trip_id: id,
    stop_id: id,
    stop_sequence: u32.max_value(),
  }

  text = results("b".repeat(max_batch_id_size), List.filled(max_taps, Answer.matched(longest)))
  expect text.size <= max_datagram_size
}

test "every verb's header follows the same rules" {
  verb = each(Verb.all)
  datagram = concat([mark, "\r\n \n{verb.name},{"x".repeat(64)}\r\n"])
  expect parse(datagram)?.verb == verb
  expect parse("{verb.name}{each("", ",", ",a b", ",a,b", "s,a", "ed,a")}") is none
  expect parse("{verb.name},{"x".repeat(65)}") is none
}

// Has a finding for each tap.
fn know_nobody(taps: [Tap]) -> Report {
  findings =
    taps.map(tap => Finding { vehicle: tap.vehicle, tap_count: 1, verdict: :unknown_vehicle })
  Report { findings, usable_taps: taps.size }
}

fn ask_clock(request: [u8]) -> Text? { (try parse(request)).clock_reply(know_nobody) }

expect ask_clock("clock,b\n\"81,02\",noon\nx") == "clocks,b,1,1\nunknown_vehicle,\"81,02\",1\n"

test "a clock request that's too small for its reply is told how far to pad" {
  request = "clock,b\n{"1,x\n".repeat(20)}"
  expect ask_clock(request.pad_end(119, '\n')) == "error,b,pad_to,120\n"
  expect ask_clock(request.pad_end(120, '\n'))
    == "clocks,b,20,0\n{"unknown_vehicle,1,1\n".repeat(20)}"
}

test "a clock request is refused if its reply wouldn't fit in a datagram" {
  expect ask_clock("clock,b\n{"9".repeat(65_475)},2027-01-07T08:00:00")?.size == 65_507
  expect ask_clock("clock,b\n{"9".repeat(65_476)},2027-01-07T08:00:00")
    == "error,b,too_many_taps,100\n"
}
