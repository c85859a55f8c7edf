// Turns a request's datagram into its reply. Both are lines of CSV, which README.md describes.
import csv
import ./answer { Answer, Tap }
import ./drift { Finding, Fit, Report }
import ./instant

pub const max_datagram_size = 65_507  // the most that UDP carries over IPv4
pub const max_taps = 100
const max_batch_id_size = 64
const max_growth = 3
const header_size = 28  // what IPv4 and UDP add to each datagram
const byte_order_mark: [u8] = [0xef, 0xbb, 0xbf]

// A request's header is its verb's `start`, and then an id.
pub table Verb | start: Str {
  taps         | "taps,"
  clock        | "clock,"
  reload       | "reload,"
}

// The client chooses a request's id, so that it can tell which one a reply belongs to. `size` is
// that of the whole datagram.
pub type Request { pub readonly verb: Verb, id: Str, lines: List<[u8]>, pub readonly size: Size }
  claim @id.size <= 64 and @id.size + 5 <= @size

fn is_batch_id(id: [u8]) -> Bool {
  1 <= id.size <= max_batch_id_size
    and id.all(byte => byte.is_letter() or byte.is_digit() or byte is '-' | '_' | '.')
}

// A datagram's lines, without any blank ones or a byte order mark at the very start.
spec fn written_lines(datagram: [u8]) -> [[u8]] {
  text = if datagram.starts_with([0xef, 0xbb, 0xbf]) { datagram[3..] } else { datagram }
  text.line_list().filter(line => not line.trim().is_empty())
}

// Whether the first line that's written is `start` and then an id.
spec fn has_header(datagram: [u8], start: [u8]) -> Bool {
  written_lines(datagram).first() is some(header)
    and header.starts_with(start)
    and 1 <= header[start.size..].size <= 64
    and every byte in header[start.size..] {
      byte.is_letter() or byte.is_digit() or byte is '-' | '_' | '.'
    }
}

pub spec fn is_request(datagram: [u8]) -> Bool {
  has_header(datagram, "taps,") or has_header(datagram, "clock,") or has_header(datagram, "reload,")
}

// Returns none for a datagram that isn't a request, which gets no reply. Two servers that replied
// to each other's errors would never stop.
pub fn parse(datagram: [u8]) -> Request? {
  claim never panics
  claim (result is not none) == is_request(datagram)

  // The request has every line that's written after the header.
  claim if result is some(request) {
    written_lines(datagram)[0] == request.verb.start + request.id
      and request.lines == written_lines(datagram)[1..]
      and request.size == datagram.size
  }

  text = datagram.strip_prefix(byte_order_mark) else datagram
  lines = text.lines().filter(line => not line.trim().is_empty())
  header = try lines.first()
  verb = try Verb.all.first_where(each => header.starts_with(each.start))
  id = header[verb.start.size..]
  if not is_batch_id(id) { return none }
  Request { verb, id: try id.utf8(), lines: lines[1..], size: datagram.size }
}

// Each line is parsed alone, so that a stray quote can't swallow the taps after it.
fn parse_tap(line: [u8]) -> Tap? {
  rows = csv.rows(try line.utf8(), ',') catch _ { return none }
  [row] = rows[..] else return none
  [vehicle, time] = row[..] else return none
  Tap { vehicle: vehicle.trim(), time: time.trim() }
}

fn cells(answer: Answer) -> List<Text> {
  match answer {
    :matched(found) => [
      found.basis.name,
      "{found.service_day}",
      found.trip_id,
      found.stop_id,
      "{found.stop_sequence}",
    ]
    :unmatched(reason) => ["unmatched", reason.name]
  }
}

fn answer_lines(lines: [[u8]], answer_tap: fn(Tap) -> Answer) -> List<Answer> {
  // Each line has one answer, in its own place, which no other line affects.
  claim result.size == lines.size
  claim every i in 0..lines.size {
    if parse_tap(lines[i]) is some(tap) {
      result[i] == answer_tap(tap)
    } else {
      result[i] == :unmatched(:bad_tap)
    }
  }

  lines.map(line => if parse_tap(line) is some(tap) {
    answer_tap(tap)
  } else {
    :unmatched(:bad_tap)
  })
}

spec fn csv_line(row: [Text]) -> [u8] { csv.format_row(row, row.size, ',') + "\n" }

fn results(batch_id: Str, answers: [Answer]) -> Text {
  // After the header, there's one row for each answer, in order, and nothing else.
  claim result
    == "results,{batch_id},{answers.size}\n" + answers.flat_map(answer => csv_line(cells(answer)))

  var text = "results,{batch_id},{answers.size}\n"
  for answer in answers { csv.add_exact_row(edit text, cells(answer), ',', :lf) }
  text
}

fn fit_cells(fit: Fit) -> List<Text> { ["{fit.taps}", "{fit.error}"] }

fn finding_cells(finding: Finding) -> List<Text> {
  (name, details): (Text, List<Text>) = match finding.verdict {
    :unknown_vehicle => ("unknown_vehicle", [])
    :too_few => ("too_few", [])
    :unclear => ("unclear", [])
    :ok(fit) => ("ok", fit_cells(fit))
    :conflict(fit) => ("conflict", fit_cells(fit))
    :drifted(fit, from, to) =>
      ("drifted", fit_cells(fit) + [instant.format(from), instant.format(to)])
  }

  [name, finding.vehicle, "{finding.tap_count}"] + details
}

fn clocks(batch_id: Str, lines: [[u8]], judge_readers: fn([Tap]) -> Report) -> Text {
  report = judge_readers(lines.filter_map(parse_tap))
  var text = "clocks,{batch_id},{report.findings.size},{lines.size - report.usable_taps}\n"
  for finding in report.findings {
    csv.add_exact_row(edit text, finding_cells(finding), ',', :lf)
  }

  text
}

// A sender's address can be forged, so large replies to small requests could be used to flood
// someone else. As in QUIC, a reply is at most three times the size of its request.
fn request_size_for(reply: Str) -> Int {
  // Padding to this size is enough, and a byte less isn't.
  claim 3 * (result - 1 + 28) < reply.size + 28 <= 3 * (result + 28)

  (reply.size + header_size).ceil_div(max_growth) - header_size
}

fn Request.too_many_taps(self) -> Text { "error,{@id},too_many_taps,{max_taps}\n" }

// A batch gets its `full` reply, unless it's over one of the two limits, and then it's told which.
spec fn Request.is_due(self, sent: Str, full: Str) -> Bool {
  if @lines.size > 100 {
    sent == "error,{@id},too_many_taps,100\n"
  } else if full.size + 28 <= 3 * (@size + 28) {
    sent == full
  } else {
    sent == "error,{@id},pad_to,{request_size_for(full)}\n"
  }
}

fn Request.reply_within_limits(self, full: fn() -> Text) -> Text {
  if @lines.size > max_taps { return @too_many_taps() }
  text = full()
  needed = request_size_for(text)
  if @size < needed { "error,{@id},pad_to,{needed}\n" } else { text }
}

pub fn Request.taps_reply(self, answer_tap: fn(Tap) -> Answer) -> Text {
  claim never panics
  claim result.size + 28 <= 3 * (@size + 28)
  claim @is_due(result, results(@id, answer_lines(@lines, answer_tap)))

  @reply_within_limits(() => results(@id, answer_lines(@lines, answer_tap)))
}

pub fn Request.clock_reply(self, judge_readers: fn([Tap]) -> Report) -> Text {
  claim never panics
  claim result.size + 28 <= 3 * (@size + 28) and result.size <= 65_507

  spec full = clocks(@id, @lines, judge_readers)
  claim if full.size <= 65_507 { @is_due(result, full) }

  // The reply repeats the vehicles' names, which may fill the request.
  text = @reply_within_limits(() => clocks(@id, @lines, judge_readers))
  if text.size > max_datagram_size { @too_many_taps() } else { text }
}

// `check_count` is none if the reload failed. Either reply is too short to need padding.
pub fn Request.reload_reply(self, check_count: Int?) -> Text {
  claim never panics
  claim result.size + 28 <= 3 * (@size + 28)

  if check_count is some(count) { "reloaded,{@id},{count}\n" } else { "error,{@id},bad_clocks\n" }
}
