// Turns a request's datagram into its reply. Both are lines of CSV, which README.md describes.
import csv
import ./answer { Answer, Tap }

pub const max_datagram_size = 65_507  // the most that UDP carries over IPv4
pub const max_taps = 100
const max_batch_id_size = 64
const max_growth = 3
const header_size = 28  // what IPv4 and UDP add to each datagram
const byte_order_mark: [u8] = [0xef, 0xbb, 0xbf]

// The client chooses a batch's id, so that it can tell which request a reply belongs to.
data Batch { id: Str, lines: List<[u8]> }

fn is_batch_id(id: [u8]) -> Bool {
  1 <= id.size <= max_batch_id_size
    and id.all(byte => byte.is_letter() or byte.is_digit() or byte is '-' | '_' | '.')
}

// A datagram's lines, without any blank ones or a byte order mark at the very start.
spec fn written_lines(datagram: [u8]) -> [[u8]] {
  text = if datagram.starts_with([0xef, 0xbb, 0xbf]) { datagram[3..] } else { datagram }
  text.line_list().filter(line => not line.trim().is_empty())
}

// Whether the first line that's written is `taps,ID`.
pub spec fn is_request(datagram: [u8]) -> Bool {
  written_lines(datagram).first() is some(header)
    and header.starts_with("taps,")
    and 1 <= header[5..].size <= 64
    and every byte in header[5..] {
      byte.is_letter() or byte.is_digit() or byte is '-' | '_' | '.'
    }
}

fn parse_batch(request: [u8]) -> Batch? {
  claim (result is not none) == is_request(request)

  // Every line that's written after the header is a tap.
  claim if result is some(batch) {
    written_lines(request)[0] == "taps," + batch.id and batch.lines == written_lines(request)[1..]
  }

  text = request.strip_prefix(byte_order_mark) else request
  lines = text.lines().filter(line => not line.trim().is_empty())
  id = try (try lines.first()).strip_prefix("taps,")
  if not is_batch_id(id) { return none }
  Batch { id: try id.utf8(), lines: lines[1..] }
}

// Each line is parsed alone, so that a stray quote can't swallow the taps after it.
fn parse_tap(line: [u8]) -> Tap? {
  rows = csv.rows(try line.utf8(), ',') catch _ { return none }
  [row] = rows[..] else return none
  [vehicle, time] = row[..] else return none
  Tap { vehicle: vehicle.trim(), time: time.trim() }
}

fn cells(answer: Answer) -> List<Text> {
  match answer {
    :matched(found) => [
      found.basis.name,
      "{found.service_day}",
      found.trip_id,
      found.stop_id,
      "{found.stop_sequence}",
    ]
    :unmatched(reason) => ["unmatched", reason.name]
  }
}

fn answer_lines(lines: [[u8]], answer_tap: fn(Tap) -> Answer) -> List<Answer> {
  // Each line has one answer, in its own place, which no other line affects.
  claim result.size == lines.size
  claim every i in 0..lines.size {
    if parse_tap(lines[i]) is some(tap) {
      result[i] == answer_tap(tap)
    } else {
      result[i] == :unmatched(:bad_tap)
    }
  }

  lines.map(line => if parse_tap(line) is some(tap) {
    answer_tap(tap)
  } else {
    :unmatched(:bad_tap)
  })
}

spec fn csv_line(row: [Text]) -> [u8] { csv.format_row(row, row.size, ',') + "\n" }

fn results(batch_id: Str, answers: [Answer]) -> Text {
  // After the header, there's one row for each answer, in order, and nothing else.
  claim result
    == "results,{batch_id},{answers.size}\n" + answers.flat_map(answer => csv_line(cells(answer)))

  var text = "results,{batch_id},{answers.size}\n"
  for answer in answers { csv.add_exact_row(edit text, cells(answer), ',', :lf) }
  text
}

// A sender's address can be forged, so large replies to small requests could be used to flood
// someone else. As in QUIC, a reply is at most three times the size of its request.
fn request_size_for(reply: Str) -> Int {
  // Padding to this size is enough, and a byte less isn't.
  claim 3 * (result - 1 + 28) < reply.size + 28 <= 3 * (result + 28)

  (reply.size + header_size).ceil_div(max_growth) - header_size
}

// Returns none for a datagram that isn't a request. Two servers that replied to each other's errors
// would never stop.
pub fn reply(request: [u8], answer_tap: fn(Tap) -> Answer) -> Text? {
  claim never panics
  claim if result is some(sent) { sent.size + 28 <= 3 * (request.size + 28) }
  claim (result is not none) == is_request(request)

  // A batch gets its results, unless it's over one of the two limits, and then it's told which.
  claim if parse_batch(request) is some(batch) {
    if batch.lines.size > 100 {
      result == "error,{batch.id},too_many_taps,100\n"
    } else {
      full = results(batch.id, answer_lines(batch.lines, answer_tap))
      if full.size + 28 <= 3 * (request.size + 28) {
        result == full
      } else {
        result == "error,{batch.id},pad_to,{request_size_for(full)}\n"
      }
    }
  }

  batch = try parse_batch(request)
  if batch.lines.size > max_taps { return "error,{batch.id},too_many_taps,{max_taps}\n" }
  text = results(batch.id, answer_lines(batch.lines, answer_tap))
  needed = request_size_for(text)
  if request.size < needed { "error,{batch.id},pad_to,{needed}\n" } else { text }
}
