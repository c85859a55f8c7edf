// Reads the CSV files in the data folder, and says where one is wrong.
import csv
import io
import streams

// What's wrong with a row, for `each_row` to report along with its line.
pub data BadRow { problem: Text }

pub data BadFile { name: Text, line: Int? = none, problem: Text }

pub BadFile is Shown {
  fn text(self) -> LogLine {
    if @line is some(line) { "{@name}, line {line}: {@problem}" } else { "{@name}: {@problem}" }
  }
}

// Without this, a file that has been emptied would pass for one with no rows.
fn check_header<Row: csv.Csv>(name: Str, header: [Text], optional: [Str]) {
  for column in csv.column_names<Row>() {
    if not optional.has(column) and not header.any(cell => cell.trim() == column) {
      fail BadFile { name, problem: "the header has no {column}" }
    }
  }
}

// Calls `f` with each row. A door log can be gigabytes long, so it's read a line at a time.
// The file may lack the `optional` columns.
pub fn each_row<Row: csv.Csv + Owned>(
  folder: Path,
  name: Str,
  optional: [Str] = [],
  f: fn(Row) fails BadRow,
) {
  file = io.open("{folder}/{name}")
  options = csv.RecordOptions { allow_missing: optional, trim_cells: true }
  var lines = streams.LineReader.new(max_line_bytes: 1 << 20), rows = csv.named_line_reader(',')
  loop {
    has_line = file.next_line(edit lines)
    match if has_line { rows.add_line(lines.line_with_ending()) } else { rows.end() } {
      :need_input => if not has_line or not rows.names.is_empty() {
        check_header<Row>(name, rows.names, optional)
      }
      :invalid(kind) => fail BadFile { name, line: rows.error_line(), problem: "{kind.message()}" }
      :row => {
        row = rows.decode<Row>(options) catch e {
          fail BadFile { name, line: rows.line, problem: "{e.column} {e.message}" }
        }

        f(row) catch e { fail BadFile { name, line: rows.line, problem: e.problem } }
      }
    }

    if not has_line { return }
  }
}
