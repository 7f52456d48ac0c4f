// Reads a CSV file of readings. One bad row refuses the whole file.
import csv
import time
import rules/electrode { parse_measured }
import rules/history { Name, Reading, Series }

pub data BadFile { line: Int, problem: Text }

// How many cells a row has, and which of them are read.
data Header { size: Int, electrode: Int, time: Int, potential: Int }

// Returns the file's readings, grouped by electrode and oldest first. Other columns are ignored.
pub fn parse(contents: [u8]) -> List<Series> fails BadFile {
  // Only its line ending shows that the last line is whole.
  claim if succeeds { contents.last() == '\n' }
  claim if succeeds { not contents.has(0) }
  claim if succeeds { last read_rows(_) returned all and all == result }

  // A zeroed block can join the start of one row to the end of another, and leave valid CSV.
  if contents.find(0) is some(at) { fail zero_byte(contents[..at]) }

  // A character that was cut in two is left for the test of the last line.
  text = contents.trim_partial_char().utf8() else fail not_utf8(contents)
  if contents.is_empty() { fail missing_column("electrode", 1) }
  if contents.last() != '\n' { fail cut_short(contents) }
  read_rows(text)
}

// CSV lets a quoted cell span lines, but then two ditto marks would hide the readings between them.
// So each line is read by itself, and has to be a whole row.
fn read_rows(text: Str) -> List<Series> {
  // Every line is read, and every row but the header gives one reading.
  claim if succeeds { read_row.calls.size == text.split('\n').remaining().size }
  claim if succeeds {
    reading_count(result) == read_row.calls.count(call => call.result == true) - 1
  }

  var rows = csv.line_reader(','), header: Header? = none, by_name = Map<Text, Series>()
  rows.max_row_bytes = text.size + 1
  for line in text.split('\n') {
    invariant reading_count(by_name.values()) + (if header is none { 0 } else { 1 })
      == read_row.calls.count(call => call.result == true)

    if not read_row(edit rows, line.trim_suffix("\r")) { continue }
    columns = header else {
      header = read_header(rows.row, rows.line)
      continue
    }

    if rows.row.size != columns.size { fail bad_csv(rows.line, :wrong_cell_count) }
    name =
      Name.of(rows.row[columns.electrode].trim()) else fail bad_cell(rows, "electrode", name_rule)
    edit series = by_name.get_or_insert_by(name, () => Series { electrode: name, readings: [] })
    series.readings.push(reading_in(rows, columns))
  }

  if header is none { fail missing_column("electrode", 1) }

  // Every later command replays these, which is several times quicker if they're in order.
  var all = by_name.values()
  for edit series in all {
    invariant reading_count(all) == reading_count(by_name.values())

    series.readings.sort_by(reading => reading.at)
  }

  all
}

spec fn reading_count(all: [Series]) -> Int { all.sum(series => series.readings.size) }

// Returns false if the line is blank.
fn read_row(edit rows: csv.LineReader, line: Str) -> Bool {
  outcome = rows.add_line(line)
  if outcome is :invalid(kind) { fail bad_csv(rows.error_line(), kind) }
  if rows.is_mid_row() or line.has('\r') {
    fail BadFile {
      line: rows.line,
      problem: "a cell can't hold a line break, so a quote has to be closed on the same line",
    }
  }

  outcome is :row
}

fn read_header(cells: [Text], line: Int) -> Header {
  names = cells.map(cell => cell.trim())
  Header {
    size: names.size,
    electrode: find_column(names, "electrode", line),
    time: find_column(names, "time", line),
    potential: find_column(names, "potential_mv", line),
  }
}

fn find_column(names: [Str], column: Str, line: Int) -> Int {
  if names.count(name => name == column) > 1 { fail bad_csv(line, :duplicate_column) }
  names.find(column) else fail missing_column(column, line)
}

const name_rule = "a name with no control characters, and no space at either end"
const time_rule = "a time with its zone, such as 2026-03-01T08:00:00Z"
const potential_rule = "a number with at most 15 digits before its point and 3 after"

fn reading_in(rows: csv.LineReader, columns: Header) -> Reading {
  at = time.parse(rows.row[columns.time].trim()) else fail bad_cell(rows, "time", time_rule)
  raw = parse_measured(rows.row[columns.potential].trim())
    else fail bad_cell(rows, "potential_mv", potential_rule)
  Reading { at, raw }
}

fn zero_byte(before: [u8]) -> BadFile {
  BadFile {
    line: last_line(before),
    problem: "there's a zero byte, so the file is damaged or isn't UTF-8 text",
  }
}

fn not_utf8(contents: [u8]) -> BadFile {
  at = contents.find_invalid_utf8() else panic("the contents aren't UTF-8")
  BadFile { line: last_line(contents[..at]), problem: "the text isn't UTF-8" }
}

fn cut_short(contents: [u8]) -> BadFile {
  BadFile {
    line: last_line(contents),
    problem: "the last line has no line ending, so the file may have been cut short. "
      + "If it's whole, adding a line ending lets it in",
  }
}

fn last_line(contents: [u8]) -> Int { 1 + contents.count(byte => byte == '\n') }

fn bad_csv(line: Int, kind: csv.ErrorKind) -> BadFile {
  BadFile { line, problem: "{kind.message()}" }
}

fn missing_column(column: Str, line: Int) -> BadFile {
  BadFile { line, problem: "the header has no column named {column}" }
}

fn bad_cell(rows: csv.LineReader, column: Str, rule: Str) -> BadFile {
  BadFile { line: rows.line, problem: "{column} has to be {rule}" }
}
