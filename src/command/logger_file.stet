// Reads a CSV file of readings. One bad row refuses the whole file.
import csv
import time
import rules/electrode { Measured, Millivolts }
import rules/history { Name, Reading, Series }

pub data BadFile { line: Int, problem: Text }

const columns: [Str; 3] = ["electrode", "time", "potential_mv"]

// Returns the file's readings, grouped by electrode and oldest first. Other columns are ignored.
pub fn parse(contents: [u8]) -> List<Series> fails BadFile {
  text = contents.utf8() else fail not_utf8(contents)
  read_rows(text) catch csv.ParseError(e) {
    fail BadFile { line: e.line, problem: "{e.kind.message()}" }
  }
}

fn read_rows(text: Str) -> List<Series> {
  var rows = csv.named_reader(text, ',')
  rows.rename_columns(name => name.trim())
  for column in columns {
    if not rows.names.any(name => name == column) {
      fail BadFile { line: rows.line, problem: "the header has no column named {column}" }
    }
  }

  var by_name = Map<Text, Series>()
  while rows.next() {
    name = Name.of(cell(rows, "electrode")) else fail bad_cell(rows, "electrode", name_rule)
    edit series = by_name.get_or_insert_by(name, () => Series { electrode: name, readings: [] })
    series.readings.push(reading_in(rows))
  }

  // Every later command replays these, which is several times quicker if they're in order.
  var all = by_name.values()
  for edit series in all { series.readings.sort_by(reading => reading.at) }
  all
}

const name_rule = "a name with no control characters, and no space at either end"
const time_rule = "a time with its zone, such as 2026-03-01T08:00:00Z"
const potential_rule = "a number with at most 15 digits before its point and 3 after"

fn reading_in(rows: csv.Reader) -> Reading {
  at = time.parse(cell(rows, "time")) else fail bad_cell(rows, "time", time_rule)
  raw = parse_potential(cell(rows, "potential_mv"))
    else fail bad_cell(rows, "potential_mv", potential_rule)
  Reading { at, raw }
}

fn parse_potential(text: Str) -> Measured? { Measured.of(try Millivolts.read(text)) }

fn cell(rows: csv.Reader, column: Str) -> Str {
  from rows

  text = rows.get(column) else panic("the header was checked, and a row has a cell for each name")
  text.trim()
}

fn not_utf8(contents: [u8]) -> BadFile {
  at = contents.find_invalid_utf8() else panic("the contents aren't UTF-8")
  BadFile { line: 1 + contents[..at].count(byte => byte == '\n'), problem: "the text isn't UTF-8" }
}

fn bad_cell(rows: csv.Reader, column: Str, rule: Str) -> BadFile {
  BadFile { line: rows.line, problem: "{column} has to be {rule}" }
}
