import rules/electrode { Measured }

const header = "electrode,time,potential_mv\n"

fn reading(at: Str, raw: Measured) -> Reading {
  Reading { at: time.parse(at) else panic("that's a time"), raw }
}

test "rows are grouped by electrode, and put in order" {
  rows = "A,2026-03-01T08:00:00Z,-850.125\nB,2026-03-01T08:00:00Z,+3\nA,2026-02-01T08:00:00Z,0\n"
  expect parse(header + rows) == [
    Series {
      electrode: "A",
      readings: [reading("2026-02-01T08:00:00Z", 0), reading("2026-03-01T08:00:00Z", -850.125)],
    },
    Series { electrode: "B", readings: [reading("2026-03-01T08:00:00Z", 3)] },
  ]
  expect parse(header).is_empty()
}

test "a spreadsheet's export is read" {
  text = "\u{feff}time, note, potential_mv, electrode\r\n"
    + "2026-03-01T02:00:00-06:00,wet, -850 ,\"Tank 4, north\"\r\n\r\n"
  expect parse(text)
    == [Series { electrode: "Tank 4, north", readings: [reading("2026-03-01T08:00:00Z", -850)] }]
}

test "every column has to be there" {
  expect parse("") fails BadFile { line: 1, problem: "the header has no column named electrode" }
  expect parse("electrode,time,potential_v\n") fails BadFile {
    line: 1,
    problem: "the header has no column named potential_mv",
  }
}

table Column   | heading: Str   | cell: Str              | is_read: Bool {
  electrode    | "electrode"    | "A"                    | true
  time         | "time"         | "2026-03-01T08:00:00Z" | true
  spaced_time  | " time "       | "2026-03-01T08:00:00Z" | true
  potential    | "potential_mv" | "-850"                 | true
  note         | "note"         | "wet"                  | false
  spaced_note  | " note"        | "7"                    | false
  capital_time | "Time"         | "noon"                 | false
  unnamed      | ""             | ""                     | false
}

test "extra columns change nothing, unless they repeat one that's read" (
  extras: List<(Column, u8)>,
) {
  var columns: List<Column> = [:electrode, :time, :potential]
  for (extra, place) in extras { columns.insert(Int(place) % (columns.size + 1), extra) }
  headings = columns.map(column => column.heading).join(",")
  text = "{headings}\n{columns.map(column => column.cell).join(",")}\n"
  if extras.any(((extra, _)) => extra.is_read) {
    expect parse(text) fails BadFile { line: 1, problem: "two columns have the same name" }
  } else {
    expect parse(text)
      == [Series { electrode: "A", readings: [reading("2026-03-01T08:00:00Z", -850)] }]
  }
}

test "a bad row is refused by its line, and nothing is rounded or guessed" {
  (row, column) = each(
    (",2026-03-01T08:00:00Z,1", "electrode"),
    ("A,2026-03-01T08:00:00,1", "time"),
    ("A,2026-03-01,1", "time"),
    ("A,2026-02-30T08:00:00Z,1", "time"),
    ("A,2026-03-01T08:00:00Z,", "potential_mv"),
    ("A,2026-03-01T08:00:00Z,NaN", "potential_mv"),
    ("A,2026-03-01T08:00:00Z,-850.0005", "potential_mv"),
    ("A,2026-03-01T08:00:00Z,1e15", "potential_mv"),
  )
  _ = parse("{header}A,2026-01-01T00:00:00Z,1\n{row}\n") catch bad {
    expect bad.line == 3 and bad.problem.starts_with("{column} has to be")
    return
  }

  expect false
}

test "a decimal comma isn't taken for the end of the number" {
  expect parse("{header}A,2026-03-01T08:00:00Z,-850,5\n") fails BadFile { line: 2, .. }
}

test "a note of several lines is refused by the line where it begins" {
  text = "note,electrode,time,potential_mv\r\n"
    + "\"dug up,\r\nand reburied\",RE-1,2026-03-10T08:00:00Z,-855\r\n"
  expect parse(text) fails BadFile { line: 2, .. }
}

test "a note may be longer than the CSV reader's usual limit" {
  note = "x".repeat(2 << 20)
  expect parse("electrode,time,potential_mv,note\nA,2026-03-01T08:00:00Z,1,{note}\n").size == 1
}

test "a damaged file is read or refused, without a panic" (position: u16, new_byte: u8?) {
  var input = copy "{header}\"A, b\",2026-03-01T02:00:00.5-06:00,-8.5e2\r\n".bytes
  index = Int(position) % input.size
  if new_byte is some(byte) { input[index] = byte } else { input.truncate(index) }
  if each(false, true) { input.push('\n') }
  _ = parse(each(input, input.utf8_lossy().into_bytes())) catch bad { expect 1 <= bad.line <= 3 }
}

test "wherever a file is zeroed, it's refused by the line where that begins" (start: u8, size: u8) {
  rows = [10, 11, 12].map(day => "A,2026-03-{day}T08:00:00Z,S\u{fc}d,-8{day},\"wet, cold\"\r\n")
  var input = copy "electrode,time,logger,potential_mv,note\n{rows.join("")}".bytes
  first = Int(start) % input.size
  line = input[..first].split('\n').count()
  for at in first..min(first + 1 + Int(size), input.size) { input[at] = 0 }
  _ = parse(input) catch bad {
    expect bad.line == line
    return
  }

  expect false
}
