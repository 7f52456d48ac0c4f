// Importing a file, and the files that are refused.
import server/scenarios { CommandResult, run_command, write_file }
import ../main { with_tool }
import ./commands { column_of, news_in, output_of, refusal }
import ./samples { date_text, list_header, march_pass, readings_header, spring }
import ./stores { journal_bytes, store_files }

test "an import is kept, and its readings are skipped when they come again" with scenarios {
  with_tool(() => {
    expect output_of("import spring.csv") == "imported 4 readings, and skipped 0 repeats\n"
    journal = journal_bytes()
    expect output_of("import spring.csv") == "imported 0 readings, and skipped 4 repeats\n"
    expect journal_bytes() == journal

    write_file(
      "more.csv",
      "{spring}B,2026-05-01T08:00:00Z,-901\nB,2026-05-01T09:00:00+01:00,-901\n",
    )
    expect output_of("import more.csv") == "imported 1 reading, and skipped 5 repeats\n"
  })
}

test "a name in another case starts a new electrode, and the import says so" with scenarios {
  with_tool(() => {
    write_file(
      "whole.csv",
      "electrode,time,potential_mv\r\nRE-1,2026-03-01T08:00:00Z,-850\r\nRE-1,2026-03-02T08:00:00Z,-851\r\n",
    )
    first = run_command("store import whole.csv")
    expect first.exit_code == 0 and first.stdout == "imported 2 readings, and skipped 0 repeats\n"
    expect news_in(first) == ["electrodes: RE-1 is new to the store"]

    write_file(
      "more.csv",
      "{readings_header}RE-1,2026-03-02T08:00:00Z,-851\nre-1,2026-03-03T08:00:00Z,-852.5\n",
    )
    expect run_command("store import more.csv") == CommandResult {
      stdout: "imported 1 reading, and skipped 1 repeat\n",
      stderr: "electrodes: re-1 is new to the store\n",
    }

    expect output_of("list") == list_header + """
      RE-1,2026-03-01T08:00:00Z,-850.000,,-850.000,
      RE-1,2026-03-02T08:00:00Z,-851.000,,-851.000,
      re-1,2026-03-03T08:00:00Z,-852.500,,-852.500,

      """
  })
}

test "new electrodes are named once each, in the order of a listing" with scenarios {
  with_tool(() => {
    _ = output_of(march_pass)
    names = ["b", "RE-2", "A", "Tank 4", "RE-10", "b"]
    rows = names.map(name => "{name},2026-03-01T08:00:00Z,1\n")
    write_file("many.csv", readings_header + rows.join(""))
    expect run_command("store import many.csv").stderr
      == ["RE-10", "RE-2", "Tank 4", "b"]
        .map(name => "electrodes: {name} is new to the store\n")
        .join("")
    expect column_of("list", 0) == ["A", "RE-10", "RE-2", "Tank 4", "b"]
    expect run_command("store import many.csv").stderr == ""
  })
}

test "a refused import stores none of its rows" with scenarios {
  (row, message) = each(
    (
      "A,2026-03-01T08:00:00Z,-1",
      "A can't read both -850.000 and -1.000 mV at 2026-03-01T08:00:00Z. Nothing was changed",
    ),
    (
      "C,2026-01-01T00:00:00Z,2",
      "C can't read both 1.000 and 2.000 mV at 2026-01-01T00:00:00Z. Nothing was changed",
    ),
    (
      "C,soon,2",
      "more.csv, line 3: time has to be a time with its zone, such as 2026-03-01T08:00:00Z. Nothing was imported",
    ),
  )
  with_tool(() => {
    _ = output_of("import spring.csv")
    good = "{readings_header}C,2026-01-01T00:00:00Z,1\n"
    write_file("more.csv", "{good}{row}\n")
    journal = journal_bytes()
    expect run_command("store import more.csv") == refusal(message)
    expect journal_bytes() == journal
    write_file("more.csv", good)
    expect output_of("import more.csv") == "imported 1 reading, and skipped 0 repeats\n"
  })
}

test "a file that isn't UTF-8 is refused by its line, as other bad input is" with scenarios {
  with_tool(() => {
    // Windows-1252 has a degree sign in one byte.
    write_file("warm.csv", concat([
      "electrode,time,potential_mv,note\nA,2026-03-01T08:00:00Z,1,20",
      [0xb0],
    ]))
    expect run_command("store import warm.csv")
      == refusal("warm.csv, line 2: the text isn't UTF-8. Nothing was imported")
  })
}

test "whatever bytes a row ends in, its file is imported or is refused by a line" (ending: List<u8>)
    with scenarios {
  with_tool(() => {
    write_file("any.csv", concat([spring.trim_end(), ending, each("", "\n")]))
    outcome = run_command("store import any.csv")
    expect outcome.exit_code == 0
      or (outcome.exit_code == 1 and outcome.stderr.starts_with("electrodes: any.csv, line "))
  })
}

test "two ignored columns may have the same name, but two that are read may not" with scenarios {
  with_tool(() => {
    write_file(
      "notes.csv",
      """
        electrode,time,potential_mv,note,note
        RE-1,2026-03-02T08:00:00Z,-851,"wet, cold","12"" pipe"
        re-1,2026-03-03T08:00:00Z,-852.5,,

        """,
    )
    expect output_of("import notes.csv") == "imported 2 readings, and skipped 0 repeats\n"

    write_file(
      "twice.csv",
      "electrode,time,potential_mv,potential_mv\nRE-1,2026-03-06T08:00:00Z,-850,-860\n",
    )
    expect run_command("store import twice.csv")
      == refusal("twice.csv, line 1: two columns have the same name. Nothing was imported")
    expect column_of("list", 2) == ["-851.000", "-852.500"]
  })
}

// ---- Notes that span lines ----

test "ditto marks can't swallow the rows between them" with scenarios {
  with_tool(() => {
    write_file(
      "ditto.csv",
      """
        electrode,time,potential_mv,note
        RE-1,2026-03-01T08:00:00Z,-850,wet soil
        RE-1,2026-03-02T08:00:00Z,-851,"
        RE-1,2026-03-03T08:00:00Z,-852,
        RE-1,2026-03-04T08:00:00Z,-853,"
        RE-1,2026-03-05T08:00:00Z,-854,

        """,
    )
    expect run_command("store import ditto.csv") == refusal(
      "ditto.csv, line 3: a cell can't hold a line break, so a quote has to be closed on the same line. Nothing was imported"
    )
    expect store_files().is_empty()
  })
}

// What a person may type in a note. One that isn't whole can't be a cell by itself on one line.
table Note | text: Str       | is_whole: Bool {
  empty    | ""              | true
  words    | "wet soil"      | true
  comma    | `"wet, cold"`   | true
  inches   | `"12"" pipe"`   | true
  ditto    | `"`             | false
  opened   | `"dug up,`      | false
  closed   | `and reburied"` | false
  with_lf  | "\"dug\nup\""   | false
  with_cr  | "\"dug\rup\""   | false
}

table Ending | text: Str {
  lf         | "\n"
  crlf       | "\r\n"
}

data NotedLine { note: Note, ending: Ending, is_after_blank: Bool }

// The first is the header.
type NotedLines = List<NotedLine> where 1 <= it.size <= 5
type NoteColumn = Int where 0 <= it <= 3

test "every line becomes a reading, or the first bad note's line is refused" (
  lines: NotedLines,
  column: NoteColumn,
) with scenarios {
  var file = "", first_bad: Int? = none
  for index, line in lines {
    if line.is_after_blank { file.add(line.ending.text) }
    if first_bad is none and not line.note.is_whole { first_bad = file.count("\n") + 1 }
    var cells: List<Text> = ["A", "{date_text(index)}T08:00:00Z", "{index}"]
    if index == 0 { cells = ["electrode", "time", "potential_mv"] }
    cells.insert(column, line.note.text)
    file.add(cells.join(",") + line.ending.text)
  }

  with_tool(() => {
    _ = output_of(march_pass)
    before = store_files()
    write_file("noted.csv", file)
    outcome = run_command("store import noted.csv")
    if first_bad is some(number) {
      expect outcome.exit_code == 1 and outcome.stdout == "" and store_files() == before
      expect outcome.stderr.starts_with("electrodes: noted.csv, line {number}: ")
    } else {
      expect outcome.exit_code == 0
      expect column_of("list", 2) == List.filled_by(lines.size - 1, row => "{row + 1}.000")
    }
  })
}

// ---- Files that are cut short or zeroed ----

const cut_short = "the last line has no line ending, so the file may have been cut short. If it's whole, adding a line ending lets it in. Nothing was imported"

test "a file that was cut inside its last number or name stores nothing" with scenarios {
  (file, line) = each(
    ("{readings_header}RE-1,2026-03-01T08:00:00Z,-850\nRE-1,2026-03-02T08:00:00Z,-8", 3),
    (
      "time,potential_mv,electrode\n2026-03-07T08:00:00Z,-900,RE-12\n"
        + "2026-03-08T08:00:00Z,-901,RE-12\n2026-03-09T08:00:00Z,-902,RE-1",
      4,
    ),
  )
  with_tool(() => {
    write_file("cut.csv", file)
    expect run_command("store import cut.csv") == refusal("cut.csv, line {line}: {cut_short}")
    expect store_files().is_empty()

    write_file("cut.csv", "{file}\n")
    expect output_of("import cut.csv") == "imported {line - 1} readings, and skipped 0 repeats\n"
  })
}

test "a file that's cut anywhere but at the end of a line stores nothing" with scenarios {
  (last, ending) = (each(0..4), each(Ending.all))
  var file = List<u8>()
  for cells in [
    ["electrode", "time", "potential_mv", "note"],
    ["S\u{fc}d 12", "2026-03-01T08:00:00Z", "-851.5", `"wet, cold"`],
    ["S\u{fc}d 12", "2026-03-02T08:00:00Z", "-852", "20 \u{b0}C"],
  ] {
    file.extend([1, 2, 3, 4].map(step => cells[(last + step) % 4]).join(",") + ending.text)
  }

  with_tool(() => {
    for size in 1..=file.size {
      before = store_files()
      write_file("cut.csv", file[..size])
      outcome = run_command("store import cut.csv")
      whole_lines = file[..size].count(byte => byte == '\n')
      if file[size - 1] == '\n' {
        expect outcome.exit_code == 0
      } else {
        expect outcome == refusal("cut.csv, line {whole_lines + 1}: {cut_short}")
        expect store_files() == before
      }
    }

    expect column_of("list", 2) == ["-851.500", "-852.000"]
  })
}

const zero_byte =
  "there's a zero byte, so the file is damaged or isn't UTF-8 text. Nothing was imported"

test "zero bytes in an ignored column can't join two rows, or be passed over" with scenarios {
  (file, line) = each(
    (
      "electrode,time,logger,potential_mv\nRE-1,2026-03-10T08:00:00Z,CR{"\0".repeat(50)}SN20417,-811\n"
        + "RE-1,2026-03-12T08:00:00Z,CR1000-SN20417,-812\n",
      2,
    ),
    (
      "electrode,time,potential_mv,note\nRE-1,2026-03-10T08:00:00Z,-810,dry\n"
        + "RE-1,2026-03-11T08:00:00Z,-811,\"wet,\0cold\"\n",
      3,
    ),
  )
  with_tool(() => {
    write_file("zeroed.csv", file)
    expect run_command("store import zeroed.csv") == refusal("zeroed.csv, line {line}: {zero_byte}")
    expect store_files().is_empty()

    // Any other control character is still ignored there.
    write_file("tabs.csv", file.replace("\0", "\t"))
    expect output_of("import tabs.csv") == "imported 2 readings, and skipped 0 repeats\n"
  })
}
