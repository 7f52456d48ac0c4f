// These tests run the real main on a simulated machine.
import io
import server/scenarios { CommandResult, read_file_bytes, run_command, write_file }
import ./tests/commands { column_of, import_names, output_of, refusal, run_all, whole_reports }
import ./tests/samples {
  checks_header, corrections_header, date_text, list_header, march_pass, may_failure,
  readings_header, spring, withdraw_april, withdraw_b, withdraw_failure, withdraw_pass,
  withdrawn_header,
}
import ./tests/stores { journal_records, store_files }

// Runs a scene on a machine that has spring.csv and no store.
pub fn with_tool(scene: fn()) {
  scenarios.run(main, autostart: false, files: [("spring.csv", spring)], scene)
}

test "a missing file and a wrong command line have their own exit codes" with scenarios {
  with_tool(() => {
    expect run_command("store import none.csv")
      == CommandResult { exit_code: 3, stderr: "electrodes: none.csv: no such file or folder\n" }
    expect run_command("store export").exit_code == 2
    expect run_command("store list --electrode A --electrode B").exit_code == 2
  })
}

test "any electrode that can be imported can be checked" with scenarios {
  name = each("-A", "--north", "--reinstate", "-5", "passed", "help", "Tank 4")
  with_tool(() => {
    import_names([name])
    _ = output_of("check '{name}' 2026-05-15T10:00:00Z failed -12.5")
    expect column_of("touched '{name}' 2026-05-15T10:00:00Z", 4) == ["-862.500"]
    expect column_of("list '--electrode={name}'", 4) == ["-862.500"]
  })
}

test "an electrode that's named -- can be checked" with scenarios {
  with_tool(() => {
    import_names(["--"])
    _ = output_of("check -- -- 2026-05-15T10:00:00Z failed -12.5")
    expect column_of("list", 4) == ["-862.500"]
  })
}

// The pieces that a command line's own words are made of.
table Piece | text: Str {
  dash      | "-"
  dashes    | "--"
  letter    | "h"
  help      | "help"
  verdict   | "failed"
  option    | "electrode"
  equals    | "="
  digit     | "5"
}

type Pieces = List<Piece> where 1 <= it.size <= 3

test "after --, any name can be checked, whatever it looks like" (pieces: Pieces) with scenarios {
  name = pieces.map(piece => piece.text).join("")
  with_tool(() => {
    import_names([name])
    _ = output_of("check -- {name} 2026-05-15T10:00:00Z failed -12.5")
    expect column_of("touched -- {name} 2026-05-15T10:00:00Z", 4) == ["-862.500"]
    _ = output_of("check -- {name} 2026-04-15T10:00:00Z passed")
    expect column_of("list '--electrode={name}'", 4) == ["-850.000"]
  })
}

test "an invisible character can't keep a reading from its electrode's correction" with scenarios {
  with_tool(() => {
    _ = output_of("import spring.csv")
    write_file("more.csv", "{readings_header}A\u{200b},2026-05-02T08:00:00Z,-855\n")
    expect run_command("store import more.csv") == refusal(
      "the name A\u{200b} is spelled A<U+200B>, and could pass for another. Retype it with no invisible characters, special spaces or separate accents. Nothing was changed"
    )

    _ = output_of(may_failure)
    expect column_of("list", 3) == ["-12.500", "-12.500", "-12.500", ""]
  })
}

// Ways to spell "Süd 4" that look the same on a screen.
type Gap = Int where 0 <= it <= 5
type Spelling = plain | separate_accent | other_space(SpaceIndex) | hidden(HiddenIndex, Gap)
type SpaceIndex = Int where 0 <= it < other_spaces.size
type HiddenIndex = Int where 0 <= it < hidden_marks.size

const other_spaces: [Str; 4] = ["\u{a0}", "\u{2002}", "\u{2009}", "\u{202f}"]

const hidden_marks: [Str; 9] = [
  "\u{ad}",
  "\u{34f}",
  "\u{200b}",
  "\u{200c}",
  "\u{200d}",
  "\u{2060}",
  "\u{fe0f}",
  "\u{feff}",
  "\u{e0041}",
]

fn spell(spelling: Spelling) -> Text {
  var parts: List<Str> = ["S", "\u{fc}", "d", " ", "4"]
  match spelling {
    :plain => {}
    :separate_accent => parts[1] = "u\u{308}"
    :other_space(index) => parts[3] = other_spaces[index]
    :hidden(index, gap) => parts.insert(gap, hidden_marks[index])
  }

  parts.join("")
}

test "however a name is spelled, a confirmed check corrects every confirmed reading" (
  imported: [Spelling; 2],
  checked: Spelling,
) with scenarios {
  with_tool(() => {
    var readings = 0
    for day, spelling in imported {
      write_file("row.csv", "{readings_header}{spell(spelling)},{date_text(day)}T08:00:00Z,-850\n")
      exit_code = run_command("store import row.csv").exit_code
      expect exit_code == 0 or (exit_code == 1 and spelling != :plain)
      if exit_code == 0 { readings += 1 }
    }

    check = run_command("store check '{spell(checked)}' 2026-05-15T10:00:00Z failed 5")
    expect check.exit_code == 0 or (check.exit_code == 1 and checked != :plain)
    if check.exit_code == 0 {
      expect column_of("list", 4) == List.filled(readings, "-845.000")
    }
  })
}

test "a check needs a name, a whole time, a verdict and an exact offset" with scenarios {
  with_tool(() => {
    for operands in [
      "'' 2026-05-15T10:00:00Z passed",
      "'A ' 2026-05-15T10:00:00Z passed",
      "--dry-run A 2026-05-15T10:00:00Z passed",
      "A 2026-05-15 passed",
      "A 2026-05-15T10:00:00 passed",
      "A +012026-05-15T10:00:00Z passed",
      "A 2026-05-15T10:00:00Z",
      "A 2026-05-15T10:00:00Z passed 3",
      "A 2026-05-15T10:00:00Z failed",
      "A 2026-05-15T10:00:00Z fail 3",
      "A 2026-05-15T10:00:00Z failed - 3",
      "A 2026-05-15T10:00:00Z failed 3 4",
      "A 2026-05-15T10:00:00Z failed 0.0001",
      "A 2026-05-15T10:00:00Z failed 1e15",
      "A 2026-05-15T10:00:00Z failed --reinstate",
      "A 2026-05-15T10:00:00Z failed --reinstate 3",
      "A 2026-05-15T10:00:00Z failed 3 --reinstat",
      "A 2026-05-15T10:00:00Z passed 3 --reinstate",
      "A 2026-05-15T10:00:00Z passed --reinstate --reinstate",
    ] {
      expect run_command("store check {operands}").exit_code == 2
    }

    expect read_file_bytes("store/journal.0") is none
  })
}

test "wrong operands are reported one at a time, in a fixed order" with scenarios {
  name = "ELECTRODE can't be empty, start or end with a space, or hold a control character"
  reason = "REASON can't be empty, start or end with a space, or hold a control character"
  offset = "OFFSET has to be a number with at most 3 decimal places, and 15 digits before its point"
  ending = "a check has to end in `passed` or `failed OFFSET`, and then any --reinstate"
  (march, may) = ("2026-03-15T10:00:00Z", "2026-05-15T10:00:00Z")
  cases: List<(Text, Text)> = [
    ("check '' {may} failed x y", name),
    ("check A {may} failed x y", offset),
    ("check A {may} failed --reinstate", offset),
    ("check A {may} failed --reinstate 3", offset),
    ("check A {may} failed 3 y", ending),
    ("check A {may} failed", ending),
    ("check A {may} passed x", ending),
    ("withdraw-check '' {may} ''", name),
    ("withdraw-check A {may} ''", reason),
    ("withdraw-readings '' {may} {march} ''", name),

    // A time that can't be read comes before all of those, and the order of two times after them.
    ("check '' noon passed", "TIME has to be a time with its zone, such as 2026-03-01T08:00:00Z"),
    ("withdraw-readings A {may} {march} ''", reason),
    ("withdraw-readings A {may} {march} x", "FIRST is after LAST"),
  ]
  with_tool(() => {
    for (command, message) in cases {
      expect run_command("store {command}")
        == CommandResult { exit_code: 2, stderr: "electrodes: {message} (see --help)\n" }
    }

    expect store_files().is_empty()
  })
}

test "the help lists every command" with scenarios {
  with_tool(() => {
    expect run_command("--help").stdout == """
      usage: electrodes STORE COMMAND
      Keeps reference electrodes' readings in the folder STORE, and corrects them when a check fails.
        import FILE                                        add the readings in a CSV file (electrode,time,potential_mv)
        check ELECTRODE TIME OUTCOME [OFFSET] [REINSTATE]  record `passed`, or `failed OFFSET` to add OFFSET mV to the readings since the previous check.
                                                           End with --reinstate to record a check that was withdrawn
        withdraw-check ELECTRODE TIME REASON               withdraw the check at TIME, so that the next one decides its readings
        withdraw-readings ELECTRODE FIRST LAST REASON      withdraw the readings from time FIRST to time LAST, both included
        list                                               print corrected readings
        corrections                                        print each failing check, and the span of readings that it corrects
        touched ELECTRODE TIME                             print the readings that the failing check at TIME corrects
        checks                                             print every check that stands, whether it passed or failed
        withdrawn                                          print each reading and check that has been withdrawn, with the reason
        -h, --help

      """
  })
}

test "withdrawing a pass extends the next correction, and a failure takes it away" with scenarios {
  with_tool(() => {
    run_all(["import spring.csv", march_pass, may_failure])
    expect run_command("store {withdraw_pass}") == CommandResult {
      stdout: "withdrew the check of A at 2026-03-15T10:00:00Z, which changes 1 reading\n",
    }

    expect column_of("list", 4) == ["-862.500", "-864.000", "-865.500", "-900.000"]
    expect output_of("withdraw-check A 2026-05-15T12:00:00+02:00 'wrong sign'")
      == "withdrew the check of A at 2026-05-15T10:00:00Z, which changes 3 readings\n"
    expect column_of("list", 4) == ["-850.000", "-851.500", "-853.000", "-900.000"]
    expect output_of("checks") == checks_header
  })
}

test "a withdrawn check changes a reading if any cell of its row changes" with scenarios {
  (withdrawn, next, changed) = each(
    ("passed", "passed", "0 readings"),
    ("passed", "failed 0", "1 reading"),
    ("failed 0", "passed", "1 reading"),
    ("failed 5", "failed 5", "1 reading"),
  )
  with_tool(() => {
    _ = output_of("import spring.csv")
    run_all(["check A 2026-03-15T10:00:00Z {withdrawn}", "check A 2026-05-15T10:00:00Z {next}"])
    expect output_of(withdraw_pass).ends_with(", which changes {changed}\n")
  })
}

test "withdrawing readings takes both ends, and leaves checks and other electrodes" with scenarios {
  with_tool(() => {
    run_all(["import spring.csv", "check A 2026-04-01T08:00:00Z failed 1"])
    expect output_of(withdraw_april) == "withdrew 2 readings of A\n"
    expect column_of("list", 4) == ["-849.000", "-900.000"]

    journal = journal_records()
    for again in [
      withdraw_april,
      "withdraw-readings A 2026-04-15T00:00:00Z 2027-01-01T00:00:00Z x",
    ] {
      expect run_command("store {again}") == CommandResult { stdout: "already withdrawn\n" }
    }

    expect run_command("store withdraw-check A 2026-05-01T08:00:00Z x")
      == refusal("A has no check at 2026-05-01T08:00:00Z. Nothing was changed")
    expect run_command("store withdraw-readings A 2026-05-02T00:00:00Z 2026-06-01T00:00:00Z x")
      == refusal(
        "A has no readings from 2026-05-02T00:00:00Z to 2026-06-01T00:00:00Z. Nothing was changed"
      )
    expect journal_records() == journal
  })
}

test "what has nothing standing is unknown, until it's given something" with scenarios {
  with_tool(() => {
    _ = output_of("import spring.csv")
    expect output_of(withdraw_b) == "withdrew 1 reading of B\n"
    for report in ["list", "corrections", "checks"] {
      expect run_command("store {report} --electrode B")
        == refusal("the store has no electrode named B")
    }

    _ = output_of("withdraw-readings A 2026-01-01T00:00:00Z 2027-01-01T00:00:00Z dug")
    for report in ["list", "corrections", "checks", "touched A 2026-05-15T10:00:00Z"] {
      expect run_command("store {report}") == run_command("never {report}")
    }

    expect output_of(withdraw_b) == "already withdrawn\n"
    write_file("more.csv", "{readings_header}B,2026-04-01T08:00:00Z,-901\n")
    expect run_command("store import more.csv").stderr == "electrodes: B is new to the store\n"
    expect column_of("list", 2) == ["-901.000"]
  })
}

test "a withdrawal creates no store, whether or not its folder is there" with scenarios {
  command = each(withdraw_pass, withdraw_april)
  with_tool(() => {
    expect run_command("store {command}") == refusal("nothing has been stored in that folder")
    scenarios.main_host().run_function(() => {
      expect not (io.exists("store") catch e { panic("{e}") })
    })

    write_file("store/notes.txt", "")
    expect run_command("store {command}") == refusal("nothing has been stored in that folder")
    expect store_files().keys() == ["store/notes.txt"]
  })
}

test "a withdrawal needs a name, whole times in order and a reason" with scenarios {
  with_tool(() => {
    run_all(["import spring.csv", march_pass])
    before = store_files()
    for (command, times) in [
      ("withdraw-check", "2026-03-15T10:00:00Z"),
      ("withdraw-readings", "2026-03-01T08:00:00Z 2026-03-01T08:00:00Z"),
    ] {
      for reason in ["", "''", "' x'", "'x '", "'x\u{a0}'", "'x\ty'", "'x\ny'", "two words"] {
        expect run_command("store {command} A {times} {reason}").exit_code == 2
      }

      expect run_command("store {command} 'A ' {times} x").exit_code == 2
      expect run_command("store {command} A {times.trim_suffix("Z")} x").exit_code == 2
    }

    backward =
      run_command("store withdraw-readings A 2026-03-01T08:00:00-01:00 2026-03-01T08:30:00Z x")
    expect backward.exit_code == 2 and backward.stderr.contains("FIRST is after LAST")
    expect store_files() == before
  })
}

test "what's withdrawn is shown in the order of the withdrawals, with the reasons" with scenarios {
  with_tool(() => {
    expect run_command("store withdrawn") == refusal("nothing has been stored in that folder")
    run_all(["import spring.csv", march_pass, may_failure])
    for only in ["", "--electrode B"] { expect output_of("withdrawn {only}") == withdrawn_header }

    run_all([withdraw_failure, withdraw_b, withdraw_april, withdraw_pass])
    _ = output_of("withdraw-readings A 2026-01-01T00:00:00Z 2027-01-01T00:00:00Z 'the rest'")
    b_row = "B,2026-04-01T08:00:00Z,reading,-900.000,,withdrawn,dug\n"
    expect output_of("withdrawn") == withdrawn_header + """
      A,2026-05-15T10:00:00Z,failed,,-12.500,withdrawn,wrong sign
      {b_row}A,2026-04-01T08:00:00Z,reading,-851.500,,withdrawn,cut cable
      A,2026-05-01T08:00:00Z,reading,-853.000,,withdrawn,cut cable
      A,2026-03-15T10:00:00Z,passed,,,withdrawn,misdated
      A,2026-03-01T08:00:00Z,reading,-850.000,,withdrawn,the rest

      """
    expect output_of("withdrawn --electrode B") == withdrawn_header + b_row
    expect run_command("store withdrawn --electrode C")
      == refusal("the store has no electrode named C")
  })
}

test "a reason is taken, quoted and guarded as a name is" with scenarios {
  (text, cell) = each(
    ("=1,2", `"'=1,2"`),
    (`12" pipe`, `"12"" pipe"`),
    ("--reinstate", `"'--reinstate"`),
    ("S\u{fc}d 4", "S\u{fc}d 4"),
  )
  with_tool(() => {
    _ = output_of("check '{text}' 2026-03-15T10:00:00Z passed")
    _ = output_of("withdraw-check '{text}' 2026-03-15T10:00:00Z '{text}'")
    expect output_of("withdrawn")
      == "{withdrawn_header}{cell},2026-03-15T10:00:00Z,passed,,,withdrawn,{cell}\n"
  })
}

test "withdrawn readings are skipped as repeats, until they're reinstated" with scenarios {
  with_tool(() => {
    run_all(["import spring.csv", withdraw_april, withdraw_b])
    journal = journal_records()
    expect run_command("store import spring.csv") == CommandResult {
      stdout: "imported 0 readings, and skipped 4 repeats\n",
      stderr: "electrodes: skipped 3 rows that equal a withdrawn reading. Add --reinstate to bring withdrawn readings back\n",
    }

    expect journal_records() == journal
    expect run_command("store import spring.csv --reinstate") == CommandResult {
      stdout: "imported 3 readings, and skipped 1 repeat\n",
      stderr: "electrodes: B is new to the store\n",
    }

    expect run_command("store import spring.csv")
      == CommandResult { stdout: "imported 0 readings, and skipped 4 repeats\n" }
    _ = output_of(withdraw_b)
    expect column_of("withdrawn", 5) == ["reinstated", "reinstated", "reinstated", "withdrawn"]
  })
}

test "a replacement stands in a withdrawn value's way, and a file can't have both" with scenarios {
  with_tool(() => {
    replacement = "B,2026-04-01T08:00:00Z,-901\n"
    write_file("new.csv", readings_header + replacement)
    write_file("both.csv", spring + replacement)
    both = refusal(
      "B can't read both -900.000 and -901.000 mV at 2026-04-01T08:00:00Z. Nothing was changed"
    )

    run_all(["import spring.csv", withdraw_april, withdraw_b])
    expect run_command("store import both.csv") == both
    _ = output_of("import new.csv")
    expect run_command("store import both.csv") == both
    expect output_of("import spring.csv") == "imported 0 readings, and skipped 4 repeats\n"
    expect run_command("store import spring.csv --reinstate") == refusal(
      "B can't read both -901.000 and -900.000 mV at 2026-04-01T08:00:00Z. Nothing was changed"
    )
    expect column_of("list", 2) == ["-850.000", "-901.000"]

    _ = output_of(withdraw_b)
    expect run_command("store import both.csv") == both
  })
}

test "a withdrawn check is refused, unless it's reinstated and no other stands" with scenarios {
  with_tool(() => {
    run_all(["import spring.csv", may_failure, withdraw_failure])
    refused = refusal(
      "that check of A at 2026-05-15T10:00:00Z was withdrawn. Add --reinstate to bring it back. Nothing was changed"
    )

    expect run_command("store {may_failure}") == refused
    _ = output_of("check A 2026-05-15T10:00:00Z passed")
    expect run_command("store {may_failure}") == refused
    expect run_command("store {may_failure} --reinstate")
      == refusal("A already has a check at 2026-05-15T10:00:00Z, which passed. Nothing was changed")

    _ = output_of(withdraw_failure)
    expect output_of("{may_failure} --reinstate").starts_with("recorded: ")
    expect output_of(may_failure).starts_with("already recorded: ")
    expect column_of("withdrawn", 5) == ["reinstated", "withdrawn"]
  })
}

test "after --, any name's check can be withdrawn and reinstated" with scenarios {
  (name, verdict) = (each("-h", "--", "--reinstate"), each("passed", "failed -1"))
  with_tool(() => {
    check = "check -- {name} 2026-05-15T10:00:00Z {verdict}"
    run_all([check, "withdraw-check -- {name} 2026-05-15T10:00:00Z --help"])
    expect run_command("store {check}").exit_code == 1
    expect output_of("{check} --reinstate").starts_with("recorded: ")
  })
}

test "a cut cable and an offset with the wrong sign are put right" with scenarios {
  with_tool(() => {
    write_file(
      "spring.csv",
      readings_header + """
        RE-1,2026-03-01T08:00:00Z,-850
        RE-1,2026-04-01T08:00:00Z,-851.5
        RE-1,2026-04-02T08:00:00Z,-3
        RE-1,2026-04-03T08:00:00Z,0
        RE-2,2026-04-02T08:00:00Z,-900

        """,
    )
    write_file(
      "overlap.csv",
      readings_header + """
        RE-1,2026-04-01T08:00:00Z,-851.5
        RE-1,2026-04-02T08:00:00Z,-3
        RE-1,2026-04-03T08:00:00Z,-853
        RE-1,2026-06-01T08:00:00Z,-864

        """,
    )
    expect output_of("import spring.csv") == "imported 5 readings, and skipped 0 repeats\n"
    expect output_of("check RE-1 2026-05-15T10:00:00Z failed 12.5")
      == "recorded: at 2026-05-15T10:00:00Z, RE-1 failed with an offset of 12.500 mV, which corrects 4 readings\n"
    expect output_of(
      "withdraw-readings RE-1 2026-04-02T03:00:00-05:00 2026-04-03T08:00:00Z 'cable cut, since mended'"
    ) == "withdrew 2 readings of RE-1\n"
    expect output_of("withdraw-check RE-1 2026-05-15T10:00:00Z 'wrong sign'")
      == "withdrew the check of RE-1 at 2026-05-15T10:00:00Z, which changes 2 readings\n"
    expect run_command("store import overlap.csv") == CommandResult {
      stdout: "imported 2 readings, and skipped 2 repeats\n",
      stderr: "electrodes: skipped 1 row that equals a withdrawn reading. Add --reinstate to bring withdrawn readings back\n",
    }

    expect output_of("check RE-1 2026-05-15T10:00:00Z failed -12.5")
      == "recorded: at 2026-05-15T10:00:00Z, RE-1 failed with an offset of -12.500 mV, which corrects 3 readings\n"
    expect output_of("list") == list_header + """
      RE-1,2026-03-01T08:00:00Z,-850.000,-12.500,-862.500,2026-05-15T10:00:00Z
      RE-1,2026-04-01T08:00:00Z,-851.500,-12.500,-864.000,2026-05-15T10:00:00Z
      RE-1,2026-04-03T08:00:00Z,-853.000,-12.500,-865.500,2026-05-15T10:00:00Z
      RE-1,2026-06-01T08:00:00Z,-864.000,,-864.000,
      RE-2,2026-04-02T08:00:00Z,-900.000,,-900.000,

      """
    expect output_of("withdrawn") == withdrawn_header + """
      RE-1,2026-04-02T08:00:00Z,reading,-3.000,,withdrawn,"cable cut, since mended"
      RE-1,2026-04-03T08:00:00Z,reading,0.000,,withdrawn,"cable cut, since mended"
      RE-1,2026-05-15T10:00:00Z,failed,,12.500,withdrawn,wrong sign

      """
  })
}

test "a report finds an electrode in any capitals, and prints its stored spelling" with scenarios {
  with_tool(() => {
    run_all(["import spring.csv", march_pass, may_failure, withdraw_pass])
    for report in whole_reports {
      stored = run_command("store {report} --electrode A")
      expect stored.stdout.lines()[1].starts_with("A,")
      expect run_command("store {report} --electrode a") == stored
    }

    expect column_of("touched a 2026-05-15T10:00:00Z", 0) == ["A", "A", "A"]
    expect run_command("store touched b 2026-05-15T10:00:00Z")
      == refusal("B has no failing check at 2026-05-15T10:00:00Z")
  })
}

test "only the letters A to Z are matched with a to z" with scenarios {
  with_tool(() => {
    import_names(["S\u{fc}d-1", "AZ@[", "K"])
    expect column_of("list --electrode s\u{fc}D-1", 0) == ["S\u{fc}d-1"]
    expect column_of("list --electrode az@[", 0) == [`"AZ@["`]

    // Two are as far from @ and [ as a is from A, and the last is the sign for kelvin.
    for typed in ["S\u{dc}D-1", "S\u{fc}d 1", "s\u{fc}d-", "az`[", "az@\{", "\u{212a}"] {
      expect run_command("store list --electrode '{typed}'")
        == refusal("the store has no electrode named {typed}")
    }
  })
}

const which_one = "Re-1 could be RE-1 or re-1, which are separate electrodes in this store. Type the name exactly as it's stored"

test "of two spellings, a report takes the exact one and doesn't guess" with scenarios {
  with_tool(() => {
    import_names(["re-1", "RE-1"])
    for name in ["re-1", "RE-1"] { expect column_of("list --electrode {name}", 0) == [name] }
    for report in whole_reports {
      expect run_command("store {report} --electrode Re-1") == refusal(which_one)
    }

    expect run_command("store touched Re-1 2026-05-15T10:00:00Z") == refusal(which_one)
  })
}

test "a spelling with nothing standing is only found by the report of withdrawals" with scenarios {
  with_tool(() => {
    import_names(["re-1", "RE-1", "B"])
    run_all([withdraw_b, "withdraw-readings re-1 2026-03-01T08:00:00Z 2026-03-01T08:00:00Z stray"])
    expect run_command("store list --electrode b") == refusal("the store has no electrode named b")
    expect column_of("withdrawn --electrode b", 0) == ["B"]

    for typed in ["re-1", "Re-1"] { expect column_of("list --electrode {typed}", 0) == ["RE-1"] }
    expect column_of("withdrawn --electrode re-1", 0) == ["re-1"]
    expect output_of("withdrawn --electrode RE-1") == withdrawn_header
    expect run_command("store withdrawn --electrode Re-1") == refusal(which_one)
  })
}

test "a technician's capitals needn't match the logger's" with scenarios {
  with_tool(() => {
    write_file(
      "round.csv",
      readings_header + """
        RE-1,2026-03-01T08:00:00Z,-850
        RE-1,2026-04-01T08:00:00Z,-851.5
        RE-1,2026-05-01T08:00:00Z,-838
        RE-10,2026-04-01T08:00:00Z,-870
        Tank 4 North,2026-04-01T08:00:00Z,-3
        Tank 4 North,2026-04-02T08:00:00Z,0
        S\u{fc}d-1,2026-04-01T08:00:00Z,-900

        """,
    )
    expect output_of("import round.csv") == "imported 7 readings, and skipped 0 repeats\n"
    expect run_command("store check re-1 2026-03-15T10:00:00Z passed")
      == CommandResult { stdout: "recorded: at 2026-03-15T10:00:00Z, RE-1 passed\n" }

    recorded = "recorded: at 2026-05-15T10:00:00Z, RE-1 failed with an offset of -12.500 mV, which corrects 2 readings\n"
    expect output_of("check Re-1 2026-05-15T10:00:00Z failed -12.5") == recorded
    expect output_of("check RE-1 2026-05-15T10:00:00Z failed -12.5") == "already {recorded}"
    expect output_of("list --electrode rE-1") == list_header + """
      RE-1,2026-03-01T08:00:00Z,-850.000,,-850.000,
      RE-1,2026-04-01T08:00:00Z,-851.500,-12.500,-864.000,2026-05-15T10:00:00Z
      RE-1,2026-05-01T08:00:00Z,-838.000,-12.500,-850.500,2026-05-15T10:00:00Z

      """
    expect output_of(
      "withdraw-readings 'TANK 4 NORTH' 2026-04-01T00:00:00Z 2026-04-03T00:00:00Z 'Cable cut'"
    ) == "withdrew 2 readings of Tank 4 North\n"
    expect output_of("withdrawn --electrode 'tank 4 north'") == withdrawn_header + """
      Tank 4 North,2026-04-01T08:00:00Z,reading,-3.000,,withdrawn,Cable cut
      Tank 4 North,2026-04-02T08:00:00Z,reading,0.000,,withdrawn,Cable cut

      """
    expect run_command("store list --electrode S\u{dc}D-1")
      == refusal("the store has no electrode named S\u{dc}D-1")
  })
}

test "a season with two failures in a row is corrected, whatever its zones" with scenarios {
  with_tool(() => {
    write_file(
      "season.csv",
      """
        potential_mv,electrode,time
        -866,RE-1,2026-06-01T08:00:00Z
        -850,RE-1,2026-02-01T08:00:00Z
        -851.5,RE-1,2026-03-01T08:00:00Z
        -853,RE-1,2026-03-31T19:30:00-05:00
        -854,RE-1,2026-04-30T23:59:59.5Z
        -900.25,"Tank 4, north",2026-04-15T08:00:00Z
        -901,"Tank 4, north",2026-04-30T19:00:00-05:00
        -850.000,RE-1,2026-02-01T09:00:00+01:00

        """,
    )
    imported = run_command("store import season.csv")
    expect imported.exit_code == 0
    expect imported.stdout == "imported 7 readings, and skipped 1 repeat\n"
    expect imported.stderr.contains("Tank 4, north is new to the store")
    expect output_of("check RE-1 2026-03-01T08:00:00Z failed 5")
      == "recorded: at 2026-03-01T08:00:00Z, RE-1 failed with an offset of 5.000 mV, which corrects 1 reading\n"

    too_fine = run_command("store check RE-1 2026-05-15T10:00:00Z failed -12.5001")
    expect too_fine.exit_code == 2 and too_fine.stdout == ""
    expect too_fine.stderr.contains("OFFSET has to be a number with at most 3 decimal places")
    expect output_of("check RE-1 2026-05-15T10:00:00Z failed -12.5")
      == "recorded: at 2026-05-15T10:00:00Z, RE-1 failed with an offset of -12.500 mV, which corrects 3 readings\n"

    expect output_of("corrections") == corrections_header + """
      RE-1,2026-03-01T08:00:00Z,5.000,1,2026-02-01T08:00:00Z,2026-02-01T08:00:00Z
      RE-1,2026-05-15T10:00:00Z,-12.500,3,2026-03-01T08:00:00Z,2026-04-30T23:59:59.500Z

      """
    expect output_of("touched re-1 2026-05-15T05:00:00-05:00") == list_header + """
      RE-1,2026-03-01T08:00:00Z,-851.500,-12.500,-864.000,2026-05-15T10:00:00Z
      RE-1,2026-04-01T00:30:00Z,-853.000,-12.500,-865.500,2026-05-15T10:00:00Z
      RE-1,2026-04-30T23:59:59.500Z,-854.000,-12.500,-866.500,2026-05-15T10:00:00Z

      """
    expect output_of("list --from 2026-04-01 --to 2026-04-30") == list_header + """
      RE-1,2026-04-01T00:30:00Z,-853.000,-12.500,-865.500,2026-05-15T10:00:00Z
      RE-1,2026-04-30T23:59:59.500Z,-854.000,-12.500,-866.500,2026-05-15T10:00:00Z
      "Tank 4, north",2026-04-15T08:00:00Z,-900.250,,-900.250,

      """
    expect output_of("checks") == checks_header + """
      RE-1,2026-03-01T08:00:00Z,failed,5.000
      RE-1,2026-05-15T10:00:00Z,failed,-12.500

      """
  })
}

// Each is a command, and what follows its electrode. They're accepted, repeated and refused in
// turn, first while the electrode has something standing and then while it has nothing.
const changes_of_one: List<(Text, Text)> = [
  ("check", "2026-05-15T10:00:00Z failed 5"),
  ("check", "2026-05-15T10:00:00Z failed 5"),
  ("check", "2026-05-15T10:00:00Z passed"),
  ("withdraw-check", "2026-05-16T10:00:00Z misdated"),
  ("withdraw-check", "2026-05-15T10:00:00Z misread"),
  ("withdraw-readings", "2026-01-01T00:00:00Z 2027-01-01T00:00:00Z dug"),
  ("withdraw-readings", "2026-01-01T00:00:00Z 2027-01-01T00:00:00Z dug"),
  ("withdraw-readings", "2020-01-01T00:00:00Z 2021-01-01T00:00:00Z dug"),
  ("withdraw-check", "2026-05-15T10:00:00Z misread"),
  ("check", "2026-05-15T10:00:00Z failed 5"),
  ("check", "2026-05-15T10:00:00Z failed 5 --reinstate"),
  ("withdraw-check", "2026-05-15T10:00:00Z misread"),
  ("check", "2026-05-15T10:00:00Z passed"),
]

test "a change in other capitals prints and saves just what the stored spelling would"
    with scenarios {
  with_tool(() => {
    for store in ["store", "exact"] { _ = run_command("{store} import spring.csv") }
    exit_codes = changes_of_one.map(((command, rest)) => {
      outcome = run_command("store {command} a {rest}")
      expect outcome == run_command("exact {command} A {rest}")
      expect read_file_bytes("store/journal.0") == read_file_bytes("exact/journal.0")
      outcome.exit_code
    })

    expect exit_codes == [0, 0, 1, 1, 0, 0, 0, 1, 0, 1, 0, 0, 0]
  })
}

test "of two spellings, a change takes the exact one and doesn't guess" with scenarios {
  with_tool(() => {
    import_names(["re-1", "RE-1"])
    _ = output_of("check re-1 2026-05-15T10:00:00Z failed 5")
    expect column_of("list", 4) == ["-850.000", "-845.000"]

    // A withdrawal that's repeated mustn't fall on the spelling that's left.
    withdraw = "withdraw-readings re-1 2026-01-01T00:00:00Z 2027-01-01T00:00:00Z stray"
    for is_withdrawn in [false, true] {
      journal = journal_records()
      for (command, rest) in changes_of_one {
        expect run_command("store {command} Re-1 {rest}") == refusal(which_one)
      }

      expect journal_records() == journal
      _ = output_of("withdraw-check re-1 2026-05-15T10:00:00Z stray")
      expect (output_of(withdraw) == "already withdrawn\n") == is_withdrawn
    }

    expect run_command("store check re-1 2026-05-15T10:00:00Z failed 5 --reinstate").stderr
      == "electrodes: the store has no readings of re-1 yet\n"
    expect column_of("list", 4) == ["-850.000"] and column_of("checks", 0) == ["re-1"]
  })
}

const stray_refusal = "re-1 has no readings, but RE-1 has. Type the name exactly as it's stored with the readings. Nothing was changed"

test "a new check doesn't go to a spelling without readings, once another has some" with scenarios {
  with_tool(() => {
    early_pass = "check re-1 2026-02-15T10:00:00Z passed"
    expect output_of(early_pass) == "recorded: at 2026-02-15T10:00:00Z, re-1 passed\n"
    import_names(["RE-1"])
    expect run_command("store check re-1 2026-03-15T10:00:00Z passed") == refusal(stray_refusal)
    expect output_of(early_pass) == "already recorded: at 2026-02-15T10:00:00Z, re-1 passed\n"

    expect output_of("withdraw-check re-1 2026-02-15T10:00:00Z 'wrong capitals'")
      == "withdrew the check of re-1 at 2026-02-15T10:00:00Z, which changes 0 readings\n"
    journal = journal_records()
    for check in ["2026-05-15T10:00:00Z failed -12.5", "2026-02-15T10:00:00Z failed 0"] {
      for ending in ["", " --reinstate"] {
        expect run_command("store check re-1 {check}{ending}") == refusal(stray_refusal)
      }
    }

    expect journal_records() == journal
    expect run_command("store {early_pass}").stderr.contains("Add --reinstate to bring it back")
    expect output_of("{early_pass} --reinstate").starts_with("recorded: ")
    expect output_of("check RE-1 2026-03-15T10:00:00Z passed").starts_with("recorded: ")
  })
}
