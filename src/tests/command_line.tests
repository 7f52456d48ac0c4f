// Operands and options, their messages, and the help.
import server/scenarios { CommandResult, read_file_bytes, run_command }
import ../main { with_tool }
import ./commands { column_of, import_names, output_of, run_all }
import ./samples { march_pass }
import ./stores { store_files }

test "a missing file and a wrong command line have their own exit codes" with scenarios {
  with_tool(() => {
    expect run_command("store import none.csv")
      == CommandResult { exit_code: 3, stderr: "electrodes: none.csv: no such file or folder\n" }
    expect run_command("store export").exit_code == 2
    expect run_command("store list --electrode A --electrode B").exit_code == 2
  })
}

test "a check needs a name, a whole time, a verdict and an exact offset" with scenarios {
  with_tool(() => {
    for operands in [
      "'' 2026-05-15T10:00:00Z passed",
      "'A ' 2026-05-15T10:00:00Z passed",
      "--dry-run A 2026-05-15T10:00:00Z passed",
      "A 2026-05-15 passed",
      "A 2026-05-15T10:00:00 passed",
      "A +012026-05-15T10:00:00Z passed",
      "A 2026-05-15T10:00:00Z",
      "A 2026-05-15T10:00:00Z passed 3",
      "A 2026-05-15T10:00:00Z failed",
      "A 2026-05-15T10:00:00Z fail 3",
      "A 2026-05-15T10:00:00Z failed - 3",
      "A 2026-05-15T10:00:00Z failed 3 4",
      "A 2026-05-15T10:00:00Z failed 0.0001",
      "A 2026-05-15T10:00:00Z failed 1e15",
      "A 2026-05-15T10:00:00Z failed --reinstate",
      "A 2026-05-15T10:00:00Z failed --reinstate 3",
      "A 2026-05-15T10:00:00Z failed 3 --reinstat",
      "A 2026-05-15T10:00:00Z passed 3 --reinstate",
      "A 2026-05-15T10:00:00Z passed --reinstate --reinstate",
    ] {
      expect run_command("store check {operands}").exit_code == 2
    }

    expect read_file_bytes("store/journal.0") is none
  })
}

test "a withdrawal needs a name, whole times in order and a reason" with scenarios {
  with_tool(() => {
    run_all(["import spring.csv", march_pass])
    before = store_files()
    for (command, times) in [
      ("withdraw-check", "2026-03-15T10:00:00Z"),
      ("withdraw-readings", "2026-03-01T08:00:00Z 2026-03-01T08:00:00Z"),
    ] {
      for reason in ["", "''", "' x'", "'x '", "'x\u{a0}'", "'x\ty'", "'x\ny'", "two words"] {
        expect run_command("store {command} A {times} {reason}").exit_code == 2
      }

      expect run_command("store {command} 'A ' {times} x").exit_code == 2
      expect run_command("store {command} A {times.trim_suffix("Z")} x").exit_code == 2
    }

    backward =
      run_command("store withdraw-readings A 2026-03-01T08:00:00-01:00 2026-03-01T08:30:00Z x")
    expect backward.exit_code == 2 and backward.stderr.contains("FIRST is after LAST")
    expect store_files() == before
  })
}

test "wrong operands are reported one at a time, in a fixed order" with scenarios {
  name = "ELECTRODE can't be empty, start or end with a space, or hold a control character"
  reason = "REASON can't be empty, start or end with a space, or hold a control character"
  offset = "OFFSET has to be a number with at most 3 decimal places, and 15 digits before its point"
  ending = "a check has to end in `passed` or `failed OFFSET`, and then any --reinstate"
  (march, may) = ("2026-03-15T10:00:00Z", "2026-05-15T10:00:00Z")
  cases: List<(Text, Text)> = [
    ("check '' {may} failed x y", name),
    ("check A {may} failed x y", offset),
    ("check A {may} failed --reinstate", offset),
    ("check A {may} failed --reinstate 3", offset),
    ("check A {may} failed 3 y", ending),
    ("check A {may} failed", ending),
    ("check A {may} passed x", ending),
    ("withdraw-check '' {may} ''", name),
    ("withdraw-check A {may} ''", reason),
    ("withdraw-readings '' {may} {march} ''", name),

    // A time that can't be read comes before all of those, and the order of two times after them.
    ("check '' noon passed", "TIME has to be a time with its zone, such as 2026-03-01T08:00:00Z"),
    ("withdraw-readings A {may} {march} ''", reason),
    ("withdraw-readings A {may} {march} x", "FIRST is after LAST"),
  ]
  with_tool(() => {
    for (command, message) in cases {
      expect run_command("store {command}")
        == CommandResult { exit_code: 2, stderr: "electrodes: {message} (see --help)\n" }
    }

    expect store_files().is_empty()
  })
}

test "the help lists every command" with scenarios {
  with_tool(() => {
    expect run_command("--help").stdout == """
      usage: electrodes STORE COMMAND
      Keeps reference electrodes' readings in the folder STORE, and corrects them when a check fails.
        import FILE                                        add the readings in a CSV file (electrode,time,potential_mv)
        check ELECTRODE TIME OUTCOME [OFFSET] [REINSTATE]  record `passed`, or `failed OFFSET` to add OFFSET mV to the readings since the previous check.
                                                           End with --reinstate to record a check that was withdrawn
        withdraw-check ELECTRODE TIME REASON               withdraw the check at TIME, so that the next one decides its readings
        withdraw-readings ELECTRODE FIRST LAST REASON      withdraw the readings from time FIRST to time LAST, both included
        list                                               print corrected readings
        corrections                                        print each failing check, and the span of readings that it corrects
        touched ELECTRODE TIME                             print the readings that the failing check at TIME corrects
        checks                                             print every check that stands, whether it passed or failed
        withdrawn                                          print each reading and check that has been withdrawn, with the reason
        -h, --help

      """
  })
}

// ---- Names that look like options ----

test "any electrode that can be imported can be checked" with scenarios {
  name = each("-A", "--north", "--reinstate", "-5", "passed", "help", "Tank 4")
  with_tool(() => {
    import_names([name])
    _ = output_of("check '{name}' 2026-05-15T10:00:00Z failed -12.5")
    expect column_of("touched '{name}' 2026-05-15T10:00:00Z", 4) == ["-862.500"]
    expect column_of("list '--electrode={name}'", 4) == ["-862.500"]
  })
}

test "an electrode that's named -- can be checked" with scenarios {
  with_tool(() => {
    import_names(["--"])
    _ = output_of("check -- -- 2026-05-15T10:00:00Z failed -12.5")
    expect column_of("list", 4) == ["-862.500"]
  })
}

// The pieces that a command line's own words are made of.
table Piece | text: Str {
  dash      | "-"
  dashes    | "--"
  letter    | "h"
  help      | "help"
  verdict   | "failed"
  option    | "electrode"
  equals    | "="
  digit     | "5"
}

type Pieces = List<Piece> where 1 <= it.size <= 3

test "after --, any name can be checked, whatever it looks like" (pieces: Pieces) with scenarios {
  name = pieces.map(piece => piece.text).join("")
  with_tool(() => {
    import_names([name])
    _ = output_of("check -- {name} 2026-05-15T10:00:00Z failed -12.5")
    expect column_of("touched -- {name} 2026-05-15T10:00:00Z", 4) == ["-862.500"]
    _ = output_of("check -- {name} 2026-04-15T10:00:00Z passed")
    expect column_of("list '--electrode={name}'", 4) == ["-850.000"]
  })
}

test "after --, any name's check can be withdrawn and reinstated" with scenarios {
  (name, verdict) = (each("-h", "--", "--reinstate"), each("passed", "failed -1"))
  with_tool(() => {
    check = "check -- {name} 2026-05-15T10:00:00Z {verdict}"
    run_all([check, "withdraw-check -- {name} 2026-05-15T10:00:00Z --help"])
    expect run_command("store {check}").exit_code == 1
    expect output_of("{check} --reinstate").starts_with("recorded: ")
  })
}
