// These tests run the real main on a simulated machine.
import server/scenarios { CommandResult, read_file_bytes, run_command, write_file }
import ./tests/commands { column_of, import_names, output_of, refusal, run_all }
import ./tests/samples {
  checks_header, corrections_header, list_header, march_pass, readings_header, spring,
  withdrawn_header,
}
import ./tests/stores { store_files }

// Runs a scene on a machine that has spring.csv and no store.
pub fn with_tool(scene: fn()) {
  scenarios.run(main, autostart: false, files: [("spring.csv", spring)], scene)
}

test "a missing file and a wrong command line have their own exit codes" with scenarios {
  with_tool(() => {
    expect run_command("store import none.csv")
      == CommandResult { exit_code: 3, stderr: "electrodes: none.csv: no such file or folder\n" }
    expect run_command("store export").exit_code == 2
    expect run_command("store list --electrode A --electrode B").exit_code == 2
  })
}

test "any electrode that can be imported can be checked" with scenarios {
  name = each("-A", "--north", "--reinstate", "-5", "passed", "help", "Tank 4")
  with_tool(() => {
    import_names([name])
    _ = output_of("check '{name}' 2026-05-15T10:00:00Z failed -12.5")
    expect column_of("touched '{name}' 2026-05-15T10:00:00Z", 4) == ["-862.500"]
    expect column_of("list '--electrode={name}'", 4) == ["-862.500"]
  })
}

test "an electrode that's named -- can be checked" with scenarios {
  with_tool(() => {
    import_names(["--"])
    _ = output_of("check -- -- 2026-05-15T10:00:00Z failed -12.5")
    expect column_of("list", 4) == ["-862.500"]
  })
}

// The pieces that a command line's own words are made of.
table Piece | text: Str {
  dash      | "-"
  dashes    | "--"
  letter    | "h"
  help      | "help"
  verdict   | "failed"
  option    | "electrode"
  equals    | "="
  digit     | "5"
}

type Pieces = List<Piece> where 1 <= it.size <= 3

test "after --, any name can be checked, whatever it looks like" (pieces: Pieces) with scenarios {
  name = pieces.map(piece => piece.text).join("")
  with_tool(() => {
    import_names([name])
    _ = output_of("check -- {name} 2026-05-15T10:00:00Z failed -12.5")
    expect column_of("touched -- {name} 2026-05-15T10:00:00Z", 4) == ["-862.500"]
    _ = output_of("check -- {name} 2026-04-15T10:00:00Z passed")
    expect column_of("list '--electrode={name}'", 4) == ["-850.000"]
  })
}

test "a check needs a name, a whole time, a verdict and an exact offset" with scenarios {
  with_tool(() => {
    for operands in [
      "'' 2026-05-15T10:00:00Z passed",
      "'A ' 2026-05-15T10:00:00Z passed",
      "--dry-run A 2026-05-15T10:00:00Z passed",
      "A 2026-05-15 passed",
      "A 2026-05-15T10:00:00 passed",
      "A +012026-05-15T10:00:00Z passed",
      "A 2026-05-15T10:00:00Z",
      "A 2026-05-15T10:00:00Z passed 3",
      "A 2026-05-15T10:00:00Z failed",
      "A 2026-05-15T10:00:00Z fail 3",
      "A 2026-05-15T10:00:00Z failed - 3",
      "A 2026-05-15T10:00:00Z failed 3 4",
      "A 2026-05-15T10:00:00Z failed 0.0001",
      "A 2026-05-15T10:00:00Z failed 1e15",
      "A 2026-05-15T10:00:00Z failed --reinstate",
      "A 2026-05-15T10:00:00Z failed --reinstate 3",
      "A 2026-05-15T10:00:00Z failed 3 --reinstat",
      "A 2026-05-15T10:00:00Z passed 3 --reinstate",
      "A 2026-05-15T10:00:00Z passed --reinstate --reinstate",
    ] {
      expect run_command("store check {operands}").exit_code == 2
    }

    expect read_file_bytes("store/journal.0") is none
  })
}

test "wrong operands are reported one at a time, in a fixed order" with scenarios {
  name = "ELECTRODE can't be empty, start or end with a space, or hold a control character"
  reason = "REASON can't be empty, start or end with a space, or hold a control character"
  offset = "OFFSET has to be a number with at most 3 decimal places, and 15 digits before its point"
  ending = "a check has to end in `passed` or `failed OFFSET`, and then any --reinstate"
  (march, may) = ("2026-03-15T10:00:00Z", "2026-05-15T10:00:00Z")
  cases: List<(Text, Text)> = [
    ("check '' {may} failed x y", name),
    ("check A {may} failed x y", offset),
    ("check A {may} failed --reinstate", offset),
    ("check A {may} failed --reinstate 3", offset),
    ("check A {may} failed 3 y", ending),
    ("check A {may} failed", ending),
    ("check A {may} passed x", ending),
    ("withdraw-check '' {may} ''", name),
    ("withdraw-check A {may} ''", reason),
    ("withdraw-readings '' {may} {march} ''", name),

    // A time that can't be read comes before all of those, and the order of two times after them.
    ("check '' noon passed", "TIME has to be a time with its zone, such as 2026-03-01T08:00:00Z"),
    ("withdraw-readings A {may} {march} ''", reason),
    ("withdraw-readings A {may} {march} x", "FIRST is after LAST"),
  ]
  with_tool(() => {
    for (command, message) in cases {
      expect run_command("store {command}")
        == CommandResult { exit_code: 2, stderr: "electrodes: {message} (see --help)\n" }
    }

    expect store_files().is_empty()
  })
}

test "the help lists every command" with scenarios {
  with_tool(() => {
    expect run_command("--help").stdout == """
      usage: electrodes STORE COMMAND
      Keeps reference electrodes' readings in the folder STORE, and corrects them when a check fails.
        import FILE                                        add the readings in a CSV file (electrode,time,potential_mv)
        check ELECTRODE TIME OUTCOME [OFFSET] [REINSTATE]  record `passed`, or `failed OFFSET` to add OFFSET mV to the readings since the previous check.
                                                           End with --reinstate to record a check that was withdrawn
        withdraw-check ELECTRODE TIME REASON               withdraw the check at TIME, so that the next one decides its readings
        withdraw-readings ELECTRODE FIRST LAST REASON      withdraw the readings from time FIRST to time LAST, both included
        list                                               print corrected readings
        corrections                                        print each failing check, and the span of readings that it corrects
        touched ELECTRODE TIME                             print the readings that the failing check at TIME corrects
        checks                                             print every check that stands, whether it passed or failed
        withdrawn                                          print each reading and check that has been withdrawn, with the reason
        -h, --help

      """
  })
}

test "a withdrawal needs a name, whole times in order and a reason" with scenarios {
  with_tool(() => {
    run_all(["import spring.csv", march_pass])
    before = store_files()
    for (command, times) in [
      ("withdraw-check", "2026-03-15T10:00:00Z"),
      ("withdraw-readings", "2026-03-01T08:00:00Z 2026-03-01T08:00:00Z"),
    ] {
      for reason in ["", "''", "' x'", "'x '", "'x\u{a0}'", "'x\ty'", "'x\ny'", "two words"] {
        expect run_command("store {command} A {times} {reason}").exit_code == 2
      }

      expect run_command("store {command} 'A ' {times} x").exit_code == 2
      expect run_command("store {command} A {times.trim_suffix("Z")} x").exit_code == 2
    }

    backward =
      run_command("store withdraw-readings A 2026-03-01T08:00:00-01:00 2026-03-01T08:30:00Z x")
    expect backward.exit_code == 2 and backward.stderr.contains("FIRST is after LAST")
    expect store_files() == before
  })
}

test "after --, any name's check can be withdrawn and reinstated" with scenarios {
  (name, verdict) = (each("-h", "--", "--reinstate"), each("passed", "failed -1"))
  with_tool(() => {
    check = "check -- {name} 2026-05-15T10:00:00Z {verdict}"
    run_all([check, "withdraw-check -- {name} 2026-05-15T10:00:00Z --help"])
    expect run_command("store {check}").exit_code == 1
    expect output_of("{check} --reinstate").starts_with("recorded: ")
  })
}

test "a cut cable and an offset with the wrong sign are put right" with scenarios {
  with_tool(() => {
    write_file(
      "spring.csv",
      readings_header + """
        RE-1,2026-03-01T08:00:00Z,-850
        RE-1,2026-04-01T08:00:00Z,-851.5
        RE-1,2026-04-02T08:00:00Z,-3
        RE-1,2026-04-03T08:00:00Z,0
        RE-2,2026-04-02T08:00:00Z,-900

        """,
    )
    write_file(
      "overlap.csv",
      readings_header + """
        RE-1,2026-04-01T08:00:00Z,-851.5
        RE-1,2026-04-02T08:00:00Z,-3
        RE-1,2026-04-03T08:00:00Z,-853
        RE-1,2026-06-01T08:00:00Z,-864

        """,
    )
    expect output_of("import spring.csv") == "imported 5 readings, and skipped 0 repeats\n"
    expect output_of("check RE-1 2026-05-15T10:00:00Z failed 12.5")
      == "recorded: at 2026-05-15T10:00:00Z, RE-1 failed with an offset of 12.500 mV, which corrects 4 readings\n"
    expect output_of(
      "withdraw-readings RE-1 2026-04-02T03:00:00-05:00 2026-04-03T08:00:00Z 'cable cut, since mended'"
    ) == "withdrew 2 readings of RE-1\n"
    expect output_of("withdraw-check RE-1 2026-05-15T10:00:00Z 'wrong sign'")
      == "withdrew the check of RE-1 at 2026-05-15T10:00:00Z, which changes 2 readings\n"
    expect run_command("store import overlap.csv") == CommandResult {
      stdout: "imported 2 readings, and skipped 2 repeats\n",
      stderr: "electrodes: skipped 1 row that equals a withdrawn reading. Add --reinstate to bring withdrawn readings back\n",
    }

    expect output_of("check RE-1 2026-05-15T10:00:00Z failed -12.5")
      == "recorded: at 2026-05-15T10:00:00Z, RE-1 failed with an offset of -12.500 mV, which corrects 3 readings\n"
    expect output_of("list") == list_header + """
      RE-1,2026-03-01T08:00:00Z,-850.000,-12.500,-862.500,2026-05-15T10:00:00Z
      RE-1,2026-04-01T08:00:00Z,-851.500,-12.500,-864.000,2026-05-15T10:00:00Z
      RE-1,2026-04-03T08:00:00Z,-853.000,-12.500,-865.500,2026-05-15T10:00:00Z
      RE-1,2026-06-01T08:00:00Z,-864.000,,-864.000,
      RE-2,2026-04-02T08:00:00Z,-900.000,,-900.000,

      """
    expect output_of("withdrawn") == withdrawn_header + """
      RE-1,2026-04-02T08:00:00Z,reading,-3.000,,withdrawn,"cable cut, since mended"
      RE-1,2026-04-03T08:00:00Z,reading,0.000,,withdrawn,"cable cut, since mended"
      RE-1,2026-05-15T10:00:00Z,failed,,12.500,withdrawn,wrong sign

      """
  })
}

test "a technician's capitals needn't match the logger's" with scenarios {
  with_tool(() => {
    write_file(
      "round.csv",
      readings_header + """
        RE-1,2026-03-01T08:00:00Z,-850
        RE-1,2026-04-01T08:00:00Z,-851.5
        RE-1,2026-05-01T08:00:00Z,-838
        RE-10,2026-04-01T08:00:00Z,-870
        Tank 4 North,2026-04-01T08:00:00Z,-3
        Tank 4 North,2026-04-02T08:00:00Z,0
        S\u{fc}d-1,2026-04-01T08:00:00Z,-900

        """,
    )
    expect output_of("import round.csv") == "imported 7 readings, and skipped 0 repeats\n"
    expect run_command("store check re-1 2026-03-15T10:00:00Z passed")
      == CommandResult { stdout: "recorded: at 2026-03-15T10:00:00Z, RE-1 passed\n" }

    recorded = "recorded: at 2026-05-15T10:00:00Z, RE-1 failed with an offset of -12.500 mV, which corrects 2 readings\n"
    expect output_of("check Re-1 2026-05-15T10:00:00Z failed -12.5") == recorded
    expect output_of("check RE-1 2026-05-15T10:00:00Z failed -12.5") == "already {recorded}"
    expect output_of("list --electrode rE-1") == list_header + """
      RE-1,2026-03-01T08:00:00Z,-850.000,,-850.000,
      RE-1,2026-04-01T08:00:00Z,-851.500,-12.500,-864.000,2026-05-15T10:00:00Z
      RE-1,2026-05-01T08:00:00Z,-838.000,-12.500,-850.500,2026-05-15T10:00:00Z

      """
    expect output_of(
      "withdraw-readings 'TANK 4 NORTH' 2026-04-01T00:00:00Z 2026-04-03T00:00:00Z 'Cable cut'"
    ) == "withdrew 2 readings of Tank 4 North\n"
    expect output_of("withdrawn --electrode 'tank 4 north'") == withdrawn_header + """
      Tank 4 North,2026-04-01T08:00:00Z,reading,-3.000,,withdrawn,Cable cut
      Tank 4 North,2026-04-02T08:00:00Z,reading,0.000,,withdrawn,Cable cut

      """
    expect run_command("store list --electrode S\u{dc}D-1")
      == refusal("the store has no electrode named S\u{dc}D-1")
  })
}

test "a season with two failures in a row is corrected, whatever its zones" with scenarios {
  with_tool(() => {
    write_file(
      "season.csv",
      """
        potential_mv,electrode,time
        -866,RE-1,2026-06-01T08:00:00Z
        -850,RE-1,2026-02-01T08:00:00Z
        -851.5,RE-1,2026-03-01T08:00:00Z
        -853,RE-1,2026-03-31T19:30:00-05:00
        -854,RE-1,2026-04-30T23:59:59.5Z
        -900.25,"Tank 4, north",2026-04-15T08:00:00Z
        -901,"Tank 4, north",2026-04-30T19:00:00-05:00
        -850.000,RE-1,2026-02-01T09:00:00+01:00

        """,
    )
    imported = run_command("store import season.csv")
    expect imported.exit_code == 0
    expect imported.stdout == "imported 7 readings, and skipped 1 repeat\n"
    expect imported.stderr.contains("Tank 4, north is new to the store")
    expect output_of("check RE-1 2026-03-01T08:00:00Z failed 5")
      == "recorded: at 2026-03-01T08:00:00Z, RE-1 failed with an offset of 5.000 mV, which corrects 1 reading\n"

    too_fine = run_command("store check RE-1 2026-05-15T10:00:00Z failed -12.5001")
    expect too_fine.exit_code == 2 and too_fine.stdout == ""
    expect too_fine.stderr.contains("OFFSET has to be a number with at most 3 decimal places")
    expect output_of("check RE-1 2026-05-15T10:00:00Z failed -12.5")
      == "recorded: at 2026-05-15T10:00:00Z, RE-1 failed with an offset of -12.500 mV, which corrects 3 readings\n"

    expect output_of("corrections") == corrections_header + """
      RE-1,2026-03-01T08:00:00Z,5.000,1,2026-02-01T08:00:00Z,2026-02-01T08:00:00Z
      RE-1,2026-05-15T10:00:00Z,-12.500,3,2026-03-01T08:00:00Z,2026-04-30T23:59:59.500Z

      """
    expect output_of("touched re-1 2026-05-15T05:00:00-05:00") == list_header + """
      RE-1,2026-03-01T08:00:00Z,-851.500,-12.500,-864.000,2026-05-15T10:00:00Z
      RE-1,2026-04-01T00:30:00Z,-853.000,-12.500,-865.500,2026-05-15T10:00:00Z
      RE-1,2026-04-30T23:59:59.500Z,-854.000,-12.500,-866.500,2026-05-15T10:00:00Z

      """
    expect output_of("list --from 2026-04-01 --to 2026-04-30") == list_header + """
      RE-1,2026-04-01T00:30:00Z,-853.000,-12.500,-865.500,2026-05-15T10:00:00Z
      RE-1,2026-04-30T23:59:59.500Z,-854.000,-12.500,-866.500,2026-05-15T10:00:00Z
      "Tank 4, north",2026-04-15T08:00:00Z,-900.250,,-900.250,

      """
    expect output_of("checks") == checks_header + """
      RE-1,2026-03-01T08:00:00Z,failed,5.000
      RE-1,2026-05-15T10:00:00Z,failed,-12.500

      """
  })
}
