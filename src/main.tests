// Whole sessions, as a crew would type them. They run the real main on a simulated machine.
//
// So do the tests in tests/, which has a file for each subject:
// - Daily use: imports, checks, reports, withdrawals, names and command_line.
// - All of those together, against a plain model of the spec: model.
// - The store's files: crashes, turns, damage, count and replacement.
// - Shared helpers, with no tests of their own: samples, commands and stores.
import server/scenarios { CommandResult, run_command, write_file }
import ./tests/commands { output_of, refusal }
import ./tests/samples {
  checks_header, corrections_header, list_header, readings_header, spring, withdrawn_header,
}

// Runs a scene on a machine that has spring.csv and no store.
pub fn with_tool(scene: fn()) {
  scenarios.run(main, autostart: false, files: [("spring.csv", spring)], scene)
}

test "a cut cable and an offset with the wrong sign are put right" with scenarios {
  with_tool(() => {
    write_file(
      "spring.csv",
      readings_header + """
        RE-1,2026-03-01T08:00:00Z,-850
        RE-1,2026-04-01T08:00:00Z,-851.5
        RE-1,2026-04-02T08:00:00Z,-3
        RE-1,2026-04-03T08:00:00Z,0
        RE-2,2026-04-02T08:00:00Z,-900

        """,
    )
    write_file(
      "overlap.csv",
      readings_header + """
        RE-1,2026-04-01T08:00:00Z,-851.5
        RE-1,2026-04-02T08:00:00Z,-3
        RE-1,2026-04-03T08:00:00Z,-853
        RE-1,2026-06-01T08:00:00Z,-864

        """,
    )
    expect output_of("import spring.csv") == "imported 5 readings, and skipped 0 repeats\n"
    expect output_of("check RE-1 2026-05-15T10:00:00Z failed 12.5")
      == "recorded: at 2026-05-15T10:00:00Z, RE-1 failed with an offset of 12.500 mV, which corrects 4 readings\n"
    expect output_of(
      "withdraw-readings RE-1 2026-04-02T03:00:00-05:00 2026-04-03T08:00:00Z 'cable cut, since mended'"
    ) == "withdrew 2 readings of RE-1\n"
    expect output_of("withdraw-check RE-1 2026-05-15T10:00:00Z 'wrong sign'")
      == "withdrew the check of RE-1 at 2026-05-15T10:00:00Z, which changes 2 readings\n"
    expect run_command("store import overlap.csv") == CommandResult {
      stdout: "imported 2 readings, and skipped 2 repeats\n",
      stderr: "electrodes: skipped 1 row that equals a withdrawn reading. Add --reinstate to bring withdrawn readings back\n",
    }

    expect output_of("check RE-1 2026-05-15T10:00:00Z failed -12.5")
      == "recorded: at 2026-05-15T10:00:00Z, RE-1 failed with an offset of -12.500 mV, which corrects 3 readings\n"
    expect output_of("list") == list_header + """
      RE-1,2026-03-01T08:00:00Z,-850.000,-12.500,-862.500,2026-05-15T10:00:00Z
      RE-1,2026-04-01T08:00:00Z,-851.500,-12.500,-864.000,2026-05-15T10:00:00Z
      RE-1,2026-04-03T08:00:00Z,-853.000,-12.500,-865.500,2026-05-15T10:00:00Z
      RE-1,2026-06-01T08:00:00Z,-864.000,,-864.000,
      RE-2,2026-04-02T08:00:00Z,-900.000,,-900.000,

      """
    expect output_of("withdrawn") == withdrawn_header + """
      RE-1,2026-04-02T08:00:00Z,reading,-3.000,,withdrawn,"cable cut, since mended"
      RE-1,2026-04-03T08:00:00Z,reading,0.000,,withdrawn,"cable cut, since mended"
      RE-1,2026-05-15T10:00:00Z,failed,,12.500,withdrawn,wrong sign

      """
  })
}

test "a technician's capitals needn't match the logger's" with scenarios {
  with_tool(() => {
    write_file(
      "round.csv",
      readings_header + """
        RE-1,2026-03-01T08:00:00Z,-850
        RE-1,2026-04-01T08:00:00Z,-851.5
        RE-1,2026-05-01T08:00:00Z,-838
        RE-10,2026-04-01T08:00:00Z,-870
        Tank 4 North,2026-04-01T08:00:00Z,-3
        Tank 4 North,2026-04-02T08:00:00Z,0
        S\u{fc}d-1,2026-04-01T08:00:00Z,-900

        """,
    )
    expect output_of("import round.csv") == "imported 7 readings, and skipped 0 repeats\n"
    expect run_command("store check re-1 2026-03-15T10:00:00Z passed")
      == CommandResult { stdout: "recorded: at 2026-03-15T10:00:00Z, RE-1 passed\n" }

    recorded = "recorded: at 2026-05-15T10:00:00Z, RE-1 failed with an offset of -12.500 mV, which corrects 2 readings\n"
    expect output_of("check Re-1 2026-05-15T10:00:00Z failed -12.5") == recorded
    expect output_of("check RE-1 2026-05-15T10:00:00Z failed -12.5") == "already {recorded}"
    expect output_of("list --electrode rE-1") == list_header + """
      RE-1,2026-03-01T08:00:00Z,-850.000,,-850.000,
      RE-1,2026-04-01T08:00:00Z,-851.500,-12.500,-864.000,2026-05-15T10:00:00Z
      RE-1,2026-05-01T08:00:00Z,-838.000,-12.500,-850.500,2026-05-15T10:00:00Z

      """
    expect output_of(
      "withdraw-readings 'TANK 4 NORTH' 2026-04-01T00:00:00Z 2026-04-03T00:00:00Z 'Cable cut'"
    ) == "withdrew 2 readings of Tank 4 North\n"
    expect output_of("withdrawn --electrode 'tank 4 north'") == withdrawn_header + """
      Tank 4 North,2026-04-01T08:00:00Z,reading,-3.000,,withdrawn,Cable cut
      Tank 4 North,2026-04-02T08:00:00Z,reading,0.000,,withdrawn,Cable cut

      """
    expect run_command("store list --electrode S\u{dc}D-1")
      == refusal("the store has no electrode named S\u{dc}D-1")
  })
}

test "a season with two failures in a row is corrected, whatever its zones" with scenarios {
  with_tool(() => {
    write_file(
      "season.csv",
      """
        potential_mv,electrode,time
        -866,RE-1,2026-06-01T08:00:00Z
        -850,RE-1,2026-02-01T08:00:00Z
        -851.5,RE-1,2026-03-01T08:00:00Z
        -853,RE-1,2026-03-31T19:30:00-05:00
        -854,RE-1,2026-04-30T23:59:59.5Z
        -900.25,"Tank 4, north",2026-04-15T08:00:00Z
        -901,"Tank 4, north",2026-04-30T19:00:00-05:00
        -850.000,RE-1,2026-02-01T09:00:00+01:00

        """,
    )
    imported = run_command("store import season.csv")
    expect imported.exit_code == 0
    expect imported.stdout == "imported 7 readings, and skipped 1 repeat\n"
    expect imported.stderr.contains("Tank 4, north is new to the store")
    expect output_of("check RE-1 2026-03-01T08:00:00Z failed 5")
      == "recorded: at 2026-03-01T08:00:00Z, RE-1 failed with an offset of 5.000 mV, which corrects 1 reading\n"

    too_fine = run_command("store check RE-1 2026-05-15T10:00:00Z failed -12.5001")
    expect too_fine.exit_code == 2 and too_fine.stdout == ""
    expect too_fine.stderr.contains("OFFSET has to be a number with at most 3 decimal places")
    expect output_of("check RE-1 2026-05-15T10:00:00Z failed -12.5")
      == "recorded: at 2026-05-15T10:00:00Z, RE-1 failed with an offset of -12.500 mV, which corrects 3 readings\n"

    expect output_of("corrections") == corrections_header + """
      RE-1,2026-03-01T08:00:00Z,5.000,1,2026-02-01T08:00:00Z,2026-02-01T08:00:00Z
      RE-1,2026-05-15T10:00:00Z,-12.500,3,2026-03-01T08:00:00Z,2026-04-30T23:59:59.500Z

      """
    expect output_of("touched re-1 2026-05-15T05:00:00-05:00") == list_header + """
      RE-1,2026-03-01T08:00:00Z,-851.500,-12.500,-864.000,2026-05-15T10:00:00Z
      RE-1,2026-04-01T00:30:00Z,-853.000,-12.500,-865.500,2026-05-15T10:00:00Z
      RE-1,2026-04-30T23:59:59.500Z,-854.000,-12.500,-866.500,2026-05-15T10:00:00Z

      """
    expect output_of("list --from 2026-04-01 --to 2026-04-30") == list_header + """
      RE-1,2026-04-01T00:30:00Z,-853.000,-12.500,-865.500,2026-05-15T10:00:00Z
      RE-1,2026-04-30T23:59:59.500Z,-854.000,-12.500,-866.500,2026-05-15T10:00:00Z
      "Tank 4, north",2026-04-15T08:00:00Z,-900.250,,-900.250,

      """
    expect output_of("checks") == checks_header + """
      RE-1,2026-03-01T08:00:00Z,failed,5.000
      RE-1,2026-05-15T10:00:00Z,failed,-12.500

      """
  })
}
