// Recording checks, and the corrections that they make.
import server/scenarios { CommandResult, run_command }
import ../main { with_tool }
import ./commands { column_of, output_of, refusal, run_all }
import ./samples { list_header, march_pass, may_failure }
import ./stores { journal_bytes, journal_records }

test "a failing check corrects its electrode's readings since the last pass" with scenarios {
  with_tool(() => {
    _ = output_of("import spring.csv")
    expect run_command("store {march_pass}")
      == CommandResult { stdout: "recorded: at 2026-03-15T10:00:00Z, A passed\n" }
    expect output_of(may_failure)
      == "recorded: at 2026-05-15T10:00:00Z, A failed with an offset of -12.500 mV, which corrects 2 readings\n"
    expect output_of("list") == list_header + """
      A,2026-03-01T08:00:00Z,-850.000,,-850.000,
      A,2026-04-01T08:00:00Z,-851.500,-12.500,-864.000,2026-05-15T10:00:00Z
      A,2026-05-01T08:00:00Z,-853.000,-12.500,-865.500,2026-05-15T10:00:00Z
      B,2026-04-01T08:00:00Z,-900.000,,-900.000,

      """
  })
}

test "the order in which readings and checks are entered doesn't matter" with scenarios {
  var commands: List<Str> = [march_pass, may_failure]
  if each(false, true) { commands.reverse() }
  commands.insert(each(0..3), "import spring.csv")
  with_tool(() => {
    run_all(commands)
    expect column_of("list", 4) == ["-850.000", "-864.000", "-865.500", "-900.000"]
  })
}

test "a check that's repeated or contradicted leaves the journal alone" with scenarios {
  with_tool(() => {
    _ = output_of("import spring.csv")
    _ = output_of(may_failure)
    journal = journal_bytes()
    for again in [may_failure, "check A 2026-05-15T12:00:00+02:00 failed -12.50"] {
      expect output_of(again).starts_with("already recorded: ")
    }

    for verdict in ["passed", "failed 12.5"] {
      expect run_command("store check A 2026-05-15T10:00:00Z {verdict}") == refusal(
        "A already has a check at 2026-05-15T10:00:00Z, which failed with an offset of -12.500 mV. Nothing was changed"
      )
    }

    expect journal_bytes() == journal
  })
}

// If a record ends just short of a 512-byte boundary, the log leaves out its note that the record
// was synced. The next change then copies the journal, as it would after a crash.
test "a refused check keeps the records, even if the log copies itself first" with scenarios {
  with_tool(() => {
    name = "A".repeat(440)
    _ = output_of("check {name} 2026-05-15T10:00:00Z failed 5")
    (journal, records, report) = (journal_bytes(), journal_records(), output_of("corrections"))
    expect run_command("store check {name} 2026-05-15T10:00:00Z passed").exit_code == 1
    expect journal_bytes() != journal and journal_records() == records
    expect output_of("corrections") == report
  })
}

test "a check of an electrode with no readings is kept, with a warning" with scenarios {
  with_tool(() => {
    _ = output_of("import spring.csv")
    expect run_command("store check c 2026-03-15T10:00:00Z passed") == CommandResult {
      stdout: "recorded: at 2026-03-15T10:00:00Z, c passed\n",
      stderr: "electrodes: the store has no readings of c yet\n",
    }
  })
}

test "a pass that's entered late takes its readings back from a correction" with scenarios {
  with_tool(() => {
    _ = output_of("import spring.csv")
    _ = output_of(may_failure)
    expect column_of("touched A 2026-05-15T10:00:00Z", 2) == ["-850.000", "-851.500", "-853.000"]
    _ = output_of(march_pass)
    expect column_of("touched A 2026-05-15T10:00:00Z", 2) == ["-851.500", "-853.000"]
  })
}
