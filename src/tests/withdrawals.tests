// Withdrawing readings and checks, and bringing them back.
import io
import server/scenarios { CommandResult, run_command, write_file }
import ../main { with_tool }
import ./commands { column_of, output_of, refusal, run_all }
import ./samples {
  checks_header, march_pass, may_failure, readings_header, spring, withdraw_april, withdraw_b,
  withdraw_failure, withdraw_pass, withdrawn_header,
}
import ./stores { journal_records, store_files }

test "withdrawing a pass extends the next correction, and a failure takes it away" with scenarios {
  with_tool(() => {
    run_all(["import spring.csv", march_pass, may_failure])
    expect run_command("store {withdraw_pass}") == CommandResult {
      stdout: "withdrew the check of A at 2026-03-15T10:00:00Z, which changes 1 reading\n",
    }

    expect column_of("list", 4) == ["-862.500", "-864.000", "-865.500", "-900.000"]
    expect output_of("withdraw-check A 2026-05-15T12:00:00+02:00 'wrong sign'")
      == "withdrew the check of A at 2026-05-15T10:00:00Z, which changes 3 readings\n"
    expect column_of("list", 4) == ["-850.000", "-851.500", "-853.000", "-900.000"]
    expect output_of("checks") == checks_header
  })
}

test "a withdrawn check changes a reading if any cell of its row changes" with scenarios {
  (withdrawn, next, changed) = each(
    ("passed", "passed", "0 readings"),
    ("passed", "failed 0", "1 reading"),
    ("failed 0", "passed", "1 reading"),
    ("failed 5", "failed 5", "1 reading"),
  )
  with_tool(() => {
    _ = output_of("import spring.csv")
    run_all(["check A 2026-03-15T10:00:00Z {withdrawn}", "check A 2026-05-15T10:00:00Z {next}"])
    expect output_of(withdraw_pass).ends_with(", which changes {changed}\n")
  })
}

test "withdrawing readings takes both ends, and leaves checks and other electrodes" with scenarios {
  with_tool(() => {
    run_all(["import spring.csv", "check A 2026-04-01T08:00:00Z failed 1"])
    expect output_of(withdraw_april) == "withdrew 2 readings of A\n"
    expect column_of("list", 4) == ["-849.000", "-900.000"]

    journal = journal_records()
    for again in [
      withdraw_april,
      "withdraw-readings A 2026-04-15T00:00:00Z 2027-01-01T00:00:00Z x",
    ] {
      expect run_command("store {again}") == CommandResult { stdout: "already withdrawn\n" }
    }

    expect run_command("store withdraw-check A 2026-05-01T08:00:00Z x")
      == refusal("A has no check at 2026-05-01T08:00:00Z. Nothing was changed")
    expect run_command("store withdraw-readings A 2026-05-02T00:00:00Z 2026-06-01T00:00:00Z x")
      == refusal(
        "A has no readings from 2026-05-02T00:00:00Z to 2026-06-01T00:00:00Z. Nothing was changed"
      )
    expect journal_records() == journal
  })
}

test "what has nothing standing is unknown, until it's given something" with scenarios {
  with_tool(() => {
    _ = output_of("import spring.csv")
    expect output_of(withdraw_b) == "withdrew 1 reading of B\n"
    for report in ["list", "corrections", "checks"] {
      expect run_command("store {report} --electrode B")
        == refusal("the store has no electrode named B")
    }

    _ = output_of("withdraw-readings A 2026-01-01T00:00:00Z 2027-01-01T00:00:00Z dug")
    for report in ["list", "corrections", "checks", "touched A 2026-05-15T10:00:00Z"] {
      expect run_command("store {report}") == run_command("never {report}")
    }

    expect output_of(withdraw_b) == "already withdrawn\n"
    write_file("more.csv", "{readings_header}B,2026-04-01T08:00:00Z,-901\n")
    expect run_command("store import more.csv").stderr == "electrodes: B is new to the store\n"
    expect column_of("list", 2) == ["-901.000"]
  })
}

test "a withdrawal creates no store, whether or not its folder is there" with scenarios {
  command = each(withdraw_pass, withdraw_april)
  with_tool(() => {
    expect run_command("store {command}") == refusal("nothing has been stored in that folder")
    scenarios.main_host().run_function(() => {
      expect not (io.exists("store") catch e { panic("{e}") })
    })

    write_file("store/notes.txt", "")
    expect run_command("store {command}") == refusal("nothing has been stored in that folder")
    expect store_files().keys() == ["store/notes.txt"]
  })
}

test "what's withdrawn is shown in the order of the withdrawals, with the reasons" with scenarios {
  with_tool(() => {
    expect run_command("store withdrawn") == refusal("nothing has been stored in that folder")
    run_all(["import spring.csv", march_pass, may_failure])
    for only in ["", "--electrode B"] { expect output_of("withdrawn {only}") == withdrawn_header }

    run_all([withdraw_failure, withdraw_b, withdraw_april, withdraw_pass])
    _ = output_of("withdraw-readings A 2026-01-01T00:00:00Z 2027-01-01T00:00:00Z 'the rest'")
    b_row = "B,2026-04-01T08:00:00Z,reading,-900.000,,withdrawn,dug\n"
    expect output_of("withdrawn") == withdrawn_header + """
      A,2026-05-15T10:00:00Z,failed,,-12.500,withdrawn,wrong sign
      {b_row}A,2026-04-01T08:00:00Z,reading,-851.500,,withdrawn,cut cable
      A,2026-05-01T08:00:00Z,reading,-853.000,,withdrawn,cut cable
      A,2026-03-15T10:00:00Z,passed,,,withdrawn,misdated
      A,2026-03-01T08:00:00Z,reading,-850.000,,withdrawn,the rest

      """
    expect output_of("withdrawn --electrode B") == withdrawn_header + b_row
    expect run_command("store withdrawn --electrode C")
      == refusal("the store has no electrode named C")
  })
}

test "a reason is taken, quoted and guarded as a name is" with scenarios {
  (text, cell) = each(
    ("=1,2", `"'=1,2"`),
    (`12" pipe`, `"12"" pipe"`),
    ("--reinstate", `"'--reinstate"`),
    ("S\u{fc}d 4", "S\u{fc}d 4"),
  )
  with_tool(() => {
    _ = output_of("check '{text}' 2026-03-15T10:00:00Z passed")
    _ = output_of("withdraw-check '{text}' 2026-03-15T10:00:00Z '{text}'")
    expect output_of("withdrawn")
      == "{withdrawn_header}{cell},2026-03-15T10:00:00Z,passed,,,withdrawn,{cell}\n"
  })
}

// ---- Reinstating ----

test "withdrawn readings are skipped as repeats, until they're reinstated" with scenarios {
  with_tool(() => {
    run_all(["import spring.csv", withdraw_april, withdraw_b])
    journal = journal_records()
    expect run_command("store import spring.csv") == CommandResult {
      stdout: "imported 0 readings, and skipped 4 repeats\n",
      stderr: "electrodes: skipped 3 rows that equal a withdrawn reading. Add --reinstate to bring withdrawn readings back\n",
    }

    expect journal_records() == journal
    expect run_command("store import spring.csv --reinstate") == CommandResult {
      stdout: "imported 3 readings, and skipped 1 repeat\n",
      stderr: "electrodes: B is new to the store\n",
    }

    expect run_command("store import spring.csv")
      == CommandResult { stdout: "imported 0 readings, and skipped 4 repeats\n" }
    _ = output_of(withdraw_b)
    expect column_of("withdrawn", 5) == ["reinstated", "reinstated", "reinstated", "withdrawn"]
  })
}

test "a replacement stands in a withdrawn value's way, and a file can't have both" with scenarios {
  with_tool(() => {
    replacement = "B,2026-04-01T08:00:00Z,-901\n"
    write_file("new.csv", readings_header + replacement)
    write_file("both.csv", spring + replacement)
    both = refusal(
      "B can't read both -900.000 and -901.000 mV at 2026-04-01T08:00:00Z. Nothing was changed"
    )

    run_all(["import spring.csv", withdraw_april, withdraw_b])
    expect run_command("store import both.csv") == both
    _ = output_of("import new.csv")
    expect run_command("store import both.csv") == both
    expect output_of("import spring.csv") == "imported 0 readings, and skipped 4 repeats\n"
    expect run_command("store import spring.csv --reinstate") == refusal(
      "B can't read both -901.000 and -900.000 mV at 2026-04-01T08:00:00Z. Nothing was changed"
    )
    expect column_of("list", 2) == ["-850.000", "-901.000"]

    _ = output_of(withdraw_b)
    expect run_command("store import both.csv") == both
  })
}

test "a withdrawn check is refused, unless it's reinstated and no other stands" with scenarios {
  with_tool(() => {
    run_all(["import spring.csv", may_failure, withdraw_failure])
    refused = refusal(
      "that check of A at 2026-05-15T10:00:00Z was withdrawn. Add --reinstate to bring it back. Nothing was changed"
    )

    expect run_command("store {may_failure}") == refused
    _ = output_of("check A 2026-05-15T10:00:00Z passed")
    expect run_command("store {may_failure}") == refused
    expect run_command("store {may_failure} --reinstate")
      == refusal("A already has a check at 2026-05-15T10:00:00Z, which passed. Nothing was changed")

    _ = output_of(withdraw_failure)
    expect output_of("{may_failure} --reinstate").starts_with("recorded: ")
    expect output_of(may_failure).starts_with("already recorded: ")
    expect column_of("withdrawn", 5) == ["reinstated", "withdrawn"]
  })
}
