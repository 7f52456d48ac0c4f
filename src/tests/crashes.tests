// Kills, power losses and disks that fail.
import server/scenarios { run_command, set_disk_fault }
import ../main { with_tool }
import ./commands { column_of, expect_all_or_nothing, output_of }
import ./samples { may_failure, write_long_file }
import ./stores {
  ChangeAfterWithdrawals, EverydayCommand, fill_store, fill_store_with_withdrawals, start_unsynced,
}

test "whatever fails, an import or a check is saved whole or not at all" with scenarios {
  command = each(EverydayCommand.summer, :failure, :pass).command
  with_tool(() => {
    fill_store()
    expect_all_or_nothing(command)
  })
}

test "an import that spans many disk blocks is saved whole or not at all" with scenarios {
  with_tool(() => {
    fill_store()
    write_long_file(["E0", "E1", "E2"])
    expect_all_or_nothing("import long.csv")
  })
}

test "a crash while the store is being created leaves no part of the import" with scenarios {
  with_tool(() => expect_all_or_nothing("import spring.csv"))
}

test "whatever fails, withdrawing or reinstating is saved whole or not at all" with scenarios {
  command = each(ChangeAfterWithdrawals.pass, :readings, :readings_back, :failure_back).command
  with_tool(() => {
    fill_store_with_withdrawals()
    expect_all_or_nothing(command)
  })
}

test "a check that was killed before its sync isn't confirmed until it's safe" with scenarios {
  with_tool(() => {
    _ = output_of("import spring.csv")
    writer = start_unsynced(may_failure)
    writer.signal(:kill)
    _ = writer.wait_for_exit(1m)

    set_disk_fault(:full)
    outcome = run_command("store {may_failure}")
    expect outcome.exit_code == 3 and outcome.stdout == ""
    expect outcome.stderr.contains("the disk needs room for a copy of the journal")

    set_disk_fault(:ok)
    expect output_of(may_failure).starts_with("already recorded: ")
    scenarios.power_loss()
    expect column_of("list", 4) == ["-862.500", "-864.000", "-865.500", "-900.000"]
  })
}

test "a change that a full disk refuses says that it wasn't saved" with scenarios {
  with_tool(() => {
    _ = output_of("import spring.csv")
    listing = output_of("list")
    write_long_file(["A"])
    set_disk_fault(:full)
    outcome = run_command("store import long.csv")
    expect outcome.exit_code == 3 and outcome.stdout == ""
    expect outcome.stderr.contains("electrodes: the change wasn't saved: ")
    expect output_of("list") == listing
  })
}

test "a store that can't be opened is an error, and not a refusal" with scenarios {
  with_tool(() => {
    outcome = run_command("spring.csv {each("list", may_failure)}")
    expect outcome.exit_code == 3 and outcome.stdout == ""
    expect outcome.stderr.starts_with("electrodes: spring.csv")
  })
}
