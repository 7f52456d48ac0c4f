// Commands that run at the same time.
import io
import server/scenarios { remove_file, run_command, set_disk_fault, start_command, write_file }
import ../main { with_tool }
import ./commands { expect_turns_taken, output_of }
import ./samples {
  checks_header, corrections_header, march_pass, may_failure, readings_header, withdraw_b,
}
import ./stores {
  ChangeAfterWithdrawals, EverydayCommand, fill_store, fill_store_with_withdrawals, start_unsynced,
  store_files,
}

// ---- Two changes at once ----

test "two commands at once act as if one ran after the other" (
  first: EverydayCommand,
  second: EverydayCommand,
) with scenarios {
  with_tool(() => {
    fill_store()
    expect_turns_taken(first.command, second.command)
  })
}

test "two commands can create the store at once" with scenarios {
  with_tool(() => expect_turns_taken("import spring.csv", may_failure))
}

test "withdrawing and reinstating at once act as if one ran after the other" (
  first: ChangeAfterWithdrawals,
  second: ChangeAfterWithdrawals,
) with scenarios {
  with_tool(() => {
    fill_store_with_withdrawals()
    expect_turns_taken(first.command, second.command)
  })
}

test "a withdrawal can run while the store is being created" with scenarios {
  var commands = ["import spring.csv", withdraw_b]
  if each(false, true) { commands.reverse() }
  with_tool(() => expect_turns_taken(commands[0], commands[1]))
}

test "a check finds a spelling that another command is bringing in at the same time"
    with scenarios {
  with_tool(() => {
    if each(false, true) { _ = output_of("import spring.csv") }
    write_file("other.csv", "{readings_header}re-1,2026-03-01T08:00:00Z,-850\n")
    expect_turns_taken(
      "check RE-1 2026-03-15T10:00:00Z passed",
      each("check re-1 2026-05-15T10:00:00Z passed", "import other.csv"),
    )
  })
}

// ---- Changes and reports ----

// Starts a command, and lets it get as far as it can, which isn't to its end.
fn start_held_up(command: Str) -> scenarios.HostProcess {
  process = start_command("store {command}")
  expect process.wait_for_exit(1s) is none
  process
}

// Starts reports, and suspends them while they read the journal, as if that took a long time.
fn start_slow(reports: [Str]) -> List<scenarios.HostProcess> {
  // The stall would stop a report before its lock, so it's only set once that's being waited for.
  readers = scenarios.main_host().run_function(() => {
    _lock = io.lock("store/")
    waiting = reports.map(report => start_held_up(report))
    set_disk_fault(:stalled("store/journal.1"))
    waiting
  })

  for reader in readers {
    expect reader.wait_for_exit(1s) is none
    reader.signal(:stop)
  }

  set_disk_fault(:ok)
  readers
}

test "a report waits for a change that's being saved, and then shows it" with scenarios {
  with_tool(() => {
    _ = output_of("import spring.csv")
    writer = start_unsynced(may_failure)
    reader = start_command("store corrections")
    expect reader.wait_for_exit(5s) is none and writer.exit_code() is none
    expect writer.wait_for_exit(5m) == 0 and reader.wait_for_exit(5m) == 0
    expect reader.stdout()
      == corrections_header
        + "A,2026-05-15T10:00:00Z,-12.500,3,2026-03-01T08:00:00Z,2026-05-01T08:00:00Z\n"
  })
}

test "a report keeps changes out for as long as it's reading the journal" with scenarios {
  with_tool(() => {
    _ = output_of("import spring.csv")
    reader = start_slow(["list"])[0]
    before = store_files()
    writer = start_command("store {may_failure}")
    expect writer.wait_for_exit(1m) is none and store_files() == before
    reader.signal(:cont)
    expect reader.wait_for_exit(1m) == 0 and writer.wait_for_exit(1m) == 0
  })
}

test "a change doesn't wait for a report that started after it" with scenarios {
  with_tool(() => {
    _ = output_of("import spring.csv")
    earlier = start_slow(["checks"])[0]
    writer = start_held_up(march_pass)
    later = start_command("store checks")
    _ = later.wait_for_exit(1s)
    earlier.signal(:cont)
    for process in [earlier, writer, later] { expect process.wait_for_exit(5s) == 0 }
    expect earlier.stdout() == checks_header
    expect later.stdout() == "{checks_header}A,2026-03-15T10:00:00Z,passed,\n"
  })
}

table Report  | command: Str {
  list        | "list --electrode A"
  corrections | "corrections"
  touched     | "touched A 2026-06-15T10:00:00Z"
  checks      | "checks"
  withdrawn   | "withdrawn"
}

type Reports = List<Report> where 1 <= it.size <= 3

test "any change goes after the reports that are running, and before all that come later" (
  earlier: Reports,
  change: ChangeAfterWithdrawals,
  later: Reports,
  has_count: Bool,
) with scenarios {
  with_tool(() => {
    fill_store_with_withdrawals()
    if not has_count { remove_file("store/journal.count") }
    files = store_files()
    before = earlier.map(report => run_command("store {report.command}").stdout)
    expect store_files() == files

    running = start_slow(earlier.map(report => report.command))
    writer = start_held_up(change.command)
    waiting = later.map(report => start_command("store {report.command}"))
    for report in waiting { _ = report.wait_for_exit(1s) }
    for report in running { report.signal(:cont) }
    for process in running + [writer] + waiting { expect process.wait_for_exit(5s) == 0 }
    expect running.map(report => report.stdout()) == before
    expect waiting.map(report => report.stdout())
      == later.map(report => run_command("store {report.command}").stdout)
  })
}
