// What journal.count notices, and stores that earlier builds wrote.
import codec
import file_details
import server/scenarios { read_file, remove_file, run_command, write_file }
import ../main { with_tool }
import ./commands { column_of, output_of, run_all, run_reports }
import ./samples {
  march_pass, may_failure, withdraw_b, withdraw_failure, withdraw_pass, withdrawn_header,
}
import ./stores {
  ChangeAfterWithdrawals, LookalikeChange, copy_files, expect_stopped_for_loss, fill_store,
  fill_store_with_withdrawals, journal_bytes, make_changes,
}

// ---- Lost changes ----

test "a journal that has lost a withdrawal or a reinstatement stops every command" with scenarios {
  lost = each(ChangeAfterWithdrawals.all)
  with_tool(() => {
    fill_store_with_withdrawals()
    journal = journal_bytes()
    expect run_command("store {lost.command}").exit_code == 0
    write_file("store/journal.0", journal)
    expect_stopped_for_loss(also: ChangeAfterWithdrawals.all.map(change => change.command))
  })
}

test "once the count is removed, the store goes on with the changes that are left" with scenarios {
  with_tool(() => {
    _ = output_of("import spring.csv")
    (journal, listing) = (journal_bytes(), output_of("list"))
    _ = output_of(may_failure)
    count = read_file("store/journal.count")
    write_file("store/journal.0", journal)
    expect run_command("store {march_pass}").exit_code == 3

    remove_file("store/journal.count")
    expect output_of("list") == listing
    expect output_of(may_failure).starts_with("recorded: ")
    expect read_file("store/journal.count") == count
  })
}

test "another copy's journal can't hide a lost check, even if it's longer" with scenarios {
  with_tool(() => {
    _ = output_of("import spring.csv")
    copy_files("store", "copy")
    _ = output_of(may_failure)
    expect run_command("copy {march_pass}").exit_code == 0
    if each(false, true) { expect run_command("copy {withdraw_b}").exit_code == 0 }
    copy_files("copy", "store", ["journal.0"])
    expect_stopped_for_loss()
  })
}

type LookalikeChanges = List<LookalikeChange> where it.size <= 3

test "a journal from another copy only opens if it has every confirmed change" (
  ours: LookalikeChanges,
  theirs: LookalikeChanges,
  both: LookalikeChange?,
) with scenarios {
  with_tool(() => {
    fill_store()
    copy_files("store", "copy")

    // The journals may end in the same record, and still differ before it.
    ending: List<LookalikeChange> = if both is some(change) { [change] } else { [] }
    confirmed = make_changes("store", ours + ending)
    found = make_changes("copy", theirs + ending)
    copy_files("copy", "store", ["journal.0", "journal.1"])
    if not found.starts_with(confirmed) {
      expect_stopped_for_loss()
      if each(false, true) {
        remove_file("store/journal.count")
      } else {
        copy_files("copy", "store")
      }
    }

    expect run_reports("store") == run_reports("copy")
    run_all([withdraw_b, "list"])
  })
}

// ---- The file itself ----

test "a count that a crash left behind is caught up by the next change, even a repeat"
    with scenarios {
  with_tool(() => {
    _ = output_of("import spring.csv")
    behind = read_file("store/journal.count") else panic("the import was counted")
    _ = output_of(may_failure)
    (listing, count) = (output_of("list"), read_file("store/journal.count"))

    // Earlier builds wrote only the number.
    write_file("store/journal.count", each(behind, "4\n", "5\n"))
    expect output_of("list") == listing
    expect output_of(may_failure).starts_with("already recorded: ")
    expect read_file("store/journal.count") == count
  })
}

test "a damaged count isn't taken for no count" with scenarios {
  with_tool(() => {
    _ = output_of("import spring.csv")
    write_file("store/journal.count", each("", "\0\0", "-1\n", "x\n", "4 x\n", "4 -1\n", "4 1 2\n"))
    for command in ["list", may_failure] {
      outcome = run_command("store {command}")
      expect outcome.exit_code == 3 and outcome.stderr.contains("journal.count is damaged")
    }
  })
}

test "a change whose count can't be written is still confirmed, with a warning" with scenarios {
  with_tool(() => {
    _ = output_of("import spring.csv")
    scenarios.main_host().run_function(() => {
      file_details.chmod("store/journal.count", 0o444) catch e { panic("{e}") }
    })

    outcome = run_command("store {may_failure}")
    expect outcome.exit_code == 0 and outcome.stdout.starts_with("recorded: ")
    expect outcome.stderr.contains("the change is saved, but its loss wouldn't be noticed yet")
    expect column_of("list", 4) == ["-862.500", "-864.000", "-865.500", "-900.000"]
  })
}

// ---- Earlier builds ----

// The release before withdrawals wrote this, for two readings of A, `march_pass` and `may_failure`.
const earlier_journal =
  "0a323138343231333439362031200a0a3236383937393531313220313520c18e35a1023b9f95f0a202ad420e"
    + "511e008060dbf14b063a4ff80c1e00207578614e063a2bfe0c41410a0a3332353439363033333220373220c1"
    + "d76f83ad42d68b95f01e00084f2a0d4d06c0a5e641410a0a333234383036363332302031313120c1d76f83ad"
    + "42d68b95f01e00e8a046d85106c1182f39d33041410a0a34313733313530313338203d3135340a"

fn write_earlier_store() {
  write_file("store/journal.0", codec.from_hex(earlier_journal) else panic("that's hex"))
  write_file("store/journal.1", "\n{"-".repeat(62)}\n")
  write_file("store/journal.count", "4\n")
}

test "a store from before withdrawals opens, and can be put right" with scenarios {
  with_tool(() => {
    write_earlier_store()
    expect column_of("list", 4) == ["-850.000", "-864.000"]
    expect output_of("withdrawn") == withdrawn_header
    _ = output_of(withdraw_pass)
    expect column_of("list", 4) == ["-862.500", "-864.000"]
    expect column_of("list --electrode a", 0) == ["A", "A"]
  })
}

test "a store with only a number in its count is covered from its next change" with scenarios {
  with_tool(() => {
    write_earlier_store()
    copy_files("store", "copy")
    _ = output_of(withdraw_pass)

    // Later builds have to work out the same fingerprint, or they would stop at this store.
    expect read_file("store/journal.count") == "5 7745636345397901361\n"
    expect run_command("copy {withdraw_failure}").exit_code == 0
    copy_files("copy", "store", ["journal.0"])
    expect_stopped_for_loss()
  })
}
