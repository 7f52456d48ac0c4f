// A store that's moved or copied over while a change is running.
import io
import sim
import server/scenarios { CommandResult, read_file_bytes, remove_file, run_command, write_file }
import ../main { with_tool }
import ./commands { run_reports }
import ./samples { march_pass }
import ./stores {
  LookalikeChange, copy_files, damage_file, fill_store, journal_records, make_changes,
}

// Runs a command, and does something else just before its file operation with this number.
// Returns none if it has fewer than that.
fn run_interrupted(command: Str, operation: Int, meanwhile: concurrent fn()) -> CommandResult? {
  (outcome, interruption) =
    sim.pause_at_file_operation(operation, 1m, () => run_command(command), _ => meanwhile())
  if interruption is none { none } else { outcome }
}

fn move_folder(from: Str, to: Str) {
  scenarios.main_host().run_function(() => {
    io.rename("./{from}", "./{to}") catch e { panic("{e}") }
  })
}

test "a check isn't saved in a store that takes the place of the one it was checked against"
    with scenarios {
  with_tool(() => {
    for operation in 1..1000 {
      (store, other, moved) = ("store{operation}", "copy{operation}", "old{operation}")
      expect run_command("{store} import spring.csv").exit_code == 0
      copy_files(store, other)
      expect run_command("{store} {march_pass}").exit_code == 0
      expect run_command("{other} check B 2026-05-15T10:00:00Z failed 5").exit_code == 0
      before = run_reports(other)
      outcome = run_interrupted("{store} check B 2026-05-15T10:00:00Z passed", operation, () => {
        move_folder(store, moved)
        move_folder(other, store)
      }) else return

      expect run_reports(store) == before
      is_saved = run_command("{moved} checks").stdout.contains("B,2026-05-15T10:00:00Z,passed")
      expect is_saved == (outcome.exit_code == 0)
    }

    expect false
  })
}

// A copy that has only begun has written part of journal.0, and goes on once the change has ended.
type Replacement = moved | copied | copy_begun

// Each of these has a change do something else to the store's files.
type Condition = sound | crashed | without_spare | with_earlier_count

fn put_in_condition(store: Str, condition: Condition) {
  match condition {
    :sound => {}
    :crashed => damage_file("{store}/journal.0", :cut(8))
    :without_spare => remove_file("{store}/journal.1")
    :with_earlier_count => write_file("{store}/journal.count", "7\n")
  }
}

// What a change did, and the records that it left in the original and in the replacement.
data Aftermath { exit_code: Int, stdout: Text, ours: List<List<u8>>, theirs: List<List<u8>> }

fn records_if_it_opens(store: Str) -> List<List<u8>> {
  expect run_command("{store} checks").exit_code == 0
  journal_records(store)
}

fn count_writes() -> Int { scenarios.main_host().edit_disk(disk => disk.changes_tried) }

// How many writes a change has made before each of its file operations, and then in all.
fn writes_before_each_operation(change: LookalikeChange) -> List<Int> {
  var counts = List<Int>()
  loop {
    store = "counted{counts.size}"
    copy_files("store", store)
    start = count_writes()
    (_, paused) = sim.pause_at_file_operation(
      counts.size + 1,
      1m,
      () => run_command("{store} {change.command}"),
      _ => count_writes(),
    )
    counts.push((paused else count_writes()) - start)
    if paused is none { return counts }
  }
}

fn replace_during(change: LookalikeChange, operation: Int, replacement: Replacement) -> Aftermath {
  (store, other, moved) = ("store{operation}", "copy{operation}", "old{operation}")
  copy_files("store", store)
  copy_files("copy", other)
  begun = (read_file_bytes("copy/journal.0") else panic("it has a journal"))[..100]
  outcome = run_interrupted("{store} {change.command}", operation, () => {
    if replacement is :moved { move_folder(store, moved) } else { copy_files(store, moved) }
    match replacement {
      :moved => move_folder(other, store)
      :copied => copy_files(other, store)
      :copy_begun => write_file("{store}/journal.0", begun)
    }
  }) else panic("its operations were counted")

  if replacement is :copy_begun {
    expect read_file_bytes("{store}/journal.0") == copy begun
    copy_files(other, store)
  }

  // Reports need the spare file, which the original may never have had.
  if read_file_bytes("store/journal.1") is none and read_file_bytes("{moved}/journal.1") is none {
    write_file("{moved}/journal.1", "")
  }

  Aftermath {
    exit_code: outcome.exit_code,
    stdout: outcome.stdout,
    ours: records_if_it_opens(moved),
    theirs: records_if_it_opens(store),
  }
}

test "whenever a store is replaced, a change is saved where it was checked, or adds nothing"
    with scenarios {
  set_time_limit(120s)
  (replacement, condition) = (each(Replacement.all), each(Condition.all))
  (change, their_change) =
    each((LookalikeChange.pass, LookalikeChange.failure), (:summer, :clash), (:cut, :dug))
  with_tool(() => {
    fill_store()
    copy_files("store", "copy")
    (ours, theirs) = (make_changes("store", [:of_b]), make_changes("copy", [their_change]))
    put_in_condition("store", condition)

    copy_files("store", "first")
    copy_files("copy", "second")
    stopped = Aftermath { exit_code: 3, stdout: "", ours, theirs }
    first = run_command("first {change.command}")
    second = run_command("second {change.command}")
    right = [
      stopped,
      Aftermath { exit_code: 0, stdout: first.stdout, ours: journal_records("first"), theirs },
      Aftermath {
        exit_code: second.exit_code,
        stdout: second.stdout,
        ours,
        theirs: journal_records("second"),
      },
    ]

    writes = writes_before_each_operation(change)
    for done in 0..writes.size - 1 {
      // This is README.md's limit. Copying can't be noticed between a write and the look at the
      // store's three files that comes before or after it.
      is_writing = writes[max(done - 3, 0)] < writes[min(done + 3, writes.size - 1)]
      if replacement is not :moved and is_writing { continue }
      expect right.has(replace_during(change, done + 1, replacement))
    }
  })
}

// A replacement takes two moves, and the second would put its store inside any folder it found.
test "a change doesn't make its store's folder again once that has been moved" with scenarios {
  with_tool(() => {
    fill_store()
    for operation in 1..writes_before_each_operation(:cut).size {
      store = "store{operation}"
      copy_files("store", store)
      _ = run_interrupted("{store} {LookalikeChange.cut.command}", operation, () => {
        move_folder(store, "old{operation}")
      })

      expect not scenarios.main_host().edit_disk(disk => disk.is_folder(store))
    }
  })
}
