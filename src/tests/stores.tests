// Helpers that prepare a store, and look at, copy or damage its files.
import server/scenarios {
  read_file_bytes, remove_file, run_command, set_disk_fault, start_command, write_file,
}
import server/wal
import ./commands { output_of, run_all, whole_reports }
import ./samples {
  backup_advice, march_pass, may_failure, readings_header, spring, withdraw_april, withdraw_failure,
  withdraw_pass,
}

// ---- Preparing a store ----

// Makes a store of spring.csv and two checks, and writes summer.csv and clash.csv.
pub fn fill_store() {
  _ = output_of("import spring.csv")
  _ = output_of(march_pass)

  // A pass only shows in a listing if it takes readings back from a later failure.
  _ = output_of("check A 2026-06-15T10:00:00Z failed 4")
  write_file("summer.csv", "{spring}A,2026-05-02T08:00:00Z,-855\nC,2026-07-01T08:00:00Z,-700\n")
  write_file("clash.csv", "{readings_header}C,2026-07-01T08:00:00Z,-701\n")
}

// Commands that run on a store which `fill_store` has prepared.
pub table EverydayCommand | command: Str {
  summer                  | "import summer.csv"
  clash                   | "import clash.csv"
  failure                 | may_failure
  pass                    | "check A 2026-05-15T10:00:00Z passed"
  listing                 | "list"
}

pub fn fill_store_with_withdrawals() {
  fill_store()
  run_all([may_failure, withdraw_failure, withdraw_april])
}

// Changes that run on a store which `fill_store_with_withdrawals` has prepared.
pub table ChangeAfterWithdrawals | command: Str {
  pass                           | withdraw_pass
  readings                       | "withdraw-readings A 2026-01-01T00:00:00Z 2026-05-10T00:00:00Z dug"
  overlap                        | "import summer.csv"
  readings_back                  | "import spring.csv --reinstate"
  failure_back                   | "check A 2026-05-15T10:00:00Z failed -12.5 --reinstate"
}

// Changes for two copies of what `fill_store` has prepared. Several of them add the same amount to
// a store, in records of the same size.
pub table LookalikeChange | command: Str {
  pass                    | "check A 2026-05-15T10:00:00Z passed"
  failure                 | "check A 2026-05-15T10:00:00Z failed 5"
  other                   | "check A 2026-05-15T10:00:00Z failed 6"
  of_b                    | "check B 2026-05-15T10:00:00Z failed 5"
  summer                  | "import summer.csv"
  clash                   | "import clash.csv"
  cut                     | "withdraw-check A 2026-03-15T10:00:00Z cut"
  dug                     | "withdraw-check A 2026-03-15T10:00:00Z dug"
  back                    | "check A 2026-03-15T10:00:00Z passed --reinstate"
}

// Some of the changes may be refused. Returns the records that the store then has.
pub fn make_changes(store: Str, changes: [LookalikeChange]) -> List<List<u8>> {
  for change in changes {
    expect run_command("{store} {change.command}").exit_code is 0 | 1
  }

  journal_records(store)
}

// ---- Its files ----

// Leaves out the zeros that the log keeps after its records, since their number varies.
pub fn journal_bytes(path: Str = "store/journal.0") -> List<u8> {
  var journal = read_file_bytes(path) else panic("the store has a journal")
  while journal.last() == 0 { _ = journal.pop() }
  journal
}

// The bytes can change while the records don't, since the log may copy itself to its other file.
pub fn journal_records(store: Str = "store") -> List<List<u8>> {
  var records = List<List<u8>>()
  if read_file_bytes("{store}/journal.0") is none { return records }
  scenarios.main_host().run_function(() => {
    wal.read("./{store}", "journal", record => {
      records.push(copy record)
      true
    }) catch e {
      panic("the journal can't be read: {e}")
    }
  })

  records
}

// Every file in the store's folder, by its path.
pub fn store_files() -> Map<Text, List<u8>> {
  scenarios.main_host().edit_disk(disk => {
    var files = Map<Text, List<u8>>()
    for path, contents in disk.files {
      if path.starts_with("store/") { files[path] = contents }
    }

    files
  })
}

// Copies those of a store's files that it has, over any that are there.
pub fn copy_files(from: Str, to: Str, names: [Str] = ["journal.0", "journal.1", "journal.count"]) {
  for name in names {
    if read_file_bytes("{from}/{name}") is some(contents) { write_file("{to}/{name}", contents) }
  }
}

// Starts a change on a slow disk, and returns once its record is written but not yet synced.
pub fn start_unsynced(command: Str) -> scenarios.HostProcess {
  before = journal_bytes()
  set_disk_fault(:slow(10s))
  writer = start_command("store {command}")
  scenarios.wait_for(5m, () => journal_bytes() != before)
  writer
}

// ---- Damage and loss ----

pub type Span = Int where 1 <= it <= 600
pub type Bit = Int where 0 <= it < 8

// Places are counted back from the end of a file, where damage looks most like a crash.
pub type Damage =
  | cut(Span)
  | zeroed(back: Span, size: Span)
  | flipped(back: Span, bit: Bit)
  | removed

pub fn damage_file(path: Str, damage: Damage) {
  if read_file_bytes(path) is none { return }
  var contents = journal_bytes(path)
  end = contents.size
  match damage {
    :cut(back) => contents.truncate(max(end - back, 0))
    :zeroed(back, size) => for at in max(end - back, 0)..min(end - back + size, end) {
      contents[at] = 0
    }
    :flipped(back, bit) => contents[max(end - back, 0)] ^= 1 << bit
    :removed => return remove_file(path)
  }

  write_file(path, contents)
}

// Expects every kind of command to stop, and to leave the store's files as they are.
pub fn expect_stopped_for_loss(also: [Str] = []) {
  var commands = whole_reports.map(report => report[..])
  commands.push("touched A 2026-05-15T10:00:00Z")
  commands.extend(["import spring.csv", march_pass, withdraw_failure, withdraw_april])
  commands.extend(also)

  before = store_files()
  for command in commands {
    outcome = run_command("store {command}")
    expect outcome.exit_code == 3 and outcome.stdout == "" and store_files() == before
    expect outcome.stderr.contains("the journal has lost")
      and outcome.stderr.contains(backup_advice)
  }
}
