// These tests run the real main on a simulated machine.
import server/scenarios {
  CommandResult, check_all_or_nothing, check_concurrent, read_file_bytes, remove_file, run_command,
  write_file,
}

const readings_header = "electrode,time,potential_mv\n"

const spring = readings_header + """
  A,2026-03-01T08:00:00Z,-850
  A,2026-04-01T08:00:00Z,-851.5
  A,2026-05-01T08:00:00Z,-853
  B,2026-04-01T08:00:00Z,-900
  """

fn with_tool(scene: fn()) {
  scenarios.run(main, autostart: false, files: [("spring.csv", spring)], scene)
}

// Runs a command on the store, expects it to succeed, and returns what it printed.
fn output_of(command: Str) -> Text {
  outcome = run_command("store {command}")
  expect outcome.exit_code == 0
  outcome.stdout
}

// Leaves out the zeros that the log keeps after its records, since their number varies.
fn journal_bytes() -> List<u8> {
  var journal = read_file_bytes("store/journal.0") else panic("the store has a journal")
  while journal.last() == 0 { _ = journal.pop() }
  journal
}

fn refusal(message: Str) -> CommandResult {
  CommandResult { exit_code: 1, stderr: "electrodes: {message}\n" }
}

test "an import is kept, and its readings are skipped when they come again" with scenarios {
  with_tool(() => {
    expect output_of("import spring.csv") == "imported 4 readings, and skipped 0 repeats\n"
    journal = journal_bytes()
    expect output_of("import spring.csv") == "imported 0 readings, and skipped 4 repeats\n"
    expect journal_bytes() == journal

    write_file(
      "more.csv",
      "{spring}\nB,2026-05-01T08:00:00Z,-901\nB,2026-05-01T09:00:00+01:00,-901",
    )
    expect output_of("import more.csv") == "imported 1 reading, and skipped 5 repeats\n"
  })
}

test "a refused import stores none of its rows" with scenarios {
  (row, message) = each(
    (
      "A,2026-03-01T08:00:00Z,-1",
      "A can't read both -850.000 and -1.000 mV at 2026-03-01T08:00:00Z. Nothing was changed",
    ),
    (
      "C,2026-01-01T00:00:00Z,2",
      "C can't read both 1.000 and 2.000 mV at 2026-01-01T00:00:00Z. Nothing was changed",
    ),
    (
      "C,soon,2",
      "more.csv, line 3: time has to be a time with its zone, such as 2026-03-01T08:00:00Z. Nothing was imported",
    ),
  )
  with_tool(() => {
    _ = output_of("import spring.csv")
    good = "{readings_header}C,2026-01-01T00:00:00Z,1\n"
    write_file("more.csv", good + row)
    journal = journal_bytes()
    expect run_command("store import more.csv") == refusal(message)
    expect journal_bytes() == journal
    write_file("more.csv", good)
    expect output_of("import more.csv") == "imported 1 reading, and skipped 0 repeats\n"
  })
}

test "a missing file and a wrong command line have their own exit codes" with scenarios {
  with_tool(() => {
    expect run_command("store import none.csv")
      == CommandResult { exit_code: 3, stderr: "electrodes: none.csv: no such file or folder\n" }
    expect run_command("store export").exit_code == 2
  })
}

const list_header = "electrode,time,raw_mv,offset_mv,corrected_mv,failed_check\n"

// Returns one column of a table that a command prints.
fn column_of(command: Str, column: Int) -> List<Text> {
  output_of(command).lines()[1..].map(line => Text(line.split(',').list()[column]))
}

test "readings are listed by electrode and then by time, in UTC" with scenarios {
  with_tool(() => {
    write_file(
      "old.csv",
      "{readings_header}B,2019-12-31T20:00:00-06:00,7\n\"=1,2\",2030-01-01T00:00:00Z,0",
    )
    _ = output_of("import spring.csv")
    _ = output_of("import old.csv")
    expect output_of("list") == list_header + """
      "'=1,2",2030-01-01T00:00:00Z,0.000,,0.000,
      A,2026-03-01T08:00:00Z,-850.000,,-850.000,
      A,2026-04-01T08:00:00Z,-851.500,,-851.500,
      A,2026-05-01T08:00:00Z,-853.000,,-853.000,
      B,2020-01-01T02:00:00Z,7.000,,7.000,
      B,2026-04-01T08:00:00Z,-900.000,,-900.000,

      """
    expect column_of("list --electrode B", 2) == ["7.000", "-900.000"]
  })
}

test "a range has the whole of its first and last days" with scenarios {
  with_tool(() => {
    write_file(
      "edges.csv",
      readings_header + """
        A,0000-01-01T00:00:00Z,0
        A,2024-02-28T23:59:59.999999Z,1
        A,2024-02-29T00:00:00Z,2
        A,2024-02-29T23:59:59.999999Z,3
        A,2024-03-01T00:00:00Z,4
        A,9999-12-31T23:59:59Z,5
        """,
    )
    _ = output_of("import edges.csv")
    expect column_of("list --from 2024-02-29 --to 2024-02-29", 2) == ["2.000", "3.000"]
    expect column_of("list --to 2024-02-28", 2) == ["0.000", "1.000"]
    expect column_of("list --from 2024-03-01 --to 9999-12-31", 2) == ["4.000", "5.000"]
    expect output_of("list --from 2025-01-01 --to 2025-12-31") == list_header
    expect column_of("list --from 0000-01-01 --to 0000-01-01", 2) == ["0.000"]
    expect run_command("store list --from 2024-03-01 --to 2024-02-29").exit_code == 2
  })
}

test "a mistyped store or electrode isn't taken for an empty one" with scenarios {
  with_tool(() => {
    _ = output_of("import spring.csv")
    expect run_command("{each("stoer", ".")} list")
      == refusal("nothing has been stored in that folder")
    expect run_command("store list --electrode a") == refusal("the store has no electrode named a")
  })
}

const march_pass = "check A 2026-03-15T10:00:00Z passed"
const may_failure = "check A 2026-05-15T10:00:00Z failed -12.5"

test "a failing check corrects its electrode's readings since the last pass" with scenarios {
  with_tool(() => {
    _ = output_of("import spring.csv")
    expect run_command("store {march_pass}")
      == CommandResult { stdout: "recorded: at 2026-03-15T10:00:00Z, A passed\n" }
    expect output_of(may_failure)
      == "recorded: at 2026-05-15T10:00:00Z, A failed with an offset of -12.500 mV, which corrects 2 readings\n"
    expect output_of("list") == list_header + """
      A,2026-03-01T08:00:00Z,-850.000,,-850.000,
      A,2026-04-01T08:00:00Z,-851.500,-12.500,-864.000,2026-05-15T10:00:00Z
      A,2026-05-01T08:00:00Z,-853.000,-12.500,-865.500,2026-05-15T10:00:00Z
      B,2026-04-01T08:00:00Z,-900.000,,-900.000,

      """
  })
}

test "the order in which readings and checks are entered doesn't matter" with scenarios {
  var commands: List<Str> = [march_pass, may_failure]
  if each(false, true) { commands.reverse() }
  commands.insert(each(0..3), "import spring.csv")
  with_tool(() => {
    for command in commands { _ = output_of(command) }
    expect column_of("list", 4) == ["-850.000", "-864.000", "-865.500", "-900.000"]
  })
}

test "a check that's repeated or contradicted leaves the journal alone" with scenarios {
  with_tool(() => {
    _ = output_of("import spring.csv")
    _ = output_of(may_failure)
    journal = journal_bytes()
    for again in [may_failure, "check A 2026-05-15T12:00:00+02:00 failed -12.50"] {
      expect output_of(again).starts_with("already recorded: ")
    }

    for verdict in ["passed", "failed 12.5"] {
      expect run_command("store check A 2026-05-15T10:00:00Z {verdict}") == refusal(
        "A already has a check at 2026-05-15T10:00:00Z, which failed with an offset of -12.500 mV. Nothing was changed"
      )
    }

    expect journal_bytes() == journal
  })
}

test "a check of an electrode with no readings is kept, with a warning" with scenarios {
  with_tool(() => {
    _ = output_of("import spring.csv")
    expect run_command("store check a 2026-03-15T10:00:00Z passed") == CommandResult {
      stdout: "recorded: at 2026-03-15T10:00:00Z, a passed\n",
      stderr: "electrodes: the store has no readings of a yet\n",
    }
  })
}

test "a check needs a name, a whole time, a verdict and an exact offset" with scenarios {
  with_tool(() => {
    for operands in [
      "'' 2026-05-15T10:00:00Z passed",
      "A 2026-05-15 passed",
      "A 2026-05-15T10:00:00 passed",
      "A +012026-05-15T10:00:00Z passed",
      "A 2026-05-15T10:00:00Z",
      "A 2026-05-15T10:00:00Z passed 3",
      "A 2026-05-15T10:00:00Z failed",
      "A 2026-05-15T10:00:00Z failed 0.0001",
      "A 2026-05-15T10:00:00Z failed 1e15",
    ] {
      expect run_command("store check {operands}").exit_code == 2
    }

    expect read_file_bytes("store/journal.0") is none
  })
}

const corrections_header = "electrode,failed_check,offset_mv,readings,first_reading,last_reading\n"

test "each correction shows the readings that it touched" with scenarios {
  with_tool(() => {
    for command in [
      "import spring.csv",
      march_pass,
      may_failure,
      "check B 2026-01-01T00:00:00Z failed 2",
    ] {
      _ = output_of(command)
    }

    b_row = "B,2026-01-01T00:00:00Z,2.000,0,,\n"
    expect output_of("corrections")
      == corrections_header
        + "A,2026-05-15T10:00:00Z,-12.500,2,2026-04-01T08:00:00Z,2026-05-01T08:00:00Z\n"
        + b_row
    expect output_of("corrections --electrode B") == corrections_header + b_row
    expect output_of("touched A 2026-05-15T10:00:00Z") == list_header + """
      A,2026-04-01T08:00:00Z,-851.500,-12.500,-864.000,2026-05-15T10:00:00Z
      A,2026-05-01T08:00:00Z,-853.000,-12.500,-865.500,2026-05-15T10:00:00Z

      """
    expect output_of("touched B 2026-01-01T00:00:00Z") == list_header
  })
}

test "a pass that's entered late takes its readings back from a correction" with scenarios {
  with_tool(() => {
    _ = output_of("import spring.csv")
    _ = output_of(may_failure)
    expect column_of("touched A 2026-05-15T10:00:00Z", 2) == ["-850.000", "-851.500", "-853.000"]
    _ = output_of(march_pass)
    expect column_of("touched A 2026-05-15T10:00:00Z", 2) == ["-851.500", "-853.000"]
  })
}

test "only a failing check has touched readings" with scenarios {
  with_tool(() => {
    _ = output_of(march_pass)
    for at in ["2026-03-15T10:00:00Z", "2026-03-15T10:00:01Z"] {
      expect run_command("store touched A {at}") == refusal("A has no failing check at {at}")
    }

    for command in ["touched C 2026-03-15T10:00:00Z", "corrections --electrode C"] {
      expect run_command("store {command}") == refusal("the store has no electrode named C")
    }
  })
}

// A model, written from the spec's words. With so few names, days and values, steps often collide.
type Site = a | b
type Day = Int where 1 <= it <= 6
type Value = Int where -2 <= it <= 2
data Row { site: Site, day: Day, mv: Value }
data Visit { site: Site, day: Day, offset: Value? }
type Rows = List<Row> where it.size <= 4
type Step = load(Rows) | visit(Visit)
type Steps = List<Step> where it.size <= 12

type Model { rows: List<Row> = [], visits: List<Visit> = [] }

// Returns whether the step is accepted.
fn Model.take_step(edit self, step: Step) -> Bool {
  match step {
    :load(rows) => {
      both = @rows + rows
      if both.any(x => both.any(y => x.site == y.site and x.day == y.day and x.mv != y.mv)) {
        return false
      }

      for row in rows {
        if not @rows.has(row) { @rows.push(row) }
      }
    }
    :visit(visit) => {
      if @visits.has(visit) { return true }
      if @visits.any(other => other.site == visit.site and other.day == visit.day) { return false }
      @visits.push(visit)
    }
  }

  true
}

// The first failure after the row, unless the row is from before the last pass before that failure.
fn Model.failure_for(self, row: Row) -> Visit? {
  own = @visits.filter(visit => visit.site == row.site)
  failures = own.filter(visit => visit.offset is not none and visit.day > row.day)
  failure = try failures.min_by(visit => visit.day)
  passes = own.filter(visit => visit.offset is none and visit.day < failure.day)
  if passes.any(pass => row.day < pass.day) { none } else { failure }
}

fn noon(day: Int) -> Text { "2026-01-0{day}T12:00:00Z" }

fn Model.table_of(self, rows: [Row]) -> Text {
  var lines = Text(list_header)
  for row in rows.sorted_by(each_row => (Int(each_row.site), each_row.day)) {
    lines.add("{row.site.name},{noon(row.day)},{row.mv}.000,")
    if @failure_for(row) is some(failure) and failure.offset is some(offset) {
      lines.add("{offset}.000,{row.mv + offset}.000,{noon(failure.day)}\n")
    } else {
      lines.add(",{row.mv}.000,\n")
    }
  }

  lines
}

fn run_step(step: Step) -> CommandResult {
  match step {
    :load(rows) => {
      lines = rows.map(row => "{row.site.name},{noon(row.day)},{row.mv}\n")
      write_file("rows.csv", readings_header + lines.join(""))
      run_command("store import rows.csv")
    }
    :visit(visit) => {
      verdict: Text = if visit.offset is some(offset) { "failed {offset}" } else { "passed" }
      run_command("store check {visit.site.name} {noon(visit.day)} {verdict}")
    }
  }
}

test "the commands agree with a plain model" (steps: Steps, first: Day, last: Day) with scenarios {
  with_tool(() => {
    var model = Model {}
    for step in steps {
      expect run_step(step).exit_code == if model.take_step(step) { 0 } else { 1 }
    }

    if model.rows.is_empty() and model.visits.is_empty() {
      expect run_command("store list") == refusal("nothing has been stored in that folder")
      return
    }

    expect output_of("list") == model.table_of(model.rows)
    (low, high) = (min(first, last), max(first, last))
    expect output_of("list --from 2026-01-0{low} --to 2026-01-0{high}")
      == model.table_of(model.rows.filter(row => low <= row.day <= high))

    var summary = Text(corrections_header)
    for visit in model.visits.sorted_by(each_visit => (Int(each_visit.site), each_visit.day)) {
      offset = visit.offset else continue
      rows = model.rows.filter(row => model.failure_for(row) == visit)
      expect output_of("touched {visit.site.name} {noon(visit.day)}") == model.table_of(rows)
      days = rows.map(row => noon(row.day)).sorted()
      summary.add("{visit.site.name},{noon(visit.day)},{offset}.000,{rows.size},")
      summary.add("{days.first() else ""},{days.last() else ""}\n")
    }

    expect output_of("corrections") == summary
  })
}

// These run on a store that `fill_store` has prepared.
table Use | arguments: Str {
  summer  | "store import summer.csv"
  clash   | "store import clash.csv"
  failure | "store check A 2026-05-15T10:00:00Z failed -12.5"
  pass    | "store check A 2026-05-15T10:00:00Z passed"
  listing | "store list"
}

fn fill_store() {
  _ = output_of("import spring.csv")
  _ = output_of(march_pass)

  // A pass only shows in a listing if it takes readings back from a later failure.
  _ = output_of("check A 2026-06-15T10:00:00Z failed 4")
  write_file("summer.csv", "{spring}\nA,2026-05-02T08:00:00Z,-855\nC,2026-07-01T08:00:00Z,-700")
  write_file("clash.csv", "{readings_header}C,2026-07-01T08:00:00Z,-701")
}

const reads: List<Text> = ["store list", "store corrections"]

test "whatever fails, an import or a check is saved whole or not at all" with scenarios {
  command = each(Use.summer, :failure, :pass).arguments
  with_tool(() => {
    fill_store()
    check_all_or_nothing(command, reads: reads)
  })
}

test "an import that spans many disk blocks is saved whole or not at all" with scenarios {
  with_tool(() => {
    fill_store()
    rows = List.filled_by(900, i => "E{i % 3},{1100 + i}-01-01T00:00:00Z,{i}\n")
    write_file("long.csv", readings_header + rows.join(""))
    check_all_or_nothing("store import long.csv", reads: reads)
  })
}

test "a crash while the store is being created leaves no part of the import" with scenarios {
  with_tool(() => check_all_or_nothing("store import spring.csv", reads: reads))
}

test "two commands at once act as if one ran after the other" (first: Use, second: Use)
    with scenarios {
  with_tool(() => {
    fill_store()
    check_concurrent(first.arguments, second.arguments, reads: reads)
  })
}

test "two commands can create the store at once" with scenarios {
  with_tool(() => check_concurrent("store import spring.csv", "store {may_failure}", reads: reads))
}

test "a damaged journal is reported, and is neither read nor added to" with scenarios {
  with_tool(() => {
    fill_store()
    var damaged = journal_bytes()

    // The first position is in the import's record, and the second is in the last one.
    at = each(60, damaged.size - 25)
    damaged[at] ^= 1
    write_file("store/journal.0", damaged)
    for command in ["list", "corrections", may_failure, "import summer.csv"] {
      outcome = run_command("store {command}")
      expect outcome.exit_code == 3 and outcome.stdout == "" and outcome.stderr.contains("damaged")
    }

    expect journal_bytes() == damaged
  })
}

test "a store that has lost one of its files isn't taken for an empty one" with scenarios {
  with_tool(() => {
    fill_store()
    lost = each(0, 1)
    remove_file("store/journal.{lost}")
    expect run_command("store list") == CommandResult {
      exit_code: 3,
      stderr: "electrodes: journal.0 or journal.1 is missing from the store\n",
    }

    // The records are all in journal.0 here, so a change can only go on if that one is left.
    if lost == 0 {
      expect run_command("store {may_failure}").exit_code == 3
    } else {
      _ = output_of(may_failure)
      expect column_of("list", 4) == ["-850.000", "-864.000", "-865.500", "-900.000"]
    }
  })
}
