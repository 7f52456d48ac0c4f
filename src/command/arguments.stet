// The command line, and which function each command runs.
pub module

import cli
import system
import time
import rules/electrode { Measured, Period, Target, Verdict, parse_measured }
import rules/history { Check, Name, Reason, Withdrawal }
import rules/label { label_rule }
import storage/journal
import ./changes
import ./failure { Failure }
import ./reports
import ./times

// Keeps reference electrodes' readings in the folder STORE, and corrects them when a check fails.
data Arguments { store: cli.File, command: Command }

type Command =
  // add the readings in a CSV file (electrode,time,potential_mv)
  | import_file(file: cli.File, Importing)
  // record `passed`, or `failed OFFSET` to add OFFSET mV to the readings since the previous check.
  // End with --reinstate to record a check that was withdrawn
  | check(
    electrode: cli.AnyText,
    time: times.Argument,
    outcome: Outcome,
    offset: cli.AnyText?,
    reinstate: cli.AnyText?,
  )
  // withdraw the check at TIME, so that the next one decides its readings
  | withdraw_check(electrode: cli.AnyText, time: times.Argument, reason: cli.AnyText)
  // withdraw the readings from time FIRST to time LAST, both included
  | withdraw_readings(
    electrode: cli.AnyText,
    first: times.Argument,
    last: times.Argument,
    reason: cli.AnyText,
  )
  // print corrected readings
  | list(Listing)
  // print each failing check, and the span of readings that it corrects
  | corrections(Selection)
  // print the readings that the failing check at TIME corrects
  | touched(electrode: cli.AnyText, time: times.Argument)
  // print every check that stands, whether it passed or failed
  | checks(Selection)
  // print each reading and check that has been withdrawn, with the reason
  | withdrawn(Selection)

// These are operands and not subcommands, which a `--` before the name would hide.
type Outcome = passed | failed

data Importing {
  reinstate: Bool,  // treat withdrawn readings as new ones
}

data Selection {
  electrode: Text?,  // only this electrode
}

data Listing {
  electrode: Text?,   // only this electrode
  first: time.Date?,  // the first day, in UTC
  last: time.Date?,   // the last day, in UTC
} where are_in_order(first, last), "--from is after --to"

fn are_in_order(first: time.Date?, last: time.Date?) -> Bool {
  first is not some(start) or last is not some(end) or start <= end
}

fn Listing.period(self) -> Period {
  // It has exactly the times whose UTC date is in the range. Times that can be stored are those of
  // the years 0 to 9999.
  claim every at: Moment {
    if time.min_millis <= at.ms() <= time.max_millis {
      result.covers(at)
        == ((@first is not some(first) or first <= time.date(at))
          and (@last is not some(last) or time.date(at) <= last))
    }
  }

  Period {
    start: @first.map(day => day.start_of_day()),
    end: @last.map(day => day.start_of_day() + 24h),
  }
}

Arguments is cli.Cli { store as "STORE", command as "COMMAND" }
Command is cli.Cli { import_file as "import" }
Importing is cli.Cli
Selection is cli.Cli { electrode as "--electrode NAME" }

Listing is cli.Cli {
  electrode as "--electrode NAME", first as "--from DATE", last as "--to DATE"
}

// Runs the command that the arguments name, and returns the exit code.
pub fn run() -> u8 {
  arguments = cli.read<Arguments>("electrodes", reject_repeats: true) catch e {
    return cli.report(e)
  }

  dispatch(arguments.store.path(), arguments.command) catch e {
    return match e {
      cli.Error(mistake) => cli.report(mistake)
      Failure(failure) => failure.report()
    }
  }

  0
}

// Reads the operands that `cli` left as text, and then runs the command.
fn dispatch(store: Path, command: Command) {
  // A report never changes the store.
  claim if command is :list(_) | :corrections(_) | :touched(_, _) | :checks(_) | :withdrawn(_) {
    journal.commit never called
  }

  claim if command is :list(listing) {
    reports.list(store, listing.electrode, listing.period()) called
  }

  match command {
    :import_file(file, importing) => changes.import_file(store, file, importing.reinstate)
    :check(typed, checked, outcome, offset, reinstate) => {
      electrode = read_name(typed)
      ending = read_ending(outcome, [offset, reinstate].filter_map(word => word?.text()))
      check = Check { electrode, at: checked.at, verdict: ending.verdict }
      changes.record_check(store, check, ending.reinstates)
    }
    :withdraw_check(electrode, checked, reason) =>
      changes.withdraw(store, read_withdrawal(electrode, :check(checked.at), reason))
    :withdraw_readings(electrode, first, last, reason) =>
      changes.withdraw(store, read_withdrawal(electrode, :readings(first.at, last.at), reason))
    :list(listing) => reports.list(store, listing.electrode, listing.period())
    :corrections(selection) => reports.corrections(store, selection.electrode)
    :touched(electrode, checked) => reports.touched(store, electrode.text(), checked.at)
    :checks(selection) => reports.checks(store, selection.electrode)
    :withdrawn(selection) => reports.withdrawn(store, selection.electrode)
  }
}

fn invalid(message: LogLine) -> cli.Error { cli.invalid("electrodes", message) }

// A name may start with a dash, so it's taken as an AnyText, which can't have a `where` of its own.
fn read_name(typed: cli.AnyText) -> Name {
  Name.of(typed.text()) else fail not_a_label("ELECTRODE")
}

fn not_a_label(operand: Str) -> cli.Error {
  invalid(system.unquoted_line("{operand} {label_rule}"))
}

fn read_withdrawal(
  typed_name: cli.AnyText,
  target: Target,
  typed_reason: cli.AnyText,
) -> Withdrawal {
  electrode = read_name(typed_name)
  reason = Reason.of(typed_reason.text()) else fail not_a_label("REASON")
  if target is :readings(first, last) and first > last { fail invalid("FIRST is after LAST") }
  Withdrawal { electrode, target, reason }
}

data Ending { verdict: Verdict, reinstates: Bool }

// Reads the words after a check's outcome. Its --reinstate is one of them, since as an option it
// would be hidden by a `--` before the name, and would itself hide an electrode of that name.
fn read_ending(outcome: Outcome, words: [Text]) -> Ending {
  (verdict, rest) = match (outcome, words) {
    (:passed, _) => (Verdict.passed, words)
    (:failed, [offset, ..]) => (Verdict.failed(read_offset(offset)), words[1..])
    (:failed, []) => fail wrong_ending()
  }

  match rest {
    [] => Ending { verdict, reinstates: false }
    ["--reinstate"] => Ending { verdict, reinstates: true }
    else => fail wrong_ending()
  }
}

fn wrong_ending() -> cli.Error {
  invalid("a check has to end in `passed` or `failed OFFSET`, and then any --reinstate")
}

fn read_offset(typed: Str) -> Measured {
  parse_measured(typed) else fail invalid(
    "OFFSET has to be a number with at most 3 decimal places, and 15 digits before its point"
  )
}
