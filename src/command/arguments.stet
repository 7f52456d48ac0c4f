// The command line, and which function each command runs.
pub module

import cli
import time
import rules/electrode { Measured, Millivolts, Period, Target, Verdict }
import rules/history { Check, Name, Reason, Withdrawal }
import storage/journal
import ./changes
import ./reports
import ./times

// Keeps reference electrodes' readings in the folder STORE, and corrects them when a check fails.
data Arguments { store: cli.File, command: Command }
  where has_valid_name(command),
    "ELECTRODE can't be empty, start or end with a space, or hold a control character",
    has_valid_offset(command),
    "OFFSET has to be a number with at most 3 decimal places, and 15 digits before its point",
    has_verdict(command),
    "a check has to end in `passed` or `failed OFFSET`, and then any --reinstate",
    has_valid_reason(command),
    "REASON can't be empty, start or end with a space, or hold a control character",
    has_valid_span(command), "FIRST is after LAST"

type Command =
  // add the readings in a CSV file (electrode,time,potential_mv)
  | import_file(file: cli.File, Importing)
  // record `passed`, or `failed OFFSET` to add OFFSET mV to the readings since the previous check.
  // End with --reinstate to record a check that was withdrawn
  | check(
    electrode: cli.AnyText,
    time: times.Argument,
    outcome: Outcome,
    offset: cli.AnyText?,
    reinstate: cli.AnyText?,
  )
  // withdraw the check at TIME, so that the next one decides its readings
  | withdraw_check(electrode: cli.AnyText, time: times.Argument, reason: cli.AnyText)
  // withdraw the readings from time FIRST to time LAST, both included
  | withdraw_readings(
    electrode: cli.AnyText,
    first: times.Argument,
    last: times.Argument,
    reason: cli.AnyText,
  )
  // print corrected readings
  | list(Listing)
  // print each failing check, and the span of readings that it corrects
  | corrections(Selection)
  // print the readings that the failing check at TIME corrects
  | touched(electrode: cli.AnyText, time: times.Argument)
  // print every check that stands, whether it passed or failed
  | checks(Selection)
  // print each reading and check that has been withdrawn, with the reason
  | withdrawn(Selection)

// A name may start with a dash, so it's read as an AnyText, which can't have a `where` of its own.
fn has_valid_name(command: Command) -> Bool {
  command is not (:check(typed, _, _, _, _)
      | :withdraw_check(typed, _, _)
      | :withdraw_readings(typed, _, _, _))
    or Name.of(typed.text()) is not none
}

fn has_valid_reason(command: Command) -> Bool {
  command is not (:withdraw_check(_, _, typed) | :withdraw_readings(_, _, _, typed))
    or Reason.of(typed.text()) is not none
}

fn has_valid_span(command: Command) -> Bool {
  command is not :withdraw_readings(_, first, last, _) or first.at <= last.at
}

fn has_valid_offset(command: Command) -> Bool {
  command is not :check(_, _, :failed, some(typed), _) or offset_in(typed.text()) is not none
}

fn has_verdict(command: Command) -> Bool {
  command is not :check(_, _, outcome, offset, reinstate)
    or outcome.ending(offset, reinstate) is not none
}

// These are operands and not subcommands, which a `--` before the name would hide.
type Outcome = passed | failed

data Ending { verdict: Verdict, reinstates: Bool }

// A check's --reinstate is read as an operand. As an option it would be hidden by a `--` before the
// name, and would itself hide an electrode of that name.
fn Outcome.ending(self, first: cli.AnyText?, second: cli.AnyText?) -> Ending? {
  var words = [first, second].filter_map(word => word?.text())
  reinstates = words.last() == "--reinstate"
  if reinstates { _ = words.pop() }
  match (self, words[..]) {
    (:passed, []) => Ending { verdict: :passed, reinstates }
    (:failed, [offset]) => Ending { verdict: :failed(try offset_in(offset)), reinstates }
    else => none
  }
}

fn offset_in(typed: Str) -> Measured? { Measured.of(try Millivolts.read(typed)) }

data Importing {
  reinstate: Bool,  // treat withdrawn readings as new ones
}

data Selection {
  electrode: Text?,  // only this electrode
}

data Listing {
  electrode: Text?,   // only this electrode
  first: time.Date?,  // the first day, in UTC
  last: time.Date?,   // the last day, in UTC
} where are_in_order(first, last), "--from is after --to"

fn are_in_order(first: time.Date?, last: time.Date?) -> Bool {
  first is not some(start) or last is not some(end) or start <= end
}

fn Listing.period(self) -> Period {
  // It has exactly the times whose UTC date is in the range. Times that can be stored are those of
  // the years 0 to 9999.
  claim every at: Moment {
    if time.min_millis <= at.ms() <= time.max_millis {
      result.covers(at)
        == ((@first is not some(first) or first <= time.date(at))
          and (@last is not some(last) or time.date(at) <= last))
    }
  }

  Period {
    start: @first.map(day => day.start_of_day()),
    end: @last.map(day => day.start_of_day() + 24h),
  }
}

Arguments is cli.Cli { store as "STORE", command as "COMMAND" }
Command is cli.Cli { import_file as "import" }
Importing is cli.Cli
Selection is cli.Cli { electrode as "--electrode NAME" }

Listing is cli.Cli {
  electrode as "--electrode NAME", first as "--from DATE", last as "--to DATE"
}

// Runs the command that the arguments name, and returns the exit code.
pub fn run() -> u8 {
  arguments = cli.read<Arguments>("electrodes", reject_repeats: true) catch e {
    return cli.report(e)
  }

  dispatch(arguments.store.path(), arguments.command) catch failure { return failure.report() }
  0
}

fn dispatch(store: Path, command: Command) {
  // A report never changes the store.
  claim if command is :list(_) | :corrections(_) | :touched(_, _) | :checks(_) | :withdrawn(_) {
    journal.commit never called
  }

  claim if command is :list(listing) {
    reports.list(store, listing.electrode, listing.period()) called
  }

  match command {
    :import_file(file, importing) => changes.import_file(store, file, importing.reinstate)
    :check(typed, checked, outcome, offset, reinstate) => {
      ending = outcome.ending(offset, reinstate) else panic("it was checked with the arguments")
      check = Check { electrode: name_in(typed), at: checked.at, verdict: ending.verdict }
      changes.record_check(store, check, ending.reinstates)
    }
    :withdraw_check(electrode, checked, reason) =>
      changes.withdraw(store, withdrawal_of(electrode, :check(checked.at), reason))
    :withdraw_readings(electrode, first, last, reason) =>
      changes.withdraw(store, withdrawal_of(electrode, :readings(first.at, last.at), reason))
    :list(listing) => reports.list(store, listing.electrode, listing.period())
    :corrections(selection) => reports.corrections(store, selection.electrode)
    :touched(electrode, checked) => reports.touched(store, electrode.text(), checked.at)
    :checks(selection) => reports.checks(store, selection.electrode)
    :withdrawn(selection) => reports.withdrawn(store, selection.electrode)
  }
}

fn name_in(typed: cli.AnyText) -> Name {
  Name.of(typed.text()) else panic("the name was checked with the arguments")
}

fn withdrawal_of(electrode: cli.AnyText, target: Target, typed_reason: cli.AnyText) -> Withdrawal {
  reason = Reason.of(typed_reason.text()) else panic("the reason was checked with the arguments")
  Withdrawal { electrode: name_in(electrode), target, reason }
}
