// The commands that change the store.
import cli
import error
import io
import rules/electrode { Correction, Entry, Verdict }
import rules/history {
  AmbiguousName, Change, Check, ConfusableName, Conflict, History, StrayCheck, Withdrawal,
}
import storage/journal
import ./failure { Failure, ambiguous, no_store }
import ./logger_file
import ./times

pub fn import_file(store: Path, file: cli.File, reinstates: Bool) {
  // An import is only confirmed once all that was read from the file has been committed.
  claim before Console.print(_) {
    last logger_file.parse(_) returned all
      and journal.commit(store, :imported(all), reinstates) returned _
  }

  // A file never reaches the store if it's cut anywhere but at the end of a line, or if any part of
  // it has been zeroed.
  claim before journal.commit(_, _, _) {
    last io.read(_) returned contents and contents.last() == '\n' and not contents.has(0)
  }

  claim journal.commit.calls.size <= 1
  claim if succeeds { Console.print called }

  contents = io.read(file.path()) catch e { fail Failure.broken(e.unquoted()) }
  all = logger_file.parse(contents) catch bad {
    fail Failure.refused("{file.text()}, line {bad.line}: {bad.problem}. Nothing was imported")
  }

  rows = all.sum(series => series.readings.size)
  committed = commit(store, :imported(all), reinstates)
  for name in committed.new_names { io.print_error("electrodes: {name} is new to the store") }
  if committed.held_back > 0 {
    io.print_error(
      "electrodes: skipped {committed.held_back.with_noun("row that equals", "rows that equal")} a withdrawn reading. Add --reinstate to bring withdrawn readings back"
    )
  }

  added = committed.affected
  Console.print(
    "imported {added.with_noun("reading", "readings")}, and skipped {(rows - added).with_noun("repeat", "repeats")}"
  )
}

pub fn record_check(store: Path, typed: Check, reinstates: Bool) {
  // A check is only confirmed once it has been committed.
  claim before Console.print(_) {
    journal.commit(store, :checked(typed), reinstates) returned _
  }

  claim journal.commit.calls.size <= 1
  claim if succeeds { Console.print called }

  committed = commit(store, :checked(typed), reinstates)
  :checked(check) = committed.change else panic("only the name can differ")
  electrode = committed.history.electrodes[check.electrode]
  if electrode.readings.is_empty() {
    io.print_error("electrodes: the store has no readings of {check.electrode} yet")
  }

  status = if committed.affected > 0 { "recorded" } else { "already recorded" }
  summary =
    "{status}: at {times.text(check.at)}, {check.electrode} {describe_verdict(check.verdict)}"
  match check.verdict {
    :passed => Console.print(summary)
    :failed(offset) => {
      touched = electrode.touched_by(Correction { checked_at: check.at, offset })
      Console.print("{summary}, which corrects {touched.size.with_noun("reading", "readings")}")
    }
  }
}

pub fn withdraw(store: Path, typed: Withdrawal) {
  // A withdrawal is only confirmed once it has been committed.
  claim before Console.print(_) { journal.commit(store, :withdrew(typed), false) returned _ }

  claim journal.commit.calls.size <= 1
  claim if succeeds { Console.print called }

  committed = commit(store, :withdrew(typed), reinstates: false)
  if committed.affected == 0 { return Console.print("already withdrawn") }

  :withdrew(withdrawal) = committed.change else panic("only the name can differ")
  name = withdrawal.electrode
  match withdrawal.target {
    :readings(_, _) =>
      Console.print("withdrew {committed.affected.with_noun("reading", "readings")} of {name}")
    :check(at) => {
      changed = count_changed_by_last_withdrawal(committed.history).with_noun("reading", "readings")
      Console.print("withdrew the check of {name} at {times.text(at)}, which changes {changed}")
    }
  }
}

fn count_changed_by_last_withdrawal(history: History) -> Int {
  withdrawn = history.withdrawn.last() else panic("a check has just been withdrawn")
  [Entry { at, value: :check(verdict) }] = withdrawn.entries else panic("it took only that check")
  electrode = history.electrodes.get(withdrawn.electrode) else return 0
  electrode.changed_without(at, verdict).size
}

fn commit(store: Path, take change: Change, reinstates: Bool) -> journal.Committed fails Failure {
  journal.commit(store, change, reinstates) catch e {
    fail match e {
      Conflict(conflict) => Failure.refused("{describe_conflict(conflict)}. Nothing was changed")
      AmbiguousName(name) => ambiguous(name)
      StrayCheck(stray) => Failure.refused("{describe_stray(stray)}. Nothing was changed")
      ConfusableName(confusable) =>
        Failure.refused("{describe_confusable(confusable.name)}. Nothing was changed")
      journal.NoStore(_) => no_store()
      io.Error(problem) => Failure.broken(problem.unquoted())
      error.Error(problem) => Failure.broken(describe_journal_error(problem))
      journal.NeedsRoom(_) =>
        Failure.broken("the disk needs room for a copy of the journal, to recover from a crash")
    }
  }
}

fn describe_journal_error(problem: error.Error) -> Text {
  outcome = if problem.had_no_effect() {
    "wasn't saved"
  } else {
    "may have been saved, and is safe to repeat"
  }

  "the change {outcome}: {problem.operator_message()}"
}

fn describe_stray(stray: StrayCheck) -> Text {
  verb = if stray.spellings.size == 1 { "has" } else { "have" }
  "{stray.electrode} has no readings, but {stray.spellings.join(" and ")} {verb}. "
    + "Type the name exactly as it's stored with the readings"
}

fn describe_confusable(name: Str) -> Text {
  spelling = name.char_list().map(char => {
    if Int(char) < 128 { "{char}" } else { "<U+{Int(char).hex(4).upper_ascii()}>" }
  })

  "the name {name} is spelled {spelling.join("")}, and could pass for another. "
    + "Retype it with no invisible characters, special spaces or separate accents"
}

fn describe_conflict(conflict: Conflict) -> Text {
  match conflict {
    :reading(electrode, given, stored) =>
      "{electrode} can't read both {stored} and {given.raw} mV at {times.text(given.at)}"
    :check(given, stored) => "{given.electrode} already has a check at {times.text(given.at)}, which {describe_verdict(stored)}"
    :withdrawn(check) => "that check of {check.electrode} at {times.text(check.at)} was withdrawn. Add --reinstate to bring it back"
    :nothing_there(withdrawal) => match withdrawal.target {
      :readings(first, last) =>
        "{withdrawal.electrode} has no readings from {times.text(first)} to {times.text(last)}"
      :check(at) => "{withdrawal.electrode} has no check at {times.text(at)}"
    }
  }
}

fn describe_verdict(verdict: Verdict) -> Text {
  match verdict {
    :passed => "passed"
    :failed(offset) => "failed with an offset of {offset} mV"
  }
}
