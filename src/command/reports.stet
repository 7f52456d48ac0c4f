// The commands that print from the store, as CSV.
import csv
import error
import io
import rules/electrode { CorrectedReading, Correction, Entry, Period, Verdict }
import rules/history { History, finds, spelling_among }
import storage/journal
import ./failure { Failure, ambiguous, no_store }
import ./times

const readings_header = "electrode,time,raw_mv,offset_mv,corrected_mv,failed_check\n"
const corrections_header = "electrode,failed_check,offset_mv,readings,first_reading,last_reading\n"
const checks_header = "electrode,time,outcome,offset_mv\n"
const withdrawn_header = "electrode,time,kind,potential_mv,offset_mv,status,reason\n"

// Prints the corrected readings in a period, of one electrode or of all.
pub fn list(store: Path, only: Text?, period: Period) {
  history = load_standing(store)
  names = chosen_names(history, only)
  print(add => {
    add(readings_header)
    for name in names {
      cell = text_cell(name)
      for reading in history.electrodes[name].corrected(period) { add(reading_row(cell, reading)) }
    }
  })
}

// Prints a row for each failing check, with the span of readings that it corrects.
pub fn corrections(store: Path, only: Text?) {
  history = load_standing(store)
  names = chosen_names(history, only)
  print(add => {
    add(corrections_header)
    for name in names {
      electrode = history.electrodes[name]
      for correction in electrode.corrections() {
        add(correction_row(text_cell(name), correction, electrode.touched_by(correction)))
      }
    }
  })
}

// Prints the readings that one failing check corrects.
pub fn touched(store: Path, typed: Str, checked_at: Moment) {
  history = load_standing(store)
  name = stored_name(history.standing_names(), typed)
  electrode = history.electrodes[name]
  some(:failed(offset)) = electrode.checks.get(checked_at)
    else fail Failure.refused("{name} has no failing check at {times.text(checked_at)}")

  readings = electrode.touched_by(Correction { checked_at, offset })
  cell = text_cell(name)
  print(add => {
    add(readings_header)
    for reading in readings { add(reading_row(cell, reading)) }
  })
}

// Prints every check that stands, of one electrode or of all.
pub fn checks(store: Path, only: Text?) {
  history = load_standing(store)
  names = chosen_names(history, only)
  print(add => {
    add(checks_header)
    for name in names {
      cell = text_cell(name)
      for (at, verdict) in history.electrodes[name].checks.pairs() {
        add(check_row(cell, at, verdict))
      }
    }
  })
}

// Prints a row for each reading or check of each withdrawal, of one electrode or of all.
pub fn withdrawn(store: Path, only: Text?) {
  history = load(store)
  chosen = only.map(typed => stored_name(history.held_names(), typed))
  statuses = history.statuses()
  print(add => {
    add(withdrawn_header)
    for number, taken in history.withdrawn {
      if chosen is some(name) and name != taken.electrode { continue }
      (electrode, reason) = (text_cell(taken.electrode), text_cell(taken.reason))
      for index, entry in taken.entries {
        add("{electrode},{entry_cells(entry)},{statuses[number][index].name},{reason}\n")
      }
    }
  })
}

fn entry_cells(entry: Entry) -> Text {
  match entry.value {
    :reading(raw) => "{times.text(entry.at)},reading,{raw},"
    :check(:passed) => "{times.text(entry.at)},passed,,"
    :check(:failed(offset)) => "{times.text(entry.at)},failed,,{offset}"
  }
}

fn check_row(electrode_cell: Str, at: Moment, verdict: Verdict) -> Text {
  match verdict {
    :passed => "{electrode_cell},{times.text(at)},passed,\n"
    :failed(offset) => "{electrode_cell},{times.text(at)},failed,{offset}\n"
  }
}

fn correction_row(
  electrode_cell: Str,
  correction: Correction,
  readings: [CorrectedReading],
) -> Text {
  start = "{electrode_cell},{times.text(correction.checked_at)},{correction.offset},{readings.size}"
  (some(first), some(last)) = (readings.first(), readings.last()) else return "{start},,\n"
  "{start},{times.text(first.at)},{times.text(last.at)}\n"
}

fn reading_row(electrode_cell: Str, reading: CorrectedReading) -> Text {
  start = "{electrode_cell},{times.text(reading.at)},{reading.raw}"
  correction = reading.correction else return "{start},,{reading.value()},\n"
  "{start},{correction.offset},{reading.value()},{times.text(correction.checked_at)}\n"
}

// Only a name or a reason can need quotes, or run as a spreadsheet's formula. Given whole rows, the
// writer would quote every cell of a row that has a negative potential, and nearly all rows do.
fn text_cell(text: Str) -> Text {
  var writer = csv.Writer.for_people(',', line_ending: :lf)
  writer.write_cell(text)
  writer.take_text().trim_suffix("\n")
}

fn chosen_names(history: History, only: Text?) -> List<Text> {
  claim fails
    == (only is some(typed) and not any name: Text { finds(history.standing_names(), typed, name) })
  claim if succeeds {
    every name: Text {
      result.has(name)
        == (history.electrodes.has(name)
          and (only is not some(typed) or finds(history.standing_names(), typed, name)))
    }
  }

  claim if succeeds {
    every i in 1..result.size { result[i - 1] < result[i] }
  }

  typed = only else return history.electrodes.keys().sorted()
  [stored_name(history.standing_names(), typed)]
}

fn stored_name(names: Set<Text>, typed: Str) -> Text fails Failure {
  claim fails == not any name: Text { finds(names, typed, name) }
  claim if succeeds {
    every name: Text { finds(names, typed, name) == (name == result) }
  }

  name = spelling_among(names, typed) catch e { fail ambiguous(e) }
  if not names.has(name) { fail unknown_electrode(typed) }
  name
}

// An unknown name is refused, so that a typo doesn't look like an electrode with no readings.
fn unknown_electrode(name: Str) -> Failure { :refused("the store has no electrode named {name}") }

// A store with nothing standing is refused, as one that was given nothing is.
fn load_standing(store: Path) -> History fails Failure {
  history = load(store)
  if history.electrodes.is_empty() { fail no_store() }
  history
}

fn load(store: Path) -> History fails Failure {
  journal.load(store) catch e {
    fail match e {
      journal.NoStore(_) => no_store()
      io.Error(problem) => Failure.broken(problem.unquoted())
      error.Error(problem) => Failure.broken(problem.operator_message())
    }
  }
}

fn print(fill: fn(fn([u8]) fails io.Error) fails io.Error) fails Failure {
  io.with_stdout(fill) catch e {
    fail Failure.broken("the output is incomplete: {e.unquoted()}")
  }
}
