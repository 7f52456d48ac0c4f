// Every electrode's readings and checks. They change only through `History.apply`, whether a change
// comes from a command or from the journal.
pub module

part names, withdrawals

import bytes { Bytes }
import unicode
import ./electrode { Electrode, Entry, Measured, Target, Verdict }
import ./label { is_label }

pub data Reading { at: Moment, raw: Measured }
pub data Series { electrode: Name, readings: List<Reading> }
pub data Check { electrode: Name, at: Moment, verdict: Verdict }
pub type Change = imported(List<Series>) | checked(Check) | withdrew(Withdrawal)

pub Change is Bytes { is_saved = true }

pub fn Reading.entry(self) -> Entry { Entry { at: @at, value: :reading(@raw) } }
pub fn Check.entry(self) -> Entry { Entry { at: @at, value: :check(@verdict) } }

pub spec fn Series.gives(self, name: Str, at: Moment, raw: Measured) -> Bool {
  @electrode == name and any reading in @readings { reading.at == at and reading.raw == raw }
}

pub spec fn Change.gives_reading(self, name: Str, at: Moment, raw: Measured) -> Bool {
  self is :imported(all) and any series in all { series.gives(name, at, raw) }
}

pub spec fn Change.gives_check(self, name: Str, at: Moment, verdict: Verdict) -> Bool {
  self is :checked(check)
    and check.electrode == name
    and check.at == at
    and check.verdict == verdict
}

pub spec fn Change.gives(self, name: Str, entry: Entry) -> Bool {
  match entry.value {
    :reading(raw) => @gives_reading(name, entry.at, raw)
    :check(verdict) => @gives_check(name, entry.at, verdict)
  }
}

pub spec fn Change.has_two_values(self) -> Bool {
  any name: Text, at: Moment, raw: Measured, other: Measured {
    @gives_reading(name, at, raw) and @gives_reading(name, at, other) and other != raw
  }
}

// A change gave a second, different value for one electrode and time, would withdraw something that
// was never there, or would bring back a withdrawn check.
pub type Conflict =
  | reading(electrode: Text, given: Reading, stored: Measured)
  | check(given: Check, stored: Verdict)
  | nothing_there(Withdrawal)
  | withdrawn(Check)

pub type History {
  pub readonly electrodes: Map<Text, Electrode>,  // What stands.
  pub readonly withdrawn: List<Withdrawn>,        // In the order of the withdrawals.
}
  // An electrode is only known by the readings and checks that stand.
  claim every _, electrode in @electrodes { electrode.readings.size + electrode.checks.size > 0 }

pub fn History.new() -> History {
  claim result.electrodes.is_empty() and result.withdrawn.is_empty()

  History { electrodes: Map(), withdrawn: [] }
}

// It has never held anything.
pub fn History.is_empty(self) -> Bool { @electrodes.is_empty() and @withdrawn.is_empty() }

pub fn History.raw(self, name: Str, at: Moment) -> Measured? {
  electrode = try @electrodes.get(name)
  electrode.readings.get(at)
}

pub fn History.verdict(self, name: Str, at: Moment) -> Verdict? {
  electrode = try @electrodes.get(name)
  electrode.checks.get(at)
}

// How many times a reading or a check has been stored or withdrawn. Every change adds to it, so it
// shows whether one has been lost. What's withdrawn was stored first, and so counts twice.
pub spec fn History.size(self) -> Int {
  @electrodes.values().sum(electrode => electrode.readings.size + electrode.checks.size)
    + 2 * @withdrawn.sum(withdrawn => withdrawn.entries.size)
}

// Works out `size` without copying the electrodes.
pub fn History.count(self) -> Int {
  claim result == @size()

  var count = 0
  for _, electrode in @electrodes { count += electrode.readings.size + electrode.checks.size }
  count + 2 * @withdrawn.sum(withdrawn => withdrawn.entries.size)
}

// Everything that the change gives is stored already, or all that it would take is withdrawn.
pub spec fn History.is_repeat_in_replay(self, change: Change) -> Bool {
  match change {
    :checked(check) => @verdict(check.electrode, check.at) == check.verdict
    :imported(all) => every series in all {
      every reading in series.readings { @raw(series.electrode, reading.at) == reading.raw }
    }
    :withdrew(withdrawal) => not @has_standing(withdrawal.electrode, withdrawal.target)
      and @has_withdrawn(withdrawal.electrode, withdrawal.target)
  }
}

// A replay takes a change unless it would give one electrode two values for the same time, whether
// the other is stored already or is in the same import, or would withdraw what was never there.
pub spec fn History.accepts_in_replay(self, change: Change) -> Bool {
  match change {
    :checked(check) =>
      @verdict(check.electrode, check.at) is not some(stored) or stored == check.verdict
    :imported(_) => every name: Text, at: Moment, raw: Measured, other: Measured {
      if change.gives_reading(name, at, raw)
          and (@raw(name, at) == other or change.gives_reading(name, at, other)) {
        other == raw
      }
    }
    :withdrew(withdrawal) => @has_standing(withdrawal.electrode, withdrawal.target)
      or @has_withdrawn(withdrawal.electrode, withdrawal.target)
  }
}

// Leaves out of an import the readings that are stored already, since a logger's downloads overlap.
pub fn History.without_repeats(self, change: Change) -> Change {
  // Nothing else is left out.
  claim if change is not :imported(_) { result == change }
  claim if change is :imported(all) {
    result is :imported(fresh) and fresh.size == all.size and every i in 0..all.size {
      fresh[i].electrode == all[i].electrode and every reading in all[i].readings {
        fresh[i].readings.has(reading) or @raw(all[i].electrode, reading.at) == reading.raw
      }
    }
  }

  // Nothing is added, and no stored reading is left in.
  claim every name: Text, at: Moment, raw: Measured {
    result.gives_reading(name, at, raw)
      == (change.gives_reading(name, at, raw) and @raw(name, at) != raw)
  }

  match change {
    :checked(_) | :withdrew(_) => change
    :imported(all) => :imported(all.map(series => Series {
      electrode: series.electrode,
      readings: series.readings.filter(
        reading => @raw(series.electrode, reading.at) != reading.raw
      ),
    }))
  }
}

// Applies a change, and returns how many readings or checks it added or withdrew. After a conflict,
// part of an import may have been applied, so the history must be thrown away.
pub fn History.apply(edit self, change: Change) -> Int fails Conflict {
  // It only refuses a second value for one time, or a withdrawal of what was never there.
  claim succeeds == (old self).accepts_in_replay(change)

  // No change alters or loses a reading or check that stands, unless it withdraws that very one.
  claim every name: Text, entry: Entry {
    if (old self).stands(name, entry) { @stands(name, entry) == not change.takes(name, entry) }
  }

  // Nothing is stored that the change didn't give.
  claim every name: Text, entry: Entry {
    if @stands(name, entry) { (old self).stands(name, entry) or change.gives(name, entry) }
  }

  claim if succeeds {
    every name: Text, entry: Entry {
      if change.gives(name, entry) { @stands(name, entry) }
    }
  }

  // A withdrawal keeps what it took, with the reason, and nothing else touches that list.
  claim if succeeds and result > 0 and change is :withdrew(withdrawal) {
    @withdrawn.last() is some(taken)
      and @withdrawn == old @withdrawn + [taken]
      and taken.records(withdrawal, old self)
      and taken.entries.size == result
  } else {
    @withdrawn == old @withdrawn
  }

  claim every name: Text, entry: Entry {
    @was_taken(name, entry)
      == ((old self).was_taken(name, entry)
        or ((old self).stands(name, entry) and change.takes(name, entry)))
  }

  claim @keeps_spellings(old self, change)

  // The count is exactly how much the history grew by.
  claim if succeeds { result == @size() - (old self).size() }

  // A change is only journaled if it added something, so one that didn't must have had no effect.
  claim if succeeds {
    result >= 0 and (result == 0) == (old self).is_repeat_in_replay(change)
  }

  claim if succeeds and result == 0 { identical(self, old self) }

  // A check leaves the other electrodes exactly as they were.
  claim if change is :checked(check) {
    every name: Text {
      name == check.electrode or identical(@electrodes.get(name), (old @electrodes).get(name))
    }
  }

  // An import stores every one of its readings. The claims above imply it, but their proofs need
  // it.
  claim if succeeds and change is :imported(all) {
    every series in all {
      every reading in series.readings { @raw(series.electrode, reading.at) == reading.raw }
    }
  }

  match change {
    :checked(check) => if @add_check(check) { 1 } else { 0 }
    :imported(all) => {
      var added = 0
      for series in all {
        invariant every name: Text, at: Moment {
          @raw(name, at) == (old self).raw(name, at)
            or ((old self).raw(name, at) is none
              and @raw(name, at) is some(raw)
              and change.gives_reading(name, at, raw))
        }

        added += @add_series(series)
      }

      added
    }
    :withdrew(withdrawal) => @withdraw(withdrawal)
  }
}

// Returns how many of the readings were new.
fn History.add_series(edit self, series: Series) -> Int {
  claim identical(@withdrawn, old @withdrawn)
  claim every name: Text {
    if (old @electrodes).has(name) { @electrodes.has(name) }
  }

  claim every name: Text, at: Moment { @verdict(name, at) == (old self).verdict(name, at) }
  claim every name: Text, at: Moment {
    @raw(name, at) == (old self).raw(name, at)
      or ((old self).raw(name, at) is none
        and @raw(name, at) is some(raw)
        and series.gives(name, at, raw))
  }

  claim if succeeds {
    every reading in series.readings { @raw(series.electrode, reading.at) == reading.raw }
  }

  claim if fails {
    any reading in series.readings {
      @raw(series.electrode, reading.at) is some(stored) and stored != reading.raw
    }
  }

  claim if succeeds { result >= 0 and result == @size() - (old self).size() }
  claim if succeeds and result == 0 { identical(self, old self) }

  claim if succeeds and result > 0 {
    any reading in series.readings { (old self).raw(series.electrode, reading.at) is none }
  }

  var added = 0
  for reading in series.readings {
    if @add_reading(series.electrode, reading) { added += 1 }
  }

  added
}

// Returns whether the reading was new.
fn History.add_reading(edit self, name: Str, reading: Reading) -> Bool {
  claim if succeeds and not result { identical(self, old self) }
  claim if succeeds {
    @size() == (old self).size() + if result { 1 } else { 0 }
  }

  edit electrode = @electrodes.get_or_insert_by(name, () => Electrode.new())
  stored = electrode.add_reading(reading.at, reading.raw) else return true
  if stored != reading.raw { fail Conflict.reading(name, reading, stored) }
  false
}

// Returns whether the check was new.
fn History.add_check(edit self, check: Check) -> Bool {
  if @verdict(check.electrode, check.at) is some(stored) {
    if stored != check.verdict { fail Conflict.check(check, stored) }
    return false
  }

  edit electrode = @electrodes.get_or_insert_by(check.electrode, () => Electrode.new())
  _ = electrode.add_check(check.at, check.verdict)
  true
}

// Applying the same check twice changes nothing the second time.
pub fn second_check_changes_nothing(take history: History, check: Check) -> ProofOnly<Bool> {
  claim result

  var once = history
  _ = once.apply(:checked(check)) catch _ { return proof_only(true) }
  var twice = copy once
  added = twice.apply(:checked(check)) catch _ { return proof_only(false) }
  proof_only(added == 0 and identical(twice, once))
}
