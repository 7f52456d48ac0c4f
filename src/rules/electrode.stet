// One field electrode's readings and checks, and the rule that corrects them.
//
// Only raw readings are kept. A corrected value is worked out from the checks whenever it's asked
// for, so nothing can be half corrected, and the order in which things were entered doesn't matter.
pub module

import sorted { SortedMap }

pub type Millivolts = Decimal(3)

// A raw potential or an offset. The range is only there so that their sum can't overflow.
pub type Measured = Millivolts where -1_000_000_000_000_000 < it < 1_000_000_000_000_000

// Returns none if the text isn't a number, or is too large or too fine. It's never rounded.
pub fn parse_measured(text: Str) -> Measured? { Measured.of(try Millivolts.read(text)) }

// What a check against the master electrode found. A failing one holds the offset to add.
pub type Verdict = passed | failed(offset: Measured)

// A failing check, as it applies to readings.
pub data Correction { checked_at: Moment, offset: Measured }

pub type Electrode {
  pub readonly readings: SortedMap<Moment, Measured>,
  pub readonly checks: SortedMap<Moment, Verdict>,
}
  claim @readings.is_valid() and @checks.is_valid()

pub fn Electrode.new() -> Electrode {
  claim every at: Moment { not result.readings.has(at) and not result.checks.has(at) }

  Electrode { readings: SortedMap.new(), checks: SortedMap.new() }
}

// Stores a reading, unless there's one for that time already. In that case it returns that one.
pub fn Electrode.add_reading(edit self, at: Moment, raw: Measured) -> Measured? {
  claim result == (old self).readings.get(at)
  claim if result is none { @readings.get(at) == raw } else { identical(self, old self) }
  claim every other: Moment {
    other == at or @readings.get(other) == (old self).readings.get(other)
  }

  claim @readings.size == old @readings.size + if result is none { 1 } else { 0 }
  claim identical(@checks, old @checks)

  if @readings.get(at) is some(stored) { return stored }
  _ = @readings.put(at, raw)
  none
}

// Stores a check, unless there's one for that time already. In that case it returns its verdict.
pub fn Electrode.add_check(edit self, at: Moment, verdict: Verdict) -> Verdict? {
  claim result == (old self).checks.get(at)
  claim if result is none { @checks.get(at) == verdict } else { identical(self, old self) }
  claim every other: Moment {
    other == at or @checks.get(other) == (old self).checks.get(other)
  }

  claim @checks.size == old @checks.size + if result is none { 1 } else { 0 }
  claim identical(@readings, old @readings)

  if @checks.get(at) is some(stored) { return stored }
  _ = @checks.put(at, verdict)
  none
}

// One reading or one check.
pub data Entry { at: Moment, value: Value }
pub type Value = reading(Measured) | check(Verdict)

// What to withdraw: the readings from one time to another, both included, or the check at a time.
pub type Target = readings(first: Moment, last: Moment) | check(at: Moment)

pub fn Target.covers(self, entry: Entry) -> Bool {
  match self {
    :readings(first, last) => entry.value is :reading(_) and first <= entry.at <= last
    :check(at) => entry.value is :check(_) and entry.at == at
  }
}

pub spec fn Electrode.has(self, entry: Entry) -> Bool {
  match entry.value {
    :reading(raw) => @readings.get(entry.at) == raw
    :check(verdict) => @checks.get(entry.at) == verdict
  }
}

// Removes what the target covers, and returns it, oldest first.
pub fn Electrode.remove(edit self, target: Target) -> List<Entry> {
  claim every at: Moment {
    @readings.get(at)
      == if target is :readings(first, last) and first <= at <= last {
        none
      } else {
        (old self).readings.get(at)
      }
  }

  claim every at: Moment {
    @checks.get(at) == if target == :check(at) { none } else { (old self).checks.get(at) }
  }

  claim every entry: Entry {
    result.has(entry) == (target.covers(entry) and (old self).has(entry))
  }

  claim every i in 1..result.size { result[i - 1].at < result[i].at }
  claim @readings.size + @checks.size + result.size == old @readings.size + old @checks.size
  claim if result.is_empty() { identical(self, old self) }

  match target {
    :readings(first, last) => {
      span = @readings.iter().at_least(first).at_most(last)
      removed = span.map((at, raw) => Entry { at, value: :reading(raw) })

      spec entries = span.entries()
      prove every i in 1..entries.size { entries[i - 1].key < entries[i].key } by {
        span.is_ascending_when_valid()
        unfold sorted.is_ascending(entries)
      }

      prove removed.size == entries.size
      prove every i in 0..entries.size {
        removed[i] == Entry { at: entries[i].key, value: :reading(entries[i].value) }
      }

      prove every at: Moment {
        if @readings.has(at) and first <= at <= last { sorted.index_of(entries, at) >= 0 }
      }

      prove every at: Moment {
        if @readings.get(at) is some(raw) and first <= at <= last {
          removed[sorted.index_of(entries, at)] == Entry { at, value: :reading(raw) }
        }
      }

      prove every entry in removed { target.covers(entry) and @has(entry) }
      for done, entry in removed {
        invariant @readings.is_valid() and @readings.size + done == old @readings.size
        invariant done > 0 or identical(@readings, old @readings)
        invariant every at: Moment {
          @readings.get(at)
            == if done > 0 and first <= at <= removed[done - 1].at {
              none
            } else {
              (old self).readings.get(at)
            }
        }

        _ = @readings.remove(entry.at)
      }

      removed
    }
    :check(at) => {
      verdict = @checks.get(at) else return []
      _ = @checks.remove(at)
      [Entry { at, value: :check(verdict) }]
    }
  }
}

// The spec's rule: the correction is the first failing check after the reading, and the electrode
// passed no check between the two.
pub spec fn Electrode.is_due(self, at: Moment, correction: Correction) -> Bool {
  at < correction.checked_at
    and @checks.get(correction.checked_at) == :failed(correction.offset)
    and every between: Moment {
      if at < between < correction.checked_at { not @checks.has(between) }
    }
}

// Returns the correction for a reading that was taken at this time, which the next check decides.
pub fn Electrode.correction_at(self, at: Moment) -> Correction? {
  claim if result is some(correction) { @is_due(at, correction) }
  claim every correction: Correction {
    if @is_due(at, correction) { result == correction }
  }

  // A reading that a passing check has vouched for is never changed by a later failure.
  claim every pass: Moment {
    if at < pass and @checks.get(pass) == :passed and result is some(correction) {
      correction.checked_at < pass
    }
  }

  var later = @checks.iter().greater_than(at)
  next = try later.next()
  match next.value {
    :passed => none
    :failed(offset) => Correction { checked_at: next.key, offset }
  }
}

// The times from `start` up to, but not including, `end`. Either side may be open.
pub data Period { start: Moment? = none, end: Moment? = none }

pub spec fn Period.covers(self, at: Moment) -> Bool {
  (@start is not some(start) or start <= at) and (@end is not some(end) or at < end)
}

pub data CorrectedReading { at: Moment, raw: Measured, correction: Correction? }

pub fn CorrectedReading.value(self) -> Millivolts {
  claim never panics
  claim result.units == @raw.units + if @correction is some(due) { due.offset.units } else { 0 }

  correction = @correction else return @raw
  @raw + correction.offset
}

// Lists the readings in a period, oldest first, each with its correction.
pub fn Electrode.corrected(self, period: Period) -> List<CorrectedReading> {
  claim every reading in result {
    period.covers(reading.at)
      and @readings.get(reading.at) == reading.raw
      and reading.correction == @correction_at(reading.at)
  }

  claim every at: Moment {
    if @readings.has(at) and period.covers(at) {
      any reading in result { reading.at == at }
    }
  }

  claim every i in 1..result.size { result[i - 1].at < result[i].at }

  var readings = @readings.iter()
  if period.start is some(start) { readings = readings.at_least(start) }
  if period.end is some(end) { readings = readings.less_than(end) }
  listed = readings.map((at, raw) => CorrectedReading { at, raw, correction: @correction_at(at) })

  spec entries = readings.entries()
  prove every i in 1..entries.size { entries[i - 1].key < entries[i].key } by {
    readings.is_ascending_when_valid()
    unfold sorted.is_ascending(entries)
  }

  prove listed.size == entries.size
  prove every i in 0..entries.size { listed[i].at == entries[i].key }
  prove every at: Moment {
    if @readings.has(at) and period.covers(at) { sorted.index_of(entries, at) >= 0 }
  }

  prove every at: Moment {
    if @readings.has(at) and period.covers(at) { listed[sorted.index_of(entries, at)].at == at }
  }

  listed
}

// Lists the failing checks, oldest first.
pub fn Electrode.corrections(self) -> List<Correction> {
  claim every correction in result {
    @checks.get(correction.checked_at) == :failed(correction.offset)
  }

  claim every checked_at: Moment, offset: Measured {
    if @checks.get(checked_at) == :failed(offset) { result.has(Correction { checked_at, offset }) }
  }

  claim every i in 1..result.size { result[i - 1].checked_at < result[i].checked_at }

  listed = @checks.iter().filter_map((checked_at, verdict) => match verdict {
    :passed => none
    :failed(offset) => some(Correction { checked_at, offset })
  })

  spec entries = @checks.entries()
  prove every entry in entries {
    if entry.value is :failed(offset) { listed.has(Correction { checked_at: entry.key, offset }) }
  }

  prove every at: Moment {
    if @checks.get(at) is some(verdict) {
      sorted.index_of(entries, at) >= 0 and entries[sorted.index_of(entries, at)].value == verdict
    }
  }

  listed
}

// Lists the readings that a correction applies to, oldest first.
pub fn Electrode.touched_by(self, correction: Correction) -> List<CorrectedReading> {
  proved require @checks.get(correction.checked_at) == :failed(correction.offset)

  claim every reading in result {
    @readings.get(reading.at) == reading.raw
      and reading.correction == correction
      and @is_due(reading.at, correction)
  }

  claim every at: Moment {
    if @readings.has(at) and @is_due(at, correction) {
      any reading in result { reading.at == at }
    }
  }

  claim every i in 1..result.size { result[i - 1].at < result[i].at }

  var earlier = @checks.iter().less_than(correction.checked_at).descending()
  @corrected(Period { start: earlier.next()?.key, end: correction.checked_at })
}

// Lists the readings whose correction changed when this check was removed. They can only be those
// that it decided, and they stay the same if it was a pass and no failure comes next.
pub fn Electrode.changed_without(
  self,
  checked_at: Moment,
  verdict: Verdict,
) -> List<CorrectedReading> {
  claim every i in 1..result.size { result[i - 1].at < result[i].at }
  claim every before: Electrode, at: Moment {
    if before.has_one_more_check(self, checked_at, verdict) {
      (any reading in result { reading.at == at })
        == (@readings.has(at) and before.correction_at(at) != @correction_at(at))
    }
  }

  former = match verdict {
    :passed => none
    :failed(offset) => some(Correction { checked_at, offset })
  }

  var earlier = @checks.iter().less_than(checked_at).descending()
  period = Period { start: earlier.next()?.key, end: checked_at }
  decided = @corrected(period)
  changed = decided.filter(reading => reading.correction != former)
  prove every i in 1..changed.size { changed[i - 1].at < changed[i].at }
  prove every at: Moment {
    period.covers(at)
      == (at < checked_at and every between: Moment {
        if at < between < checked_at { not @checks.has(between) }
      })
  }

  prove every before: Electrode, at: Moment {
    if before.has_one_more_check(self, checked_at, verdict) {
      before.correction_at(at) == if period.covers(at) { former } else { @correction_at(at) }
    }
  } by {
    only_its_readings_change(before, self, checked_at, verdict, at)
  }

  changed
}

spec fn Electrode.has_one_more_check(self, other: Electrode, at: Moment, verdict: Verdict) -> Bool {
  @checks.get(at) == verdict
    and not other.checks.has(at)
    and every time: Moment { time == at or @checks.get(time) == other.checks.get(time) }
}

proof fn only_its_readings_change(
  before: Electrode,
  after: Electrode,
  checked_at: Moment,
  verdict: Verdict,
  at: Moment,
) {
  require before.has_one_more_check(after, checked_at, verdict)

  spec was_next = at < checked_at and every between: Moment {
    if at < between < checked_at { not after.checks.has(between) }
  }

  claim if was_next and verdict is :passed { before.correction_at(at) is none }
  claim if was_next and verdict is :failed(offset) {
    before.correction_at(at) == Correction { checked_at, offset }
  }

  claim if not was_next { before.correction_at(at) == after.correction_at(at) }

  prove every correction: Correction {
    was_next or before.is_due(at, correction) == after.is_due(at, correction)
  }
}
