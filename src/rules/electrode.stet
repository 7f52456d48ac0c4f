// One field electrode's readings and checks, and the rule that corrects them.
//
// Only raw readings are kept. A corrected value is worked out from the checks whenever it's asked
// for, so nothing can be half corrected, and the order in which things were entered doesn't matter.
pub module

import sorted { SortedMap }

pub type Millivolts = Decimal(3)

// A raw potential or an offset. The range is only there so that their sum can't overflow.
pub type Measured = Millivolts where -1_000_000_000_000_000 < it < 1_000_000_000_000_000

// What a check against the master electrode found. A failing one holds the offset to add.
pub type Verdict = passed | failed(offset: Measured)

// A failing check, as it applies to readings.
pub data Correction { checked_at: Moment, offset: Measured }

pub type Electrode {
  pub readonly readings: SortedMap<Moment, Measured>,
  pub readonly checks: SortedMap<Moment, Verdict>,
}
  claim @readings.is_valid() and @checks.is_valid()

pub fn Electrode.new() -> Electrode {
  claim every at: Moment { not result.readings.has(at) and not result.checks.has(at) }

  Electrode { readings: SortedMap.new(), checks: SortedMap.new() }
}

// Stores a reading, unless there's one for that time already. In that case it returns that one.
pub fn Electrode.add_reading(edit self, at: Moment, raw: Measured) -> Measured? {
  claim result == (old self).readings.get(at)
  claim if result is none { @readings.get(at) == raw } else { identical(self, old self) }
  claim every other: Moment {
    other == at or @readings.get(other) == (old self).readings.get(other)
  }

  claim identical(@checks, old @checks)

  if @readings.get(at) is some(stored) { return stored }
  _ = @readings.put(at, raw)
  none
}

// Stores a check, unless there's one for that time already. In that case it returns its verdict.
pub fn Electrode.add_check(edit self, at: Moment, verdict: Verdict) -> Verdict? {
  claim result == (old self).checks.get(at)
  claim if result is none { @checks.get(at) == verdict } else { identical(self, old self) }
  claim every other: Moment {
    other == at or @checks.get(other) == (old self).checks.get(other)
  }

  claim identical(@readings, old @readings)

  if @checks.get(at) is some(stored) { return stored }
  _ = @checks.put(at, verdict)
  none
}

// The spec's rule: the correction is the first failing check after the reading, and the electrode
// passed no check between the two.
pub spec fn Electrode.is_due(self, at: Moment, correction: Correction) -> Bool {
  at < correction.checked_at
    and @checks.get(correction.checked_at) == :failed(correction.offset)
    and every between: Moment {
      if at < between < correction.checked_at { not @checks.has(between) }
    }
}

// Returns the correction for a reading that was taken at this time, which the next check decides.
pub fn Electrode.correction_at(self, at: Moment) -> Correction? {
  claim if result is some(correction) { @is_due(at, correction) }
  claim every correction: Correction {
    if @is_due(at, correction) { result == correction }
  }

  // A reading that a passing check has vouched for is never changed by a later failure.
  claim every pass: Moment {
    if at < pass and @checks.get(pass) == :passed and result is some(correction) {
      correction.checked_at < pass
    }
  }

  var later = @checks.iter().greater_than(at)
  next = try later.next()
  match next.value {
    :passed => none
    :failed(offset) => Correction { checked_at: next.key, offset }
  }
}
