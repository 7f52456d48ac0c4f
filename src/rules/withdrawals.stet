// Taking readings and checks back. What's withdrawn leaves its electrode, so no correction or
// report can see it, and is kept with its reason in a list that only ever grows.
part of history

pub type Reason = Text where is_label(it)

// The journal keeps the request, and replaying it takes whatever stood at that point.
pub data Withdrawal { electrode: Name, target: Target, reason: Reason }

// What one withdrawal took, oldest first.
pub data Withdrawn { electrode: Name, entries: List<Entry>, reason: Reason }

pub fn History.stands(self, name: Str, entry: Entry) -> Bool {
  match entry.value {
    :reading(raw) => @raw(name, entry.at) == raw
    :check(verdict) => @verdict(name, entry.at) == verdict
  }
}

// The change would withdraw this reading or check, if it stood.
pub spec fn Change.takes(self, name: Str, entry: Entry) -> Bool {
  self is :withdrew(withdrawal) and withdrawal.electrode == name and withdrawal.target.covers(entry)
}

// Some withdrawal took it, though it may have been reinstated since.
pub spec fn History.was_taken(self, name: Str, entry: Entry) -> Bool {
  any withdrawn in @withdrawn { withdrawn.electrode == name and withdrawn.entries.has(entry) }
}

// It has the withdrawal's reason, and all that stood there in this history, once each and in order.
pub spec fn Withdrawn.records(self, withdrawal: Withdrawal, history: History) -> Bool {
  @electrode == withdrawal.electrode
    and @reason == withdrawal.reason
    and (every i in 1..@entries.size { @entries[i - 1].at < @entries[i].at })
    and every entry: Entry {
      @entries.has(entry) == (withdrawal.target.covers(entry) and history.stands(@electrode, entry))
    }
}

// Returns how many readings or checks it took, which is 0 if they were withdrawn already.
fn History.withdraw(edit self, withdrawal: Withdrawal) -> Int {
  claim succeeds == (old self).accepts_in_replay(:withdrew(withdrawal))
  claim if succeeds {
    result >= 0 and (result == 0) == (old self).is_repeat_in_replay(:withdrew(withdrawal))
  }

  claim if succeeds { result == @size() - (old self).size() }
  claim if fails or result == 0 { identical(self, old self) }
  claim every name: Text { @has_held(name) == (old self).has_held(name) }
  claim if succeeds and result > 0 {
    @withdrawn.last() is some(taken)
      and @withdrawn == old @withdrawn + [taken]
      and taken.records(withdrawal, old self)
      and taken.entries.size == result
  }

  claim every name: Text, entry: Entry {
    @stands(name, entry)
      == ((old self).stands(name, entry)
        and not (name == withdrawal.electrode and withdrawal.target.covers(entry)))
  }

  Withdrawal { electrode, target, reason } = withdrawal
  entries = remove_entries(edit @electrodes, electrode, target)
  count = entries.size
  if count > 0 {
    @withdrawn.push(Withdrawn { electrode, entries, reason })
  } else if not @has_withdrawn(electrode, target) {
    fail Conflict.nothing_there(withdrawal)
  }

  count
}

// An electrode that has nothing left is forgotten, as if the store had never been given it.
fn remove_entries(edit electrodes: Map<Text, Electrode>, name: Str, target: Target) -> List<Entry> {
  edit electrode = electrodes.get(name) else return []
  entries = electrode.remove(target)
  if electrode.readings.size + electrode.checks.size == 0 { _ = electrodes.swap_remove(name) }
  entries
}

pub spec fn History.has_standing(self, name: Str, target: Target) -> Bool {
  any entry: Entry { target.covers(entry) and @stands(name, entry) }
}

pub fn History.has_withdrawn(self, name: Str, target: Target) -> Bool {
  @withdrawn.any(withdrawn => {
    withdrawn.electrode == name and withdrawn.entries.any(entry => target.covers(entry))
  })
}

pub type Status = withdrawn | reinstated

// Returns the status of each entry of each withdrawal. One has been reinstated if it stands now, or
// if it stood for a later withdrawal to take it again.
pub fn History.statuses(self) -> List<List<Status>> {
  claim result.size == @withdrawn.size
  claim every number in 0..result.size { @has_statuses(number, result[number]) }

  var statuses = List<List<Status>>(), taken_later = Map<Text, Set<Entry>>()
  for number, withdrawn in reverse @withdrawn {
    invariant statuses.size == @withdrawn.size - number
    invariant every i in 0..statuses.size { @has_statuses(@withdrawn.size - 1 - i, statuses[i]) }
    invariant every name: Text, entry: Entry {
      (taken_later.get(name) is some(entries) and entries.has(entry))
        == @is_taken_from(number, name, entry)
    }

    edit later = taken_later.get_or_insert(withdrawn.electrode, Set())
    statuses.push(withdrawn.entries.map(entry => {
      if later.has(entry) or @stands(withdrawn.electrode, entry) { :reinstated } else { :withdrawn }
    }))

    later.extend(withdrawn.entries)
  }

  statuses.reversed()
}

spec fn History.has_statuses(self, number: Int, statuses: [Status]) -> Bool {
  @withdrawn.get(number) is some(withdrawn)
    and statuses.size == withdrawn.entries.size
    and every i, entry in withdrawn.entries {
      (statuses[i] == :reinstated)
        == (@stands(withdrawn.electrode, entry)
          or @is_taken_from(number + 1, withdrawn.electrode, entry))
    }
}

spec fn History.is_taken_from(self, first: Int, name: Str, entry: Entry) -> Bool {
  any number, withdrawn in @withdrawn {
    number >= first and withdrawn.electrode == name and withdrawn.entries.has(entry)
  }
}

// It has been withdrawn, and hasn't been reinstated since.
pub fn History.is_withdrawn(self, name: Str, entry: Entry) -> Bool {
  claim result == (@was_taken(name, entry) and not @stands(name, entry))

  not @stands(name, entry)
    and @withdrawn.any(withdrawn => withdrawn.electrode == name and withdrawn.entries.has(entry))
}

// A command is stricter than a replay. Unless it reinstates, a withdrawn check is refused, and a
// withdrawn reading is skipped, so that it can only clash with another row of its own file.
pub spec fn History.accepts_as_command(self, change: Change, reinstates: Bool) -> Bool {
  if reinstates { return @accepts_in_replay(change) }
  match change {
    :checked(check) =>
      @accepts_in_replay(change) and not @is_held_back(check.electrode, check.entry())
    :imported(_) => not change.has_two_values() and every name: Text, at: Moment, raw: Measured {
      if change.gives_reading(name, at, raw) and @raw(name, at) is some(stored) {
        stored == raw or @was_taken(name, Entry { at, value: :reading(raw) })
      }
    }
    :withdrew(_) => @accepts_in_replay(change)
  }
}

spec fn History.is_held_back(self, name: Str, entry: Entry) -> Bool {
  @was_taken(name, entry) and not @stands(name, entry)
}

// The command is a repeat, as an import of withdrawn readings is unless it reinstates them.
pub spec fn History.is_repeat_as_command(self, change: Change, reinstates: Bool) -> Bool {
  if change is not :imported(_) { return @is_repeat_in_replay(change) }
  every name: Text, entry: Entry {
    if change.gives(name, entry) {
      @stands(name, entry) or (not reinstates and @was_taken(name, entry))
    }
  }
}

// This is what a command leaves, if it found the earlier history.
pub spec fn History.follows(self, earlier: History, change: Change, reinstates: Bool) -> Bool {
  (every name: Text, entry: Entry {
    @stands(name, entry)
      == if earlier.stands(name, entry) {
        not change.takes(name, entry)
      } else {
        change.gives(name, entry) and (reinstates or not earlier.was_taken(name, entry))
      }
  })
    and if change is :withdrew(withdrawal)
        and earlier.has_standing(withdrawal.electrode, withdrawal.target) {
          @withdrawn.last() is some(taken)
            and @withdrawn == earlier.withdrawn + [taken]
            and taken.records(withdrawal, earlier)
        } else {
          @withdrawn == earlier.withdrawn
        }
}

// An import has too many rows to ask `is_withdrawn` about each.
fn History.withdrawn_entries(self, name: Str) -> Set<Entry> {
  claim every entry: Entry { result.has(entry) == @is_withdrawn(name, entry) }

  var entries = Set<Entry>()
  for done, withdrawn in @withdrawn {
    invariant every entry: Entry {
      entries.has(entry)
        == any seen in @withdrawn[..done] { seen.electrode == name and seen.entries.has(entry) }
    }

    if withdrawn.electrode == name { entries.extend(withdrawn.entries) }
  }

  entries.retain(entry => not @stands(name, entry))
  entries
}

// Counts the change's readings or checks that equal a withdrawn one.
pub fn History.count_withdrawn(self, change: Change) -> Int {
  claim result >= 0
  claim (result == 0) == every name: Text, entry: Entry {
    not (change.gives(name, entry) and @is_withdrawn(name, entry))
  }

  match change {
    :checked(check) => if @is_withdrawn(check.electrode, check.entry()) { 1 } else { 0 }
    :imported(all) => all.sum(series => {
      withdrawn = @withdrawn_entries(series.electrode)
      series.readings.count(reading => withdrawn.has(reading.entry()))
    })
    :withdrew(_) => 0
  }
}

// Leaves the withdrawn readings out of an import, and refuses a withdrawn check.
pub fn History.without_withdrawn(self, change: Change) -> Change fails Conflict {
  claim fails == match change {
    :checked(check) => @is_withdrawn(check.electrode, check.entry())
    :imported(_) => change.has_two_values()
    :withdrew(_) => false
  }

  claim if succeeds {
    if change is :imported(_) { result is :imported(_) } else { result == change }
  }

  claim if succeeds {
    every name: Text, at: Moment, raw: Measured {
      result.gives_reading(name, at, raw)
        == (change.gives_reading(name, at, raw)
          and not @is_withdrawn(name, Entry { at, value: :reading(raw) }))
    }
  }

  match change {
    :checked(check) => {
      if @is_withdrawn(check.electrode, check.entry()) { fail Conflict.withdrawn(check) }
      change
    }
    :imported(all) => {
      // Leaving out one of two values for the same time would hide that they disagree.
      refuse_contradiction(change)
      :imported(all.map(series => {
        withdrawn = @withdrawn_entries(series.electrode)
        readings = series.readings.filter(reading => not withdrawn.has(reading.entry()))
        Series { electrode: series.electrode, readings }
      }))
    }
    :withdrew(_) => change
  }
}

// An empty history only refuses an import that contradicts itself.
fn refuse_contradiction(change: Change) fails Conflict {
  claim if change is :imported(_) { fails == change.has_two_values() }

  var empty = History.new()
  _ = empty.apply(change)
}
