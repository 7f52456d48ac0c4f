// Taking readings and checks back. What's withdrawn leaves its electrode, so no correction or
// report can see it, and is kept with its reason in a list that only ever grows.
part of history

pub type Reason = Text
  where is_name(it), "can't be empty, start or end with a space, or hold a control character"

// The journal keeps the request, and replaying it takes whatever stood at that point.
pub data Withdrawal { electrode: Name, target: Target, reason: Reason }

// What one withdrawal took, oldest first.
pub data Withdrawn { electrode: Name, entries: List<Entry>, reason: Reason }

pub fn History.stands(self, name: Str, entry: Entry) -> Bool {
  match entry.value {
    :reading(raw) => @raw(name, entry.at) == raw
    :check(verdict) => @verdict(name, entry.at) == verdict
  }
}

// Returns how many readings or checks it took, which is 0 if they were withdrawn already.
fn History.withdraw(edit self, withdrawal: Withdrawal) -> Int {
  Withdrawal { electrode, target, reason } = withdrawal
  entries = remove_entries(edit @electrodes, electrode, target)
  count = entries.size
  if count > 0 {
    @withdrawn.push(Withdrawn { electrode, entries, reason })
  } else if not @has_withdrawn(electrode, target) {
    fail Conflict.nothing_there(withdrawal)
  }

  count
}

// An electrode that has nothing left is forgotten, as if the store had never been given it.
fn remove_entries(edit electrodes: Map<Text, Electrode>, name: Str, target: Target) -> List<Entry> {
  edit electrode = electrodes.get(name) else return []
  entries = electrode.remove(target)
  if electrode.readings.size + electrode.checks.size == 0 { _ = electrodes.swap_remove(name) }
  entries
}

pub spec fn History.has_standing(self, name: Str, target: Target) -> Bool {
  any entry: Entry { target.covers(entry) and @stands(name, entry) }
}

pub fn History.has_withdrawn(self, name: Str, target: Target) -> Bool {
  @withdrawn.any(withdrawn => {
    withdrawn.electrode == name and withdrawn.entries.any(entry => target.covers(entry))
  })
}

pub type Status = withdrawn | reinstated

// Returns the status of each entry of each withdrawal. One has been reinstated if it stands now, or
// if it stood for a later withdrawal to take it again.
pub fn History.statuses(self) -> List<List<Status>> {
  var statuses = List<List<Status>>(), taken_later = Map<Text, Set<Entry>>()
  for withdrawn in reverse @withdrawn {
    edit later = taken_later.get_or_insert(withdrawn.electrode, Set())
    statuses.push(withdrawn.entries.map(entry => {
      if later.has(entry) or @stands(withdrawn.electrode, entry) { :reinstated } else { :withdrawn }
    }))

    later.extend(withdrawn.entries)
  }

  statuses.reversed()
}

// Something of this electrode stands, or has been withdrawn.
pub fn History.has_held(self, name: Str) -> Bool {
  @electrodes.has(name) or @withdrawn.any(withdrawn => withdrawn.electrode == name)
}

// It has been withdrawn, and hasn't been reinstated since.
pub fn History.is_withdrawn(self, name: Str, entry: Entry) -> Bool {
  not @stands(name, entry)
    and @withdrawn.any(withdrawn => withdrawn.electrode == name and withdrawn.entries.has(entry))
}

// An import has too many rows to ask `is_withdrawn` about each.
fn History.withdrawn_entries(self, name: Str) -> Set<Entry> {
  var entries = Set<Entry>()
  for withdrawn in @withdrawn {
    if withdrawn.electrode == name { entries.extend(withdrawn.entries) }
  }

  entries.retain(entry => not @stands(name, entry))
  entries
}

// Counts the change's readings or checks that equal a withdrawn one.
pub fn History.count_withdrawn(self, change: Change) -> Int {
  match change {
    :checked(check) => if @is_withdrawn(check.electrode, check.entry()) { 1 } else { 0 }
    :imported(all) => all.sum(series => {
      withdrawn = @withdrawn_entries(series.electrode)
      series.readings.count(reading => withdrawn.has(reading.entry()))
    })
    :withdrew(_) => 0
  }
}

// Leaves the withdrawn readings out of an import, and refuses a withdrawn check.
pub fn History.without_withdrawn(self, change: Change) -> Change fails Conflict {
  match change {
    :checked(check) => {
      if @is_withdrawn(check.electrode, check.entry()) { fail Conflict.withdrawn(check) }
      change
    }
    :imported(all) => {
      // Leaving out one of two values for the same time would hide that they disagree.
      refuse_contradiction(change)
      :imported(all.map(series => {
        withdrawn = @withdrawn_entries(series.electrode)
        readings = series.readings.filter(reading => not withdrawn.has(reading.entry()))
        Series { electrode: series.electrode, readings }
      }))
    }
    :withdrew(_) => change
  }
}

// An empty history only refuses an import that contradicts itself.
fn refuse_contradiction(change: Change) fails Conflict {
  var empty = History.new()
  _ = empty.apply(change)
}
