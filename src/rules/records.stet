// Turns a command's change into a record for the journal, and replays such a record.
pub module

part sessions

import bytes
import ./electrode { Entry }
import ./history { Change, Conflict, History }

pub data Prepared {
  affected: Int,      // How many readings or checks the change added or withdrew.
  held_back: Int,     // How many of its readings were left out for equaling a withdrawn one.
  record: List<u8>?,  // A repeat has none.
}

// Applies a command's change, and makes a record of what's new in it.
//
// Withdrawn values are kept out here. Whatever reaches a record stands when it's replayed, so one
// that reinstates them looks like any other import or check.
pub fn prepare(edit history: History, change: Change, reinstates: Bool) -> Prepared fails Conflict {
  claim succeeds == (old history).accepts_as_command(change, reinstates)
  claim if succeeds { history.follows(old history, change, reinstates) }
  claim if succeeds {
    result.affected >= 0 and result.affected == history.size() - (old history).size()
  }

  claim if succeeds {
    (result.affected == 0) == (old history).is_repeat_as_command(change, reinstates)
  }

  claim if succeeds and result.affected == 0 { identical(history, old history) }
  claim if succeeds { history.keeps_spellings(old history, change) }

  held_back = if reinstates { 0 } else { history.count_withdrawn(change) }
  fresh = if held_back == 0 {
    history.without_repeats(change)
  } else {
    history.without_repeats(history.without_withdrawn(change))
  }

  prove every name: Text, entry: Entry {
    fresh.gives(name, entry)
      == (change.gives(name, entry)
        and (reinstates or not history.is_withdrawn(name, entry))
        and (change is :checked(_) or not history.stands(name, entry)))
  }

  prove if change is :imported(_) { fresh is :imported(_) } else { fresh == change }
  prove history.accepts_in_replay(fresh) == history.accepts_as_command(change, reinstates) by {
    cases change
  }

  prove if fresh is :imported(all) {
    every series in all {
      every reading in series.readings { fresh.gives(series.electrode, reading.entry()) }
    }
  }

  prove if fresh is :imported(_) {
    history.is_repeat_in_replay(fresh)
      == every name: Text, entry: Entry { not fresh.gives(name, entry) }
  }

  prove history.is_repeat_in_replay(fresh) == history.is_repeat_as_command(change, reinstates) by {
    cases change
  }

  affected = history.apply(fresh)
  Prepared { affected, held_back, record: if affected > 0 { bytes.encode(fresh) } else { none } }
}

// Returns false if the record isn't a change that this history can take.
pub fn replay(edit history: History, record: [u8]) -> Bool {
  // No record is passed over, and none that the history can take is turned down.
  claim bytes.try_decode<Change>.calls.size == 1
  claim any bytes.try_decode<Change>(given) returned decoded {
    given == record
      and result == (decoded is some(change) and (old history).accepts_in_replay(change))
  }

  claim if result {
    last bytes.try_decode<Change>(_) returned some(change) and every name: Text, entry: Entry {
      history.stands(name, entry)
          == (change.gives(name, entry)
            or ((old history).stands(name, entry) and not change.takes(name, entry)))
        and history.was_taken(name, entry)
          == ((old history).was_taken(name, entry)
            or ((old history).stands(name, entry) and change.takes(name, entry)))
    }
  }

  change = bytes.try_decode<Change>(record) else return false
  _ = history.apply(change) catch _ { return false }
  true
}
