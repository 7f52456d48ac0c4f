// Which electrode is meant by a name that was typed on the command line, in any capitals.
//
// Everywhere else names are compared exactly, so a store may hold both RE-1 and re-1.
part of history

// Several electrodes differ from the typed name only in case, and none is spelled just so.
pub data AmbiguousName { typed: Text, spellings: List<Text> }

// A new check's electrode has no readings, and these other spellings of it have.
pub data StrayCheck { electrode: Text, spellings: List<Text> }

// They're the same, but that one may have a letter from A to Z where the other has its small form.
pub spec fn is_alike(one: Str, other: Str) -> Bool {
  one.size == other.size and every i in 0..one.size {
    one[i] == other[i] or is_capital_of(one[i], other[i]) or is_capital_of(other[i], one[i])
  }
}

spec fn is_capital_of(capital: u8, small: u8) -> Bool {
  'A' <= capital <= 'Z' and capital - 'A' == small - 'a'
}

// A typed name finds the electrode that's spelled just so, or else the only one that's alike.
pub spec fn finds(names: Set<Text>, typed: Str, name: Str) -> Bool {
  names.has(name)
    and (name == typed or every other: Text {
      (names.has(other) and is_alike(other, typed)) == (other == name)
    })
}

pub spec fn is_ambiguous(names: Set<Text>, typed: Str) -> Bool {
  not names.has(typed) and any one: Text, other: Text {
    one != other
      and names.has(one)
      and names.has(other)
      and is_alike(one, typed)
      and is_alike(other, typed)
  }
}

pub fn History.standing_names(self) -> Set<Text> {
  claim every name: Text { result.has(name) == @electrodes.has(name) }

  Set.of(@electrodes.keys())
}

// These include the electrodes that have had everything withdrawn.
pub fn History.held_names(self) -> Set<Text> {
  claim every name: Text { result.has(name) == @has_held(name) }

  var names = @standing_names()
  for withdrawn in @withdrawn { names.add(withdrawn.electrode) }
  names
}

// Returns the spelling that a typed name has among these, or the name as typed if it has none.
pub fn spelling_among(names: Set<Text>, typed: Str) -> Text fails AmbiguousName {
  claim fails == is_ambiguous(names, typed)
  claim if succeeds {
    every name: Text {
      finds(names, typed, name) == (names.has(name) and name == result)
    }
  }

  // It's never a different name, nor a new spelling of one that's there.
  claim if succeeds { is_alike(result, typed) }
  claim if succeeds and not names.has(result) {
    result == typed and every name: Text { not (names.has(name) and is_alike(name, typed)) }
  }

  if names.has(typed) { return typed }

  spellings = names.keys().filter(name => name.bytes.equals_no_case_ascii(typed))
  prove every name: Text {
    spellings.has(name) == (names.has(name) and is_alike(name, typed))
  }

  prove if spellings.size > 1 {
    spellings[0] != spellings[1] and spellings.has(spellings[0]) and spellings.has(spellings[1])
  }

  if spellings.size > 1 { fail AmbiguousName { typed, spellings: spellings.sorted() } }
  spellings.first() else typed
}

// Gives a check or a withdrawal its electrode's stored spelling. An import's names come from a
// file, and are left as they are.
pub fn History.respelled(self, take change: Change) -> Change fails AmbiguousName {
  claim fails == match change {
    :checked(check) => is_ambiguous(@held_names(), check.electrode)
    :withdrew(withdrawal) => is_ambiguous(@held_names(), withdrawal.electrode)
    :imported(_) => false
  }

  claim if succeeds { @is_respelling(result, change) }
  claim if succeeds { not @gains_a_spelling(result) }

  match take change {
    :checked(check) =>
      :checked(Check { ..check, electrode: spelling_among(@held_names(), check.electrode) })
    :withdrew(withdrawal) => :withdrew(Withdrawal {
      ..withdrawal,
      electrode: spelling_among(@held_names(), withdrawal.electrode),
    })
    :imported(all) => :imported(all)
  }
}

// The change is the typed one, but for its electrode's spelling.
pub spec fn History.is_respelling(self, change: Change, typed: Change) -> Bool {
  match typed {
    :checked(check) => change is :checked(stored)
      and (stored.at, stored.verdict) == (check.at, check.verdict)
      and @is_spelling_of(stored.electrode, check.electrode)
    :withdrew(withdrawal) => change is :withdrew(stored)
      and (stored.target, stored.reason) == (withdrawal.target, withdrawal.reason)
      and @is_spelling_of(stored.electrode, withdrawal.electrode)
    :imported(_) => change == typed
  }
}

spec fn History.is_spelling_of(self, name: Str, typed: Str) -> Bool {
  if @has_held(name) {
    name == typed or every other: Text {
      (@has_held(other) and is_alike(other, typed)) == (other == name)
    }
  } else {
    name == typed and every other: Text { not (@has_held(other) and is_alike(other, typed)) }
  }
}

// It has every spelling that the earlier history had. Unless the change is an import, the only new
// one can be that of a check.
pub spec fn History.keeps_spellings(self, earlier: History, change: Change) -> Bool {
  every name: Text {
    if earlier.has_held(name) {
      @has_held(name)
    } else {
      not @has_held(name) or change is :imported(_) or change.names(name)
    }
  }
}

// The change is a check that would bring in a second spelling of an electrode.
pub spec fn History.gains_a_spelling(self, change: Change) -> Bool {
  change is :checked(check)
    and not @has_held(check.electrode)
    and any name: Text { @has_held(name) and is_alike(name, check.electrode) }
}

pub fn History.has_readings(self, name: Str) -> Bool {
  claim result == any at: Moment { @raw(name, at) is not none }

  @electrodes.get(name) is some(electrode) and not electrode.readings.is_empty()
}

// The store has never held this check, and its electrode's readings are under another spelling.
pub spec fn History.is_stray(self, check: Check) -> Bool {
  not @stands(check.electrode, check.entry())
    and not @was_taken(check.electrode, check.entry())
    and not @has_readings(check.electrode)
    and any name: Text { is_alike(name, check.electrode) and @has_readings(name) }
}

// Such a check would miss the readings that it was meant for. This isn't one of `apply`'s rules,
// since a journal may already hold some.
pub fn History.refuse_stray(self, check: Check) fails StrayCheck {
  claim fails == @is_stray(check)

  name = check.electrode
  if @has_readings(name) or @stands(name, check.entry()) or @is_withdrawn(name, check.entry()) {
    return
  }

  spellings = @electrodes.keys().filter(other => {
    other.bytes.equals_no_case_ascii(name) and @has_readings(other)
  })

  prove every other: Text {
    spellings.has(other) == (is_alike(other, name) and @has_readings(other))
  }

  if not spellings.is_empty() {
    fail StrayCheck { electrode: name, spellings: spellings.sorted() }
  }
}
