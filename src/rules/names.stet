// The rules for electrodes' names.
//
// A history compares names exactly, so it may hold both RE-1 and re-1. Three rules keep a command
// from splitting one electrode in two by accident:
// - A new name can't have characters that would let it pass for another.
// - A name that's typed on the command line finds its electrode in any capitals.
// - A new check is refused as stray if its readings are under another spelling.
//
// None of them applies to a replay, since a journal may be older than they are.
part of history

// Any name that a journal may hold. A new electrode's also has to be plain.
pub type Name = Text where is_label(it)

// Puts a command's change through all three rules, and returns it with its stored spelling.
pub fn History.vet_names(self, take change: Change) -> Change
    fails AmbiguousName | ConfusableName | StrayCheck {
  claim if succeeds {
    @is_respelling(result, change) and not @gains_a_spelling(result)
  }

  claim if succeeds { @find_confusable_name(result) is none }
  claim if succeeds and result is :checked(check) { not @is_stray(check) }

  // It has no other reason to refuse, and it judges a check by the spelling that it would get.
  claim if fails {
    @has_ambiguous_name(change) or any given: Change {
      @is_respelling(given, change)
        and (@find_confusable_name(given) is not none
          or (given is :checked(check) and @is_stray(check)))
    }
  }

  respelled = @respelled(change)
  if @find_confusable_name(respelled) is some(name) { fail ConfusableName { name } }
  if respelled is :checked(check) { @refuse_stray(check) }
  respelled
}

// ---- Which names a history has ----

// Something of this electrode stands, or has been withdrawn.
pub fn History.has_held(self, name: Str) -> Bool {
  @electrodes.has(name) or @withdrawn.any(withdrawn => withdrawn.electrode == name)
}

pub fn History.standing_names(self) -> Set<Text> {
  claim every name: Text { result.has(name) == @electrodes.has(name) }

  Set.of(@electrodes.keys())
}

// These include the electrodes that have had everything withdrawn.
pub fn History.held_names(self) -> Set<Text> {
  claim every name: Text { result.has(name) == @has_held(name) }

  var names = @standing_names()
  for withdrawn in @withdrawn { names.add(withdrawn.electrode) }
  names
}

// The change gives readings or a check to this electrode.
pub spec fn Change.names(self, name: Str) -> Bool {
  match self {
    :checked(check) => check.electrode == name
    :imported(all) => any series in all { series.electrode == name }
    :withdrew(_) => false
  }
}

// Lists the electrodes that the change names, and that have nothing standing, by name.
pub fn History.new_names(self, change: Change) -> List<Text> {
  claim every name: Text {
    result.has(name) == (change.names(name) and not @electrodes.has(name))
  }

  claim every i in 1..result.size { result[i - 1] < result[i] }

  var names = Set<Text>()
  match change {
    :checked(check) => if not @electrodes.has(check.electrode) { names.add(check.electrode) }
    :imported(all) => for done, series in all {
      invariant every name: Text {
        names.has(name)
          == (not @electrodes.has(name) and any seen in all[..done] { seen.electrode == name })
      }

      if not @electrodes.has(series.electrode) { names.add(series.electrode) }
    }
    :withdrew(_) => {}
  }

  names.keys().sorted()
}

// ---- Names that could pass for another ----

// A new electrode's name could be mistaken for another.
pub data ConfusableName { name: Text }

// Names are compared exactly, so a second spelling that looks the same would split one electrode's
// history in two, and its checks would only correct one part.
pub fn is_plain(name: Str) -> Bool {
  unicode.nfc(name) == name and name.char_list().all(char => {
    not unicode.is_default_ignorable(char) and (char == ' ' or not char.is_space())
  })
}

// Returns a name that the change would bring in, and that isn't plain. One that has been stored
// stays usable, since its readings still have to be corrected or reinstated.
pub fn History.find_confusable_name(self, change: Change) -> Text? {
  claim if result is some(name) {
    change.names(name) and not @has_held(name) and not is_plain(name)
  }

  claim if result is none {
    every name: Text {
      if change.names(name) { @has_held(name) or is_plain(name) }
    }
  }

  match change {
    :checked(check) => if @is_confusable(check.electrode) { return check.electrode }
    :imported(all) => for series in all {
      if @is_confusable(series.electrode) { return series.electrode }
    }
    :withdrew(_) => {}
  }

  none
}

fn History.is_confusable(self, name: Str) -> Bool { not @has_held(name) and not is_plain(name) }

// ---- Typed names ----

// Several electrodes differ from the typed name only in case, and none is spelled just so.
pub data AmbiguousName { typed: Text, spellings: List<Text> }

// They're the same, but that one may have a letter from A to Z where the other has its small form.
pub spec fn is_alike(one: Str, other: Str) -> Bool {
  one.size == other.size and every i in 0..one.size {
    one[i] == other[i] or is_capital_of(one[i], other[i]) or is_capital_of(other[i], one[i])
  }
}

spec fn is_capital_of(capital: u8, small: u8) -> Bool {
  'A' <= capital <= 'Z' and capital - 'A' == small - 'a'
}

// A typed name finds the electrode that's spelled just so, or else the only one that's alike.
pub spec fn finds(names: Set<Text>, typed: Str, name: Str) -> Bool {
  names.has(name)
    and (name == typed or every other: Text {
      (names.has(other) and is_alike(other, typed)) == (other == name)
    })
}

pub spec fn is_ambiguous(names: Set<Text>, typed: Str) -> Bool {
  not names.has(typed) and any one: Text, other: Text {
    one != other
      and names.has(one)
      and names.has(other)
      and is_alike(one, typed)
      and is_alike(other, typed)
  }
}

// Returns the spelling that a typed name has among these, or the name as typed if it has none.
pub fn spelling_among(names: Set<Text>, typed: Str) -> Text fails AmbiguousName {
  claim fails == is_ambiguous(names, typed)
  claim if succeeds {
    every name: Text {
      finds(names, typed, name) == (names.has(name) and name == result)
    }
  }

  // It's never a different name, nor a new spelling of one that's there.
  claim if succeeds { is_alike(result, typed) }
  claim if succeeds and not names.has(result) {
    result == typed and every name: Text { not (names.has(name) and is_alike(name, typed)) }
  }

  if names.has(typed) { return typed }

  spellings = names.keys().filter(name => name.bytes.equals_no_case_ascii(typed))
  prove every name: Text {
    spellings.has(name) == (names.has(name) and is_alike(name, typed))
  }

  prove if spellings.size > 1 {
    spellings[0] != spellings[1] and spellings.has(spellings[0]) and spellings.has(spellings[1])
  }

  if spellings.size > 1 { fail AmbiguousName { typed, spellings: spellings.sorted() } }
  spellings.first() else typed
}

// Gives a check or a withdrawal its electrode's stored spelling. An import's names come from a
// file, and are left as they are.
pub fn History.respelled(self, take change: Change) -> Change fails AmbiguousName {
  claim fails == @has_ambiguous_name(change)
  claim if succeeds { @is_respelling(result, change) }
  claim if succeeds { not @gains_a_spelling(result) }

  match take change {
    :checked(check) =>
      :checked(Check { ..check, electrode: spelling_among(@held_names(), check.electrode) })
    :withdrew(withdrawal) => :withdrew(Withdrawal {
      ..withdrawal,
      electrode: spelling_among(@held_names(), withdrawal.electrode),
    })
    :imported(all) => :imported(all)
  }
}

spec fn History.has_ambiguous_name(self, change: Change) -> Bool {
  match change {
    :checked(check) => is_ambiguous(@held_names(), check.electrode)
    :withdrew(withdrawal) => is_ambiguous(@held_names(), withdrawal.electrode)
    :imported(_) => false
  }
}

// The change is the typed one, but for its electrode's spelling.
pub spec fn History.is_respelling(self, change: Change, typed: Change) -> Bool {
  match typed {
    :checked(check) => change is :checked(stored)
      and (stored.at, stored.verdict) == (check.at, check.verdict)
      and @is_spelling_of(stored.electrode, check.electrode)
    :withdrew(withdrawal) => change is :withdrew(stored)
      and (stored.target, stored.reason) == (withdrawal.target, withdrawal.reason)
      and @is_spelling_of(stored.electrode, withdrawal.electrode)
    :imported(_) => change == typed
  }
}

// It's the name that the typed one finds, or is just as typed if the history has held none like it.
spec fn History.is_spelling_of(self, name: Str, typed: Str) -> Bool {
  finds(@held_names(), typed, name)
    or (name == typed and every other: Text { not (@has_held(other) and is_alike(other, typed)) })
}

// It has every spelling that the earlier history had. Unless the change is an import, the only new
// one can be that of a check.
pub spec fn History.keeps_spellings(self, earlier: History, change: Change) -> Bool {
  every name: Text {
    if earlier.has_held(name) {
      @has_held(name)
    } else {
      not @has_held(name) or change is :imported(_) or change.names(name)
    }
  }
}

// The change is a check that would bring in a second spelling of an electrode.
pub spec fn History.gains_a_spelling(self, change: Change) -> Bool {
  change is :checked(check)
    and not @has_held(check.electrode)
    and any name: Text { @has_held(name) and is_alike(name, check.electrode) }
}

// ---- Stray checks ----

// A new check's electrode has no readings, and these other spellings of it have.
pub data StrayCheck { electrode: Text, spellings: List<Text> }

pub fn History.has_readings(self, name: Str) -> Bool {
  claim result == any at: Moment { @raw(name, at) is not none }

  @electrodes.get(name) is some(electrode) and not electrode.readings.is_empty()
}

// The store has never held this check, and its electrode's readings are under another spelling.
pub spec fn History.is_stray(self, check: Check) -> Bool {
  not @stands(check.electrode, check.entry())
    and not @was_taken(check.electrode, check.entry())
    and not @has_readings(check.electrode)
    and any name: Text { is_alike(name, check.electrode) and @has_readings(name) }
}

// Such a check would miss the readings that it was meant for.
pub fn History.refuse_stray(self, check: Check) fails StrayCheck {
  claim fails == @is_stray(check)

  name = check.electrode
  if @has_readings(name) or @stands(name, check.entry()) or @is_withdrawn(name, check.entry()) {
    return
  }

  spellings = @electrodes.keys().filter(other => {
    other.bytes.equals_no_case_ascii(name) and @has_readings(other)
  })

  prove every other: Text {
    spellings.has(other) == (is_alike(other, name) and @has_readings(other))
  }

  if not spellings.is_empty() {
    fail StrayCheck { electrode: name, spellings: spellings.sorted() }
  }
}
