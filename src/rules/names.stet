// Which electrode is meant by a name that was typed on the command line, in any capitals.
//
// Everywhere else names are compared exactly, so a store may hold both RE-1 and re-1.
part of history

// Several electrodes differ from the typed name only in case, and none is spelled just so.
pub data AmbiguousName { typed: Text, spellings: List<Text> }

// They're the same, but that one may have a letter from A to Z where the other has its small form.
pub spec fn is_alike(one: Str, other: Str) -> Bool {
  one.size == other.size and every i in 0..one.size {
    one[i] == other[i] or is_capital_of(one[i], other[i]) or is_capital_of(other[i], one[i])
  }
}

spec fn is_capital_of(capital: u8, small: u8) -> Bool {
  'A' <= capital <= 'Z' and capital - 'A' == small - 'a'
}

// The electrode has something standing, and is spelled as typed or is the only such one that's
// alike.
pub spec fn History.finds_standing(self, typed: Str, name: Str) -> Bool {
  @electrodes.has(name)
    and (name == typed or every other: Text {
      (@electrodes.has(other) and is_alike(other, typed)) == (other == name)
    })
}

// Returns the stored spelling of a typed name, going only by the electrodes with something
// standing.
pub fn History.standing_spelling(self, typed: Str) -> Text fails AmbiguousName {
  spelling_among(Set.of(@electrodes.keys()), typed)
}

// The same, but it also finds an electrode that has had everything withdrawn.
pub fn History.held_spelling(self, typed: Str) -> Text fails AmbiguousName {
  names = @electrodes.keys() + @withdrawn.map(withdrawn => Text(withdrawn.electrode))
  spelling_among(Set.of(names), typed)
}

// Gives a check or a withdrawal its electrode's stored spelling. An import's names come from a
// file, and are left as they are.
pub fn History.respelled(self, take change: Change) -> Change fails AmbiguousName {
  match take change {
    :checked(check) => :checked(Check { ..check, electrode: @held_spelling(check.electrode) })
    :withdrew(withdrawal) =>
      :withdrew(Withdrawal { ..withdrawal, electrode: @held_spelling(withdrawal.electrode) })
    :imported(all) => :imported(all)
  }
}

// A name that matches none is returned as it was typed.
fn spelling_among(names: Set<Text>, typed: Str) -> Text fails AmbiguousName {
  if names.has(typed) { return typed }

  spellings = names.keys().filter(name => name.bytes.equals_no_case_ascii(typed))
  if spellings.size > 1 { fail AmbiguousName { typed, spellings: spellings.sorted() } }
  spellings.first() else typed
}
