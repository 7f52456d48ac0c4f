fn hour(n: Int) -> Moment { Moment.epoch() + 1h * n }

fn one_reading(electrode: Name, at: Int, raw: Measured) -> Change {
  :imported([Series { electrode, readings: [Reading { at: hour(at), raw }] }])
}

fn one_check(electrode: Name, at: Int, verdict: Verdict) -> Change {
  :checked(Check { electrode, at: hour(at), verdict })
}

test "a correction stays with its own electrode" {
  var history = History.new()
  for change in [
    one_reading("A", 1, -850),
    one_reading("B", 1, -850),
    one_check("A", 2, :failed(5)),
  ] {
    expect history.apply(change) == 1
  }

  expect history.electrodes["A"].correction_at(hour(1))?.offset == 5
  expect history.electrodes["B"].correction_at(hour(1)) is none
}

test "a repeat adds nothing" {
  change =
    each(one_reading("A", 1, -850), one_check("A", 2, :failed(5)), one_check("A", 2, :passed))
  var history = History.new()
  expect history.apply(change) == 1
  expect history.apply(change) == 0
}

test "a different value for the same electrode and time is refused" {
  var history = History.new()
  _ = history.apply(one_reading("A", 1, -850))
  _ = history.apply(one_check("A", 1, :failed(5)))
  expect history.apply(one_reading("A", 1, -851)) fails Conflict.reading("A", _, -850)
  expect history.apply(one_check("A", 1, each(Verdict.passed, :failed(6)))) fails Conflict.check(
    _,
    :failed(5),
  )
}

test "a name that could pass for another is only taken if it's stored already" {
  expect is_plain(each("A", "Tank 4, north", "S\u{fc}d-1", "東-1", "Бак 2", "टंकी"))

  name: Name = each("A\u{200b}", "Tank\u{a0}4", "Su\u{308}d")
  change = each(one_reading(name, 2, -850), one_check(name, 3, :passed))
  var history = History.new()
  expect history.find_confusable_name(change) == name
  _ = history.apply(one_reading(name, 1, -850))
  expect history.find_confusable_name(change) is none
  _ = history.apply(withdrawal(name, :readings(hour(1), hour(1))))
  expect history.find_confusable_name(change) is none
}

test "a stored name that could pass for another is found in any capitals too" {
  var history = History.new()
  _ = history.apply(one_reading("Tank\u{a0}4", 1, -850))
  check = history.respelled(one_check("TANK\u{a0}4", 2, :passed))
  expect check == one_check("Tank\u{a0}4", 2, :passed)
  expect history.find_confusable_name(check) is none
}

test "only the readings that are stored already are left out of an import" {
  var history = History.new()
  _ = history.apply(one_reading("A", 1, -850))
  expect history.without_repeats(one_reading("A", 1, -850))
    == :imported([Series { electrode: "A", readings: [] }])

  other = each(one_reading("B", 1, -850), one_reading("A", 2, -850), one_reading("A", 1, -851))
  expect history.without_repeats(other) == other
}

test "an import may repeat itself, but may not contradict itself" {
  first = Series { electrode: "A", readings: [Reading { at: hour(1), raw: -850 }] }
  clash = Series { electrode: "A", readings: [Reading { at: hour(1), raw: -850.001 }] }
  var history = History.new()
  expect history.apply(:imported([first, first, Series { ..clash, electrode: "B" }])) == 2

  history = History.new()
  expect history.apply(:imported([first, clash])) fails Conflict.reading("A", _, -850)
}

fn withdrawal(electrode: Name, target: Target) -> Change {
  :withdrew(Withdrawal { electrode, target, reason: "a slip" })
}

test "a withdrawal keeps what it took, counts as a change, and adds nothing the second time" {
  var history = History.new()
  for change in [one_reading("A", 1, -850), one_reading("B", 1, -900)] { _ = history.apply(change) }

  change = withdrawal("A", :readings(hour(0), hour(1)))
  expect history.apply(change) == 1
  expect history.apply(change) == 0
  expect history.electrodes.keys() == ["B"] and history.count() == 3
  entries: List<Entry> = [Entry { at: hour(1), value: :reading(-850) }]
  expect history.withdrawn == [Withdrawn { electrode: "A", entries, reason: "a slip" }]
  expect history.apply(one_reading("A", 1, -851)) == 1
}

test "a withdrawal is refused where there was never anything of its kind" {
  var history = History.new()
  for change in [one_reading("A", 1, -850), one_check("A", 2, :passed)] {
    _ = history.apply(change)
  }

  if each(false, true) {
    expect history.apply(withdrawal("A", :readings(hour(1), hour(1)))) == 1
    expect history.apply(withdrawal("A", :check(hour(2)))) == 1
  }

  change = each(
    withdrawal("A", :check(hour(1))),
    withdrawal("A", :readings(hour(2), hour(9))),
    withdrawal("B", :check(hour(2))),
  )
  expect history.apply(change) fails Conflict.nothing_there(_)
}

test "a withdrawn value is reinstated for good once it stands again, and no other value is" {
  var history = History.new()
  withdraw = withdrawal("A", :check(hour(1)))
  for change in [one_check("A", 1, :passed), withdraw, one_check("A", 1, :failed(0)), withdraw] {
    _ = history.apply(change)
  }

  _ = history.apply(one_check("B", 1, :passed))
  _ = history.apply(withdrawal("B", :check(hour(1))))
  expect history.statuses() == [[:withdrawn], [:withdrawn], [:withdrawn]]
  _ = history.apply(one_check("A", 1, :passed))
  expect history.statuses() == [[:reinstated], [:withdrawn], [:withdrawn]]
  _ = history.apply(withdraw)
  expect history.statuses() == [[:reinstated], [:withdrawn], [:withdrawn], [:withdrawn]]
}
