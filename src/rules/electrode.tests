fn hour(n: Int) -> Moment { Moment.epoch() + 1h * n }

fn with_checks(checks: [(Int, Verdict)]) -> Electrode {
  var electrode = Electrode.new()
  for (at, verdict) in checks { expect electrode.add_check(hour(at), verdict) is none }
  electrode
}

fn Electrode.offset_at(self, at: Int) -> Measured? { @correction_at(hour(at))?.offset }

test "with no check after it, a reading stays raw" {
  expect with_checks([]).offset_at(5) is none
  expect with_checks([(4, :failed(7))]).offset_at(5) is none
}

test "a failure reaches back to the last pass, and no further" {
  electrode = with_checks([(10, :passed), (20, :failed(-12.5))])
  expect electrode.offset_at(9) is none
  expect electrode.correction_at(hour(11)) == Correction { checked_at: hour(20), offset: -12.5 }
}

test "of two failures in a row, only the first after a reading counts" {
  electrode = with_checks([(20, :failed(3)), (10, :failed(5))])
  expect electrode.offset_at(-1000) == 5
  expect electrode.offset_at(15) == 3
}

test "a reading at the instant of a check counts as after it" {
  electrode = with_checks([(10, :passed), (20, :failed(4))])
  expect electrode.offset_at(10) == 4
  expect electrode.offset_at(20) is none
}

test "the first reading and the first check for a time are kept" {
  var electrode = with_checks([(10, :failed(4))])
  expect electrode.add_check(hour(10), :passed) == :failed(4)
  expect electrode.offset_at(9) == 4

  expect electrode.add_reading(hour(9), -850) is none
  expect electrode.add_reading(hour(9), -900) == -850
  expect electrode.readings.get(hour(9)) == -850
}
