fn hour(n: Int) -> Moment { Moment.epoch() + 1h * n }

fn with_checks(checks: [(Int, Verdict)]) -> Electrode {
  var electrode = Electrode.new()
  for (at, verdict) in checks { expect electrode.add_check(hour(at), verdict) is none }
  electrode
}

fn Electrode.offset_at(self, at: Int) -> Measured? { @correction_at(hour(at))?.offset }

test "with no check after it, a reading stays raw" {
  expect with_checks([]).offset_at(5) is none
  expect with_checks([(4, :failed(7))]).offset_at(5) is none
}

test "a failure reaches back to the last pass, and no further" {
  electrode = with_checks([(10, :passed), (20, :failed(-12.5))])
  expect electrode.offset_at(9) is none
  expect electrode.correction_at(hour(11)) == Correction { checked_at: hour(20), offset: -12.5 }
}

test "of two failures in a row, only the first after a reading counts" {
  electrode = with_checks([(20, :failed(3)), (10, :failed(5))])
  expect electrode.offset_at(-1000) == 5
  expect electrode.offset_at(15) == 3
}

test "a reading at the instant of a check counts as after it" {
  electrode = with_checks([(10, :passed), (20, :failed(4))])
  expect electrode.offset_at(10) == 4
  expect electrode.offset_at(20) is none
}

test "the first reading and the first check for a time are kept" {
  var electrode = with_checks([(10, :failed(4))])
  expect electrode.add_check(hour(10), :passed) == :failed(4)
  expect electrode.offset_at(9) == 4

  expect electrode.add_reading(hour(9), -850) is none
  expect electrode.add_reading(hour(9), -900) == -850
  expect electrode.readings.get(hour(9)) == -850
}

// Has a reading of -850 mV every five hours, from 0 to 35.
fn sample() -> Electrode {
  var electrode = with_checks([(10, :passed), (20, :failed(-12.5)), (27, :failed(3))])
  for at in reverse 0..8 { expect electrode.add_reading(hour(at * 5), -850) is none }
  electrode
}

test "readings are listed in order, with their offsets added" {
  expect sample().corrected(Period {}).map(reading => reading.value())
    == [-850, -850, -862.5, -862.5, -847, -847, -850, -850]
}

test "a period has its start and not its end, and checks outside it still count" {
  listed = sample().corrected(Period { start: hour(5), end: hour(15) })
  expect listed.map(reading => (reading.at, reading.value()))
    == [(hour(5), -850), (hour(10), -862.5)]
  expect sample().corrected(Period { start: hour(15), end: hour(5) }).is_empty()
}

test "each correction touches the readings since the check before it" {
  electrode = sample()
  expect electrode.corrections().map(each => electrode.touched_by(each).map(reading => reading.at))
    == [[hour(10), hour(15)], [hour(20), hour(25)]]
}

test "the largest reading takes the largest offset" {
  largest: Measured = 999_999_999_999_999.999
  correction = Correction { checked_at: hour(1), offset: largest }
  expect CorrectedReading { at: hour(0), raw: largest, correction }.value()
    == 1_999_999_999_999_999.998
}

test "every failing check is a correction, even with no offset and no readings" {
  electrode = with_checks([(30, :failed(0)), (20, :passed), (-10, :failed(0.001))])
  expect electrode.corrections() == [
    Correction { checked_at: hour(-10), offset: 0.001 },
    Correction { checked_at: hour(30), offset: 0 },
  ]
}

test "removing readings takes both ends of the span, and leaves the checks" {
  var electrode = sample()
  expect electrode.remove(:readings(hour(10), hour(20)))
    == [10, 15, 20].map(at => Entry { at: hour(at), value: :reading(-850) })
  expect electrode.readings.keys() == [0, 5, 25, 30, 35].map(at => hour(at))
  expect electrode.checks == sample().checks
  expect electrode.remove(each(Target.readings(hour(6), hour(24)), :readings(hour(5), hour(0))))
    .is_empty()
}

test "once a check is removed, the next one decides its readings" {
  var electrode = sample()
  expect electrode.remove(:check(hour(10))) == [Entry { at: hour(10), value: :check(:passed) }]
  expect electrode.offset_at(5) == -12.5
  expect electrode.readings == sample().readings
  expect electrode.remove(:check(hour(10))).is_empty()
}
