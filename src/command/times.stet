import time

// Writes a time in UTC, with a fraction of a second only if it has one.
pub fn text(at: Moment) -> Text { time.format(at).replace(".000Z", "Z") }

// A time on the command line. A plain Moment would take years past 9999, which can't be printed.
pub data Argument { at: Moment }

pub Argument is Shown {
  fn text(self) -> Text { text(@at) }
}

pub Argument is FromText {
  misfit = "has to be a time with its zone, such as 2026-03-01T08:00:00Z"
  fn read(typed: Str) -> Argument? { Argument { at: try time.parse(typed) } }
}

expect text(Moment.epoch()) == "1970-01-01T00:00:00Z"
expect text(Moment.epoch() + 250ms) == "1970-01-01T00:00:00.250Z"
expect text(Moment.epoch() + 1us) == "1970-01-01T00:00:00.000001Z"
