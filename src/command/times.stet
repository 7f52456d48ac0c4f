import time

// Writes a time in UTC, with a fraction of a second only if it has one.
pub fn text(at: Moment) -> Text { time.format(at).replace(".000Z", "Z") }

expect text(Moment.epoch()) == "1970-01-01T00:00:00Z"
expect text(Moment.epoch() + 250ms) == "1970-01-01T00:00:00.250Z"
expect text(Moment.epoch() + 1us) == "1970-01-01T00:00:00.000001Z"
