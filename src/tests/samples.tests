// The readings and commands that the tests share, and the words that they expect back.
import server/scenarios { write_file }

pub const readings_header = "electrode,time,potential_mv\n"

pub const spring = readings_header + """
  A,2026-03-01T08:00:00Z,-850
  A,2026-04-01T08:00:00Z,-851.5
  A,2026-05-01T08:00:00Z,-853
  B,2026-04-01T08:00:00Z,-900

  """

pub const march_pass = "check A 2026-03-15T10:00:00Z passed"
pub const may_failure = "check A 2026-05-15T10:00:00Z failed -12.5"

pub const withdraw_pass = "withdraw-check A 2026-03-15T10:00:00Z misdated"
pub const withdraw_failure = "withdraw-check A 2026-05-15T10:00:00Z 'wrong sign'"

pub const withdraw_april =
  "withdraw-readings A 2026-04-01T08:00:00Z 2026-05-01T08:00:00Z 'cut cable'"

pub const withdraw_b = "withdraw-readings B 0000-01-01T00:00:00Z 9999-12-31T23:59:59Z dug"

pub const list_header = "electrode,time,raw_mv,offset_mv,corrected_mv,failed_check\n"

pub const corrections_header =
  "electrode,failed_check,offset_mv,readings,first_reading,last_reading\n"

pub const checks_header = "electrode,time,outcome,offset_mv\n"

pub const withdrawn_header = "electrode,time,kind,potential_mv,offset_mv,status,reason\n"

pub const backup_advice = "Keep the store's files as they are, and restore a backup"

// Days are counted from the start of January 2026.
pub fn date_text(day: Int) -> Text { "2026-01-{(day + 1).zero_pad(2)}" }

// Writes long.csv, whose 900 readings fill many disk blocks. The electrodes have them in turn.
pub fn write_long_file(names: [Str]) {
  rows = List.filled_by(900, i => "{names[i % names.size]},{1100 + i}-01-01T00:00:00Z,{i}\n")
  write_file("long.csv", readings_header + rows.join(""))
}
