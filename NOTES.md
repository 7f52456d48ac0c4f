# Notes

## Open questions about the spec
None.

## Rules that must always hold
1. A corrected reading is the raw reading plus exactly the offset of the first failing check after
   it, or the raw reading if there is none or a passing check comes first.
2. A correction never touches a reading from before the electrode's last passing check.
3. A correction never touches another electrode's readings.
4. Recording the same check twice changes nothing the second time.
5. Replaying the journal gives the same corrected values as the original session.
6. An import or a check is saved whole or not at all, and once it's confirmed, no crash loses it.
7. A raw reading that has been stored is never changed or lost.
8. The store holds only what an import or a check gave it. One that's refused or repeated adds
   nothing to the journal.
9. A report has each reading or correction that was asked for once, and no others.
10. When an import is confirmed, every line after the header that isn't blank is in the store as a
    reading.
11. A file that's cut anywhere but at the end of a line stores nothing.
12. A command that stops for damage or loss changes no file of the store, and adds none.

## Other rules that a user would notice
- Of two failing checks in a row, each covers only the readings since the check before it, so
  offsets never add up.
- A reading at the very instant of a check counts as taken just after it, so the next check decides.
- A reading or a check can't be withdrawn or amended, and a different value for the same electrode
  and time is refused. The crew needs a way to put mistakes right, which is left to a later ticket.
- Readings and checks go by their own times, and not by when they were entered. So a late import is
  corrected too, and a check that's entered late takes over the readings before it.
- Times aren't compared with the clock, so one in the future is accepted. They're kept to the
  microsecond, for the years 0 to 9999, and are printed in UTC.
- A potential or an offset has at most 15 digits before its point and 3 after. A finer one is
  refused, never rounded. A failing check may have an offset of 0.
- Names are compared exactly, so `re-1` isn't `RE-1`. A name can't be empty, start or end with a
  space, or hold a control character. In a report, one that a spreadsheet would run starts with `'`.
- Names need no registering. A successful import says on standard error which of its electrodes had
  neither a reading nor a check in the store, once each and in the order that `list` uses.
- A new electrode's name can't hold an invisible character or a special space, and has to be in
  Unicode's composed form (NFC). One that a store already has stays usable, as its own electrode.
- A name may start with a dash. `check` and `touched` take it as it is, though `-h`, `--help` and
  `--` need a `--` before them. An option takes it as `--electrode=-A`.
- An imported file is UTF-8. Its columns may come in any order, other columns are ignored, and so
  are spaces around a cell. But all of it has to be valid CSV, and its header can't have
  `electrode`, `time` or `potential_mv` twice.
- A check of an electrode that has no readings yet is recorded, with a warning. A report on an
  electrode or a store that has nothing in it is refused.
- A command waits while another is saving a change to the same store.
- Only the user who created a store can read its journal, until its permissions are widened. To
  share a store, widen those of the folder and all its files.
- A damaged journal stops every command. So does one that has fewer readings and checks than
  journal.count says were confirmed. Removing journal.count accepts the loss. The next import or
  check then moves up to 256 KB of a damaged end to journal.torn, and drops the rest.
- If journal.0 or journal.1 is missing, reports stop. An import or a check goes on if the other file
  has everything. To find out, it puts an empty file in the missing one's place and then removes it,
  so a crash just then can leave that empty file.
- journal.count is written after each change is saved. If that fails, the change is confirmed with a
  warning. Until the next import or check writes it, losing that change wouldn't be noticed.
