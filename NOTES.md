# Notes

## Open questions about the spec
None.

## Rules that must always hold
A reading or a check *stands* from when it's stored until it's withdrawn. Rules 1 to 3 are about
those that stand.

1. A corrected reading is the raw reading plus exactly the offset of the first failing check after
   it, or the raw reading if there is none or a passing check comes first.
2. A correction never touches a reading from before the electrode's last passing check.
3. A correction never touches another electrode's readings.
4. Recording the same check twice changes nothing the second time.
5. Replaying the journal gives the same corrected values as the original session.
6. An import, a check or a withdrawal is saved whole or not at all, also with `--reinstate`. Once
   it's confirmed, no crash loses it. While journal.count is up to date, a journal that lacks it
   stops every command, whatever it holds instead.
7. Nothing is erased or rewritten. Every reading and check that was ever confirmed either stands, or
   is shown by `withdrawn` with its value and the reason.
8. The store holds only what an import or a check gave it. A change that's refused or repeated adds
   nothing to the journal.
9. A report has each reading, check or correction that was asked for once, and no others.
10. When an import is confirmed, every line after the header that isn't blank is in the store as a
    reading, which stands unless it was withdrawn.
11. A file that's cut anywhere but at the end of a line, or that holds a zero byte, stores nothing.
12. A command that stops for damage or loss changes no file of the store, and adds none.
13. `list`, `corrections`, `touched` and `checks` answer exactly as a store that was given only what
    stands would.
14. What's withdrawn never stands again without `--reinstate`.
15. A name typed on the command line never brings in a new spelling of an electrode that the store
    has, even one with everything withdrawn.
16. An electrode's stored spelling never changes.
17. No new check goes to a spelling without readings while another spelling of it has some.
18. A change is saved in the store that it was checked against, or in none. README.md has the limit.

## Other rules that a user would notice
- Of two failing checks in a row, each covers only the readings since the check before it, so
  offsets never add up.
- A reading at the very instant of a check counts as taken just after it, so the next check decides.
- While a reading or a check stands, a different value for the same electrode and time is refused.
  So is a file with two values for one electrode and time, even if one or both were withdrawn.
- A withdrawal takes only what stands when it's made. A reading that's imported into its span later
  stands, and the same command would then withdraw that one.
- A withdrawal that finds nothing standing prints `already withdrawn` if one of its own kind was
  withdrawn there, and keeps the first reason. Otherwise it's refused, and creates no store. So a
  withdrawn reading doesn't count for `withdraw-check`, nor a check for `withdraw-readings`.
- A reason has the same rule as a stored name, so it can't hold a line separator or a mark that
  changes the direction of text either.
- An import's note on withdrawn readings counts rows, so one that's in the file twice counts twice.
  One that has been reinstated is an ordinary repeat.
- `--reinstate` brings back every withdrawn reading that's in the file, and changes nothing else.
- Readings and checks go by their own times, and not by when they were entered. So a late import is
  corrected too, and a check that's entered late takes over the readings before it.
- Times aren't compared with the clock, so one in the future is accepted. They're kept to the
  microsecond, for the years 0 to 9999, and are printed in UTC.
- A potential or an offset has at most 15 digits before its point and 3 after. A finer one is
  refused, never rounded. A failing check may have an offset of 0.
- On the command line, A to Z match a to z, and every other character is compared exactly. The
  command then acts and prints as if the stored spelling had been typed. In an imported file, names
  are compared exactly, so there `re-1` isn't `RE-1`.
- A name can't be empty, start or end with a space, or hold a control character. In a report, one
  that a spreadsheet would run starts with `'`.
- Names need no registering. A successful import says on standard error which of its electrodes had
  nothing standing before it and have now, once each and in the order that `list` uses.
- A new electrode's name can't hold an invisible character or a special space, and has to be in
  Unicode's composed form (NFC). One that a store has ever held stays usable, as its own electrode.
- A name or a reason may start with a dash. As an operand it's taken as it is, though `-h`, `--help`
  and `--` need a `--` before them. An option takes a name as `--electrode=-A`.
- An imported file is UTF-8. Its columns may come in any order, other columns are ignored, and so
  are spaces around a cell. But all of it has to be valid CSV, and its header can't have
  `electrode`, `time` or `potential_mv` twice.
- A check of an electrode that has no readings yet is recorded with a warning, unless rule 17
  refuses it. There a check is new unless the same one, with the same verdict and offset, stands or
  was withdrawn.
- A report on an electrode or a store with nothing standing is refused, as if it had never held
  anything. Only `withdrawn` tells the two apart.
- A command waits while another is saving a change to the same store. A change also waits for the
  reports that are already reading the journal, and those that start meanwhile wait for it.
- Only the user who created a store can read its journal, until its permissions are widened. To
  share a store, widen those of the folder and all its files.
- A damaged journal stops every command. So does one that doesn't start with the very changes that
  journal.count says were confirmed, in the same order. One that only has more after them opens.
- The message on a loss counts a reading or a check each time it's stored, withdrawn or reinstated.
  Removing journal.count accepts the loss, and what a lost withdrawal took then stands. The next
  change moves up to 256 KB of a damaged end to journal.torn, and drops the rest.
- If journal.0 or journal.1 is missing, reports stop. A change goes on if the other file has
  everything. To find out, it puts an empty file in the missing one's place and then removes it, so
  a crash just then can leave that empty file.
- journal.count is written after each change is saved. If that fails, or the store has just been
  replaced, the change is confirmed with a warning. Until the next change writes it, losing that
  change wouldn't be noticed.
- A store counts as replaced if another program moves or writes to journal.0, journal.1 or
  journal.count during a change. So even `touch` can stop that change, which is safe to repeat.
- An earlier build's journal.count only has a number, so only a smaller journal is noticed. The next
  change adds the fingerprint, even if it's a repeat.
