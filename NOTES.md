# Notes

## Rules that must always hold
A reading or a check *stands* from when it's stored until it's withdrawn. Rules 1 and 2 are about
those that stand.

1. A corrected reading is the raw reading plus exactly the offset of the first failing check after
   it, or the raw reading if there is none or a passing check comes first.
2. A correction never touches a reading from before the electrode's last passing check, or another
   electrode's readings.
3. The store holds only what an import or a check gave it. A change that's refused or repeated adds
   nothing to the journal, so recording the same check twice changes nothing the second time.
4. Replaying the journal gives the same corrected values as the original session.
5. A change is saved whole or not at all, and only in the store that it was checked against, within
   README.md's limit on replaced stores. Once it's confirmed, no crash loses it.
6. Every command stops for a damaged journal, or for one that doesn't start with the very changes
   that journal.count says were confirmed, in the same order. It then changes no file of the store,
   and adds none.
7. Nothing is erased or rewritten. Every reading and check that was ever confirmed either stands, or
   is shown by `withdrawn` with its value and the reason. What's withdrawn never stands again
   without `--reinstate`.
8. A report has each reading, check or correction that was asked for once, and no others. `list`,
   `corrections`, `touched` and `checks` answer exactly as a store that was given only what stands
   would.
9. When an import is confirmed, every line after the header that isn't blank is in the store as a
   reading, which stands unless it was withdrawn. A file that's cut anywhere but at the end of a
   line, or that holds a zero byte, stores nothing.
10. An electrode keeps its stored spelling, and the command line can't split it in two. A typed name
    never brings in a new spelling of an electrode that the store has held, and no new check goes
    to a spelling without readings while another spelling of it has some.

## Other rules that a user would notice
Readings and checks:
- Times are kept to the microsecond, for the years 0 to 9999.
- A failing check may have an offset of 0.
- A check of an electrode that has no readings yet is recorded with a warning, unless rule 10
  refuses it. There a check is new unless the same one, with the same verdict and offset, stands or
  was withdrawn.
- A file with two values for one electrode and time is refused even if one or both were withdrawn.
- An import's note on withdrawn readings counts rows, so one that's in the file twice counts twice.
  One that has been reinstated is an ordinary repeat.
- A withdrawal that finds nothing standing prints `already withdrawn` if one of its own kind was
  withdrawn there, and keeps the first reason. Otherwise it's refused. So a withdrawn reading
  doesn't count for `withdraw-check`, nor a check for `withdraw-readings`.

Names and reasons:
- A name or a reason can't be empty, start or end with a space, or hold a control character, a line
  separator or a mark that changes the direction of text. A report guards a reason with `'` as it
  does a name.
- A new electrode's name can't hold an invisible character or a special space, and has to be in
  Unicode's composed form (NFC). One that a store has ever held stays usable, as its own electrode.
- A name or a reason may start with a dash. As an operand it's taken as it is, though `-h`, `--help`
  and `--` need a `--` before them. An option takes a name as `--electrode=-A`.
- An import calls an electrode new if it had nothing standing before and has now. It names each
  once, in the order that `list` uses.

Sharing a store:
- A command waits while another is saving a change to the same store. A change also waits for the
  reports that are already reading the journal.
- Only the user who created a store can read its journal, until its permissions are widened. To
  share a store, widen those of the folder and all its files.
- A store counts as replaced if another program moves or writes to journal.0, journal.1 or
  journal.count during a change. So even `touch` can stop that change, which is safe to repeat.

Damage and loss:
- journal.count may be behind the journal, which then opens, but the loss of the later changes
  wouldn't be noticed. If the file can't be written, or the store has just been replaced, a change
  is confirmed with a warning. An earlier build's has no fingerprint, so only a smaller journal is
  noticed. The next change brings it up to date, even if that's a repeat.
- The message on a loss counts a reading or a check each time it's stored, withdrawn or reinstated.
  Removing journal.count accepts the loss, and what a lost withdrawal took then stands. The next
  change moves up to 256 KB of a damaged end to journal.torn, and drops the rest.
- If journal.0 or journal.1 is missing, reports stop. A change goes on if the other file has
  everything. To find out, it puts an empty file in the missing one's place and then removes it, so
  a crash just then can leave that empty file.
