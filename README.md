# electrodes

Keeps years of reference electrode readings in a folder. When an electrode fails its check against
the master electrode, the measured offset is added to the readings that it took since its previous
check. A mistake can be withdrawn, but nothing is rewritten or erased. Each change is one record in
a journal, so a crash can't leave history half corrected.

## Running it
Build it with `stet build`, which writes tmp/main. Then:

    cp tmp/main tmp/electrodes && cd tmp
    cat > spring.csv <<END
    electrode,time,potential_mv
    RE-1,2026-03-01T08:00:00Z,-850
    RE-1,2026-04-01T08:00:00Z,-851.5
    RE-2,2026-04-01T03:00:00-05:00,-900
    END
    ./electrodes store import spring.csv
    ./electrodes store check RE-1 2026-03-15T10:00:00Z passed
    ./electrodes store check RE-1 2026-05-15T10:00:00Z failed -12.5
    ./electrodes store corrections
    ./electrodes store touched RE-1 2026-05-15T10:00:00Z
    ./electrodes store list --from 2026-03-01 --to 2026-04-30

The last command prints:

    electrode,time,raw_mv,offset_mv,corrected_mv,failed_check
    RE-1,2026-03-01T08:00:00Z,-850.000,,-850.000,
    RE-1,2026-04-01T08:00:00Z,-851.500,-12.500,-864.000,2026-05-15T10:00:00Z
    RE-2,2026-04-01T08:00:00Z,-900.000,,-900.000,

| After the store's folder | What it does |
|-|-|
| `import FILE [--reinstate]` | Adds a CSV file's readings, all or none, and skips those that are stored already or were withdrawn. Names each new electrode on standard error, so that a misspelling shows |
| `check ELECTRODE TIME passed [--reinstate]` | Records a passing check |
| `check ELECTRODE TIME failed OFFSET [--reinstate]` | Records a failing one. OFFSET is in mV, and is **added** to the readings |
| `withdraw-check ELECTRODE TIME REASON` | Withdraws a check, so that the next one decides its readings |
| `withdraw-readings ELECTRODE FIRST LAST REASON` | Withdraws the readings from time FIRST to time LAST, both included |
| `list [--electrode NAME] [--from DATE] [--to DATE]` | Prints corrected readings. Dates are UTC days, and both are included |
| `corrections [--electrode NAME]` | Prints each failing check, with the count, first and last of its readings |
| `touched ELECTRODE TIME` | Prints the readings that one failing check corrects |
| `checks [--electrode NAME]` | Prints every check that stands, passing or failing |
| `withdrawn [--electrode NAME]` | Prints each reading and check of each withdrawal, with its value, the reason, and whether it has been reinstated |

A time needs its zone, as above. The first import or check creates the store. If a command was
interrupted, run it again. To back up, copy the whole folder while no command is running. If the
journal is damaged or lacks a confirmed change, every command stops and says so, and leaves the
store's files as they were. Keep them, and restore a backup's whole folder.

journal.count has the size and a fingerprint of all that was confirmed, so another copy's journal
can't hide a loss. Earlier builds wrote only the size. Their stores open as they are, and get the
fingerprint with their next change. Those builds then take journal.count for a damaged one, so
update every copy of the program that uses the store.

If a store is moved, replaced or copied over during a change, the change stops with exit 3 and adds
nothing, unless it was saved already. Then it's in the store that was replaced, and goes with it.
There's one limit. The program looks at the files' identities, sizes and times just before each
write, so a copy that lands in the very moment of a write, or that alters none of those, can go
unnoticed and damage the store. So keep the copy's source until the store has opened. And an import
or a check that finds no folder, as between two `mv`s, starts a new store there.

An imported file has one row on each line. It's refused if any cell holds a line break (LF or CR),
even in the header or in a column that's ignored, since a note of several lines can't be told from
two ditto marks with readings between them. A quoted cell may hold commas and doubled quotes.

Its last line has to end with LF or CRLF, or the file is refused, since it may have been cut short.
If it's whole, add the line ending. A file that was cut exactly at the end of a line can't be
noticed. A file with a zero byte anywhere is refused by the line of the first, since a zeroed block
can join two rows into one.

The exit code is 1 if a request or its input is refused, 2 for a wrong command line, and 3 if a file
can't be read or written. It's 101 if a change was saved but its confirmation couldn't be printed,
or 141 if that was for a closed pipe.

Every command replays the journal into memory. With ten years of hourly readings from 100 electrodes
(8.8 million, in a journal of 105 MB), a check takes about a second, importing or listing them all
takes about 3 seconds, and a command needs 500 to 650 MB. A withdrawal takes about a second too. If
every reading has been withdrawn, an import or `withdrawn` takes up to 5 seconds and 700 MB.

## How names are matched
On the command line, the case of the letters A to Z doesn't matter, so `re-1`, `Re-1` and `RE-1` all
find RE-1. The command does just what it would for the stored spelling, and prints that one. Every
other character is compared exactly, so `süd-1` finds Süd-1, and `SÜD-1` and `Süd 1` don't. If a
name matches no electrode, `check` records it as typed, with a warning, and the other commands
refuse it.

`import` takes the names in a file as they're spelled, so a store can have both RE-1 and re-1, as
two electrodes. An older build's `check` could do that too. Each is then found by its exact
spelling, and any other, such as `Re-1`, is refused with a list of those that it could be.

An electrode with everything withdrawn is still found by `check`, the two withdrawals and
`withdrawn`. The other reports only look among the electrodes that have something standing.

A new check of re-1 is refused if re-1 has no readings standing and RE-1 has some, even with
`--reinstate`. One that stands can still be repeated, and a withdrawn one reinstated. So if a check
went to a stray re-1 before RE-1's first import, withdraw it there and record it for RE-1, and keep
typing `RE-1` exactly for that electrode's checks and withdrawals.

## Putting a mistake right
A reading or a check *stands* from when it's stored until it's withdrawn, and only `withdrawn` shows
those that don't. Say that the offset above had the wrong sign. Withdraw that check, with a reason,
and record the right one:

    ./electrodes store withdraw-check RE-1 2026-05-15T10:00:00Z "wrong sign"
    ./electrodes store check RE-1 2026-05-15T10:00:00Z failed 12.5
    ./electrodes store withdrawn

These print:

    withdrew the check of RE-1 at 2026-05-15T10:00:00Z, which changes 1 reading
    recorded: at 2026-05-15T10:00:00Z, RE-1 failed with an offset of 12.500 mV, which corrects 1 reading
    electrode,time,kind,potential_mv,offset_mv,status,reason
    RE-1,2026-05-15T10:00:00Z,failed,,-12.500,withdrawn,wrong sign

The next check that stands decides a withdrawn check's readings, so withdrawing a pass can extend a
later correction. Use `checks` to find a wrong pass.

A withdrawn value doesn't come back by itself. An import skips it as a repeat, and says so on
standard error, and `check` refuses it. If the withdrawal was the mistake, give that import or check
again with `--reinstate` at the end, after withdrawing any replacement. That brings back every
withdrawn reading in the file. Their rows stay in `withdrawn`, with the status `reinstated`.

Stores from before withdrawals open as they are. Once a store has a withdrawal, an older build takes
its journal for a damaged one, so update every copy of the program that uses it.

## What's proved
Corrections:
- A reading's corrected value is its raw value plus exactly the offset of the first failing check
  after it, unless a passing check comes first. Otherwise it's the raw value.
- No correction reaches back past a passing check, and a check leaves other electrodes as they were.

Names:
- A typed name finds the electrode with exactly that spelling. Failing that, it finds the one that
  differs only in the case of A to Z. If several do, it's refused as ambiguous, and if none does, it
  stays as typed.
- A check or a withdrawal is saved for the electrode that its name finds, among all that the store
  has ever held. Nothing else about it is changed. An import's names are left as they are.
- No check or withdrawal adds a name that differs only in the case of A to Z from one that the store
  has held. An import can, and a check can still add any other misspelling, such as `RE 1`.
- No new check is saved for a spelling with no readings standing, while another has some.
- No change alters or loses a stored spelling.

Imports, checks and withdrawals:
- A file that doesn't end with a line ending, or that holds a zero byte, never reaches the store.
- An import has as many readings as the CSV reader finds rows after the header. It's only tested
  that the reader misses no row, and that each reading has its row's electrode, time and value.
- The store takes an import or a check, unless:
  - it would give an electrode two values for the same time
  - it's a withdrawn check, without `--reinstate`
  - a new name has an invisible character, a special space or a separate accent
  - a check's name is ambiguous
  - it's a new check, and only other spellings of its electrode have readings standing
  - the store's files can't be used.
- It adds exactly the readings or the check that it was given, but skips withdrawn readings unless
  it's told to reinstate them. It reports exactly how many were new, and which electrodes were.
- The store takes a withdrawal unless nothing of that kind was ever there, its name is ambiguous, or
  the files can't be used. It takes away exactly what stood there, counts it exactly, and keeps each
  value once, oldest first, with the reason. It makes no folder, and starts no journal.
- After any change, whatever stood or was withdrawn before either stands or is among the withdrawn,
  and the earlier withdrawals are as they were.
- What's withdrawn never stands again, unless the change was told to reinstate it.
- Applying the same check twice changes nothing the second time. A change that's refused, or that's
  stored already, appends nothing to the journal.
- Any other change is appended as one record, before it's confirmed. No report writes to a store.

Replay:
- The history that's loaded from a store, for a report or before a change, is exactly what the
  journal's records make, when they're applied in order. No record is skipped.
- Every saved change raises a count, which the command then tries to write to journal.count. A
  journal is neither reported on nor opened for writing if it has less than that file says, or if
  the file's fingerprint isn't among those worked out for it. Working them out is only tested.
- After any series of changes, including refused and repeated ones, replaying all their records
  succeeds, and gives the same readings, checks, corrections and withdrawals.

Reports:
- `--from` and `--to` select exactly the times of those UTC days, and an electrode's listing has
  exactly its readings in that period.
- An electrode's corrections are exactly its failing checks, and the readings that one is said to
  touch are exactly those that it corrects. All of these lists have each item once, oldest first.
- `list`, `corrections` and `checks` choose each electrode that has something standing, once. With
  `--electrode`, they choose the one of those that the name finds. The lists above go only by what
  stands.
- A withdrawn value's status is `reinstated` exactly if it stands, or was withdrawn again later.
- The readings that a withdrawn check is said to change are exactly those whose correction differs
  without it. Finding that check again, for the confirmation, is only tested.

The proofs start once a file or a command line has been turned into readings, a check or a
withdrawal, with or without `--reinstate`. They stop at the lists and counts that are handed back
for printing. Most say nothing about a command that panics or runs out of memory.

They also stop at the files. They don't show that a sound store opens, that the journal gives back
the records that were appended, or that journal.count is written and gives back its number. Nor do
they show that a change is saved in the same journal that it was checked against.

## What's only tested
- That a kill, a power loss or a failing disk leaves the old history or the new one, and that the
  journal's records come back in order. These are simulated, and one script kills a real import.
- That commands which run at once take turns, and that a change goes ahead of the reports that start
  while it waits.
- That a change adds nothing to a store that replaces the one it was checked against. One is moved
  or copied there before each of the change's file operations, but not copied right next to a write.
- That damage is reported, by flipping a bit in each byte of a small journal, and by cutting,
  zeroing and removing its files. A lost end goes unnoticed if journal.count is lost with it, or is
  as old.
- That another copy's journal only opens if it starts with every confirmed change. The fingerprint
  is a 64-bit hash, which is meant for accidents, and not for a journal that was forged to match.
- That a command which stops for damage leaves every file as it was, and what its message says.
- How many of an import's rows are said to equal a withdrawn reading.
- Which rows `checks` and `withdrawn` print, and that a store with nothing standing is refused.
- That a store from before withdrawals opens.
- Which characters a new name can't have. Other look-alikes, such as a Cyrillic Е for E, are taken.
- That `touched` and `withdrawn` look a name up among the right electrodes, and that reports and
  confirmations print the stored spelling.
- Reading CSV files and arguments, putting each report together from the lists above, printing, and
  the exit codes. The commands are compared with a plain model of the spec, on generated names,
  times, zones, values, options, withdrawals and reinstatements.

The range of each number and the form of each name and reason are checked at run time, as they come
in.

## The code
src/rules has the rules for corrections, withdrawals and names and can't reach a file, src/storage
has the journal, and src/command has the arguments, the CSV reader and the reports. NOTES.md has the
other rules.
