# electrodes

This program is for a corrosion-monitoring crew that logs the potentials of buried reference
electrodes, and now and then checks each one against a master electrode. It keeps years of those
readings and checks in a folder, which is called a store. When an electrode fails a check, the
program adds the measured offset to the readings that the electrode took since its previous check.

The raw readings are never rewritten. A mistake can be withdrawn, but nothing is erased. Each change
is saved as one record in a journal, so a crash can't leave the history half corrected.

## A first session
Run these commands in the project's folder. They build the program, import three readings, record
a pass and a failure, and list the corrected readings.

```sh
stet build
cp tmp/main tmp/electrodes
cd tmp
cat > spring.csv <<END
electrode,time,potential_mv
RE-1,2026-03-01T08:00:00Z,-850
RE-1,2026-04-01T08:00:00Z,-851.5
RE-2,2026-04-01T03:00:00-05:00,-900
END
./electrodes store import spring.csv
./electrodes store check RE-1 2026-03-15T10:00:00Z passed
./electrodes store check RE-1 2026-05-15T10:00:00Z failed -12.5
./electrodes store list --from 2026-03-01 --to 2026-04-30
```

The last command prints this table. Only RE-1's April reading is corrected, because it was taken
between the pass and the failure.

```
electrode,time,raw_mv,offset_mv,corrected_mv,failed_check
RE-1,2026-03-01T08:00:00Z,-850.000,,-850.000,
RE-1,2026-04-01T08:00:00Z,-851.500,-12.500,-864.000,2026-05-15T10:00:00Z
RE-2,2026-04-01T08:00:00Z,-900.000,,-900.000,
```

## Which check decides a reading
**The electrode's next check after a reading decides it.** If that check failed, its offset is added
to the reading. If it passed, or there hasn't been one yet, the reading stays raw.

- Of two failures in a row, each covers only the readings since the check before it, so offsets
  never add up.
- A reading at the very time of a check counts as taken just after it, so the check after that one
  decides it.
- Readings and checks go by their own times, and not by when they were entered. So a late import is
  corrected too, and a check that's entered late takes over the readings before it.

## The commands
Every command starts with the store's folder. The first import or check creates the store. If a
command is interrupted, run it again, since the same reading or check is never stored twice.

| Command | What it does |
|-|-|
| `import FILE [--reinstate]` | Adds all of a CSV file's new readings, or none of them. It names each new electrode on standard error, so that a misspelling shows. |
| `check ELECTRODE TIME passed [--reinstate]` | Records a passing check. |
| `check ELECTRODE TIME failed OFFSET [--reinstate]` | Records a failing check. OFFSET is in mV, and is **added** to the readings. |
| `list [--electrode NAME] [--from DATE] [--to DATE]` | Prints the corrected readings. The dates are UTC days, and both are included. |
| `corrections [--electrode NAME]` | Prints each failing check, with the count, first and last of its readings. |
| `touched ELECTRODE TIME` | Prints the readings that one failing check corrects. |
| `checks [--electrode NAME]` | Prints the checks, both passing and failing. |
| `withdraw-check ELECTRODE TIME REASON` | Withdraws a check, so that the next one decides its readings. |
| `withdraw-readings ELECTRODE FIRST LAST REASON` | Withdraws the readings from time FIRST to time LAST, both included. |
| `withdrawn [--electrode NAME]` | Prints what has been withdrawn, with the reason, and whether it has been reinstated. |

A time needs its zone, as in the example, and is printed in UTC. A potential or an offset may have
15 digits before its point and 3 after. A finer one is refused, and is never rounded.

| Exit code | What it means |
|-|-|
| 1 | The request or its input was refused, and nothing was changed. |
| 2 | The command line is wrong. |
| 3 | A file couldn't be read or written, or the store is damaged. |
| 101 or 141 | Output was lost, so a change may be saved without its confirmation. 141 is for a closed pipe. |
| 102 | The program ran out of memory. |

## What an imported file must look like
The file is CSV in UTF-8. Its header names the columns `electrode`, `time` and `potential_mv`, once
each and in any order. Other columns are ignored, and so are blank lines and the spaces around a
cell. A quoted cell may hold commas and doubled quotes.

A reading that's stored already is skipped, so a logger's downloads may overlap. The whole file is
refused if it has a bad row, or would give an electrode two values for the same time. It's also
refused in these cases, even if the fault is in a column that's ignored:
- It isn't valid CSV.
- A cell holds a line break (LF or CR). A note of several lines can't be told from two ditto marks
  with readings between them.
- The last line doesn't end with LF or CRLF, so the file may have been cut short. If it's whole, add
  the line ending. A file that was cut exactly at the end of a line can't be noticed.
- It holds a zero byte, since a zeroed block can join two rows into one.

## Putting a mistake right
A reading or a check *stands* from when it's stored until it's withdrawn, and only `withdrawn` shows
those that don't. Say that the offset in the first session had the wrong sign. Withdraw that check,
with a reason, and record the right one:

```sh
./electrodes store withdraw-check RE-1 2026-05-15T10:00:00Z "wrong sign"
./electrodes store check RE-1 2026-05-15T10:00:00Z failed 12.5
./electrodes store withdrawn
```

These commands print:

```
withdrew the check of RE-1 at 2026-05-15T10:00:00Z, which changes 1 reading
recorded: at 2026-05-15T10:00:00Z, RE-1 failed with an offset of 12.500 mV, which corrects 1 reading
electrode,time,kind,potential_mv,offset_mv,status,reason
RE-1,2026-05-15T10:00:00Z,failed,,-12.500,withdrawn,wrong sign
```

The next check that stands decides a withdrawn check's readings, so withdrawing a pass can extend a
later correction. Use `checks` to find a wrong pass.

A withdrawn value doesn't come back by itself. An import skips it as a repeat, and says so on
standard error, and `check` refuses it. If the withdrawal was the mistake, withdraw any replacement,
and give that import or check again with `--reinstate` at the end. That brings back every withdrawn
reading in the file. Their rows stay in `withdrawn`, with the status `reinstated`.

## How names are matched
On the command line, the case of the letters A to Z doesn't matter, so `re-1`, `Re-1` and `RE-1` all
find RE-1. The command does just what it would for the stored spelling, and prints that one. Every
other character is compared exactly, so `süd-1` finds Süd-1, and `SÜD-1` and `Süd 1` don't. If a
name matches no electrode, `check` records it as typed, with a warning, and the other commands
refuse it.

`import` takes the names in a file as they're spelled, so a store can have both RE-1 and re-1, as
two electrodes. An older build's `check` could do that too. Each is then found by its exact
spelling, and any other, such as `Re-1`, is refused with a list of those that it could be.

An electrode with everything withdrawn is still found by `check`, the two withdrawals and
`withdrawn`. The other reports only look among the electrodes that have something standing.

A new check of re-1 is refused if re-1 has no readings standing and RE-1 has some, even with
`--reinstate`. One that stands can still be repeated, and a withdrawn one reinstated. So if a check
went to a stray re-1 before RE-1's first import, withdraw it there and record it for RE-1, and keep
typing `RE-1` exactly for that electrode's checks and withdrawals.

## Limits to know about
- A mistyped option can be taken as a withdrawal's reason. There is no dry run, so
  `withdraw-readings RE-1 FIRST LAST --dry-run` withdraws the readings.
- A pass that's entered late takes the readings before it out of a later correction, and doesn't
  say so.
- A check in the future is accepted, so look at the year. An import or a check with a mistyped
  folder starts a new store there.
- A withdrawal takes whatever stands when it's made. So repeating one takes the replacement, and a
  withdrawn span doesn't cover the readings that a later download adds to it.
- A report puts `'` before a name that a spreadsheet would run as a formula, such as -A. If that
  report is imported again, `'-A` is a different electrode.
- A backup that's made with hard links, as by `cp -al`, changes along with the store.
- `store/.` is refused as a store's path, so write `store`. An import is refused too if it goes
  through a link that leads out of the store's folder.
- Every command holds the whole history in memory, and exits with 102 if there's too little.

Ten years of hourly readings from 100 electrodes make 8.8 million readings, in a journal of 105 MB.
At that size a command needs 500 to 650 MB. A check or a withdrawal takes about a second, and
importing or listing them all takes about 3 seconds. If every reading has been withdrawn, an import
or `withdrawn` takes up to 5 seconds and 700 MB.

## Looking after a store
To back a store up, copy its whole folder while no command is running. Restore one in the same way.

Beside the journal is the file journal.count, which has the size and a fingerprint of all that was
confirmed. If the journal is damaged, or lacks a confirmed change as another copy's might, every
command stops and says so. Keep the store's files as they are, and restore a backup.

If a store is moved, replaced or copied over during a change, the change stops with exit 3 and adds
nothing. If it was saved already, it's in the store that was replaced, and goes with it. The program
looks at the files' identities, sizes and times just before each write. So a copy that lands in the
very moment of a write, or that alters none of those, can go unnoticed and damage the store. Keep
the copy's source until the store has opened. An import or a check that finds no folder, as between
two `mv`s, starts a new store there.

Stores that earlier builds wrote open as they are, and get a fingerprint with their next change. An
earlier build may take a store with a fingerprint or a withdrawal for a damaged one, so update every
copy of the program that uses it.

## What's proved
Stet's prover has shown that these hold for every input.

Corrections:
- A reading's corrected value is its raw value plus exactly the offset of the first failing check
  after it, unless a passing check comes first. Otherwise it's the raw value.
- No correction reaches back past a passing check, and a check leaves other electrodes as they were.

Imports, checks and withdrawals:
- A file that doesn't end with a line ending, or that holds a zero byte, stores nothing.
- An import or a check adds exactly what it was given, apart from the withdrawn readings that it
  skips. It counts exactly how many were new, and which electrodes were.
- A withdrawal takes exactly what stood there, counts it exactly, and keeps each value with the
  reason. It never creates a store.
- Nothing is erased. Whatever was stored either stands or is among the withdrawn, and earlier
  withdrawals stay as they were.
- What's withdrawn never stands again without `--reinstate`.
- Recording the same check twice changes nothing the second time.
- A change that's refused or repeated adds nothing to the journal. Any other is added as one record,
  before it's confirmed. No report writes to a store.
- The store only refuses a change for one of these reasons:
  - It would give an electrode two values for the same time.
  - It's a withdrawn check, and `--reinstate` wasn't given.
  - It withdraws something that was never there.
  - A typed name could mean several electrodes, or a new name could pass for another.
  - It's a new check, and its electrode's readings are under another spelling.
  - The store's files can't be used.

Names:
- A typed name finds the electrode with exactly that spelling, or else the only one that differs in
  the case of A to Z. A check or a withdrawal is saved for that electrode.
- A check or a withdrawal never adds a name that differs only in that way from one that the store
  has held. An import can, and a check can still add any other misspelling, such as `RE 1`.
- No new check is saved for a spelling with no readings standing, while another has some.
- No change alters or loses a stored spelling.

Opening a store:
- Every command works from all of the journal's records, in order, and skips none.
- After any series of changes, replaying their records gives the same readings, checks, corrections
  and withdrawals as the commands that made them had.
- Every saved change raises a count, which the command then tries to write to journal.count. No
  command uses a journal that has less than that file says, or that lacks its fingerprint. Working
  the fingerprints out is only tested.

Reports:
- `--from` and `--to` select exactly those UTC days, and an electrode's listing has exactly its
  readings in that period.
- An electrode's corrections are exactly its failing checks, and the readings that one is said to
  touch are exactly those that it corrects. Each is listed once, oldest first.
- `list`, `corrections` and `checks` cover each electrode that has something standing, once, or just
  the one that `--electrode` finds.
- A withdrawn value is called `reinstated` exactly if it stands, or was withdrawn again later.
- The readings that a withdrawn check is said to change are exactly those whose correction differs
  without it. Finding that check again, for the confirmation, is only tested.

Nearly all of the proofs start once a file or a command line has been read, and they stop before
anything is printed. Most say nothing about a command that crashes or runs out of memory. They don't
cover what the disk does with the store's files.

## What's only tested
Reading and printing:
- The tests check that each row of a file becomes a reading with that row's electrode, time and
  value. It's only proved that there are as many readings as the CSV reader found rows.
- They check the command line, the rows that each report prints, the messages and the exit codes.
  The commands are compared with a plain model of the spec, on generated names, times, zones,
  values, options, withdrawals and reinstatements.
- They check that reports and confirmations print the stored spelling, that `touched` and
  `withdrawn` look a name up among the right electrodes, and that a store with nothing standing is
  refused.
- They check how many of an import's rows are said to equal a withdrawn reading.
- They check which characters a new name can't have. Other look-alikes, such as a Cyrillic Е for E,
  are accepted.

The store's files:
- A sound store opens, even one that an earlier build wrote, and gives back its records and its
  count.
- A kill, a power loss or a failing disk leaves either the old history or the new one. These are
  simulated, and one script kills a real import.
- Commands that run at once take turns, and a change goes ahead of the reports that start while it
  waits.
- A change adds nothing to a store that replaces the one it was checked against, apart from the
  limit above.
- Damage is reported, and a command that stops for it leaves every file as it was. The tests flip a
  bit in each byte of a small journal, and cut, zero and remove its files. A lost end goes unnoticed
  if journal.count is lost with it, or is as old.
- Another copy's journal only opens if it starts with every confirmed change. The fingerprint is a
  64-bit hash, which is meant for accidents and not for forgery.

The range of each number, and the form of each name and reason, are checked as they come in.

## The code
src/rules has the rules for corrections, withdrawals, names and records, and can't reach a file.
src/storage has the journal, and src/command has the arguments, the CSV reader and the reports.
src/main.tests begins with a map of the tests. To check a change, run `stet prove --thorough` and
then `stet test --thorough --scripts`. NOTES.md has the rules that must always hold, and the finer
ones that this page leaves out.
