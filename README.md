# electrodes

Keeps years of reference electrode readings in a folder. When an electrode fails its check against
the master electrode, the measured offset is added to the readings that it took since its previous
check. Raw readings are never rewritten, and each import or check is one record in a journal, so a
crash can't leave history half corrected.

## Running it
Build it with `stet build`, which writes tmp/main. Then:

    cp tmp/main tmp/electrodes && cd tmp
    cat > spring.csv <<END
    electrode,time,potential_mv
    RE-1,2026-03-01T08:00:00Z,-850
    RE-1,2026-04-01T08:00:00Z,-851.5
    RE-2,2026-04-01T03:00:00-05:00,-900
    END
    ./electrodes store import spring.csv
    ./electrodes store check RE-1 2026-03-15T10:00:00Z passed
    ./electrodes store check RE-1 2026-05-15T10:00:00Z failed -12.5
    ./electrodes store corrections
    ./electrodes store touched RE-1 2026-05-15T10:00:00Z
    ./electrodes store list --from 2026-03-01 --to 2026-04-30

The last command prints:

    electrode,time,raw_mv,offset_mv,corrected_mv,failed_check
    RE-1,2026-03-01T08:00:00Z,-850.000,,-850.000,
    RE-1,2026-04-01T08:00:00Z,-851.500,-12.500,-864.000,2026-05-15T10:00:00Z
    RE-2,2026-04-01T08:00:00Z,-900.000,,-900.000,

| After the store's folder | What it does |
|-|-|
| `import FILE` | Adds a CSV file's readings, all or none, and skips those that are stored already |
| `check ELECTRODE TIME passed` | Records a passing check |
| `check ELECTRODE TIME failed OFFSET` | Records a failing one. OFFSET is in mV, and is **added** to the readings |
| `list [--electrode NAME] [--from DATE] [--to DATE]` | Prints corrected readings. Dates are UTC days, and both are included |
| `corrections [--electrode NAME]` | Prints each failing check, with the count, first and last of its readings |
| `touched ELECTRODE TIME` | Prints the readings that one failing check corrects |

A time needs its zone, as above. The first import or check creates the store. If a command was
interrupted, run it again. To back up, copy the whole folder while no command is running.

The exit code is 1 if a request or its input is refused, 2 for a wrong command line, and 3 if a file
can't be read or written. It's 101 if a change was saved but its confirmation couldn't be printed.

Every command replays the journal into memory. With ten years of hourly readings from 100 electrodes
(8.8 million, in a journal of 105 MB), a check takes under a second, importing or listing them all
takes 2 to 3 seconds, and a command needs 500 to 650 MB.

## What's proved
- A reading's corrected value is its raw value plus exactly the offset of the first failing check
  after it, unless a passing check comes first. Otherwise it's the raw value.
- No correction reaches back past a passing check, and a check leaves other electrodes as they were.
- Applying the same check twice changes nothing the second time.
- No import or check changes or loses a stored reading or check. An import that succeeds has stored
  every reading that was read from its file.
- An electrode's listing has exactly its readings in the period, oldest first. The readings that a
  correction is said to touch are exactly those that it corrects.
- A change that adds anything is confirmed only after it's been appended to the journal, as one
  record. Replaying that record does exactly what applying the change did.

## What's only tested
- That a kill, a power loss or a failing disk leaves the old history or the new one, and that the
  journal's records come back in order. These are simulated, and one script kills a real import.
- That commands which run at once take turns, and that a damaged journal is reported.
- Reading CSV files and arguments, turning dates into a period, finding the electrodes and failing
  checks to report on, and printing. The commands are compared with a plain model of the spec.

The range of each number and the form of each name are checked as they come in.

## The code
src/rules has the correction rules and can't reach a file, src/storage has the journal, and
src/command has the arguments, the CSV reader and the reports. NOTES.md has the open questions.
