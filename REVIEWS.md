# Reviews
The three bugs below, and gap 12, have since been fixed. Of gap 1, a new check no longer goes to the
stray once RE-1 has readings. The other gaps stay as they are.

## 2027-01-07, at 381865d
One bug, which needs unlucky timing. No wrong corrected value or lost reading was found otherwise.

### Bug: a store that's replaced during a change gets a record that makes it unreadable
Take two copies of a store that have each had one more change, as the office's and a laptop's might,
and put one in the other's place while a change is running. Here big.csv has 60,000 hourly readings
from 2016 on for each of RE-0 to RE-49, so that a check takes about 0.4 s.

    electrodes store import big.csv
    cp -a store copy
    electrodes store check RE-1 2018-01-01T00:00:00Z passed
    electrodes copy check RE-2 2019-01-01T00:00:00Z failed 5
    electrodes store check RE-2 2019-01-01T00:00:00Z passed &
    sleep 0.1; mv store old; mv copy store; wait
    electrodes store checks

**The right answer:** the last `check` is refused, since the store that it writes to has a failing
check at that time, or it stops because the store changed, or it's saved in `old`. Either way both
stores still open. NOTES.md refuses a second value for one time, and its rules 5 and 8 say that the
journal replays and that a refused change adds nothing. README.md tells the crew to restore backups,
and until this review it only asked that no command be running while they *make* one.

**What it did:** it printed `recorded: at 2019-01-01T00:00:00Z, RE-2 passed`, with exit 0. After
that, reports and changes on `store` exit 3 with `the journal is damaged`, even with journal.count
removed, so its 3 million readings can't be read. `old` doesn't have the confirmed check either.
That happened for each of seven delays from 0.01 to 0.3 s, and with `cp -a copy/. store/` for `mv`.

The changes needn't clash. If `store`'s extra change is an import of two readings, and the running
check is of RE-3, it's confirmed too, and then `checks` exits 3 with a false `the journal has lost 1
of its 3000003 readings and checks`. A copy with one change fewer was noticed, and nothing was
saved.

### Gaps for the owner to decide
Each was tried. README.md, NOTES.md or the ticket allows it, but it could hurt a user.

1. **One stray `re-1` brings the ticket's mistake back for good.** Run `check re-1 … passed` before
   RE-1's first import, and the store has both. Every later `check re-1 … passed` then goes to the
   stray, with a warning and exit 0, and RE-1's next failure corrects good readings. Withdrawing all
   of the stray doesn't end that, though `list --electrode re-1` then means RE-1. Until that first
   import, even a correctly typed `check RE-1` goes to re-1. Should there be a way to retire or
   merge a spelling?
2. **A logger that changes its capitals splits an electrode.** The import says once that re-1 is
   new. After that, checks of either spelling give no warning, and correct only their own half.
   Readings that were withdrawn from RE-1 come back as re-1's, without `--reinstate`. A name with a
   non-breaking hyphen or a Cyrillic Е is also taken as a new electrode, and looks the same.
3. **Repeating a withdrawal takes the replacement.** After README.md's "wrong sign" example, the
   same `withdraw-check` again withdraws the corrected check, with the old reason.
4. **`--reinstate` undoes every withdrawal that the file touches,** the right ones with the mistaken
   one, and only prints a total.
5. **A mistyped option can be taken for the reason.** `withdraw-readings RE-1 FIRST LAST --dry-run`
   withdraws the readings.
6. **`withdrawn` can be piped into `import`, but a guarded name doesn't survive it.** A withdrawn
   reading of `-A` is stored for a new electrode `'-A`, without `--reinstate`.
7. **Slips in a check are accepted.** With the year 2062 for 2026, a failure corrects every reading
   since the last check, with no warning. A mistyped folder makes a new store, with a notice.
8. **Two losses go unnoticed.** An imported file that's cut at the end of a line is taken as whole.
   If the journal loses its last check, and journal.count is missing or as old, `list` prints
   uncorrected values with exit 0.

### What else was tried
- The ticket's 8 cases and the 16 examples, and 32,000 random commands against a separate model,
  with mixed capitals, zones, ties, withdrawals and reinstatements. All agreed.
- The years 0 and 9999, leap seconds, the largest values, exponents, byte-order marks, stray quotes,
  names that look like formulas or options, and bytes that aren't UTF-8.
- About 400 kills during changes, and 200 journal files that were cut, flipped, zeroed or removed.
  Each left a whole history, or stopped with the files unchanged. Also a limit on file size, full
  and closed outputs, and 50 checks at once in four spellings.
- A store through a link, inside another and at odd paths. One written as `store/.` is refused as an
  invalid path, with exit 3, though `store/./` and `.` work.
- 8.8 million shuffled readings, 5 million of one electrode in reverse, and 200,000 electrodes. No
  command took 4 s.

## 2027-01-07, a second review, at 37ae5b2
Two more bugs. The code is as it was at 381865d, so the bug and the gaps above are still open.

### Bug 1: a file with a zeroed block is imported, with readings missing and a wrong value
A logger's card or an interrupted copy can leave a block of zero bytes in a file. Here 512 of them
start in the logger's name on one line, and end in it eleven lines later.

    { echo electrode,time,logger,potential_mv
      for day in $(seq 10 30); do echo RE-1,2026-03-${day}T08:00:00Z,CR1000-SN20417,-8$day; done
    } > good.csv
    cp good.csv bad.csv
    dd if=/dev/zero of=bad.csv bs=1 seek=65 count=512 conv=notrunc
    electrodes store import bad.csv
    electrodes store list

**The right answer:** the file is refused with exit 1, naming line 2, and nothing is stored.
NOTES.md says that other columns are ignored, but also that all of the file has to be valid CSV, and
a run of zero bytes isn't text. The owner's ticket at 1b2c1c1 says "I'd rather have a doubtful file
refused than guessed at", and counts swallowed rows and a wrong value from a damaged copy as faults.

**What it did:** it printed `imported 10 readings, and skipped 0 repeats`, with exit 0 and no word
of damage. Eleven of the 21 readings are missing, and 10 March is stored as -821 mV, which is 21
March's value. The logger had -810. Importing good.csv afterward is refused for the clash.

Both ends of the block have to fall in an ignored column. In a file of 5,000 such rows, that was so
for 78 of its 448 aligned blocks of 512 bytes, and 14 of its 55 blocks of 4 KB. With a short note as
the last column, 40 of 409 blocks of 512 bytes got through, and the one examined lost 12 readings.
With no extra column, every such file was refused.

### Bug 2: a change waits for minutes behind reports that started after it
The store has ten years of hourly readings from RE-0 to RE-99, the size that README.md times. Three
people or scripts export one electrode after another, and a technician records a check.

    for job in 1 2 3; do
      for n in $(seq 0 99) $(seq 0 99); do electrodes store list --electrode RE-$n; done >/dev/null &
    done
    sleep 2; time electrodes store check RE-1 2021-01-01T00:00:00Z failed 3

**The right answer:** the check is recorded in a few seconds. It takes 0.8 s alone, and each report
that was already running takes about a second. NOTES.md only says that a command waits "while
another is saving a change", and none was.

**What it did:** it took 184 s, and was only recorded when the exports had all finished. So none of
them had its correction. A batch of 500 reports, three at a time, held a check up for 142 s, and
two loops for 23 s. While it waits, it prints `waiting for the lock on store/: end the run that has
it`, with advice on WASI and on removing a file. Nothing was lost.

### More gaps for the owner to decide
Each was tried, and is numbered on from those above.

9. **A late pass takes a correction away without saying so.** After a failure on 15 May that
   "corrects 2 readings", a pass dated 15 April only prints `RE-1 passed`, and both readings are raw
   again. A failing check and a withdrawal each give a count. With a mistyped date, nothing shows.
10. **A withdrawn span doesn't cover a later download.** Withdraw April for a cut cable, then import
    the rest of April. Its -3 mV readings stand, with no notice.
11. **A failed electrode's readings can look like good ones.** The reading at the very time of a
    failing check isn't corrected by it, which hourly readings and a check typed on the hour make
    likely. Nor are later ones, until another failure. `list` prints them just as it does those that
    a pass has vouched for.
12. **Another copy's journal hides a lost check.** Record a failure in the store, and a different
    check in a laptop's copy. Copy only the laptop's journal.0 over the store's, as a sync tool
    might, with no command running. The counts agree, so `list` prints raw values with exit 0,
    though rule 6 says that a lost change stops every command.
13. **A backup made with hard links isn't one.** After `cp -al store backup`, a withdrawal from the
    store shows in the backup too. README.md only says to copy the folder.
14. **A file can't be imported through a link in the store's folder.** If `latest.csv` is a link to
    another folder, `electrodes . import latest.csv` exits 3 with `access is denied`, and advice to
    edit package.stet. The same link works from a folder that's outside the store.

### What else was tried
- About 13,000 runs of the built program with a system call made to fail, or killed at one, each in
  turn. The stores were new, sound, just crashed, recovered, and without their spare file or count.
  None lost a confirmed change, left part of one, or stopped a retry.
- Four writers and a reader at once for a minute, with 6,700 confirmed changes and 2,000 kills.
  Every listing had whole changes, and all that had been confirmed.
- Signals, a slow reader of a report, and too little memory. That last exits 102, which README.md
  doesn't list. A report that's suspended while it loads holds up changes too.
- Stores written by four earlier builds, which list the same now. The three from before withdrawals
  stop at one, and change no file.
- 105 million readings in one import, from a 3.5 GB file (25 s and 6.6 GB, and then 11 to 15 s a
  command). Also 10 million of one electrode, imported out of order under 3,650 failing checks, and
  3,000 withdrawals with 100,000 electrodes. No command there took 9 s.
- Stores with shared permissions or another owner, but only as root, so not as a second user. Other
  files in a store's folder, odd file names, joined CSV files, blank rows and mistyped numbers.
