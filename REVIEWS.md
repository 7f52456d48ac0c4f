# Reviews

## 2027-01-07, at 381865d
One bug, which needs unlucky timing. No wrong corrected value or lost reading was found otherwise.

### Bug: a store that's replaced during a change gets a record that makes it unreadable
Take two copies of a store that have each had one more change, as the office's and a laptop's might,
and put one in the other's place while a change is running. Here big.csv has 60,000 hourly readings
from 2016 on for each of RE-0 to RE-49, so that a check takes about 0.4 s.

    electrodes store import big.csv
    cp -a store copy
    electrodes store check RE-1 2018-01-01T00:00:00Z passed
    electrodes copy check RE-2 2019-01-01T00:00:00Z failed 5
    electrodes store check RE-2 2019-01-01T00:00:00Z passed &
    sleep 0.1; mv store old; mv copy store; wait
    electrodes store checks

**The right answer:** the last `check` is refused, since the store that it writes to has a failing
check at that time, or it stops because the store changed, or it's saved in `old`. Either way both
stores still open. NOTES.md refuses a second value for one time, and its rules 5 and 8 say that the
journal replays and that a refused change adds nothing. README.md tells the crew to restore backups,
and until this review it only asked that no command be running while they *make* one.

**What it did:** it printed `recorded: at 2019-01-01T00:00:00Z, RE-2 passed`, with exit 0. After
that, reports and changes on `store` exit 3 with `the journal is damaged`, even with journal.count
removed, so its 3 million readings can't be read. `old` doesn't have the confirmed check either.
That happened for each of seven delays from 0.01 to 0.3 s, and with `cp -a copy/. store/` for `mv`.

The changes needn't clash. If `store`'s extra change is an import of two readings, and the running
check is of RE-3, it's confirmed too, and then `checks` exits 3 with a false `the journal has lost 1
of its 3000003 readings and checks`. A copy with one change fewer was noticed, and nothing was
saved.

### Gaps for the owner to decide
Each was tried. README.md, NOTES.md or the ticket allows it, but it could hurt a user.

1. **One stray `re-1` brings the ticket's mistake back for good.** Run `check re-1 … passed` before
   RE-1's first import, and the store has both. Every later `check re-1 … passed` then goes to the
   stray, with a warning and exit 0, and RE-1's next failure corrects good readings. Withdrawing all
   of the stray doesn't end that, though `list --electrode re-1` then means RE-1. Until that first
   import, even a correctly typed `check RE-1` goes to re-1. Should there be a way to retire or
   merge a spelling?
2. **A logger that changes its capitals splits an electrode.** The import says once that re-1 is
   new. After that, checks of either spelling give no warning, and correct only their own half.
   Readings that were withdrawn from RE-1 come back as re-1's, without `--reinstate`. A name with a
   non-breaking hyphen or a Cyrillic Е is also taken as a new electrode, and looks the same.
3. **Repeating a withdrawal takes the replacement.** After README.md's "wrong sign" example, the
   same `withdraw-check` again withdraws the corrected check, with the old reason.
4. **`--reinstate` undoes every withdrawal that the file touches,** the right ones with the mistaken
   one, and only prints a total.
5. **A mistyped option can be taken for the reason.** `withdraw-readings RE-1 FIRST LAST --dry-run`
   withdraws the readings.
6. **`withdrawn` can be piped into `import`, but a guarded name doesn't survive it.** A withdrawn
   reading of `-A` is stored for a new electrode `'-A`, without `--reinstate`.
7. **Slips in a check are accepted.** With the year 2062 for 2026, a failure corrects every reading
   since the last check, with no warning. A mistyped folder makes a new store, with a notice.
8. **Two losses go unnoticed.** An imported file that's cut at the end of a line is taken as whole.
   If the journal loses its last check, and journal.count is missing or as old, `list` prints
   uncorrected values with exit 0.

### What else was tried
- The ticket's 8 cases and the 16 examples, and 32,000 random commands against a separate model,
  with mixed capitals, zones, ties, withdrawals and reinstatements. All agreed.
- The years 0 and 9999, leap seconds, the largest values, exponents, byte-order marks, stray quotes,
  names that look like formulas or options, and bytes that aren't UTF-8.
- About 400 kills during changes, and 200 journal files that were cut, flipped, zeroed or removed.
  Each left a whole history, or stopped with the files unchanged. Also a limit on file size, full
  and closed outputs, and 50 checks at once in four spellings.
- A store through a link, inside another and at odd paths. One written as `store/.` is refused as an
  invalid path, with exit 3, though `store/./` and `.` work.
- 8.8 million shuffled readings, 5 million of one electrode in reverse, and 200,000 electrodes. No
  command took 4 s.
