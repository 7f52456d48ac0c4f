// A store whose journal is damaged, or that has lost one of its files.
import server/scenarios { CommandResult, remove_file, run_command, write_file }
import ../main { with_tool }
import ./commands { column_of, output_of }
import ./samples { backup_advice, date_text, march_pass, may_failure, write_long_file }
import ./stores { Damage, Span, damage_file, fill_store, journal_bytes, store_files }

test "a damaged journal is reported, and is neither read nor added to" with scenarios {
  with_tool(() => {
    fill_store()
    var damaged = journal_bytes()

    // The first position is in the import's record, and the second is in the last one.
    at = each(60, damaged.size - 25)
    damaged[at] ^= 1
    write_file("store/journal.0", damaged)
    for command in ["list", "corrections", may_failure, "import summer.csv"] {
      outcome = run_command("store {command}")
      expect outcome.exit_code == 3 and outcome.stdout == "" and outcome.stderr.contains("damaged")
    }

    expect journal_bytes() == damaged
  })
}

test "no flipped bit in the journal changes a corrected value unnoticed" with scenarios {
  with_tool(() => {
    fill_store()
    (journal, listing) = (journal_bytes(), output_of("list"))
    var harmless = List<Int>()
    for at in 0..journal.size {
      var damaged = copy journal
      damaged[at] ^= 1 << (at % 8)
      write_file("store/journal.0", damaged)
      outcome = run_command("store list")
      if outcome == CommandResult { stdout: listing } {
        harmless.push(at)
      } else {
        expect outcome == CommandResult {
          exit_code: 3,
          stderr: "electrodes: the journal is damaged. {backup_advice}\n",
        }
      }
    }

    // The last line only notes that the records before it were synced.
    last_line = journal[..journal.size - 1].find_last('\n') else panic("there are several lines")
    expect harmless == List.filled_by(journal.size - last_line, n => last_line + n)
  })
}

test "a journal that's cut anywhere opens with whole changes, in their order" with scenarios {
  with_tool(() => {
    var listings: List<Text> = [""]
    for command in ["import spring.csv", may_failure, march_pass] {
      _ = output_of(command)
      listings.push(output_of("list"))
    }

    // Without its count, the store can't tell a cut from an interrupted change.
    remove_file("store/journal.count")
    journal = journal_bytes()
    var seen = List<Text>()
    for size in 0..=journal.size {
      write_file("store/journal.0", journal[..size])
      seen.push(run_command("store list").stdout)
    }

    seen.dedup()
    expect seen == listings
  })
}

test "a confirmed check that's lost from the journal's end is reported" with scenarios {
  with_tool(() => {
    _ = output_of("import spring.csv")
    start = journal_bytes().size
    _ = output_of(may_failure)

    // A partial copy ends early, and a bad sector reads as zeros.
    var damaged = journal_bytes()
    size = each(start, damaged.size)
    damaged.truncate(start)
    damaged.grow_to(size, 0)
    write_file("store/journal.0", damaged)
    for command in ["list", "corrections", march_pass, "list"] {
      outcome = run_command("store {command}")
      expect outcome.exit_code == 3 and outcome.stdout == ""
      expect outcome.stderr.contains("the journal has lost 1 of its 5 readings and checks")
    }
  })
}

test "a check that stops for a damaged end leaves what's left of the store alone" with scenarios {
  with_tool(() => {
    _ = output_of(march_pass)
    write_long_file(["A"])
    _ = output_of("import long.csv")
    damage_file("store/journal.0", :zeroed(298, 298))
    before = store_files()
    outcome = run_command("store {may_failure}")
    expect store_files() == before
    expect outcome == CommandResult {
      exit_code: 3,
      stderr: "electrodes: the change wasn't saved: the journal has lost 900 of its 901 readings and checks, or withdrawals of them. {backup_advice}, or remove journal.count from the store to go on without them\n",
    }
  })
}

test "removing the count accepts a damaged end, even if the spare file is lost too" with scenarios {
  with_tool(() => {
    _ = output_of("import spring.csv")
    _ = output_of(may_failure)
    damage_file("store/journal.0", :zeroed(30, 30))
    if each(false, true) { remove_file("store/journal.1") }
    before = store_files()
    outcome = run_command("store {march_pass}")
    expect outcome.exit_code == 3 and outcome.stderr.contains("the journal has lost 1 of its 5")
    expect store_files() == before

    remove_file("store/journal.count")
    _ = output_of(march_pass)
    expect column_of("list", 4) == ["-850.000", "-851.500", "-853.000", "-900.000"]
  })
}

test "a store that has only its count left isn't started again" with scenarios {
  with_tool(() => {
    _ = output_of("import spring.csv")
    for number in [0, 1] { remove_file("store/journal.{number}") }
    outcome = run_command("store {march_pass}")
    expect outcome.exit_code == 3 and outcome.stderr.contains("the journal has lost 4 of its 4")
    expect store_files().keys() == ["store/journal.count"]
  })
}

test "a store that has lost one of its files isn't taken for an empty one" with scenarios {
  with_tool(() => {
    fill_store()
    lost = each(0, 1)
    remove_file("store/journal.{lost}")
    expect run_command("store list") == CommandResult {
      exit_code: 3,
      stderr: "electrodes: journal.0 or journal.1 is missing from the store. {backup_advice}\n",
    }

    // The records are all in journal.0 here, so a change can only go on if that one is left.
    if lost == 0 {
      expect run_command("store {may_failure}").exit_code == 3
    } else {
      _ = output_of(may_failure)
      expect column_of("list", 4) == ["-850.000", "-864.000", "-865.500", "-900.000"]
    }
  })
}

// ---- Any damage ----

// Takes what to do to each of the log's two files.
fn damage_journal(damages: [Damage?]) {
  for number, damage in damages {
    if damage is some(done) { damage_file("store/journal.{number}", done) }
  }
}

// Each name's length moves the ends of the records, and some make the log change to its other file.
fn fill_store_for_damage(name_sizes: [Span]) {
  fill_store()
  for day, size in name_sizes {
    _ = output_of("check {"N".repeat(size)} {date_text(day)}T00:00:00Z failed 1")
  }
}

fn expect_right_or_stopped(command: Str, right: Str) {
  outcome = run_command("store {command}")
  expect (outcome.exit_code, outcome.stdout) == (0, right)
    or (outcome.exit_code, outcome.stdout) == (3, "")
}

test "after any damage to the journal, a command has every confirmed change or stops" (
  name_sizes: [Span; 2],
  damages: [Damage?; 2],
) with scenarios {
  with_tool(() => {
    fill_store_for_damage(name_sizes)
    (listing, summary) = (output_of("list"), output_of("corrections"))
    damage_journal(damages)
    expect_right_or_stopped("list", listing)
    expect_right_or_stopped("corrections", summary)

    // This pass is before every reading, so the reports have to stay the same.
    expect_right_or_stopped(
      "check A 2020-01-01T00:00:00Z passed",
      "recorded: at 2020-01-01T00:00:00Z, A passed\n",
    )
    expect_right_or_stopped("list", listing)
    expect_right_or_stopped("corrections", summary)
  })
}

type CountFile = kept | removed | damaged

test "whatever the damage, a command that stops changes no file, and says what to do" (
  name_sizes: [Span; 2],
  damages: [Damage?; 2],
  count: CountFile,
) with scenarios {
  with_tool(() => {
    fill_store_for_damage(name_sizes)
    damage_journal(damages)
    match count {
      :kept => {}
      :removed => remove_file("store/journal.count")
      :damaged => write_file("store/journal.count", "\0\0")
    }

    for command in ["list", "import summer.csv", may_failure] {
      before = store_files()
      outcome = run_command("store {command}")
      if outcome.exit_code == 3 {
        expect store_files() == before
        expect outcome.stderr.contains(backup_advice) and not outcome.stderr.contains("stet doc")
      }
    }
  })
}
