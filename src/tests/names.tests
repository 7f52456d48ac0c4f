// Which electrode a name means.
import server/scenarios { read_file_bytes, run_command, write_file }
import ../main { with_tool }
import ./commands { column_of, import_names, output_of, refusal, run_all, whole_reports }
import ./samples {
  date_text, march_pass, may_failure, readings_header, withdraw_b, withdraw_pass, withdrawn_header,
}
import ./stores { journal_records }

// ---- Capitals ----

test "a report finds an electrode in any capitals, and prints its stored spelling" with scenarios {
  with_tool(() => {
    run_all(["import spring.csv", march_pass, may_failure, withdraw_pass])
    for report in whole_reports {
      stored = run_command("store {report} --electrode A")
      expect stored.stdout.lines()[1].starts_with("A,")
      expect run_command("store {report} --electrode a") == stored
    }

    expect column_of("touched a 2026-05-15T10:00:00Z", 0) == ["A", "A", "A"]
    expect run_command("store touched b 2026-05-15T10:00:00Z")
      == refusal("B has no failing check at 2026-05-15T10:00:00Z")
  })
}

test "only the letters A to Z are matched with a to z" with scenarios {
  with_tool(() => {
    import_names(["S\u{fc}d-1", "AZ@[", "K"])
    expect column_of("list --electrode s\u{fc}D-1", 0) == ["S\u{fc}d-1"]
    expect column_of("list --electrode az@[", 0) == [`"AZ@["`]

    // Two are as far from @ and [ as a is from A, and the last is the sign for kelvin.
    for typed in ["S\u{dc}D-1", "S\u{fc}d 1", "s\u{fc}d-", "az`[", "az@\{", "\u{212a}"] {
      expect run_command("store list --electrode '{typed}'")
        == refusal("the store has no electrode named {typed}")
    }
  })
}

// Each is a command, and what follows its electrode. They're accepted, repeated and refused in
// turn, first while the electrode has something standing and then while it has nothing.
const changes_of_one: List<(Text, Text)> = [
  ("check", "2026-05-15T10:00:00Z failed 5"),
  ("check", "2026-05-15T10:00:00Z failed 5"),
  ("check", "2026-05-15T10:00:00Z passed"),
  ("withdraw-check", "2026-05-16T10:00:00Z misdated"),
  ("withdraw-check", "2026-05-15T10:00:00Z misread"),
  ("withdraw-readings", "2026-01-01T00:00:00Z 2027-01-01T00:00:00Z dug"),
  ("withdraw-readings", "2026-01-01T00:00:00Z 2027-01-01T00:00:00Z dug"),
  ("withdraw-readings", "2020-01-01T00:00:00Z 2021-01-01T00:00:00Z dug"),
  ("withdraw-check", "2026-05-15T10:00:00Z misread"),
  ("check", "2026-05-15T10:00:00Z failed 5"),
  ("check", "2026-05-15T10:00:00Z failed 5 --reinstate"),
  ("withdraw-check", "2026-05-15T10:00:00Z misread"),
  ("check", "2026-05-15T10:00:00Z passed"),
]

test "a change in other capitals prints and saves just what the stored spelling would"
    with scenarios {
  with_tool(() => {
    for store in ["store", "exact"] { _ = run_command("{store} import spring.csv") }
    exit_codes = changes_of_one.map(((command, rest)) => {
      outcome = run_command("store {command} a {rest}")
      expect outcome == run_command("exact {command} A {rest}")
      expect read_file_bytes("store/journal.0") == read_file_bytes("exact/journal.0")
      outcome.exit_code
    })

    expect exit_codes == [0, 0, 1, 1, 0, 0, 0, 1, 0, 1, 0, 0, 0]
  })
}

// ---- Two spellings in one store ----

const which_one = "Re-1 could be RE-1 or re-1, which are separate electrodes in this store. Type the name exactly as it's stored"

test "of two spellings, a report takes the exact one and doesn't guess" with scenarios {
  with_tool(() => {
    import_names(["re-1", "RE-1"])
    for name in ["re-1", "RE-1"] { expect column_of("list --electrode {name}", 0) == [name] }
    for report in whole_reports {
      expect run_command("store {report} --electrode Re-1") == refusal(which_one)
    }

    expect run_command("store touched Re-1 2026-05-15T10:00:00Z") == refusal(which_one)
  })
}

test "a spelling with nothing standing is only found by the report of withdrawals" with scenarios {
  with_tool(() => {
    import_names(["re-1", "RE-1", "B"])
    run_all([withdraw_b, "withdraw-readings re-1 2026-03-01T08:00:00Z 2026-03-01T08:00:00Z stray"])
    expect run_command("store list --electrode b") == refusal("the store has no electrode named b")
    expect column_of("withdrawn --electrode b", 0) == ["B"]

    for typed in ["re-1", "Re-1"] { expect column_of("list --electrode {typed}", 0) == ["RE-1"] }
    expect column_of("withdrawn --electrode re-1", 0) == ["re-1"]
    expect output_of("withdrawn --electrode RE-1") == withdrawn_header
    expect run_command("store withdrawn --electrode Re-1") == refusal(which_one)
  })
}

test "of two spellings, a change takes the exact one and doesn't guess" with scenarios {
  with_tool(() => {
    import_names(["re-1", "RE-1"])
    _ = output_of("check re-1 2026-05-15T10:00:00Z failed 5")
    expect column_of("list", 4) == ["-850.000", "-845.000"]

    // A withdrawal that's repeated mustn't fall on the spelling that's left.
    withdraw = "withdraw-readings re-1 2026-01-01T00:00:00Z 2027-01-01T00:00:00Z stray"
    for is_withdrawn in [false, true] {
      journal = journal_records()
      for (command, rest) in changes_of_one {
        expect run_command("store {command} Re-1 {rest}") == refusal(which_one)
      }

      expect journal_records() == journal
      _ = output_of("withdraw-check re-1 2026-05-15T10:00:00Z stray")
      expect (output_of(withdraw) == "already withdrawn\n") == is_withdrawn
    }

    expect run_command("store check re-1 2026-05-15T10:00:00Z failed 5 --reinstate").stderr
      == "electrodes: the store has no readings of re-1 yet\n"
    expect column_of("list", 4) == ["-850.000"] and column_of("checks", 0) == ["re-1"]
  })
}

const stray_refusal = "re-1 has no readings, but RE-1 has. Type the name exactly as it's stored with the readings. Nothing was changed"

test "a new check doesn't go to a spelling without readings, once another has some" with scenarios {
  with_tool(() => {
    early_pass = "check re-1 2026-02-15T10:00:00Z passed"
    expect output_of(early_pass) == "recorded: at 2026-02-15T10:00:00Z, re-1 passed\n"
    import_names(["RE-1"])
    expect run_command("store check re-1 2026-03-15T10:00:00Z passed") == refusal(stray_refusal)
    expect output_of(early_pass) == "already recorded: at 2026-02-15T10:00:00Z, re-1 passed\n"

    expect output_of("withdraw-check re-1 2026-02-15T10:00:00Z 'wrong capitals'")
      == "withdrew the check of re-1 at 2026-02-15T10:00:00Z, which changes 0 readings\n"
    journal = journal_records()
    for check in ["2026-05-15T10:00:00Z failed -12.5", "2026-02-15T10:00:00Z failed 0"] {
      for ending in ["", " --reinstate"] {
        expect run_command("store check re-1 {check}{ending}") == refusal(stray_refusal)
      }
    }

    expect journal_records() == journal
    expect run_command("store {early_pass}").stderr.contains("Add --reinstate to bring it back")
    expect output_of("{early_pass} --reinstate").starts_with("recorded: ")
    expect output_of("check RE-1 2026-03-15T10:00:00Z passed").starts_with("recorded: ")
  })
}

// ---- Names that look the same ----

test "an invisible character can't keep a reading from its electrode's correction" with scenarios {
  with_tool(() => {
    _ = output_of("import spring.csv")
    write_file("more.csv", "{readings_header}A\u{200b},2026-05-02T08:00:00Z,-855\n")
    expect run_command("store import more.csv") == refusal(
      "the name A\u{200b} is spelled A<U+200B>, and could pass for another. Retype it with no invisible characters, special spaces or separate accents. Nothing was changed"
    )

    _ = output_of(may_failure)
    expect column_of("list", 3) == ["-12.500", "-12.500", "-12.500", ""]
  })
}

// Ways to spell "Süd 4" that look the same on a screen.
type Gap = Int where 0 <= it <= 5
type Spelling = plain | separate_accent | other_space(SpaceIndex) | hidden(HiddenIndex, Gap)
type SpaceIndex = Int where 0 <= it < other_spaces.size
type HiddenIndex = Int where 0 <= it < hidden_marks.size

const other_spaces: [Str; 4] = ["\u{a0}", "\u{2002}", "\u{2009}", "\u{202f}"]

const hidden_marks: [Str; 9] = [
  "\u{ad}",
  "\u{34f}",
  "\u{200b}",
  "\u{200c}",
  "\u{200d}",
  "\u{2060}",
  "\u{fe0f}",
  "\u{feff}",
  "\u{e0041}",
]

fn spell(spelling: Spelling) -> Text {
  var parts: List<Str> = ["S", "\u{fc}", "d", " ", "4"]
  match spelling {
    :plain => {}
    :separate_accent => parts[1] = "u\u{308}"
    :other_space(index) => parts[3] = other_spaces[index]
    :hidden(index, gap) => parts.insert(gap, hidden_marks[index])
  }

  parts.join("")
}

test "however a name is spelled, a confirmed check corrects every confirmed reading" (
  imported: [Spelling; 2],
  checked: Spelling,
) with scenarios {
  with_tool(() => {
    var readings = 0
    for day, spelling in imported {
      write_file("row.csv", "{readings_header}{spell(spelling)},{date_text(day)}T08:00:00Z,-850\n")
      exit_code = run_command("store import row.csv").exit_code
      expect exit_code == 0 or (exit_code == 1 and spelling != :plain)
      if exit_code == 0 { readings += 1 }
    }

    check = run_command("store check '{spell(checked)}' 2026-05-15T10:00:00Z failed 5")
    expect check.exit_code == 0 or (check.exit_code == 1 and checked != :plain)
    if check.exit_code == 0 {
      expect column_of("list", 4) == List.filled(readings, "-845.000")
    }
  })
}
