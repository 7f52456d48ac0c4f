// What `list`, `corrections`, `touched` and `checks` print.
import server/scenarios { run_command, write_file }
import ../main { with_tool }
import ./commands { column_of, output_of, refusal, run_all }
import ./samples {
  checks_header, corrections_header, list_header, march_pass, may_failure, readings_header,
}

test "readings are listed by electrode and then by time, in UTC" with scenarios {
  with_tool(() => {
    write_file(
      "old.csv",
      "{readings_header}B,2019-12-31T20:00:00-06:00,7\n\"=1,2\",2030-01-01T00:00:00Z,0\n",
    )
    _ = output_of("import spring.csv")
    _ = output_of("import old.csv")
    expect output_of("list") == list_header + """
      "'=1,2",2030-01-01T00:00:00Z,0.000,,0.000,
      A,2026-03-01T08:00:00Z,-850.000,,-850.000,
      A,2026-04-01T08:00:00Z,-851.500,,-851.500,
      A,2026-05-01T08:00:00Z,-853.000,,-853.000,
      B,2020-01-01T02:00:00Z,7.000,,7.000,
      B,2026-04-01T08:00:00Z,-900.000,,-900.000,

      """
    expect column_of("list --electrode B", 2) == ["7.000", "-900.000"]
  })
}

test "every report quotes a name that needs it" with scenarios {
  with_tool(() => {
    write_file("odd.csv", "{readings_header}\"=1,2\",2026-03-01T08:00:00Z,0\n")
    _ = output_of("import odd.csv")
    _ = output_of("check =1,2 2026-05-15T10:00:00Z failed 1")
    for command in ["list", "corrections", "touched =1,2 2026-05-15T10:00:00Z", "checks"] {
      expect output_of(command).lines()[1].starts_with(`"'=1,2",2026-`)
    }
  })
}

test "a range has the whole of its first and last days" with scenarios {
  with_tool(() => {
    write_file(
      "edges.csv",
      readings_header + """
        A,0000-01-01T00:00:00Z,0
        A,2024-02-28T23:59:59.999999Z,1
        A,2024-02-29T00:00:00Z,2
        A,2024-02-29T23:59:59.999999Z,3
        A,2024-03-01T00:00:00Z,4
        A,9999-12-31T23:59:59Z,5

        """,
    )
    _ = output_of("import edges.csv")
    expect column_of("list --from 2024-02-29 --to 2024-02-29", 2) == ["2.000", "3.000"]
    expect column_of("list --to 2024-02-28", 2) == ["0.000", "1.000"]
    expect column_of("list --from 2024-03-01 --to 9999-12-31", 2) == ["4.000", "5.000"]
    expect output_of("list --from 2025-01-01 --to 2025-12-31") == list_header
    expect column_of("list --from 0000-01-01 --to 0000-01-01", 2) == ["0.000"]
    expect run_command("store list --from 2024-03-01 --to 2024-02-29").exit_code == 2
  })
}

test "a mistyped store or electrode isn't taken for an empty one" with scenarios {
  with_tool(() => {
    _ = output_of("import spring.csv")
    expect run_command("{each("stoer", ".")} list")
      == refusal("nothing has been stored in that folder")
    expect run_command("store list --electrode c") == refusal("the store has no electrode named c")
  })
}

test "each correction shows the readings that it touched" with scenarios {
  with_tool(() => {
    run_all(["import spring.csv", march_pass, may_failure, "check B 2026-01-01T00:00:00Z failed 2"])
    b_row = "B,2026-01-01T00:00:00Z,2.000,0,,\n"
    expect output_of("corrections")
      == corrections_header
        + "A,2026-05-15T10:00:00Z,-12.500,2,2026-04-01T08:00:00Z,2026-05-01T08:00:00Z\n"
        + b_row
    expect output_of("corrections --electrode B") == corrections_header + b_row
    expect output_of("touched A 2026-05-15T10:00:00Z") == list_header + """
      A,2026-04-01T08:00:00Z,-851.500,-12.500,-864.000,2026-05-15T10:00:00Z
      A,2026-05-01T08:00:00Z,-853.000,-12.500,-865.500,2026-05-15T10:00:00Z

      """
    expect output_of("touched B 2026-01-01T00:00:00Z") == list_header
  })
}

test "only a failing check has touched readings" with scenarios {
  with_tool(() => {
    _ = output_of(march_pass)
    for at in ["2026-03-15T10:00:00Z", "2026-03-15T10:00:01Z"] {
      expect run_command("store touched A {at}") == refusal("A has no failing check at {at}")
    }

    for command in ["touched C 2026-03-15T10:00:00Z", "corrections --electrode C"] {
      expect run_command("store {command}") == refusal("the store has no electrode named C")
    }
  })
}

test "passing and failing checks are listed by electrode and then by time" with scenarios {
  with_tool(() => {
    expect run_command("store checks") == refusal("nothing has been stored in that folder")
    _ = output_of("import spring.csv")
    expect output_of("checks") == checks_header
    run_all(["check B 2026-01-01T01:00:00+01:00 failed 0", may_failure, march_pass])
    a_rows = "A,2026-03-15T10:00:00Z,passed,\nA,2026-05-15T10:00:00Z,failed,-12.500\n"
    expect output_of("checks") == checks_header + a_rows + "B,2026-01-01T00:00:00Z,failed,0.000\n"
    expect output_of("checks --electrode A") == checks_header + a_rows
    expect run_command("store checks --electrode C")
      == refusal("the store has no electrode named C")
  })
}
