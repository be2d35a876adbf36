// These tests run the real `week` on a simulated machine.
import server/scenarios { CommandResult, read_file, run_command }
import ./main

fn with_notes(notes: Str, scene: fn()) {
  scenarios.run(main.main, autostart: false, files: [("plan.md", notes)], scene)
}

fn expect_week(notes: Str, options: Str, stdout: Str, stderr: Str = "") {
  with_notes(notes, () => {
    expect run_command("week plan.md {options}") == CommandResult { stdout, stderr }
    expect read_file("plan.md") == notes
  })
}

test "a deadline that --tag hides still brings the earlier steps forward" with scenarios {
  notes = """
    # Trip [ordered]
    - [ ] Visa <2027-02-01>
      - [ ] Photos #town
    - [ ] Get cash <2027-01-06 +1d> #town
    - [ ] Book <2027-01-05>
    - [ ] Pay <2027-01-05>
    # Other
    - [ ] Stamps #town
    - [ ] Attic
    """
  expected = """
    Overdue
      3  Tue 2027-01-05  Photos  (Trip > Visa)  #town
                           needed for line 5: Book
      4  Tue 2027-01-05  Get cash  (Trip)  #town
                           waits for line 2: Visa
                           needed for line 5: Book

    Wed 2027-01-06
      Nothing due.

    Thu 2027-01-07
      Nothing due.

    Not shown: 0 later, 1 undated

    """
  expect_week(notes, "--days 2 --tag town --today 2027-01-06", expected)
}

test "a plan has seven days, or from 1 to 366" with scenarios {
  (option, days, last) = each(
    ("", 7, "Tue 2027-01-12"),
    ("--days 1", 1, "Wed 2027-01-06"),
    ("--days 366", 366, "Thu 2028-01-06"),
  )
  with_notes("", () => {
    printed = run_command("week plan.md --today 2027-01-06 {option}").stdout
    expect printed.starts_with("Wed 2027-01-06\n") and printed.count("Nothing due.") == days
    expect printed.ends_with("{last}\n  Nothing due.\n\nNot shown: 0 later, 0 undated\n")
  })
}

test "any other number of days exits with 2" with scenarios {
  days = each("367", "0", "-1", "1.5", "1w", "''", "99999999999999999999")
  with_notes("- [ ] Attic\n", () => {
    refused = run_command("week plan.md --days {days} --today 2027-01-06")
    expect (refused.exit_code, refused.stdout) == (2, "")
    expect refused.stderr.contains("days")
  })
}
