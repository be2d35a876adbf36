// What `week` plans, and how it lays that out.
import time { Date }
import server/scenarios { CommandResult, read_file, run_command }
import /src/helpers { date_of, with_notes }
import /src/repeat { Rule, Unit }

fn expect_week(notes: Str, options: Str, stdout: Str, stderr: Str = "") {
  with_notes(notes, () => {
    expect run_command("week plan.md {options}") == CommandResult { stdout, stderr }
    expect read_file("plan.md") == notes
  })
}

test "a deadline that --tag hides still brings the earlier steps forward" with scenarios {
  notes = """
    # Trip [ordered]
    - [ ] Visa <2027-02-01>
      - [ ] Photos #town
    - [ ] Get cash <2027-01-06 +1d> #town
    - [ ] Book <2027-01-05>
    - [ ] Pay <2027-01-05>
    # Other
    - [ ] Stamps #town
    - [ ] Attic
    """
  expected = """
    Overdue
      3  Tue 2027-01-05  Photos  (Trip > Visa)  #town
                           needed for line 5: Book
      4  Tue 2027-01-05  Get cash  (Trip)  #town
                           waits for line 2: Visa
                           needed for line 5: Book

    Wed 2027-01-06
      Nothing due.

    Thu 2027-01-07
      Nothing due.

    Not shown: 0 later, 1 undated

    """
  expect_week(notes, "--days 2 --tag town --today 2027-01-06", expected)
}

test "a plan has seven days, or from 1 to 366" with scenarios {
  (option, days, last) = each(
    ("", 7, "Tue 2027-01-12"),
    ("--days 1", 1, "Wed 2027-01-06"),
    ("--days 366", 366, "Thu 2028-01-06"),
  )
  with_notes("", () => {
    printed = run_command("week plan.md --today 2027-01-06 {option}").stdout
    expect printed.starts_with("Wed 2027-01-06\n") and printed.count("Nothing due.") == days
    expect printed.ends_with("{last}\n  Nothing due.\n\nNot shown: 0 later, 0 undated\n")
  })
}

test "any other number of days exits with 2" with scenarios {
  days = each("367", "0", "-1", "1.5", "1w", "''", "99999999999999999999")
  with_notes("- [ ] Attic\n", () => {
    refused = run_command("week plan.md --days {days} --today 2027-01-06")
    expect (refused.exit_code, refused.stdout) == (2, "")
    expect refused.stderr.contains("days")
  })
}

test "an undated step is listed on the day of the deadline that it holds up" with scenarios {
  notes = """
    # Grant [0/3] [ordered] #work
    1. [ ] Get the budget
    2. [ ] Write the draft <2027-01-08>
    3. [ ] Submit <2027-01-13>
    # Home
    - [ ] Water <2027-01-04 .+3d>
    - [ ] Attic
    - [x] Tax <2027-01-07>
    """
  expected = """
    Overdue
      6  Mon 2027-01-04  Water  (Home)

    Wed 2027-01-06
      Nothing due.

    Thu 2027-01-07
      Nothing due.

    Fri 2027-01-08
      2  Get the budget  (Grant [0/3])  #work
           needed for line 3: Write the draft
      3  Write the draft  (Grant [0/3])  #work
           waits for line 2: Get the budget

    Sat 2027-01-09
      6  (again) Water  (Home)

    Sun 2027-01-10
      Nothing due.

    Mon 2027-01-11
      Nothing due.

    Tue 2027-01-12
      6  (again) Water  (Home)

    Not shown: 1 later, 1 undated

    """
  expect_week(notes, "--today 2027-01-06", expected)
}

test "an overdue repeat is caught up today, with no rows for its past rounds" with scenarios {
  notes = """
    - [ ] Log <2027-01-03 +1d>
    - [ ] Run <2027-01-02 ++2d>
    - [ ] Pills <2027-01-06 .+1d>
    """
  expected = """
    Overdue
      2  Sat 2027-01-02  Run
      1  Sun 2027-01-03  Log

    Wed 2027-01-06
      1  (again) Log
      3  Pills

    Thu 2027-01-07
      1  (again) Log
      3  (again) Pills

    Fri 2027-01-08
      1  (again) Log
      2  (again) Run
      3  (again) Pills

    Not shown: 0 later, 0 undated

    """
  expect_week(notes, "--days 3 --today 2027-01-06", expected)
}

test "+ keeps the day that a short month gave it, and ++ doesn't" with scenarios {
  notes = """
    - [ ] Rent <2026-12-31 +1m>
    - [ ] Card <2026-12-31 ++1m>
    """
  expected = """
    Overdue
      1  Thu 2026-12-31  Rent
      2  Thu 2026-12-31  Card

    Sun 2027-03-28
      1  (again) Rent

    Mon 2027-03-29
      Nothing due.

    Tue 2027-03-30
      Nothing due.

    Wed 2027-03-31
      2  (again) Card

    Not shown: 0 later, 0 undated

    """
  expect_week(notes, "--days 4 --today 2027-03-28", expected)
}

test "a repeat that's needed early moves on from its written date" with scenarios {
  notes = """
    - [ ] Party [/] <2027-01-07>
      - [ ] Cake <2027-01-07>
      - [ ] Sweep <2027-01-08 .+1d>
    - [x] Move <2027-01-06>
      - [ ] Return the van
    """
  expected = """
    Wed 2027-01-06
      Nothing due.

    Thu 2027-01-07
      1  Party [0/2]
      2  Cake  (Party [0/2])
      3  Sweep  (Party [0/2])
           needed for line 1: Party [0/2]

    Fri 2027-01-08
      Nothing due.

    Sat 2027-01-09
      3  (again) Sweep  (Party [0/2])

    Not shown: 0 later, 1 undated

    """
  warning = "agenda: progress is out of date on line 1. `agenda recount` updates it\n"
  expect_week(notes, "--days 4 --today 2027-01-06", expected, warning)
}

test "the days stop at the end of the year 9999" with scenarios {
  notes = """
    - [ ] Log <9999-12-30 +1d>
    """
  expected = """
    Thu 9999-12-30
      1  Log

    Fri 9999-12-31
      1  (again) Log

    Not shown: 0 later, 0 undated

    """
  expect_week(notes, "--today 9999-12-30", expected)
}

// The headings that a row is printed under, once for each time that it's there.
fn headings_over(plan: Str, row: Str) -> List<Text> {
  var found = List<Text>(), heading = ""
  for line in plan.lines() {
    if not line.starts_with(" ") { heading = line }
    if line.contains(row) { found.push(heading) }
  }

  found
}

// Runs the real `done` on line 2, and returns the date that it gives, as in Wed 2027-01-06.
fn check_off(today: Date) -> Text {
  printed = run_command("done plan.md 2 --today {today}").stdout
  printed.cut_text("Due again on ").1?.trim() else panic("the date didn't move")
}

fn date_in(heading: Str) -> Date { date_of(heading["Wed ".size..]) }

type Offset = Int where -40 <= it <= 40
type SmallCount = Int where 1 <= it <= 10

// The plan takes in the end of January and a leap day. The task above may make the repeat's day
// earlier than its own date.
test "the (again) rows are on just the days that done gives, when the plan is followed" (
  own: Offset,
  above: Offset,
  count: SmallCount,
  unit: Unit,
) with scenarios {
  (today, last) = (date_of("2028-01-29"), date_of("2028-03-02"))
  due = Date.from_day_number(today.day_number() + own)
  needed = Date.from_day_number(today.day_number() + above)
  repeat = "{each(Rule.all).sign}{count}{unit.letter}"
  with_notes("- [ ] Party <{needed}>\n  - [ ] Sweep <{due} {repeat}>\n", () => {
    plan = run_command("week plan.md --today {today} --days 34").stdout
    again = headings_over(plan, "(again) Sweep")
    first = headings_over(plan, "  Sweep")
    expect first.size == if min(own, above) < 34 { 1 } else { 0 }

    var moved_to = List<Text>()
    for heading in first + again {
      day = if heading == "Overdue" { today } else { date_in(heading) }
      var next = check_off(day)
      while date_in(next) < today { next = check_off(today) }
      if date_in(next) <= last { moved_to.push(next) }
    }

    expect again == moved_to
  })
}
