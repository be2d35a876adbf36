// These tests run the real main on a simulated machine.
import server/scenarios { CommandResult, read_file, run_command, write_file }
import server/scenarios { check_all_or_nothing, check_concurrent, start_command }
import ./commands/samples { budget_notes, shed_notes }
import ./helpers { with_notes }

test "a file that can't be read exits with 2" with scenarios {
  with_notes([0xff], () => {
    expect run_command("show other.md")
      == CommandResult { exit_code: 2, stderr: "agenda: \"other.md\": no such file or folder\n" }
    expect run_command("show plan.md")
      == CommandResult { exit_code: 2, stderr: "agenda: \"plan.md\": it isn't UTF-8 text\n" }
  })
}

test "a file that isn't UTF-8 is never rewritten" with scenarios {
  var latin1 = copy "# [ ] a [9/9] caf".bytes
  latin1.push(0xe9)
  with_notes(latin1, () => {
    expect run_command(each("done plan.md 1", "recount plan.md"))
      == CommandResult { exit_code: 2, stderr: "agenda: \"plan.md\": it isn't UTF-8 text\n" }
    expect scenarios.read_file_bytes("plan.md") == latin1
  })
}

test "a wrong command line exits with 2 and changes nothing" with scenarios {
  with_notes("- [ ] a", () => {
    expect run_command("done plan.md " + each("", "1 1", "1 --today 2027-02-30")).exit_code == 2
    expect read_file("plan.md") == "- [ ] a"
  })
}

test "today is the local date" with scenarios {
  with_notes("", () => {
    // These zones are 26 hours apart, so the same date is always in the west's future.
    east = zone.local("EAST-14")
    write_file("plan.md", "- [ ] Call <{east.to_local(Clock.now()).date}>")
    expect run_command("TZ=EAST-14 show plan.md").stdout.starts_with("Today")
    expect run_command("TZ=WEST12 show plan.md").stdout.starts_with("Upcoming")
    expect run_command("TZ=EAST-14 week plan.md --days 1").stdout.contains("  1  Call")
    expect run_command("TZ=WEST12 week plan.md --days 1").stdout.contains("1 later")
    expect run_command("TZ=Nowhere/Town show plan.md").exit_code == 2
  })
}

test "recount doesn't create a missing file" with scenarios {
  with_notes("", () => {
    expect run_command("recount other.md")
      == CommandResult { exit_code: 2, stderr: "agenda: \"other.md\": no such file or folder\n" }
    expect read_file("other.md") is none
  })
}

test "a task in a comment isn't counted or rewritten, and holds nothing up" with scenarios {
  comment = "<!-- dropped\n- [ ] Get a visa [7/9]\n  - [ ] Photos <2027-02-30>\n-->\n"
  rest = "Book flights\n<!-- ask about bags -->\n- [ ] Pack\n"
  with_notes("# Trip [ordered] [0/2]\n{comment}- [ ] {rest}", () => {
    expect run_command("done plan.md 6") == CommandResult {
      stdout: "Checked off line 6: Book flights\nRecounted line 1: Trip [1/2] (was [0/2])\n"
        + "Now ready: line 8: Pack\n",
    }

    expect read_file("plan.md") == "# Trip [ordered] [1/2]\n{comment}- [x] {rest}"
  })
}

test "an underlined heading ends the section above it, with its tags and its order" with scenarios {
  notes = "# Work #work [ordered]\n- [ ] Draft\n\nHome [0/2] #home\n====\n- [ ] Sweep\n---\n\n"
    + "Garden\n------\n- [ ] Weed\n"
  with_notes(notes, () => {
    expect run_command("show plan.md") == CommandResult {
      stdout: "Anytime\n   2  Draft  (Work)  #work\n   6  Sweep  (Home [0/2])  #home\n"
        + "  11  Weed  (Home [0/2] > Garden)  #home\n",
    }
  })
}

test "show warns of a date with slashes or on a second line, and a change doesn't" with scenarios {
  advice = "this date isn't read. Write it like <2027-01-31>, on the task's first line\n"
  with_notes("- [ ] Pay tax <2027/01/05>\n- [ ] Renew the passport\n  <2027-01-05>\n", () => {
    expect run_command("show plan.md") == CommandResult {
      stdout: "Anytime\n  1  Pay tax <2027/01/05>\n  2  Renew the passport\n",
      stderr: "agenda: line 1: {advice}agenda: line 3: {advice}",
    }

    expect run_command(each("recount plan.md", "done plan.md 1")).stderr == ""
  })
}

// How a paragraph starts, and whether it's an unfinished task with no date.
table Lead | text: Str              | lacks_date: Bool {
  task     | "- [ ] a"              | true
  subtask  | "  1. [ ] a"           | true
  heading  | "# [ ] a [ordered]"    | true
  dated    | "- [ ] a <2027-01-06>" | false
  finished | "- [x] a"              | false
  note     | "  - a"                | false
  section  | "## a"                 | false
  thought  | "\n  a"                | false
}

// What a line goes on with, and whether someone could have meant it as a deadline.
table Phrase | text: Str                  | is_date: Bool {
  nothing    | ""                         | false
  slashes    | " <2027/01/05>"            | true
  dots       | "(<2027.1"                 | true
  twice      | " <2027/1/5> <2027.01.06>" | true
  after_code | " `<` <<2027/01/05>"       | true
  escaped    | " \\` <2027/01/05> `"      | true
  code       | " `` ` <2027-01-05> ``"    | false
  bare       | " 2027-01-05"              | false
  odd_years  | " <202/1 <20277/1 <2o27/1" | false
  no_month   | " <2027/x <2027_1 <2027."  | false
}

// The lines up to a paragraph's next line of prose, and whether that one starts with a date.
table Wrap      | text: Str                                  | is_date: Bool {
  indented      | "\n  b"                                    | false
  at_margin     | "\nb"                                      | false
  wrapped_date  | "\n  <2027-01-05>"                         | true
  after_comment | "\n<!-- <2027-01-05> -->\nb"               | false
  after_block   | "\n~~~ <2027-01-05>\n<2027/01/05>\n~~~\nb" | false
}

data Paragraph { lead: Lead, phrase: Phrase, more: List<(Wrap, Phrase)> }

test "show warns of just those lines of an undated task that look like they have its date" (
  paragraphs: List<Paragraph>,
) with scenarios {
  var notes = "", expected = List<Size>()
  for paragraph in paragraphs {
    var parts: List<(Str, Phrase, Bool)> = [(paragraph.lead.text, paragraph.phrase, false)]
    for (wrap, phrase) in paragraph.more { parts.push((wrap.text, phrase, wrap.is_date)) }
    for (start, phrase, starts_with_date) in parts {
      notes.add("{start}{phrase.text}")
      if paragraph.lead.lacks_date and (starts_with_date or phrase.is_date) {
        expected.push(notes.count("\n") + 1)
      }
    }

    notes.add("\n")
  }

  with_notes(notes, () => {
    shown = run_command("show plan.md" + each("", " --tag other"))
    expect shown.exit_code == 0
    expect shown.stderr.lines().map(line => copy line.cut('.').0)
      == expected.map(line => "agenda: line {line}: this date isn't read")
  })
}

test "an underlined heading may come right after a comment or a code block" with scenarios {
  notes =
    "<!-- my plan -->\nWork #work\n====\n- [ ] Draft\n```\n```\nHome #home\n====\n- [ ] Sweep\n"
  with_notes(notes, () => {
    expect run_command("show plan.md --today 2027-01-06")
      == CommandResult { stdout: "Anytime\n  4  Draft  (Work)  #work\n  9  Sweep  (Home)  #home\n" }
  })
}

test "done --help mentions --all" with scenarios {
  with_notes("", () => {
    expect run_command("done --help").stdout.contains("  --all  ")
  })
}

test "a no-break or full-width space is a space, and stays in the file" with scenarios {
  rest = "\u{a0}Call\u{a0}mom\u{3000}#phone\n- [ ] Call mom about the lease\n"
  with_notes("# Home\u{a0}[0/2]\n- [ ]{rest}", () => {
    expect run_command("done plan.md 'Call mom'") == CommandResult {
      stdout: "Checked off line 2: Call mom\nRecounted line 1: Home [1/2] (was [0/2])\n",
    }

    expect read_file("plan.md") == "# Home\u{a0}[1/2]\n- [x]{rest}"
    expect run_command("done plan.md 'Call\u{a0}dad'").stderr
      == "agenda: no task matches \"Call dad\"\n"
  })
}

test "a task with a no-break space after its box is on the agenda" with scenarios {
  with_notes("- [ ]\u{a0}Pay tax <2027-01-05>\n", () => {
    expect run_command("show plan.md --today 2027-01-07")
      == CommandResult { stdout: "Overdue\n  1  Tue 2027-01-05  Pay tax\n" }
  })
}

test "a sentence that wraps before a year keeps its numbers, and the steps their order"
    with scenarios {
  with_notes(budget_notes, () => {
    expect run_command("done plan.md sign")
      == CommandResult { exit_code: 1, stderr: "agenda: line 6: Sign waits for line 4: Ask\n" }
    expect run_command("recount plan.md").exit_code == 0
    expect read_file("plan.md") == budget_notes.replace("[2/2]", "[0/1]")
  })
}

test "a dividing line isn't a step, and ends the items that it isn't under" with scenarios {
  notes = "# Shed [ordered]\n* * *\n  - [ ] Base\n- - -\n  - [ ] Walls\n# Other\n"
    + "- [ ] File the return for\n  2026. It is due <2027-01-05>\n  2025. [ ] Amend\n---\n"
    + "  - [ ] Pay tax\n999. Old\n1000. New\n      - [ ] Sort\n"
  stdout = """
    Anytime
       3  Base  (Shed)
       7  File the return for  (Other)
       9  Amend  (Other > File the return for)
      11  Pay tax  (Other)
      14  Sort  (Other > New)

    Waiting
       5  Walls  (Shed)
            waits for line 3: Base

    """
  advice = "this date isn't read. Write it like <2027-01-31>, on the task's first line\n"
  with_notes(notes, () => {
    expect run_command("show plan.md")
      == CommandResult { stdout, stderr: "agenda: line 8: {advice}" }
  })
}

test "a link to a dated file is no date" with scenarios {
  link = "[minutes](<2027-01-04 Team meeting.md>)"
  with_notes("- [ ] Read {link} <2027-01-08>\n- [ ] File [scan](<2027-01-04>)\n", () => {
    expect run_command("show plan.md --today 2027-01-07") == CommandResult {
      stdout: "Upcoming\n  1  Fri 2027-01-08  Read {link}\n\n"
        + "Anytime\n  2  File [scan](<2027-01-04>)\n",
    }
  })
}
