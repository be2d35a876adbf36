// How the commands take comments, underlines, spaces, wrapped lines, dividing lines and links.
import server/scenarios { CommandResult, read_file, run_command }
import /src/helpers { with_notes }
import ./samples { budget_notes }

test "a task in a comment isn't counted or rewritten, and holds nothing up" with scenarios {
  comment = "<!-- dropped\n- [ ] Get a visa [7/9]\n  - [ ] Photos <2027-02-30>\n-->\n"
  rest = "Book flights\n<!-- ask about bags -->\n- [ ] Pack\n"
  with_notes("# Trip [ordered] [0/2]\n{comment}- [ ] {rest}", () => {
    expect run_command("done plan.md 6") == CommandResult {
      stdout: "Checked off line 6: Book flights\nRecounted line 1: Trip [1/2] (was [0/2])\n"
        + "Now ready: line 8: Pack\n",
    }

    expect read_file("plan.md") == "# Trip [ordered] [1/2]\n{comment}- [x] {rest}"
  })
}

test "an underlined heading ends the section above it, with its tags and its order" with scenarios {
  notes = "# Work #work [ordered]\n- [ ] Draft\n\nHome [0/2] #home\n====\n- [ ] Sweep\n---\n\n"
    + "Garden\n------\n- [ ] Weed\n"
  with_notes(notes, () => {
    expect run_command("show plan.md") == CommandResult {
      stdout: "Anytime\n   2  Draft  (Work)  #work\n   6  Sweep  (Home [0/2])  #home\n"
        + "  11  Weed  (Home [0/2] > Garden)  #home\n",
    }
  })
}

test "an underlined heading may come right after a comment or a code block" with scenarios {
  notes =
    "<!-- my plan -->\nWork #work\n====\n- [ ] Draft\n```\n```\nHome #home\n====\n- [ ] Sweep\n"
  with_notes(notes, () => {
    expect run_command("show plan.md --today 2027-01-06")
      == CommandResult { stdout: "Anytime\n  4  Draft  (Work)  #work\n  9  Sweep  (Home)  #home\n" }
  })
}

test "a no-break or full-width space is a space, and stays in the file" with scenarios {
  rest = "\u{a0}Call\u{a0}mom\u{3000}#phone\n- [ ] Call mom about the lease\n"
  with_notes("# Home\u{a0}[0/2]\n- [ ]{rest}", () => {
    expect run_command("done plan.md 'Call mom'") == CommandResult {
      stdout: "Checked off line 2: Call mom\nRecounted line 1: Home [1/2] (was [0/2])\n",
    }

    expect read_file("plan.md") == "# Home\u{a0}[1/2]\n- [x]{rest}"
    expect run_command("done plan.md 'Call\u{a0}dad'").stderr
      == "agenda: no task matches \"Call dad\"\n"
  })
}

test "a task with a no-break space after its box is on the agenda" with scenarios {
  with_notes("- [ ]\u{a0}Pay tax <2027-01-05>\n", () => {
    expect run_command("show plan.md --today 2027-01-07")
      == CommandResult { stdout: "Overdue\n  1  Tue 2027-01-05  Pay tax\n" }
  })
}

test "a sentence that wraps before a year keeps its numbers, and the steps their order"
    with scenarios {
  with_notes(budget_notes, () => {
    expect run_command("done plan.md sign")
      == CommandResult { exit_code: 1, stderr: "agenda: line 6: Sign waits for line 4: Ask\n" }
    expect run_command("recount plan.md").exit_code == 0
    expect read_file("plan.md") == budget_notes.replace("[2/2]", "[0/1]")
  })
}

test "a dividing line isn't a step, and ends the items that it isn't under" with scenarios {
  notes = "# Shed [ordered]\n* * *\n  - [ ] Base\n- - -\n  - [ ] Walls\n# Other\n"
    + "- [ ] File the return for\n  2026. It is due <2027-01-05>\n  2025. [ ] Amend\n---\n"
    + "  - [ ] Pay tax\n999. Old\n1000. New\n      - [ ] Sort\n"
  stdout = """
    Anytime
       3  Base  (Shed)
       7  File the return for  (Other)
       9  Amend  (Other > File the return for)
      11  Pay tax  (Other)
      14  Sort  (Other > New)

    Waiting
       5  Walls  (Shed)
            waits for line 3: Base

    """
  advice = "this date isn't read. Write it like <2027-01-31>, on the task's first line\n"
  with_notes(notes, () => {
    expect run_command("show plan.md")
      == CommandResult { stdout, stderr: "agenda: line 8: {advice}" }
  })
}

test "a link to a dated file is no date" with scenarios {
  link = "[minutes](<2027-01-04 Team meeting.md>)"
  with_notes("- [ ] Read {link} <2027-01-08>\n- [ ] File [scan](<2027-01-04>)\n", () => {
    expect run_command("show plan.md --today 2027-01-07") == CommandResult {
      stdout: "Upcoming\n  1  Fri 2027-01-08  Read {link}\n\n"
        + "Anytime\n  2  File [scan](<2027-01-04>)\n",
    }
  })
}

test "a paragraph starts after a blank line, even past a comment, but not after one in a comment"
    with scenarios {
  notes = "- [ ] Pack\n\n<!-- later -->\nThinking.\n  - [ ] Pay tax\n"
    + "- [ ] Shop\n<!-- old\n\n-->\nMore thinking.\n  - [ ] Milk\n"
    + "    <!-- year -->\n    2027. Budget\n      - [ ] Ask\n"
  with_notes(notes, () => {
    expect run_command("show plan.md --today 2027-01-07") == CommandResult {
      stdout: "Anytime\n   1  Pack\n   5  Pay tax\n   6  Shop\n  11  Milk  (Shop)\n"
        + "  14  Ask  (Shop > Milk > Budget)\n",
    }
  })
}
