// What `show` lists, and how it lays that out.
import server/scenarios { CommandResult, read_file, run_command }
import /src/helpers { with_notes }
import ./samples { miscounted_notes }

test "show lists the unfinished tasks, with their lines and places" with scenarios {
  with_notes("# Home\nSome thoughts.\n- [x] Sweep\n- [ ] Paint\n  - [ ] Buy \u{1b}paint\n", () => {
    expect run_command("show plan.md") == CommandResult {
      stdout: "Anytime\n  4  Paint  (Home)\n  5  Buy \u{fffd}paint  (Home > Paint)\n",
    }
  })
}

test "line numbers are aligned on the right" with scenarios {
  with_notes("- [ ] a" + "\n".repeat(9) + "- [ ] b", () => {
    expect run_command("show plan.md").stdout == "Anytime\n   1  a\n  10  b\n"
  })
}

test "tasks are grouped by when they're due, and ties keep the file's order" with scenarios {
  notes = """
    - [ ] Far <9999-12-31>
    - [ ] Whenever
    - [ ] Now <2027-01-06>
    - [ ] Tomorrow <2027-01-07>
    - [ ] Yesterday <2027-01-05>
    - [ ] Also tomorrow <2027-01-07>
    - [x] Finished <2027-01-01>
    """
  expected = """
    Overdue
      5  Tue 2027-01-05  Yesterday

    Today
      3  Wed 2027-01-06  Now

    Upcoming
      4  Thu 2027-01-07  Tomorrow
      6  Thu 2027-01-07  Also tomorrow
      1  Fri 9999-12-31  Far

    Anytime
      2  Whenever

    """
  with_notes(notes, () => {
    expect run_command("show plan.md --today 2027-01-06") == CommandResult { stdout: expected }
  })
}

test "a later step waits, even if it's overdue or the earlier one is filtered out" with scenarios {
  with_notes("# Shed [ordered]\n- [ ] Base\n- [ ] Walls <2027-01-04> #wood\n- [ ] Roof\n", () => {
    walls = """
      Waiting
        3  Mon 2027-01-04  Walls  (Shed)  #wood
                             waits for line 2: Base

      """
    roof = """
        4                  Roof  (Shed)
                             waits for line 2: Base

      """
    expect run_command("show plan.md --today 2027-01-06").stdout
      == "Anytime\n  2  Base  (Shed)\n\n{walls}{roof}"
    expect run_command("show plan.md --today 2027-01-06 --tag wood").stdout == walls
  })
}

test "tags pass down, but not up or sideways" with scenarios {
  with_notes("# Home #home\n- [ ] Paint #diy\n  - [ ] Buy #shop #Home\n- [ ] Sweep\n", () => {
    paint = "  2  Paint  (Home)  #home #diy\n"
    buy = "  3  Buy  (Home > Paint)  #home #diy #shop\n"
    expect run_command("show plan.md").stdout == "Anytime\n{paint}{buy}  4  Sweep  (Home)  #home\n"
    expect run_command("show plan.md --tag '#DIY'").stdout == "Anytime\n{paint}{buy}"
    expect run_command("show plan.md -t diy -t shop").stdout == "Anytime\n{buy}"
    expect run_command("show plan.md -t work").stdout == "Nothing to do.\n"
  })
}

test "a task needs every wanted tag, and may have some of them from above" with scenarios {
  notes = "# Home #home\n## Shed [ordered] #diy\n- [ ] Base\n- [ ] Walls <2027-01-04> #wood\n"
    + "## Fence\n- [ ] Posts #wood\n# Work #wood\n- [ ] Desk\n"
  stdout = """
    Anytime
      6  Posts  (Home > Fence)  #home #wood

    Waiting
      4  Mon 2027-01-04  Walls  (Home > Shed)  #home #diy #wood
                           waits for line 3: Base

    """
  with_notes(notes, () => {
    expect run_command("show plan.md --tag '#HOME' --tag wood --today 2027-01-07")
      == CommandResult { stdout }
  })
}

test "show gives the true counts and a warning, and leaves the file alone" with scenarios {
  with_notes(miscounted_notes, () => {
    expect run_command("show plan.md") == CommandResult {
      stdout: "Anytime\n  3  Paint [0/1]  (Home [1/3] [33%])\n"
        + "  4  Buy  (Home [1/3] [33%] > Paint [0/1])\n",
      stderr: "agenda: progress is out of date on 2 lines, starting at line 1. "
        + "`agenda recount` updates it\n",
    }

    expect read_file("plan.md") == miscounted_notes
  })
}
