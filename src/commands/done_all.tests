// What `done --all` writes and says, and what it refuses.
import server/scenarios { CommandResult, read_file, run_command }
import /src/helpers { with_notes }

fn done_all(arguments: Str) -> CommandResult {
  run_command("done plan.md {arguments} --all --today 2027-01-09")
}

test "done --all checks off a task and all that's unfinished beneath it" with scenarios {
  notes = "# Home [1/6]\n- [ ] Pack [1/4]\n  - [ ] Passport\n  - [x] Charger\n  - Clothes [0%]\n"
    + "    - [ ] Boots\n    - [ ] Coat\n- [ ] Attic\n"
  stdout = """
    Checked off line 2: Pack [1/4]
    Checked off line 3: Passport
    Checked off line 6: Boots
    Checked off line 7: Coat
    Recounted line 1: Home [5/6] (was [1/6])
    Recounted line 2: Pack [4/4] (was [1/4])
    Recounted line 5: Clothes [100%] (was [0%])

    """
  with_notes(notes, () => {
    expect done_all("pack") == CommandResult { stdout }
    expect read_file("plan.md")
      == "# Home [5/6]\n- [x] Pack [4/4]\n  - [x] Passport\n  - [x] Charger\n  - Clothes [100%]\n"
        + "    - [x] Boots\n    - [x] Coat\n- [ ] Attic\n"
    expect run_command("show plan.md --today 2027-01-09")
      == CommandResult { stdout: "Anytime\n  8  Attic  (Home [5/6])\n" }
  })
}

test "done --all moves each repeat on once, and with --final finishes them" with scenarios {
  with_notes(
    "- [ ] Clean [0/2] <2027-01-09 +1w>\n  - [ ] Bins <2027-01-02 ++3d>\n  - [ ] Oven\n",
    () => {
      expect done_all("1") == CommandResult {
        stdout: "Checked off line 1: Clean [0/2]\nDue again on Sat 2027-01-16\n"
          + "Checked off line 2: Bins\nDue again on Mon 2027-01-11\n"
          + "Checked off line 3: Oven\nRecounted line 1: Clean [1/2] (was [0/2])\n",
      }

      expect done_all("1 --final") == CommandResult {
        stdout: "Checked off line 1: Clean [1/2]\nChecked off line 2: Bins\n"
          + "Recounted line 1: Clean [2/2] (was [1/2])\n",
      }

      expect read_file("plan.md")
        == "- [x] Clean [2/2] <2027-01-16 +1w>\n  - [x] Bins <2027-01-11 ++3d>\n  - [x] Oven\n"
    },
  )
}

test "done --all takes ordered steps in turn, and looks beneath a finished one" with scenarios {
  notes = "# Grant [ordered]\n## [ ] Budget [ordered]\n1. [ ] Ask finance\n2. [x] Get quotes\n"
    + "   - [ ] File them\n"
  rest = "## [ ] Draft\n## [ ] Submit\n"
  with_notes(notes + rest, () => {
    expect done_all("budget") == CommandResult {
      stdout: "Checked off line 2: Budget\nChecked off line 3: Ask finance\n"
        + "Checked off line 5: File them\nNow ready: line 6: Draft\n",
    }

    expect read_file("plan.md") == notes.replace("[ ]", "[x]") + rest
  })
}

test "a last step that repeats is checked off with the rest, and is then ready" with scenarios {
  with_notes("- [ ] Grow [ordered]\n  - [ ] Sow\n  - [ ] Water <2027-01-09 +1d>\n", () => {
    expect done_all("grow").stdout
      == "Checked off line 1: Grow\nChecked off line 2: Sow\nChecked off line 3: Water\n"
        + "Due again on Sun 2027-01-10\nNow ready: line 3: Water\n"
  })
}

test "done --all leaves a wrong count that includes none of its tasks" with scenarios {
  with_notes("# [ ] Pack\n- [ ] Bag [0/9]\n  - [X] Map\n- [X] Box [0/9]\n  - [ ] Tape\n", () => {
    expect done_all("pack").stderr
      == "agenda: progress is out of date on line 2. `agenda recount` updates it\n"
    expect read_file("plan.md")
      == "# [x] Pack\n- [x] Bag [0/9]\n  - [X] Map\n- [X] Box [1/1]\n  - [x] Tape\n"
  })
}

test "done --all refuses the task that's named as done does" with scenarios {
  (notes, message) = each(
    ("- [x] Pack\n  - [ ] Boots\n", "line 1: Pack is already checked off"),
    ("- Pack\n  - [ ] Boots\n", "no task matches \"pack\""),
    (
      "# [ordered]\n- [ ] Wash\n- [ ] Pack <9999-12-31 +1d>\n",
      "line 3: Pack waits for line 2: Wash",
    ),
  )
  with_notes(notes, () => {
    expect done_all("pack") == CommandResult { exit_code: 1, stderr: "agenda: {message}\n" }
    expect read_file("plan.md") == notes
  })
}

test "done --all can't get past an ordered step that repeats, unless it's final" with scenarios {
  notes = "- [ ] Grow [ordered]\n  - [ ] Water <2027-01-09 +1d>\n  - [ ] Pick\n"
  with_notes(notes, () => {
    expect done_all("grow") == CommandResult {
      exit_code: 1,
      stderr: "agenda: line 3: Pick waits for line 2: Water, which repeats. --final finishes it\n",
    }

    expect read_file("plan.md") == notes
    expect done_all("grow --final").exit_code == 0
    expect read_file("plan.md") == notes.replace("[ ]", "[x]")
  })
}

test "a daily routine in order is refused at its second step" with scenarios {
  with_notes("- [ ] Morning [ordered]\n  - [ ] Pills <2027-01-07 +1d>\n  - [ ] Walk\n", () => {
    expect run_command("done plan.md morning --all --today 2027-01-07") == CommandResult {
      exit_code: 1,
      stderr: "agenda: line 3: Walk waits for line 2: Pills, which repeats. --final finishes it\n",
    }
  })
}

test "a repeat that has run out of dates stops all of done --all" with scenarios {
  notes = "- [ ] Wrap up\n  - [ ] Sweep\n  - [ ] Log <9999-12-31 +1d>\n"
  with_notes(notes, () => {
    expect done_all("wrap") == CommandResult {
      exit_code: 1,
      stderr: "agenda: line 3: Log can't repeat after the year 9999. --final finishes it\n",
    }

    expect read_file("plan.md") == notes
    expect run_command("show plan.md --today 2027-01-09").stdout
      == "Upcoming\n  3  Fri 9999-12-31 +1d  Log  (Wrap up)\n\n"
        + "Anytime\n  1  Wrap up\n  2  Sweep  (Wrap up)\n"
  })
}

test "a refusal of done --all counts the boxes as they still are" with scenarios {
  with_notes("- [ ] Log [2/2] <9999-12-31 +1d>\n  - [ ] Sign\n", () => {
    expect done_all("log").stderr
      == "agenda: line 1: Log [0/1] can't repeat after the year 9999. --final finishes it\n"
  })
}
