// What `done` writes and says, and what it refuses.
import server/scenarios { CommandResult, read_file, run_command }
import /src/helpers { with_notes }
import ./samples { budget_notes, shed_notes }

test "done checks the box, updates the counts above it and says what's next" with scenarios {
  with_notes(shed_notes, () => {
    expect run_command("done plan.md base") == CommandResult {
      stdout: "Checked off line 2: Base\nRecounted line 1: Shed [1/2] (was [0/2])\n"
        + "Now ready: line 3: Walls\n",
    }

    expect read_file("plan.md") == "# Shed [1/2] [ordered]\n1. [x] Base\n2. [ ] Walls\n"
    expect run_command("done plan.md 2")
      == CommandResult { exit_code: 1, stderr: "agenda: line 2: Base is already checked off\n" }
  })
}

test "done leaves a wrong count that doesn't include the task, and warns of it" with scenarios {
  with_notes("\u{feff}# É [7/7]  \r\n- [X] a\r\n- [ ] b\r\n# Other [5/5]", () => {
    expect run_command("done plan.md b").stderr
      == "agenda: progress is out of date on line 4. `agenda recount` updates it\n"
    expect read_file("plan.md") == "\u{feff}# É [2/2]  \r\n- [X] a\r\n- [x] b\r\n# Other [5/5]"
  })
}

test "done says what a date was, if it was taken for a count" with scenarios {
  with_notes("# Standup [11/16] [0%]\n- [ ] Send notes [2/3]\n", () => {
    expect run_command("done plan.md notes") == CommandResult {
      stdout: "Checked off line 2: Send notes [2/3]\n"
        + "Recounted line 1: Standup [1/1] [100%] (was [11/16] [0%])\n",
    }

    expect read_file("plan.md") == "# Standup [1/1] [100%]\n- [x] Send notes [2/3]\n"
  })
}

test "a waiting step and a ready one have their true counts, and the file keeps its own"
    with scenarios {
  with_notes(budget_notes, () => {
    expect run_command("done plan.md submit") == CommandResult {
      exit_code: 1,
      stderr: "agenda: line 5: Submit [0/1] waits for line 4: Ask\n",
    }

    expect run_command("done plan.md ask") == CommandResult {
      stdout: "Checked off line 4: Ask\nNow ready: line 5: Submit [0/1]\nNow ready: line 6: Sign\n",
      stderr: "agenda: progress is out of date on line 5. `agenda recount` updates it\n",
    }

    expect read_file("plan.md") == budget_notes.replace("[ ] Ask", "[x] Ask")
  })
}

test "a title's control characters stay in the file, and never reach the terminal" with scenarios {
  with_notes("- [ ] a\u{1b}b", () => {
    expect run_command("done plan.md 1").stdout == "Checked off line 1: a\u{fffd}b\n"
    expect read_file("plan.md") == "- [x] a\u{1b}b"
  })
}

test "a repeating task's date moves and its box stays open, until it's final" with scenarios {
  with_notes("# [0/2] [ordered]\n- [ ] Water <2027-01-04  ++01w> #a\n- [ ] Pick\n", () => {
    expect run_command("done plan.md water --today 2027-01-12")
      == CommandResult { stdout: "Checked off line 2: Water\nDue again on Mon 2027-01-18\n" }
    expect read_file("plan.md")
      == "# [0/2] [ordered]\n- [ ] Water <2027-01-18  ++01w> #a\n- [ ] Pick\n"
    expect run_command("show plan.md --today 2027-01-12 -t a").stdout
      == "Upcoming\n  2  Mon 2027-01-18 ++1w  Water  ([0/2])  #a\n"

    expect run_command("done plan.md water --final").stdout.ends_with("Now ready: line 3: Pick\n")
    expect read_file("plan.md")
      == "# [1/2] [ordered]\n- [x] Water <2027-01-18  ++01w> #a\n- [ ] Pick\n"
  })
}

test "a .+ repeat that's done very early moves on from its own date" with scenarios {
  with_notes("\u{feff}# Care [0/1]\r\n- [ ] Haircut <2027-01-20 .+1w>\r\n", () => {
    expect run_command("done plan.md hair --today 2027-01-07")
      == CommandResult { stdout: "Checked off line 2: Haircut\nDue again on Wed 2027-01-27\n" }
    expect read_file("plan.md") == "\u{feff}# Care [0/1]\r\n- [ ] Haircut <2027-01-27 .+1w>\r\n"
  })
}

test "a task's exact words check off that task, and not a longer one" with scenarios {
  others = "- [ ] Email #alice about the lease\n  - [ ] Scan the contract\n"
  with_notes("- [ ] Email #alice <2027-01-08>\n{others}", () => {
    expect run_command("done plan.md 'Email #alice' --all --today 2027-01-09")
      == CommandResult { stdout: "Checked off line 1: Email\n" }
    expect run_command("done plan.md 'email  #ALICE <2027-01-08>'")
      == CommandResult { exit_code: 1, stderr: "agenda: line 1: Email is already checked off\n" }
    expect read_file("plan.md") == "- [x] Email #alice <2027-01-08>\n{others}"
  })
}

test "a name may have a task's count as show prints it, and some of its tags" with scenarios {
  rest = "Pack #trip [/] #home\n  - [ ] Boots\n- [ ] Pack [0/1] #trip again\n"
  with_notes("- [ ] {rest}", () => {
    expect run_command("done plan.md 'Pack [0/1] #trip'") == CommandResult {
      stdout: "Checked off line 1: Pack [/]\n",
      stderr: "agenda: progress is out of date on line 1. `agenda recount` updates it\n",
    }

    expect read_file("plan.md") == "- [x] {rest}"
  })
}

test "the true counts may touch in a name" with scenarios {
  with_notes("- [ ] Pack [0/1][0%] again\n- [ ] Pack [/] [%] #trip\n  - [ ] Boots\n", () => {
    expect run_command("done plan.md 'pack [0/1][0%]'") == CommandResult {
      stdout: "Checked off line 2: Pack [/] [%]\n",
      stderr: "agenda: progress is out of date on line 2. `agenda recount` updates it\n",
    }
  })
}

test "the unfinished tasks that share a title are listed, with their true counts" with scenarios {
  notes = "- [ ] Call #mom [2/2]\n  - [ ] Dial\n- [x] Call\n- [ ] Call #dad\n- [ ] Call the bank\n"
  with_notes(notes, () => {
    expect run_command("done plan.md call") == CommandResult {
      exit_code: 1,
      stderr: "agenda: several tasks match, so give a line number\n"
        + "  line 1: Call [0/1]\n  line 4: Call\n",
    }
  })
}

test "a name that matches nothing is quoted with a plain space for each of its own" with scenarios {
  with_notes("", () => {
    expect run_command("done plan.md ' Call\u{a0}\t dad\n'").stderr
      == "agenda: no task matches \" Call   dad \"\n"
  })
}

test "a refused check-off exits with 1 and changes nothing" with scenarios {
  (name, message) = each(
    ("walls", "line 3: Walls waits for line 2: Base"),
    ("1", "there's no task on line 1"),
    ("roof", "no task matches \"roof\""),
    ("s", "several tasks match, so give a line number\n  line 2: Base\n  line 3: Walls"),
  )
  with_notes(shed_notes, () => {
    expect run_command("done plan.md {name}")
      == CommandResult { exit_code: 1, stderr: "agenda: {message}\n" }
    expect read_file("plan.md") == shed_notes
  })
}

test "a repeat that has run out of dates is refused" with scenarios {
  with_notes("- [ ] Wait <9999-12-31 +1d>", () => {
    expect run_command("done plan.md 1") == CommandResult {
      exit_code: 1,
      stderr: "agenda: line 1: Wait can't repeat after the year 9999. --final finishes it\n",
    }

    expect read_file("plan.md") == "- [ ] Wait <9999-12-31 +1d>"
  })
}
