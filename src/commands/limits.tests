// Notes that aren't read as their writer may have meant, as README.md warns. Even then, the file
// changes just as the summary says, and keeps every other byte.
import server/scenarios { CommandResult, read_file, run_command }
import /src/helpers { with_notes }

// The command prints this summary, and changes nothing in the notes but `was` to `now`.
fn expect_change(notes: Str, command: Str, summary: Str, was: Str, now: Str) {
  with_notes(notes, () => {
    expect run_command(command) == CommandResult { stdout: summary }
    expect read_file("plan.md") == notes.replace(was, now)
  })
}

test "a quote with --- right under it becomes a heading" with scenarios {
  notes = "## Shed [0/2]\n- [ ] Base\n\n> Measure twice.\n---\n- [ ] Walls\n"
  summary = "Recounted line 1: Shed [0/1] (was [0/2])\n"
  expect_change(notes, "recount plan.md", summary, "[0/2]", "[0/1]")
}

test "code in <pre> is read as outline" with scenarios {
  notes = "<pre>\n# comment [3/4]\n- [ ] Sample\n</pre>\n"
  summary = "Recounted line 2: comment [0/1] (was [3/4])\n"
  expect_change(notes, "recount plan.md", summary, "[3/4]", "[0/1]")
}

test "a tag has to come right after a space" with scenarios {
  notes = "- [ ] Pay " + each("(#home)", "**#home**", "#work,#home", "<2027-01-06>#home")
  with_notes(notes, () => {
    expect run_command("show plan.md --tag home") == CommandResult { stdout: "Nothing to do.\n" }
  })
}

test "a repeat outside the angle brackets is just words" with scenarios {
  notes = "- [ ] Bins <2027-01-05> +1w\n"
  expect_change(notes, "done plan.md bins", "Checked off line 1: Bins +1w\n", "[ ]", "[x]")
}

test "a stray space or a missed heading can put a task beneath the one that --all names"
    with scenarios {
  (notes, line) = each(
    ("- [ ] Pack\n - [ ] Pay tax\n", 2),
    ("## [ ] Pack\n ## Work\n- [ ] Pay tax\n", 3),
    ("## [ ] Pack\n\nWork\n==\n- [ ] Pay tax\n", 5),
    ("## [ ] Pack\n\nWork and\nmoney\n===\n- [ ] Pay tax\n", 6),
  )
  summary = "Checked off line 1: Pack\nChecked off line {line}: Pay tax\n"
  expect_change(notes, "done plan.md pack --all", summary, "[ ]", "[x]")
}

test "a date in a comment that starts later in a task's line is read, and moved" with scenarios {
  notes = "- [ ] Gym <!-- was <2027-01-04 +1w> -->\n"
  summary = "Checked off line 1: Gym <!-- was -->\nDue again on Mon 2027-01-11\n"
  expect_change(notes, "done plan.md gym", summary, "2027-01-04", "2027-01-11")
}
