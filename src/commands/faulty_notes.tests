// The mistakes in a file that every command refuses.
import server/scenarios { CommandResult, read_file, run_command }
import /src/helpers { with_notes }

test "every command refuses a faulty file, and leaves it alone" with scenarios {
  (fault, message) = each(
    ("~~~", "this code block is never closed"),
    ("  <!-- b", "this comment is never closed"),
    ("- [x] b <2027-02-30>", "expected a real date, such as <2027-01-31> or <2027-01-31 +1w>"),
    ("- [ ] b <2027-01-06> <2027-01-07>", "a task can have only one date"),
  )
  notes = "# [ ] a [9/9]\n{fault}\n"
  with_notes(notes, () => {
    expect run_command(each("show plan.md", "week plan.md", "done plan.md 1", "recount plan.md"))
      == CommandResult { exit_code: 1, stderr: "agenda: line 2: {message}\n" }
    expect read_file("plan.md") == notes
  })
}

test "a code block that would hide the rest of the file is refused" with scenarios {
  with_notes("# Home\n```\n- [ ] Paint\n", () => {
    expect run_command("show plan.md")
      == CommandResult { exit_code: 1, stderr: "agenda: line 2: this code block is never closed\n" }
  })
}

test "a code block that's left open is refused, even if a later fence would end it" with scenarios {
  notes = each(
    "- [ ] Build\n  ```sh\n  make\n- [ ] Ship\n  ```sh\n  make ship\n  ```\n",
    "- Notes\n  ```\n\n[ ] Pay tax\n===\n  ```\n",
    "    parse(text)\n    ~~~~~~~~~~~\n\n- [ ] Fix this\n\n    print(result)\n    ~~~~~~~~~~~~~\n",
  )
  with_notes(notes, () => {
    expect run_command("show plan.md") == CommandResult {
      exit_code: 1,
      stderr: "agenda: line 2: this code block isn't closed before the task on line 4\n",
    }
  })
}

test "a block at the margin that's left open is refused when the next one opens" with scenarios {
  notes = "# Admin\n```sh\nls\n- [ ] Pay tax <2027-01-05>\n\n```sh\npwd\n```\n- [ ] File receipts\n"
  with_notes(notes, () => {
    expect run_command(each("show plan.md", "done plan.md 9", "recount plan.md")) == CommandResult {
      exit_code: 1,
      stderr: "agenda: line 2: this code block isn't closed before another opens on line 6\n",
    }

    expect read_file("plan.md") == notes
  })
}

test "of several faults, the first that's met is the one that's named" with scenarios {
  (notes, message) = each(
    ("- [ ] a <2027-01-06> <2027-01-07>\n  ```\n- [ ] b\n<!--", "a task can have only one date"),
    (
      "  ```\n- [ ] b\n  ```\n- [ ] <2027-",
      "this code block isn't closed before the task on line 2",
    ),
  )
  with_notes(notes, () => {
    expect run_command("show plan.md")
      == CommandResult { exit_code: 1, stderr: "agenda: line 1: {message}\n" }
  })
}
