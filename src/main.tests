// These tests run the real main on a simulated machine.
import server/scenarios { CommandResult, run_command }

// Runs a test's commands on a machine that has these notes in plan.md.
fn with_notes(notes: [u8], scene: fn()) {
  scenarios.run(main, autostart: false, files: [("plan.md", notes)], scene)
}

test "show lists the unfinished tasks, with their lines and places" with scenarios {
  with_notes("# Home\nSome thoughts.\n- [x] Sweep\n- [ ] Paint\n  - [ ] Buy \u{1b}paint\n", () => {
    expect run_command("show plan.md")
      == CommandResult { stdout: "4  Paint  (Home)\n5  Buy \u{fffd}paint  (Home > Paint)\n" }
  })
}

test "a file that can't be read exits with 2" with scenarios {
  with_notes([0xff], () => {
    expect run_command("show other.md")
      == CommandResult { exit_code: 2, stderr: "agenda: \"other.md\": no such file or folder\n" }
    expect run_command("show plan.md")
      == CommandResult { exit_code: 2, stderr: "agenda: \"plan.md\": it isn't UTF-8 text\n" }
  })
}

test "a code block that would hide the rest of the file is refused" with scenarios {
  with_notes("# Home\n```\n- [ ] Paint\n", () => {
    expect run_command("show plan.md")
      == CommandResult { exit_code: 1, stderr: "agenda: line 2: this code block is never closed\n" }
  })
}

test "tags pass down, but not up or sideways" with scenarios {
  with_notes("# Home #home\n- [ ] Paint #diy\n  - [ ] Buy #shop #Home\n- [ ] Sweep\n", () => {
    paint = "2  Paint  (Home)  #home #diy\n"
    buy = "3  Buy  (Home > Paint)  #home #diy #shop\n"
    expect run_command("show plan.md").stdout == paint + buy + "4  Sweep  (Home)  #home\n"
    expect run_command("show plan.md --tag '#DIY'").stdout == paint + buy
    expect run_command("show plan.md -t diy -t shop").stdout == buy
  })
}
