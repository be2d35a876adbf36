// What `recount` writes, and what it says.
import server/scenarios { CommandResult, read_file, run_command }
import /src/helpers { with_notes }
import ./samples { miscounted_notes }

test "recount sets each count from the boxes beneath it, and keeps the rest" with scenarios {
  with_notes(miscounted_notes, () => {
    expect run_command("recount plan.md") == CommandResult {
      stdout: "Recounted line 1: Home [1/3] [33%] (was [9/9] [%])\n"
        + "Recounted line 5: Inbox [0/0] (was [/])\n",
    }

    expect read_file("plan.md")
      == "# Home [1/3] [33%]\r\n- [X] Sweep [/]\r\n- [ ] Paint [0/1]\r\n\t- [ ] Buy\r\n# Inbox [0/0]"
    expect run_command("recount plan.md") == CommandResult { stdout: "Every count is right.\n" }
  })
}

test "recount keeps my own numbers, and says what each count was" with scenarios {
  items = "- [ ] Send notes\n- Invoice [12/2026]\n- Sale [50%]\n- [ ] Read chapter [3/12]\n"
  with_notes("# Standup [01/06] [/]\n{items}# Inbox [2/2]\n", () => {
    expect run_command("recount plan.md") == CommandResult {
      stdout: "Recounted line 1: Standup [01/06] [0/2] (was [/])\n"
        + "Recounted line 6: Inbox [0/0] (was [2/2])\n",
    }

    expect read_file("plan.md") == "# Standup [01/06] [0/2]\n{items}# Inbox [0/0]\n"
    expect run_command("show plan.md") == CommandResult {
      stdout: "Anytime\n  2  Send notes  (Standup [01/06] [0/2])\n"
        + "  5  Read chapter [3/12]  (Standup [01/06] [0/2])\n",
    }
  })
}

test "recount leaves a [/] in the place of a box, and what's in code or an address" with scenarios {
  words = "Read [it](<a) [2/5] b.md>) `[3/4]`"
  with_notes("- [/] Begun [%]\n  - [x] Dig\n- [ ] {words} [/]\n  - [ ] Notes\n", () => {
    expect run_command("recount plan.md") == CommandResult {
      stdout: "Recounted line 1: [/] Begun [100%] (was [%])\n"
        + "Recounted line 3: {words} [0/1] (was [/])\n",
    }

    expect read_file("plan.md")
      == "- [/] Begun [100%]\n  - [x] Dig\n- [ ] {words} [0/1]\n  - [ ] Notes\n"
  })
}
