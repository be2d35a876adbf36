// What becomes of the file if commands run at once, crash or lose their output.
import server/scenarios { check_all_or_nothing, check_concurrent, read_file, start_command }
import /src/helpers { with_notes }
import ./samples { shed_notes }

const busy_notes = "# [0/0]\n- [ordered]\n  - [ ] a\n  - [ ] b\n- [ ] c <2027-01-06 +1d>\n"

const packing_notes = "# [0/3]\n- [ ] Pack [0/2]\n  - [ ] Boots\n  - [ ] Water <2027-01-06 +1d>\n"
const pack_all = "done plan.md pack --all --today 2027-01-06"

table Concurrent | arguments: Str {
  first_step     | "done plan.md a"
  second_step    | "done plan.md b"
  repeating      | "done plan.md c --today 2027-01-06"
  recount        | "recount plan.md"
  show           | "show plan.md --today 2027-01-06"
}

test "two commands at once act as if one ran after the other" with scenarios {
  set_time_limit(120s)
  (first, second) = (each(Concurrent.all), each(Concurrent.all))
  with_notes(busy_notes, () => check_concurrent(first.arguments, second.arguments))
}

test "done --all and another command at once act as if one ran after the other" with scenarios {
  other = each(pack_all, "done plan.md boots", "done plan.md water --today 2027-01-06")
  with_notes(packing_notes, () => check_concurrent(pack_all, other))
}

test "after a kill, a power cut or a disk error, the file is the old or the new one"
    with scenarios {
  command = each("done plan.md a", "done plan.md c --today 2027-01-06", "recount plan.md")
  with_notes(busy_notes, () => check_all_or_nothing(command))
}

test "after a kill, a power cut or a disk error, done --all has done all or nothing"
    with scenarios {
  with_notes(packing_notes, () => check_all_or_nothing(pack_all))
}

test "if the summary can't be printed, the exit code says that the change was saved"
    with scenarios {
  with_notes(shed_notes, () => {
    process = start_command("done plan.md base")
    process.close_output()
    expect process.wait_for_exit(1m) == 3
    expect read_file("plan.md") == "# Shed [1/2] [ordered]\n1. [x] Base\n2. [ ] Walls\n"
  })
}

test "a summary that can't be printed goes to standard error, with the old counts" with scenarios {
  with_notes("# Standup [11/16] [0%]", () => {
    process = start_command("recount plan.md")
    process.close_output()
    expect process.wait_for_exit(1m) == 3
    expect process.stderr().ends_with("\nRecounted line 1: Standup [0/0] [0%] (was [11/16] [0%])\n")
  })
}
