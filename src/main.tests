// The command line, the clock and files that can't be read. What each command does with its notes
// is tested in commands/.
import server/scenarios { CommandResult, read_file, run_command, write_file }
import ./helpers { with_notes }

test "a wrong command line exits with 2 and changes nothing" with scenarios {
  with_notes("- [ ] a", () => {
    expect run_command("done plan.md " + each("", "1 1", "1 --today 2027-02-30")).exit_code == 2
    expect read_file("plan.md") == "- [ ] a"
  })
}

test "done --help mentions --all" with scenarios {
  with_notes("", () => {
    expect run_command("done --help").stdout.contains("  --all  ")
  })
}

test "today is the local date" with scenarios {
  with_notes("", () => {
    // These zones are 26 hours apart, so the same date is always in the west's future.
    east = zone.local("EAST-14")
    write_file("plan.md", "- [ ] Call <{east.to_local(Clock.now()).date}>")
    expect run_command("TZ=EAST-14 show plan.md").stdout.starts_with("Today")
    expect run_command("TZ=WEST12 show plan.md").stdout.starts_with("Upcoming")
    expect run_command("TZ=EAST-14 week plan.md --days 1").stdout.contains("  1  Call")
    expect run_command("TZ=WEST12 week plan.md --days 1").stdout.contains("1 later")
    expect run_command("TZ=Nowhere/Town show plan.md").exit_code == 2
  })
}

test "a file that can't be read exits with 2" with scenarios {
  with_notes([0xff], () => {
    expect run_command("show other.md")
      == CommandResult { exit_code: 2, stderr: "agenda: \"other.md\": no such file or folder\n" }
    expect run_command("show plan.md")
      == CommandResult { exit_code: 2, stderr: "agenda: \"plan.md\": it isn't UTF-8 text\n" }
  })
}

test "a file that isn't UTF-8 is never rewritten" with scenarios {
  var latin1 = copy "# [ ] a [9/9] caf".bytes
  latin1.push(0xe9)
  with_notes(latin1, () => {
    expect run_command(each("done plan.md 1", "recount plan.md"))
      == CommandResult { exit_code: 2, stderr: "agenda: \"plan.md\": it isn't UTF-8 text\n" }
    expect scenarios.read_file_bytes("plan.md") == latin1
  })
}

test "recount doesn't create a missing file" with scenarios {
  with_notes("", () => {
    expect run_command("recount other.md")
      == CommandResult { exit_code: 2, stderr: "agenda: \"other.md\": no such file or folder\n" }
    expect read_file("other.md") is none
  })
}
