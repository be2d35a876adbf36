import ./helpers { date_of }
import ./parse

// Checks off the entry at `task`, and then gives each entry's box, title, counts and date.
fn checked_off(source: Str, task: Size, is_final: Bool = false, is_all: Bool = false) -> Text {
  options = Options { today: date_of("2027-01-06"), is_final, is_all }
  check_off(parse.read(source), task, options).entries
    .map(entry => {
      box = if entry.is_checked() { "x " } else { "" }
      date = if entry.due is some(due) { " {due.date}" } else { "" }
      "{box}{wording.title_and_stored_counts(entry)}{date}"
    })
    .join(", ")
}

test "only the task's box and the counts above it change" {
  expect checked_off("# a [/]\n- [ ] b [9/9]\n  - [ ] c\n# d [9/9]", 1)
    == "a [1/2], x b [9/9], c, d [9/9]"
}

test "a repeat gets its next date in place of an x, unless it's final" {
  source = "# a [/]\n- [ ] b <2027-01-04 +1w>"
  expect checked_off(source, 1) == "a [0/1], b 2027-01-11"
  expect checked_off(source, 1, is_final: true) == "a [1/1], x b 2027-01-04"
}

test "all that's beneath a task can go with it, and a step doesn't wait for those that do" {
  source = "- [ ] a [/] [ordered]\n  - [ ] b\n  - [ ] c <2027-01-04 +1w>\n- [ ] d"
  expect checked_off(source, 0, is_all: true) == "x a [1/2], x b, c 2027-01-11, d"
}

test "a task is refused if it's finished, is waiting or has no next date" {
  source = "- [ ] a [ordered]\n  - [x] b\n  - [ ] c <9999-12-31 +1d>\n  - [ ] d"
  expect checked_off(source, 1) fails Problem.already_done("line 2: b")
  expect checked_off(source, 2) fails Problem.past_last_date("line 3: c")
  expect checked_off(source, 3) fails Problem.waiting("line 4: d", "line 3: c")
  expect checked_off(source.replace("9999", "2027"), 0, is_all: true) fails Problem.behind_repeat(
    "line 4: d",
    "line 3: c",
  )
}
