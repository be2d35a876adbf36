import ./parse

// Lists the unfinished tasks. One that waits is followed by the task that it waits for.
fn standing(source: Str) -> Text {
  notes = parse.read(source)
  var tasks = List<Text>()
  for at, wait in waits(notes) {
    if not notes.entries[at].is_open() { continue }
    reason = if wait is some(held) { "<{notes.entries[held.task].title}" } else { "" }
    tasks.push(notes.entries[at].title + reason)
  }

  tasks.join(" ")
}

test "only the first unfinished step is free, and the order ends with its list" {
  expect standing("# L [ordered]\n- [x] a\n- [ ] b\n- [x] c\n- [ ] d\n# M\n- [ ] e") == "b d<b e"
}

test "numbers alone don't order a list" { expect standing("1. [ ] a\n2. [ ] b") == "a b" }

test "a step includes its subtasks, which have no order of their own" {
  expect standing("# [ordered]\n- [ ] a\n  - [ ] b\n  - [ ] c\n- [ ] d\n  - [ ] e")
    == "a b c d<a e<a"
}

test "a step is unfinished while any box in it is open" {
  expect standing("# [ordered]\n- [x] a\n  - [ ] b\n- [ ] c") == "b c<b"
  expect standing("# [ordered]\n## Notes\n## One\n- [ ] a\n- [ ] b\n## Two\n- [ ] c") == "a b c<a"
}

test "in nested lists, a task waits for one that can be done now" {
  expect standing(
    "# [ordered]\n- [ordered]\n  - [ ] a\n  - [ ] b\n- [ordered]\n  - [ ] c\n  - [ ] d"
  ) == "a b<a c<a d<a"
}
