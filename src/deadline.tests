import ./parse

// Lists the unfinished tasks. One that has a day is followed by the task whose date that is. In the
// source, @5 stands for a date in January.
fn sources(source: Str) -> Text {
  var text: Text = source
  for day in 1..=9 { text = text.replace("@{day}", "<2027-01-0{day}>") }
  notes = parse.read(text)
  var tasks = List<Text>()
  for at, found in earliest(notes) {
    if not notes.entries[at].is_open() { continue }
    reason = if found is some(deadline) { ":{notes.entries[deadline.task].title}" } else { "" }
    tasks.push(notes.entries[at].title + reason)
  }

  tasks.join(" ")
}

test "an earlier date passes down to any depth, and never up or sideways" {
  expect sources("# [ ] a @5\n- note\n  - [ ] b @6\n- [ ] c @4\n  - [ ] d\n# [ ] e")
    == "a:a b:a c:c d:c e"
}

test "a date passes to all of each earlier step, from anywhere in a later one" {
  expect sources("# [ordered]\n- [ ] a @6\n  - [ ] b\n- [ ] c\n  - [ ] d\n  - [ ] e @5\n- [ ] f")
    == "a:e b:e c d e:e f"
}

test "a task takes dates from every ordered list that it's in, but not from its own" {
  expect sources("# [ordered]\n- [ ] a [ordered]\n  - [ ] b\n  - [ ] c @2\n  - [ ] d\n- [ ] e @3")
    == "a:e b:c c:c d:e e:e"
  expect sources("# [ordered]\n- [ ] a\n# Other\n- [ ] b\n- [ ] c @1") == "a b c:c"
}

test "a finished task gives no date, and stands in the way of none" {
  expect sources("# [ordered]\n- [x] a @1\n  - [ ] b\n- [x] c @2\n  - [ ] d @3") == "b:d d:d"
}

test "in a tie, a task's own date wins, and then the first in the file" {
  expect sources("# [ ] a @5 [ordered]\n- [ ] b\n- [ ] c @5\n  - [ ] d") == "a:a b:a c:c d:a"
  expect sources("# [ordered]\n- [ordered]\n  - [ ] a\n  - [ ] b @5\n  - [ ] c @5\n- [ ] d @5")
    == "a:b b:b c:c d:d"
}
