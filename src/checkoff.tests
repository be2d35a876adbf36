import ./parse

fn line_named(name: Str) -> Int {
  notes = parse.read(
    "# Shop\n- [x] Buy\n- [ ] Buy paint\n- [ ] Paint #diy\n- [x] Café\n- [ ] Café\n- [ ] Buy nails"
  )
  notes.entries[find_task(notes, name)].line
}

test "a task is named by its line, its title or a part of that" {
  expect line_named("3") == 3
  expect line_named("paint") == 4
  expect line_named(" buy  PAINT") == 3
  expect line_named("nail") == 7
  expect line_named(each("CAFÉ", "caf")) == 6
}

test "a finished task's whole title doesn't fall through to another task" {
  expect line_named("buy") == 2
}

test "a name has to fit exactly one task" {
  expect line_named("1") fails Problem.no_task_on(1)
  expect line_named(each("shop", "", " ", "99999999999999999999")) fails Problem.no_match(_)
  expect line_named("ain") fails Problem.several_matches(["line 3: Buy paint", "line 4: Paint"])
}

test "a name that's all digits is never a title, however long it is" {
  notes = parse.read("- [ ] Track parcel 92001902118300000000")
  expect find_task(notes, "9200") fails Problem.no_task_on(9200)
  expect find_task(notes, "92001902118300000000") fails Problem.no_match(_)
  expect find_task(notes, "parcel 92001902118300000000") == 0
}

test "a line number with the agenda's padding is still a line number" {
  notes = parse.read("- [ ] Call Ann\n- [ ] Buy 1 lamp")
  expect find_task(notes, each("  1", "1 ", "1\r", "\u{a0}1")) == 0
  expect find_task(notes, " 1 lamp") == 1
}
