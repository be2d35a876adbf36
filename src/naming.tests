import ./parse

fn find_in(source: Str, name: Str) -> Size { find_task(parse.read(source), source, name) }

fn line_named(name: Str) -> Int {
  source =
    "# Shop\n- [x] Buy\n- [ ] Buy paint\n- [ ] Paint #diy\n- [x] Café\n- [ ] Café\n- [ ] Buy nails"
  parse.read(source).entries[find_in(source, name)].line
}

test "a task is named by its line, its title or a part of that" {
  expect line_named("3") == 3
  expect line_named("paint") == 4
  expect line_named(" buy  PAINT") == 3
  expect line_named("nail") == 7
  expect line_named(each("CAFÉ", "caf")) == 6
}

test "a finished task's whole title doesn't fall through to another task" {
  expect line_named("buy") == 2
}

test "a name has to fit exactly one task" {
  expect line_named("1") fails Problem.no_task_on(1)
  expect line_named(each("shop", "", " ", "99999999999999999999")) fails Problem.no_match(_)
  expect line_named("ain") fails Problem.several_matches(["line 3: Buy paint", "line 4: Paint"])
}

test "a name that's all digits is never a title, however long it is" {
  source = "- [ ] Track parcel 92001902118300000000"
  expect find_in(source, "9200") fails Problem.no_task_on(9200)
  expect find_in(source, "92001902118300000000") fails Problem.no_match(_)
  expect find_in(source, "parcel 92001902118300000000") == 0
}

test "a line number with the agenda's padding is still a line number" {
  source = "- [ ] Call Ann\n- [ ] Buy 1 lamp"
  expect find_in(source, each("  1", "1 ", "1\r", "\u{a0}1")) == 0
  expect find_in(source, " 1 lamp") == 1
}

table Title | text: Str {
  plain     | "Email"
  tagged    | "Call #mom today"
  accented  | "Été `[1/2]`"
}

// Something after a title, and how `show` prints it on a task that has one open subtask.
table Label | written: Str | shown: Str {
  tag       | "#alice"     | "#alice"
  long_tag  | "#Alice/B"   | "#alice/b"
  right     | "[0/1]"      | "[0/1]"
  stale     | "[2/2]"      | "[0/1]"
  blank     | "[/]"        | "[0/1]"
  percent   | "[50%]"      | "[0%]"
}

// A label on the task's line. If the name has it too, that's in the order of `rank`.
data Use { label: Label, rank: u8?, is_as_shown: Bool }

data Named { title: Title, uses: List<Use>, is_finished: Bool, is_first: Bool }

fn Named.written(self) -> Text {
  "{@title.text} <2027-01-08 +1w> {@uses.map(use => use.label.written).join("  ")} [ordered]"
}

fn Named.with_labels(self) -> Text {
  given = @uses.filter(use => use.rank is not none).sorted_by(use => use.rank else 0)
  labels = given.map(use => if use.is_as_shown { use.label.shown } else { use.label.written })
  "{@title.text} {labels.join(" ")}"
}

// Puts the task beside an unfinished one whose title is the name and more, and says which is found.
fn Named.is_found_by(self, name: Str) -> Bool {
  task = "- [{if @is_finished { "x" } else { " " }}] {@written()}\n  - [ ] Part\n"
  longer = "- [ ] ``` {name} ``` again\n"
  source = "# Home #home\n" + if @is_first { task + longer } else { longer + task }
  parse.read(source).entries[find_in(source, name)].due is not none
}

test "a task's whole name never finds a task that only contains it" (task: Named) {
  for name in [task.written(), task.with_labels()] {
    expect task.is_found_by(name)
    expect task.is_found_by(" " + unicode.upper(name).replace(" ", " \t"))
  }
}

test "a name with anything more than the task's own labels is only a part of a title" (
  task: Named,
) {
  once_too_often = " #alice".repeat(1 + task.uses.count(use => use.label == :tag))
  for extra in ["#home", "#ali", "[1/1]", "[%]", "[ordered]", "soon", once_too_often] {
    expect not task.is_found_by("{task.with_labels()} {extra}")
  }

  expect not task.is_found_by("{task.title.text}#alice")
  expect not task.is_found_by("#alice {task.title.text}")
  expect not task.is_found_by("{task.with_labels()}{" [0/1]".repeat(task.uses.size + 1)}")
}

test "tasks that share a whole name tie, and one that's finished gives way" {
  source = "- [x] Call #mom\n- [ ] Call #mom #home\n- [ ] Call #home\n- [ ] Call #mom back"
  expect find_in(source, "call #mom") == 1
  expect find_in(source, "call #home") fails Problem.several_matches([
    "line 2: Call", "line 3: Call",
  ])
  expect find_in(source, "call #mo") == 3
}

test "a task with no title is named by its labels, and counts may touch" {
  source = "- [ ] #trip [/][%] #home\n  - [ ] Pack for the #trip `[/][%] #home` soon"
  expect find_in(source, each("#trip", "[/][%] #home", "[0%] #trip [/]")) == 0
}
