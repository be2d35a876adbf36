// Compares the program with a slow, plain model of README.md, on generated outlines. The model
// never parses: it writes each file from its rows, and uses none of the program's code.
import server/scenarios { read_file, run_command }
import ./main

table Level  | prefix: Str | rank: Int {
  heading    | "# "        | 0
  subheading | "### "      | 1
  item       | "- "        | 2
  subitem    | "  1. "     | 3
  deep_item  | "\t\t* "    | 4
}

table Tick | text: Str {
  open     | "[ ] "
  checked  | "[x] "
  capital  | "[X] "
  no_box   | ""
}

// Today is 2027-01-06. `next` is the text after a check-off.
table When    | text: Str            | next: Str            | column: Str             | section: Str | rank: Int {
  undated     | ""                   | ""                   | ""                      | "Anytime"    | 4
  late_weekly | "<2026-12-21 ++1w> " | "<2027-01-11 ++1w> " | "Mon 2026-12-21 ++1w  " | "Overdue"    | 0
  yesterday   | "<2027-01-05> "      | ""                   | "Tue 2027-01-05  "      | "Overdue"    | 1
  today       | "<2027-01-06> "      | ""                   | "Wed 2027-01-06  "      | "Today"      | 2
  monthly     | "<2027-01-31 +1m> "  | "<2027-02-28 +1m> "  | "Sun 2027-01-31 +1m  "  | "Upcoming"   | 3
}

table Tag  | text: Str {
  untagged | ""
  home     | " #home"
  work     | " #work"
}

// The line that follows each row.
table Filler | text: Str {
  blank      | ""
  prose      | "Some [9/9] thoughts, é #home <2027-99-99>  "
  code       | "```\n# Code [0/9]\n- [ ] not a task\n```"
}

// The count that a row starts with, which is usually wrong.
table Counter | text: Str {
  no_count    | ""
  fraction    | "[0/1] "
  percent     | "[%] "
}

data Row {
  level: Level,
  tick: Tick,
  when: When,
  tag: Tag,
  counter: Counter,
  is_ordered: Bool,
  filler: Filler,
}

type Rows = List<Row> where it.size <= 12

fn parent(rows: [Row], at: Int) -> Int? {
  rows[..at].find_last_where(row => row.level.rank < rows[at].level.rank)
}

// The rows from the top of the outline down to this one.
fn chain(rows: [Row], at: Int) -> List<Int> {
  if parent(rows, at) is some(above) { chain(rows, above) + [at] } else { [at] }
}

fn is_beneath(rows: [Row], at: Int, above: Int) -> Bool {
  at != above and chain(rows, at).has(above)
}

fn line_of(rows: [Row], at: Int) -> Int {
  1 + rows[..at].sum(row => 2 + row.filler.text.count("\n"))
}

fn true_count(rows: [Row], at: Int) -> Text {
  var done = 0, total = 0
  for other, row in rows {
    if row.tick == :no_box or not is_beneath(rows, other, at) { continue }
    total += 1
    if row.tick != :open { done += 1 }
  }

  match rows[at].counter {
    :no_count => ""
    :fraction => "[{done}/{total}] "
    :percent => "[{if total == 0 { 0 } else { done * 100 / total }}%] "
  }
}

// The first unfinished task that's in an earlier step of some ordered list.
fn blocker(rows: [Row], at: Int) -> Int? {
  mine = chain(rows, at)
  for earlier in 0..at {
    if rows[earlier].tick != :open { continue }
    theirs = chain(rows, earlier)
    for depth in 1..min(mine.size, theirs.size) {
      list = mine[depth - 1]
      if rows[list].is_ordered and theirs[depth - 1] == list and theirs[depth] != mine[depth] {
        return earlier
      }
    }
  }

  none
}

// Writes the file, with true counts on the `recounted` rows and the next date on the `moved` one.
fn file_text(rows: [Row], newline: Str, recounted: [Int] = [], moved: Int? = none) -> Text {
  var text = ""
  for at, row in rows {
    count = if recounted.has(at) { true_count(rows, at) } else { copy row.counter.text }
    date = if row.tick == :no_box {
      ""
    } else if moved == at {
      row.when.next
    } else {
      row.when.text
    }

    marks = if at % 2 == 0 { "{count}{date}" } else { "{date}{count}" }
    order = if row.is_ordered { " [ordered]" } else { "" }
    text.add("{row.level.prefix}{row.tick.text}Tâche{at} {marks}{order}{row.tag.text}\n")
    text.add("{row.filler.text}\n")
  }

  text.replace("\n", newline)
}

fn title(rows: [Row], at: Int) -> Text { "Tâche{at} {true_count(rows, at)}".trim() }

fn tags(rows: [Row], at: Int) -> Text {
  var text = ""
  for each_row in chain(rows, at) {
    if not text.contains(rows[each_row].tag.text) { text.add(rows[each_row].tag.text) }
  }

  text
}

// The agenda, without its padding.
fn agenda_text(rows: [Row], wanted: Tag) -> Text {
  var text = ""
  for section in ["Overdue", "Today", "Upcoming", "Anytime", "Waiting"] {
    var members = ""
    for rank in 0..When.all.size {
      for at, row in rows {
        belongs = section == if blocker(rows, at) is none { row.when.section } else { "Waiting" }
        is_wanted = row.tick == :open and tags(rows, at).contains(wanted.text)
        if belongs and is_wanted and row.when.rank == rank { members.add(agenda_row(rows, at)) }
      }
    }

    if not members.is_empty() { text.add("{section}\n{members}\n") }
  }

  if text.is_empty() { "Nothing to do." } else { text }
}

fn agenda_row(rows: [Row], at: Int) -> Text {
  path = chain(rows, at).filter(above => above != at).map(above => title(rows, above)).join(" > ")
  place = if path.is_empty() { "" } else { "({path})" }
  row = "{line_of(rows, at)} {rows[at].when.column} {title(rows, at)} {place}{tags(rows, at)}\n"
  earlier = blocker(rows, at) else return row
  "{row}waits for line {line_of(rows, earlier)}: {title(rows, earlier)}\n"
}

fn without_padding(text: Str) -> List<Text> {
  text.trim().lines().map(line => line.words().list().join(" "))
}

fn with_file(text: Str, scene: fn()) {
  scenarios.run(main.main, autostart: false, files: [("plan.md", text)], scene)
}

test "show matches the model" (rows: Rows, wanted: Tag) with scenarios {
  filter = if wanted == :untagged { "" } else { "--tag '{wanted.text.trim()}'" }
  with_file(file_text(rows, "\n"), () => {
    shown = run_command("show plan.md --today 2027-01-06 {filter}")
    expect shown.exit_code == 0
    expect without_padding(shown.stdout) == without_padding(agenda_text(rows, wanted))
  })
}

test "recount matches the model" (rows: Rows, is_crlf: Bool) with scenarios {
  newline = if is_crlf { "\r\n" } else { "\n" }
  with_file(file_text(rows, newline), () => {
    expect run_command("recount plan.md").exit_code == 0
    expect read_file("plan.md") == file_text(rows, newline, List.filled_by(rows.size, at => at))
  })
}

test "done matches the model, for every row" (rows: Rows, is_crlf: Bool, is_final: Bool)
    with scenarios {
  newline = if is_crlf { "\r\n" } else { "\n" }
  options = if is_final { "--today 2027-01-06 --final" } else { "--today 2027-01-06" }
  with_file("", () => {
    for at, row in rows {
      is_offered = row.tick == :open and blocker(rows, at) is none
      above = chain(rows, at).filter(other => other != at)
      expected = if not is_offered {
        file_text(rows, newline)
      } else if row.when.next.is_empty() or is_final {
        file_text(rows[..at] + [Row { ..row, tick: :checked }] + rows[at + 1..], newline, above)
      } else {
        file_text(rows, newline, above, moved: at)
      }

      scenarios.write_file("plan.md", file_text(rows, newline))
      outcome = run_command("done plan.md {line_of(rows, at)} {options}")
      expect outcome.exit_code == if is_offered { 0 } else { 1 }
      expect read_file("plan.md") == expected
    }
  })
}
