// Compares the program with a slow, plain model of README.md, on generated outlines. The model
// never parses: it writes each file from its rows, and uses none of the program's code.
import time { Date }
import zone
import server/scenarios { CommandResult, read_file, run_command }
import /src/helpers { date_of, with_notes }

table Level  | prefix: Str | underline: Str | rank: Int {
  heading    | "# "        | ""             | 0
  underlined | "\n"        | "===\n"        | 0
  crowded    | ""          | "===\n"        | 0
  dashed     | "\n"        | "----\n"       | 1
  subheading | "### "      | ""             | 2
  item       | "- "        | ""             | 3
  subitem    | "  1. "     | ""             | 4
  deep_item  | "\t\t* "    | ""             | 5
}

table Tick | text: Str {
  open     | "[ ] "
  checked  | "[x] "
  capital  | "[X] "
  no_box   | ""
}

table Today | date: Str {
  usual     | "2027-01-06"
  earlier   | "2026-12-21"
  later     | "2027-03-01"
}

table When  | weekday: Str | date: Str    | repeat: Str | rank: Int {
  undated   | ""           | ""           | ""          | 5
  weekly    | "Mon"        | "2026-12-21" | " ++1w"     | 0
  tuesday   | "Tue"        | "2027-01-05" | ""          | 1
  wednesday | "Wed"        | "2027-01-06" | ""          | 2
  floating  | "Thu"        | "2027-01-07" | " .+3d"     | 3
  monthly   | "Sun"        | "2027-01-31" | " +1m"      | 4
}

// The date after a check-off, worked out by hand.
table next_date(when: When, today: Today) -> Str {
  :weekly   | :earlier => "Mon 2026-12-28"
  :weekly   | :usual   => "Mon 2027-01-11"
  :weekly   | :later   => "Mon 2027-03-08"
  :floating | :earlier => "Sun 2027-01-10"
  :floating | :usual   => "Sat 2027-01-09"
  :floating | :later   => "Thu 2027-03-04"
  :monthly  | _        => "Sun 2027-02-28"
  _         | _        => ""
}

// A numbered title is its row's alone. The others repeat, and contain each other.
table Words | text: Str {
  numbered  | "Tâche"
  paint     | "Paint"
  buy_paint | "Buy paint"
  link      | "See [it](<2027-01-04 +1w>)"
}

table Tag  | text: Str {
  untagged | ""
  home     | " #home"
  work     | " #work"
}

// The lines that follow each row. Three dots stand for just enough spaces to be indented under it.
table Filler | text: Str {
  blank      | ""
  prose      | "Some [9/9] thoughts, é #home <2027-99-99>  "
  wrapped    | "Not until\n...2027. It's [9/9] #home"
  divider    | "...* * *"
  code       | "```\n# Code [0/9]\n- [ ] not a task\n```"
  comment    | " <!--\n# Dropped [0/9]\n```\n- [ ] Paint <2027-01-05 +1d> -->"
}

// The brackets that a row starts with. If they're a count, it's usually wrong.
table Counter | text: Str {
  no_count    | ""
  fraction    | "[0/1] "
  percent     | "[%] "
  date        | "[01/06] "
}

data Row {
  level: Level,
  tick: Tick,
  words: Words,
  when: When,
  tag: Tag,
  counter: Counter,
  is_ordered: Bool,
  filler: Filler,
}

type Rows = List<Row> where it.size <= 12

fn parent(rows: [Row], at: Int) -> Int? {
  rows[..at].find_last_where(row => row.level.rank < rows[at].level.rank)
}

// The rows from the top of the outline down to this one.
fn chain(rows: [Row], at: Int) -> List<Int> {
  if parent(rows, at) is some(above) { chain(rows, above) + [at] } else { [at] }
}

fn is_beneath(rows: [Row], at: Int, above: Int) -> Bool {
  at != above and chain(rows, at).has(above)
}

// A crowded heading comes right after any comment or code block, but needs a blank line after
// prose or a dividing line.
fn prefix(rows: [Row], at: Int) -> Text {
  needs_blank = at > 0 and rows[at - 1].filler is :prose | :wrapped | :divider
  if rows[at].level == :crowded and needs_blank { "\n" } else { rows[at].level.prefix }
}

fn Row.filler_text(self) -> Text {
  margin = @level.prefix.bytes.span(ascii_set(" \t")).utf8_lossy()
  @filler.text.replace("...", "{margin} ")
}

fn line_of(rows: [Row], at: Int) -> Int {
  var before = prefix(rows, at)
  for earlier, row in rows[..at] {
    before.add("{prefix(rows, earlier)}\n{row.level.underline}{row.filler.text}\n")
  }

  1 + before.count("\n")
}

// The row's brackets are words of its title, and not a count.
fn has_own_numbers(rows: [Row], at: Int) -> Bool {
  has_boxes =
    indexes(rows).any(other => rows[other].tick != :no_box and is_beneath(rows, other, at))
  rows[at].counter == :date or (rows[at].level.rank >= Level.item.rank and not has_boxes)
}

fn true_count(rows: [Row], at: Int) -> Text {
  if has_own_numbers(rows, at) { return rows[at].counter.text }

  var done = 0, total = 0
  for other, row in rows {
    if row.tick == :no_box or not is_beneath(rows, other, at) { continue }
    total += 1
    if row.tick != :open { done += 1 }
  }

  match rows[at].counter {
    :no_count | :date => ""
    :fraction => "[{done}/{total}] "
    :percent => "[{if total == 0 { 0 } else { done * 100 / total }}%] "
  }
}

// The earlier row is an unfinished task, and the other is in a later step of some ordered list.
fn holds_up(rows: [Row], earlier: Int, later: Int) -> Bool {
  if earlier >= later or rows[earlier].tick != :open { return false }
  (mine, theirs) = (chain(rows, later), chain(rows, earlier))
  for depth in 1..min(mine.size, theirs.size) {
    list = mine[depth - 1]
    if rows[list].is_ordered and theirs[depth - 1] == list and theirs[depth] != mine[depth] {
      return true
    }
  }

  false
}

fn blocker(rows: [Row], at: Int) -> Int? {
  indexes(rows).find_where(earlier => holds_up(rows, earlier, at))
}

// The count on each row: the true one, or else the one that the row starts with.
fn counts_of(rows: [Row], are_true: Bool) -> List<Text> {
  List.filled_by(rows.size, at => if are_true {
    true_count(rows, at)
  } else {
    copy rows[at].counter.text
  })
}

fn words(rows: [Row], at: Int) -> Text {
  if rows[at].words == :numbered { "{rows[at].words.text}{at}" } else { rows[at].words.text }
}

// All that's written after a row's box.
fn row_text(rows: [Row], at: Int, count: Str, day: Str) -> Text {
  row = rows[at]
  date = if row.tick == :no_box or row.when == :undated { "" } else { "<{day}{row.when.repeat}> " }
  marks = if at % 2 == 0 { "{count}{date}" } else { "{date}{count}" }
  order = if row.is_ordered { " [ordered]" } else { "" }
  "{words(rows, at)} {marks}{order}{row.tag.text}"
}

// Writes the file. `moved` has each row whose date has moved on, and the day on which it did.
fn file_text(rows: [Row], counts: [Text], newline: Str, moved: [(Int, Today)] = []) -> Text {
  var text = ""
  for at, row in rows {
    day = if moved.first_where(each_row => each_row.0 == at) is some((_, today)) {
      next_date(row.when, today)["Mon ".size..]
    } else {
      row.when.date
    }

    text.add("{prefix(rows, at)}{row.tick.text}{row_text(rows, at, counts[at], day)}\n")
    text.add("{row.level.underline}{row.filler_text()}\n")
  }

  text.replace("\n", newline)
}

fn title(rows: [Row], at: Int) -> Text { "{words(rows, at)} {true_count(rows, at)}".trim() }

fn mention(rows: [Row], at: Int) -> Text { "line {line_of(rows, at)}: {title(rows, at)}" }

fn tags(rows: [Row], at: Int) -> Text {
  var text = ""
  for each_row in chain(rows, at) {
    if not text.contains(rows[each_row].tag.text) { text.add(rows[each_row].tag.text) }
  }

  text
}

fn section_of(rows: [Row], at: Int, today: Today) -> Text {
  due = rows[at].when.date
  if blocker(rows, at) is not none { return "Waiting" }
  if due.is_empty() { return "Anytime" }
  if due < today.date { "Overdue" } else if due == today.date { "Today" } else { "Upcoming" }
}

fn is_wanted(rows: [Row], at: Int, wanted: [Tag]) -> Bool {
  rows[at].tick == :open and wanted.all(tag => tags(rows, at).contains(tag.text))
}

// The agenda, without its padding.
fn agenda_text(rows: [Row], wanted: [Tag], today: Today) -> Text {
  var text = ""
  for section in ["Overdue", "Today", "Upcoming", "Anytime", "Waiting"] {
    var members = ""
    for rank in 0..When.all.size {
      for at, row in rows {
        belongs = section == section_of(rows, at, today)
        if belongs and is_wanted(rows, at, wanted) and row.when.rank == rank {
          members.add(task_row(rows, at, "{row.when.weekday} {row.when.date}{row.when.repeat}"))
        }
      }
    }

    if not members.is_empty() { text.add("{section}\n{members}\n") }
  }

  if text.is_empty() { "Nothing to do." } else { text }
}

fn task_row(rows: [Row], at: Int, before_title: Str) -> Text {
  path = chain(rows, at).filter(above => above != at).map(above => title(rows, above)).join(" > ")
  place = if path.is_empty() { "" } else { "({path})" }
  row = "{line_of(rows, at)} {before_title} {title(rows, at)} {place}{tags(rows, at)}\n"
  earlier = blocker(rows, at) else return row
  "{row}waits for line {line_of(rows, earlier)}: {title(rows, earlier)}\n"
}

// The row whose written date is this one's day: its own if that's as early, or else the first.
fn day_giver(rows: [Row], at: Int) -> Int? {
  others = indexes(rows).filter(other => is_beneath(rows, at, other) or holds_up(rows, at, other))
  dated =
    ([at] + others).filter(other => rows[other].tick == :open and rows[other].when != :undated)
  dated.min_by(other => rows[other].when.rank)
}

fn days_after(date: Date, days: Int) -> Date { Date.from_day_number(date.day_number() + days) }

// The date that a check-off on `today` gives a repeating task that's due on `due`.
fn moved_to(when: When, due: Date, today: Date) -> Date {
  match when {
    :weekly => {
      var next = days_after(due, 7)
      while next <= today { next = days_after(next, 7) }
      next
    }
    :floating => days_after(if days_after(today, 3) > due { today } else { due }, 3)
    :monthly => due.plus_months(1) else panic("out of range")
    :undated | :tuesday | :wednesday => panic("it doesn't repeat")
  }
}

// The days on which a row comes round again, for someone who first checks it off on `start`.
fn later_rounds(rows: [Row], at: Int, start: Date, last: Date) -> List<Date> {
  when = rows[at].when
  if when.repeat.is_empty() or blocker(rows, at) is not none { return [] }
  var days = List<Date>(), due = moved_to(when, date_of(when.date), start)
  for day in start.through(last) {
    while due <= day {
      if due == day { days.push(day) }
      due = moved_to(when, due, day)
    }
  }

  days
}

fn day_heading(day: Date) -> Text { zone.format("%a %Y-%m-%d", day.start_of_day()) }

// The plan, without its padding.
fn week_text(rows: [Row], wanted: [Tag], today: Date, days: Int) -> Text {
  last = days_after(today, days - 1)
  var listed = List<(Date, Text)>(), later = 0, undated = 0
  for at in indexes(rows).filter(at => is_wanted(rows, at, wanted)) {
    giver = day_giver(rows, at) else {
      undated += 1
      continue
    }

    day = date_of(rows[giver].when.date)
    if day > last { later += 1 }
    var row = task_row(rows, at, if day < today { day_heading(day) } else { "" })
    if giver != at {
      row.add("needed for line {line_of(rows, giver)}: {title(rows, giver)}\n")
    }

    listed.push((day, row))
    for round in later_rounds(rows, at, if day < today { today } else { day }, last) {
      listed.push((round, task_row(rows, at, "(again)")))
    }
  }

  overdue = listed.filter(row => row.0 < today).sorted_by(row => row.0).map(row => row.1).join("")
  var text = if overdue.is_empty() { "" } else { "Overdue\n{overdue}\n" }
  for day in today.through(last) {
    due = listed.filter(row => row.0 == day).map(row => row.1).join("")
    text.add("{day_heading(day)}\n{if due.is_empty() { "Nothing due.\n" } else { due }}\n")
  }

  "{text}Not shown: {later} later, {undated} undated\n"
}

fn indexes(rows: [Row]) -> List<Int> { List.filled_by(rows.size, at => at) }

fn warning(rows: [Row], counts: [Text]) -> Text {
  wrong = indexes(rows).filter(at => counts[at] != true_count(rows, at))
  first = wrong.first() else return ""
  several = if wrong.size > 1 { "{wrong.size} lines, starting at " } else { "" }
  "agenda: progress is out of date on {several}line {line_of(rows, first)}. "
    + "`agenda recount` updates it\n"
}

// The prose has a date, so it gets a warning if it follows an unfinished task that has none.
fn date_warnings(rows: [Row]) -> Text {
  var text = ""
  for at, row in rows {
    if row.tick != :open or row.when != :undated or row.filler != :prose { continue }
    line = line_of(rows, at) + row.level.underline.count("\n") + 1
    text.add("agenda: line {line}: this date isn't read. ")
    text.add("Write it like <2027-01-31>, on the task's first line\n")
  }

  text
}

fn recounted_lines(rows: [Row], was: [Text], now: [Text]) -> Text {
  changed = indexes(rows).filter(at => was[at] != now[at])
  changed.map(at => "Recounted {mention(rows, at)} (was {was[at].trim()})\n").join("")
}

// A file, and the options of a `done` that's run on it.
data Setup { rows: Rows, counts_are_true: Bool, is_crlf: Bool, today: Today, is_final: Bool }

// All that a command prints, and the file that it leaves.
data Outcome { printed: CommandResult, file: Text? }

fn Setup.counts(self) -> List<Text> { counts_of(@rows, @counts_are_true) }

fn Setup.newline(self) -> Text {
  if @is_crlf { "\r\n" } else { "\n" }
}

fn Setup.file(self) -> Text { file_text(@rows, @counts(), @newline()) }

fn Setup.refusal(self, message: Str) -> Outcome {
  Outcome { printed: CommandResult { exit_code: 1, stderr: "agenda: {message}\n" }, file: @file() }
}

// With `is_all`, it goes on through the unfinished rows beneath, as if by one `done` after another.
fn Setup.done_by_row(self, at: Int, is_all: Bool) -> Outcome {
  if @rows[at].tick == :no_box {
    return @refusal("there's no task on line {line_of(@rows, at)}")
  }

  task = mention(@rows, at)
  if @rows[at].tick != :open { return @refusal("{task} is already checked off") }
  if blocker(@rows, at) is some(earlier) {
    return @refusal("{task} waits for {mention(@rows, earlier)}")
  }

  var rows = copy @rows, counts = @counts(), stdout = "", moved = List<(Int, Today)>()
  for next, row in @rows {
    if row.tick != :open or not (next == at or (is_all and is_beneath(@rows, next, at))) {
      continue
    }

    if blocker(rows, next) is some(earlier) {
      (name, step) = (mention(@rows, next), mention(@rows, earlier))
      return @refusal("{name} waits for {step}, which repeats. --final finishes it")
    }

    was = "{words(@rows, next)} {@counts()[next]}"
    stdout.add("Checked off line {line_of(@rows, next)}: {was.trim()}\n")
    if row.when.repeat.is_empty() or @is_final {
      rows[next].tick = :checked
    } else {
      moved.push((next, @today))
      stdout.add("Due again on {next_date(row.when, @today)}\n")
    }

    for above in chain(rows, next) {
      if above != next { counts[above] = true_count(rows, above) }
    }
  }

  stdout.add(recounted_lines(rows, @counts(), counts))
  for other, row in rows {
    if row.tick == :open and blocker(@rows, other) is not none and blocker(rows, other) is none {
      stdout.add("Now ready: {mention(rows, other)}\n")
    }
  }

  Outcome {
    printed: CommandResult { stdout, stderr: warning(rows, counts) },
    file: file_text(rows, counts, @newline(), moved),
  }
}

fn searched_title(rows: [Row], at: Int) -> Text {
  (if has_own_numbers(rows, at) { title(rows, at) } else { words(rows, at) }).lower_ascii()
}

// Every name that counts as the row's whole title, in lower case and with single spaces.
fn Setup.whole_names(self, at: Int) -> List<Text> {
  (start, written) = (searched_title(@rows, at), @counts()[at])
  var found: List<Text> = [row_text(@rows, at, written, @rows[at].when.date)]
  for count in ["", written, true_count(@rows, at)] {
    if has_own_numbers(@rows, at) and not count.is_empty() { continue }
    for tag in ["", @rows[at].tag.text] {
      found.extend(["{start} {count} {tag}", "{start} {tag} {count}"])
    }
  }

  found.map(name => name.lower_ascii().words().list().join(" "))
}

// `name` is in lower case, with single spaces.
fn Setup.done_by_name(self, typed: Str, name: Str, is_all: Bool) -> Outcome {
  tasks = indexes(@rows).filter(at => @rows[at].tick != :no_box)
  whole = tasks.filter(at => @whole_names(at).has(name))
  partial = tasks.filter(at => searched_title(@rows, at).contains(name))
  matches = if whole.is_empty() { partial } else { whole }
  if matches.is_empty() { return @refusal("no task matches \"{typed}\"") }
  open = matches.filter(at => @rows[at].tick == :open)
  if open.size <= 1 { return @done_by_row(open.first() else matches[0], is_all) }
  choices = open.map(at => "\n  {mention(@rows, at)}").join("")
  @refusal("several tasks match, so give a line number{choices}")
}

// Runs the real `done` on a fresh copy of the file.
fn Setup.run_done(self, task: Str, is_all: Bool) -> Outcome {
  scenarios.write_file("plan.md", @file())
  final = if @is_final { "--final" } else { "" }
  all = if is_all { "--all" } else { "" }
  printed = run_command("done plan.md '{task}' --today {@today.date} {final} {all}")
  Outcome { printed, file: read_file("plan.md") }
}

fn without_padding(text: Str) -> List<Text> {
  text.trim().lines().map(line => line.words().list().join(" "))
}

test "show matches the model" (rows: Rows, wanted: [Tag; 2], counts_are_true: Bool) with scenarios {
  counts = counts_of(rows, counts_are_true)
  with_notes(file_text(rows, counts, "\n"), () => {
    for today in Today.all {
      for size in 0..=wanted.size {
        named = wanted[..size].filter(tag => tag != :untagged)
        filter = named.map(tag => "--tag '{tag.text.trim()}'").join(" ")
        shown = run_command("show plan.md --today {today.date} {filter}")
        expect (shown.exit_code, shown.stderr) == (0, warning(rows, counts) + date_warnings(rows))
        expect without_padding(shown.stdout) == without_padding(agenda_text(rows, named, today))
      }
    }
  })
}

test "week matches the model" (rows: Rows, wanted: [Tag; 2], counts_are_true: Bool) with scenarios {
  counts = counts_of(rows, counts_are_true)
  with_notes(file_text(rows, counts, "\n"), () => {
    for today in Today.all {
      for (size, days) in [(0, 1), (0, 60), (1, 17), (2, 26)] {
        named = wanted[..size].filter(tag => tag != :untagged)
        filter = named.map(tag => "--tag '{tag.text.trim()}'").join(" ")
        shown = run_command("week plan.md --today {today.date} --days {days} {filter}")
        expect (shown.exit_code, shown.stderr) == (0, warning(rows, counts) + date_warnings(rows))
        expect without_padding(shown.stdout)
          == without_padding(week_text(rows, named, date_of(today.date), days))
      }
    }

    expect read_file("plan.md") == file_text(rows, counts, "\n")
  })
}

test "recount matches the model" (rows: Rows, is_crlf: Bool) with scenarios {
  newline = if is_crlf { "\r\n" } else { "\n" }
  (was, now) = (counts_of(rows, false), counts_of(rows, true))
  all_right = "Every count is right.\n"
  stdout = if was == now { all_right } else { recounted_lines(rows, was, now) }
  with_notes(file_text(rows, was, newline), () => {
    expect run_command("recount plan.md") == CommandResult { stdout }
    expect read_file("plan.md") == file_text(rows, now, newline)
    expect run_command("recount plan.md") == CommandResult { stdout: all_right }
  })
}

test "done matches the model, for every row" (setup: Setup) with scenarios {
  with_notes("", () => {
    for at in indexes(setup.rows) {
      for is_all in [false, true] {
        expect setup.run_done("{line_of(setup.rows, at)}", is_all) == setup.done_by_row(at, is_all)
      }
    }
  })
}

// Few drawn outlines have much beneath a task that's offered, so this puts them all beneath one.
test "done --all matches the model, on a whole outline" (drawn: Setup) with scenarios {
  var rows = copy drawn.rows
  for at, edit row in rows {
    if at == 0 {
      (row.level, row.tick) = (:heading, :open)
    } else if row.level.rank == 0 {
      row.level = :subheading
    }
  }

  if rows.is_empty() { return }
  with_notes("", () => {
    for is_ordered in [false, true] {
      rows[0].is_ordered = is_ordered
      setup = Setup { ..drawn, rows }
      expect setup.run_done("1", is_all: true) == setup.done_by_row(0, is_all: true)
    }
  })
}

const names = [
  ("Paint", "paint"),
  (" buy  PAINT", "buy paint"),
  ("ain", "ain"),
  ("y p", "y p"),
  ("TÂCHE", "tâche"),
  ("tâche1", "tâche1"),
  ("home", "home"),
  ("Paint #HOME", "paint #home"),
  ("paint [0/1]", "paint [0/1]"),
  ("paint #work [0%]", "paint #work [0%]"),
  ("paint [ordered]", "paint [ordered]"),
  ("paint <2027-01-05>", "paint <2027-01-05>"),
]

test "done finds a task by name as the model does" (setup: Setup) with scenarios {
  with_notes("", () => {
    for (typed, name) in names {
      for is_all in [false, true] {
        expect setup.run_done(typed, is_all) == setup.done_by_name(typed, name, is_all)
      }
    }
  })
}
