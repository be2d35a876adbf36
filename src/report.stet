// Lays out the agenda and the week for a terminal.
import printf
import time { Date }
import ./agenda { Item, Section }
import ./ordering
import ./outline { Entry, Outline }
import ./week { Plan, Row }
import ./wording

const weekdays = ["Mon", "Tue", "Wed", "Thu", "Fri", "Sat", "Sun"]

pub fn format_agenda(notes: Outline, items: [Item]) -> Text {
  if items.is_empty() { return "Nothing to do.\n" }

  var output = ""
  for section in Section.all {
    var members = items.filter(item => item.section == section)
    if members.is_empty() { continue }
    members.sort_by_int(item => sort_day(notes.entries[item.task]))
    if not output.is_empty() { output.add("\n") }
    output.add("{section.heading}\n{format_rows(notes, members)}")
  }

  output
}

// A task with no date comes after those that have one.
fn sort_day(entry: Entry) -> Int {
  if entry.due is some(due) { due.date.day_number() } else { Int.max_value() }
}

fn format_rows(notes: Outline, items: [Item]) -> Text {
  date_width = items.map(item => date_column(notes.entries[item.task]).size).max() else 0
  columns = Columns.new(notes, date_width)
  var rows = ""
  for item in items {
    columns.add_task(edit rows, notes, item, date_column(notes.entries[item.task]))
  }

  rows
}

pub fn format_week(notes: Outline, items: [Item], plan: Plan) -> Text {
  days = plan.today.through(plan.last_day)
  var overdue = List<Row>(), by_day = List.filled(days.size, List<Row>())
  for row in plan.rows {
    offset = time.days_between(plan.today, row.day)
    if offset < 0 { overdue.push(row) } else { by_day[offset].push(row) }
  }

  var output = ""
  if not overdue.is_empty() {
    overdue.sort_by_int(row => row.day.day_number())
    output.add("Overdue\n{format_week_rows(notes, items, overdue, has_dates: true)}\n")
  }

  for offset, day in days {
    rows = format_week_rows(notes, items, by_day[offset], has_dates: false)
    output.add("{format_date(day)}\n{if rows.is_empty() { "  Nothing due.\n" } else { rows }}\n")
  }

  output.add("Not shown: {plan.later} later, {plan.undated} undated\n")
  output
}

fn format_week_rows(notes: Outline, items: [Item], rows: [Row], has_dates: Bool) -> Text {
  columns = Columns.new(notes, if has_dates { "Wed 2027-01-06  ".size } else { 0 })
  var output = ""
  for row in rows {
    date = if has_dates { format_date(row.day) } else { "" }
    columns.add_task(edit output, notes, items[row.item], date, row.is_again)
    if row.needed_for is some(other) {
      columns.add_reason(edit output, "needed for", notes.entries[other])
    }
  }

  output
}

// The widths of the columns before a task's title.
data Columns { line_width: Size, date_width: Size }

fn Columns.new(notes: Outline, date_width: Size) -> Columns {
  Columns { line_width: "{notes.entries.last()?.line else 0}".size, date_width }
}

fn Columns.add_task(
  self,
  edit output: Text,
  notes: Outline,
  item: Item,
  date: Str,
  is_again: Bool = false,
) {
  again: Str = if is_again { "(again) " } else { "" }
  line = "{notes.entries[item.task].line}".pad_start(@line_width)
  output.add("  {line}  {date.pad_end(@date_width)}{again}{describe(notes, item)}\n")
  if item.waits_for is some(earlier) {
    @add_reason(edit output, "waits for", notes.entries[earlier])
  }
}

// Names another task, on a line beneath a row. The notes have been recounted, and counting again
// for each row that names a large task would be slow.
fn Columns.add_reason(self, edit output: Text, relation: Str, other: Entry) {
  indent = " ".repeat(@line_width + @date_width)
  output.add("    {indent}  {relation} {wording.with_stored_counts(other)}\n")
}

fn date_column(entry: Entry) -> Text {
  due = entry.due else return ""
  repeat = if due.repeat is some(rule) { " {rule.label()}" } else { "" }
  "{format_date(due.date)}{repeat}  "
}

fn format_date(date: Date) -> Text { "{weekdays[date.weekday() - 1]} {date}" }

fn describe(notes: Outline, item: Item) -> Text {
  var text = wording.title_and_stored_counts(notes.entries[item.task])
  if not item.above.is_empty() {
    path = item.above.map(at => wording.title_and_stored_counts(notes.entries[at])).join(" > ")
    text.add("  ({path})")
  }

  if not item.tags.is_empty() { text.add("  #" + item.tags.join(" #")) }
  printf.replace_control_chars(text)
}

// Says what a check-off has done to a task and those beneath it, and which tasks no longer wait.
pub fn format_check_off(before: Outline, after: Outline, task: Size) -> Text {
  var output = ""
  for at in task..after.entries[task].end {
    entry = after.entries[at]
    if not entry.has_moved_on(before.entries[at]) { continue }
    output.add("Checked off {wording.with_stored_counts(before.entries[at])}\n")
    if entry.is_open() and entry.due is some(due) {
      output.add("Due again on {format_date(due.date)}\n")
    }
  }

  output.add(format_new_counts(before, after))
  waited = ordering.waits(before)
  for at, wait in ordering.waits(after) {
    if after.entries[at].is_open() and waited[at] is not none and wait is none {
      output.add("Now ready: {wording.with_true_counts(after, at)}\n")
    }
  }

  output
}

// Lists the entries whose counts have changed, as they are now, and what their counts were.
pub fn format_new_counts(before: Outline, after: Outline) -> Text {
  require before.entries.size == after.entries.size

  var output = ""
  for at, entry in after.entries {
    if entry.counts == before.entries[at].counts { continue }
    was = before.entries[at].counts.map(count => count.text[..]).join(" ")
    output.add("Recounted {wording.with_stored_counts(entry)} (was {was})\n")
  }

  output
}

// Returns a warning if any count in the file doesn't match its boxes.
pub fn miscount_warning(notes: Outline) -> Text? {
  claim (result is none)
    == every at in 0..notes.entries.size { outline.counts_are_true(notes.entries, at) }

  wrong = notes.miscounted()
  first = notes.entries[try wrong.first()].line
  lines = if wrong.size == 1 {
    "line {first}"
  } else {
    "{wrong.size} lines, starting at line {first}"
  }

  "progress is out of date on {lines}. `agenda recount` updates it"
}

pub fn unread_date_warning(line: Size) -> Text {
  "line {line}: this date isn't read. Write it like <2027-01-31>, on the task's first line"
}
