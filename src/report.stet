// Lays out the agenda for a terminal.
import printf
import time { Date }
import ./agenda { Item, Section }
import ./ordering
import ./outline { Entry, Outline }

const weekdays = ["Mon", "Tue", "Wed", "Thu", "Fri", "Sat", "Sun"]

pub fn format_agenda(notes: Outline, items: [Item]) -> Text {
  if items.is_empty() { return "Nothing to do.\n" }

  var output = ""
  for section in Section.all {
    var members = items.filter(item => item.section == section)
    if members.is_empty() { continue }
    members.sort_by_int(item => sort_day(notes.entries[item.task]))
    if not output.is_empty() { output.add("\n") }
    output.add("{section.heading}\n{format_rows(notes, members)}")
  }

  output
}

// A task with no date comes after those that have one.
fn sort_day(entry: Entry) -> Int {
  if entry.due is some(due) { due.date.day_number() } else { Int.max_value() }
}

fn format_rows(notes: Outline, items: [Item]) -> Text {
  line_width = "{notes.entries.last()?.line else 0}".size
  date_width = items.map(item => date_column(notes.entries[item.task]).size).max() else 0
  var rows = ""
  for item in items {
    entry = notes.entries[item.task]
    line = "{entry.line}".pad_start(line_width)
    rows.add("  {line}  {date_column(entry).pad_end(date_width)}{describe(notes, item)}\n")
    if item.waits_for is some(earlier) {
      indent = " ".repeat(line_width + date_width)
      rows.add("    {indent}  waits for {notes.entries[earlier].mention()}\n")
    }
  }

  rows
}

fn date_column(entry: Entry) -> Text {
  due = entry.due else return ""
  repeat = if due.repeat is some(rule) { " {rule.label()}" } else { "" }
  "{format_date(due.date)}{repeat}  "
}

fn format_date(date: Date) -> Text { "{weekdays[date.weekday() - 1]} {date}" }

fn describe(notes: Outline, item: Item) -> Text {
  var text = notes.entries[item.task].title_with_counts()
  if not item.above.is_empty() {
    path = item.above.map(at => notes.entries[at].title_with_counts()).join(" > ")
    text.add("  ({path})")
  }

  if not item.tags.is_empty() { text.add("  #" + item.tags.join(" #")) }
  printf.replace_control_chars(text)
}

// Says what checking off a task has done, and which tasks no longer wait.
pub fn format_check_off(before: Outline, after: Outline, task: Size) -> Text {
  entry = after.entries[task]
  var output = "Checked off {entry.mention()}\n"
  if entry.is_open() and entry.due is some(due) {
    output.add("Due again on {format_date(due.date)}\n")
  }

  output.add(format_new_counts(before, after))
  waited = ordering.waits(before)
  for at, wait in ordering.waits(after) {
    if after.entries[at].is_open() and waited[at] is not none and wait is none {
      output.add("Now ready: {after.entries[at].mention()}\n")
    }
  }

  output
}

// Lists the entries whose counts have changed, as they are now, and what their counts were.
pub fn format_new_counts(before: Outline, after: Outline) -> Text {
  require before.entries.size == after.entries.size

  var output = ""
  for at, entry in after.entries {
    if entry.counts == before.entries[at].counts { continue }
    was = before.entries[at].counts.map(count => count.text[..]).join(" ")
    output.add("Recounted {entry.mention()} (was {was})\n")
  }

  output
}

// Returns a warning if any count in the file doesn't match its boxes.
pub fn miscount_warning(notes: Outline) -> Text? {
  claim (result is none)
    == every at in 0..notes.entries.size { outline.counts_are_true(notes.entries, at) }

  wrong = notes.miscounted()
  first = notes.entries[try wrong.first()].line
  lines = if wrong.size == 1 {
    "line {first}"
  } else {
    "{wrong.size} lines, starting at line {first}"
  }

  "progress is out of date on {lines}. `agenda recount` updates it"
}

pub fn unread_date_warning(line: Size) -> Text {
  "line {line}: this date isn't read. Write it like <2027-01-31>, on the task's first line"
}
