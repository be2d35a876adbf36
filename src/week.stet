// Plans the days that start today.
import time { Date }
import ./agenda { Item }
import ./deadline { Deadline }
import ./outline { Outline }
import ./rounds

pub type DayCount = Int where 1 <= it <= 366

const last_date = Date { year: 9999, month: 12, day: 31 }

pub data Row {
  // An index of the agenda's items.
  item: Size,
  day: Date,
  // The entry whose date the task took, if its day isn't its own date.
  needed_for: Size? = none,
  // It's a later round of a repeating task.
  is_again: Bool = false,
}

pub data Plan {
  today: Date,
  last_day: Date,
  // In the order of the file. Those before today are overdue.
  rows: List<Row>,
  // These two count the tasks that have no row.
  later: Size,
  undated: Size,
}

// The task isn't waiting, and `done` moves it to `day` if it's first checked off on `done_on`.
spec fn comes_again(notes: Outline, item: Item, done_on: Date, day: Date) -> Bool {
  due = notes.entries.get(item.task)?.due else return false
  repeat = due.repeat else return false
  item.waits_for is none and rounds.moves_to(repeat, due.date, done_on, day)
}

// The row is the task's own, on the day of its deadline, or is one of its later rounds.
spec fn is_row_of(notes: Outline, item: Item, due: Deadline, today: Date, row: Row) -> Bool {
  if row.is_again {
    done_on = if due.date < today { today } else { due.date }
    row.needed_for is none and comes_again(notes, item, done_on, row.day)
  } else if due.task == item.task {
    row.day == due.date and row.needed_for is none
  } else {
    row.day == due.date and row.needed_for == due.task
  }
}

spec fn belongs(
  notes: Outline,
  items: [Item],
  deadlines: [Deadline?],
  today: Date,
  row: Row,
) -> Bool {
  item = items.get(row.item) else return false
  deadlines.get(item.task) is some(some(due)) and is_row_of(notes, item, due, today, row)
}

spec fn precedes(first: Row, second: Row) -> Bool {
  first.item < second.item or (first.item == second.item and first.day < second.day)
}

// Plans the agenda's items. Their days come from the whole outline, whichever tasks were chosen.
pub fn plan(notes: Outline, items: [Item], today: Date, days: DayCount) -> Plan {
  spec due_by = deadline.earliest(notes)
  proved require every item in items {
    item.task < notes.entries.size and notes.entries[item.task].is_open()
  }

  claim result.today == today
  claim time.epoch_day(result.last_day)
    == min(time.epoch_day(today) + days - 1, time.epoch_day(Date {
      year: 9999,
      month: 12,
      day: 31,
    }))

  // It has just the rows that belong, in order, and no task twice on one day.
  claim every row: Row {
    result.rows.has(row)
      == (row.day <= result.last_day and belongs(notes, items, due_by, today, row))
  }

  claim every at in 1..result.rows.size { precedes(result.rows[at - 1], result.rows[at]) }

  claim result.undated == items.count(item => due_by[item.task] is none)
  claim result.later
    == items.count(item => due_by[item.task] is some(due) and due.date > result.last_day)

  // No task is lost or counted twice.
  claim result.rows.count(row => not row.is_again) + result.later + result.undated == items.size

  last_day = today.plus_days(days - 1) else last_date
  deadlines = deadline.earliest(notes)
  var rows = List<Row>(), later = 0, undated = 0
  for at, item in items {
    // The rows so far are just those of the earlier items.
    invariant every row: Row {
      rows.has(row)
        == (row.item < at and row.day <= last_day and belongs(notes, items, deadlines, today, row))
    }

    // They're in order, and each of those items has one row of its own or has been counted.
    invariant every next in 1..rows.size { precedes(rows[next - 1], rows[next]) }
    invariant rows.count(row => not row.is_again) + later + undated == at

    match deadlines[item.task] {
      none => undated += 1
      some(due) if due.date > last_day => later += 1
      some(due) => rows.append(rows_of(notes, at, item, due, today, last_day))
    }
  }

  Plan { today, last_day, rows, later, undated }
}

// Gives item number `at` its own row, and then one for each of its later rounds.
fn rows_of(
  notes: Outline,
  at: Size,
  item: Item,
  due: Deadline,
  today: Date,
  last_day: Date,
) -> List<Row> {
  proved require item.task < notes.entries.size and due.date <= last_day
  proved require if notes.entries[item.task].due is some(own) { due.date <= own.date }
  claim every row: Row {
    result.has(row)
      == (row.item == at and row.day <= last_day and is_row_of(notes, item, due, today, row))
  }

  claim every next in 1..result.size { precedes(result[next - 1], result[next]) }
  claim result.count(row => not row.is_again) == 1

  needed_for = if due.task == item.task { none } else { some(due.task) }

  // The task is taken to be checked off on its day, or today if that has passed.
  done_on = if due.date < today { today } else { due.date }
  again =
    later_rounds(notes, item, done_on, last_day).map(day => Row { item: at, day, is_again: true })
  [Row { item: at, day: due.date, needed_for }] + again
}

// `done` refuses a task that waits, so that has none.
fn later_rounds(notes: Outline, item: Item, done_on: Date, last_day: Date) -> List<Date> {
  proved require item.task < notes.entries.size
  claim every day: Date {
    result.has(day) == (day <= last_day and comes_again(notes, item, done_on, day))
  }

  claim every at in 1..result.size { result[at - 1] < result[at] }
  claim every day in result {
    done_on <= day and notes.entries[item.task].due is some(own) and own.date < day
  }

  if item.waits_for is not none { return [] }
  due = notes.entries[item.task].due else return []
  repeat = due.repeat else return []
  rounds.later(repeat, due.date, done_on, last_day)
}
