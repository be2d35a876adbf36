// Plans the days that start today.
import time { Date }
import ./agenda { Item }
import ./deadline
import ./outline { Outline }
import ./rounds

pub type DayCount = Int where 1 <= it <= 366

const last_date = Date { year: 9999, month: 12, day: 31 }

pub data Row {
  // An index of the agenda's items.
  item: Size,
  day: Date,
  // The entry whose date the task took, if its day isn't its own date.
  needed_for: Size? = none,
  // It's a later round of a repeating task.
  is_again: Bool = false,
}

pub data Plan {
  today: Date,
  last_day: Date,
  // In the order of the file. Those before today are overdue.
  rows: List<Row>,
  // These two count the tasks that have no row.
  later: Size,
  undated: Size,
}

// Plans the agenda's items. Their days come from the whole outline, whichever tasks were chosen.
pub fn plan(notes: Outline, items: [Item], today: Date, days: DayCount) -> Plan {
  last_day = today.plus_days(days - 1) else last_date
  deadlines = deadline.earliest(notes)
  var rows = List<Row>(), later = 0, undated = 0
  for at, item in items {
    match deadlines[item.task] {
      none => undated += 1
      some(due) if due.date > last_day => later += 1
      some(due) => {
        needed_for = if due.task == item.task { none } else { some(due.task) }
        rows.push(Row { item: at, day: due.date, needed_for })
        for day in later_rounds(
          notes,
          item,
          if due.date < today { today } else { due.date },
          last_day,
        ) {
          rows.push(Row { item: at, day, is_again: true })
        }
      }
    }
  }

  Plan { today, last_day, rows, later, undated }
}

// `done` refuses a task that waits, so that has none.
fn later_rounds(notes: Outline, item: Item, done_on: Date, last_day: Date) -> List<Date> {
  if item.waits_for is not none { return [] }
  due = notes.entries[item.task].due else return []
  repeat = due.repeat else return []
  rounds.later(repeat, due.date, done_on, last_day)
}
