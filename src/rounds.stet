// Follows a repeating task through its later rounds, as `done` would move it.
import time { Date }
import ./repeat { Repeat }

// Lists the dates up to `last` that a task moves to, if it's checked off on `start`, again that day
// for as long as its date is past, and then on each of those dates.
pub fn later(repeat: Repeat, due: Date, start: Date, last: Date) -> List<Date> {
  var dates = List<Date>(), next = caught_up(repeat, due, start)
  while next is some(date) and date <= last {
    dates.push(date)
    next = repeat.next(date, date)
  }

  dates
}

// The task's date once it has been checked off today, and again for as long as that date is past.
fn caught_up(repeat: Repeat, due: Date, today: Date) -> Date? {
  var date = try repeat.next(due, today)
  while date < today {
    // Only `+` leaves a date in the past. Its rounds can be skipped, unless a short month among
    // them would change its day for good.
    rounds = if keeps_day(repeat, date) { max(repeat.intervals_between(date, today), 1) } else { 1 }
    date = try repeat.after(date, rounds)
  }

  date
}

const common_year = 2027

// No month that the repeat can reach from this date is ever too short for its day.
fn keeps_day(repeat: Repeat, date: Date) -> Bool {
  if not repeat.unit.is_in_months or date.day <= 28 { return true }
  stride = repeat.count % 12 * repeat.unit.size
  for round in 0..12 {
    month = (date.month - 1 + round * stride) % 12 + 1
    if time.days_in_month(common_year, month) < date.day { return false }
  }

  true
}
