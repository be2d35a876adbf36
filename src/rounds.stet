// Follows a repeating task through its later rounds, as `done` would move it.
import time { Date }
import ./repeat { Repeat }

part proofs/rounds

// A task that's due on `date` comes to be due on `day`, if it's checked off one round at a time: on
// `done_on` while its date is past, and after that on each of its dates.
spec fn reaches(repeat: Repeat, date: Date?, done_on: Date, day: Date) -> Bool {
  decreases if date is some(due) and due <= day { time.days_between(due, day) + 1 } else { 0 }

  due = date else return false
  if due >= day { return due == day }
  reaches(repeat, repeat.next(due, if due < done_on { done_on } else { due }), done_on, day)
}

// The task moves to `day`, if it's first checked off on `done_on`, whatever its date is then.
pub spec fn moves_to(repeat: Repeat, due: Date, done_on: Date, day: Date) -> Bool {
  done_on <= day and reaches(repeat, repeat.next(due, done_on), done_on, day)
}

// Lists the dates up to `last` that a task moves to, if it's checked off on `done_on`, again that
// day for as long as its date is past, and then on each of those dates.
pub fn later(repeat: Repeat, due: Date, done_on: Date, last: Date) -> List<Date> {
  claim every day: Date {
    result.has(day) == (day <= last and moves_to(repeat, due, done_on, day))
  }

  claim every at in 1..result.size { result[at - 1] < result[at] }

  var dates = List<Date>(), next = caught_up(repeat, due, done_on)
  while next is some(date) and date <= last {
    invariant if next is some(coming) {
      done_on <= coming and every listed in dates { listed < coming }
    }

    invariant every listed in dates { done_on <= listed <= last }
    invariant every day: Date {
      moves_to(repeat, due, done_on, day)
        == (dates.has(day) or (done_on <= day and reaches(repeat, next, done_on, day)))
    }

    dates.push(date)
    next = repeat.next(date, date)
  }

  dates
}

// The task's date once it has been checked off on `done_on`, and again while that date is before
// that day.
fn caught_up(repeat: Repeat, due: Date, done_on: Date) -> Date? {
  claim if result is some(date) { done_on <= date }
  claim every day: Date {
    moves_to(repeat, due, done_on, day)
      == (done_on <= day and reaches(repeat, result, done_on, day))
  }

  var date = try repeat.next(due, done_on)
  while date < done_on {
    invariant date >= done_on or repeat.rule == :single_step
    invariant every day: Date {
      moves_to(repeat, due, done_on, day)
        == (done_on <= day and reaches(repeat, date, done_on, day))
    }

    // Only `+` leaves a date in the past. Its rounds can be skipped, unless a short month among
    // them would change its day for good.
    rounds = if keeps_day(repeat, date) {
      max(repeat.intervals_between(date, done_on), 1)
    } else {
      1
    }

    proof may_skip(repeat, date, done_on, rounds)
    date = try repeat.after(date, rounds)
  }

  date
}

const common_year = 2027

// No month that the repeat can reach from this date is ever too short for its day.
fn keeps_day(repeat: Repeat, date: Date) -> Bool {
  claim if result { always_fits(repeat, date) }

  if not repeat.unit.is_in_months or date.day <= 28 { return true }
  stride = repeat.count % 12 * repeat.unit.size
  for round in 0..12 {
    invariant every earlier in 0..round {
      date.day <= time.month_length(common_year, month_after(repeat, date, earlier))
    }

    month = (date.month - 1 + round * stride) % 12 + 1
    if time.days_in_month(common_year, month) < date.day { return false }
  }

  prove every rounds: Int {
    every later: Date {
      if rounds >= 0 and repeat.lands_on(date, rounds, later) { later.day == date.day }
    }
  } by {
    months_recur(repeat, date, rounds, later)
  }

  true
}
