// Repeating dates, which are written like +1w, ++2m or .+3d.
import time { Date }

pub table Rule | sign: Str {
  catch_up     | "++"  // to the first date on its schedule that's after today
  from_today   | ".+"  // to one interval after today
  single_step  | "+"   // on by one interval, even if that's still overdue
}

pub table Unit | letter: Str | size: Int | is_in_months: Bool {
  day          | "d"         | 1         | false
  week         | "w"         | 7         | false
  month        | "m"         | 1         | true
  year         | "y"         | 12        | true
}

pub data Repeat { rule: Rule, count: Int, unit: Unit } where count >= 1

pub fn Repeat.parse(text: Str) -> Repeat? {
  rule = try Rule.all.first_where(rule => text.starts_with(rule.sign))
  unit = try Unit.all.first_where(unit => text.ends_with(unit.letter))
  count = try text.trim_prefix(rule.sign).trim_suffix(unit.letter).parse_digits(10)
  if count >= 1 { Repeat { rule, count, unit } } else { none }
}

pub fn Repeat.label(self) -> Text { "{@rule.sign}{@count}{@unit.letter}" }

// The date that follows `due` if the task is done today, or none if it's after the year 9999.
pub fn Repeat.next(self, due: Date, today: Date) -> Date? {
  claim if result is some(next) { next > due }
  claim if result is some(next) and @rule != :single_step { next > today }

  match @rule {
    :single_step => @after(due, 1)
    :from_today => {
      // A task that's done very early mustn't come back sooner than it was due.
      next = try @after(today, 1)
      if next > due { next } else { @after(due, 1) }
    }
    :catch_up => {
      missed = max(@units_between(due, today), 0) / @unit.size / @count
      latest = try @after(due, missed)
      if missed > 0 and latest > today { latest } else { @after(due, missed + 1) }
    }
  }
}

// In a month that's too short for the day, this gives the month's last day.
fn Repeat.after(self, date: Date, intervals: Int) -> Date? {
  distance = try (try intervals.checked_mul(@count)).checked_mul(@unit.size)
  if @unit.is_in_months { date.plus_months(distance) } else { date.plus_days(distance) }
}

// Counts days, or calendar months whatever the day, according to the unit.
fn Repeat.units_between(self, since: Date, to: Date) -> Int {
  if @unit.is_in_months {
    (to.year - since.year) * 12 + to.month - since.month
  } else {
    time.days_between(since, to)
  }
}
