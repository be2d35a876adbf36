// Repeating dates, which are written like +1w, ++2m or .+3d.
import time { Date }

pub table Rule | sign: Str {
  catch_up     | "++"  // to the first date on its schedule that's after today
  from_today   | ".+"  // to one interval after today
  single_step  | "+"   // on by one interval, even if that's still overdue
}

pub table Unit | letter: Str | size: Int | is_in_months: Bool {
  day          | "d"         | 1         | false
  week         | "w"         | 7         | false
  month        | "m"         | 1         | true
  year         | "y"         | 12        | true
}

pub data Repeat { rule: Rule, count: Int, unit: Unit } where count >= 1

pub fn Repeat.parse(text: Str) -> Repeat? {
  rule = try Rule.all.first_where(rule => text.starts_with(rule.sign))
  unit = try Unit.all.first_where(unit => text.ends_with(unit.letter))
  count = try text.trim_prefix(rule.sign).trim_suffix(unit.letter).parse_digits(10)
  if count >= 1 { Repeat { rule, count, unit } } else { none }
}

pub fn Repeat.label(self) -> Text { "{@rule.sign}{@count}{@unit.letter}" }

// `date` is this many intervals after `start`. The lengths are written out again here, so that a
// slip in the table of units can't change the claims too.
pub spec fn Repeat.lands_on(self, start: Date, intervals: Int, date: Date) -> Bool {
  days = time.epoch_day(date) - time.epoch_day(start)
  months = (date.year - start.year) * 12 + date.month - start.month
  keeps_day = date.day == min(start.day, time.month_length(date.year, date.month))
  match @unit {
    :day => days == intervals * @count
    :week => days == intervals * @count * 7
    :month => months == intervals * @count and keeps_day
    :year => months == intervals * @count * 12 and keeps_day
  }
}

// The dates that the rule allows. `++` allows many, of which the first is the next one.
spec fn Repeat.allows(self, due: Date, today: Date, date: Date) -> Bool {
  match @rule {
    :single_step => @lands_on(due, 1, date)
    :catch_up => date > today
      and any intervals: Int { intervals >= 1 and @lands_on(due, intervals, date) }
    :from_today => any soon: Date {
      @lands_on(today, 1, soon) and if soon > due { date == soon } else { @lands_on(due, 1, date) }
    }
  }
}

// The date that follows `due` if the task is done today, or none if it's after the year 9999.
pub fn Repeat.next(self, due: Date, today: Date) -> Date? {
  claim if result is some(next) { next > due }
  claim if result is some(next) and @rule != :single_step { next > today }

  // It's the earliest date that the rule allows, and is none only if there's no such date.
  claim if result is some(next) { @allows(due, today, next) }
  claim every date: Date {
    if @allows(due, today, date) { result is some(next) and next <= date }
  }

  match @rule {
    :single_step => @after(due, 1)
    :from_today => {
      // A task that's done very early mustn't come back sooner than it was due.
      next = try @after(today, 1)
      if next > due { next } else { @after(due, 1) }
    }
    :catch_up => {
      missed = @intervals_between(due, today)

      // No earlier date on the schedule is after today, so there are only two to try.
      prove every intervals in 1..missed {
        every date: Date {
          if @lands_on(due, intervals, date) { date <= today }
        }
      }

      latest = try @after(due, missed)
      if missed > 0 and latest > today { latest } else { @after(due, missed + 1) }
    }
  }
}

// In a month that's too short for the day, this gives the month's last day.
pub fn Repeat.after(self, date: Date, intervals: Int) -> Date? {
  claim if result is some(later) { @lands_on(date, intervals, later) }
  claim every later: Date {
    if @lands_on(date, intervals, later) { result == later }
  }

  // More intervals never give an earlier date.
  claim every more: Int {
    every later: Date {
      if 0 <= intervals <= more and @lands_on(date, more, later) {
        result is some(sooner) and sooner <= later
      }
    }
  }

  // Without this step, the proof takes a long search.
  prove every more: Int {
    if 0 <= intervals <= more { 0 <= intervals * @count <= more * @count }
  }

  distance = try (try intervals.checked_mul(@count)).checked_mul(@unit.size)
  if @unit.is_in_months { date.plus_months(distance) } else { date.plus_days(distance) }
}

// Counts the whole intervals that fit, going by calendar months whatever the day. It's never
// negative.
pub fn Repeat.intervals_between(self, since: Date, to: Date) -> Int {
  max(@units_between(since, to), 0) / @unit.size / @count
}

// Counts days, or calendar months whatever the day, according to the unit.
fn Repeat.units_between(self, since: Date, to: Date) -> Int {
  if @unit.is_in_months {
    (to.year - since.year) * 12 + to.month - since.month
  } else {
    time.days_between(since, to)
  }
}
