import ./helpers { date_of }
import ./repeat { Rule, Unit }

fn listed(due: Str, rule: Str, done_on: Str, last: Str) -> Text {
  parsed = Repeat.parse(rule) else panic("not a repeat")
  later(parsed, date_of(due), date_of(done_on), date_of(last)).map(date => "{date}").join(" ")
}

test "only + can come round again on the day that it's checked off" {
  expect listed("2026-12-23", "+1w", "2027-01-06", "2027-01-13") == "2027-01-06 2027-01-13"
  expect listed("2026-12-23", each("++1w", ".+1w"), "2027-01-06", "2027-01-13") == "2027-01-13"
}

test "a short month among the past rounds changes the day for good" {
  expect listed("2020-03-31", "+1m", "2027-01-06", "2027-01-31") == "2027-01-28"
  expect listed("2020-03-31", "+2m", "2027-01-06", "2027-01-31") == "2027-01-30"
  expect listed("2020-01-31", "+6m", "2027-01-06", "2027-01-31") == "2027-01-31"
  expect listed("1904-02-29", "+4y", "2028-01-06", "2028-12-31") == "2028-02-29"
  expect listed("1804-02-29", "+4y", "2028-01-06", "2028-12-31") == "2028-02-28"
}

test "the rounds stop where done would refuse" {
  expect listed("0000-01-01", "+1d", "9999-12-30", "9999-12-31") == "9999-12-30 9999-12-31"
  expect listed("0000-01-01", "+1y", "9999-12-30", "9999-12-31") == ""
  huge = each("+", "++", ".+") + "9223372036854775807" + each("d", "w", "m", "y")
  expect listed("2020-01-31", huge, "2027-01-06", "9999-12-31") == ""
}

// Lives through each day, and checks the task off whenever it's due.
fn lived_through(rule: Repeat, due: Date, done_on: Date, last: Date) -> List<Date> {
  var dates = List<Date>(), date = rule.next(due, done_on) else panic("out of range")
  for today in done_on.through(last) {
    while date <= today {
      if date == today { dates.push(today) }
      date = rule.next(date, today) else panic("out of range")
    }
  }

  dates
}

type Month = Int where 1 <= it <= 12
type Lateness = Int where -100 <= it <= 5000
type SmallCount = Int where 1 <= it <= 50

// 2000 is a leap year, and 2100 isn't.
test "the rounds are those of someone who checks the task off one at a time" (
  month: Month,
  lateness: Lateness,
  count: SmallCount,
  unit: Unit,
) {
  for year in [1992, 2092] {
    for day in [1, 28, 29, 30, 31] {
      due = Date.of(year, month, day) else continue
      done_on = Date.from_day_number(due.day_number() + lateness)
      last = Date.from_day_number(done_on.day_number() + 365)
      for rule in Rule.all {
        drawn = Repeat { rule, count, unit }
        expect later(drawn, due, done_on, last) == lived_through(drawn, due, done_on, last)
      }
    }
  }
}
