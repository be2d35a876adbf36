import ./helpers { date_of }

fn next_date(due: Str, repeat: Str, today: Str) -> Text {
  parsed = Repeat.parse(repeat) else panic("not a repeat")
  if parsed.next(date_of(due), date_of(today)) is some(next) { "{next}" } else { "none" }
}

test "the three rules differ for a task that's done late" {
  expect next_date("2026-12-14", "+1w", "2027-01-06") == "2026-12-21"
  expect next_date("2026-12-14", "++1w", "2027-01-06") == "2027-01-11"
  expect next_date("2026-12-14", ".+1w", "2027-01-06") == "2027-01-13"
}

test "a task that's done on time or early still moves forward" {
  repeat = each("+1w", "++1w", ".+1w")
  expect next_date("2027-01-20", repeat, each("2027-01-20", "2027-01-13", "2027-01-06"))
    == "2027-01-27"
}

test "a day early, only .+ counts from today" {
  expect next_date("2027-01-07", ".+3d", "2027-01-06") == "2027-01-09"
  expect next_date("2027-01-07", each("+3d", "++3d"), "2027-01-06") == "2027-01-10"
}

test "a short month gives its last day" {
  expect next_date("2027-01-31", "+1m", "2027-01-31") == "2027-02-28"
  expect next_date("2028-02-29", "+1y", "2028-02-29") == "2029-02-28"
  expect next_date("2027-01-31", "++1m", "2027-03-01") == "2027-03-31"
}

test "there's no date after the year 9999" {
  expect next_date("9999-12-31", each("+1d", "++1m", ".+1y"), "2027-01-06") == "none"
  huge = each("+", "++", ".+") + "9223372036854775807" + each("d", "w", "m", "y")
  expect next_date("2027-01-01", huge, "2027-01-06") == "none"
  expect next_date("0000-01-01", "++1d", "9999-12-30") == "9999-12-31"
}

test "anything else isn't a repeat" {
  expect Repeat.parse(each("", "+", "1w", "+w", "+0d", "+-1d", "+++1d", "+1h", "+1w ", "+1dd"))
    is none
}

type Offset = Int where 0 <= it <= 2000
type SmallCount = Int where 1 <= it <= 14

test "catching up gives the first date on the schedule that's after today" (
  due_offset: Offset,
  today_offset: Offset,
  count: SmallCount,
  unit: Unit,
) {
  due = Date.from_day_number(20_000 + due_offset)
  today = Date.from_day_number(20_000 + today_offset)
  var steps = 0, expected = due
  while steps == 0 or expected <= today {
    steps += count
    later = match unit {
      :day => due.plus_days(steps)
      :week => due.plus_days(7 * steps)
      :month => due.plus_months(steps)
      :year => due.plus_months(12 * steps)
    }

    expected = later else panic("out of range")
  }

  expect Repeat { rule: :catch_up, count, unit }.next(due, today) == expected
}

// Turns the calendar's pages one at a time, without the library's date arithmetic.
fn walk(start: Date, count: Int, unit: Unit) -> Date {
  (days, months) = match unit {
    :day => (count, 0)
    :week => (7 * count, 0)
    :month => (0, count)
    :year => (0, 12 * count)
  }

  var now = start
  for _ in 0..days {
    now = Date.of(now.year, now.month, now.day + 1) else next_month(now)
  }

  for _ in 0..months {
    now = next_month(now)
    for day in 1..=start.day { now = Date.of(now.year, now.month, day) else now }
  }

  now
}

fn next_month(now: Date) -> Date {
  Date.of(now.year, now.month + 1, 1) else Date.of(now.year + 1, 1, 1) else panic("out of range")
}

// 2000 is a leap year, and 2100 isn't.
test "+ counts from the due date, and .+ from today unless that's no later" (
  due_offset: Offset,
  today_offset: Offset,
  count: SmallCount,
  unit: Unit,
) {
  first = date_of(each("1999-12-31", "2099-12-31"))
  (due, today) = (walk(first, due_offset, :day), walk(first, today_offset, :day))
  (from_due, from_today) = (walk(due, count, unit), walk(today, count, unit))
  interval = "{count}{unit.name[..1]}"
  expect next_date("{due}", "+{interval}", "{today}") == "{from_due}"
  expect next_date("{due}", ".+{interval}", "{today}")
    == "{if from_today > due { from_today } else { from_due }}"
}
