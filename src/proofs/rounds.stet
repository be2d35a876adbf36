// Shows that skipping the past rounds of a `+` repeat changes none of its later dates.
part of rounds

// However many intervals on, the date is still on the same day of the month.
spec fn always_fits(repeat: Repeat, date: Date) -> Bool {
  not repeat.unit.is_in_months or every rounds: Int {
    every later: Date {
      if rounds >= 0 and repeat.lands_on(date, rounds, later) { later.day == date.day }
    }
  }
}

// Moving on by several intervals at once comes to the same as checking off each of those rounds.
proof fn may_skip(repeat: Repeat, date: Date, done_on: Date, rounds: Int) {
  require repeat.rule == :single_step and date < done_on
  require rounds == 1
    or (1 < rounds <= repeat.intervals_between(date, done_on) and always_fits(repeat, date))
  claim every day: Date {
    if done_on <= day {
      reaches(repeat, date, done_on, day)
        == reaches(repeat, repeat.after(date, rounds), done_on, day)
    }
  }

  decreases rounds

  if rounds > 1 { may_skip(repeat, date, done_on, rounds - 1) }
}

spec fn month_after(repeat: Repeat, date: Date, rounds: Int) -> Int {
  (date.month - 1 + rounds * (repeat.count % 12 * repeat.unit.size)) % 12 + 1
}

// The first twelve rounds fall in all the months that any round does.
proof fn months_recur(repeat: Repeat, date: Date, rounds: Int, later: Date) {
  claim if repeat.unit.is_in_months and rounds >= 0 and repeat.lands_on(date, rounds, later) {
    later.month == month_after(repeat, date, rounds % 12)
  }
}
