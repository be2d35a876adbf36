// Finds the task that the user means, and checks it off.
import time { Date }
import unicode
import ./ordering
import ./outline { Due, Entry, Outline, counts_are_true }
import ./problem { Problem }

spec fn is_number(name: [u8]) -> Bool {
  name.size > 0 and every byte in name { '0' <= byte <= '9' }
}

// 2 if the key is this task's whole title, 1 if it's a part, and otherwise 0.
spec fn fit(entry: Entry, key: Text) -> Int {
  title = unicode.name_key(entry.title)
  if entry.mark is none or key.size == 0 {
    0
  } else if title == key {
    2
  } else if title.contains(key) {
    1
  } else {
    0
  }
}

// No task fits better, and no other unfinished one fits as well.
spec fn is_best_fit(notes: Outline, task: Int, key: Text) -> Bool {
  chosen = notes.entries.get(task) else return false
  best = fit(chosen, key)
  best > 0 and every other, entry in notes.entries {
    if other != task and entry.is_open() { fit(entry, key) < best } else { fit(entry, key) <= best }
  }
}

fn search_key(name: Str) -> Text { unicode.name_key(name.words().list().join(" ")) }

// `name` is a line number, a task's whole title, or a part of just one unfinished task's title.
pub fn find_task(notes: Outline, name: Str) -> Size {
  claim if succeeds {
    result < notes.entries.size and notes.entries[result].mark is not none
  }

  // A number is never looked for in the titles, whatever spaces are around it.
  claim if succeeds and is_number(unicode.trim(name)) {
    notes.entries[result].line == value_of_digits(unicode.trim(name), 10)
  }

  // It never guesses between two tasks that the user could have meant.
  claim if succeeds and not is_number(unicode.trim(name)) {
    is_best_fit(notes, result, search_key(name))
  }

  trimmed = unicode.trim(name)
  if trimmed.parse_digits(10) is some(line) {
    return notes.entries.find_where(entry => entry.line == line and entry.mark is not none)
      else fail Problem.no_task_on(line)
  }

  // A number that's too large for any line still isn't a title.
  if trimmed.bytes.all(byte => byte.is_digit()) { fail Problem.no_match(name) }

  key = search_key(name)
  var whole = List<Size>(), partial = List<Size>()
  for at, entry in notes.entries {
    invariant every task in whole { task < at and fit(notes.entries[task], key) == 2 }
    invariant every task in partial { task < at and fit(notes.entries[task], key) == 1 }
    invariant every task in 0..at {
      if fit(notes.entries[task], key) == 2 { whole.has(task) }
    }

    invariant every task in 0..at {
      if fit(notes.entries[task], key) == 1 { partial.has(task) }
    }

    if entry.mark is none or key.is_empty() { continue }
    title = unicode.name_key(entry.title)
    if title == key { whole.push(at) } else if title.contains(key) { partial.push(at) }
  }

  // A whole title wins even if it's finished, so that repeating a command can't hit another task.
  matches = if whole.is_empty() { partial } else { whole }
  open = matches.filter(at => notes.entries[at].is_open())
  if open.size > 1 {
    fail Problem.several_matches(open.map(at => notes.entries[at].mention()))
  }

  open.first() else matches.first() else fail Problem.no_match(name)
}

// Moves the task's date if it repeats, and otherwise checks its box. `is_final` ends a repeat.
pub fn check_off(edit notes: Outline, task: Size, today: Date, is_final: Bool) {
  require task < notes.entries.size
  spec was = (old notes).entries[task]
  spec repeats = was.due?.repeat is not none and not is_final

  claim succeeds == is_allowed(old notes, task, today, is_final)
  claim if fails { notes == old notes }

  claim if succeeds {
    outline.only_counts_above_follow((old notes).entries, notes.entries, task)
      and if repeats {
        only_date_advances(was, notes.entries[task])
          and notes.entries[task].due?.date == new_date(old notes, task, today, is_final)
      } else {
        only_box_is_checked(was, notes.entries[task])
      }
  }

  // No count anywhere in the file goes from right to wrong.
  claim every at in 0..notes.entries.size {
    if counts_are_true((old notes).entries, at) { counts_are_true(notes.entries, at) }
  }

  entry = notes.entries[task]
  if not entry.is_open() { fail Problem.already_done(entry.mention()) }
  if ordering.waits(notes)[task] is some(wait) {
    fail Problem.waiting(entry.mention(), notes.entries[wait.task].mention())
  }

  if entry.due?.repeat is none or is_final {
    notes.tick(task)
  } else {
    next = next_date(entry, today) else fail Problem.past_last_date(entry.mention())
    notes.move_date(task, next)
  }
}

fn next_date(entry: Entry, today: Date) -> Date? {
  due = try entry.due
  (try due.repeat).next(due.date, today)
}

// Only a task that's offered can be checked off. The one other reason to refuse is a repeat that
// has no next date.
pub spec fn is_allowed(notes: Outline, task: Int, today: Date, is_final: Bool) -> Bool {
  entry = notes.entries.get(task) else return false
  repeats = entry.due?.repeat is not none and not is_final
  is_offered = entry.is_open() and ordering.is_free(notes, task)
  is_offered and (not repeats or new_date(notes, task, today, is_final) is not none)
}

// The date that a check-off gives the task, or none if it checks the task's box instead.
pub spec fn new_date(notes: Outline, task: Int, today: Date, is_final: Bool) -> Date? {
  entry = try notes.entries.get(task)
  due = try entry.due
  repeat = try due.repeat
  if is_final { none } else { repeat.next(due.date, today) }
}

pub spec fn only_box_is_checked(before: Entry, after: Entry) -> Bool {
  after == Entry { ..before, mark: after.mark }
    and after.mark?.at == before.mark?.at
    and after.is_checked()
}

pub spec fn only_date_advances(before: Entry, after: Entry) -> Bool {
  after == Entry { ..before, due: after.due }
    and before.due is some(was)
    and after.due is some(now)
    and now == Due { ..was, date: now.date }
    and now.date > was.date
}
