// Works out the day by which each task has to be done, so that nothing that needs it is late.
import time { Date }
import ./ordering
import ./outline { Outline }

// The date that's written on an unfinished task. `task` is an index of the outline's entries.
pub data Deadline { date: Date, task: Size }

// The date that's written on an entry, if it's an unfinished task.
spec fn open_date(notes: Outline, at: Int) -> Date? {
  entry = try notes.entries.get(at)
  if entry.mark?.is_checked == false { entry.due?.date } else { none }
}

// The other entry is above the task, or is held up by it, because of one before the index `limit`.
spec fn needs_before(notes: Outline, limit: Int, other: Int, task: Int) -> Bool {
  (other < limit and outline.is_above(notes.entries, other, task))
    or any list in 0..limit { ordering.holds_up(notes, list, task, other) }
}

pub spec fn needs(notes: Outline, other: Int, task: Int) -> Bool {
  needs_before(notes, notes.entries.size, other, task)
}

// If the other entry has a date that counts, the deadline is earlier, or ties and is no further
// down.
spec fn is_as_soon(notes: Outline, found: Deadline?, other: Int) -> Bool {
  date = open_date(notes, other) else return true
  found is some(due) and (due.date < date or (due.date == date and due.task <= other))
}

spec fn is_soonest_before(notes: Outline, limit: Int, task: Int, found: Deadline?) -> Bool {
  (if found is some(due) {
    open_date(notes, due.task) == due.date and needs_before(notes, limit, due.task, task)
  })
    and every other in 0..notes.entries.size {
      if needs_before(notes, limit, other, task) { is_as_soon(notes, found, other) }
    }
}

// The deadline is the task's own date if none that counts is earlier, and otherwise the soonest.
pub spec fn is_deadline_of(notes: Outline, task: Int, found: Deadline?) -> Bool {
  own = open_date(notes, task)
  if found is some(due) and due.task == task {
    own == due.date and every other in 0..notes.entries.size {
      if needs(notes, other, task) and open_date(notes, other) is some(date) { due.date <= date }
    }
  } else {
    is_soonest_before(notes, notes.entries.size, task, found)
      and if own is some(date) { found is some(due) and due.date < date }
  }
}

// Having no deadline is later than having any.
spec fn is_no_later(first: Deadline?, second: Deadline?) -> Bool {
  other = second else return true
  first is some(one) and one.date <= other.date
}

// Gives each entry the earliest deadline of its own, those above it and those that it holds up. In
// a tie its own wins, and then the first in the file.
pub fn earliest(notes: Outline) -> List<Deadline?> {
  claim result.size == notes.entries.size
  claim every task, entry in notes.entries {
    if entry.is_open() { is_deadline_of(notes, task, result[task]) }
  }

  // No task is planned after one that needs it, even if that one's day isn't its own date.
  claim every task, entry in notes.entries {
    every other, theirs in result {
      if entry.is_open() and notes.entries[other].is_open() and needs(notes, other, task) {
        is_no_later(result[task], theirs)
      }
    }
  }

  var found: List<Deadline?> = List.filled(notes.entries.size, none)
  for at, entry in notes.entries {
    invariant every task, due in found {
      if notes.entries[task].is_open() { is_soonest_before(notes, at, task, due) }
    }

    pass_down(notes, at, edit found)
    if entry.is_ordered { pass_to_earlier_steps(notes, at, edit found) }
  }

  List.filled_by(found.size, at => own_unless_later(written(notes, at), found[at]))
}

fn pass_down(notes: Outline, above: Size, edit found: List<Deadline?>) {
  proved require above < notes.entries.size == found.size
  claim found.size == notes.entries.size
  claim every at, due in found {
    was = (old found)[at]
    due
      == if outline.is_above(notes.entries, above, at) {
        sooner(was, written(notes, above))
      } else {
        was
      }
  }

  deadline = written(notes, above) else return
  for below in above + 1..notes.entries[above].end { found[below] = sooner(found[below], deadline) }
}

// `now` is the soonest of `was` and the dates that the task holds up in this list.
spec fn adds_later_steps(
  notes: Outline,
  list: Int,
  task: Int,
  was: Deadline?,
  now: Deadline?,
) -> Bool {
  sooner(was, now) == now
    and (now == was
      or (now is some(due)
        and open_date(notes, due.task) == due.date
        and ordering.holds_up(notes, list, task, due.task)))
    and every other in 0..notes.entries.size {
      if ordering.holds_up(notes, list, task, other) { is_as_soon(notes, now, other) }
    }
}

fn pass_to_earlier_steps(notes: Outline, list: Size, edit found: List<Deadline?>) {
  proved require list < notes.entries.size == found.size and notes.entries[list].is_ordered
  claim found.size == notes.entries.size
  claim every task, due in found {
    if notes.entries[task].is_open() { adds_later_steps(notes, list, task, (old found)[task], due) }
  }

  end = notes.entries[list].end
  soonest = soonest_of_last(notes, list + 1, end)
  var step = list + 1
  for at in list + 1..end {
    invariant list < step <= at and step < end or at == list + 1 == step
    invariant every inner in list + 1..at { notes.entries[inner].end <= notes.entries[step].end }

    step = ordering.step_of(notes, at, step)
    found[at] = sooner(found[at], soonest[end - notes.entries[step].end])
  }
}

spec fn is_soonest_in(notes: Outline, start: Int, end: Int, found: Deadline?) -> Bool {
  (if found is some(due) {
    start <= due.task < end and open_date(notes, due.task) == due.date
  }) and every other in start..end { is_as_soon(notes, found, other) }
}

// Item n of the result is the soonest deadline of the last n entries in `start..end`.
fn soonest_of_last(notes: Outline, start: Size, end: Size) -> List<Deadline?> {
  proved require start <= end <= notes.entries.size
  claim result.size == end - start + 1
  claim every count, due in result { is_soonest_in(notes, end - count, end, due) }

  var soonest: List<Deadline?> = [none]
  for count in 0..end - start {
    soonest.push(sooner(soonest[count], written(notes, end - count - 1)))
  }

  soonest
}

fn written(notes: Outline, task: Size) -> Deadline? {
  entry = notes.entries[task]
  if entry.is_open() { Deadline { date: try entry.due?.date, task } } else { none }
}

fn sooner(first: Deadline?, second: Deadline?) -> Deadline? {
  one = first else return second
  other = second else return first
  if one.date < other.date or (one.date == other.date and one.task < other.task) {
    one
  } else {
    other
  }
}

fn own_unless_later(own: Deadline?, taken: Deadline?) -> Deadline? {
  mine = own else return taken
  if taken is some(other) and other.date < mine.date { other } else { mine }
}
