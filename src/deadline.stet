// Works out the day by which each task has to be done, so that nothing that needs it is late.
import time { Date }
import ./outline { Outline }

// The date that's written on an unfinished task. `task` is an index of the outline's entries.
pub data Deadline { date: Date, task: Size }

// Gives each entry the earliest deadline of its own, those above it and those that it holds up. In
// a tie its own wins, and then the first in the file.
pub fn earliest(notes: Outline) -> List<Deadline?> {
  var found: List<Deadline?> = List.filled(notes.entries.size, none)
  for at, entry in notes.entries {
    pass_down(notes, at, edit found)
    if entry.is_ordered { pass_to_earlier_steps(notes, at, edit found) }
  }

  List.filled_by(found.size, at => own_unless_later(written(notes, at), found[at]))
}

fn pass_down(notes: Outline, above: Size, edit found: List<Deadline?>) {
  deadline = written(notes, above) else return
  for below in above + 1..notes.entries[above].end { found[below] = sooner(found[below], deadline) }
}

fn pass_to_earlier_steps(notes: Outline, list: Size, edit found: List<Deadline?>) {
  end = notes.entries[list].end
  soonest = soonest_of_last(notes, list + 1, end)
  var step = list + 1
  for at in list + 1..end {
    if notes.entries[at].end > notes.entries[step].end { step = at }
    found[at] = sooner(found[at], soonest[end - notes.entries[step].end])
  }
}

// Item n of the result is the soonest deadline of the last n entries in `start..end`.
fn soonest_of_last(notes: Outline, start: Size, end: Size) -> List<Deadline?> {
  var soonest: List<Deadline?> = [none]
  for count in 0..end - start {
    soonest.push(sooner(soonest[count], written(notes, end - count - 1)))
  }

  soonest
}

fn written(notes: Outline, task: Size) -> Deadline? {
  entry = notes.entries[task]
  if entry.is_open() { Deadline { date: try entry.due?.date, task } } else { none }
}

fn sooner(first: Deadline?, second: Deadline?) -> Deadline? {
  one = first else return second
  other = second else return first
  if one.date < other.date or (one.date == other.date and one.task < other.task) {
    one
  } else {
    other
  }
}

fn own_unless_later(own: Deadline?, taken: Deadline?) -> Deadline? {
  mine = own else return taken
  if taken is some(other) and other.date < mine.date { other } else { mine }
}
