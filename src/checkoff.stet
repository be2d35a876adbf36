// Finds the task that the user means, and checks it off.
import unicode
import ./ordering
import ./outline { Entry, Outline, counts_are_true }
import ./problem { Problem }

// `name` is a line number, a task's whole title, or a part of just one unfinished task's title.
pub fn find_task(notes: Outline, name: Str) -> Size {
  if name.parse_digits(10) is some(line) {
    return notes.entries.find_where(entry => entry.line == line and entry.mark is not none)
      else fail Problem.no_task_on(line)
  }

  key = unicode.name_key(name.words().list().join(" "))
  var whole = List<Size>(), partial = List<Size>()
  for at, entry in notes.entries {
    if entry.mark is none or key.is_empty() { continue }
    title = unicode.name_key(entry.title)
    if title == key { whole.push(at) } else if title.contains(key) { partial.push(at) }
  }

  // A whole title wins even if it's finished, so that repeating a command can't hit another task.
  matches = if whole.is_empty() { partial } else { whole }
  open = matches.filter(at => notes.entries[at].is_open())
  if open.size > 1 {
    fail Problem.several_matches(open.map(at => notes.entries[at].mention()))
  }

  open.first() else matches.first() else fail Problem.no_match(name)
}

pub fn check_off(edit notes: Outline, task: Size) {
  require task < notes.entries.size

  // Exactly the tasks that are offered can be checked off, and a refusal changes nothing.
  claim succeeds == ((old notes).entries[task].is_open() and ordering.is_free(old notes, task))
  claim if fails { notes == old notes }

  claim if succeeds {
    notes.entries[task].is_checked()
      and only_box_differs((old notes).entries[task], notes.entries[task])
      and outline.only_counts_above_follow((old notes).entries, notes.entries, task)
  }

  // No count anywhere in the file goes from right to wrong.
  claim every at in 0..notes.entries.size {
    if counts_are_true((old notes).entries, at) { counts_are_true(notes.entries, at) }
  }

  entry = notes.entries[task]
  if not entry.is_open() { fail Problem.already_done(entry.mention()) }
  if ordering.waits(notes)[task] is some(wait) {
    fail Problem.waiting(entry.mention(), notes.entries[wait.task].mention())
  }

  notes.tick(task)
}

spec fn only_box_differs(before: Entry, after: Entry) -> Bool {
  after == Entry { ..before, mark: after.mark } and after.mark?.at == before.mark?.at
}
