// Works out which entries wait for an earlier step of an ordered list.
import ./outline { Outline }

// Why an entry waits: `task` is the first unfinished one in the ordered list beneath `list`.
pub data Wait { list: Size, task: Size }

// `earlier` is an unfinished task in the ordered list, and `later` is in a later step of it. A step
// is a child of the list with all that's beneath it, so no entry inside the list covers both.
pub spec fn holds_up(notes: Outline, list: Int, earlier: Int, later: Int) -> Bool {
  0 <= list < earlier < later < notes.entries.size
    and notes.entries[list].is_ordered
    and later < notes.entries[list].end
    and notes.entries[earlier].is_open()
    and every inner in list + 1..earlier + 1 { notes.entries[inner].end <= later }
}

// Nothing holds up this entry in any of the lists that start before the index `lists`.
spec fn is_free_in(notes: Outline, lists: Int, later: Int) -> Bool {
  every list in 0..lists {
    every earlier in 0..later { not holds_up(notes, list, earlier, later) }
  }
}

pub spec fn is_free(notes: Outline, later: Int) -> Bool {
  is_free_in(notes, notes.entries.size, later)
}

// A wait names the outermost list that holds the entry up, and that list's first unfinished task.
spec fn is_right(notes: Outline, lists: Int, later: Int, wait: Wait?) -> Bool {
  if wait is some(reason) {
    holds_up(notes, reason.list, reason.task, later)
      and is_free_in(notes, reason.list, later)
      and every at in reason.list + 1..reason.task { not notes.entries[at].is_open() }
  } else {
    is_free_in(notes, lists, later)
  }
}

// Says what each entry waits for, if anything. The outermost list decides, so that the task that's
// named is one that can be done now.
pub fn waits(notes: Outline) -> List<Wait?> {
  claim result.size == notes.entries.size
  claim every later, wait in result { is_right(notes, notes.entries.size, later, wait) }

  // Nobody is sent to a task that is itself waiting.
  claim every wait in result {
    if wait is some(reason) { is_free(notes, reason.task) }
  }

  // Ordering never leaves someone with tasks but nothing to start on.
  claim every later, wait in result {
    if not notes.entries[..later].any(entry => entry.is_open()) { wait is none }
  }

  var found: List<Wait?> = List.filled(notes.entries.size, none)
  for list, entry in notes.entries {
    if entry.is_ordered { hold_later_steps(notes, list, edit found) }
  }

  found
}

fn hold_later_steps(notes: Outline, list: Size, edit found: List<Wait?>) {
  proved require list < notes.entries.size == found.size and notes.entries[list].is_ordered
  proved require every later, wait in found { is_right(notes, list, later, wait) }
  claim found.size == notes.entries.size
  claim every later, wait in found { is_right(notes, list + 1, later, wait) }

  (task, step_end) = first_unfinished_step(notes, list) else return
  for later in step_end..notes.entries[list].end {
    if found[later] is none { found[later] = Wait { list, task } }
  }
}

// Returns the first unfinished task in a list, and the index at which its step ends.
fn first_unfinished_step(notes: Outline, list: Size) -> (Size, Size)? {
  proved require list < notes.entries.size
  claim if result is some((task, step_end)) {
    list < task < step_end
      and task < notes.entries[list].end
      and notes.entries[task].is_open()
      and (every at in list + 1..task { not notes.entries[at].is_open() })
      and (every at in list + 1..task + 1 { notes.entries[at].end <= step_end })
      and (any at in list + 1..task + 1 { notes.entries[at].end == step_end })
  } else {
    every at in list + 1..notes.entries[list].end { not notes.entries[at].is_open() }
  }

  var step = list + 1
  for at in list + 1..notes.entries[list].end {
    step = step_of(notes, at, step)
    if notes.entries[at].is_open() { return (at, notes.entries[step].end) }
  }

  none
}

// Returns the step that an entry of a list is in, given the latest step so far. All that's beneath
// a step comes right after it, up to its `end`, so the entry there is the list's next child.
pub fn step_of(notes: Outline, at: Size, latest_step: Size) -> Size {
  if at < notes.entries[latest_step].end { latest_step } else { at }
}
