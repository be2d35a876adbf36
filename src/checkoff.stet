// Checks a task off in an outline, alone or with all that's beneath it.
import time { Date }
import ./ordering
import ./outline { Due, Entry, Outline, counts_are_true }
import ./problem { Problem }
import ./wording

part proofs/checkoff

pub data Options {
  today: Date,
  is_final: Bool = false,  // A repeating task gets an x too, and keeps its date.
  is_all: Bool = false,    // The unfinished tasks beneath the named one are checked off with it.
}

// Returns the outline with the task checked off, or with `is_all`, all that's unfinished in it.
// Each of those gets its next date if it repeats, and otherwise an x.
pub fn check_off(notes: Outline, task: Size, options: Options) -> Outline {
  require task < notes.entries.size
  claim succeeds == is_allowed(notes, task, options)
  claim if succeeds { is_checked_off(notes, result, task, options) }

  // No count anywhere in the file goes from right to wrong.
  claim if succeeds {
    every at in 0..notes.entries.size {
      if counts_are_true(notes.entries, at) { counts_are_true(result.entries, at) }
    }
  }

  // Nothing is checked off but the task and, if it's asked for, what's beneath it.
  claim if succeeds {
    every at, entry in result.entries {
      if at < task or at >= notes.entries[task].end or (at > task and not options.is_all) {
        entry.mark == notes.entries[at].mark and entry.due == notes.entries[at].due
      }
    }
  }

  // No step is ever checked off and left behind an unfinished one.
  claim if succeeds {
    every at, entry in result.entries {
      if entry.mark != notes.entries[at].mark or entry.due != notes.entries[at].due {
        ordering.is_free(result, at)
      }
    }
  }

  if not notes.entries[task].is_open() {
    fail Problem.already_done(wording.with_true_counts(notes, task))
  }

  // The boxes come first, since a step doesn't wait for those that are finished along with it.
  var after = with_boxes_checked(notes, task, options)
  waits = ordering.waits(after)
  proof waits_are_turns(notes, after, task, options)
  move_dates(edit after, notes, waits, task, options)
  spec marked = after
  after.recount_above_changes(notes, chosen_end(notes, task, options))
  proof recount_completes(notes, marked, after, task, options)
  proof waits_are_turns(notes, after, task, options)
  after
}

// The tasks to check off are the unfinished ones from `task` up to this index.
fn chosen_end(notes: Outline, task: Size, options: Options) -> Size {
  if options.is_all { notes.entries[task].end } else { task + 1 }
}

fn with_boxes_checked(notes: Outline, task: Size, options: Options) -> Outline {
  proved require task < notes.entries.size
  claim is_marked_up_to(notes, result, task, options, notes.entries.size, 0)

  var after = copy notes
  for at in task..chosen_end(notes, task, options) {
    entry = notes.entries[at]
    if entry.is_open() and not repeats(entry, options) { after.tick(at) }
  }

  after
}

// Goes through the tasks in turn, and refuses the first that still waits or has no next date.
fn move_dates(
  edit after: Outline,
  notes: Outline,
  waits: [ordering.Wait?],
  task: Size,
  options: Options,
) {
  proved require task < notes.entries.size == waits.size
  proved require is_marked_up_to(notes, after, task, options, notes.entries.size, 0)
  claim succeeds == every at in 0..notes.entries.size { may_go(notes, waits, task, options, at) }
  claim if succeeds {
    is_marked_up_to(notes, after, task, options, notes.entries.size, notes.entries.size)
  }

  for at in task..chosen_end(notes, task, options) {
    invariant is_marked_up_to(notes, after, task, options, notes.entries.size, at)
    invariant every earlier in 0..at { may_go(notes, waits, task, options, earlier) }

    entry = notes.entries[at]
    if not entry.is_open() { continue }
    if waits[at] is some(wait) {
      later = wording.with_true_counts(notes, at)
      earlier = wording.with_true_counts(notes, wait.task)
      if at == task { fail Problem.waiting(later, earlier) }
      fail Problem.behind_repeat(later, earlier)
    }

    if repeats(entry, options) {
      next = next_date(entry, options.today)
        else fail Problem.past_last_date(wording.with_true_counts(notes, at))
      after.move_date(at, next)
    }
  }
}

fn repeats(entry: Entry, options: Options) -> Bool {
  entry.due?.repeat is not none and not options.is_final
}

fn next_date(entry: Entry, today: Date) -> Date? {
  due = try entry.due
  (try due.repeat).next(due.date, today)
}

// The entry at `at` is one of the tasks to check off, when `task` is named.
pub spec fn is_chosen(notes: Outline, task: Int, options: Options, at: Int) -> Bool {
  entry = notes.entries.get(at) else return false
  entry.is_open() and (at == task or (options.is_all and outline.is_above(notes.entries, task, at)))
}

pub spec fn gets_x(notes: Outline, task: Int, options: Options, at: Int) -> Bool {
  entry = notes.entries.get(at) else return false
  is_chosen(notes, task, options, at) and (entry.due?.repeat is none or options.is_final)
}

pub spec fn is_above_chosen(notes: Outline, task: Int, options: Options, at: Int) -> Bool {
  any below in 0..notes.entries.size {
    outline.is_above(notes.entries, at, below) and is_chosen(notes, task, options, below)
  }
}

// Whatever holds up this entry is finished by the same check-off.
spec fn gets_its_turn(notes: Outline, task: Int, options: Options, at: Int) -> Bool {
  every list in 0..notes.entries.size {
    every earlier in 0..at {
      if ordering.holds_up(notes, list, earlier, at) { gets_x(notes, task, options, earlier) }
    }
  }
}

// Only a task that's offered can be named. The other reasons to refuse are a subtask that would
// still be waiting, and a repeat that has no next date.
pub spec fn is_allowed(notes: Outline, task: Int, options: Options) -> Bool {
  entry = notes.entries.get(task) else return false
  entry.is_open() and ordering.is_free(notes, task) and every at in 0..notes.entries.size {
    if is_chosen(notes, task, options, at) {
      gets_its_turn(notes, task, options, at)
        and (gets_x(notes, task, options, at) or new_date(notes, at, options) is not none)
    }
  }
}

// The date that a check-off gives the task, or none if it checks the task's box instead.
pub spec fn new_date(notes: Outline, task: Int, options: Options) -> Date? {
  entry = try notes.entries.get(task)
  due = try entry.due
  repeat = try due.repeat
  if options.is_final { none } else { repeat.next(due.date, options.today) }
}

// `entry` is the one at `at`, checked off once if it's chosen, and otherwise as it was.
pub spec fn is_marked(notes: Outline, task: Int, options: Options, at: Int, entry: Entry) -> Bool {
  was = notes.entries.get(at) else return false
  if gets_x(notes, task, options, at) {
    only_box_is_checked(was, entry)
  } else if is_chosen(notes, task, options, at) {
    only_date_advances(was, entry) and entry.due?.date == new_date(notes, at, options)
  } else {
    entry == was
  }
}

// Each chosen task is checked off once, the counts above them are true, and all else is as it was.
pub spec fn is_checked_off(before: Outline, after: Outline, task: Int, options: Options) -> Bool {
  after.entries.size == before.entries.size and every at, entry in after.entries {
    marked = Entry { ..entry, counts: before.entries[at].counts }
    is_marked(before, task, options, at, marked)
      and outline.counts_follow(
        marked,
        after.entries,
        at,
        is_above_chosen(before, task, options, at),
      )
  }
}

pub spec fn only_box_is_checked(before: Entry, after: Entry) -> Bool {
  after == Entry { ..before, mark: after.mark }
    and after.mark?.at == before.mark?.at
    and after.is_checked()
}

pub spec fn only_date_advances(before: Entry, after: Entry) -> Bool {
  after == Entry { ..before, due: after.due }
    and before.due is some(was)
    and after.due is some(now)
    and now == Due { ..was, date: now.date }
    and now.date > was.date
}
