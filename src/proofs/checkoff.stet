// Follows a check-off through its three passes: the boxes, the dates and the counts.
part of checkoff

// The boxes before the index `boxes` have been checked, and the dates before `dates` have moved.
spec fn is_marked_up_to(
  notes: Outline,
  after: Outline,
  task: Int,
  options: Options,
  boxes: Int,
  dates: Int,
) -> Bool {
  after.entries.size == notes.entries.size and every at, entry in after.entries {
    limit = if gets_x(notes, task, options, at) { boxes } else { dates }
    if at < limit { is_marked(notes, task, options, at, entry) } else { entry == notes.entries[at] }
  }
}

// If this entry is chosen, it doesn't wait, and has any next date that it needs.
spec fn may_go(
  notes: Outline,
  waits: [ordering.Wait?],
  task: Int,
  options: Options,
  at: Int,
) -> Bool {
  if is_chosen(notes, task, options, at) {
    at < waits.size
      and waits[at] is none
      and (gets_x(notes, task, options, at) or new_date(notes, at, options) is not none)
  }
}

// The outline has the same shape as `notes`, and just the tasks that get an x are newly finished.
spec fn has_new_boxes(notes: Outline, after: Outline, task: Int, options: Options) -> Bool {
  after.entries.size == notes.entries.size and every at, entry in after.entries {
    was = notes.entries[at]
    entry.end == was.end
      and entry.is_ordered == was.is_ordered
      and entry.is_open() == (was.is_open() and not gets_x(notes, task, options, at))
  }
}

proof fn waits_are_turns(notes: Outline, after: Outline, task: Int, options: Options) {
  require has_new_boxes(notes, after, task, options)
  claim every at in 0..notes.entries.size {
    ordering.is_free(after, at) == gets_its_turn(notes, task, options, at)
  }

  claim ordering.is_free(notes, task) == gets_its_turn(notes, task, options, task)
}

proof fn recount_completes(
  notes: Outline,
  marked: Outline,
  after: Outline,
  task: Int,
  options: Options,
) {
  require is_marked_up_to(notes, marked, task, options, notes.entries.size, notes.entries.size)
  require after.entries.size == marked.entries.size
  require every at, was in marked.entries {
    outline.counts_follow(
      was,
      after.entries,
      at,
      outline.is_above_change(notes.entries, marked.entries, at),
    )
  }

  claim is_checked_off(notes, after, task, options)
  claim has_new_boxes(notes, after, task, options)
  claim every at, entry in after.entries {
    entry.has_moved_on(notes.entries[at]) == is_chosen(notes, task, options, at)
  }

  claim every at in 0..notes.entries.size {
    if counts_are_true(notes.entries, at) { counts_are_true(after.entries, at) }
  }
}
