// Carries the claims about a changed outline over to the patches that write it.
part of revision

spec fn checked_in(entries: [Entry]) -> Int { entries.count(each => each.mark?.is_checked == true) }

spec fn boxes_in(entries: [Entry]) -> Int { entries.count(each => each.mark is not none) }

// The boxes are the same, except that those which get an x have been checked.
spec fn ticks(before: Outline, after: Outline, task: Int, options: Options) -> Bool {
  before.entries.size == after.entries.size and every at, entry in after.entries {
    if checkoff.gets_x(before, task, options, at) {
      entry.is_checked()
    } else {
      entry.mark == before.entries[at].mark
    }
  }
}

proof fn ticks_add_up(
  before: Outline,
  after: Outline,
  task: Int,
  options: Options,
  first: Int,
  end: Int,
) {
  require ticks(before, after, task, options) and 0 <= first <= end <= before.entries.size
  decreases end - first
  claim boxes_in(after.entries[first..end]) == boxes_in(before.entries[first..end])
  claim checked_in(after.entries[first..end])
    == checked_in(before.entries[first..end]) + new_ticks(before, task, options, first, end)

  if first < end { ticks_add_up(before, after, task, options, first, end - 1) }
}

proof fn same_boxes(before: [Entry], after: [Entry]) {
  require before.size == after.size and every at, entry in after { entry.mark == before[at].mark }
  claim boxes_in(after) == boxes_in(before) and checked_in(after) == checked_in(before)

  last = before.size - 1
  if last >= 0 { same_boxes(before[..last], after[..last]) }
}

proof fn changes_are_recount(before: Outline, after: Outline) {
  require before.entries.size == after.entries.size
  require every at, entry in after.entries {
    outline.counts_are_true(after.entries, at)
      and outline.same_but_for_counts(before.entries[at], entry)
  }

  claim every patch: Patch {
    rewrite.is_any_change(before, after, patch) == is_recount(before, patch)
  }

  prove every at, entry in after.entries {
    every patch: Patch {
      rewrite.is_change(before.entries[at], entry, patch) == corrects_count(before, at, 0, patch)
    }
  } by {
    same_boxes(before.entries[at + 1..entry.end], after.entries[at + 1..entry.end])
  }
}

proof fn line_is_checked_off(
  before: Outline,
  after: Outline,
  task: Int,
  options: Options,
  at: Int,
) {
  require checkoff.is_checked_off(before, after, task, options) and 0 <= at < before.entries.size
  claim every patch: Patch {
    rewrite.is_change(before.entries[at], after.entries[at], patch)
      == is_check_off_at(before, task, options, at, patch)
  }

  (was, entry) = (before.entries[at], after.entries[at])
  marked = Entry { ..entry, counts: was.counts }
  prove checkoff.is_marked(before, task, options, at, marked)

  if checkoff.is_above_chosen(before, task, options, at) {
    ticks_add_up(before, after, task, options, at + 1, was.end)
  }
}

proof fn changes_are_check_off(before: Outline, after: Outline, task: Int, options: Options) {
  require checkoff.is_checked_off(before, after, task, options)
  claim every patch: Patch {
    rewrite.is_any_change(before, after, patch) == is_check_off(before, task, options, patch)
  }

  prove every at, entry in after.entries {
    every patch: Patch {
      rewrite.is_change(before.entries[at], entry, patch)
        == is_check_off_at(before, task, options, at, patch)
    }
  } by {
    line_is_checked_off(before, after, task, options, at)
  }
}
