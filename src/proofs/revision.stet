// Carries the claims about a changed outline over to the patches that write it.
part of revision

spec fn checked_in(entries: [Entry]) -> Int { entries.count(each => each.mark?.is_checked == true) }

spec fn boxes_in(entries: [Entry]) -> Int { entries.count(each => each.mark is not none) }

// The boxes are the same, except that the one at `ticked` has been checked, if that's in range.
spec fn ticks(before: [Entry], after: [Entry], ticked: Int) -> Bool {
  before.size == after.size and every at, entry in after {
    if at == ticked {
      before[at].is_open() and entry.is_checked()
    } else {
      entry.mark == before[at].mark
    }
  }
}

proof fn tick_adds_one(before: [Entry], after: [Entry], ticked: Int) {
  require ticks(before, after, ticked)
  claim boxes_in(after) == boxes_in(before)
  claim checked_in(after) == checked_in(before) + if 0 <= ticked < before.size { 1 } else { 0 }

  last = before.size - 1
  if last >= 0 { tick_adds_one(before[..last], after[..last], ticked) }
}

proof fn changes_correct_counts(before: Outline, after: Outline, at: Int, ticked: Int) {
  require ticks(before.entries, after.entries, ticked), outline.counts_are_true(after.entries, at)
  require outline.same_but_for_counts(before.entries[at], after.entries[at])
  claim every patch: Patch {
    rewrite.is_change(before.entries[at], after.entries[at], patch)
      == corrects_count(before, at, if at < ticked < before.entries[at].end { 1 } else { 0 }, patch)
  }

  end = before.entries[at].end
  tick_adds_one(before.entries[at + 1..end], after.entries[at + 1..end], ticked - at - 1)
}

proof fn changes_are_recount(before: Outline, after: Outline) {
  require before.entries.size == after.entries.size
  require every at, entry in after.entries {
    outline.counts_are_true(after.entries, at)
      and outline.same_but_for_counts(before.entries[at], entry)
  }

  claim every patch: Patch {
    rewrite.is_any_change(before, after, patch) == is_recount(before, patch)
  }

  prove every at, entry in after.entries {
    every patch: Patch {
      rewrite.is_change(before.entries[at], entry, patch) == corrects_count(before, at, 0, patch)
    }
  } by {
    changes_correct_counts(before, after, at, -1)
  }
}

proof fn changes_are_check_off(before: Outline, after: Outline, task: Int, options: Options) {
  require checkoff.is_checked_off(before, after, task, options)
  claim every patch: Patch {
    rewrite.is_any_change(before, after, patch) == is_check_off(before, task, options, patch)
  }
}
