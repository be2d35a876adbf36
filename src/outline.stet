// An outline as a flat list of its headings and list items, in the order of the file.
import time { Date }
import ./progress { Count, Tally }
import ./repeat { Repeat }

// The bytes `at..end` of a file, or of a line.
pub data Span { at: Size, end: Size }

// The place between a checkbox's brackets. `at` is a byte offset in the file.
pub data Mark { at: Size, is_checked: Bool }

// A task's date. `at` is the offset of its first digit.
pub data Due { at: Size, date: Date, repeat: Repeat? = none }

// A heading or a list item. One that has a mark is a task.
pub data Entry {
  line: Size,
  title: Text,
  // Where all that's written after its box is in the file. With no box, it's all after the bullet.
  written: Span,
  // The entries beneath this one are those that follow it, up to but not including this index.
  end: Size,
  mark: Mark? = none,
  due: Due? = none,
  counts: List<Count> = [],
  tags: List<Text> = [],
  // Its children have to be finished one after another.
  is_ordered: Bool = false,
}

pub fn Entry.is_open(self) -> Bool { @mark is some(mark) and not mark.is_checked }

pub fn Entry.is_checked(self) -> Bool { @mark is some(mark) and mark.is_checked }

// Its box or its date isn't what it was.
pub fn Entry.has_moved_on(self, was: Entry) -> Bool { @mark != was.mark or @due != was.due }

pub type Outline {
  pub readonly entries: List<Entry>,
  // The lines that seem to give a date for an unfinished task that has none.
  pub readonly unread_dates: List<Size>,
}
  claim every at, entry in @entries { at < entry.end <= @entries.size }
  claim nests(@entries)

pub spec fn is_above(entries: [Entry], above: Int, below: Int) -> Bool {
  0 <= above < below < entries.size and below < entries[above].end
}

// Whatever is beneath an entry is also beneath the entries above that one.
pub spec fn nests(entries: [Entry]) -> Bool {
  every above, outer in entries {
    every below, inner in entries {
      if above < below < outer.end { inner.end <= outer.end }
    }
  }
}

pub fn Outline.new(take entries: List<Entry>, take unread_dates: List<Size> = []) -> Outline {
  require every at, entry in entries { at < entry.end <= entries.size }
  proved require nests(entries)

  Outline { entries, unread_dates }
}

// The path has all the entries above this one and no others, outermost first.
pub spec fn is_path_to(entries: [Entry], below: Int, path: [Size]) -> Bool {
  is_path_before(entries, entries.size, below, path)
}

// The same, of just the entries before the index `limit`.
spec fn is_path_before(entries: [Entry], limit: Int, below: Int, path: [Size]) -> Bool {
  (every above in path { above < limit and is_above(entries, above, below) })
    and (every above in 0..limit {
      if is_above(entries, above, below) { path.has(above) }
    })
    and every at in 1..path.size { path[at - 1] < path[at] }
}

// For each entry, lists the entries above it, outermost first.
//
// This and the other loops over all that's beneath each entry take time in proportion to the size
// of the file, since each level of nesting costs a line at least one byte.
pub fn Outline.ancestors(self) -> List<List<Size>> {
  claim result.size == @entries.size
  claim every below, path in result { is_path_to(@entries, below, path) }

  var ancestors = List.filled(@entries.size, List<Size>())
  for above, entry in @entries {
    invariant every at, path in ancestors { is_path_before(@entries, above, at, path) }

    for below in above + 1..entry.end { ancestors[below].push(above) }
  }

  ancestors
}

// Counts the boxes beneath an entry, at any depth. Its own box isn't one of them.
fn Outline.tally(self, at: Size) -> Tally {
  require at < @entries.size

  beneath = @entries[at + 1..@entries[at].end]
  done = beneath.count(entry => entry.is_checked())
  Tally { done, total: done + beneath.count(entry => entry.is_open()) }
}

// Each of the counts shows how many of these entries' boxes are checked, out of all their boxes.
spec fn show_boxes(counts: [Count], beneath: [Entry]) -> Bool {
  done = beneath.count(entry => entry.mark?.is_checked == true)
  total = beneath.count(entry => entry.mark is not none)
  every count in counts { count.text == progress.spelling(count.style, done, total) }
}

pub spec fn counts_are_true(entries: [Entry], at: Int) -> Bool {
  0 <= at < entries.size
    and at < entries[at].end <= entries.size
    and show_boxes(entries[at].counts, entries[at + 1..entries[at].end])
}

// The two are the same in everything but the numbers that their counts show.
pub spec fn same_but_for_counts(before: Entry, after: Entry) -> Bool {
  after == Entry { ..before, counts: after.counts }
    and after.counts.size == before.counts.size
    and every at, count in after.counts { count == Count { ..before.counts[at], text: count.text } }
}

pub fn Outline.true_counts(self, at: Size) -> List<Count> {
  require at < @entries.size
  claim show_boxes(result, @entries[at + 1..@entries[at].end])
  claim same_but_for_counts(@entries[at], Entry { ..@entries[at], counts: result })

  tally = @tally(at)
  @entries[at].counts.map(count => Count { ..count, text: tally.label(count.style) })
}

// Lists the entries that have a count which doesn't match their boxes.
pub fn Outline.miscounted(self) -> List<Size> {
  claim every at in result { at < @entries.size and not counts_are_true(@entries, at) }
  claim every at in 0..@entries.size { counts_are_true(@entries, at) or result.has(at) }
  claim every at in 1..result.size { result[at - 1] < result[at] }

  var found = List<Size>()
  for at, entry in @entries {
    if not entry.counts.is_empty() and entry.counts != @true_counts(at) { found.push(at) }
  }

  found
}

pub fn Outline.recount(edit self) {
  claim @entries.size == old @entries.size
  claim every at, entry in @entries {
    counts_are_true(@entries, at) and same_but_for_counts((old @entries)[at], entry)
  }

  // Working upward means that nothing beneath an entry changes once it has been counted.
  for at in reverse 0..@entries.size { @recount_entry(at) }
}

// Checks a task's box. `recount_above_changes` then sets the counts that include it.
pub fn Outline.tick(edit self, task: Size) {
  require task < @entries.size and @entries[task].is_open()

  if edit @entries[task].mark is some(mark) { mark.is_checked = true }
}

// Gives a task a new date. Its box stays as it is.
pub fn Outline.move_date(edit self, task: Size, date: Date) {
  require task < @entries.size and @entries[task].due is not none

  if edit @entries[task].due is some(due) { due.date = date }
}

// The entry's counts have been made true if `is_set`, and nothing else about it has changed.
pub spec fn counts_follow(was: Entry, after: [Entry], at: Int, is_set: Bool) -> Bool {
  entry = after.get(at) else return false
  if is_set {
    counts_are_true(after, at) and same_but_for_counts(was, entry)
  } else {
    entry == was
  }
}

pub spec fn is_above_change(before: [Entry], after: [Entry], at: Int) -> Bool {
  before.size == after.size and any below in 0..after.size {
    is_above(after, at, below) and after[below].has_moved_on(before[below])
  }
}

// Sets the counts above each task whose box or date isn't as it was `before`, and no others. All of
// those tasks come before the index `end`.
pub fn Outline.recount_above_changes(edit self, before: Outline, end: Size) {
  require end <= before.entries.size == @entries.size
  proved require every at in end..@entries.size {
    not @entries[at].has_moved_on(before.entries[at])
  }

  claim @entries.size == old @entries.size
  claim every at, was in old @entries {
    counts_follow(was, @entries, at, is_above_change(before.entries, old @entries, at))
  }

  var next_change = @entries.size
  for at in reverse 0..end {
    invariant @entries.size == old @entries.size and at <= next_change <= @entries.size
    invariant every other in at..next_change {
      not (old @entries)[other].has_moved_on(before.entries[other])
    }

    invariant next_change == @entries.size
      or (old @entries)[next_change].has_moved_on(before.entries[next_change])
    invariant every other, was in old @entries {
      is_set = at <= other and is_above_change(before.entries, old @entries, other)
      counts_follow(was, @entries, other, is_set)
    }

    if next_change < @entries[at].end { @recount_entry(at) }
    if @entries[at].has_moved_on(before.entries[at]) { next_change = at }
  }
}

fn Outline.recount_entry(edit self, at: Size) {
  require at < @entries.size
  claim @entries.size == old @entries.size
  claim counts_are_true(@entries, at) and same_but_for_counts((old @entries)[at], @entries[at])
  claim every other, entry in @entries { other == at or entry == (old @entries)[other] }
  claim every later in at + 1..@entries.size {
    if counts_are_true(old @entries, later) { counts_are_true(@entries, later) }
  }

  if not @entries[at].counts.is_empty() { @entries[at].counts = @true_counts(at) }
}
