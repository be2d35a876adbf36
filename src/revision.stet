// What `done` and `recount` make of a file. The claims here are about its bytes.
import time
import ./checkoff { Options }
import ./naming
import ./outline { Entry, Outline }
import ./parse
import ./progress
import ./report
import ./rewrite { Patch }

part proofs/revision

// A file's new text, the outline that it was written from, and what to tell the user.
pub type Revision {
  pub readonly text: Text,
  pub readonly notes: Outline,
  pub readonly summary: Text,
}

// `text` is `source` with every wanted patch made, and no other byte changed.
spec fn differs_by(source: [u8], text: [u8], is_wanted: fn(Patch) -> Bool) -> Bool {
  any patches: List<Patch> {
    rewrite.patched(source, patches) == text
      and every patch: Patch { patches.has(patch) == is_wanted(patch) }
  }
}

// The patch corrects one of this entry's counts, once `newly_checked` more of its boxes are
// checked.
spec fn corrects_count(notes: Outline, at: Int, newly_checked: Int, patch: Patch) -> Bool {
  entry = notes.entries.get(at) else return false
  beneath = notes.entries[at + 1..entry.end]
  done = beneath.count(each => each.mark?.is_checked == true) + newly_checked
  total = beneath.count(each => each.mark is not none)
  any count in entry.counts {
    patch.puts(progress.spelling(count.style, done, total), count.at, count.end)
      and patch.text != count.text
  }
}

spec fn is_recount(notes: Outline, patch: Patch) -> Bool {
  any at in 0..notes.entries.size { corrects_count(notes, at, 0, patch) }
}

// How many of the tasks from `first` up to `end` get an x.
spec fn new_ticks(notes: Outline, task: Int, options: Options, first: Int, end: Int) -> Int {
  decreases end - first

  if end <= first { return 0 }
  last = if checkoff.gets_x(notes, task, options, end - 1) { 1 } else { 0 }
  new_ticks(notes, task, options, first, end - 1) + last
}

// The patch is this entry's x or new date if it's a chosen task, or its count if that includes one.
spec fn is_check_off_at(
  notes: Outline,
  task: Int,
  options: Options,
  at: Int,
  patch: Patch,
) -> Bool {
  entry = notes.entries.get(at) else return false
  is_own = if checkoff.new_date(notes, at, options) is some(date) {
    entry.due is some(due) and patch.puts(time.date_text(date), due.at, due.at + 10)
  } else {
    entry.mark is some(mark) and patch.puts("x", mark.at, mark.at + 1)
  }

  is_count = corrects_count(notes, at, new_ticks(notes, task, options, at + 1, entry.end), patch)
  (is_own and checkoff.is_chosen(notes, task, options, at))
    or (is_count and checkoff.is_above_chosen(notes, task, options, at))
}

spec fn is_check_off(notes: Outline, task: Int, options: Options, patch: Patch) -> Bool {
  any at in 0..notes.entries.size { is_check_off_at(notes, task, options, at, patch) }
}

pub fn recount(source: Str) -> Revision {
  claim succeeds == (parse.read(source) returns _)
  claim if parse.read(source) returns notes {
    succeeds and differs_by(source, result.text, patch => is_recount(notes, patch))
  }

  before = parse.read(source)
  var after = copy before
  after.recount()
  patches = rewrite.changes(before, after)
  proof changes_are_recount(before, after)
  new_counts = report.format_new_counts(before, after)
  summary = if new_counts.is_empty() { "Every count is right.\n" } else { new_counts }
  Revision { text: rewrite.apply(source, patches), notes: after, summary }
}

pub fn check_off(source: Str, name: Str, options: Options) -> Revision {
  claim if succeeds {
    parse.read(source) returns notes and naming.find_task(notes, source, name) returns _
  }

  claim if parse.read(source) returns notes and naming.find_task(notes, source, name) returns task {
    succeeds == checkoff.is_allowed(notes, task, options)
      and if succeeds {
        differs_by(source, result.text, patch => is_check_off(notes, task, options, patch))
      }
  }

  before = parse.read(source)
  task = naming.find_task(before, source, name)
  after = checkoff.check_off(before, task, options)
  patches = rewrite.changes(before, after)
  proof changes_are_check_off(before, after, task, options)
  summary = report.format_check_off(before, after, task)
  Revision { text: rewrite.apply(source, patches), notes: after, summary }
}
