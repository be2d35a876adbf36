// What `done` and `recount` make of a file. The claims here are about its bytes.
import time { Date }
import ./checkoff
import ./outline { Entry, Outline }
import ./parse
import ./progress
import ./report
import ./rewrite { Patch }

part proofs/revision

// A file's new text, the outline that it was written from, and what to tell the user.
pub type Revision {
  pub readonly text: Text,
  pub readonly notes: Outline,
  pub readonly summary: Text,
}

// `text` is `source` with every wanted patch made, and no other byte changed.
spec fn differs_by(source: [u8], text: [u8], is_wanted: fn(Patch) -> Bool) -> Bool {
  any patches: List<Patch> {
    rewrite.patched(source, patches) == text
      and every patch: Patch { patches.has(patch) == is_wanted(patch) }
  }
}

// The patch corrects one of this entry's counts, once `newly_checked` more of its boxes are
// checked.
spec fn corrects_count(notes: Outline, at: Int, newly_checked: Int, patch: Patch) -> Bool {
  entry = notes.entries.get(at) else return false
  beneath = notes.entries[at + 1..entry.end]
  done = beneath.count(each => each.mark?.is_checked == true) + newly_checked
  total = beneath.count(each => each.mark is not none)
  any count in entry.counts {
    patch.puts(progress.spelling(count.style, done, total), count.at, count.end)
      and patch.text != count.text
  }
}

spec fn is_recount(notes: Outline, patch: Patch) -> Bool {
  any at in 0..notes.entries.size { corrects_count(notes, at, 0, patch) }
}

// The patch is the task's x, or its new date if it has one, or a count that includes the task.
spec fn is_check_off(notes: Outline, task: Int, new_date: Date?, patch: Patch) -> Bool {
  entry = notes.entries.get(task) else return false
  is_own = if new_date is some(date) {
    entry.due is some(due) and patch.puts(time.date_text(date), due.at, due.at + 10)
  } else {
    entry.mark is some(mark) and patch.puts("x", mark.at, mark.at + 1)
  }

  newly_checked = if new_date is none { 1 } else { 0 }
  is_own or any at in 0..task {
    outline.is_above(notes.entries, at, task) and corrects_count(notes, at, newly_checked, patch)
  }
}

pub fn recount(source: Str) -> Revision {
  claim succeeds == (parse.read(source) returns _)
  claim if parse.read(source) returns notes {
    succeeds and differs_by(source, result.text, patch => is_recount(notes, patch))
  }

  before = parse.read(source)
  var after = copy before
  after.recount()
  patches = rewrite.changes(before, after)
  proof changes_are_recount(before, after)
  new_counts = report.format_new_counts(before, after)
  summary = if new_counts.is_empty() { "Every count is right.\n" } else { new_counts }
  Revision { text: rewrite.apply(source, patches), notes: after, summary }
}

pub fn check_off(source: Str, name: Str, today: Date, is_final: Bool) -> Revision {
  claim if succeeds {
    parse.read(source) returns notes and checkoff.find_task(notes, name) returns _
  }

  claim if parse.read(source) returns notes and checkoff.find_task(notes, name) returns task {
    date = checkoff.new_date(notes, task, today, is_final)
    succeeds == checkoff.is_allowed(notes, task, today, is_final)
      and if succeeds {
        differs_by(source, result.text, patch => is_check_off(notes, task, date, patch))
      }
  }

  before = parse.read(source)
  task = checkoff.find_task(before, name)
  var after = copy before
  checkoff.check_off(edit after, task, today, is_final)
  patches = rewrite.changes(before, after)
  proof changes_are_check_off(before, after, task, checkoff.new_date(before, task, today, is_final))
  summary = report.format_check_off(before, after, task)
  Revision { text: rewrite.apply(source, patches), notes: after, summary }
}
