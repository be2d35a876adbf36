// Writes an outline's changes into the text that it was read from, and keeps every other byte.
import ./outline { Entry, Outline }

data Patch { at: Size, end: Size, text: Text }

// `before` is the outline that was read from `source`, and `after` is a changed copy of it.
pub fn apply(source: Str, before: Outline, after: Outline) -> Text {
  require before.entries.size == after.entries.size

  var output = "", kept_from = 0
  for at, entry in after.entries {
    for patch in patches(before.entries[at], entry) {
      output.add(source[kept_from..patch.at])
      output.add(patch.text)
      kept_from = patch.end
    }
  }

  output.add(source[kept_from..])
  output
}

// Lists the changes to one line, from left to right.
fn patches(before: Entry, after: Entry) -> List<Patch> {
  var found = List<Patch>()
  if after.mark != before.mark and after.mark is some(mark) {
    found.push(Patch {
      at: mark.at,
      end: mark.at + 1,
      text: if mark.is_checked { "x" } else { " " },
    })
  }

  if after.due != before.due and after.due is some(due) {
    found.push(Patch { at: due.at, end: due.at + "YYYY-MM-DD".size, text: "{due.date}" })
  }

  if after.counts != before.counts {
    for count in after.counts {
      found.push(Patch { at: count.at, end: count.end, text: count.text })
    }
  }

  found.sort_by_int(patch => patch.at)
  found
}
