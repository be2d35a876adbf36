// Writes an outline's changes into the text that it was read from, and keeps every other byte.
import time
import ./outline { Entry, Outline }

// New text for the bytes `at..end` of a file.
pub data Patch { at: Size, end: Size, text: Text } where at <= end

pub spec fn Patch.puts(self, text: [u8], at: Int, end: Int) -> Bool {
  @text == text and @at == at and @end == end
}

// The source with these patches made. It's none unless they go from left to right, with no overlap.
pub spec fn patched(source: [u8], patches: [Patch]) -> [u8]? {
  last = patches.last() else return source
  if not last.at <= last.end <= source.size { return none }
  (try patched(source[..last.at], patches[..patches.size - 1])) + last.text + source[last.end..]
}

pub fn apply(source: Str, patches: [Patch]) -> Text {
  claim patched(source, patches) == result.bytes

  var output = "", kept_from = 0
  for index, patch in patches {
    invariant every end in kept_from..=source.size {
      patched(source.bytes[..end], patches[..index]) == output.bytes + source.bytes[kept_from..end]
    }

    output.add(source[kept_from..patch.at])
    output.add(patch.text)
    kept_from = patch.end
  }

  output.add(source[kept_from..])
  output
}

// The patch writes a box, a date or a count that differs between the two versions of an entry.
pub spec fn is_change(before: Entry, after: Entry, patch: Patch) -> Bool {
  writes_box = after.mark is some(mark)
    and patch.puts(if mark.is_checked { "x" } else { " " }, mark.at, mark.at + 1)
  writes_date = after.due is some(due) and patch.puts(time.date_text(due.date), due.at, due.at + 10)
  (after.mark != before.mark and writes_box)
    or (after.due != before.due and writes_date)
    or any at, count in after.counts {
      before.counts.get(at) != count and patch.puts(count.text, count.at, count.end)
    }
}

pub spec fn is_any_change(before: Outline, after: Outline, patch: Patch) -> Bool {
  before.entries.size == after.entries.size
    and any at, entry in after.entries { is_change(before.entries[at], entry, patch) }
}

// `before` is the outline that was read from a file, and `after` is a changed copy of it.
pub fn changes(before: Outline, after: Outline) -> List<Patch> {
  require before.entries.size == after.entries.size
  claim every patch: Patch { result.has(patch) == is_any_change(before, after, patch) }

  var found = List<Patch>()
  for at, entry in after.entries {
    invariant every patch: Patch {
      found.has(patch)
        == any done in 0..at { is_change(before.entries[done], after.entries[done], patch) }
    }

    found.append(line_changes(before.entries[at], entry))
  }

  found
}

// Lists the changes to one line, from left to right.
fn line_changes(before: Entry, after: Entry) -> List<Patch> {
  claim every patch: Patch { result.has(patch) == is_change(before, after, patch) }

  var found = List<Patch>()
  if after.mark != before.mark and after.mark is some(mark) {
    found.push(Patch {
      at: mark.at,
      end: mark.at + 1,
      text: if mark.is_checked { "x" } else { " " },
    })
  }

  if after.due != before.due and after.due is some(due) {
    found.push(Patch { at: due.at, end: due.at + "YYYY-MM-DD".size, text: "{due.date}" })
  }

  for at, count in after.counts {
    if count != before.counts[at] {
      found.push(Patch { at: count.at, end: count.end, text: count.text })
    }
  }

  found.sort_by_int(patch => patch.at)
  found
}
