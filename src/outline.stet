// An outline as a flat list of its headings and list items, in the order of the file.
import time { Date }

// The place between a checkbox's brackets. `at` is a byte offset in the file.
pub data Mark { at: Size, is_checked: Bool }

// A task's date. `at` is the offset of its first digit.
pub data Due { at: Size, date: Date }

// A heading or a list item. One that has a mark is a task.
pub data Entry {
  line: Size,
  title: Text,
  // The entries beneath this one are those that follow it, up to but not including this index.
  end: Size,
  mark: Mark? = none,
  due: Due? = none,
  tags: List<Text> = [],
  // Its children have to be finished one after another.
  is_ordered: Bool = false,
}

pub fn Entry.is_open(self) -> Bool { @mark is some(mark) and not mark.is_checked }

pub type Outline { pub readonly entries: List<Entry> }
  claim every at, entry in @entries { at < entry.end <= @entries.size }

pub fn Outline.new(take entries: List<Entry>) -> Outline {
  require every at, entry in entries { at < entry.end <= entries.size }

  Outline { entries }
}

// For each entry, lists the entries above it, outermost first.
//
// This and the other loops over all that's beneath each entry take time in proportion to the size
// of the file, since each level of nesting costs a line at least one byte.
pub fn Outline.ancestors(self) -> List<List<Size>> {
  var ancestors = List.filled(@entries.size, List<Size>())
  for above, entry in @entries {
    for below in above + 1..entry.end { ancestors[below].push(above) }
  }

  ancestors
}
