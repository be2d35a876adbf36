// Finds the headings and list items of a Markdown file, and how they nest.
import ./entry_text
import ./line_kinds { Classifier, item_level }
import ./lines { Line, are_lines_of, item_start, lines_of }
import ./outline { Entry, Outline }
import ./places
import ./unread_dates

// An entry that later lines may still be beneath. It ends at a line of the same or a lower level.
data Unclosed { index: Size, level: Int }

type Builder { entries: List<Entry> = [], unclosed: List<Unclosed> = [] }
  claim every at, entry in @entries { at < entry.end <= @entries.size }
  claim outline.nests(@entries)
  claim every open in @unclosed { open.index < @entries.size }
  claim @unclosed.sorted((first, second) => first.index <= second.index)

  // No entry reaches an unclosed one yet, so that one's end is free to grow.
  claim every open in @unclosed {
    every above in 0..open.index { @entries[above].end <= open.index }
  }

pub fn read(source: Str) -> Outline {
  claim if succeeds { places.points_into(result.entries, source) }

  // Only counts are ever recounted, so the numbers on an item with nothing to count are safe.
  claim if succeeds and lines_of(source) returns lines {
    every at in 0..result.entries.size { not counts_nothing(result.entries, lines, at) }
  }

  lines = lines_of(source)
  var classifier = Classifier(lines.size), builder = Builder {}
  for index, line in lines {
    invariant every entry in builder.entries {
      entry.line <= index
        and places.is_written_in(entry, source, 0)
        and places.is_on_its_line(entry, source)
    }

    match classifier.next(lines, builder.unclosed.last()?.level) {
      :item(level, start) | :heading(level, start) => builder.add(level, line, start)
      :underlined_heading(level) => builder.add(level, line, 0)
      // A dividing line or a new paragraph ends the items that it isn't indented under.
      :divider => builder.close(item_level(line.text))
      :prose | :fence => if classifier.starts_paragraph() { builder.close(item_level(line.text)) }
      :blank | :underline | :code | :comment => {}
    }
  }

  classifier.finish()
  builder.close(0)
  builder.keep_own_numbers(lines, source)
  unread = unread_dates.find(builder.entries, lines, classifier.kinds)
  Outline.new(take builder.entries, unread)
}

// The entry is a list item that has a count, but no box beneath it.
spec fn counts_nothing(entries: [Entry], lines: [Line], at: Int) -> Bool {
  entry = entries.get(at) else return false
  line = lines.get(entry.line - 1) else return false
  entry.counts.size > 0
    and item_start(line.text) is not none
    and every below in at + 1..entry.end { entries.get(below)?.mark is none }
}

fn Builder.add(edit self, level: Int, line: Line, start: Size) {
  @close(level)
  index = @entries.size
  @entries.push(entry_text.read(line.text[start..], line.at + start, line.number, index + 1))
  @unclosed.push(Unclosed { index, level })
}

fn Builder.close(edit self, level: Int) {
  while @unclosed.last() is some(last) and last.level >= level {
    @entries[last.index].end = @entries.size
    _ = @unclosed.pop()
  }
}

// A list item with no box beneath it has no counts. That isn't known when its line is first read,
// so one that seemed to have some is read again.
fn Builder.keep_own_numbers(edit self, lines: [Line], source: Str) {
  proved require are_lines_of(lines, source) and places.points_into(@entries, source)
  claim if succeeds { places.points_into(@entries, source) }
  claim if succeeds {
    every at in 0..@entries.size { not counts_nothing(@entries, lines, at) }
  }

  for at in reverse 0..@entries.size {
    invariant places.points_into(@entries, source)
    invariant every later in at..@entries.size { not counts_nothing(@entries, lines, later) }

    entry = @entries[at]
    if entry.counts.is_empty() { continue }
    if @entries[at + 1..entry.end].any(below => below.mark is not none) { continue }
    line = lines[entry.line - 1]
    start = item_start(line.text) else continue
    words = line.text[start..]
    @entries[at] = entry_text.read(words, line.at + start, line.number, entry.end, may_count: false)
  }
}
