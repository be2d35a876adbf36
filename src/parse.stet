// Finds the headings and list items of a Markdown file, and how they nest.
import ./blocks { Block, opening_fence }
import ./entry_text
import ./lines { Line, are_lines_of, deepest_heading, heading_start, indent, is_divider }
import ./lines { item_start, lines_of, underlined_level }
import ./outline { Entry, Outline }
import ./places

const digits = ascii_set("0123456789")
const year_digits = 4

// What a line is, which can depend on the kind of the one before it.
type Kind =
  | blank
  | block  // a line of a comment, or one after a code block's opening fence
  | prose
  | divider
  | item(start: Size)
  | heading(level: Int, start: Size)
  | underlined_heading(level: Int)
  | underline

// An entry that later lines may still be beneath. It ends at a line of the same or a lower level.
data Unclosed { index: Size, level: Int }

type Builder { entries: List<Entry> = [], unclosed: List<Unclosed> = [] }
  claim every at, entry in @entries { at < entry.end <= @entries.size }
  claim outline.nests(@entries)
  claim every open in @unclosed { open.index < @entries.size }
  claim @unclosed.sorted((first, second) => first.index <= second.index)

  // No entry reaches an unclosed one yet, so that one's end is free to grow.
  claim every open in @unclosed {
    every above in 0..open.index { @entries[above].end <= open.index }
  }

pub fn read(source: Str) -> Outline {
  claim if succeeds { places.points_into(result.entries, source) }

  // Only counts are ever recounted, so the numbers on an item with nothing to count are safe.
  claim if succeeds and lines_of(source) returns lines {
    every at in 0..result.entries.size { not counts_nothing(result.entries, lines, at) }
  }

  lines = lines_of(source)
  var builder = Builder {}, follows_blank = false
  var block: Block? = none
  var previous = Kind.blank
  var unread_dates = List<Size>(), is_in_undated_task = false
  for index, line in lines {
    invariant every entry in builder.entries {
      entry.line <= index
        and places.is_written_in(entry, source, 0)
        and places.is_on_its_line(entry, source)
    }

    if line.text.is_blank() { is_in_undated_task = false }
    if block is some(open) {
      if open.ends_on(lines, index) { block = none }
      previous = :block
      continue
    }

    if blocks.starts_comment(line.text) {
      if not blocks.ends_comment(line.text) { block = :comment(line.number) }
      previous = :block
      continue
    }

    is_wrapped = previous is :prose | :item(_) and builder.wraps_before_year(line.text)
    kind = if is_wrapped { Kind.prose } else { kind_of(lines, index, previous) }
    if not is_wrapped and opening_fence(line) is some(fence) { block = :code(fence) }
    if entry_start(line.text, kind) is some((level, start)) {
      builder.add(level, line, start)
      added = builder.entries[builder.entries.size - 1]
      is_in_undated_task = added.is_open() and added.due is none
    } else if kind == :divider or (follows_blank and not line.text.is_blank()) {
      // A dividing line or a new paragraph ends the items that it isn't indented under.
      builder.close(item_level(line.text))
    }

    if is_in_undated_task
        and block is none
        and entry_text.mentions_date(line.text, is_prose: kind == :prose) {
      unread_dates.push(line.number)
    }

    follows_blank = line.text.is_blank()
    previous = kind
  }

  // Carrying on would silently hide every task below the one that was left open.
  if block is some(open) { fail open.never_closed() }

  builder.close(0)
  builder.keep_own_numbers(lines, source)
  Outline.new(take builder.entries, unread_dates)
}

// The entry is a list item that has a count, but no box beneath it.
spec fn counts_nothing(entries: [Entry], lines: [Line], at: Int) -> Bool {
  entry = entries.get(at) else return false
  line = lines.get(entry.line - 1) else return false
  entry.counts.size > 0
    and item_start(line.text) is not none
    and every below in at + 1..entry.end { entries.get(below)?.mark is none }
}

// The line looks like an item, but its number could be a year in a sentence, since it has no box
// and wouldn't end an item.
fn Builder.wraps_before_year(self, text: Str) -> Bool {
  if text.trim_start().bytes.skip(0, digits) != year_digits { return false }
  start = item_start(text) else return false
  ends_item = @unclosed.last() is some(last) and last.level >= item_level(text)
  not ends_item and not entry_text.has_box(text[start..])
}

fn Builder.add(edit self, level: Int, line: Line, start: Size) {
  @close(level)
  index = @entries.size
  @entries.push(entry_text.read(line.text[start..], line.at + start, line.number, index + 1))
  @unclosed.push(Unclosed { index, level })
}

fn Builder.close(edit self, level: Int) {
  while @unclosed.last() is some(last) and last.level >= level {
    @entries[last.index].end = @entries.size
    _ = @unclosed.pop()
  }
}

// A list item with no box beneath it has no counts. That isn't known when its line is first read,
// so one that seemed to have some is read again.
fn Builder.keep_own_numbers(edit self, lines: [Line], source: Str) {
  proved require are_lines_of(lines, source) and places.points_into(@entries, source)
  claim if succeeds { places.points_into(@entries, source) }
  claim if succeeds {
    every at in 0..@entries.size { not counts_nothing(@entries, lines, at) }
  }

  for at in reverse 0..@entries.size {
    invariant places.points_into(@entries, source)
    invariant every later in at..@entries.size { not counts_nothing(@entries, lines, later) }

    entry = @entries[at]
    if entry.counts.is_empty() { continue }
    if @entries[at + 1..entry.end].any(below => below.mark is not none) { continue }
    line = lines[entry.line - 1]
    start = item_start(line.text) else continue
    words = line.text[start..]
    @entries[at] = entry_text.read(words, line.at + start, line.number, entry.end, may_count: false)
  }
}

// A heading's level is its number of #s. Every item is deeper, by the column that it starts in.
fn item_level(text: Str) -> Int { deepest_heading + 1 + indent(text) }

fn kind_of(lines: [Line], index: Size, previous: Kind) -> Kind {
  text = lines[index].text
  if previous is :underlined_heading(_) { return :underline }
  if is_divider(text) { return :divider }
  if heading_start(text) is some(start) { return :heading(text.bytes.skip(0, "#"), start) }
  if item_start(text) is some(start) { return :item(start) }
  if previous is :blank | :block
      and underlined_level(lines, index) is some(level)
      and opening_fence(lines[index]) is none {
    return :underlined_heading(level)
  }

  if text.is_blank() { :blank } else { :prose }
}

// If this line is a heading or a list item, returns its level and where its words start.
fn entry_start(text: Str, kind: Kind) -> (Int, Size)? {
  match kind {
    :item(start) => (item_level(text), start)
    :heading(level, start) => (level, start)
    :underlined_heading(level) => (level, 0)
    :blank | :block | :prose | :divider | :underline => none
  }
}
