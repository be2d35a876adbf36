// Finds the headings and list items of a Markdown file, and how they nest.
import ./outline { Entry, Mark, Outline }

const blanks = ascii_set(" \t")
const digits = ascii_set("0123456789")
const byte_order_mark = "\u{feff}"
const tab_width = 4
const deepest_heading = 6

// A line, and the offset in the file at which it starts.
data Line { number: Size, at: Size, text: Str }

// An entry that later lines may still be beneath. It ends at a line of the same or a lower level.
data Unclosed { index: Size, level: Int }

type Builder { entries: List<Entry> = [], unclosed: List<Unclosed> = [] }

pub fn read(source: Str) -> Outline {
  var builder = Builder {}, follows_blank = false
  for line in lines_of(source) {
    if heading_start(line.text) is some(start) {
      builder.add(line.text.bytes.skip(0, "#"), line, start)
    } else if item_start(line.text) is some(start) {
      builder.add(item_level(line.text), line, start)
    } else if follows_blank and not line.text.is_blank() {
      // A new paragraph ends the items that it isn't indented under.
      builder.close(item_level(line.text))
    }

    follows_blank = line.text.is_blank()
  }

  builder.close(0)
  Outline.new(take builder.entries)
}

fn lines_of(source: Str) -> List<Line> {
  body = source.trim_prefix(byte_order_mark)
  var lines = List<Line>(), at = source.size - body.size
  for index, text in body.split_inclusive('\n') {
    lines.push(Line { number: index + 1, at, text: text.trim_end() })
    at += text.size
  }

  lines
}

fn Builder.add(edit self, level: Int, line: Line, start: Size) {
  @close(level)
  index = @entries.size
  @unclosed.push(Unclosed { index, level })
  @entries.push(read_entry(line, start, index + 1))
}

fn Builder.close(edit self, level: Int) {
  while @unclosed.last() is some(last) and last.level >= level {
    @entries[last.index].end = @entries.size
    _ = @unclosed.pop()
  }
}

// A heading's level is its number of #s. Every item is deeper, by the column that it starts in.
fn item_level(text: Str) -> Int {
  var column = 0
  for byte in text.bytes.span(blanks) {
    column += if byte == '\t' { tab_width - column % tab_width } else { 1 }
  }

  deepest_heading + 1 + column
}

// If this line is a heading, returns where its words start.
fn heading_start(text: Str) -> Size? {
  hashes = text.bytes.skip(0, "#")
  if 1 <= hashes <= deepest_heading { next_word(text, hashes) } else { none }
}

// If this line is a list item, returns where its words start.
fn item_start(text: Str) -> Size? {
  indent = text.bytes.skip(0, blanks)
  after_digits = text.bytes.skip(indent, digits)
  sign = try text.get(after_digits)
  is_item = if after_digits > indent { sign is '.' | ')' } else { sign is '-' | '*' | '+' }
  if is_item { next_word(text, after_digits + 1) } else { none }
}

// Skips the blanks at `at`. Returns none if a word goes on there.
fn next_word(text: Str, at: Size) -> Size? {
  next = text.bytes.skip(at, blanks)
  if next > at or at == text.size { next } else { none }
}

fn read_entry(line: Line, start: Size, end: Size) -> Entry {
  var entry = Entry { line: line.number, title: "", end }, words_start = start
  if line.text.bytes[start..] is ['[', sign, ']', ..]
      and sign is ' ' | 'x' | 'X'
      and next_word(line.text, start + 3) is some(next) {
    entry.mark = Mark { at: line.at + start + 1, is_checked: sign != ' ' }
    words_start = next
  }

  entry.title = line.text[words_start..].words().list().join(" ")
  entry
}
