// Splits a file into lines, and tells what a line looks like. What it really is depends on the
// lines before it too.
import ./places

pub const blanks = ascii_set(" \t")
const digits = ascii_set("0123456789")
const byte_order_mark = "\u{feff}"
const tab_width = 4
pub const deepest_heading = 6

// A line, and the offset in the file at which it starts.
pub data Line { number: Size, at: Size, text: Str }

spec fn is_line_of(line: Line, source: [u8]) -> Bool {
  appears_at(source, line.text, line.at)
    and every at in line.at..line.at + line.text.size { places.is_on_line(source, at, line.number) }
}

pub spec fn are_lines_of(lines: [Line], source: [u8]) -> Bool {
  every index, line in lines { line.number == index + 1 and is_line_of(line, source) }
}

pub fn lines_of(source: Str) -> List<Line> {
  claim are_lines_of(result, source)

  body = source.trim_prefix(byte_order_mark)
  var lines = List<Line>(), at = source.size - body.size
  while at < source.size {
    invariant if at < source.size { places.is_on_line(source, at, lines.size + 1) }

    end = at + source.bytes[at..].find_or_end('\n')
    prove every inside in at..=end { source.bytes[..inside].count_of('\n') == lines.size }
    lines.push(Line { number: lines.size + 1, at, text: source[at..end].trim_end() })
    at = end + 1
  }

  lines
}

pub fn indent(text: Str) -> Int { width(text.bytes.span(blanks)) }

// Counts the columns that the blanks and bullet at the start of a line take up.
pub fn width(start: [u8]) -> Int {
  var column = 0
  for byte in start {
    column += if byte == '\t' { tab_width - column % tab_width } else { 1 }
  }

  column
}

// If this line is a heading with #s, returns where its words start.
pub fn heading_start(text: Str) -> Size? {
  hashes = text.bytes.skip(0, "#")
  if 1 <= hashes <= deepest_heading { next_word(text, hashes) } else { none }
}

// If this line is a list item, returns where its words start.
pub fn item_start(text: Str) -> Size? {
  indent = text.bytes.skip(0, blanks)
  after_digits = text.bytes.skip(indent, digits)
  sign = try text.get(after_digits)
  is_item = if after_digits > indent { sign is '.' | ')' } else { sign is '-' | '*' | '+' }
  if is_item { next_word(text, after_digits + 1) } else { none }
}

// Skips the blanks at `at`. Returns none if a word goes on there.
fn next_word(text: Str, at: Size) -> Size? {
  next = text.bytes.skip(at, blanks)
  if next > at or at == text.size { next } else { none }
}

// Three or more of one sign, with any spaces among them.
pub fn is_divider(text: Str) -> Bool {
  signs = text[text.bytes.skip(0, blanks)..]
  sign = signs.chars.first() else return false
  sign is '*' | '-' | '_'
    and signs.chars.all(char => char == sign or char.is_space())
    and signs.bytes.count(byte => Char(byte) == sign) >= 3
}

fn underline_level(text: Str) -> Int? {
  if text.size < 3 or not text.bytes.all(byte => byte == text[0]) { return none }
  match text[0] {
    '=' => 1
    '-' => 2
    else => none
  }
}

// If this line has words at the margin and the next one underlines them, returns the level.
pub fn underlined_level(lines: [Line], index: Size) -> Int? {
  text = lines[index].text
  level = try underline_level(try lines.get(index + 1)?.text)
  has_words = not text.is_empty() and underline_level(text) is none
  if has_words and indent(text) == 0 { level } else { none }
}
