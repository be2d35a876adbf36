// Follows a code block or a comment to its end, and refuses one that seems to have been left open.
import ./entry_text
import ./lines { Line, blanks, heading_start, indent, item_start, underlined_level, width }
import ./problem { Problem }

const code_indent = 4

// A stretch of lines in which nothing is read.
pub type Block = code(Fence) | comment(line: Size)

// The run of backticks or tildes that opened a code block.
pub type Fence { line: Size, column: Int, sign: u8, size: Size }

pub fn starts_comment(text: Str) -> Bool { text.trim_start().starts_with("<!--") }

pub fn ends_comment(text: Str) -> Bool { text.contains("-->") }

// A fence may follow a bullet. Backticks that come again on their line are inline code.
pub fn opening_fence(line: Line) -> Fence? {
  start = item_start(line.text) else line.text.bytes.skip(0, blanks)
  text = line.text.bytes[start..]
  sign = try text.first()
  if sign is not '`' | '~' { return none }
  size = text.find_where(byte => byte != sign) else text.size
  if size < 3 or (sign == '`' and text[size..].has('`')) { return none }
  Fence { line: line.number, column: width(line.text.bytes[..start]), sign, size }
}

// Says whether this line of the block is its last. It fails if the block should have ended sooner.
pub fn Block.ends_on(self, lines: [Line], index: Size) -> Bool {
  line = lines[index]
  match self {
    :comment(_) => ends_comment(line.text)
    :code(fence) => {
      if fence.hides_task(lines, index) { fail Problem.hidden_task(fence.line, line.number) }
      if fence.hides_fence(line) { fail Problem.hidden_fence(fence.line, line.number) }
      fence.is_closed_by(line.text)
    }
  }
}

// What's wrong with a file that ends inside the block.
pub fn Block.never_closed(self) -> Problem {
  match self {
    :code(fence) => :unclosed_code(fence.line)
    :comment(line) => :unclosed_comment(line)
  }
}

// A fence that's well to the right of the opening one is part of the code, as in a docstring.
fn Fence.is_closed_by(self, text: Str) -> Bool {
  signs = text.trim().bytes
  signs.size >= @size and signs.all(byte => byte == @sign) and indent(text) < @column + code_indent
}

// The line opens a block, and would close this one but for its words. So this one was probably left
// open, and the next closing fence isn't its own.
fn Fence.hides_fence(self, line: Line) -> Bool {
  inner = opening_fence(line) else return false
  item_start(line.text) is none
    and @is_closed_by(line.text[..line.text.bytes.skip(0, blanks) + inner.size])
    and not @is_closed_by(line.text)
}

// A task to the left of the fence may be unindented code, or may follow a block that was left open.
// Guessing wrong would either rewrite the code or hide the task.
fn Fence.hides_task(self, lines: [Line], index: Size) -> Bool {
  indent(lines[index].text) < @column and looks_like_task(lines, index)
}

// A line of code has a box after a bullet or #s, or starts with one between a blank line and an
// underline.
fn looks_like_task(lines: [Line], index: Size) -> Bool {
  text = lines[index].text
  if (item_start(text) else heading_start(text)) is some(start) {
    return entry_text.has_box(text[start..])
  }

  entry_text.has_box(text)
    and lines[index - 1].text.is_blank()
    and underlined_level(lines, index) is not none
}
