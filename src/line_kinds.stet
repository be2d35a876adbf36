// Says what each line of a file is, given those before it.
import ./blocks { Block, opening_fence }
import ./entry_text
import ./lines { Line, deepest_heading, heading_start, indent, is_divider, item_start }
import ./lines { underlined_level }

const digits = ascii_set("0123456789")
const year_digits = 4

// `start` is where an entry's words start on its line.
pub type Kind =
  | blank
  | prose
  | divider
  | item(level: Int, start: Size)  // Its words may be a code block's opening fence.
  | heading(level: Int, start: Size)
  | underlined_heading(level: Int)
  | underline
  | fence  // an opening fence with no bullet
  | code   // a line after an opening fence, up to and including the closing one
  | comment

// The kinds of the lines so far, and the code block or comment that the next one is in.
pub type Classifier { pub readonly kinds: List<Kind>, block: Block? }

pub fn Classifier.new(line_count: Size) -> Classifier {
  var kinds = List<Kind>()
  kinds.reserve(line_count)
  Classifier { kinds, block: none }
}

// Moves on to the next of the lines, and returns its kind. `open_level` is the level of the
// innermost entry that it could be beneath.
pub fn Classifier.next(edit self, lines: [Line], open_level: Int?) -> Kind {
  index = @kinds.size
  kind = @kind_of(lines, index, open_level)
  if @block is some(block) {
    if block.ends_on(lines, index) { @block = none }
  } else {
    @block = block_opened_by(lines[index], kind)
  }

  @kinds.push(kind)
  kind
}

// Refuses a file that ends inside a block. Carrying on would silently hide every task below it.
pub fn Classifier.finish(self) {
  if @block is some(block) { fail block.never_closed() }
}

// The latest line comes after a blank one, with at most comments in between. A comment is passed
// over, along with its own blank lines, since it mustn't change which items a paragraph ends.
pub fn Classifier.starts_paragraph(self) -> Bool {
  @kinds[..@kinds.size - 1].last_where(kind => kind is not :comment) is some(:blank)
}

fn Classifier.kind_of(self, lines: [Line], index: Size, open_level: Int?) -> Kind {
  text = lines[index].text
  previous = @kinds.last() else Kind.blank
  if @block is some(:code(_)) { return :code }
  if @block is some(:comment(_)) or blocks.starts_comment(text) { return :comment }
  if previous is :underlined_heading(_) { return :underline }
  if is_divider(text) { return :divider }
  if heading_start(text) is some(start) { return :heading(text.bytes.skip(0, "#"), start) }
  if item_start(text) is some(start) {
    is_wrapped = previous is :prose | :item(_, _) and could_be_year(text, start, open_level)
    return if is_wrapped { :prose } else { :item(item_level(text), start) }
  }

  if opening_fence(lines[index]) is not none { return :fence }
  if previous is :blank | :code | :comment and underlined_level(lines, index) is some(level) {
    return :underlined_heading(level)
  }

  if text.is_blank() { :blank } else { :prose }
}

// The line looks like an item whose words are at `start`, but its number could be a year in a
// sentence, since it has no box and wouldn't end an item.
fn could_be_year(text: Str, start: Size, open_level: Int?) -> Bool {
  if text.trim_start().bytes.skip(0, digits) != year_digits { return false }
  ends_item = open_level is some(level) and level >= item_level(text)
  not ends_item and not entry_text.has_box(text[start..])
}

// The block that a line outside any other leaves open.
fn block_opened_by(line: Line, kind: Kind) -> Block? {
  if kind is :fence | :item(_, _) { return :code(try opening_fence(line)) }
  if kind is :comment and not blocks.ends_comment(line.text) { :comment(line.number) } else { none }
}

// A heading's level is its number of #s. Every item is deeper, by the column that it starts in.
pub fn item_level(text: Str) -> Int { deepest_heading + 1 + indent(text) }
