// Tells the signs that can start a marker from those in inline code, in links or joined to words.
import unicode
import ./outline { Span }

// What one walk along a line finds. It passes over inline code, escapes and links' <addresses>.
pub type Markup {
  // Where a marker could start, from left to right: at each [, each < before a year, and each #
  // that starts a word.
  pub readonly signs: List<Size>,
  // The pairs of square brackets that aren't inside another pair or a link's (address).
  outermost: List<Span>,
}

// A line that `may_be_wrapped` can begin in the middle of a link's words.
pub fn Markup.new(text: Str, may_be_wrapped: Bool = false) -> Markup {
  var signs = List<Size>(), pairs = List<Span>()
  var open_brackets = List<Size>(), open_parentheses = List<Size>()
  var may_end_wrapped_link = may_be_wrapped

  // A link's (address) would start here, right after the latest ] that closed something.
  var link_at: Size? = none
  var position = 0
  while position < text.size {
    if end_of_code_or_escape(text, position) is some(end) {
      position = end
      continue
    }

    match text[position] {
      '#' => if follows_space(text, position) { signs.push(position) }
      '[' => {
        signs.push(position)
        open_brackets.push(position)
      }
      ']' => if open_brackets.pop() is some(at) {
        drop_after(edit pairs, at)
        pairs.push(Span { at, end: position + 1 })
        link_at = position + 1
      } else if may_end_wrapped_link {
        may_end_wrapped_link = false
        pairs.clear()
        link_at = position + 1
      }
      '(' => if link_at == position or not open_parentheses.is_empty() {
        open_parentheses.push(position)
      }
      ')' => if open_parentheses.pop() is some(at) { drop_after(edit pairs, at) }
      '<' => {
        starts_address = link_at == position - 1 and text[position - 1] == '('
        if starts_address and end_of_address(text, position) is some(end) {
          position = end
          continue
        }

        if after_year(text.bytes[position..]) is not none { signs.push(position) }
      }
      else => {}
    }

    position += 1
  }

  Markup { signs, outermost: pairs }
}

// If the text starts as any date does, with a < and four digits, returns what follows those.
pub fn after_year(text: [u8]) -> [u8]? {
  has_year = text is ['<', _, _, _, _, ..] and text[1..5].all(byte => byte.is_digit())
  if has_year { text[5..] } else { none }
}

// If inline code or an escaped sign starts at `position`, returns where it ends.
fn end_of_code_or_escape(text: Str, position: Size) -> Size? {
  match text.bytes[position..] {
    ['`', ..] => end_of_code(text, position)
    ['\\', '\\' | '`' | '[' | ']', ..] => position + 2
    else => none
  }
}

// Inline code ends at the next run of as many backticks. If there's none, the run is just text.
fn end_of_code(text: Str, start: Size) -> Size {
  after_opening = text.bytes.skip(start, "`")
  var position = after_opening
  while text.bytes[position..].find('`') is some(distance) {
    run_start = position + distance
    position = text.bytes.skip(run_start, "`")
    if position - run_start == after_opening - start { return position }
  }

  after_opening
}

// As in Markdown, an address can't hold another <, so one that's left open never takes in a date.
fn end_of_address(text: Str, start: Size) -> Size? {
  var position = start + 1
  while position < text.size and text[position] != '<' {
    if text[position] == '>' { return position + 1 }
    position += if text[position] == '\\' { 2 } else { 1 }
  }

  none
}

fn drop_after(edit spans: List<Span>, at: Size) {
  spans.truncate(spans.partition_point(span => span.at < at))
}

// Returns where each marker in square brackets starts. Brackets that touch are judged together,
// since [1/2][50%] is two counts but [1/2][label] is a link.
pub fn Markup.marker_starts(self, text: Str, has_marker_shape: fn([u8]) -> Bool) -> Set<Size> {
  claim every at in result {
    any end in at..=text.size { has_marker_shape(text.bytes[at..end]) }
  }

  spans = @outermost
  var starts = Set<Size>(), first = 0
  for last, span in spans {
    if spans.get(last + 1)?.at == span.end { continue }
    touching = spans[first..=last]
    first = last + 1
    if not starts_word(text, touching[0].at) or text.get(span.end) == '(' { continue }
    if touching.all(pair => has_marker_shape(text.bytes[pair.at..pair.end])) {
      for pair in touching {
        if not is_started_box(text, pair) { starts.add(pair.at) }
      }
    }
  }

  starts
}

// Some editors write [/] in place of a box, for a task that has been started.
fn is_started_box(text: Str, pair: Span) -> Bool { unicode.trim(text[..pair.end]) == "[/]" }

// A word may start with parentheses.
fn starts_word(text: Str, at: Size) -> Bool {
  before = text.bytes[..at].find_last_where(byte => byte != '(') else return true
  follows_space(text, before + 1)
}

// `at` is the start of the text, or comes right after a space of any kind.
fn follows_space(text: Str, at: Size) -> Bool {
  var before = text[..at].chars
  last = before.next_back() else return true
  last.is_space()
}
