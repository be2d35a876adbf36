// Tells the brackets that can be markers from those in inline code, in links or joined to words.

data Span { at: Size, end: Size }

// The brackets on a line.
pub type Brackets {
  // The pairs of square ones that aren't inside code, another pair or a link's (address).
  outermost: List<Span>,
  // Where each link's <address> ends, by where it starts.
  addresses: Map<Size, Size>,
}

// If inline code, an escaped sign or a link's <address> starts at `position`, returns where it
// ends.
pub fn Brackets.end_of_verbatim(self, text: Str, position: Size) -> Size? {
  if text[position] == '<' { @addresses.get(position) } else { end_of_literal(text, position) }
}

// If inline code or an escaped sign starts at `position`, returns where it ends.
fn end_of_literal(text: Str, position: Size) -> Size? {
  match text.bytes[position..] {
    ['`', ..] => end_of_code(text, position)
    ['\\', '\\' | '`' | '[' | ']', ..] => position + 2
    else => none
  }
}

// Inline code ends at the next run of as many backticks. If there's none, the run is just text.
fn end_of_code(text: Str, start: Size) -> Size {
  after_opening = text.bytes.skip(start, "`")
  var position = after_opening
  while text.bytes[position..].find('`') is some(distance) {
    run_start = position + distance
    position = text.bytes.skip(run_start, "`")
    if position - run_start == after_opening - start { return position }
  }

  after_opening
}

// Returns where each marker starts. Brackets that touch are judged together, since [1/2][50%] is
// two counts but [1/2][label] is a link.
pub fn Brackets.marker_starts(self, text: Str, has_marker_shape: fn([u8]) -> Bool) -> Set<Size> {
  claim every at in result {
    any end in at..=text.size { has_marker_shape(text.bytes[at..end]) }
  }

  spans = @outermost
  var starts = Set<Size>(), first = 0
  for last, span in spans {
    if spans.get(last + 1)?.at == span.end { continue }
    touching = spans[first..=last]
    first = last + 1
    if not starts_word(text, touching[0].at) or text.get(span.end) == '(' { continue }
    if touching.all(pair => has_marker_shape(text.bytes[pair.at..pair.end])) {
      for pair in touching { starts.add(pair.at) }
    }
  }

  starts
}

// A word may start with parentheses.
fn starts_word(text: Str, at: Size) -> Bool {
  before = text.bytes[..at].find_last_where(byte => byte != '(') else return true
  follows_space(text, before + 1)
}

// `at` is the start of the text, or comes right after a space of any kind.
pub fn follows_space(text: Str, at: Size) -> Bool {
  var before = text[..at].chars
  last = before.next_back() else return true
  last.is_space()
}

// A line that `may_be_wrapped` can begin in the middle of a link's words.
pub fn Brackets.new(text: Str, may_be_wrapped: Bool = false) -> Brackets {
  var spans = List<Span>(), brackets = List<Size>(), parentheses = List<Size>()
  var addresses = Map<Size, Size>(), position = 0
  if may_be_wrapped { brackets.push(0) }
  while position < text.size {
    if end_of_literal(text, position) is some(end) {
      position = end
      continue
    }

    match text[position] {
      '[' => brackets.push(position)
      ']' => if brackets.pop() is some(at) {
        drop_after(edit spans, at)
        spans.push(Span { at, end: position + 1 })
      }
      '(' => if spans.last()?.end == position or not parentheses.is_empty() {
        parentheses.push(position)
      }
      ')' => if parentheses.pop() is some(at) { drop_after(edit spans, at) }
      '<' => if spans.last()?.end == position - 1
          and text[position - 1] == '('
          and end_of_address(text, position) is some(end) {
        addresses[position] = end
        position = end
        continue
      }
      else => {}
    }

    position += 1
  }

  Brackets { outermost: spans, addresses }
}

// As in Markdown, an address can't hold another <, so one that's left open never takes in a date.
fn end_of_address(text: Str, start: Size) -> Size? {
  var position = start + 1
  while position < text.size and text[position] != '<' {
    if text[position] == '>' { return position + 1 }
    position += if text[position] == '\\' { 2 } else { 1 }
  }

  none
}

fn drop_after(edit spans: List<Span>, at: Size) {
  spans.truncate(spans.partition_point(span => span.at < at))
}
