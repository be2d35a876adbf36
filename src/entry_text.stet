// Reads what a heading or a list item says: its box, its title and the markers among its words.
import time { Date }
import unicode
import ./markup { Markup }
import ./outline { Due, Entry, Mark, Span }
import ./places
import ./problem { Problem }
import ./progress { Count, Style }
import ./repeat { Repeat }

const digits = ascii_set("0123456789")
const ordered = "[ordered]"

// `text` is what follows the bullet or the #s, and starts at the offset `at` in the file. Unless
// the entry `may_count`, numbers in brackets are words of its title.
pub fn read(text: Str, at: Size, line: Size, end: Size, may_count: Bool = true) -> Entry {
  claim if succeeds { result.line == line and result.end == end }
  claim if succeeds { places.is_written_in(result, text, at) }
  claim if succeeds and not may_count { result.counts.is_empty() }

  line_markup = Markup(text)
  markers = line_markup.marker_starts(text, pair => {
    pair == ordered or (may_count and count_shape(pair) is not none)
  })

  mark = read_mark(text, at)
  after_box = if mark is none { 0 } else { "[ ]".size }
  written = Span { at: at + after_box, end: at + text.size }
  var entry = Entry { line, title: "", written, end, mark }
  var title = "", kept_from = after_box
  for position in line_markup.signs {
    if read_marker(edit entry, text, position, at, markers) is some(size) {
      title.add(text[kept_from..position])
      kept_from = position + size
    } else if tag_name(text[position..]) is some(name) {
      entry.tags.push(unicode.name_key(name))
    }
  }

  title.add(text[kept_from..])
  entry.title = tidy_title(title)
  entry
}

pub fn has_box(text: Str) -> Bool { read_mark(text, 0) is not none }

fn read_mark(text: Str, at: Size) -> Mark? {
  ['[', sign, ']', ..] = text.bytes else return none
  if sign is not ' ' | 'x' | 'X' { return none }
  if text.bytes.decode_char("[ ]".size) is some((next, _)) and not next.is_space() { return none }
  Mark { at: at + 1, is_checked: sign != ' ' }
}

// If a date or one of the `markers` starts at `position`, adds it to the entry and returns its
// size.
fn read_marker(
  edit entry: Entry,
  text: Str,
  position: Size,
  at: Size,
  markers: Set<Size>,
) -> Size? {
  proved require places.is_written_in(entry, text, at)
  claim places.is_written_in(entry, text, at)

  rest = text.bytes[position..]
  if entry.mark is not none and must_be_date(rest) {
    if entry.due is not none { fail Problem.two_dates(entry.line) }
    close = rest.find('>') else fail Problem.bad_date(entry.line)
    due = read_due(text[position + 1..position + close], at + position + 1)
    entry.due = due else fail Problem.bad_date(entry.line)
    return close + 1
  }

  if not markers.has(position) { return none }
  if rest.starts_with(ordered) {
    entry.is_ordered = true
    return ordered.size
  }

  (style, size) = try count_shape(rest)
  end = position + size
  entry.counts.push(Count { at: at + position, end: at + end, style, text: text[position..end] })
  size
}

// Returns the style and size of the count that `text` starts with. Its numbers may be missing.
fn count_shape(text: [u8]) -> (Style, Size)? {
  claim if result is some((style, size)) {
    size <= text.size
      and places.is_count(text[..size], style)
      and not places.has_leading_zero(text[..size])
  }

  if text.first() != '[' { return none }
  sign_at = try end_of_number(text, 1)
  (style, close) = match try text.get(sign_at) {
    '/' => (Style.fraction, try end_of_number(text, sign_at + 1))
    '%' => (Style.percent, sign_at + 1)
    else => return none
  }

  if text.get(close) == ']' { (style, close + 1) } else { none }
}

// Skips any digits at `at`. Returns none if they have a leading zero, as a date's may.
fn end_of_number(text: [u8], at: Size) -> Size? {
  end = text.skip(at, digits)
  if end - at > 1 and text[at] == '0' { none } else { end }
}

// Whatever starts like <2027- has to be a date, so that a typo can't make a deadline vanish.
fn must_be_date(text: [u8]) -> Bool { markup.after_year(text) is some(['-', ..]) }

// Reads what's between the angle brackets.
fn read_due(text: Str, at: Size) -> Due? {
  claim if result is some(due) {
    due.at == at and text.size >= 10 and text.bytes[..10] == time.date_text(due.date)
  }

  (day, rest) = text.cut(' ')
  date = try Date.parse(day)
  repeat = rest else return Due { at, date }
  Due { at, date, repeat: try Repeat.parse(repeat.trim()) }
}

// Returns the name of the tag that `text` starts with. A number such as #12 isn't one.
fn tag_name(text: Str) -> Str? {
  (name, _) = unicode.split_prefix_where(try text.strip_prefix("#"), is_tag_char)
  if unicode.is_letter(try name.chars.first()) { name } else { none }
}

fn is_tag_char(char: Char) -> Bool {
  unicode.is_letter(char)
    or unicode.is_digit(char)
    or unicode.category(char) is :nonspacing_mark | :spacing_mark
    or char is '-' | '_' | '/'
}

// Tags at the end are labels, and are dropped. One among the words is part of the sentence.
fn tidy_title(text: Str) -> Text {
  var words = unicode.words(text)
  while words.last() is some(word) and tag_name(word) is some(name) and name.size + 1 == word.size {
    _ = words.pop()
  }

  words.join(" ")
}
