// Reads what a heading or a list item says: its box, its title and the markers among its words.
import unicode
import ./outline { Entry, Mark }

// `text` is what follows the bullet or the #s, and starts at the offset `at` in the file.
pub fn read(text: Str, at: Size, line: Size, end: Size) -> Entry {
  var entry = Entry { line, title: "", end, mark: read_mark(text, at) }
  var title = "", kept_from = if entry.mark is none { 0 } else { "[ ]".size }
  var position = kept_from
  while position < text.size {
    byte = text[position]
    if byte == '`' {
      position = end_of_code(text, position)
      continue
    }

    starts_word = position == 0 or text[position - 1].is_space()
    if byte == '#' and starts_word and tag_name(text[position..]) is some(name) {
      entry.tags.push(unicode.name_key(name))
    }

    position += 1
  }

  title.add(text[kept_from..])
  entry.title = tidy_title(title)
  entry
}

fn read_mark(text: Str, at: Size) -> Mark? {
  ['[', sign, ']', ..] = text.bytes else return none
  if sign is not ' ' | 'x' | 'X' { return none }
  if text.get("[ ]".size) is some(next) and not next.is_space() { return none }
  Mark { at: at + 1, is_checked: sign != ' ' }
}

// Inline code ends at the next run of as many backticks. If there's none, the run is just text.
fn end_of_code(text: Str, start: Size) -> Size {
  after_opening = text.bytes.skip(start, "`")
  var position = after_opening
  while text.bytes[position..].find('`') is some(distance) {
    run_start = position + distance
    position = text.bytes.skip(run_start, "`")
    if position - run_start == after_opening - start { return position }
  }

  after_opening
}

// Returns the name of the tag that `text` starts with. A number such as #12 isn't one.
fn tag_name(text: Str) -> Str? {
  (name, _) = unicode.split_prefix_where(try text.strip_prefix("#"), is_tag_char)
  if unicode.is_letter(try name.chars.first()) { name } else { none }
}

fn is_tag_char(char: Char) -> Bool {
  unicode.is_letter(char)
    or unicode.is_digit(char)
    or unicode.category(char) is :nonspacing_mark | :spacing_mark
    or char is '-' | '_' | '/'
}

// Tags at the end are labels, and are dropped. One among the words is part of the sentence.
fn tidy_title(text: Str) -> Text {
  var words = text.words().list()
  while words.last() is some(word) and tag_name(word) is some(name) and name.size + 1 == word.size {
    _ = words.pop()
  }

  words.join(" ")
}
