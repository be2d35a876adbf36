import ./outline { Mark, Span }
import ./wording

// Describes each entry by the titles from the top of the outline down to it.
pub fn paths(source: Str) -> List<Text> {
  notes = read(source)
  var found = List<Text>()
  for at, above in notes.ancestors() {
    found.push((above + [at]).map(each => copy notes.entries[each].title).join("/"))
  }

  found
}

pub fn open_titles(source: Str) -> List<Text> {
  read(source).entries.filter(entry => entry.is_open()).map(entry => copy entry.title)
}

test "headings nest by level, even when one is skipped" {
  expect paths("# a\n### b\n## c\n- d\n# e\n") == ["a", "a/b", "a/c", "a/c/d", "e"]
}

test "items nest by indentation, and a tab goes to the next fourth column" {
  expect paths("- a\n  * b\n\t1. c\n    2) d\n  + e\n- f")
    == ["a", "a/b", "a/b/c", "a/b/d", "a/e", "f"]
}

test "a paragraph ends only the items that it isn't indented under" {
  expect paths("# a\n- b\n\nThinking.\n\n  - c") == ["a", "a/b", "a/c"]
  expect paths("# a\n- b\n\n  Thinking.\n\n  - c") == ["a", "a/b", "a/b/c"]
  expect paths("# a\n- b\nwrapped\n  - c") == ["a", "a/b", "a/b/c"]
}

test "prose isn't an entry" {
  expect paths(each("", "#tag", "####### a", "-1 degrees", "**bold**", "1.5 m", "[ ] a", "---"))
    .is_empty()
}

test "a box comes first on a heading or an item" {
  expect open_titles("# [ ] a\n- [ ] b\n- [x] c\n- [X] d\n- e [ ]\n- [ ]f\n- [] g\n1. [ ]")
    == ["a", "b", ""]
}

test "a byte-order mark and CR LF are allowed, and count in offsets" {
  expect read("\u{feff}# é\r\n- [x] b\r\n").entries == [
    Entry { line: 1, title: "é", written: Span { at: 5, end: 7 }, end: 2 },
    Entry {
      line: 2,
      title: "b",
      written: Span { at: 14, end: 16 },
      end: 2,
      mark: Mark { at: 12, is_checked: true },
    },
  ]
}

test "a tab after spaces still stops at the fourth column" {
  expect paths("    - a\n" + each(" ", "  ", "   ") + "\t- b\n     - c") == ["a", "b", "b/c"]
}

test "even the deepest heading is above every item" {
  expect paths("##### a\n###### b\n- c\n\nThinking.\n- d") == ["a", "a/b", "a/b/c", "a/b/d"]
}

test "blank lines alone end nothing" { expect paths("- a\n\n \n\r\n  - b") == ["a", "a/b"] }

test "a heading or an item with no words is an entry, with either line ending" {
  expect paths(["#", "-", "  - a"].join(each("\n", "\r\n"))) == ["", "/", "//a"]
}

test "only a space, x or X makes a box" {
  sign = Char(u8(each(0x20..0x7f)))
  expect (read("- [{sign}] a").entries[0].mark is not none) == (sign is ' ' | 'x' | 'X')
}

test "a quote has no special meaning" { expect paths("> - [ ] b\n- [ ] c") == ["c"] }

pub fn without_places(entry: Entry) -> (Text, Size, Bool, List<Text>) {
  (wording.title_and_stored_counts(entry), entry.end, entry.is_open(), entry.tags)
}
