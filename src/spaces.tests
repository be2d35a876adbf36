// Where any Unicode space counts as a space, and where only a plain one does.
import time
import ./checkoff { Options }
import ./parse
import ./problem { Problem }
import ./revision { check_off, check_off_line, expect_same_but_for_counts, without_offsets }

// Unicode's White_Space characters, apart from the line feed.
const all_spaces = " \t\r\u{b}\u{c}\u{85}\u{a0}\u{1680}\u{2000}\u{2001}\u{2002}\u{2003}\u{2004}"
  + "\u{2005}\u{2006}\u{2007}\u{2008}\u{2009}\u{200a}\u{2028}\u{2029}\u{202f}\u{205f}\u{3000}"

table Word | text: Str {
  plain    | "Café"
  tag      | "#phone"
  count    | "[2/5]"
  aside    | "([%])"
  ordered  | "[ordered]"
  code     | "`#a`"
  link     | "[1/2](url)"
}

fn space(pick: u8) -> Char {
  choices = all_spaces.char_list()
  choices[Int(pick) % choices.size]
}

// Each word has a space before it, which is a plain one unless the text `is_pasted`.
fn spaced(words: [(u8, Word)], is_pasted: Bool) -> Text {
  words.map(((pick, word)) => "{if is_pasted { space(pick) } else { ' ' }}{word.text}").join("")
}

fn with_plain_spaces(text: Str) -> Text {
  text.char_list().map(char => "{if all_spaces.contains("{char}") { ' ' } else { char }}").join("")
}

test "any space after a box, between words or in a name works as a plain one, and is kept" (
  heading: List<(u8, Word)>,
  task: List<(u8, Word)>,
  pick: u8,
) {
  options = Options { today: time.Date { year: 2027, month: 1, day: 6 } }
  [plain, pasted] = [false, true].map(is_pasted => {
    gap = if is_pasted { space(pick) } else { ' ' }
    words = "{gap}Call{spaced(task, is_pasted)}{gap}<2027-01-06>{gap}"
    "# Home{spaced(heading, is_pasted)}\n- [ ]{words}\n  - [ ]{gap}\n* [ ] `` {words} `` again"
  }) else panic("two files")

  for source in [plain, pasted] {
    for is_pasted in [false, true] {
      revised = check_off(source, "Call{spaced(task, is_pasted)} <2027-01-06>", options)
      expected = check_off_line(plain, 2)
      expect revised.summary == expected.summary
      expect without_offsets(revised.notes) == without_offsets(expected.notes)
      expect with_plain_spaces(revised.text) == expected.text
      expect_same_but_for_counts(revised.text, source.replace("\n- [ ]", "\n- [x]"), [1])
    }
  }
}

test "another space doesn't indent, follow a bullet, or count inside a box or a date" {
  gap = all_spaces.char_list()[each(3..all_spaces.char_count())]
  for line in ["{gap}- [ ] a", "-{gap}[ ] a", "#{gap}[ ] a", "- {gap}[ ] a", "- [{gap}] a"] {
    expect parse.read(line).entries.all(entry => entry.mark is none)
  }

  expect parse.read("- [ ] a <2027-01-06{gap}+1w>") fails Problem.bad_date(1)
  expect parse.read("- {gap}[/] Begun\n  - [ ] a").entries[0].counts.is_empty()
}
