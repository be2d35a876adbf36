// Which lines are underlined headings, wrapped sentences and dividing lines.
import ./parse { paths, read, without_places }

test "only prose at the margin, starting a paragraph and over a bare underline, is a heading" {
  (before, may_follow) = each(
    ("", true),
    ("\u{feff}", true),
    ("# a\n## b\n- c\n \n", true),
    ("a\n", false),
    ("# a\n", false),
    ("- a\n", false),
    ("```\n\n```\n", true),
    ("<!--\n\n-->\n", true),
    ("- ~~~\n  ~~~\n", true),
    ("a\n  <!-- b --> c\n", true),
    ("```\n```\na\n", false),
    ("<!-- a -->\nb\n", false),
    ("a <!-- b -->\n", false),
    ("```a```\n", false),
  )
  prose = ["Home", "[ ] Home [9/9] <2027-01-06> [ordered] #home", "#home", "-1 **é**"]
  levels = [("===", 1), ("====== \r", 1), ("---", 2), ("------\t", 2)]
  near_misses = ["==", "--", " ===", "\t---", "=-=", "=== a", "***", "\n==="].map(text => (text, 0))
  for words in prose[..] + ["", " Home", "\tHome", "- Home", "### Home", "---", "<!-- -->"] {
    for (underline, level) in levels[..] + near_misses {
      is_heading = may_follow and prose.has(words) and level > 0
      hashes = if is_heading { "#".repeat(level) + " " } else { "" }
      found = read("{before}{words}\n{underline}\n- [ ] d\n## e").entries
      expected = read("{before}{hashes}{words}\n{underline}x\n- [ ] d\n## e").entries
      expect found.map(without_places) == expected.map(without_places)
    }
  }
}

test "an underline makes no heading in code, in a comment or at the end of front matter" {
  source = each("```\n---\n\na\n===\n```", "<!--\n---\n\na\n===\n-->", "---\ntitle: a\n---")
  expect paths(source).is_empty()
}

// What comes before a line, whether that ends with prose or an item's line, and the indentation of
// the innermost item that's still open.
table Lead         | text: Str           | has_words: Bool | open_item: Int? {
  nothing          | ""                  | false           | none
  heading          | "# [ ] a\n"         | false           | none
  underlined       | "[ ] a\n===\n"      | false           | none
  dashed           | "a\n---\n"          | false           | none
  code             | "a\n```\n```\n"     | false           | none
  comment          | "- a\n<!-- b -->\n" | false           | 0
  blank            | "- a\n\n"           | false           | 0
  divider          | "- a\n  - - -\n"    | false           | 0
  prose            | "# [ ] a\nb\n"      | true            | none
  stray_signs      | "# a\n===\n"        | true            | none
  other_year       | "a\n2026. b\n"      | true            | none
  after_list       | "- a\n\nb\n"        | true            | none
  item             | "999. [ ] a\n"      | true            | 0
  item_prose       | "- [ ] a\nb\n"      | true            | 0
  second_paragraph | "- a\n\n  b\n"      | true            | 0
  subitem          | "- a\n  - [ ] b\n"  | true            | 2
}

test "a numbered line is prose just if it's a year that goes on from words, and ends no item" {
  (lead, indent) = (each(Lead.all), each(0..=3))
  may_wrap = lead.has_words and indent > (lead.open_item else -1)
  for number in ["1.", "999)", "1000.", "2027)", "0042.", "20270."] {
    for words in [
      "",
      " Due <2027/01/05> [3/12] #a",
      " [ ] b",
      " [X]\u{a0}b",
      " [/] b",
      " ~~~\n~~~",
    ] {
      is_prose = may_wrap and number.size == 5 and words is not " [ ] b" | " [X]\u{a0}b"
      [found, expected] = [number, if is_prose { "years" } else { "*" }].map(start => {
        line = "{" ".repeat(indent)}{start}{words}"
        closing = if is_prose and words.has('~') { "\n~~~" } else { "" }
        read("{lead.text}{line}{closing}\n        - [ ] c")
      }) else panic("two files")

      expect found.entries.map(without_places) == expected.entries.map(without_places)
      expect found.unread_dates == expected.unread_dates
    }
  }
}

table Sign   | text: Str {
  star       | "*"
  dash       | "-"
  underscore | "_"
}

table Gap  | text: Str {
  nothing  | ""
  space    | " "
  wide     | "  \t"
  no_break | "\u{a0}"
}

type Indent = Int where 0 <= it <= 5

// Each gap follows a sign.
data Divider { indent: Indent, sign: Sign, gaps: [Gap; 3], more: List<Gap> }

fn Divider.text(self) -> Text {
  signs = (@gaps[..] + @more).map(gap => "{@sign.text}{gap.text}").join("")
  "{" ".repeat(@indent)}{signs}\n"
}

test "a dividing line is no entry, and ends the same items as a new paragraph would" (
  tasks: List<(Divider?, Indent)>,
) {
  var divided = "# List\n", expected = "# List\n"
  for (divider, indent) in tasks {
    if divider is some(line) {
      divided.add(line.text())
      expected.add("\n{" ".repeat(line.indent)}Thinking.\n")
    }

    divided.add("{" ".repeat(indent)}- [ ] Task\n")
    expected.add("{" ".repeat(indent)}- [ ] Task\n")
  }

  expect read(divided).entries.map(without_places) == read(expected).entries.map(without_places)
}

test "a dividing line is never an underlined heading" (divider: Divider) {
  expect paths(divider.text() + each("===", "---")).is_empty()
}

test "it takes three of one sign, and nothing else, to divide" {
  for item in ["- -", "* * -", "+ + +", "- - - a", "1. ---"] {
    expect read("{item}\n  - b").entries.map(entry => entry.end) == [2, 2]
  }

  for prose in ["--", "__", "-*-", "===", "+++", "***a***", "\u{a0}***"] {
    expect paths("- a\n{prose}\n  - b") == ["a", "a/b"]
  }
}

test "only dashes with no spaces underline the prose above them" {
  expect paths("a\n" + each("- - -", "***", "___")).is_empty()
  expect paths("***\na\n===").is_empty()
}
