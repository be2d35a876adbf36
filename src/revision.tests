// The claims say what's written where the parser found a marker. These tests add what they leave
// out: that no markup makes a rewrite panic, and that the new file reads back as it was meant to.
import ./problem { Problem }

const digits = ascii_set("0123456789")

const line_starts = ["\n", "\n- ", "\n  - [ ] ", "\n\t* [ ] ", "\n# ", "\n## [ ] ", "\n1. [x] "]
const markers = ["[/]", "[%]", "[3/4]", " [10/10]", " [100%]", "[ordered]", "[ ]", "[X] "]
const dates = ["<2027-01-06", " +1w>", "2027-01-06", "<2027-01-06>", "<2027-01-06 +1w>"]
const signs = ["[", "]", "/", "%", "1", "(", ")", "\\", "`", "```", "#", "é", "<", ">", "[a]("]
const blocks = ["\n\n", "\n===\n", "\n---\n", "\n<!--", "-->", "\n  2027. ", "\n* * *"]
const spaces = ["\r", " ", "\t", "\u{a0}", "\u{3000}", "\u{feff}"]

table Opening | text: Str {
  item        | "- "
  task        | "- [ ] "
  heading     | "\u{feff}# É [/] "
}

fn jumble(opening: Opening, picks: [u8]) -> Text {
  fragments = line_starts[..] + markers + dates + signs + blocks + spaces
  opening.text + picks.map(pick => fragments[Int(pick) % fragments.size]).join("")
}

fn check_off_line(
  source: Str,
  line: Int,
  is_final: Bool = false,
  is_all: Bool = false,
) -> Revision {
  today = time.Date { year: 2027, month: 1, day: 6 }
  check_off(source, "{line}", Options { today, is_final, is_all })
}

// Drops the numbers from whatever looks like a count, without asking the parser.
fn without_numbers(line: Str) -> Text {
  line.split('[')
    .map(piece => {
      (inside, some(rest)) = piece.cut(']') else return copy piece
      sign = inside.trim_chars(digits)
      if sign is "/" | "%" { "{sign}]{rest}" } else { copy piece }
    })
    .join("[")
}

// The texts are the same byte for byte, but for the numbers of the counts on these lines.
fn expect_same_but_for_counts(text: Str, expected: Str, recounted: [Size]) {
  lines = text.split('\n').list()
  expected_lines = expected.split('\n').list()
  expect lines.size == expected_lines.size
  for index, line in lines {
    if recounted.has(index + 1) {
      expect without_numbers(line) == without_numbers(expected_lines[index])
    } else {
      expect line == expected_lines[index]
    }
  }
}

// Whatever numbers have gone from a line's brackets, the summary gives them for that line.
fn expect_lost_counts_shown(source: Str, revised: Revision) {
  new_lines = revised.text.split('\n').list()
  for index, line in source.split('\n').list() {
    now = new_lines[index].split('[').map(piece => copy piece.cut(']').0)
    for at, was in line.split('[').map(piece => copy piece.cut(']').0) {
      if was == now[at] or was.trim_chars(digits) is not "/" | "%" { continue }
      expect revised.summary.lines().any(said => {
        (_, some(old_counts)) = said.cut_text(" (was ") else return false
        said.starts_with("Recounted line {index + 1}:") and old_counts.contains("[{was}]")
      })
    }
  }
}

// A count that grows or shrinks moves all that follows it.
fn without_offsets(notes: Outline) -> List<Entry> {
  var entries = copy notes.entries
  for edit entry in entries {
    if edit entry.mark is some(mark) { mark.at = 0 }
    if edit entry.due is some(due) { due.at = 0 }
    for edit count in entry.counts { (count.at, count.end) = (0, 0) }
  }

  entries
}

test "any jumble of markup is refused, or recounts to a file whose counts read back as true" (
  opening: Opening,
  picks: List<u8>,
) {
  source = jumble(opening, picks)
  revised = recount(source) catch Problem(_) { return }
  reread = parse.read(revised.text)
  expect reread.miscounted().is_empty()
  expect without_offsets(reread) == without_offsets(revised.notes)
  expect_same_but_for_counts(revised.text, source, reread.entries.map(entry => entry.line))
  expect_lost_counts_shown(source, revised)
}

// Each check-off reads the whole jumble again.
type FewPicks = List<u8> where it.size <= 200

test "in any jumble of markup, a check-off changes only its box or date and the counts above it" (
  opening: Opening,
  picks: FewPicks,
  is_final: Bool,
) {
  source = jumble(opening, picks)
  notes = parse.read(source) catch Problem(_) { return }
  for task, entry in notes.entries {
    if not entry.is_open() { continue }
    revised = check_off_line(source, entry.line, is_final) catch :waiting(_, _) { continue }

    // The task's box is the first on its line. Inline code may hold copies of its date, and
    // reading the file back shows that the right one moved.
    (was, now) = if entry.due?.repeat is none or is_final {
      ("[ ]", "[x]")
    } else {
      ("<2027-01-06", "<2027-01-13")
    }

    var lines = revised.text.split('\n').map(line => copy line)
    expect lines[entry.line - 1].count(now) == 1
    lines[entry.line - 1] = lines[entry.line - 1].replace(now, was)

    above = notes.ancestors()[task].map(at => notes.entries[at].line)
    expect_same_but_for_counts(lines.join("\n"), source, above)
    expect_lost_counts_shown(source, revised)
    expect without_offsets(parse.read(revised.text)) == without_offsets(revised.notes)
  }
}

// Checks off the unfinished tasks among these entries, with one `done` for each.
fn one_at_a_time(source: Str, entries: [Entry], is_final: Bool) -> Text {
  var text = copy source
  for entry in entries {
    if entry.is_open() { text = check_off_line(text, entry.line, is_final).text }
  }

  text
}

test "in any jumble of markup, --all writes what one done after another would" (
  opening: Opening,
  picks: FewPicks,
  is_final: Bool,
) {
  source = jumble(opening, picks)
  notes = parse.read(source) catch Problem(_) { return }
  for task, entry in notes.entries {
    if not entry.is_open() { continue }
    expected = one_at_a_time(
      source,
      notes.entries[task..entry.end],
      is_final,
    ) catch :waiting(_, _) {
      expect check_off_line(source, entry.line, is_final, is_all: true) fails Problem.waiting(_, _)
        | Problem.behind_repeat(_, _)
      continue
    }

    revised = check_off_line(source, entry.line, is_final, is_all: true)
    expect revised.text == expected
    expect_lost_counts_shown(source, revised)
    expect without_offsets(parse.read(revised.text)) == without_offsets(revised.notes)
  }
}

test "what only looks like a marker is kept, on the very lines that change" {
  above = "a[0/1] `[0/1]` [0/1](link)\r\n"
  own = "[ ] `<2027-01-06 +1w>` 2027-01-06 [7/7]"
  source = "# [%] {above}- [ ] {own} <2027-01-06 +1w> é"
  expect check_off_line(source, 2).text == "# [0%] {above}- [ ] {own} <2027-01-13 +1w> é"
  expect check_off_line(source, 2, is_final: true).text
    == "# [100%] {above}- [x] {own} <2027-01-06 +1w> é"
}

test "numbers in a link, or in brackets that are joined to a word, are kept" {
  words = each(
    "Review [Split the parser [2/5]](https://example.com/7)",
    "Read [[Notes [1/2]]]",
    "Read [1/2][thread]",
    "Read [it](https://example.com \"Part [1/2]\")",
    "Check odds[0][1/2] and sum([1/2])",
  )
  source = "- [ ] {words}\n  - [ ] a"
  expect recount(source).text == source
  expect check_off_line(source, 2).text == "- [ ] {words}\n  - [x] a"
}

// Ways to write some brackets on a line, and whether they're a marker there.
table Context  | before: Str   | after: Str | is_marker: Bool {
  alone        | ""            | ""         | true
  aside        | "("           | ")"        | true
  in_sentence  | "(see "       | " here),"  | true
  after_marker | "[ordered]"   | ""         | true
  after_link   | "[a](b_(c)) " | ""         | true
  after_code   | "`[` "        | " `]`"     | true
  after_escape | "\\` \\[ "    | " \\] \\`" | true
  joined       | "a"           | ""         | false
  subscript    | "a[0]"        | ""         | false
  argument     | "f("          | ")"        | false
  code         | "`a "         | " b`"      | false
  escaped      | "\\"          | ""         | false
  late_code    | "\\` `a "     | " b`"      | false
  path_code    | "\\\\`a "     | " b\\`"    | false
  link         | ""            | "(url)"    | false
  reference    | ""            | "[label]"  | false
  label        | "[a]"         | ""         | false
  in_link      | "[a [b] "     | " c](url)" | false
  escaped_link | "[a \\] "     | " b](url)" | false
  in_wiki_link | "[[a "        | "]]"       | false
  link_title   | "[a](b_(c) '" | " [d]')"   | false
  titled_link  | "[a](b 'c "   | "')"       | false
}

fn line_of(contexts: [Context], marker: Str, otherwise: Str) -> Text {
  phrases = contexts.map(context => {
    "{context.before}{if context.is_marker { marker } else { otherwise }}{context.after}"
  })

  "- [ ] {phrases.join(" ")}\n  - [ ] a"
}

test "whatever else is on the line, a recount changes the counts and none of the user's words" (
  contexts: List<Context>,
) {
  (stale, counted) = each(("[2/5]", "[0/1]"), ("[40%]", "[0%]"))
  expect recount(line_of(contexts, stale, stale)).text == line_of(contexts, counted, stale)
}

test "whatever else is on the line, only a marker orders a list" (contexts: List<Context>) {
  expect parse.read(line_of(contexts, "[ordered]", "[ordered]")).entries[0].is_ordered
    == contexts.any(context => context.is_marker)
}

test "a date in brackets is kept, and so are numbers on an item with no box beneath it" {
  source = each("# Standup [01/06]\n- [ ] Send notes", "- [ ] Read chapter [3/12]")
  expect recount(source).text == source
}

table Number | text: Str | is_padded: Bool {
  missing    | ""        | false
  zero       | "0"       | false
  seven      | "7"       | false
  round      | "1005"    | false
  month      | "01"      | true
  zeros      | "00"      | true
  serial     | "0420"    | true
}

table Holder | prefix: Str | is_item: Bool {
  heading    | "## "       | false
  boxed      | "## [ ] "   | false
  item       | "- "        | true
  task       | "1. [ ] "   | true
  finished   | "* [x] "    | true
}

// The lines after an entry, and how many boxes they put beneath it. None is checked.
table Below | text: Str                 | boxes: Int {
  nothing   | ""                        | 0
  note      | "  - b\n"                 | 0
  code      | "  ```\n  - [ ] b\n```\n" | 0
  task      | "  - [ ] b\n"             | 1
  deep_task | "  - b\n    - [ ] c\n"    | 1
  late_task | "  - b\n  - [ ] c\n"      | 1
}

// An entry with numbers in brackets: a fraction, or with no `second`, a percentage.
data Numbered { holder: Holder, first: Number, second: Number?, below: Below }

fn Numbered.text(self, is_recounted: Bool) -> Text {
  (written, counted) = if @second is some(second) {
    ("[{@first.text}/{second.text}]", "[0/{@below.boxes}]")
  } else {
    ("[{@first.text}%]", copy "[0%]")
  }

  is_own = @first.is_padded or @second?.is_padded == true or (@holder.is_item and @below.boxes == 0)
  brackets = if is_recounted and not is_own { counted } else { written }
  "# [ ] Section\n{@holder.prefix}a {brackets} z\n{@below.text}"
}

test "a recount sets every count, and keeps all the numbers that are the user's own" (
  entries: List<Numbered>,
) {
  source = entries.map(entry => entry.text(is_recounted: false)).join("")
  expect recount(source).text == entries.map(entry => entry.text(is_recounted: true)).join("")
}

// Unicode's White_Space characters, apart from the line feed.
const all_spaces = " \t\r\u{b}\u{c}\u{85}\u{a0}\u{1680}\u{2000}\u{2001}\u{2002}\u{2003}\u{2004}"
  + "\u{2005}\u{2006}\u{2007}\u{2008}\u{2009}\u{200a}\u{2028}\u{2029}\u{202f}\u{205f}\u{3000}"

table Word | text: Str {
  plain    | "Café"
  tag      | "#phone"
  count    | "[2/5]"
  aside    | "([%])"
  ordered  | "[ordered]"
  code     | "`#a`"
  link     | "[1/2](url)"
}

fn space(pick: u8) -> Char {
  choices = all_spaces.char_list()
  choices[Int(pick) % choices.size]
}

// Each word has a space before it, which is a plain one unless the text `is_pasted`.
fn spaced(words: [(u8, Word)], is_pasted: Bool) -> Text {
  words.map(((pick, word)) => "{if is_pasted { space(pick) } else { ' ' }}{word.text}").join("")
}

fn with_plain_spaces(text: Str) -> Text {
  text.char_list().map(char => "{if all_spaces.contains("{char}") { ' ' } else { char }}").join("")
}

test "any space after a box, between words or in a name works as a plain one, and is kept" (
  heading: List<(u8, Word)>,
  task: List<(u8, Word)>,
  pick: u8,
) {
  options = Options { today: time.Date { year: 2027, month: 1, day: 6 } }
  [plain, pasted] = [false, true].map(is_pasted => {
    gap = if is_pasted { space(pick) } else { ' ' }
    words = "{gap}Call{spaced(task, is_pasted)}{gap}<2027-01-06>{gap}"
    "# Home{spaced(heading, is_pasted)}\n- [ ]{words}\n  - [ ]{gap}\n* [ ] `` {words} `` again"
  }) else panic("two files")

  for source in [plain, pasted] {
    for is_pasted in [false, true] {
      revised = check_off(source, "Call{spaced(task, is_pasted)} <2027-01-06>", options)
      expected = check_off_line(plain, 2)
      expect revised.summary == expected.summary
      expect without_offsets(revised.notes) == without_offsets(expected.notes)
      expect with_plain_spaces(revised.text) == expected.text
      expect_same_but_for_counts(revised.text, source.replace("\n- [ ]", "\n- [x]"), [1])
    }
  }
}

test "another space doesn't indent, follow a bullet, or count inside a box or a date" {
  gap = all_spaces.char_list()[each(3..all_spaces.char_count())]
  for line in ["{gap}- [ ] a", "-{gap}[ ] a", "#{gap}[ ] a", "- {gap}[ ] a", "- [{gap}] a"] {
    expect parse.read(line).entries.all(entry => entry.mark is none)
  }

  expect parse.read("- [ ] a <2027-01-06{gap}+1w>") fails Problem.bad_date(1)
  expect parse.read("- {gap}[/] Begun\n  - [ ] a").entries[0].counts.is_empty()
}

// Ways to start a link, up to its address.
table Link | text: Str {
  plain    | "[a]("
  image    | "![]("
  joined   | "see[a [b] c]("
  code     | "[`]`]("
  escaped  | "[a\\\\]("
  numbers  | "[1/2]("
}

// What an address may be made of. Elsewhere, each would be a marker or a mistake, or would hide
// one.
table Piece | text: Str {
  date      | "2027-01-04"
  repeat    | "2027-01-04 +1w"
  slashes   | "2027/01/04"
  name      | " Team é.md"
  count     | " [2/5] "
  ordered   | " [ordered] "
  tag       | " #draft "
  opening   | "("
  closing   | ")"
  bracket   | "]"
  backtick  | "`"
  escapes   | "\\>\\<"
}

fn links_of(links: [(Link, List<Piece>)]) -> Text {
  links
    .map(((link, pieces)) => " {link.text}<{pieces.map(piece => piece.text).join("")}>)")
    .join("")
}

test "a link's address stays in the title, and is never read, rewritten or warned of" (
  before: List<(Link, List<Piece>)>,
  after: List<(Link, List<Piece>)>,
) {
  (first, last) = (links_of(before), links_of(after))
  undated = parse.read("- [ ] Read{first}{last}\n  and{first}{last}\n  - [ ] a")
  task = undated.entries[0]
  expect task.title == "Read{first}{last}".words().list().join(" ")
  expect task.due is none
    and task.counts.is_empty()
    and task.tags.is_empty()
    and not task.is_ordered
  expect undated.unread_dates.is_empty()

  // The markers around the links still work.
  source = "- [ ] Read{first} [/] <2027-01-06 +1w>{last}\n  - [ ] a"
  expect check_off_line(source, 1, is_all: true).text
    == "- [ ] Read{first} [1/1] <2027-01-13 +1w>{last}\n  - [x] a"
  expect parse.read("- [ ] Read\n {first} <2027-01-06>{last}").unread_dates == [2]
}

test "angle brackets that aren't right after a link's ]( are still a date" {
  start =
    each("(", "a](", "[a\\](", "\\[a](", "`[`a](", "[a] (", "[a]( ", "[a](b ", "[a](<b) ", "[a]")
  expect parse.read("- [ ] Pay {start}<2027-01-04>)").entries[0].due is not none
  expect parse.read("- [ ] Pay {start}<2027/01/04>)").unread_dates == [1]
}

test "an address that's never closed can't hide the date after it" {
  expect parse.read("- [ ] [a](<2027-01-04 b.md) <2027-01-08>") fails Problem.bad_date(1)
}

test "a link in a task's prose may have wrapped before its address" {
  expect parse.read("- [ ] Read [the\n  minutes](<2027-01-04 a.md>)").unread_dates.is_empty()
}
