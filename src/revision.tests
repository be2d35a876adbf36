// The claims say what's written where the parser found a marker. These tests add what they leave
// out: that no markup makes a rewrite panic, and that the new file reads back as it was meant to.
import ./problem { Problem }

const digits = ascii_set("0123456789")

const line_starts = ["\n", "\n- ", "\n  - [ ] ", "\n\t* [ ] ", "\n# ", "\n## [ ] ", "\n1. [x] "]
const markers = ["[/]", "[%]", "[3/4]", " [10/10]", " [100%]", "[ordered]", "[ ]", "[X] "]
const dates = ["<2027-01-06", " +1w>", "2027-01-06", "<2027-01-06>", "<2027-01-06 +1w>"]
const signs = ["[", "]", "/", "%", "1", "(", ")", "\\", "`", "```", "#", "é", "<", ">", "[a]("]
const blocks = ["\n\n", "\n===\n", "\n---\n", "\n<!--", "-->", "\n  2027. ", "\n* * *"]
const spaces = ["\r", " ", "\t", "\u{a0}", "\u{3000}", "\u{feff}"]

table Opening | text: Str {
  item        | "- "
  task        | "- [ ] "
  heading     | "\u{feff}# É [/] "
}

fn jumble(opening: Opening, picks: [u8]) -> Text {
  fragments = line_starts[..] + markers + dates + signs + blocks + spaces
  opening.text + picks.map(pick => fragments[Int(pick) % fragments.size]).join("")
}

pub fn check_off_line(
  source: Str,
  line: Int,
  is_final: Bool = false,
  is_all: Bool = false,
) -> Revision {
  today = time.Date { year: 2027, month: 1, day: 6 }
  check_off(source, "{line}", Options { today, is_final, is_all })
}

// Drops the numbers from whatever looks like a count, without asking the parser.
fn without_numbers(line: Str) -> Text {
  line.split('[')
    .map(piece => {
      (inside, some(rest)) = piece.cut(']') else return copy piece
      sign = inside.trim_chars(digits)
      if sign is "/" | "%" { "{sign}]{rest}" } else { copy piece }
    })
    .join("[")
}

// The texts are the same byte for byte, but for the numbers of the counts on these lines.
pub fn expect_same_but_for_counts(text: Str, expected: Str, recounted: [Size]) {
  lines = text.split('\n').list()
  expected_lines = expected.split('\n').list()
  expect lines.size == expected_lines.size
  for index, line in lines {
    if recounted.has(index + 1) {
      expect without_numbers(line) == without_numbers(expected_lines[index])
    } else {
      expect line == expected_lines[index]
    }
  }
}

// Whatever numbers have gone from a line's brackets, the summary gives them for that line.
fn expect_lost_counts_shown(source: Str, revised: Revision) {
  new_lines = revised.text.split('\n').list()
  for index, line in source.split('\n').list() {
    now = new_lines[index].split('[').map(piece => copy piece.cut(']').0)
    for at, was in line.split('[').map(piece => copy piece.cut(']').0) {
      if was == now[at] or was.trim_chars(digits) is not "/" | "%" { continue }
      expect revised.summary.lines().any(said => {
        (_, some(old_counts)) = said.cut_text(" (was ") else return false
        said.starts_with("Recounted line {index + 1}:") and old_counts.contains("[{was}]")
      })
    }
  }
}

// A count that grows or shrinks moves all that follows it.
pub fn without_offsets(notes: Outline) -> List<Entry> {
  var entries = copy notes.entries
  for edit entry in entries {
    entry.written = outline.Span { at: 0, end: 0 }
    if edit entry.mark is some(mark) { mark.at = 0 }
    if edit entry.due is some(due) { due.at = 0 }
    for edit count in entry.counts { (count.at, count.end) = (0, 0) }
  }

  entries
}

test "any jumble of markup is refused, or recounts to a file whose counts read back as true" (
  opening: Opening,
  picks: List<u8>,
) {
  source = jumble(opening, picks)
  revised = recount(source) catch Problem(_) { return }
  reread = parse.read(revised.text)
  expect reread.miscounted().is_empty()
  expect without_offsets(reread) == without_offsets(revised.notes)
  expect_same_but_for_counts(revised.text, source, reread.entries.map(entry => entry.line))
  expect_lost_counts_shown(source, revised)
}

// Each check-off reads the whole jumble again.
type FewPicks = List<u8> where it.size <= 200

test "in any jumble of markup, a check-off changes only its box or date and the counts above it" (
  opening: Opening,
  picks: FewPicks,
  is_final: Bool,
) {
  source = jumble(opening, picks)
  notes = parse.read(source) catch Problem(_) { return }
  for task, entry in notes.entries {
    if not entry.is_open() { continue }
    revised = check_off_line(source, entry.line, is_final) catch :waiting(_, _) { continue }

    // The task's box is the first on its line. Inline code may hold copies of its date, and
    // reading the file back shows that the right one moved.
    (was, now) = if entry.due?.repeat is none or is_final {
      ("[ ]", "[x]")
    } else {
      ("<2027-01-06", "<2027-01-13")
    }

    var lines = revised.text.split('\n').map(line => copy line)
    expect lines[entry.line - 1].count(now) == 1
    lines[entry.line - 1] = lines[entry.line - 1].replace(now, was)

    above = notes.ancestors()[task].map(at => notes.entries[at].line)
    expect_same_but_for_counts(lines.join("\n"), source, above)
    expect_lost_counts_shown(source, revised)
    expect without_offsets(parse.read(revised.text)) == without_offsets(revised.notes)
  }
}

// Checks off the unfinished tasks among these entries, with one `done` for each.
fn one_at_a_time(source: Str, entries: [Entry], is_final: Bool) -> Text {
  var text = copy source
  for entry in entries {
    if entry.is_open() { text = check_off_line(text, entry.line, is_final).text }
  }

  text
}

test "in any jumble of markup, --all writes what one done after another would" (
  opening: Opening,
  picks: FewPicks,
  is_final: Bool,
) {
  source = jumble(opening, picks)
  notes = parse.read(source) catch Problem(_) { return }
  for task, entry in notes.entries {
    if not entry.is_open() { continue }
    expected = one_at_a_time(
      source,
      notes.entries[task..entry.end],
      is_final,
    ) catch :waiting(_, _) {
      expect check_off_line(source, entry.line, is_final, is_all: true) fails Problem.waiting(_, _)
        | Problem.behind_repeat(_, _)
      continue
    }

    revised = check_off_line(source, entry.line, is_final, is_all: true)
    expect revised.text == expected
    expect_lost_counts_shown(source, revised)
    expect without_offsets(parse.read(revised.text)) == without_offsets(revised.notes)
  }
}

test "what only looks like a marker is kept, on the very lines that change" {
  above = "a[0/1] `[0/1]` [0/1](link)\r\n"
  own = "[ ] `<2027-01-06 +1w>` 2027-01-06 [7/7]"
  source = "# [%] {above}- [ ] {own} <2027-01-06 +1w> é"
  expect check_off_line(source, 2).text == "# [0%] {above}- [ ] {own} <2027-01-13 +1w> é"
  expect check_off_line(source, 2, is_final: true).text
    == "# [100%] {above}- [x] {own} <2027-01-06 +1w> é"
}
