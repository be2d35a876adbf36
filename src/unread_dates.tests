// The warning about a date that's written where it isn't read.
import server/scenarios { CommandResult, run_command }
import ./helpers { with_notes }
import ./parse

test "show warns of a date with slashes or on a second line, and a change doesn't" with scenarios {
  advice = "this date isn't read. Write it like <2027-01-31>, on the task's first line\n"
  with_notes("- [ ] Pay tax <2027/01/05>\n- [ ] Renew the passport\n  <2027-01-05>\n", () => {
    expect run_command("show plan.md") == CommandResult {
      stdout: "Anytime\n  1  Pay tax <2027/01/05>\n  2  Renew the passport\n",
      stderr: "agenda: line 1: {advice}agenda: line 3: {advice}",
    }

    expect run_command(each("recount plan.md", "done plan.md 1")).stderr == ""
  })
}

// How a paragraph starts, and whether it's an unfinished task with no date.
table Lead | text: Str              | lacks_date: Bool {
  task     | "- [ ] a"              | true
  subtask  | "  1. [ ] a"           | true
  heading  | "# [ ] a [ordered]"    | true
  dated    | "- [ ] a <2027-01-06>" | false
  finished | "- [x] a"              | false
  note     | "  - a"                | false
  section  | "## a"                 | false
  thought  | "\n  a"                | false
}

// What a line goes on with, and whether someone could have meant it as a deadline.
table Phrase | text: Str                  | is_date: Bool {
  nothing    | ""                         | false
  slashes    | " <2027/01/05>"            | true
  dots       | "(<2027.1"                 | true
  twice      | " <2027/1/5> <2027.01.06>" | true
  after_code | " `<` <<2027/01/05>"       | true
  escaped    | " \\` <2027/01/05> `"      | true
  code       | " `` ` <2027-01-05> ``"    | false
  bare       | " 2027-01-05"              | false
  odd_years  | " <202/1 <20277/1 <2o27/1" | false
  no_month   | " <2027/x <2027_1 <2027."  | false
}

// The lines up to a paragraph's next line of prose, and whether that one starts with a date.
table Wrap      | text: Str                                  | is_date: Bool {
  indented      | "\n  b"                                    | false
  at_margin     | "\nb"                                      | false
  wrapped_date  | "\n  <2027-01-05>"                         | true
  after_comment | "\n<!-- <2027-01-05> -->\nb"               | false
  after_block   | "\n~~~ <2027-01-05>\n<2027/01/05>\n~~~\nb" | false
}

data Paragraph { lead: Lead, phrase: Phrase, more: List<(Wrap, Phrase)> }

test "show warns of just those lines of an undated task that look like they have its date" (
  paragraphs: List<Paragraph>,
) with scenarios {
  var notes = "", expected = List<Size>()
  for paragraph in paragraphs {
    var parts: List<(Str, Phrase, Bool)> = [(paragraph.lead.text, paragraph.phrase, false)]
    for (wrap, phrase) in paragraph.more { parts.push((wrap.text, phrase, wrap.is_date)) }
    for (start, phrase, starts_with_date) in parts {
      notes.add("{start}{phrase.text}")
      if paragraph.lead.lacks_date and (starts_with_date or phrase.is_date) {
        expected.push(notes.count("\n") + 1)
      }
    }

    notes.add("\n")
  }

  with_notes(notes, () => {
    shown = run_command("show plan.md" + each("", " --tag other"))
    expect shown.exit_code == 0
    expect shown.stderr.lines().map(line => copy line.cut('.').0)
      == expected.map(line => "agenda: line {line}: this date isn't read")
  })
}

test "a dividing line doesn't hide an unread date" {
  expect parse.read("- [ ] a\n{each("---", "  * * *")}\n  <2027-01-05>").unread_dates == [3]
}

test "a blank line ends the search, even in a comment or a code block" {
  block = each("<!--\n\n-->", "~~~\n\n~~~")
  expect parse.read("- [ ] a\n{block}\n  <2027-01-05>").unread_dates.is_empty()
}
