// Which brackets are markers, among inline code, escapes and links.
import ./parse
import ./problem { Problem }
import ./revision { check_off_line, recount }

test "numbers in a link, or in brackets that are joined to a word, are kept" {
  words = each(
    "Review [Split the parser [2/5]](https://example.com/7)",
    "Read [[Notes [1/2]]]",
    "Read [1/2][thread]",
    "Read [it](https://example.com \"Part [1/2]\")",
    "Check odds[0][1/2] and sum([1/2])",
  )
  source = "- [ ] {words}\n  - [ ] a"
  expect recount(source).text == source
  expect check_off_line(source, 2).text == "- [ ] {words}\n  - [x] a"
}

// Ways to write some brackets on a line, and whether they're a marker there.
table Context  | before: Str   | after: Str | is_marker: Bool {
  alone        | ""            | ""         | true
  aside        | "("           | ")"        | true
  in_sentence  | "(see "       | " here),"  | true
  after_marker | "[ordered]"   | ""         | true
  after_link   | "[a](b_(c)) " | ""         | true
  after_code   | "`[` "        | " `]`"     | true
  after_escape | "\\` \\[ "    | " \\] \\`" | true
  joined       | "a"           | ""         | false
  subscript    | "a[0]"        | ""         | false
  argument     | "f("          | ")"        | false
  code         | "`a "         | " b`"      | false
  escaped      | "\\"          | ""         | false
  late_code    | "\\` `a "     | " b`"      | false
  path_code    | "\\\\`a "     | " b\\`"    | false
  link         | ""            | "(url)"    | false
  reference    | ""            | "[label]"  | false
  label        | "[a]"         | ""         | false
  in_link      | "[a [b] "     | " c](url)" | false
  escaped_link | "[a \\] "     | " b](url)" | false
  in_wiki_link | "[[a "        | "]]"       | false
  link_title   | "[a](b_(c) '" | " [d]')"   | false
  titled_link  | "[a](b 'c "   | "')"       | false
}

fn line_of(contexts: [Context], marker: Str, otherwise: Str) -> Text {
  phrases = contexts.map(context => {
    "{context.before}{if context.is_marker { marker } else { otherwise }}{context.after}"
  })

  "- [ ] {phrases.join(" ")}\n  - [ ] a"
}

test "whatever else is on the line, a recount changes the counts and none of the user's words" (
  contexts: List<Context>,
) {
  (stale, counted) = each(("[2/5]", "[0/1]"), ("[40%]", "[0%]"))
  expect recount(line_of(contexts, stale, stale)).text == line_of(contexts, counted, stale)
}

test "whatever else is on the line, only a marker orders a list" (contexts: List<Context>) {
  expect parse.read(line_of(contexts, "[ordered]", "[ordered]")).entries[0].is_ordered
    == contexts.any(context => context.is_marker)
}

test "a [/] in the place of a box isn't a count, but a count that touches it is" {
  expect recount("- [/][/] Begun\n  - [ ] a").text == "- [/][0/1] Begun\n  - [ ] a"
  expect recount("- [ ] [/] Begun\n  - [ ] a").text == "- [ ] [0/1] Begun\n  - [ ] a"
}

// Ways to start a link, up to its address.
table Link | text: Str {
  plain    | "[a]("
  image    | "![]("
  joined   | "see[a [b] c]("
  code     | "[`]`]("
  escaped  | "[a\\\\]("
  numbers  | "[1/2]("
}

// What an address may be made of. Elsewhere, each would be a marker or a mistake, or would hide
// one.
table Piece | text: Str {
  date      | "2027-01-04"
  repeat    | "2027-01-04 +1w"
  slashes   | "2027/01/04"
  name      | " Team é.md"
  count     | " [2/5] "
  ordered   | " [ordered] "
  tag       | " #draft "
  opening   | "("
  closing   | ")"
  bracket   | "]"
  backtick  | "`"
  escapes   | "\\>\\<"
}

fn links_of(links: [(Link, List<Piece>)]) -> Text {
  links
    .map(((link, pieces)) => " {link.text}<{pieces.map(piece => piece.text).join("")}>)")
    .join("")
}

test "a link's address stays in the title, and is never read, rewritten or warned of" (
  before: List<(Link, List<Piece>)>,
  after: List<(Link, List<Piece>)>,
) {
  (first, last) = (links_of(before), links_of(after))
  undated = parse.read("- [ ] Read{first}{last}\n  and{first}{last}\n  - [ ] a")
  task = undated.entries[0]
  expect task.title == "Read{first}{last}".words().list().join(" ")
  expect task.due is none
    and task.counts.is_empty()
    and task.tags.is_empty()
    and not task.is_ordered
  expect undated.unread_dates.is_empty()

  // The markers around the links still work.
  source = "- [ ] Read{first} [/] <2027-01-06 +1w>{last}\n  - [ ] a"
  expect check_off_line(source, 1, is_all: true).text
    == "- [ ] Read{first} [1/1] <2027-01-13 +1w>{last}\n  - [x] a"
  expect parse.read("- [ ] Read\n {first} <2027-01-06>{last}").unread_dates == [2]
}

test "angle brackets that aren't right after a link's ]( are still a date" {
  start =
    each("(", "a](", "[a\\](", "\\[a](", "`[`a](", "[a] (", "[a]( ", "[a](b ", "[a](<b) ", "[a]")
  expect parse.read("- [ ] Pay {start}<2027-01-04>)").entries[0].due is not none
  expect parse.read("- [ ] Pay {start}<2027/01/04>)").unread_dates == [1]
}

test "an address that's never closed can't hide the date after it" {
  expect parse.read("- [ ] [a](<2027-01-04 b.md) <2027-01-08>") fails Problem.bad_date(1)
}

test "a link in a task's prose may have wrapped before its address" {
  expect parse.read("- [ ] Read [the\n  minutes](<2027-01-04 a.md>)").unread_dates.is_empty()
}

test "only one link can have wrapped onto a line of prose, and none onto a task's own line" {
  expect parse.read("- [ ] Read [the\n  old] minutes](<2027-01-04>)").unread_dates == [2]
  expect parse.read("- [ ] minutes](<2027/01/04>)").unread_dates == [1]
}
