// Which numbers in brackets are the user's own, and so are words and not a count.
import ./parse { paths }
import ./revision { recount }

test "the user's own numbers keep their place in the title, and the other markers still work" {
  entry = parse.read("- [ ] Read [3/12] <2027-01-06> of ([50%]) it [ordered] #book").entries[0]
  expect entry.title == "Read [3/12] of ([50%]) it"
  expect entry.due is not none and entry.is_ordered and entry.tags == ["book"]
}

test "brackets that touch the user's own numbers are words too" {
  expect paths("# a [01/06][1/2]\n- [ ] b [ordered][3/12]")
    == ["a [01/06][1/2]", "a [01/06][1/2]/b [ordered][3/12]"]
}

test "a date in brackets is kept, and so are numbers on an item with no box beneath it" {
  source = each("# Standup [01/06]\n- [ ] Send notes", "- [ ] Read chapter [3/12]")
  expect recount(source).text == source
}

table Number | text: Str | is_padded: Bool {
  missing    | ""        | false
  zero       | "0"       | false
  seven      | "7"       | false
  round      | "1005"    | false
  month      | "01"      | true
  zeros      | "00"      | true
  serial     | "0420"    | true
}

table Holder | prefix: Str | is_item: Bool {
  heading    | "## "       | false
  boxed      | "## [ ] "   | false
  item       | "- "        | true
  task       | "1. [ ] "   | true
  finished   | "* [x] "    | true
}

// The lines after an entry, and how many boxes they put beneath it. None is checked.
table Below | text: Str                 | boxes: Int {
  nothing   | ""                        | 0
  note      | "  - b\n"                 | 0
  code      | "  ```\n  - [ ] b\n```\n" | 0
  task      | "  - [ ] b\n"             | 1
  deep_task | "  - b\n    - [ ] c\n"    | 1
  late_task | "  - b\n  - [ ] c\n"      | 1
}

// An entry with numbers in brackets: a fraction, or with no `second`, a percentage.
data Numbered { holder: Holder, first: Number, second: Number?, below: Below }

fn Numbered.text(self, is_recounted: Bool) -> Text {
  (written, counted) = if @second is some(second) {
    ("[{@first.text}/{second.text}]", "[0/{@below.boxes}]")
  } else {
    ("[{@first.text}%]", copy "[0%]")
  }

  is_own = @first.is_padded or @second?.is_padded == true or (@holder.is_item and @below.boxes == 0)
  brackets = if is_recounted and not is_own { counted } else { written }
  "# [ ] Section\n{@holder.prefix}a {brackets} z\n{@below.text}"
}

test "a recount sets every count, and keeps all the numbers that are the user's own" (
  entries: List<Numbered>,
) {
  source = entries.map(entry => entry.text(is_recounted: false)).join("")
  expect recount(source).text == entries.map(entry => entry.text(is_recounted: true)).join("")
}
