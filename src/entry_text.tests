fn entry(text: Str) -> Entry { read(text, 0, 1, 1) }

test "a tag starts a word, begins with a letter and ignores case" {
  expect entry("#Home call #mom, #a/b-2 #Été #घरेलू").tags == ["home", "mom", "a/b-2", "été", "घरेलू"]
  expect entry("issue #12 in C# at [x](#top) # a#b").tags.is_empty()
}

test "only the tags at the end are left out of the title" {
  expect entry("[ ]  Call  #mom today #phone #home").title == "Call #mom today"
}

test "inline code has no markers" {
  expect entry("Fix ` #a ` and `` ` #b `` #c ` #d").tags == ["c", "d"]
}

test "a task's date may be anywhere on its line" {
  task = entry("[ ] Pay (<2028-02-29>) now")
  expect task.due == Due { at: 10, date: try Date.of(2028, 2, 29) }
  expect entry("[ ] Pay <2028-02-29> now").title == "Pay now"
  expect entry("[ ] Mail <ann@example.com> if 1 <2027 `<2027-01-01>`").due is none
}

test "a mistyped date is refused on a task, and is prose elsewhere" {
  date = each(
    "<2027-02-29>",
    "<2027-1-6>",
    "<2027-01-06",
    "<2027-01-06 Wed>",
    "<2027->",
    "<2027-01-06 +0d>",
  )
  expect entry("[ ] Pay {date}") fails Problem.bad_date(1)
  expect entry("Paid {date}").title == "Paid {date}"
}

test "a task has one date" {
  expect entry("[ ] Pay <2027-01-06> <2027-01-07>") fails Problem.two_dates(1)
}

test "[ordered] is a marker only where it stands alone" {
  expect entry("Shed [ordered]")
    == Entry { line: 1, end: 1, title: "Shed", written: Span { at: 0, end: 14 }, is_ordered: true }
  expect not entry(each("a[ordered]", "[ordered](link)", "`[ordered]`", "ordered")).is_ordered
}

test "a count is a fraction or a percentage, with or without its numbers" {
  shed = entry("Shed [1/3][%] ([/]) [99999999999999999999%]")
  expect shed.counts.map(count => (count.at, count.end, count.style))
    == [(5, 10, :fraction), (10, 13, :percent), (15, 18, :fraction), (20, 43, :percent)]
}

test "other brackets aren't counts" {
  expect entry(
    each("a[1/2]", "[1/2](link)", "`[1/2]`", "[1/2/3]", "[1]", "[1/2", "[/] Begun")
  ).counts.is_empty()
}

test "a tag may have underscores, and one with punctuation after it stays in the title" {
  call = entry("Call #my_mom!")
  expect call.tags == ["my_mom"]
  expect call.title == "Call #my_mom!"
}

test "a longer run of backticks doesn't end inline code" {
  expect entry("` `` #a ` #b").tags == ["b"]
}

test "it takes four digits and a dash to look like a date" {
  words = each("<x027-", "<2x27-", "<20x7-", "<202x-", "<20277") + "01-06>"
  expect entry("[ ] {words}").title == words
}

test "a backtick after a backslash doesn't start inline code" {
  task = entry("[ ] Escape \\` by <2027-01-05> in `a [1/2] b`")
  expect task.due?.date == Date.of(2027, 1, 5)
  expect task.counts.is_empty()
}
