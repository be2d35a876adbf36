fn entry(text: Str) -> Entry { read(text, 0, 1, 1) }

test "a tag starts a word, begins with a letter and ignores case" {
  expect entry("#Home call #mom, #a/b-2 #Été #घरेलू").tags == ["home", "mom", "a/b-2", "été", "घरेलू"]
  expect entry("issue #12 in C# at [x](#top) # a#b").tags.is_empty()
}

test "only the tags at the end are left out of the title" {
  expect entry("[ ]  Call  #mom today #phone #home").title == "Call #mom today"
}

test "inline code has no markers" {
  expect entry("Fix ` #a ` and `` ` #b `` #c ` #d").tags == ["c", "d"]
}
