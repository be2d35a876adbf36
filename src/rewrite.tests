import ./parse

test "changes to one line are made from left to right, whatever their kind" {
  source = "# [ ] a [/] <2027-01-06 +1d> [%]"
  before = parse.read(source)
  var after = copy before
  after.move_date(0, try time.Date.of(2027, 1, 7))
  after.recount()
  expect apply(source, changes(before, after)) == "# [ ] a [0/0] <2027-01-07 +1d> [0%]"
}
