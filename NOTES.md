# Notes

## Open questions
None.

## Rules that must always hold
1. A progress count that the program writes or shows equals the boxes beneath it. Only `Checked off`
   lines and `(was ...)` quote what a line was, and whenever a count is rewritten, I'm shown what it was.
2. In a list marked as ordered, I'm only offered the first unfinished step, and can't check off a
   later one. `done --all` takes the steps in turn, so it can if it finishes the earlier ones too.
3. `done` checks off only the task that I named, and with `--all` those beneath it. It changes only their
   marks, their dates and the counts that include them.
4. `done --all` is all or nothing: either each of those tasks that's unfinished is checked off exactly
   once, or my file is unchanged.
5. A task's whole name never checks off a task that only contains it.
6. Prose, comments, dividing lines, links' addresses and numbers that aren't a count are never rewritten
   or taken for steps.
7. My file is never left half written, and two check-offs at once don't lose either.
8. A repeating date only ever moves forward.
9. Every unfinished task with the wanted tags is on my agenda exactly once, with its own tags and those
   above it. In `week`, it either has exactly one row without `(again)`, or is counted once under
   `Not shown`.
10. In `week`, a task's day is never later than that of an unfinished task above it, or one that it
    holds up.
11. The `(again)` rows are on exactly the days of the plan that `done` would move the task to, if I
    followed it.

## Other rules
### Reading
- The file has to be UTF-8. Its line endings, byte-order mark and permissions are kept.
- Every command refuses a file, naming the line, if it ends inside a code block, a task has two
  dates, or something on a task starts like `<2027-` and isn't a valid date.
- A fence that's four or more columns to the right of the one that opened its block is just code. A
  task that's inside a block but to the left of its fence is refused, as a sign that it was left open.
- A tab indents to the next fourth column. Quotes have no special meaning.
- A paragraph after a blank line ends the items that it isn't indented under, even with a comment in
  between. A comment ends no list, however it's indented, and nor does a blank line inside one.
- An underline may end with spaces. A line that looks like one is never a heading itself.
- Only a space, `x` or `X` makes a box. A `[/]` in the place of one is neither a box nor a count.
- Brackets aren't a marker if they're joined to the word before them, or are inside or touch other
  square brackets that aren't one, such as the user's own numbers in `[01/06][/]`. On an item with no box
  beneath it, `[/]` and `[%]` are words too. `[ordered]` has to be in lower case.
- A backtick or a square bracket after a backslash is plain text.
- A tag starts a word, begins with a letter, and goes on with letters, digits, `-`, `_` or `/`. Tags
  ignore case.
- A date on a line with no box is prose, and dates pass between tasks only in `week`.

### `show` and `week`
- Each section is sorted by date and then by line, with undated tasks last. Upcoming has no cutoff.
- A task and its subtasks are offered together. `[ordered]` orders only the direct children, and a
  waiting task is listed under Waiting even if it's overdue.
- They warn of unread dates in the whole file, whatever `--tag` keeps. Between a task and its prose, they
  pass over a dividing line, and a comment or a code block that has no blank line. In that prose, a link
  may start on an earlier line.
- In `week`, a repeating task that's needed early is taken to be checked off on that earlier day, and
  moves on from its written date. A later round never changes another task's day.

### `done` and `recount`
- A percentage is 0 if there are no boxes.
- `done` leaves a wrong count that includes none of the tasks that it checks off, even beneath the one
  that `--all` names, and warns of it.
- The summary of `done` has the tasks as they were, each with any `Due again`, then the changed counts,
  then the tasks that no longer wait. Each part is in the order of the file.
- If several tasks would make `done --all` refuse, it names the first in the file.
- A repeating task isn't counted as done until `--final`. Its checked subtasks aren't reset for the next
  round.
- A monthly or yearly date that falls in a shorter month takes its last day, and repeats from that day
  afterward, since the file holds only the one date. So January 31 goes to February 28, then March 28.
