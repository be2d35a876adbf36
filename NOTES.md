# Notes

## Open questions
None.

## Rules that must always hold
1. A progress count that the program writes or shows equals the boxes beneath it. Only `Checked off`
   lines and `(was ...)` quote what a line was, and whenever a count is rewritten, I'm shown what it was.
2. In a list marked as ordered, I'm only offered the first unfinished step, and can't check off a
   later one. `done --all` takes the steps in turn, so it can if it finishes the earlier ones too.
3. `done` checks off only the task that I named, and with `--all` those beneath it. It changes only their
   marks, their dates and the counts that include them.
4. `done --all` is all or nothing: either each of those tasks that's unfinished is checked off exactly
   once, or my file is unchanged.
5. A task's whole name never checks off a task that only contains it.
6. Prose, comments, dividing lines, links' addresses and numbers that aren't a count are never rewritten
   or taken for steps.
7. My file is never left half written, and two check-offs at once don't lose either.
8. A repeating date only ever moves forward.
9. Every unfinished task with the wanted tags is on my agenda exactly once, with its own tags and those
   above it. In `week`, it either has exactly one row without `(again)`, or is counted once under
   `Not shown`.
10. In `week`, a task's day is never later than that of an unfinished task above it, or one that it
    holds up.
11. The `(again)` rows are on exactly the days of the plan that `done` would move the task to, if I
    followed it.

## Other rules
- The notation is Markdown, with the additions in README.md. A list is ordered only if its parent says
  `[ordered]`, and not just because its items are numbered.
- The file has to be UTF-8. Its line endings, byte-order mark and permissions are kept.
- Every command refuses a file, naming the line, if it ends inside a code block, a task has two
  dates, or something on a task starts like `<2027-` and isn't a valid date.
- A fence that's four or more columns to the right of the one that opened its block is just code. A
  task that's inside a block but to the left of its fence is refused, as a sign that it was left open.
- A date on a line with no box is prose, and dates pass between tasks only in `week`.
- `show` and `week` warn of unread dates in the whole file, whatever `--tag` keeps. A comment or a code
  block between a task and its prose is passed over, unless it has a blank line. So is a dividing line.
- A tab indents to the next fourth column. A paragraph after a blank line ends the items that it isn't
  indented under. Quotes have no special meaning.
- An underline may end with spaces. A line that looks like one is never a heading itself.
- An underlined heading may come right after a comment or a code block. Only a fenced block counts.
- A comment ends no list, however it's indented. What follows `-->` on its line isn't read either.
- A tag starts a word, begins with a letter, and goes on with letters, digits, `-`, `_` or `/`. Tags and
  task names ignore case. With several `--tag`s, a task needs them all.
- Brackets aren't a marker if they're joined to the word before them, are part of a link, or are inside
  or touch other square brackets that aren't one. Nor is a `[/]` in the place of a box, and only a
  space, `x` or `X` makes a box.
- The user's own numbers aren't a marker, so nor are brackets that touch them, as in `[01/06][/]`. On
  an item with no box beneath it, `[/]` and `[%]` are words too.
- A `#word` in a link's `<address>` isn't a tag. In a task's prose, a link may start on an earlier line.
- A backtick or a square bracket after a backslash is plain text.
- A count leaves out its own line's box. A percentage is rounded down, and is 0 if there are no boxes.
- `done` sets the counts above each task that it checks off. It leaves a wrong count elsewhere, even
  beneath the task that `--all` names, and warns of it. `recount` sets them all.
- A repeating task stays open until `done --final`. Until then it isn't counted as done, and in an
  ordered list it holds up the later steps. Its checked subtasks aren't reset for the next round.
- A task and its subtasks are offered together, and without `--all`, checking off one never checks off
  another.
- The summary of `done` has the tasks as they were, each with any `Due again`, then the changed counts,
  then the tasks that no longer wait. Each part is in the order of the file.
- If several tasks would make `done --all` refuse, it names the first in the file.
- `[ordered]` orders only the direct children. A waiting task is listed under Waiting even if it's
  overdue, and names an earlier task that can be done now.
- Each section is sorted by date and then by line, with undated tasks last. Upcoming has no cutoff.
- To `done`, a name that's all digits, apart from spaces around it, is a line number. A whole name
  wins over a part of a title, even if that task is finished. If several unfinished tasks match, they're
  listed and none is checked off.
- Counts may touch in a name, as in `Pack [0/1][0%]`.
- A monthly or yearly date that falls in a shorter month takes its last day, and repeats from that day
  afterward, since the file holds only the one date. So January 31 goes to February 28, then March 28.
- If `.+` wouldn't give a later date, because the task was done very early, the date moves on by one
  interval instead. So a second check-off on the same day adds another interval.
- A repeat past the year 9999 is refused.
- In `week`, a repeating task that's needed early is taken to be checked off on that earlier day, and
  moves on from its written date. A later round never changes another task's day.

### Limits
- A task in indented code is offered and counted, and one in a quote or after two bullets isn't. Front
  matter is read as outline. One space of indentation makes a subtask.
- These are prose, with no warning: a tag, a count or `[ordered]` on an item's second line, and a
  heading after a second byte-order mark.
- Inline code can't wrap to a second line. `--tag a,b` finds nothing.
- An indented code block that's left open can hide a heading, which looks like a comment in its code.
- A file whose lines end in CR alone is one line, so its later tasks are missed.
- A save replaces the file, so its hard links keep the old text. Symbolic links are followed.
- If the disk fails at the very end of a save, the exit code is 2 though the file may have changed.
