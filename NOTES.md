# Notes

## Open questions
- **What if a count elsewhere in the file is already wrong when a task is checked off?** SPEC.md says
  that counts always equal their boxes, and also that a check-off changes only the counts that
  include the task. After an edit by hand, both can't hold. `done` sets the counts above the task,
  leaves the others and warns about them, and `recount` sets them all. The agenda always shows the
  true counts.
- **Is a repeating task ever finished?** Checking it off moves its date and leaves its box open. So it
  isn't counted as done, and in an ordered list it holds up the later steps, until `done --final`
  ticks its box. Its checked subtasks stay checked for the next round.
- **Which notation?** SPEC.md names none. It's Markdown, with the additions in README.md. A list is
  ordered only if its parent says `[ordered]`, and not just because its items are numbered.
- **Should numbers that were never meant as a count be protected?** `Standup [01/06]`,
  `Invoice [12/2026]` and `Sale [50%]` are counts, so `recount` or a check-off beneath them overwrites
  the numbers, and only the new ones are printed. Backticks protect them. The alternative is to leave
  alone those that have a leading zero, or no boxes beneath them.
- **Should the rent stay at the end of the month?** `<2027-01-31 +1m>` goes to February 28 and stays
  on the 28th. The alternative is a notation for a month's last day.
- **Should an early `.+` skip a turn?** On January 6, `<2027-01-14 .+1w>` goes to January 21, not 13,
  since a date only moves forward. So a second check-off on the same day adds another interval. The
  alternative is to keep the date, or to refuse.
- **Should a forgotten closing fence always be refused?** If its block is at the margin, it runs on to
  the end of the next block, as in Markdown, and the tasks in between are hidden with no warning. An
  indented one can hide a heading in that way, which looks like a comment in pasted code. The
  alternative is to refuse an opening fence inside a block, though that's valid Markdown.
- **Should more of Markdown be understood?** A task in an HTML comment or in indented code is offered
  and counted, and one in a quote or after two bullets isn't. An underlined heading doesn't end the
  section above it, so its tasks take that section's tags and order. Front matter is read as outline.
  One space of indentation makes a subtask, which is offered along with its parent in an ordered list.
- **Should a near miss get a warning?** These are all silently prose: a date such as `<2027/01/06>`,
  a marker on an item's second line, a box or tag beside a no-break or full-width space, and a heading
  after a second byte-order mark. `--tag a,b` finds nothing. A file whose lines end in CR alone is one
  line, so its tasks are missed and a count on it is set to 0.
- **Should a file with hard links be refused?** A save replaces the file, so its other names keep the
  old text. Symbolic links are followed.

## Rules that must always hold
1. A progress count that the program writes or shows equals the boxes beneath it.
2. In a list marked as ordered, I'm only offered the first unfinished step, and can't check off a
   later one.
3. Checking off a task changes only its mark, its date and the counts that include it.
4. A repeating date only ever moves forward.
5. Every unfinished task is on my agenda exactly once, with its own tags and those above it.
6. My file is never left half written, and two check-offs at once don't lose either.

## Other rules
- The file has to be UTF-8. Its line endings, byte-order mark and permissions are kept.
- Every command refuses a file, naming the line, if it ends inside a code block, a task has two
  dates, or something on a task starts like `<2027-` and isn't a valid date.
- A fence that's four or more columns to the right of the one that opened its block is just code. A
  task that's inside a block but to the left of its fence is refused, as a sign that it was left open.
- A date on a line with no box is prose, and dates don't pass down.
- A tab indents to the next fourth column. A paragraph after a blank line ends the items that it isn't
  indented under. Underlined headings, quotes and HTML comments have no special meaning.
- A tag starts a word, begins with a letter, and goes on with letters, digits, `-`, `_` or `/`. Tags and
  task names ignore case. With several `--tag`s, a task needs them all.
- Brackets aren't a marker if they're joined to the word before them, are part of a link, or are inside
  or touch other square brackets that aren't one. Nor is a `[/]` in the place of a box, and only a
  space, `x` or `X` makes a box.
- A backtick or a square bracket after a backslash is plain text.
- A count leaves out its own line's box. A percentage is rounded down, and is 0 if there are no boxes.
- A task and its subtasks are offered together, and checking off one never checks off another.
- `[ordered]` orders only the direct children. A waiting task is listed under Waiting even if it's
  overdue, and names an earlier task that can be done now.
- Each section is sorted by date and then by line, with undated tasks last. Upcoming has no cutoff.
- To `done`, a name that's all digits, apart from spaces around it, is a line number. A whole title
  wins over a part of one, even if that task is finished. If several unfinished tasks match, they're
  listed and none is checked off.
- A monthly or yearly date that falls in a shorter month takes its last day, and repeats from that day
  afterward, since the file holds only the one date. So January 31 goes to February 28, then March 28.
- If `.+` wouldn't give a later date, because the task was done very early, the date moves on by one
  interval instead. A repeat past the year 9999 is refused.
- If the disk fails at the very end of a save, the exit code is 2 though the file may have changed.
