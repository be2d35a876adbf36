# Reviews

## 2027-01-07, after `done --all`

### Bugs
**1. `done` checks off the wrong task when it's given the exact words of one that ends in a tag.**

    - [ ] Email #alice
    - [ ] Email #alice about the lease
      - [ ] Scan the contract

Run `agenda done plan.md "Email #alice" --all`.

- **The right answer:** line 1 is checked off, since the name is all that's written on it. Listing lines 1
  and 2 and changing nothing would be safe too. NOTES.md says that a whole title wins over a part of one,
  and that none is checked off if several match. The ticket says that `--all` never checks off a task
  other than the one that I named and those beneath it. Nothing tells a user that a tag is a part of the
  title in the middle of a line but not at its end, and `show` prints line 1 as `Email  #alice`.
- **What it did:** it checked off lines 2 and 3, left line 1 open and exited with 0. The summary names
  those lines, but there's no warning. Without `--all`, it checks off line 2.
- It also checks off line 2 if line 1 is `[x]`, where it should say that line 1 is already checked off.
- A count does the same. With `- [ ] Pack [0/1]`, a subtask and then `- [ ] Pack [0/1] again`, the name
  `Pack [0/1]`, which is just as `show` prints the first, checks off the second.
- With no longer task to hit, the name is refused. Given `- [ ] Call #mom` and `- [ ] Call #dad`,
  `done plan.md "Call #mom"` says that no task matches.

### For the owner to decide
README.md or NOTES.md names each of these gaps, or they follow from a rule there. I ran them all, and
each could hurt a user.

1. **Should `--all` go past a repeating step?** This is the open question in NOTES.md. Take
   `- [ ] Morning [ordered]` with the steps `Pills <2027-01-07 +1d>` and `Walk <2027-01-07 +1d>`. `--all` is
   refused, though the ticket gives each repeat its next date, and `Walk` can never get a round while
   `Pills` repeats. The message suggests `--final`, which ends both repeats for good.
2. **`--all` now makes a misread nesting change the file.** In each of these, `done plan.md pack --all`
   also checks off `Pay tax`, which Markdown doesn't put under `Pack`. Only the summary shows it.
   - `- [ ] Pack` is followed by ` - [ ] Pay tax`, with one stray space.
   - `## [ ] Pack` is followed by a heading that isn't read as one, and then `- [ ] Pay tax`. That heading
     is ` ## Work` with a space before it, is underlined with just `==`, or is underlined and wraps.
   - `- [ ] Pack` is followed by `---`, or by a code block and then at once a line of prose at the margin.
     Then comes `  - [ ] Pay tax`.
3. **Some comments and code are rewritten.** Under `- [ ] Pack <!-- dropped`, `--all` checks off a subtask
   that comes before the `-->`, and it checks off a box in indented code. `done` on
   `- [ ] Gym <!-- was <2027-01-04 +1w> -->` moves the date in the comment, and leaves the task open.
4. **Some tasks vanish with no warning.** `show` says `Nothing to do.` for an overdue task with a no-break
   space after its box, or after a forgotten `-->` or closing fence that a later one makes up for. A
   started step, `- [/] first`, isn't listed and doesn't hold up the next. `--all` leaves out a subtask in
   a quote or after two bullets, and the count then says that all are done.
5. **Some dates and orders are ignored with no warning.** These are `<01/05/2027>`, a date on a bullet of
   its own, a date on a heading that has no box, and `[ordered]` on an item's second line.
6. **Your own numbers can be overwritten.** `# Standup [11/16]`, or `- [ ] Read chapter [3/12]` once it has
   a subtask, becomes `[1/1]`. Only the summary has the old numbers.
7. **A repeating checklist is only good once.** After `--all` on a weekly `Clean`, its plain subtasks stay
   checked, so the next round starts at `[1/1]` with none of them on the agenda.
8. **A month's last day drifts.** Rent on `<2027-01-31 +1m>` goes to February 28, and then March 28.
9. **A hard link keeps the old text** after a save.

### What I tried, and found nothing else in
- `done --all`, with and without `--final`, against a model of my own on 6,000 generated outlines with
  ordered lists, repeats and wrong counts. The file, the summary and the exit code all agreed.
- `week` and `done --all` on 4,000 files of jumbled markup, with no panic. By hand: CR LF, a byte-order mark,
  accents, huge intervals and line numbers, an empty file, one cut short, and ten settings of `TZ`.
- Thirty `--all` runs at once, half of them through a link. Chains of links, pipes, a closed or full
  output, and odd file names. A save keeps the owner, the mode and the access list.
- Each command on 100,000 subtasks (flat, 200 deep, or long overdue) and on a 3 MB line. All took under a
  second, and `--all` was about as quick as `show`.

## 2027-01-07, a second look
The program is the same as above, so that review's bug and questions still stand.

### Bugs
**1. A sentence that wraps just before a year is read as a list item, and an ordered list loses its order.**

    - [ ] Budget [ordered]
      This has to cover all of
      2027. Do these in turn:
        - [ ] Ask
        - [ ] Submit <2027-01-08>

Run `agenda done plan.md submit`.

- **The right answer:** it's refused, since `Submit` waits for `Ask`, as it is when `2027.` ends line 2
  instead. In CommonMark, a numbered list can only break into a paragraph if it starts at 1, so line 3 is
  prose. README.md says that paragraphs are left alone, and SPEC.md that only the first unfinished task of
  an ordered list is offered. Neither README.md nor NOTES.md names this limit.
- **What it did:** it checked off `Submit` and exited with 0, with no warning. `week` lists `Submit` as not
  waiting, under `Budget > Do these in turn:`, and counts `Ask` as undated.
- A deadline is lost in the same way. Given `- [ ] File the return for` and then
  `  2026. It is due <2027-01-05>`, `show` puts the task under Anytime without the warning that README.md
  promises. With `last year.` in place of `2026.`, it warns.
- A paragraph can be rewritten. Given `We last tried in`, `2026. It scored [3/12] with the council.`, a blank
  line and `  - [ ] Base`, `recount` turns the `[3/12]` into `[0/1]`.
- The dividing lines `* * *` and `- - -` are read as items too. Put one between `# Shed [ordered]` and its
  steps, which are indented by two spaces, and every step is offered. With `***`, the order holds.

**2. `done` checks off the wrong task if the right one has a no-break space,** as pasted text often does.

    printf -- '- [ ] Call\302\240mom\n- [ ] Call mom about the lease\n' > plan.md
    agenda done plan.md "Call mom"

- **The right answer:** line 1 is checked off, or both are listed and neither is. `show` prints line 1 as
  `Call mom`, and README.md says that names match apart from case and spacing, and that a whole title wins.
  The limit in NOTES.md is only about a box or a tag beside such a space.
- **What it did:** it checked off line 2 and exited with 0. Without line 2, it says that no task matches.
  The harm is that of the first review's bug, but this title has no tag or count.

**3. `done` shows progress counts that don't equal their boxes.** This one is small, and the file isn't harmed.

    # Shed [ordered]
    - [ ] Base
    - [ ] Walls [2/2]
      - [ ] North
      - [ ] South

- **The right answer:** `Walls [0/2]`, as `show` prints it. Rule 1 in NOTES.md covers each count that the
  program "writes or shows". `done` may leave that count in the file, and only its `Checked off` lines and
  `(was ...)` are meant to give old numbers.
- **What it did:** `done plan.md base` printed `Now ready: line 3: Walls [2/2]`, and then warned that line 3
  is out of date. Before that, `done plan.md walls` says `line 3: Walls [2/2] waits for line 2: Base`, with
  no warning. The list under `several tasks match` has the wrong count too, with no warning.

### For the owner to decide
I ran each of these. The first four follow from rules in NOTES.md.

1. **A link to a dated file stops every command.** `- [ ] Read [minutes](<2027-01-04 Team meeting.md>)` is
   how Markdown links to a name with spaces. The whole file is refused for a bad date on that line, even
   once the task is `[x]`. So it is for `<2231-orders@example.com>`. And `[minutes](<2027-01-04>)` becomes the
   task's due date. README.md says that brackets in a link are left alone, but only square ones are.
2. **A quote with `---` right under it becomes a heading.** Put `> Measure twice.` and `---` between two
   steps of `## Shed [0/2] [ordered] #diy`. The second step loses its tag and can be checked off early,
   and `recount` writes `[0/1]`.
3. **Some tags are missed with no warning,** so `--tag` says `Nothing to do.` They are `#home` in `(#home)`,
   `**#home**` or `#work,#home`, and also `#c++` and `#2027q1`. In `Pay <2027-01-06>#home`, it's dropped
   from the title as well. `[Ordered]` and `**[ordered]**` order nothing.
4. **A repeat outside the brackets ends for good.** `done` gives `- [ ] Bins <2027-01-05> +1w` its `x`.
5. **Another program's write can be lost,** if it comes in the instant before `done` saves. That happened
   in 2 of 160 writes that I timed to land during a run on a 3 MB file, and `done` exited with 0. It's a
   stated limit of `io.update`, which README.md and NOTES.md don't pass on.
6. **Code in `<pre>` is read as outline.** Its boxes are offered and counted, and `recount` turns a
   `# comment [3/4]` there into `[0/0]`.

### What I tried, and found nothing else in
- `show` and `week`, against a model of my own on 4,000 generated outlines, with tags, nested ordered lists,
  all three repeats, month ends, leap years, code, comments and underlined headings. Every row agreed, in
  order, apart from padding, which I didn't compare.
- 240 runs of `done` that were sent SIGINT, SIGTERM or SIGKILL at a random time, and a save that ran into a
  limit on file size. The file was always the whole old text or the whole new one.
- A file that's renamed over or deleted during a run, a 255-byte file name, extended attributes, and the
  program's output appended to its own input.
- Odd command lines: an unquoted name, one that starts with a dash, empty values and misspelled options.
- Every command on 100,000 counted headings, ordered lists, code blocks, unread dates or equal titles, on
  1,500 levels, and on repeats overdue since the year 1. Each took under a second. Only unlikely input took
  about 5 s: 300 tags above 100,000 tasks, or 20,000 escaped backticks on one line.
