# Reviews

## 2027-01-07, after `done --all`

### Bugs
**1. `done` checks off the wrong task when it's given the exact words of one that ends in a tag.**

    - [ ] Email #alice
    - [ ] Email #alice about the lease
      - [ ] Scan the contract

Run `agenda done plan.md "Email #alice" --all`.

- **The right answer:** line 1 is checked off, since the name is all that's written on it. Listing lines 1
  and 2 and changing nothing would be safe too. NOTES.md says that a whole title wins over a part of one,
  and that none is checked off if several match. The ticket says that `--all` never checks off a task
  other than the one that I named and those beneath it. Nothing tells a user that a tag is a part of the
  title in the middle of a line but not at its end, and `show` prints line 1 as `Email  #alice`.
- **What it did:** it checked off lines 2 and 3, left line 1 open and exited with 0. The summary names
  those lines, but there's no warning. Without `--all`, it checks off line 2.
- It also checks off line 2 if line 1 is `[x]`, where it should say that line 1 is already checked off.
- A count does the same. With `- [ ] Pack [0/1]`, a subtask and then `- [ ] Pack [0/1] again`, the name
  `Pack [0/1]`, which is just as `show` prints the first, checks off the second.
- With no longer task to hit, the name is refused. Given `- [ ] Call #mom` and `- [ ] Call #dad`,
  `done plan.md "Call #mom"` says that no task matches.

### For the owner to decide
README.md or NOTES.md names each of these gaps, or they follow from a rule there. I ran them all, and
each could hurt a user.

1. **Should `--all` go past a repeating step?** This is the open question in NOTES.md. Take
   `- [ ] Morning [ordered]` with the steps `Pills <2027-01-07 +1d>` and `Walk <2027-01-07 +1d>`. `--all` is
   refused, though the ticket gives each repeat its next date, and `Walk` can never get a round while
   `Pills` repeats. The message suggests `--final`, which ends both repeats for good.
2. **`--all` now makes a misread nesting change the file.** In each of these, `done plan.md pack --all`
   also checks off `Pay tax`, which Markdown doesn't put under `Pack`. Only the summary shows it.
   - `- [ ] Pack` is followed by ` - [ ] Pay tax`, with one stray space.
   - `## [ ] Pack` is followed by a heading that isn't read as one, and then `- [ ] Pay tax`. That heading
     is ` ## Work` with a space before it, is underlined with just `==`, or is underlined and wraps.
   - `- [ ] Pack` is followed by `---`, or by a code block and then at once a line of prose at the margin.
     Then comes `  - [ ] Pay tax`.
3. **Some comments and code are rewritten.** Under `- [ ] Pack <!-- dropped`, `--all` checks off a subtask
   that comes before the `-->`, and it checks off a box in indented code. `done` on
   `- [ ] Gym <!-- was <2027-01-04 +1w> -->` moves the date in the comment, and leaves the task open.
4. **Some tasks vanish with no warning.** `show` says `Nothing to do.` for an overdue task with a no-break
   space after its box, or after a forgotten `-->` or closing fence that a later one makes up for. A
   started step, `- [/] first`, isn't listed and doesn't hold up the next. `--all` leaves out a subtask in
   a quote or after two bullets, and the count then says that all are done.
5. **Some dates and orders are ignored with no warning.** These are `<01/05/2027>`, a date on a bullet of
   its own, a date on a heading that has no box, and `[ordered]` on an item's second line.
6. **Your own numbers can be overwritten.** `# Standup [11/16]`, or `- [ ] Read chapter [3/12]` once it has
   a subtask, becomes `[1/1]`. Only the summary has the old numbers.
7. **A repeating checklist is only good once.** After `--all` on a weekly `Clean`, its plain subtasks stay
   checked, so the next round starts at `[1/1]` with none of them on the agenda.
8. **A month's last day drifts.** Rent on `<2027-01-31 +1m>` goes to February 28, and then March 28.
9. **A hard link keeps the old text** after a save.

### What I tried, and found nothing else in
- `done --all`, with and without `--final`, against a model of my own on 6,000 generated outlines with
  ordered lists, repeats and wrong counts. The file, the summary and the exit code all agreed.
- `week` and `done --all` on 4,000 files of jumbled markup, with no panic. By hand: CR LF, a byte-order mark,
  accents, huge intervals and line numbers, an empty file, one cut short, and ten settings of `TZ`.
- Thirty `--all` runs at once, half of them through a link. Chains of links, pipes, a closed or full
  output, and odd file names. A save keeps the owner, the mode and the access list.
- Each command on 100,000 subtasks (flat, 200 deep, or long overdue) and on a 3 MB line. All took under a
  second, and `--all` was about as quick as `show`.
