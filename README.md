# agenda

`agenda` is a command for people who plan in a text file. It finds the tasks, tags and repeating dates
in a Markdown outline, and prints what's due and what's waiting on an earlier step. When you check a task
off, it changes the file itself: it checks the box or moves the date, and updates the counts above it.

## Getting started
Build the program with `stet build -o agenda`. It comes with these notes, in [example.md](example.md):

    # Home [1/6] #home

    The shed has to be up before the spring rain. Everything else can drift.

    ## Shed [1/3] [ordered] #diy
    1. [x] Clear the ground
    2. [ ] Pour the base <2027-01-09>
    3. [ ] Raise the walls

    ## Chores [0%]
    - [ ] Water the plants <2027-01-04 ++1w>
    - [ ] Pay the rent <2027-01-06 +1m> #money
    - [ ] Sort the attic

Make a copy, and print its agenda. The number before each task is its line in the file. You'd normally
leave out `--today`, which stands in for the local date.

    $ cp example.md plan.md
    $ ./agenda show plan.md --today 2027-01-06
    Overdue
      11  Mon 2027-01-04 ++1w  Water the plants  (Home [1/6] > Chores [0%])  #home

    Today
      12  Wed 2027-01-06 +1m  Pay the rent  (Home [1/6] > Chores [0%])  #home #money

    Upcoming
       7  Sat 2027-01-09  Pour the base  (Home [1/6] > Shed [1/3])  #home #diy

    Anytime
      13  Sort the attic  (Home [1/6] > Chores [0%])  #home

    Waiting
       8  Raise the walls  (Home [1/6] > Shed [1/3])  #home #diy
            waits for line 7: Pour the base

Now check off two tasks, one by a word from its title and one by its line. The first lets the next step
go ahead, and the second repeats, so it gets a new date.

    $ ./agenda done plan.md base
    Checked off line 7: Pour the base
    Recounted line 1: Home [2/6] (was [1/6])
    Recounted line 5: Shed [2/3] (was [1/3])
    Now ready: line 8: Raise the walls
    $ ./agenda done plan.md 11 --today 2027-01-06
    Checked off line 11: Water the plants
    Due again on Mon 2027-01-11

## Writing notes
A task is a list item or a heading that starts with a box, as in `- [ ] Sort the attic`. Headings (`#` to
`######`, at the left margin) nest by level, and list items (`-`, `*`, `+`, `1.` or `1)`) nest by
indentation. You can put these markers on the first line of either.

| Write | For |
|-|-|
| `[ ]` or `[x]`, first | a task |
| `#home` | a tag, which passes down to everything beneath |
| `[/]` or `[%]` | a progress count of the boxes beneath, at any depth |
| `[ordered]` | children that are done in turn: each waits until every box in the earlier ones is checked |
| `<2027-01-06>` | a task's due date |
| `<2027-01-06 +1w>` | a date that moves on by one interval, in `d`, `w`, `m` or `y` |
| `<2027-01-06 ++1w>` | the same, but skipping the dates up to today |
| `<2027-01-06 .+1w>` | a date that moves to one interval after today, or on by one interval if that wouldn't be later |

Numbering a list doesn't order it, so write `[ordered]` on the line that it's beneath. You can think aloud
between the tasks, since paragraphs, comments, fenced code, `inline code` and brackets in a link are left
alone.

## Everyday commands
### Seeing what's due
`agenda show FILE` prints the agenda. `--tag TAG` keeps only the tasks with that tag, and if you give it
several times, a task needs them all.

### Checking off a task
`agenda done FILE TASK` checks off a task. Name it by its line number, its title or a part of its title,
in upper or lower case. If several unfinished tasks match, they're listed and none is checked off.

A repeating task gets its next date and stays open, unless you add `--final`. To check off every
unfinished task beneath the named one too, at any depth, add `--all`.

### Planning the week
`agenda week FILE` plans seven days from today, or from 1 to 366 with `--days N`. It takes `--tag` too, and
never changes the file.

    $ ./agenda week example.md --today 2027-01-08 --days 4
    Overdue
      11  Mon 2027-01-04  Water the plants  (Home [1/6] > Chores [0%])  #home
      12  Wed 2027-01-06  Pay the rent  (Home [1/6] > Chores [0%])  #home #money

    Fri 2027-01-08
      Nothing due.

    Sat 2027-01-09
       7  Pour the base  (Home [1/6] > Shed [1/3])  #home #diy

    Sun 2027-01-10
      Nothing due.

    Mon 2027-01-11
      11  (again) Water the plants  (Home [1/6] > Chores [0%])  #home

    Not shown: 0 later, 2 undated

A task is listed on the earliest day that it's needed. That's its own date, that of any unfinished task
above it, or that of any unfinished task in a later step of an ordered list that it's in. If it isn't the
task's own date, a line like `needed for line 3: Write the draft` says whose it is. A repeating task is
listed `(again)` on each date that `done` would move it to if you followed the plan.

### Correcting the counts
`agenda recount FILE` sets every progress count from its boxes. Run it after you've edited the file by hand.

## The fine print
### Running a command
The exit code is 1 for a mistake in the notes or a task that can't be checked off, and the file is then
unchanged. It's 2 for a wrong command line, or if reading or writing fails, and 3 if a change was saved
but its summary couldn't be printed. If the disk fails at the very end of a save, the code is 2 though the
file may have changed.

Every count that's printed is true, even if the file's is out of date, except that a `Checked off` line
quotes the task as it was. Each `Recounted` line ends with all of that line's old counts, so that you
can put back numbers that weren't meant as one. If standard output fails, the summary goes to standard
error. It's printed after the save, so a kill or a disk error just then can lose it.

Runs of this command take turns with each other, and start again if another program changes the file
meanwhile. But another program's write in the instant before a save can be lost, with no warning. A save
follows symbolic links and replaces the file, so its hard links keep the old text.

### Naming a task
A name that's all digits, apart from spaces around it, is a line number. A task's title is its words,
without its date, its counts, `[ordered]` or the tags at its end. A task's whole name wins over a part of
another task's title, even if the first task is finished. Apart from case and spacing, a whole name takes
one of two forms.
- It can be all that's written after the box, as in `Pack #trip [/] <2027-01-08> #home`.
- It can be the title, followed by any of the tags and counts on the task's own line, in any order, as in
  `Pack` or `Pack [0/1] #trip`. A count may be as it's written or as `show` prints it, and counts may
  touch, as in `Pack [0/1][0%]`.

Any other name is only looked for inside titles, so it can pick a longer task. That goes for a name with a
tag that's passed down from above, with a tag or count more often than the line has it, or with the date
or `[ordered]` but not the rest of the line.

### Checking off with `--all`
Each task is checked off once, and all in one save. Each repeating one gets its next date, or with
`--final` they all get an `x`. If any of them is refused, none is checked off.

The steps of an ordered list are taken in turn. A repeating step stays open and holds up the later ones,
so if one of those is unfinished, the command is refused unless you add `--final`.

### The plan in `week`
`week` has the counts, warnings and refusals of `show`, and `--tag` never changes a task's day. The plan
supposes that you check off an overdue repeat today, until its date is no longer past. A repeat that's
waiting has no later rounds.

### How notes are read
**Spaces.** Any Unicode space, such as a no-break or a full-width one, counts as a space in a name,
right after a box, and between the words and markers of a heading or an item. It's printed as a plain
space, and kept in the file. Only a plain space or a tab can indent a line or follow a bullet or the
`#`s, and only a plain space makes an empty box. With another there, the task is missed with no warning.
A date with another inside it is refused. A zero-width character isn't a space.

**Your own numbers.** Brackets like a count are just words of the title if a number in them has a
leading zero, as in `[01/06]`, or if they're on a list item with no box beneath it, as in
`- [ ] Read chapter [3/12]`. But `# Standup [11/16]` is a count, which is `[0/0]` if the heading has no
boxes, and an item's numbers become one when you give it a subtask. Backticks protect them.

**A forgotten closing fence.** Every command refuses the file, naming both lines, if a code block holds
an opening fence that would close it but for its words, such as `~~~sh` after `~~~`. To quote one, make
the outer fence longer. This doesn't catch a next block whose fence has no words, is shorter, has the
other sign, follows a bullet or is four columns further in. Unless a block is then still open at the end
of the file, the tasks in between can be hidden with no warning.

**Comments.** Nothing is read or rewritten from a line that starts with `<!--`, after any indentation,
through the first line that has `-->`. A comment that's never closed is refused. `<!--` means nothing in
a code block or later in a line, so the count in `# Trip <!-- [1/2] -->` is still set. And if you forget
a `-->`, the comment runs to the next one.

**Underlined headings.** A line of prose at the margin is a heading if the next line is just three or
more `=` (level 1) or `-` (level 2) at the margin. Its markers work as on any heading. The line has to
be first in the file or right after a blank line, a comment or a fenced code block, so one that wraps is
prose.

**A sentence that wraps before a year.** A line like `2027. Do these in turn:`, with four digits and no
box, is prose if it comes right after prose or an item's line. It's still an item if it would end one,
as `1000.` does after `999.`, so indent it under its task. Other numbers always make items, and so does
a year that's right after a blank line, a heading, a dividing line, a comment or a code block.

**Dividing lines.** Three or more of one of `*`, `-` and `_`, with any spaces and nothing else, are
never an item or a heading. They end the items that they aren't indented under, but never a heading.
Where `---` can underline the prose above it, it does that instead.

**Links to dated files.** Angle brackets right after a link's `](` are its address, as in
`[minutes](<2027-01-04 Team meeting.md>)`. They stay in the title, and nothing in them is a date or
another marker. They have to come right after the `](`, and close on that line before any other `<`.
Otherwise they're taken for a date if they start like one, as `<2231-orders@example.com>` is.

**Dates that aren't read.** If an unfinished task has no date, `show` and `week` warn of each line that
has `<`, four digits, one of `-`, `/` or `.`, and a digit, outside inline code and links' addresses. It
looks at the task's own line and the prose after it, up to a blank line or the next heading or item. The
task stays undated. There's no warning for `<01/05/2027>`, for a date with no `<`, or for one on a
bullet of its own.

### Notes that can be misread
In each of these cases, the file changes just as the summary says, and keeps every other byte.
- A quote with `---` right under it becomes a heading, and code in `<pre>` is read as outline. So is front
  matter, and a task in indented code is offered and counted.
- A task in a quote or after two bullets is missed. So are the later tasks of a file whose lines end in CR
  alone, since that's one line.
- `(#home)`, `**#home**`, `#work,#home` and `<2027-01-06>#home` give no tag `home`. At the end of a line,
  the last one is left out of the title too. `--tag a,b` finds nothing.
- A repeat outside the angle brackets is just words, so `done` finishes that task.
- A stray space, or a heading that isn't read as one, can put a task beneath the one that `--all` names.
  One space of indentation makes a subtask.
- A date in a comment that starts later in a task's line is read, and moved.
- A tag, a count or `[ordered]` on an item's second line is prose, with no warning, and so is a heading
  after a second byte-order mark. Inline code can't wrap to a second line.
- An indented code block that's left open can hide a heading, which looks like a comment in its code.

## What's proved
The compiler proves these rules for every file, as the program reads it. They don't say that it's read as
you meant. A task that's missed, one that's put beneath the wrong entry, or words that are taken for a
count would break none of them. An entry is a heading or a list item. Saving and printing are only tested.
- **Reading.** Each box, date and count that's found is really in the file, at that place and on its
  entry's line. Whatever is beneath an entry is also beneath those above that one.
- **Your own numbers.** Numbers in square brackets are never rewritten if one has a leading zero, or if
  they're on a list item with no box beneath it.
- **Checking off.** The new text is the old one, byte for byte, except for an `x` in the task's box
  or its new date, and the counts above the task, which become true. No count goes from right to
  wrong. Once the task is found, it's refused only if it's finished, is waiting or would repeat past
  the year 9999.
- **Checking off with `--all`.** The same goes for the task and each unfinished one beneath it: each
  gets its `x` or its next date once, the counts above them become true, and no other byte changes.
  Either all of them are checked off or none is. It's also refused if a subtask would repeat past 9999,
  or comes after a step of an ordered list that would stay unfinished, and for no other reason.
- **Counts.** A recount rewrites every wrong count and no other byte. A true count is written as the
  checked boxes beneath it over all of them, or as that percentage rounded down, which is 100 only
  if all are checked. An outline gets a warning exactly when it has a wrong count.
- **Order.** A task is offered exactly when no earlier step of an ordered list is unfinished. The
  first unfinished task in the file is always offered. A waiting task names one that holds it up,
  and that isn't waiting itself.
- **The agenda** has each unfinished task that has all the wanted tags, once, and nothing else. A
  task has just its own tags and those above it, and is given just the entries above it as its
  place. Unless it's waiting, it's in the section for its date.
- **Repeats.** The next date is exactly the one that `+`, `++` or `.+` calls for, short months
  included. It's always later than the old one, and with `++` or `.+` it's after today.
- **A task's day** in `week` is the earliest date of its own, the unfinished tasks above it and those
  that it holds up. In a tie it's taken from the task itself, and then from the first in the file. It's
  never later than the day of one of those tasks, and there's none only if they have no date.
- **Later rounds.** A repeat's later dates are exactly those that checking it off one round at a time
  would give, however long it's been overdue.
- **The plan** has the days that were asked for, up to 9999-12-31. Each task on the agenda has one row
  of its own, on its day, or else is counted once, as later or as undated. Its `(again)` rows are on
  just the days of the plan that its later rounds fall on, one a day, and a waiting task has none.
- **Names.** A number, with or without spaces around it, only ever picks the task on that line.
  Words with no `#`, `[` or `<` pick a task only if they're its title or a part of it. Other words may
  also be one of its whole names, and which of those count as whole is only tested. A whole name wins over
  a part of a title, and a task is never picked if another unfinished one matches equally.

The proofs don't rule out a panic. If two changes overlapped or cut a character in two, a check as the
command runs would stop it before it saved anything.

## What's only tested
- **Understanding the Markdown.** Tests check that every entry and marker is found, that nothing in prose,
  code or a comment is, and that brackets in a link and its address aren't a marker. They check which lines
  are headings, items, wrapped sentences or dividing lines, which entry is beneath which, and how spaces,
  titles, tags, `[ordered]` and repeats are read. They also check that a changed file reads back as the
  same outline.
- **Catching slips.** Tests check that a code block or a comment that's left open is refused, and that
  unread dates are found.
- **Finding a task.** Tests check that a name which fits is accepted, which names with markers are whole,
  and how case and spacing are evened out.
- **What's printed.** Tests check the sorting and layout of the agenda and the week, including that each
  row of the plan is printed once under its day. They also check the summaries with their old counts, the
  refusals, that both use the true counts elsewhere, and the lines that a warning names.
- **The command around the proved parts.** Tests check that the options reach them, that `show` and `week`
  recount first, that the warning is about the file as it now stands, and that the new text is what's
  saved. Simulated crashes and simultaneous runs test that the file is never half written and that no
  check-off is lost.

On generated outlines, each command's file, messages and exit code are compared with a plain model's,
apart from the rows' padding. Jumbled markup is recounted, checked off and read back, and `--all`
on it is compared with one `done` after another. Generated code blocks, comments, numbers, dates and
lines of links are compared with the tasks, markers and warnings that they were written from. Generated
tasks are named in each whole way beside a longer one, and with every Unicode space. Plans of generated
repeats are followed with the real `done`. `done` is run by name on 100,000 tasks, `done --all` on 100,000
subtasks, and `week` on 100,000 ordered steps and on 20,000 long-overdue repeats.

## Working on the program
`stet prove` proves the claims, and `stet test --scripts` runs all the tests. [NOTES.md](NOTES.md) has the
rules that must always hold, and the smaller ones that this page leaves out.

Start at src/main.stet, which does all the input and output. src/parse.stet turns a file into an outline.
From that, src/agenda.stet and src/week.stet choose what to list, and src/revision.stet makes the new text
for `done` and `recount`. A module's tests are beside it, src/commands has the tests of whole commands, and
the scripts in test/ run the built program on a real disk and on large files.
