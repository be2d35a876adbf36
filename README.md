# agenda

Finds the tasks, tags and repeating dates in a Markdown outline, prints what's due and what's
waiting, and checks tasks off in the file itself.

Build it with `stet build -o agenda`, and try it on a copy of [example.md](example.md):

    $ cp example.md plan.md
    $ ./agenda show plan.md --today 2027-01-06
    Overdue
      11  Mon 2027-01-04 ++1w  Water the plants  (Home [1/6] > Chores [0%])  #home

    Today
      12  Wed 2027-01-06 +1m  Pay the rent  (Home [1/6] > Chores [0%])  #home #money

    Upcoming
       7  Sat 2027-01-09  Pour the base  (Home [1/6] > Shed [1/3])  #home #diy

    Anytime
      13  Sort the attic  (Home [1/6] > Chores [0%])  #home

    Waiting
       8  Raise the walls  (Home [1/6] > Shed [1/3])  #home #diy
            waits for line 7: Pour the base
    $ ./agenda done plan.md base
    Checked off line 7: Pour the base
    Recounted line 1: Home [2/6]
    Recounted line 5: Shed [2/3]
    Now ready: line 8: Raise the walls
    $ ./agenda done plan.md 11 --today 2027-01-06
    Checked off line 11: Water the plants
    Due again on Mon 2027-01-11

## Commands
- `show FILE` prints the agenda. `--tag TAG` keeps the tasks with that tag, and may be repeated.
- `done FILE TASK` checks off a task, named by its line number or a part of its title. A repeating
  task gets its next date and stays open, unless you add `--final`.
- `recount FILE` sets every progress count, after you've edited the file by hand.

Today is the local date, or `--today DATE`. The exit code is 1 for a mistake in the notes or a task
that can't be checked off, and the file is then unchanged. It's 2 for a wrong command line, or if
reading or writing fails, and 3 if a change was saved but its summary couldn't be printed.

## Writing notes
Headings (`#` to `######`, at the left margin) nest by level, and list items (`-`, `*`, `+`, `1.` or
`1)`) by indentation. These markers count on the first line of either. Paragraphs, fenced code and
`inline code` are left alone.

| Write | For |
|-|-|
| `[ ]` or `[x]`, first | a task |
| `#home` | a tag, which passes down to everything beneath |
| `[/]` or `[%]` | a progress count of the boxes beneath, at any depth |
| `[ordered]` | children that are done in turn: each waits until every box in the earlier ones is checked |
| `<2027-01-06>` | a task's due date |
| `<2027-01-06 +1w>` | a date that moves on by one interval, in `d`, `w`, `m` or `y` |
| `<2027-01-06 ++1w>` | the same, but skipping the dates up to today |
| `<2027-01-06 .+1w>` | a date that moves to one interval after today |

## What's proved
These hold for every outline, once it has been read:
- A task is offered exactly when no earlier step of an ordered list is unfinished, and one that
  isn't offered can't be checked off. The first unfinished task in the file is always offered.
- With no tag filter, the agenda has every unfinished task once, and no finished one.
- After a recount, every count equals the boxes beneath it. After a check-off, the counts above the
  task do, and no count has gone from right to wrong. A percentage is 100 only if all are checked.
- A check-off changes only the task's box or its date, and the counts above it. A refused one
  changes nothing.
- A repeating date only moves forward, and with `++` or `.+` it lands after today.

## What's only tested
Reading the Markdown into an outline, and writing the changes back with every other byte kept, are
only tested. So are passing tags down, finding a task by name, the exact next date, grouping by date,
and the printed text, including how a count is spelled. All three commands are compared with a plain
model on generated outlines. Simulated crashes and simultaneous runs test that the file is never half
written and that no check-off is lost.
