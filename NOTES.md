# Notes

## Open questions
- **What if a count elsewhere in the file is already wrong when a task is checked off?** SPEC.md says
  that counts always equal their boxes, and also that a check-off changes only the counts that
  include the task. After an edit by hand, both can't hold. `done` sets the counts above the task,
  leaves the others and warns about them, and `recount` sets them all. The agenda always shows the
  true counts.
- **Is a repeating task ever finished?** Checking it off moves its date and leaves its box open. So it
  isn't counted as done, and in an ordered list it holds up the later steps, until `done --final`
  ticks its box.
- **Which notation?** SPEC.md names none. It's Markdown, with the additions in README.md. A list is
  ordered only if its parent says `[ordered]`, and not just because its items are numbered.

## Rules that must always hold
1. A progress count that the program writes or shows equals the boxes beneath it.
2. In a list marked as ordered, I'm only offered the first unfinished step, and can't check off a
   later one.
3. Checking off a task changes only its mark, its date and the counts that include it.
4. A repeating date only ever moves forward.
5. Every unfinished task is on my agenda exactly once, with its own tags and those above it.
6. My file is never left half written, and two check-offs at once don't lose either.
