#!/bin/sh
# Runs the built program's `recount`, `done` and `show` on a large outline.
set -eu

# 200,000 tasks in 10,000 ordered lists, with $1 boxes checked.
large_outline() {
  awk -v checked="$1" 'BEGIN {
    printf "# All [%d/200000] #all\n", checked
    for (list = 0; list < 10000; list++) {
      printf "## List %d [%d%%] [ordered]\nSome thinking.\n", list, list < checked ? 5 : 0
      for (step = 0; step < 20; step++)
        printf "- [%s] task %d.%d <2027-01-06>\n", (list < checked && step == 0) ? "x" : " ", list, step
    }
  }'
}

large_outline 0 | sed -e 's|\[0/200000\]|[/]|' -e 's|\[0%\]|[%]|' > large.md
"$PROGRAM" recount large.md > /dev/null
large_outline 0 | cmp - large.md
"$PROGRAM" done large.md 'task 0.0' > /dev/null
large_outline 1 | cmp - large.md
"$PROGRAM" show large.md --today 2027-01-06 --tag all > shown
test "$(grep -c '#all$' shown)" = 199999
test "$(grep -c 'waits for' shown)" = 189999
