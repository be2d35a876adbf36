#!/bin/sh
# Runs the built program, $PROGRAM, on a real disk and on a large outline.
set -eu

# Thirty check-offs at once, through a link: none is lost, and the link and the mode are kept.
{ echo '# Chores [0/30]'; seq 30 | sed 's/^/- [ ] chore /'; } > chores.md
{ echo '# Chores [30/30]'; seq 30 | sed 's/^/- [x] chore /'; } > expected.md
chmod 600 chores.md
ln -s chores.md link.md
runs=''
for number in $(seq 30); do
  "$PROGRAM" done link.md "chore $number" > /dev/null &
  runs="$runs $!"
done
for run in $runs; do wait "$run"; done
cmp chores.md expected.md
test -L link.md
ls -l chores.md | grep -q '^-rw-------'

# 200,000 tasks in 10,000 ordered lists, with $1 boxes checked.
large_outline() {
  awk -v checked="$1" 'BEGIN {
    printf "# All [%d/200000] #all\n", checked
    for (list = 0; list < 10000; list++) {
      printf "## List %d [%d%%] [ordered]\nSome thinking.\n", list, list < checked ? 5 : 0
      for (step = 0; step < 20; step++)
        printf "- [%s] task %d.%d <2027-01-06>\n", (list < checked && step == 0) ? "x" : " ", list, step
    }
  }'
}

large_outline 0 | sed -e 's|\[0/200000\]|[/]|' -e 's|\[0%\]|[%]|' > large.md
"$PROGRAM" recount large.md > /dev/null
large_outline 0 | cmp - large.md
"$PROGRAM" done large.md 'task 0.0' > /dev/null
large_outline 1 | cmp - large.md
"$PROGRAM" show large.md --today 2027-01-06 --tag all > shown
test "$(grep -c '#all$' shown)" = 199999
test "$(grep -c 'waits for' shown)" = 189999
