#!/bin/sh
# Runs the built program's `done` thirty times at once, on a real disk and through a link. No
# check-off is lost, and the link and the mode are kept.
set -eu

{ echo '# Chores [0/30]'; seq 30 | sed 's/^/- [ ] chore /'; } > chores.md
{ echo '# Chores [30/30]'; seq 30 | sed 's/^/- [x] chore /'; } > expected.md
chmod 600 chores.md
ln -s chores.md link.md
runs=''
for number in $(seq 30); do
  "$PROGRAM" done link.md "chore $number" > /dev/null &
  runs="$runs $!"
done
for run in $runs; do wait "$run"; done
cmp chores.md expected.md
test -L link.md
ls -l chores.md | grep -q '^-rw-------'
