#!/bin/sh
# Runs the built program's `done --all` on 100,000 subtasks. Each run takes well under a second, but
# would take far longer if the counts or the order were worked out again for every task.
set -eu

done_all() { timeout 20 "$PROGRAM" done trip.md 1 --all --today 2027-01-06 > summary; }

# An ordered list of 50,000 steps with a subtask each. Every box holds $1, and $2 is 1 if that's an x.
steps() {
  awk -v box="$1" -v checked="$2" 'BEGIN {
    printf "# [%s] Trip [%d/100000] [ordered]\n", box, checked * 100000
    for (step = 0; step < 50000; step++)
      printf "- [%s] step %d [%d/1]\n  - [%s] part\n", box, step, checked, box
  }'
}

steps ' ' 0 > trip.md
done_all
steps x 1 | cmp - trip.md
test "$(grep -c '^Checked off' summary)" = 100001
test "$(grep -c '^Recounted' summary)" = 50001

# 100,000 repeats that are due on $1, beneath a task whose box holds $2.
chores() { echo "# [$2] Chores [0%]"; seq 100000 | sed "s/.*/- [ ] chore & <$1 ++1w>/"; }

chores 2001-01-01 ' ' > trip.md
done_all
chores 2027-01-11 x | cmp - trip.md
test "$(grep -c '^Due again on Mon 2027-01-11$' summary)" = 100000

# The very last one is refused, so none is checked off.
{ chores 2001-01-01 ' '; echo '- [ ] Log <9999-12-31 +1d>'; } > trip.md
cp trip.md unchanged.md
status=0
done_all 2> refusal || status=$?
test "$status" = 1
grep -q '^agenda: line 100002: Log ' refusal
cmp trip.md unchanged.md
