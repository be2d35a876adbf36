#!/bin/sh
# Runs the built program's `week` on large outlines. Each takes well under a second, but would take
# far longer if every step searched the later ones, or every past round were worked out.
set -eu

week() { timeout 20 "$PROGRAM" week "$@" > plan; }

# An ordered list of 100,000 steps, of which only the last has a date.
{ echo '# Trip [ordered]'; seq 99999 | sed 's/^/- [ ] step /'; echo '- [ ] Go <2027-01-08>'; } > steps.md
week steps.md --today 2027-01-06
test "$(grep -c 'needed for line 100001: Go$' plan)" = 99999
test "$(grep -c 'waits for line 2: step 1$' plan)" = 99999
test "$(tail -n 1 plan)" = 'Not shown: 0 later, 0 undated'

# 20,000 copies of the repeat $1, which is 9,000 years overdue. In a plan of $3 days, each has just
# one later round, on the date $2.
overdue() {
  seq 20000 | sed "s/.*/- [ ] chore & <$1>/" > chores.md
  week chores.md --today 9000-01-06 --days "$3"
  awk '/^[A-Z]/ { day = $2 } /\(again\)/ { rows[day]++ } END { for (day in rows) print day, rows[day] }' \
    plan > rounds
  test "$(cat rounds)" = "$2 20000"
}

overdue '0000-01-01 +1d' 9000-01-06 1
overdue '0000-01-01 +1w' 9000-01-11 7
overdue '0000-01-31 +1m' 9000-01-28 31
overdue '0000-01-31 +6m' 9000-01-31 31
overdue '0000-02-29 +4y' 9000-02-28 366
