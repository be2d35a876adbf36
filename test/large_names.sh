#!/bin/sh
# Runs the built program on 100,000 tasks that have links, wrapped years, dividing lines and wrong
# counts. Each run takes about a second, but would take far longer if a name or a message had the
# whole outline counted again for every task.
set -eu

agenda() { timeout 30 "$PROGRAM" "$@" --today 2027-01-06 > printed 2> warnings; }

# A first step whose box holds $1, and a second with 50,000 parts. The last one's box holds $2.
notes() {
  awk -v first="$1" -v last="$2" 'BEGIN {
    printf "# Move [ordered]\n- [%s] Plan\n* * *\n- [ ] Boxes\n", first
    for (box = 1; box <= 50000; box++) {
      printf "  - [%s] Pack\302\240[9/9] #box%d\n", box == 50000 ? last : " ", box
      printf "    by the end of\n    2027. See [it](<2027-01-04 list.md>)\n    - - -\n      - [ ] Tape\n"
    }
  }'
}

notes ' ' ' ' > move.md
agenda done move.md plan
test "$(grep -c '^Now ready: line [0-9]*: Pack \[0/1\]$' printed)" = 50000

status=0
agenda done move.md 'pack [0/1]' || status=$?
test "$status" = 1
test "$(grep -c '^  line [0-9]*: Pack \[0/1\]$' warnings)" = 50000

agenda done move.md 'pack #box50000 [0/1]'
notes x x | cmp - move.md

agenda show move.md
test "$(grep -c 'Tape  (Move > Boxes > Pack \[0/1\])' printed)" = 50000
test "$(wc -l < warnings)" -eq 1
