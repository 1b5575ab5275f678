#!/bin/sh
# Checks that the built program, $PROGRAM, spends no time on what a frame leaves unchanged. Each run
# takes about a second, and would take minutes if every frame looked at every pocket.
set -eu

awk 'BEGIN { for (p = 1; p <= 10000; p++) printf "pocket S%d\ninner %d\n", p, p }' > pockets

# Runs it on the log that the awk statements in $1 print, and expects $2 departures.
check() {
  awk "BEGIN { print \"start 0\"; $1 }" | timeout 30 "$PROGRAM" pockets - --csv > out
  test "$(grep -c ',departed,' out)" = "$2"
}

# One molecule goes in and out of one pocket, and the others are never touched.
check 'for (f = 1; f < 1000000; f += 2) { print f, "A + 1"; print f + 1, "A - 1" }
       print "end", f' 500000

# Every pocket holds a molecule that never moves.
check 'for (p = 1; p <= 10000; p++) print 0, "BOUND +", p
       for (f = 1; f < 1000000; f += 2) { print f, "A + 1"; print f + 1, "A - 1" }
       print "end", f' 500000

# The pockets are visited in turn, each time by a new molecule, so most have come and gone.
check 'for (f = 1; f < 1000000; f += 2) {
         p = 1 + (f - 1) / 2 % 10000; print f, "W" f, "+", p; print f + 1, "W" f, "-", p
       }
       print "end", f' 500000

# The changes are to a part that's in no pocket, with a thousand quiet frames between them.
check 'for (f = 1000; f < 1000000000; f += 2000) { print f, "A + 0"; print f + 1000, "A - 0" }
       print "end", f' 0
