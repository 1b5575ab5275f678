#!/bin/sh
# Checks that a long grace doesn't slow the built program, $PROGRAM, down. Each run takes about a
# second, and would take minutes if a frame looked at every open absence, or went through every
# frame of a wait.
set -eu

awk 'BEGIN { for (p = 1; p <= 10000; p++) printf "pocket S%d\ninner %d\n", p, p }' > pockets

# Runs it on the log that the awk statements in $1 print, and expects $2 departures in order of
# their frames, and $3 unfinished visits.
check() {
  awk "BEGIN { print \"start 0\"; $1 }" | timeout 60 "$PROGRAM" pockets - --csv --grace 1000000 > out
  test "$(grep -c ',departed,' out)" = "$2"
  test "$(grep -c ',unfinished,' out)" = "$3"
  grep ',departed,' out | cut -d, -f5 | sort -nc
}

# One molecule flickers half a million times, in a single visit.
check 'for (f = 1; f < 1000000; f += 2) { print f, "A + 1"; print f + 1, "A - 1" }
       print "end", f' 0 1
test "$(tail -n 1 out)" = 'S1,A,unfinished,1,,999999,499999,(direct),,,499999'

# New molecules keep coming to one pocket, so that it has a quarter of a million absences open.
check 'for (f = 1; f < 2000000; f += 4) { print f, "W" f, "+ 1"; print f + 1, "W" f, "- 1" }
       print "end", f' 250000 250000

# They come to the pockets in turn, so all of those are waiting. Then one quiet stretch ends them.
check 'for (f = 1; f < 2000000; f += 4) {
         p = 10000 - (f - 1) / 4 % 10000; print f, "W" f, "+", p; print f + 1, "W" f, "-", p
       }
       print "end", 4000000' 500000 0

# Each absence is one frame longer than the grace, with nothing else going on.
check 'for (n = 0; n < 200000; n++) printf "%.0f A + 1\n%.0f A - 1\n", n * 1000002, n * 1000002 + 1
       printf "end %.0f\n", n * 1000002' 200000 0
