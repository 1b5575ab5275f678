#!/bin/sh
# Runs the built program, $PROGRAM, on six million lines that come through pipes.
set -eu

printf 'pocket P\ninner 1\nsurrounding 7 8\n' > pockets

# Prints the log of the frames from $1 to $2. Every ten frames, a new molecule comes in by part 7,
# rattles once and leaves by part 8, six frames after it got in.
log() {
  awk -v first="$1" -v last="$2" 'BEGIN {
    print "start", first
    print first, "BOUND + 1"
    for (f = first; f < last; f += 10) {
      m = "W" f
      printf "%d %s + 7\n%d %s + 1\n%d %s - 1\n%d %s + 1\n", f + 1, m, f + 2, m, f + 3, m, f + 4, m
      printf "%d %s - 7\n%d %s + 8\n%d %s - 1\n%d %s - 8\n", f + 5, m, f + 6, m, f + 7, m, f + 8, m
    }
    print "end", last
  }'
}

cat > expected <<'END'
Frames 0 to 7000000
Frames that restarts replaced: 500001

Pocket P: 700001 visits, 700000 departed, 1 unfinished

  Stay, in frames  visits  shortest     median       mean  longest  rattles
  whole visits     700000         6        6.0        6.0        6   700000
  unfinished            1   7000001  7000001.0  7000001.0  7000001        0

  Route in   visits
  7          700000
  (unknown)       1

  Route out  visits
  8          700000

  Unfinished  began  frames so far
  BOUND           0        7000001
END

log 0 4000000 | { log 3500000 7000000 | "$PROGRAM" pockets /dev/fd/3 - > out; } 3<&0
diff expected out

log 0 1000000 | "$PROGRAM" pockets - --csv > out
test "$(grep -c ',departed,.*,6,1,7,8,$' out)" = 100000
test "$(tail -n 1 out)" = 'P,BOUND,unfinished,0,,1000001,0,(unknown),,'

log 0 1000000 | "$PROGRAM" pockets - --csv --only W --only W1 > chosen
grep -v ',BOUND,' out | diff - chosen
log 0 1000000 | "$PROGRAM" pockets - --only BOUND > chosen
grep -qx 'Pocket P: 1 visit, 0 departed, 1 unfinished' chosen
