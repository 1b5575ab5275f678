#!/bin/sh
# Checks that the built program, $PROGRAM, soon judges a restart that has many contacts or pockets.
set -eu

printf 'pocket P\ninner 1\nsurrounding 7 8\n' > pockets

# A restart's contacts are compared with a crowd's. This prints a log whose first frame, $1, has
# half a million molecules of kind $2 at part 7.
crowd() {
  awk -v first="$1" -v kind="$2" 'BEGIN {
    print "start", first
    for (n = 0; n < 500000; n++) print first, kind n, "+ 7"
    print "end", first + 9
  }'
}

cat > expected <<'END'
visits: warning: no molecule of kind W visited a pocket
visits: warning: renamed keeps none of frame 19's contacts, so check its names and whether it should begin with `resume`
END

crowd 0 W > first
crowd 10 W > same
crowd 20 X > renamed
timeout 60 "$PROGRAM" pockets first same renamed --only W > out 2> warnings
diff expected warnings

# Every pocket has one part, and a restart drops the contacts with it. Looking for each pocket's copy
# of a contact at every pocket would take minutes.
awk 'BEGIN { for (p = 1; p <= 10000; p++) printf "pocket S%d\ninner %d\nsurrounding 0\n", p, p }' > pockets
awk 'BEGIN { print "start 0"; for (n = 0; n < 100; n++) print 0, "W" n, "+ 0"; print "end 9" }' > first
printf 'start 10\nend 20\n' | timeout 30 "$PROGRAM" pockets first - > out 2> warnings
grep -q "keeps none of frame 9's contacts" warnings
