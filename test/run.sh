#!/bin/sh
# Runs the built program, $PROGRAM, on a short journal. It starts in an empty folder.
set -eu

cat > journal <<'END'
class Foundation rest-years 2 inspections 1 germination 80% test-months 12
class Certified rest-years 1 inspections 1 germination 85% test-months 6
2026-03-01 field North clear-since 2020-01-01
2026-03-01 receive F 10kg as Foundation
2026-04-01 plant C in North from F 10kg
2026-07-01 inspect C pass
2026-08-20 harvest C 300kg
2026-09-01 test C 92%
END

"$PROGRAM" journal saleable --on 2027-02-28 > out
grep -qx 'C    Certified  300.000 kg  92% on 2026-09-01  2027-03-01' out

"$PROGRAM" journal retest --on 2027-03-01 > out
grep -q '^C  *Certified .* its test has expired$' out

# A report that can't be written mustn't pass for an empty one.
if [ -w /dev/full ]; then
  code=0
  "$PROGRAM" journal lots --on 2027-03-01 > /dev/full 2> err || code=$?
  [ "$code" = 3 ]
  grep -q '^seedlot: output was lost' err
fi

echo '2027-03-01 sell C 1kg' >> journal
code=0
"$PROGRAM" journal lots > out 2> err || code=$?
[ "$code" = 1 ]
[ ! -s out ]
grep -qx "seedlot: line 9: C can't be sold: its test has expired" err
