#!/bin/sh
# Tests the output and exit codes of the built program, $PROGRAM. It runs in an empty folder.
set -eu

printf 'grade standard 2\nbooking 1 standard 50%% x3\n' > night
"$PROGRAM" night --compensation 80 --limit 20% > out
grep -qx 'Chance of turning anyone away: 12.5%, within the limit of 20%' out
grep -qx 'Expected compensation: 10.00' out
grep -q '^standard  *2  *3' out

code=0
echo 'grade standard two' | "$PROGRAM" --compensation 80 --limit 20% > out 2> err || code=$?
test "$code" = 1
test ! -s out
grep -q '^overbook: line 1: ' err

# A report that can't be written isn't a success.
if [ -c /dev/full ]; then
  code=0
  "$PROGRAM" night --compensation 80 --limit 20% > /dev/full 2> err || code=$?
  test "$code" = 3
  grep -q '^overbook: the output is incomplete: ' err
fi
