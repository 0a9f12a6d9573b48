#!/bin/sh
# Tests the output and exit codes of the built program, $PROGRAM. It runs in an empty folder.
set -eu

printf '%s\n' 'opening 4 1' 'piece cart' 'at 0 0 1' 'slide 3' '|#' \
  'scene one' 'scene two' 'set cart 3' > cart.theater

"$PROGRAM" plan cart.theater > out
grep -qx '20-26    A  cart     slides right from 0 to 3' out

code=0
"$PROGRAM" plan missing 2> err || code=$?
test "$code" = 2
grep -q 'no such file or folder' err

if test -c /dev/full; then
  for command in 'plan' 'show' 'play --tick 0s'; do
    code=0
    "$PROGRAM" $command cart.theater > /dev/full 2> err || code=$?
    test "$code" = 3
    grep -q 'the output is incomplete' err
  done
fi
