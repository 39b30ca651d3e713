#!/bin/sh
# Tries the built program, $PROGRAM, in an empty folder.
set -eu

printf 'setting A: a, b\nsetting B: c, d\nmachine Ann / PC\n' > team.txt
"$PROGRAM" team.txt > out
grep -qF '4 setups for 4 pairs' out

# A full disk is reported, and isn't taken for a printed plan.
if [ -w /dev/full ]; then
  code=0
  "$PROGRAM" team.txt > /dev/full 2> err || code=$?
  [ "$code" = 3 ]
  grep -qF 'the output is incomplete' err
fi
