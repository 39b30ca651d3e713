#!/bin/sh
# Plans for a team far larger than a real one: 30 settings of 10 options, 200 rules and 20 machines.
set -eu

awk 'BEGIN {
  for (s = 0; s < 30; s++) print "setting s" s " (" 30 - s " min): 0, 1, 2, 3, 4, 5, 6, 7, 8, 9"
  for (r = 0; r < 200; r++)
    print "forbid s" r % 30 " = " int(r / 30) ", s" (r + 1 + r % 7) % 30 " = " r * 3 % 10
  for (m = 0; m < 20; m++) print "machine t" m % 12 " / m" m ": s0 = " m % 9 " | " (m + 4) % 9
}' > team.txt

"$PROGRAM" team.txt > plan
head -n 7 plan
grep -q 'setups for 43,500 pairs' plan
[ "$(grep -cE '  (setups? [0-9, ]+|impossible|left uncovered)$' plan)" = 43500 ]

# Each rule forbids one pair, and no machine has the last option of s0.
grep -q '^  200 impossible' plan
grep -q '^No setup has s0 = 9\.$' plan

# Each setup is on a worksheet, and the list is short.
count=$(sed -n 's/^\([0-9]*\) setups for .*/\1/p' plan)
[ "$(grep -c '^\[ \] Setup' plan)" = "$count" ]
[ "$count" -le 240 ]

# A worksheet that's printed by another run is the one in the whole plan.
"$PROGRAM" team.txt --tester t3 > sheet
grep -A "$(($(wc -l < sheet) - 1))" '^# Worksheet for t3$' plan | diff - sheet
