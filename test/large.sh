#!/bin/sh
# Plans for a team far larger than a real one: 30 settings of 10 options, 200 rules and 20 machines.
set -eu

awk 'BEGIN {
  for (s = 0; s < 30; s++) print "setting s" s " (" 30 - s " min): 0, 1, 2, 3, 4, 5, 6, 7, 8, 9"
  for (r = 0; r < 200; r++)
    print "forbid s" r % 30 " = " int(r / 30) ", s" (r + 1 + r % 7) % 30 " = " r * 3 % 10
  for (m = 0; m < 20; m++) print "machine t" m % 12 " / m" m ": s0 = " m % 9 " | " (m + 4) % 9
}' > team.txt

"$PROGRAM" team.txt > plan
head -n 7 plan
grep -q 'setups for 43,500 pairs' plan
[ "$(grep -cE '  (setups? [0-9, ]+|impossible|left uncovered)$' plan)" = 43500 ]

# Each rule forbids one pair, and no machine has the last option of s0.
grep -q '^  200 impossible' plan
grep -q '^No setup has s0 = 9\.$' plan

# No listed setup has a forbidden pair, each runs on its machine, and together they have as many
# pairs as the summary calls covered.
covered=$(sed -n 's/^  \([0-9,]*\) covered$/\1/p' plan | tr -d ,)
awk -v covered="$covered" '
  FILENAME == "team.txt" {
    if ($1 == "forbid") forbidden[$2, $4 + 0, $5, $7] = forbidden[$5, $7, $2, $4 + 0] = 1
    if ($1 == "machine") runs[$2, $4, $7] = runs[$2, $4, $9] = 1
    next
  }
  /^# / { is_list = $2 == "Setups" }
  is_list && /^[0-9]/ {
    if (!(($2, $3 ":", $4) in runs)) { print "not on this machine: " $0; wrong = 1 }
    for (a = 0; a < 30; a++) for (b = a + 1; b < 30; b++) {
      pair = "s" a SUBSEP $(a + 4) SUBSEP "s" b SUBSEP $(b + 4)
      if (pair in forbidden) { print "forbidden: " $0; wrong = 1 }
      if (!seen[pair]++) found++
    }
  }
  END { print found " pairs found"; exit wrong || found != covered }
' team.txt plan

# That leaves out only the 200 forbidden pairs and the 290 with s0 = 9, and one pair is among both.
[ "$covered" = $((43500 - 200 - 290 + 1)) ]

# Each setup is on just one worksheet, and the list is short.
count=$(sed -n 's/^\([0-9]*\) setups for .*/\1/p' plan)
[ "$(sed -n 's/^\[ \] Setup \([0-9]*\) .*/\1/p' plan)" = "$(seq "$count")" ]
[ "$count" -le 240 ]

# A worksheet that's printed by another run is the one in the whole plan.
"$PROGRAM" team.txt --tester t3 > sheet
grep -A "$(($(wc -l < sheet) - 1))" '^# Worksheet for t3$' plan | diff - sheet
