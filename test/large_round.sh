#!/bin/sh
# Takes a very large team through a round: save, mark work done, add an option and save again.
set -eu

awk 'BEGIN {
  for (s = 0; s < 30; s++) print "setting s" s " (" 30 - s " min): 0, 1, 2, 3, 4, 5, 6, 7, 8, 9"
  for (r = 0; r < 200; r++)
    print "forbid s" r % 30 " = " int(r / 30) ", s" (r + 1 + r % 7) % 30 " = " r * 3 % 10
  for (m = 0; m < 20; m++) print "machine t" m % 12 " / m" m ": s0 = " m % 9 " | " (m + 4) % 9
}' > team.txt

"$PROGRAM" team.txt --save | sed '/^planned [0-9]*[13579] /s/planned/done/' > first
count=$(wc -l < first)
cat team.txt first | "$PROGRAM" - --save | diff - first

sed '/^setting s29 /s/$/, 10/' team.txt > larger.txt
cat larger.txt first | "$PROGRAM" - > plan
cat larger.txt first | "$PROGRAM" - --save > second
grep -q "^Setups done: $(((count + 1) / 2)) of " plan

# Every saved setup is still there, and the new option takes only a few more.
head -n "$count" second | diff - first
[ "$(tail -n "+$((count + 1))" second | grep -vc 's29 = 10$')" = 0 ]
[ "$(wc -l < second)" -le $((count + 20)) ]
cat larger.txt second | "$PROGRAM" - | diff - plan
