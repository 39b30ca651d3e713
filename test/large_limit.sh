#!/bin/sh
# Cuts a very large team's plan down to a limit, saves it and then raises the limit.
set -eu

awk 'BEGIN {
  for (s = 0; s < 30; s++) print "setting s" s " (" 30 - s " min): 0, 1, 2, 3, 4, 5, 6, 7, 8, 9"
  for (r = 0; r < 200; r++)
    print "forbid s" r % 30 " = " int(r / 30) ", s" (r + 1 + r % 7) % 30 " = " r * 3 % 10
  for (m = 0; m < 20; m++) print "machine t" m % 12 " / m" m ": s0 = " m % 9 " | " (m + 4) % 9
  print "limit 150 setups"
}' > team.txt

"$PROGRAM" team.txt > plan
head -n 7 plan
grep -q '^150 setups for 43,500 pairs' plan

# The limit isn't blamed for pairs that large.sh's plan lacks too, and the totals match the table.
[ "$(grep -c '  impossible$' plan)" = 200 ]
[ "$(grep -c '  left uncovered$' plan)" = 289 ]
left_out=$(grep -c '  left uncovered (limit)$' plan)
head -n 7 plan | tr -d , > totals
grep -q "^  $((43500 - 200 - 289 - left_out)) covered$" totals
grep -q "^  $((left_out + 289)) left uncovered: $left_out because of the limit and 289 " totals

"$PROGRAM" team.txt --save > first
cat team.txt first | "$PROGRAM" - | diff - plan

sed 's/^limit 150/limit 160/' team.txt | cat - first | "$PROGRAM" - --save > second
head -n 150 second | diff - first
[ "$(wc -l < second)" -eq 160 ]
