#!/bin/sh
# No limit makes a saved round slow. These rounds are the hard kind: each was planned for machines
# that vary little, so a machine that runs anything can make most of its setups spare at once.
set -eu

# Takes the number of settings, of options in each but the first, and of `require` lines.
try_every_limit() {
  awk -v settings="$1" -v options="$2" 'BEGIN {
    for (s = 0; s < settings; s++) {
      line = "setting s" s ": 0"
      for (o = 1; o < (s == 0 ? 3 : options); o++) line = line ", " o
      print line
    }
    for (m = 1; m < settings; m++) {
      fixed = ""
      for (s = 1; s < settings; s++) if (s != m) fixed = fixed ", s" s " = 0"
      print "machine t" m " / PC:" substr(fixed, 2)
    }
  }' > team.txt

  "$PROGRAM" team.txt --save > saved
  awk -v settings="$1" -v options="$2" -v count="$3" 'BEGIN {
    print "machine Ed / Lab"
    for (r = 0; r < count; r++)
      print "require s" 1 + r % (settings - 1) " = " 1 + int(r / 3) % (options - 1) \
        ", s" 1 + (r + 1) % (settings - 1) " = " 1 + int(r / 7) % (options - 1)
  }' >> team.txt

  # A run takes hundredths of a second, so the time allowed is ample on a busy machine.
  for limit in $(seq "$(($(wc -l < saved) + 20))"); do
    echo "limit $limit setups" | cat team.txt saved - > limited.txt
    timeout 5 "$PROGRAM" limited.txt > plan || {
      echo "exit $? with $1 settings of $2 options, $3 require lines and a limit of $limit"
      exit 1
    }
  done
}

for required in 0 1 12 40; do
  try_every_limit 4 7 "$required"
  try_every_limit 8 4 "$required"
done
