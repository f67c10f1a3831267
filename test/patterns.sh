#!/bin/sh
# Signals that repeat together have to be found among many that don't, in any order of their lines.
set -eu

random=$(cat "$(dirname "$0")/random.awk")

# Writes 512 rows of 88 signals. The same 24 hold one of 128 random patterns, and each of the others
# is on with even odds. The seed also decides whether the lines are shuffled, whether every pattern
# is used, which leaves the pointer no code to spare, and whether every row jumps or just the last.
machine() {
  awk -v number="$1" "$random"'
    BEGIN {
      seed = 1 + number * 1000003
      for (s = 0; s < 88; s++) {
        other = number % 4 ? below(s + 1) : s
        order[s] = order[other]
        order[other] = s
      }
      for (s = 0; s < 88; s++) print "signal s" order[s]
      for (p = 0; p < 128; p++)
        for (s = 0; s < 24; s++) if (below(2)) pattern[p] = pattern[p] " s" s
      print "top:"
      for (r = 0; r < 512; r++) {
        row = pattern[number % 3 == 0 && r < 128 ? r : below(128)]
        for (s = 24; s < 88; s++) if (below(2)) row = row " s" s
        print row (number % 5 == 0 || r == 511 ? " -> top" : "")
      }
    }'
}

for seed in $(seq 1 20); do
  machine "$seed" > machine
  "$PROGRAM" machine > out
  bits=$(awk '/^(one level|two levels) / { bits = $NF } END { print bits }' out | tr -d ,)
  [ "$bits" -le 40000 ] || { echo "machine $seed takes $bits bits"; exit 1; }

  "$PROGRAM" machine --chip 256x8 > out
  chips=$(awk '/^Chips to buy: / { print $4 }' out)
  [ "$chips" -le 21 ] || { echo "machine $seed takes $chips chips"; exit 1; }
done
