#!/bin/sh
# Packs and runs machines that are far larger than any homemade one. The search has to stay quick.
set -eu

random=$(cat "$(dirname "$0")/random.awk")

# Writes a machine whose rows are drawn from a number of words. Each word has one signal from about
# a third of the fields. The memory and the opcode are as large as the format allows.
machine() {
  awk -v rows="$1" -v fields="$2" -v per_field="$3" -v words="$4" "$random"'
    BEGIN {
      seed = 1
      print "memory 16777216 64\nregister op 16\ndispatch op else last\nsignal stop: halt"
      for (s = 0; s < fields * per_field; s++) print "signal s" s
      for (w = 0; w < words; w++)
        for (f = 0; f < fields; f++)
          if (below(3) == 0) word[w] = word[w] " s" (f * per_field + below(per_field))
      for (r = 0; r < rows - 2; r++)
        print "r" r ":" word[below(words)] " -> " (r % 5 ? "next" : "r" below(rows - 2) " if op")
      print "-> dispatch\nlast: stop -> last"
    }'
}

check() {
  machine "$@" > machine
  echo expect > program
  timeout 50 "$PROGRAM" machine program > out
  grep -q "^two levels  $1 x " out
  grep -q '^1 of 1 program passed' out

  timeout 50 "$PROGRAM" machine program --chip 256x32 > out
  grep -q "^two levels  $1 x " out
  grep -q '^1 of 1 program passed' out
}

check 65536 64 15 8000  # many rows
check 512 2048 1 200    # many signals, which all clash

# Two fields of 4,000 signals each. The file is under 200 KB.
awk 'BEGIN {
  for (s = 0; s < 8000; s++) print "signal s" s
  for (s = 0; s < 8000; s += 2) print "r" s ": s" s " s" s + 1
  print "-> r0"
}' > machine
timeout 50 "$PROGRAM" machine > out
grep -q '^one level  4001 x 25 ' out

# Many rows, with half of their fields pinned in reverse.
machine 65536 64 15 8000 > machine
awk 'BEGIN {
  for (s = 479; s >= 0; s--) printf "%s s%d%s", (s % 15 == 14 ? "field" : ""), s, (s % 15 ? "" : "\n")
}' >> machine
timeout 50 "$PROGRAM" machine program --chip 65536x8 --images pinned > out
[ "$(grep -c ' pinned ' out)" -eq 32 ]
grep -q ' pinned  *0=(none) 1=s14 2=s13 .* 15=s0$' out
grep -q '^Wrote ' out

# One pinned field of 60,000 signals, of which most are never on.
awk 'BEGIN {
  for (s = 0; s < 60000; s++) print "signal s" s
  printf "field"
  for (s = 59999; s >= 0; s--) printf " s%d", s
  print "\ntop:"
  for (s = 0; s < 60000; s += 4) print "s" s
  print "-> top"
}' > machine
timeout 50 "$PROGRAM" machine > out
grep -q '^  bits 0-15  *pinned  *0=(none) 1=s59999 .* 60000=s0$' out

# The largest store whose second tables are all tried: 16 fields and 1,000 rows. Its one noisy field
# stays, and the 15 others, which follow eight words, move.
awk "$random"'
BEGIN {
  seed = 1
  for (s = 0; s < 16; s++) print "signal s" s "\nfield s" s
  for (w = 0; w < 8; w++) for (s = 1; s < 16; s++) if (below(2)) word[w] = word[w] " s" s
  print "top:"
  for (r = 0; r < 1000; r++) print (below(2) ? "s0" : "") word[below(8)] " -> top"
}' > machine
timeout 10 "$PROGRAM" machine > out
grep -q '^two levels  1000 x 4 + 8 x 16 ' out
timeout 10 "$PROGRAM" machine --chip 64x4 > out
grep -q '^Chips to buy: 20 of ' out

# 200 sets of 15 signals, declared set by set, take no more than four bits each.
machine 4096 200 15 4096 > machine
timeout 50 "$PROGRAM" machine > out
awk '$1 == "wide" { rest = $4 - 3001 } $1 == "one" { exit $5 - rest > 200 * 4 + 1 }' out
