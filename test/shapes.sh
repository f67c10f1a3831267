#!/bin/sh
# However a machine's signals divide into fields, the search for them has to stay quick.
set -eu

# Writes a machine whose signals are dealt out to a number of fields. Each row has one signal from
# every field, and each signal is in one row.
machine() {
  awk -v signals="$1" -v fields="$2" 'BEGIN {
    for (s = 0; s < signals; s++) print "signal s" s
    printf "top:"
    for (s = 0; s < signals; s++) printf " s%d%s", s, (s % fields == fields - 1 ? "\n" : "")
    print "-> top"
  }'
}

for fields in 1 2 4 32 512; do
  machine 4096 "$fields" > machine
  timeout 30 "$PROGRAM" machine > out || { echo "$fields fields: exit code $?"; exit 1; }
  grep -q '^Saved ' out
done
