#!/bin/sh
# Writes images with the built program, $PROGRAM, to a real disk. It runs in an empty folder.
set -eu

example=$(dirname "$0")/../examples/campus8.machine

expect_files() {
  count=$(ls -A "$1" | wc -l)
  [ "$count" -eq "$2" ] || { echo "expected $2 files in $1, but got $count"; exit 1; }
}

# Any empty folder will do, even the working one or one behind a link.
mkdir here there
ln -s there link
(cd here && "$PROGRAM" "$example" --chip 64x8 --images . > ../out && expect_files . 8)
"$PROGRAM" "$example" "$(dirname "$example")"/*.program --chip 64x8 --images link > out
expect_files there 8
diff -r here there

# The largest chip.
"$PROGRAM" "$example" --chip 1048576x32 --images new/largest > out
expect_files new/largest 2
[ "$(wc -c < new/largest/first-0-0.bin)" -eq 4194304 ]

# The most chips.
awk 'BEGIN { print "top:"; for (r = 1; r < 2000; r++) print "-> next"; print "-> top" }' > machine
"$PROGRAM" machine --chip 2x1 --images most > out
grep -qx 'Wrote 1,000 images to most.' out
expect_files most 1000

# No part is left of an image that's larger than the system allows.
code=0
(ulimit -f 8 && "$PROGRAM" "$example" --chip 65536x8 --images limited > /dev/null 2> err) || code=$?
[ "$code" -eq 3 ] || { echo "expected exit code 3, but got $code: $(cat err)"; exit 1; }
expect_files limited 0
