#!/bin/sh
# Tests the output and exit codes of the built program, $PROGRAM. It runs in an empty folder.
set -eu

# Runs a command, saves what it prints in the files out and err, and checks its exit code.
expect_exit() {
  expected_code=$1
  shift
  code=0
  "$@" > out 2> err || code=$?
  if [ "$code" != "$expected_code" ]; then
    echo "$*: expected exit code $expected_code, but got $code: $(cat err)"
    exit 1
  fi
}

expect_text() {
  grep -qF -- "$2" "$1" || { echo "expected '$2' in $1, but got: $(cat "$1")"; exit 1; }
}

examples=$(dirname "$0")/../examples

expect_exit 0 "$PROGRAM" "$examples/campus8.machine" "$examples"/*.program
expect_text out 'Saved 4,683 of 7,225 bits'
expect_text out '3 of 3 programs passed.'

printf 'top: jmp top\n' > endless
expect_exit 1 "$PROGRAM" "$examples/campus8.machine" endless
expect_text out 'still running after 10,000,000 cycles'

# The searches run on several threads, but the same file always gives the same layout.
expect_exit 0 "$PROGRAM" "$examples/campus8.machine" --tables
mv out first_run
expect_exit 0 "$PROGRAM" "$examples/campus8.machine" --tables
cmp out first_run

# A layout that's cut short mustn't look like a success.
if [ -w /dev/full ]; then
  expect_exit 3 sh -c '"$@" > /dev/full' sh "$PROGRAM" "$examples/campus8.machine"
  expect_text err 'the output is incomplete'
fi

expect_exit 2 "$PROGRAM" missing
expect_text err 'no such file or folder'

expect_exit 0 "$PROGRAM" --help
expect_text out usage

# Nor must help that's lost. It fails just as the layout does.
for redirect in '> /dev/full' '>&-'; do
  [ "$redirect" = '>&-' ] || [ -w /dev/full ] || continue
  expect_exit 3 sh -c "\"\$@\" $redirect" sh "$PROGRAM" "$examples/campus8.machine"
  mv err layout_err
  for option in --help -h; do
    expect_exit 3 sh -c "\"\$@\" $redirect" sh "$PROGRAM" "$option"
    cmp err layout_err
  done
done
