#!/bin/sh
# Tests the output and exit codes of the built program, $PROGRAM. It runs in an empty folder.
set -eu
. "$(dirname "$0")/helpers.sh"
examples=$(dirname "$0")/../examples

expect_exit 0 "$PROGRAM" "$examples/house.stair"
diff "$examples/house.out" out

expect_exit 0 "$PROGRAM" < "$examples/porch.stair"
diff "$examples/porch.out" out

expect_exit 1 "$PROGRAM" "$examples/tower.stair"
diff "$examples/tower.out" err

expect_exit 2 "$PROGRAM" missing
expect_text err 'no such file or folder'

# Tables that couldn't be written aren't reported as a success.
if [ -w /dev/full ]; then
  expect_exit 3 sh -c '"$PROGRAM" > /dev/full' < "$examples/house.stair"
  expect_text err 'the output is incomplete'
fi

# The stair in the help is one that works.
expect_exit 0 "$PROGRAM" --help
expect_text out '--tape shows each length'
sed -n '/^units/,/^level Upstairs/p' out > from-help
expect_exit 0 "$PROGRAM" from-help

# Remedies are printed beside the reason, which is still given if they can't be written.
expect_exit 1 "$PROGRAM" --remedies "$examples/twenty.stair"
diff "$examples/twenty.out" out
expect_text err 'no layout works'

if [ -w /dev/full ]; then
  expect_exit 3 sh -c '"$PROGRAM" --remedies > /dev/full' < "$examples/tower.stair"
  expect_text err 'no layout works'
  expect_text err 'the output is incomplete'
fi
