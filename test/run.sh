#!/bin/sh
# Tests the output and exit codes of the built program, $PROGRAM. It runs in an empty folder.
set -eu

"$PROGRAM" --help | grep -q usage

"$PROGRAM" sheet hard 7 > first.svg
"$PROGRAM" sheet hard 7 > second.svg
cmp first.svg second.svg
grep -q 'Puzzle 7 (hard)' first.svg

code=0
"$PROGRAM" sheet tricky 7 2> err || code=$?
test "$code" = 2

# A page that's lost on its way out is an error.
if [ -c /dev/full ]; then
  for page in sheet key; do
    code=0
    "$PROGRAM" "$page" easy 1 > /dev/full 2> err || code=$?
    test "$code" = 1
    grep -q '^which-box-can-go: ' err
  done
fi
