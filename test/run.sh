#!/bin/sh
# Tests the output and exit codes of the built program, $PROGRAM. It runs in an empty folder.
set -eu

"$PROGRAM" --help | grep -q usage

"$PROGRAM" sheet hard 7 > first.svg
"$PROGRAM" sheet hard 7 > second.svg
cmp first.svg second.svg
grep -q 'Puzzle 7 (hard)' first.svg

code=0
"$PROGRAM" sheet tricky 7 2> err || code=$?
test "$code" = 2

# A set that runs out of numbers doesn't even make its folder. These 160 numbers would be enough, but
# one of them is a repeat.
code=0
"$PROGRAM" class easy --students 160 -o set --first 9223372036854775648 > list 2> err || code=$?
test "$code" = 2
test ! -s list
test ! -e set
"$PROGRAM" class easy --students 159 -o set --first 9223372036854775648 > list
grep -q '^student 159, easy 9223372036854775807: ' list

# A page or a list that's lost on its way out is an error.
if [ -c /dev/full ]; then
  for command in "sheet easy 1" "key easy 1" "class easy --students 1 -o set"; do
    code=0
    "$PROGRAM" $command > /dev/full 2> err || code=$?
    test "$code" = 1
    grep -q '^which-box-can-go: ' err
  done
fi
