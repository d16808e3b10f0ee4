#!/bin/sh
# Tests the output and exit codes of the built program, $PROGRAM. It runs in an empty folder.
set -eu

"$PROGRAM" --help | grep -q usage

"$PROGRAM" sheet hard 7 > first.svg
"$PROGRAM" sheet hard 7 > second.svg
cmp first.svg second.svg
grep -q 'Puzzle 7 (hard)' first.svg

code=0
"$PROGRAM" sheet tricky 7 2> err || code=$?
test "$code" = 2

# A set that runs out of numbers doesn't even make its folder. These 160 numbers would be enough, but
# one of them is a repeat.
code=0
"$PROGRAM" class easy --students 160 -o set --first 9223372036854775648 > list 2> err || code=$?
test "$code" = 2
test ! -s list
test ! -e set
"$PROGRAM" class easy --students 159 -o set --first 9223372036854775648 > list
grep -q '^student 159, easy 9223372036854775807: ' list

# A set that's too large for the limit on a file's size leaves the old one, and nothing else. The
# limit is 80 blocks of 512 bytes, which is room for the keys but not the sheets.
"$PROGRAM" class easy --students 1 --first 5000 -o limited > list
cp -R limited before
code=0
(ulimit -f 80 && exec "$PROGRAM" class easy --students 1 --example 900 -o limited) > list 2> err || code=$?
test "$code" = 1
test ! -s list
grep -q '^which-box-can-go: "limited/sheets.html": ' err
diff -r before limited

# A file that's replaced keeps its mode, and a new one has the usual mode.
chmod 600 limited/sheets.html
rm limited/keys.html
(umask 022 && exec "$PROGRAM" class easy --students 1 -o limited) > list
ls -l limited/sheets.html | grep -q '^-rw-------'
ls -l limited/keys.html | grep -q '^-rw-r--r--'

# A page or a list that's lost on its way out is an error.
if [ -c /dev/full ]; then
  for command in "sheet easy 1" "key easy 1" "class easy --students 1 -o set"; do
    code=0
    "$PROGRAM" $command > /dev/full 2> err || code=$?
    test "$code" = 1
    grep -q '^which-box-can-go: ' err
  done
fi
