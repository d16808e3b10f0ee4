#!/bin/sh
# Tests the output and exit codes of the built program, $PROGRAM. It runs in an empty folder.
set -eu

"$PROGRAM" --help | grep -q usage

"$PROGRAM" sheet hard 7 > first.svg
"$PROGRAM" sheet hard 7 > second.svg
cmp first.svg second.svg
grep -q 'Puzzle 7 (hard)' first.svg

code=0
"$PROGRAM" sheet tricky 7 2> err || code=$?
test "$code" = 2
