#!/bin/sh
# Tries the built program, $PROGRAM. It runs in an empty folder.
set -eu

"$PROGRAM" > usual.txt
grep -q 'at the great leap' usual.txt
grep -q 'Uncle .* is still up there, alone' usual.txt

"$PROGRAM" --start E3 > low.txt
grep -q 'plain unison throughout' low.txt

"$PROGRAM" --help | grep -q usage
