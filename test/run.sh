#!/bin/sh
# Tries the built program, $PROGRAM. It runs in an empty folder.
set -eu

"$PROGRAM" > usual.txt
grep -q 'at the great leap' usual.txt
grep -q 'Uncle .* is still up there, alone' usual.txt
[ "$(head -c 4 too-high.wav)" = RIFF ]

# The header's rate is 44,100, with its lowest byte first.
[ "$(od -An -tx1 -j24 -N4 too-high.wav | tr -d ' ')" = 44ac0000 ]

# The same seed gives the same sound, and another doesn't.
"$PROGRAM" --seed 1 -o same.wav > /dev/null
cmp too-high.wav same.wav
"$PROGRAM" --seed 2 -o other.wav > /dev/null
if cmp -s too-high.wav other.wav; then exit 1; fi

# The voices are mixed on several cores, and the file mustn't depend on how many there are.
if taskset -c 0 true 2> /dev/null; then
  taskset -c 0 "$PROGRAM" -o one-core.wav > /dev/null
  cmp too-high.wav one-core.wav
fi

# Sound that's sent to standard output is just the sound, and the story is still told.
"$PROGRAM" -o /dev/stdout 2> aside.txt | cat > piped.wav
cmp too-high.wav piped.wav
grep -q 'at the great leap' aside.txt

# The largest party that a seed can invite.
"$PROGRAM" --start E3 --invite 25 -o low.wav > low.txt
grep -q 'plain unison throughout' low.txt
[ "$(wc -c < low.wav)" = "$(wc -c < too-high.wav)" ]

"$PROGRAM" --help | grep -q usage
