#!/bin/sh
# Tries the built program, $PROGRAM. It runs in an empty folder.
set -eu

"$PROGRAM" > usual.txt
grep -q 'at the great leap' usual.txt
grep -q 'Uncle .* is still up there, alone' usual.txt
[ "$(head -c 4 too-high.wav)" = RIFF ]

# The header's rate is 44,100, with its lowest byte first.
[ "$(od -An -tx1 -j24 -N4 too-high.wav | tr -d ' ')" = 44ac0000 ]

# The same seed gives the same sound, and another doesn't.
"$PROGRAM" --seed 1 -o same.wav > /dev/null
cmp too-high.wav same.wav
"$PROGRAM" --seed 2 -o other.wav > /dev/null
if cmp -s too-high.wav other.wav; then exit 1; fi

# The voices are mixed on several cores, and the file mustn't depend on how many there are.
if taskset -c 0 true 2> /dev/null; then
  taskset -c 0 "$PROGRAM" -o one-core.wav > /dev/null
  cmp too-high.wav one-core.wav
fi

# Wherever the sound goes, it's just the sound, and the whole story is told once, somewhere else.
"$PROGRAM" -n 1 -o solo.wav > solo.txt
grep -v '^Saved ' solo.txt > story.txt
check() { cmp solo.wav "$1" && grep -v '^Saved ' "$2" | cmp story.txt -; }

for out in /dev/stdout /dev/fd/1; do
  "$PROGRAM" -n 1 -o "$out" 2> told.txt | cat > sound.wav
  check sound.wav told.txt
  "$PROGRAM" -n 1 -o "$out" 2> told.txt > sound.wav
  check sound.wav told.txt
done

"$PROGRAM" -n 1 -o sound.wav 2> told.txt > sound.wav
check sound.wav told.txt
"$PROGRAM" -n 1 -o /dev/stderr 2> sound.wav > told.txt
check sound.wav told.txt
"$PROGRAM" -n 1 -o sound.wav 2> errors.txt > told.txt
check sound.wav told.txt
[ ! -s errors.txt ]

# An odd name is saved as it is, and shown with escapes, whichever stream has the story.
odd=$(printf 'caf\351\n\033[31m.wav')
"$PROGRAM" -n 1 -o "$odd" > told.txt
check "$odd" told.txt
grep -qxF 'Saved caf\x{e9}\x0a\x1b[31m.wav.' told.txt
"$PROGRAM" -n 1 -o "$odd" 2> aside.txt > "$odd"
cmp told.txt aside.txt

# The largest party that a seed can invite.
"$PROGRAM" --start E3 --invite 25 -o low.wav > low.txt
grep -q 'plain unison throughout' low.txt
[ "$(wc -c < low.wav)" = "$(wc -c < too-high.wav)" ]

# If the address book runs out, everyone who's left is invited.
"$PROGRAM" -s C3 -g 'uncle rufus:E5' -n 25 > everyone.txt
cmp everyone.txt - << 'END'
uncle rufus starts the song on C3, and 24 guests politely join in.
Nobody gives up. It's plain unison throughout.
Saved too-high.wav.
END

# A party that's all low sounds just as it would without `low` from an octave down.
"$PROGRAM" -s F4 -g Dad:D4:low -g Abe:A3:low -g Bo:G4:low -g Ted:G4:low -o all-low.wav > /dev/null
"$PROGRAM" -s F3 -g Dad:D4 -g Abe:A3 -g Bo:G4 -g Ted:G4 -o none-low.wav > /dev/null
cmp all-low.wav none-low.wav

# Bo comes up, and sounds just as he would without `low`, while Dad stays low and Abe gives up.
"$PROGRAM" -s F3 -g Gran:C5 -g Bo:G4:low -g Dad:D4:low -g Abe:D4 -o came-up.wav > /dev/null
"$PROGRAM" -s F3 -g Gran:C5 -g Bo:G4 -g Dad:D4:low -g Abe:D4 -o never-low.wav > /dev/null
cmp came-up.wav never-low.wav

"$PROGRAM" --help | grep -q usage
"$PROGRAM" --help | grep -q 'Dad:D4:low'
