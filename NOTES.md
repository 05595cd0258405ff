# Notes

## Open questions about the spec
- **Should the "Saved" line escape a bell, a backspace or a direction mark?** The ticket names only
  bytes that aren't UTF-8, line breaks and the escape character, and leaves any other name alone.
  But a terminal acts on these too, and the message for a failed save escapes them, so this line
  does as well.

## Rules that must always hold
1. Nobody ever sings above their ceiling, not even in a slide or a waver. A note that's right at the
   ceiling is still sung, but it wavers underneath, and so it's a little flat.
2. A start that's low enough for everyone gives plain unison throughout. Unison is strict: everyone
   on the tune sings the very same pitch, except that low guests sing exactly an octave under it.
3. Every escape lands on a comfortable note in the chord of the moment, and the singer stays on a
   lower part from then on. Every note of that part is comfortable, in the chord and under that
   guest's own tune. A comfortable note is 4 to 24 semitones under the ceiling, and no lower than
   the guest's floor.
4. Starting higher never makes anyone give up later. That's what "richer" means: more guests on
   lower parts. The number of different notes in a chord only tends to rise, and may fall.
5. The voices sound like breathing people, with no clicks and no harshness.
6. The printout tells the truth about who gave up where, and on which note.
7. The seed never invites a namesake of a guest who was named by `--guest`.
8. Being low is just singing from an octave lower. A low guest gives up exactly where they would
   without `low` from a start an octave down, and a party that's all low gives the very same sound
   file as it would from there.
9. A guest who comes up sounds exactly as if `low` had been left off: from the same start, it's the
   very same sound file.
10. Nobody on a lower part sings under the bass line, or muddies it, when these three steps leave
    them a better note. They hold on every note, landings included, in a party of any size, for
    everyone but whoever has the bass line at that moment. The notes that rule 3 allows are narrowed
    in this order, skipping any step that would leave none, and the choice among the rest is taste:
    1. Keep those that don't muddy the low tune.
    2. Keep those that aren't under the bass line's note.
    3. Keep those that don't muddy the bass line's note.
11. From the default start, any invited party of five or more has the root, third and fifth at the
    leap and on the last note, with the root lowest.

## Other rules that a user would notice
- Any voice may be low, and it's still guessed from the ceiling. Invited guests are never low.
- A guest's reach is their ceiling, plus an octave if they're low. The default start goes by reach.
- With any low guest, a start that isn't from C3 to C7 is a mistake in the options, even if it's the
  default.
- A low guest comes up if their own opening is under their floor, someone in the party wasn't typed
  as low, and the whole tune in the upper octave is within their ceiling. One who'd miss the leap up
  there stays low, however far under their floor. So coming up never changes who gives up, or where.
- The default start and the limits of C3 to C7 go by `low` as it was typed. In every other rule, a
  guest who comes up counts as not low.
- Those who come up are listed in the party's order, with the opening in both octaves, on a line
  after the one for those who stay low. Either line is left out if it would list nobody.
- The guest with the highest reach starts the song, or the first in the party if several tie, and
  sings its first moment alone. If their own opening note is too high even for them, they only reach
  their ceiling, and the printout says so.
- `--start` and the printout's headings name the upper octave's note, even if everyone is low. Under
  a heading, guests go from the lowest reach to the highest, with ties in the party's order.
- The harmony suits the tune in whichever octaves are still being sung, with no muddy clashes
  against the low one. A lower part may lie above the low tune, or share its notes. A party that's
  all low is harmonized just as it would be from an octave down.
- A note muddies **the low tune** if it's a second from it, or if they're less than a fifth apart
  and the lower is under C3. The bass line avoids that too if it can, but still lands on its root.
- A note muddies **the bass line** only if they're less than a fifth apart and the lower is under
  C3. Seconds from C3 up are welcome between lower parts, and sharing either line's note is never
  muddy. Between two lower parts that don't have the bass line, avoiding mud is only taste.
- A guest only gives up on a note that's the highest yet, so there are five places for it: the first
  note, "birth-" and "to" in line 1, "to" in line 2, and the leap.
- The floor is E2 for a bass, B2 for a tenor, F3 for an alto and A3 for a treble, or an octave under
  the ceiling if that's lower. Coming up aside, it has no say over the tune, or slides and vibrato.
- Of those who have given up so far, the bass line goes to whoever has the lowest comfortable note.
  A tie goes to the deeper kind of voice, and then to the lower ceiling. So a child may have it
  while nobody who can get lower has given up.
- The bass line doesn't move to make room for the other lower parts, so a guest for whom it's too
  high sings under it.
- A guest who's the only one to have given up lands on the chord's root, if one is comfortable.
- The chords are chosen to hold every note of the tune, so line 3 goes I, vi, iii, IV. Each has a
  seventh or a ninth, which a voice may add once the triad is covered, or if it can reach
  nothing else.
- Guests may be in bare octaves or share a note, and a lower part may jump by more than an octave.
- Once nobody is on the tune, the top voice may echo bits of it in a lower octave, as chord notes.
- Whoever is left on the tune sings out, so that the chord doesn't bury them.
- A seed's address book begins with its one uncle. Who it invites doesn't depend on the opening
  note, and a larger party keeps the guests of a smaller one.
- The seed passes over a namesake and takes the next in its book, so no other uncle replaces its
  own. Names match whole, ignoring the case of A to Z. Named guests may share a name.
- The same options give the same file. Its peak level is always the same, and it replaces any file
  of that name.
- The "Saved" line shows a byte that isn't UTF-8 as in `caf\x{e9}.wav`, and a direction mark or any
  control character but a tab as in `\x1b`. The rest of the name is printed as it is, without
  quotes.
- Either sharps or flats can be typed, but the black keys are printed as C#, Eb, F#, Ab and Bb.
- The exit code is 2 for a mistake in the options, and 1 if the file can't be saved. A named pipe
  can't be saved to.
