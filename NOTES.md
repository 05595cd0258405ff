# Notes

## Open questions about the spec
- **May a child ever have the bass line?** Yes, while nobody who can get lower has given up. That
  includes a child whose ceiling is so low that her range reaches under a high bass's, since he
  can't go more than 24 semitones under his own ceiling.

## Rules that must always hold
1. Nobody ever sings above their ceiling, not even in a slide or a waver. A note that's right at the
   ceiling is still sung, but it wavers underneath, and so it's a little flat.
2. A start that's low enough for everyone gives plain unison throughout. Unison is strict: everyone
   on the tune sings the very same pitch, men included, with no octaves.
3. Every escape lands on a comfortable note in the chord of the moment, and the singer stays on a
   lower part from then on. Every note of that part is comfortable, in the chord and under the tune.
   A comfortable note is 4 to 24 semitones under the ceiling, and no lower than the guest's floor.
4. Starting higher never makes anyone give up later. That's what "richer" means: more guests on
   lower parts. The number of different notes in a chord only tends to rise, and may fall.
5. The voices sound like breathing people, with no clicks and no harshness.
6. The printout tells the truth about who gave up where.
7. The seed never invites a namesake of a guest who was named by `--guest`.

## Other rules that a user would notice
- The guest with the highest ceiling starts the song, and sings its first moment alone. If the
  opening note is too high even for them, they only reach their ceiling, and the printout says so.
- A guest only gives up on a note that's the highest yet, so there are five places for it: the first
  note, "birth-" and "to" in line 1, "to" in line 2, and the leap.
- The floor is E2 for a bass, B2 for a tenor, F3 for an alto and A3 for a treble, or an octave under
  the ceiling if that's lower. It doesn't apply to the tune, or to slides and vibrato.
- Of those who have given up so far, the bass line goes to whoever has the lowest comfortable note.
  A tie goes to the deeper kind of voice, and then to the lower ceiling.
- A guest whose floor is less than 24 semitones under their ceiling avoids notes under the bass
  line, unless the line is too high for them. Others may dip under it now and then.
- A guest who's the only one to have given up lands on the chord's root, if one is comfortable.
- The chords are chosen to hold every note of the tune, so line 3 goes I, vi, iii, IV. Each has a
  seventh or a ninth, which a voice may add once the triad is covered, or if it can reach
  nothing else.
- Guests may be in bare octaves or share a note, and a lower part may jump by more than an octave.
- Once nobody is on the tune, the top voice may echo bits of it in a lower octave, as chord notes.
- Whoever is left on the tune sings out, so that the chord doesn't bury them.
- A seed's address book begins with its one uncle. Who it invites doesn't depend on the opening
  note, and a larger party keeps the guests of a smaller one.
- The seed passes over a namesake and takes the next in its book, so no other uncle replaces its
  own. Names match whole, ignoring the case of A to Z. Named guests may share a name.
- The same options give the same file. Its peak level is always the same, and it replaces any file
  of that name.
- Either sharps or flats can be typed, but the black keys are printed as C#, Eb, F#, Ab and Bb.
- The exit code is 2 for a mistake in the options, and 1 if the file can't be saved. A named pipe
  can't be saved to.
