# Notes

## Rules that must always hold
1. Nobody ever sings above their ceiling, not even in a slide or a waver. A note that's right at the
   ceiling is still sung, but it wavers underneath, and so it's a little flat.
2. A start that's low enough for everyone gives plain unison throughout. Unison is strict: everyone
   on the tune sings the very same pitch, except that low guests sing exactly an octave under it.
3. Every escape lands on a comfortable note in the chord of the moment, and the singer stays on a
   lower part from then on. Every note of that part is comfortable, in the chord and under that
   guest's own tune. A comfortable note is 4 to 24 semitones under the ceiling, and no lower than
   the guest's floor. The tune, a slide or a vibrato may go under the floor.
4. Starting higher never makes anyone give up later. That's what "richer" means: more guests on
   lower parts. The number of different notes in a chord only tends to rise, and may fall.
5. The voices sound like breathing people, with no clicks and no harshness.
6. The printout tells the truth about who gave up where, and on which note.
7. The seed never invites a namesake of a guest who was named by `--guest`. Names match whole,
   ignoring the case of A to Z. Named guests may share a name.
8. Being low is just singing from an octave lower. A low guest gives up exactly where they would
   without `low` from a start an octave down, and a party that's all low gives the very same sound
   file as it would from there.
9. A guest who comes up sounds exactly as if `low` had been left off: from the same start, it's the
   very same sound file. Coming up never changes who gives up, or where.
10. The lower parts keep clear of the low tune and the bass line, on every note, landings included,
    in a party of any size. The notes that rule 3 allows are narrowed in these three steps, skipping
    any step that would leave none, and the choice among the rest is taste:
    1. Keep those that don't muddy the low tune, which is sung by the low guests who are still on
       it. A party that's all low has none.
    2. Keep those that aren't under the bass line's note.
    3. Keep those that don't muddy the bass line's note.

    A note muddies either line if it's less than a fifth from it and the lower of the two is under
    C3. A second muddies the low tune at any height. Sharing a line's note is never muddy. Whoever
    has the bass line takes only the first step, may land on the root in spite of it, and doesn't
    move to make room for the others.
11. From the default start, any invited party of five or more has the root, third and fifth at the
    leap and on the last note, with the root lowest.

## Other rules that a user would notice
- If several guests tie for the highest reach, the first in the party starts the song. The starter
  sings its first moment alone. If their own first note is too high even for them, they only reach
  their ceiling, and the printout says so.
- A guest only gives up on a note that's the highest yet, so there are five places for it: the first
  note, "birth-" and "to" in line 1, "to" in line 2, and the leap.
- The printout lists those who stay low, and then those who come up, each in the party's order, and
  leaves out a list that would be empty. Its headings name the upper octave's note, even if everyone
  is low. Under a heading, guests go from the lowest reach to the highest, with ties in the party's
  order.
- Of those who have given up so far, the bass line goes to whoever has the lowest comfortable note,
  even a child. A tie goes to the deeper kind of voice, and then to the lower ceiling. A guest who's
  the only one to have given up lands on the chord's root, if one is comfortable.
- The chords are chosen to hold every note of the tune, so line 3 goes I, vi, iii, IV. Each has a
  seventh or a ninth, which a voice may add once the triad is covered, or if it can reach nothing
  else.
- Taste lets lower parts share a note, be in bare octaves or a second apart, lie above the low tune,
  and jump by more than an octave. Once nobody is on the tune, the top voice may echo bits of it in
  a lower octave, as chord notes.
- Whoever is left on the tune sings out, so that the chord doesn't bury them.
- A seed's address book begins with its one uncle, and no other replaces him if he's passed over.
  Who it invites doesn't depend on the opening note, and a larger party keeps the guests of a
  smaller one. Invited guests are never low.
- The file's peak level is always the same, and it replaces any file of that name.
- The "Saved" line shows a byte that isn't UTF-8 as in `caf\x{e9}.wav`, and a direction mark or any
  control character but a tab, such as a bell or a backspace, as in `\x1b`. The rest of the name is
  printed as it is, without quotes.
- Either sharps or flats can be typed, but the black keys are printed as C#, Eb, F#, Ab and Bb.
- The exit code is 2 for a mistake in the options, and 1 if the file can't be saved. A named pipe
  can't be saved to.
