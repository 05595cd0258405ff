# Notes

## Open questions about the spec
- **Does "unison" allow octaves?** It's read strictly. Everyone on the tune sings the very same
  pitch, men included, so a ceiling can be compared directly with the opening note.
- **Does a waver count as singing above the ceiling?** Yes. A note that's right at the ceiling is
  still sung, but it wavers underneath, and so it's a little flat.
- **What is "richer"?** More guests on lower parts at every point of the song, and so, as a
  tendency, more different notes in each chord.

## Rules that must always hold
1. Nobody ever sings above their ceiling, not even in a slide or a waver.
2. A start that's low enough for everyone gives plain unison throughout.
3. Every escape lands on a comfortable note in the chord of the moment, and the singer stays on a
   lower part from then on.
4. Starting higher never makes anyone give up later.
5. The voices sound like breathing people, with no clicks and no harshness.
6. The printout tells the truth about who gave up where.
