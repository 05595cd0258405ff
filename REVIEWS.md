# Reviews

## 2027-01-06, of d63c3d5 (low guests come up)

There's one minor bug, and one question for the owner.

### Bug: a guest with a short range dips under the bass line needlessly

    $ tmp/main -s B3 -g Mom:A4:alto -g Zeke:F4:treble -g Mia:Ab4:treble
    ...
    Line 3, at the great leap to B4:
      Mia (ceiling Ab4) gives up and slides down to B3.
      Mom (ceiling A4) gives up and slides down to E4.

- **The right answer:** Mia lands on E4, as she does if Zeke is left out. NOTES.md says that a guest
  whose floor is less than 24 semitones under their ceiling "avoids notes under the bass line, unless
  the line is too high for them". Mom has the bass line here, since her lowest comfortable note ties
  with Zeke's and hers is the deeper voice. Her E4 is comfortable for Mia.
- **What it did:** Mia lands on B3, a fourth under the bass line, and the WAV has that note too.
- It happens after the landing as well. With `-s G4 -g Zeke:Ab4:treble -g Mom:D5:alto -g Mia:F5:treble`,
  Mia ends line 3 on C4, under Mom's F4, though F4 and G4 are open to her.
- It's rare: fewer than 50 of 30,000 random parties. The note is still comfortable and in the chord.

### For the owner: should a low guest come up even if they'd then miss the leap?

The ticket says that a low guest comes up whenever their opening is under their floor and there's
someone to join. The program keeps them low if the upper octave's leap is above their ceiling, so
that a higher start never makes anyone give up later. That's deliberate, and is the open question in
NOTES.md. But it leaves the growl that the ticket was about, and in more than the case given there:

- **From a default start.** With `-g Bea:A4 -g Bo:G4:low`, Bo starts the song on Bb2, under his floor
  of B2. By the ticket he'd come up to Bb3, and then nobody would be left on the tune.
- **In README.md's family.** From `-s D3`, Dad and Bo find D2 too low and come up, while Grandpa,
  whose floor is the same as Dad's, stays on it.
- **Far under the floor.** With `-s C#3 -g Gran:C5 -g Ted:C4:tenor:low`, Ted opens on C#2, ten
  semitones under his.

### What was tried, with nothing else found

- The 24 given cases, on the built program.
- Every lower part of 280,000 random parties, through a caller that isn't committed, against a
  separate model of the rules: comfortable, in the chord, under the tune, no needless mud, and the
  bass line landing on its root.
- 80 random parties on the built program, some with extreme ceilings and starts. The printouts had
  the right guests giving up in the right places, and the files had no clicks. In the 13 where someone
  came up, the file was the same as with their `low` left off. The sound was measured, not listened to.
- The limits of each option, the largest and smallest seeds, notes such as B#1 and Cb2, malformed
  guests, and names that are blank, repeated, "low", not ASCII or not UTF-8.
- Saving through a link, to a folder, a missing folder, a full device, a named pipe and standard
  output, and two runs saving to one file at once. A party of 125 took 12 s.
