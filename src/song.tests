import ./pitch

test "from G4, the tune is the one in the songbooks" {
  sung = List.filled_by(length, step => pitch.name(tune(67, step))).join(" ")
  expect sung == "G4 G4 A4 G4 C5 B4 G4 G4 A4 G4 D5 C5 G4 G4 G5 E5 C5 B4 A4 F5 F5 E5 C5 D5 C5"
}

// The claims about who gives up where rest on `tune`.
test "from any other opening, it's the same tune" {
  opening = each(36..=96)
  for step in 0..length { expect tune(opening, step) - opening == tune(67, step) - 67 }
}

fn words_of(line: Int) -> Text {
  notes.filter(note => note.line == line).map(note => note.syllable).join(" ")
}

test "the printout's lines and syllables are the song's" {
  expect words_of(each(1, 2, 4)) == "Hap- -py birth- -day to you"
  expect words_of(3) == "Hap- -py birth- -day dear some- -one"
  expect notes.map(note => note.line).is_sorted()
}

test "there's a breath before each line, and before the leap" {
  for step, note in notes {
    starts_line = step == 0 or notes[step - 1].line != note.line
    expect (note.breath is not :no_breath) == (starts_line or step == leap)
  }
}

fn chords_of(line: Int) -> List<Chord> {
  var chords = notes.filter(note => note.line == line).map(note => note.chord)
  chords.dedup()
  chords
}

test "each line has its chords" {
  expect chords_of(1) == [:one, :four, :one, :five]
  expect chords_of(2) == [:five, :two, :five, :one]
  expect chords_of(3) == [:one, :six, :three, :four]
  expect chords_of(4) == [:two, :one, :six, :five, :one]
}

test "the leap is the octave in the third line, after the only deep breath" {
  expect notes[leap].line == 3 and notes[leap].rise - notes[leap - 1].rise == 12
  step = each(0..length)
  expect (notes[step].breath is :deep) == (step == leap)
}

test "in every key, each note of the tune is in its chord's triad" (opening: Opening) {
  for step in 0..length {
    expect role(opening, step, tune(opening, step)) is some(:root | :third | :fifth)
  }
}

test "from G4, the song ends on C major with an added D" {
  expect role(67, 24, 48) == :root
  expect role(67, 24, 64) == :third
  expect role(67, 24, 55) == :fifth
  expect role(67, 24, 74) == :color
  expect role(67, 24, each(61, 63, 65, 66, 68, 69, 70, 71)) is none
}

// The claims about chords rest on `role`, so this spells each chord out by hand.
table spelling(chord: Chord) -> Str {
  :one   => "C E G D"
  :two   => "D F A C"
  :three => "E G B D"
  :four  => "F A C G"
  :five  => "G B D F"
  :six   => "A C E G"
}

test "in every key and octave, a chord has its four notes and no others" (opening: Opening) {
  for step in 0..length {
    spelled = spelling(notes[step].chord).words().map(letter => letter + "4")
    for sung in 0..128 {
      in_c_major = pitch.name(60 + (sung - opening + 7).floor_mod(12))
      expect role(opening, step, sung) == spelled.find(in_c_major).map(at => Role.all[at])
    }
  }
}
