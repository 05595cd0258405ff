// Pitches and their names. A pitch counts semitones as MIDI does, so middle C (C4) is 60.

pub type Pitch = Int where 0 <= it <= 127

pub const octave = 12

// The song's first note, from C2 to C7. It's always the upper octave's, even for a low guest, whose
// own notes come from `Guest.tune`.
pub type Opening = Int where 36 <= it <= 96

// A ceiling is from C3 to C7. The tune spans an octave, so the lowest opening suits any guest.
pub type Ceiling = Int where 48 <= it <= 96

const names: List<Text> = ["C", "C#", "D", "Eb", "E", "F", "F#", "G", "Ab", "A", "Bb", "B"]

pub fn name(pitch: Pitch) -> Text { "{names[pitch % octave]}{pitch / octave - 1}" }

table semitones_above_c(letter: u8) -> Int? {
  'c'  => 0
  'd'  => 2
  'e'  => 4
  'f'  => 5
  'g'  => 7
  'a'  => 9
  'b'  => 11
  else => none
}

// Reads a name such as C4, f#3 or Bb4.
pub fn parse(text: Str) -> Pitch? {
  (letter, accidental, digit) = match text.bytes {
    [first, last] => (first, 0, last)
    [first, '#', last] => (first, 1, last)
    [first, 'b', last] => (first, -1, last)
    else => return none
  }

  semitones = try semitones_above_c(letter.lower_ascii())
  register = try digit.to_digit(10)
  Pitch.of(octave * (Int(register) + 1) + semitones + accidental)
}

// A voice slides between pitches, so this takes fractions of a semitone.
pub fn hertz(pitch: F64) -> F64 { 440.0 * ((pitch - 69.0) / 12.0).exp2() }
