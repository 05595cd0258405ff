// The birthday song: its tune, its chords and its timing.
import ./pitch { Opening, Pitch }

pub const length = 25

// The position of a note in the song.
pub type Step = Int where 0 <= it < length

// The great leap in the third line.
pub const leap: Step = 14

// Semitones above the opening note, which is the lowest in the tune.
pub type Rise = Int where 0 <= it <= 12

// Semitones above the keynote, ignoring octaves.
type Degree = Int where 0 <= it < 12

// The comments name each chord as it is in C major, where the song opens on G.
pub table Chord | root: Degree | third: Degree | fifth: Degree | color: Degree {
  one           | 0            | 4             | 7             | 2  // C add 9
  two           | 2            | 5             | 9             | 0  // D minor 7
  three         | 4            | 7             | 11            | 2  // E minor 7
  four          | 5            | 9             | 0             | 7  // F add 9
  five          | 7            | 11            | 2             | 5  // G 7
  six           | 9            | 0             | 4             | 7  // A minor 7
}

// What a pitch does in a chord. The color is the seventh or ninth that's added to the triad.
pub type Role = root | third | fifth | color

pub table Breath | seconds: F64 {
  no_breath      | 0.0
  quick          | 0.6
  deep           | 1.0
}

pub data Note {
  line: Int,
  syllable: Text,  // Nobody sings it. It tells a reader where in the song we are.
  rise: Rise,
  chord: Chord,
  seconds: F64,
  breath: Breath = :no_breath,  // The breath that's taken just before the note.
}

// A beat is about a second. The singers linger on the name and the end, and on each note that's
// the highest yet, so that anyone who gives up there has time to slide down and be heard landing.
pub const notes: [Note; length] = [
  note(1, "Hap-", 0, :one, 2.0, :quick),
  note(1, "-py", 0, :one, 0.36),
  note(1, "birth-", 2, :four, 1.15),
  note(1, "-day", 0, :one, 0.9),
  note(1, "to", 5, :one, 1.25),
  note(1, "you", 4, :five, 1.5),
  note(2, "Hap-", 0, :five, 0.6, :quick),
  note(2, "-py", 0, :five, 0.32),
  note(2, "birth-", 2, :two, 1.0),
  note(2, "-day", 0, :five, 0.9),
  note(2, "to", 7, :five, 1.4),
  note(2, "you", 5, :one, 1.5),
  note(3, "Hap-", 0, :one, 0.62, :quick),
  note(3, "-py", 0, :one, 0.45),
  note(3, "birth-", 12, :one, 3.0, :deep),
  note(3, "-day", 9, :one, 1.05),
  note(3, "dear", 5, :six, 1.0),
  note(3, "some-", 4, :three, 1.1),
  note(3, "-one", 2, :four, 2.2),
  note(4, "Hap-", 10, :two, 0.68, :quick),
  note(4, "-py", 10, :two, 0.36),
  note(4, "birth-", 9, :one, 1.05),
  note(4, "-day", 5, :six, 1.1),
  note(4, "to", 7, :five, 1.4),
  note(4, "you", 5, :one, 3.8),
]

fn note(
  line: Int,
  syllable: Str,
  rise: Rise,
  chord: Chord,
  seconds: F64,
  breath: Breath = :no_breath,
) -> Note {
  Note { line, syllable, rise, chord, seconds, breath }
}

// Returns when the note begins, in seconds, which is after its breath.
pub fn onset(step: Step) -> F64 {
  notes[..step].sum(each => each.breath.seconds + each.seconds) + notes[step].breath.seconds
}

pub const duration: F64 = onset(length - 1) + notes[length - 1].seconds

// How many semitones the leap is above the opening.
pub const leap_rise: Rise = notes[leap].rise

// The tune in the upper octave.
pub fn tune(opening: Opening, step: Step) -> Pitch { opening + notes[step].rise }

// The song opens on the fifth of its key, so the keynote is five semitones higher.
pub fn role(opening: Opening, step: Step, pitch: Pitch) -> Role? {
  chord = notes[step].chord
  degree = (pitch - opening - 5).floor_mod(12)
  if degree == chord.root { return :root }
  if degree == chord.third { return :third }
  if degree == chord.fifth { return :fifth }
  if degree == chord.color { return :color }
  none
}

// Returns the lowest pitch, from `lowest` up, that has this role in this step's chord.
pub fn pitch_from(opening: Opening, step: Step, wanted: Role, lowest: Int) -> Int {
  claim lowest <= result < lowest + 12

  chord = notes[step].chord
  degree = match wanted {
    :root => chord.root
    :third => chord.third
    :fifth => chord.fifth
    :color => chord.color
  }

  lowest + (opening + 5 + degree - lowest).floor_mod(12)
}
