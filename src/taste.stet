// What the guests like to sing, as a price for each note, of which the lowest wins. Taste only
// chooses among the notes that parts.stet and mud.stet leave, so no price here can break their
// rules. But the full chords of rule 11 in NOTES.md, and the bass line's landing on its root, come
// from these prices alone, and only tests hold them.
import ./guests { Guest }
import ./parts { Choice, Part }
import ./pitch { Opening, Pitch, octave }
import ./song { Role, Step }
import ./turns { Rank }

// The bass line is at home in the middle of its lowest octave, where there's a root nearby.
pub fn cost_of_bass(choice: Choice, guest: Guest) -> Int {
  effort(choice, home: parts.lowest_comfortable(guest) + 5) + cost_at_bottom(choice.role)
}

// Everyone else listens to those who have already chosen, and looks for a nearby note that the
// chord is missing.
pub fn cost(choice: Choice, guest: Guest, rank: Rank, heard: Voicing) -> Int {
  is_top = rank.from_bottom == rank.count - 1
  effort(choice, home_of(guest, rank)) + cost_in_chord(choice, is_top, heard)
}

// Similar ceilings would huddle together, so the homes are spread over an octave by rank.
fn home_of(guest: Guest, rank: Rank) -> Int {
  // This guest doesn't have the bass line, so whoever does has given up too.
  require rank.count >= 2

  spread = octave * rank.from_bottom / (rank.count - 1)
  max(guest.ceiling - 16 + spread, parts.lowest_comfortable(guest))
}

// A singer likes small steps, and to stay near home.
fn effort(choice: Choice, home: Int) -> Int {
  from_home = choice.pitch - home
  stride = if choice.is_landing { 0 } else { (choice.pitch - choice.previous).abs() }
  from_home * from_home / 3 + 2 * stride
}

fn cost_in_chord(choice: Choice, is_top: Bool, heard: Voicing) -> Int {
  var price = cost_of_role(choice.role, heard.has(choice.role)) + 24 * heard.by_pitch[choice.pitch]
  has_triad = heard.has(:root) and heard.has(:third) and heard.has(:fifth)
  if choice.role is :color and not has_triad { price += 60 }

  // Once the tune is abandoned, the top voice picks up what it can of it in a lower octave.
  echoes_tune = (song.tune(heard.opening, heard.step) - choice.pitch) % octave == 0
  if is_top and not heard.has_tune and echoes_tune { price -= 55 }

  for other in heard.pitches {
    price += roughness(min(other, choice.pitch), (other - choice.pitch).abs())
  }

  price
}

// The third makes a chord warm, so it's wanted most, but it's the worst note to double.
table cost_of_role(role: Role, is_sung: Bool) -> Int {
  :third | false => -36
  :root  | false => -30
  :fifth | false => -22
  :color | false => -14
  :root  | true  => 0
  :fifth | true  => 3
  :third | true  => 9
  :color | true  => 60
}

// The bass line holds the root, or at a pinch the third.
table cost_at_bottom(role: Role) -> Int {
  :root  => 0
  :third => 34
  :fifth => 60
  :color => 500
}

// A semitone grates anywhere, and the lower an interval is, the wider it has to be to sound clear.
table roughness(lower: Pitch, semitones: Int) -> Int {
  _      | 1 or 13 => 200
  0..=56 | 2       => 90
  _      | 2       => 12
  0..=47 | 3..=6   => 50
  _      | _       => 0
}

// What's being sung on one step so far. However many guests have the tune, it counts as one voice
// in each octave.
pub type Voicing {
  opening: Opening,
  step: Step,
  pitches: List<Pitch> = [],  // Each is listed once, however many sing it.
  by_pitch: [Int; 128] = [0; 128],
  by_role: [Int; 4] = [0; 4],
  has_tune: Bool = false,
}

// Returns what's heard before anyone has chosen a lower part.
pub fn hear_tune(arranged: [Part], opening: Opening, step: Step) -> Voicing {
  var heard = Voicing { opening, step }
  for part in arranged {
    if not part.is_on_tune(step) { continue }
    if heard.by_pitch[part.pitches[step]] == 0 { heard.add(part.pitches[step]) }
    heard.has_tune = true
  }

  heard
}

pub fn Voicing.hear_lower(edit self, part: Part) {
  if not part.is_on_tune(@step) { @add(part.pitches[@step]) }
}

fn Voicing.add(edit self, sung: Pitch) {
  role = song.role(@opening, @step, sung) else panic("every note that's sung is in its chord")
  @pitches.push_unique(sung)
  @by_pitch[sung] += 1
  @by_role[Int(role)] += 1
}

fn Voicing.has(self, role: Role) -> Bool { @by_role[Int(role)] > 0 }
