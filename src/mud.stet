// The rules that keep the lower parts clear of the low tune and the bass line, which are the three
// steps of rule 10 in NOTES.md. No price in the taste has any say in them.
import ./parts { Choice, Part }
import ./pitch { Opening, Pitch, octave }
import ./song { Step }

// What's wrong with a note, worst first. These are compared in order, and before any taste, so a
// guest only accepts a fault if every note that's left has it.
pub type Faults { muddies_low_tune: Bool, is_under_bass: Bool, muddies_bass: Bool }

pub Faults is Ordered

// Judges a note for anyone but the holder of the bass line.
pub fn faults(sung: Pitch, low_tune: Pitch?, bass: Pitch) -> Faults {
  Faults {
    muddies_low_tune: muddies_low_tune(sung, low_tune),
    is_under_bass: sung < bass,
    muddies_bass: is_muddy(sung, bass),
  }
}

// The bass line only minds the low tune, and may land on its root in spite of it.
pub fn faults_of_bass(choice: Choice, low_tune: Pitch?) -> Faults {
  lands_on_root = choice.is_landing and choice.role is :root
  Faults {
    muddies_low_tune: muddies_low_tune(choice.pitch, low_tune) and not lands_on_root,
    is_under_bass: false,
    muddies_bass: false,
  }
}

// The low tune runs among the lower parts, where even a high second would blur it.
fn muddies_low_tune(sung: Pitch, low_tune: Pitch?) -> Bool {
  low_tune is some(low) and (is_muddy(sung, low) or is_second(sung, low))
}

const c3: Pitch = 48
const fifth = 7

// Under C3, two different notes have to be at least a fifth apart to sound clear.
fn is_muddy(one: Pitch, other: Pitch) -> Bool {
  min(one, other) < c3 and 0 < (one - other).abs() < fifth
}

// A semitone counts even with an octave added.
fn is_second(one: Pitch, other: Pitch) -> Bool { (one - other).abs() is 1 | 2 | 13 }

// Returns the low tune's note, if anyone is still singing it. A party that's all low has none,
// since it's just a lower party.
pub fn find_low_tune(arranged: [Part], opening: Opening, step: Step) -> Pitch? {
  claim result == low_tune_of(arranged, opening, step)

  if arranged.all(part => part.guest.is_low) { return none }
  if not arranged.any(part => part.guest.is_low and part.is_on_tune(step)) { return none }
  song.tune(opening, step) - octave
}

// The rest is the same rules as the claims state them. It shares nothing with the code above, so
// that one slip can't change both.

// The guest is on the tune, or no note that they're allowed does better by the three steps in
// NOTES.md. Tuples compare in order, so an earlier step always outweighs a later one.
pub spec fn keeps_clear(part: Part, step: Step, low_tune: Int?, bass: Int) -> Bool {
  sung = part.pitches[step]
  part.is_on_tune(step) or every other: Pitch {
    if part.allows(step, other) {
      (blurs(sung, low_tune), sung < bass, is_close_and_low(sung, bass))
        <= (blurs(other, low_tune), other < bass, is_close_and_low(other, bass))
    }
  }
}

spec fn is_close_and_low(one: Int, other: Int) -> Bool {
  one != other and (one - other).abs() < 7 and min(one, other) < 48
}

// Of these seconds only 2 can happen, as parts.no_two_parts_grate shows.
spec fn blurs(sung: Int, low_tune: Int?) -> Bool {
  low_tune is some(low) and (is_close_and_low(sung, low) or (sung - low).abs() is 1 | 2 | 13)
}

pub spec fn low_tune_of(arranged: [Part], opening: Opening, step: Step) -> Int? {
  is_sung = any part in arranged { part.guest.is_low and part.is_on_tune(step) }
  is_all_low = every part in arranged { part.guest.is_low }
  if is_sung and not is_all_low { song.tune(opening, step) - 12 } else { none }
}
