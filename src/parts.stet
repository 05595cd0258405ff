// What one guest sings. This module holds the rules, and the caller supplies the taste. The rules
// go by the guest's own tune, so they're the same for a low guest as for any other.
import ./guests { Guest }
import ./pitch { Opening, Pitch }
import ./song { Step }

pub type Part {
  pub readonly guest: Guest,
  pub readonly opening: Opening,
  pub readonly escape: Step?,  // The note on which the guest gives up, if there is one.
  pub readonly pitches: [Pitch; song.length],
}
  // No note is above the ceiling.
  claim every step in 0..song.length { @pitches[step] <= @guest.ceiling }
  claim is_first_too_high(@escape, @opening, @guest)
  claim every step in 0..song.length {
    follows_rules(@pitches[step], step, @escape, @opening, @guest)
  }

// A guest gives up on the first note that's above their ceiling, and for no other reason.
spec fn is_first_too_high(escape: Step?, opening: Opening, guest: Guest) -> Bool {
  (every step in 0..(escape else song.length) { guest.tune(opening, step) <= guest.ceiling })
    and if escape is some(step) { guest.tune(opening, step) > guest.ceiling }
}

// A guest sings the tune until the escape. From then on they're under the tune, in the chord, from
// a major third to two octaves below their ceiling, and no lower than their floor. The escape
// itself lands in the triad.
spec fn follows_rules(
  sung: Pitch,
  step: Step,
  escape: Step?,
  opening: Opening,
  guest: Guest,
) -> Bool {
  if step < (escape else song.length) { return sung == guest.tune(opening, step) }
  sung < guest.tune(opening, step)
    and guest.ceiling - 24 <= sung <= guest.ceiling - 4
    and sung >= guest.floor()
    and song.role(opening, step, sung) is some(role)
    and if escape == step { role != :color }
}

// The guest's own tune, whether or not they're still on it.
pub fn Part.tune(self, step: Step) -> Pitch { @guest.tune(@opening, step) }

pub fn Part.is_on_tune(self, step: Step) -> Bool { step < (@escape else song.length) }

// Returns the position of whoever starts the song, who is naturally the one with the highest reach.
pub fn find_starter(arranged: [Part]) -> Int {
  claim 0 <= result < arranged.size
  claim every part in arranged { part.guest.reach() <= arranged[result].guest.reach() }

  // Of equal starters, the first in the party wins.
  claim every part in arranged[..result] { part.guest.reach() < arranged[result].guest.reach() }

  arranged.find_max_by(part => part.guest.reach()) else panic("a party has at least one guest")
}

pub fn find_escape(opening: Opening, guest: Guest) -> Step? {
  claim is_first_too_high(result, opening, guest)

  for step in 0..song.length {
    if guest.tune(opening, step) > guest.ceiling { return step }
  }

  none
}

// A note of a lower part that the rules allow, and the note that was sung before it.
pub data Choice { step: Step, pitch: Pitch, role: song.Role, previous: Pitch, is_landing: Bool }

// The rules leave the guest this note for a step of their lower part.
pub spec fn Part.allows(self, step: Step, sung: Pitch) -> Bool {
  follows_rules(sung, step, @escape, @opening, @guest)
}

// No note that the rules allow costs less than this one, after that previous note.
pub spec fn is_cheapest<Cost: Ordered>(
  sung: Pitch,
  previous: Pitch,
  step: Step,
  escape: Step?,
  opening: Opening,
  guest: Guest,
  cost: fn(Choice) -> Cost,
) -> Bool {
  opaque
  every other: Pitch {
    if follows_rules(other, step, escape, opening, guest) {
      cost(choice_of(opening, escape, step, previous, sung))
        <= cost(choice_of(opening, escape, step, previous, other))
    }
  }
}

spec fn choice_of(
  opening: Opening,
  escape: Step?,
  step: Step,
  previous: Pitch,
  pitch: Pitch,
) -> Choice {
  role = song.role(opening, step, pitch) else :root  // A note outside the chord is never a choice.
  Choice { step, pitch, role, previous, is_landing: escape == step }
}

// Wherever the rules leave a choice, the guest takes the one that costs least.
pub fn sing<Cost: Ordered>(guest: Guest, opening: Opening, cost: fn(Choice) -> Cost) -> Part {
  claim result.guest == guest and result.opening == opening
  claim every step in 0..song.length {
    before = if step == 0 { guest.tune(opening, 0) } else { result.pitches[step - 1] }
    result.is_on_tune(step)
      or is_cheapest(result.pitches[step], before, step, result.escape, opening, guest, cost)
  }

  escape = find_escape(opening, guest)
  var pitches: [Pitch; song.length] = [0; song.length], previous = guest.tune(opening, 0)
  for step in 0..song.length {
    invariant previous == if step == 0 { guest.tune(opening, 0) } else { pitches[step - 1] }
    invariant every done in 0..step {
      before = if done == 0 { guest.tune(opening, 0) } else { pitches[done - 1] }
      done < (escape else song.length)
        or is_cheapest(pitches[done], before, done, escape, opening, guest, cost)
    }

    pitches[step] = if escape is some(first) and step >= first {
      lower_note(guest, opening, first, step, previous, cost)
    } else {
      guest.tune(opening, step)
    }

    previous = pitches[step]
  }

  Part { guest, opening, escape, pitches }
}

pub fn lowest_comfortable(guest: Guest) -> Pitch { max(guest.ceiling - 24, guest.floor()) }

fn lower_note<Cost: Ordered>(
  guest: Guest,
  opening: Opening,
  escape: Step,
  step: Step,
  previous: Pitch,
  cost: fn(Choice) -> Cost,
) -> Pitch {
  // Between a high floor and a low tune there may be just three semitones to choose from. But once
  // the tune has passed the ceiling, one of them is always in the chord.
  proved require escape <= step and guest.tune(opening, escape) > guest.ceiling
  claim lowest_comfortable(guest) <= result <= guest.ceiling - 4
  claim result < guest.tune(opening, step)
  claim song.role(opening, step, result) is some(role) and if step == escape { role != :color }
  claim is_cheapest(result, previous, step, escape, opening, guest, cost)

  is_landing = step == escape
  lowest = lowest_comfortable(guest)
  highest = min(guest.ceiling - 4, guest.tune(opening, step) - 1)
  plainest = plainest_role(opening, step, lowest, highest)
  var best: Pitch = song.pitch_from(opening, step, plainest, lowest)
  var least = cost(Choice { step, pitch: best, role: plainest, previous, is_landing })
  for pitch in lowest..highest + 1 {
    invariant least == cost(choice_of(opening, escape, step, previous, best))
    invariant every other in lowest..pitch {
      if song.role(opening, step, other) is some(role) and not (is_landing and role is :color) {
        least <= cost(choice_of(opening, escape, step, previous, other))
      }
    }

    role = song.role(opening, step, pitch) else continue
    if is_landing and role is :color { continue }
    price = cost(Choice { step, pitch, role, previous, is_landing })
    if price < least {
      best = pitch
      least = price
    }
  }

  best
}

// Returns the first of the triad's roles that can be sung in this range, or failing that the color.
fn plainest_role(opening: Opening, step: Step, lowest: Pitch, highest: Pitch) -> song.Role {
  if song.pitch_from(opening, step, :root, lowest) <= highest { return :root }
  if song.pitch_from(opening, step, :third, lowest) <= highest { return :third }
  if song.pitch_from(opening, step, :fifth, lowest) <= highest { return :fifth }
  :color
}

// A start that's an octave or more under a guest's reach leaves them on the tune throughout.
pub proof fn a_low_start_gives_unison(part: Part) {
  require part.opening <= part.guest.reach() - 12
  claim part.escape is none
  claim every step in 0..song.length { part.pitches[step] == part.tune(step) }
}

// From any higher start, the guest has given up by the leap.
pub proof fn a_high_start_breaks_by_the_leap(part: Part) {
  require part.opening > part.guest.reach() - 12
  claim part.escape is some(step) and step <= song.leap
}

pub proof fn a_higher_start_breaks_no_later(low: Part, high: Part) {
  require low.guest == high.guest, low.opening <= high.opening
  claim if low.escape is some(late) { high.escape is some(early) and early <= late }
}

// These are the notes that are the highest yet: the first, "birth-" and "to" in line 1, "to" in
// line 2, and the leap.
pub proof fn there_are_five_places_to_give_up(part: Part) {
  claim if part.escape is some(step) { step is 0 | 2 | 4 | 10 | 14 }
}

// Whatever the floors are said to be, no lower part is a rumble under C2, and a child who can reach
// A4 is never sent under A3.
pub proof fn nobody_sinks_out_of_their_voice(part: Part, step: Step) {
  require not part.is_on_tune(step)
  claim part.pitches[step] >= 36
  claim if part.guest.voice is :treble and part.guest.ceiling >= 69 { part.pitches[step] >= 57 }
}

// Whatever the chords are said to be, a landing never clashes with the tune above it. Octaves
// aside, they're the same note, or a third, a fourth, a fifth or a sixth apart.
pub proof fn a_landing_is_consonant(part: Part) {
  claim if part.escape is some(step) {
    (part.tune(step) - part.pitches[step]) % 12 is 0 | 3 | 4 | 5 | 7 | 8 | 9
  }
}

// No two guests are ever a semitone apart, in any octave, which is the harshest of clashes.
pub proof fn no_two_parts_grate(one: Part, other: Part, step: Step) {
  require (one.opening - other.opening) % 12 == 0  // They're in the same key.
  claim (one.pitches[step] - other.pitches[step]).floor_mod(12) != 1
}
