// What one guest sings. This module holds the rules, and the caller supplies the taste. The rules
// go by the guest's own tune, so they're the same for a low guest as for any other.
import ./guests { Guest }
import ./pitch { Opening, Pitch }
import ./song { Step }

pub type Part {
  pub readonly guest: Guest,
  pub readonly opening: Opening,
  pub readonly escape: Step?,  // The note on which the guest gives up, if there is one.
  pub readonly pitches: [Pitch; song.length],
}
  // No note is above the ceiling.
  claim every step in 0..song.length { @pitches[step] <= @guest.ceiling }
  claim is_first_too_high(@escape, @opening, @guest)
  claim every step in 0..song.length { follows_rules(@cue(step), @pitches[step]) }

// Where a guest stands as they come to one note of their part.
pub data Cue {
  guest: read Guest,
  opening: Opening,
  escape: Step?,
  step: Step,
  previous: Pitch,  // The last note that they sang, or at the start the first note of their tune.
}

pub spec fn Part.cue(self, step: Step) -> Cue {
  previous = previous_note(@pitches, step, @guest.tune(@opening, 0))
  Cue { guest: @guest, opening: @opening, escape: @escape, step, previous }
}

spec fn previous_note(pitches: [Pitch; song.length], step: Step, first: Pitch) -> Pitch {
  if step == 0 { first } else { pitches[step - 1] }
}

// A guest gives up on the first note that's above their ceiling, and for no other reason.
spec fn is_first_too_high(escape: Step?, opening: Opening, guest: Guest) -> Bool {
  (every step in 0..(escape else song.length) { guest.tune(opening, step) <= guest.ceiling })
    and if escape is some(step) { guest.tune(opening, step) > guest.ceiling }
}

// A guest sings the tune until the escape. From then on they're under the tune, in the chord, from
// a major third to two octaves below their ceiling, and no lower than their floor. The escape
// itself lands in the triad.
spec fn follows_rules(cue: Cue, sung: Pitch) -> Bool {
  Cue { guest, opening, escape, step, .. } = cue
  if step < (escape else song.length) { return sung == guest.tune(opening, step) }
  sung < guest.tune(opening, step)
    and guest.ceiling - 24 <= sung <= guest.ceiling - 4
    and sung >= guest.floor()
    and song.role(opening, step, sung) is some(role)
    and if escape == step { role != :color }
}

// The guest's own tune, whether or not they're still on it.
pub fn Part.tune(self, step: Step) -> Pitch { @guest.tune(@opening, step) }

pub fn Part.is_on_tune(self, step: Step) -> Bool { step < (@escape else song.length) }

// Returns the position of whoever starts the song, who is naturally the one with the highest reach.
pub fn find_starter(arranged: [Part]) -> Int {
  claim 0 <= result < arranged.size
  claim every part in arranged { part.guest.reach() <= arranged[result].guest.reach() }

  // Of equal starters, the first in the party wins.
  claim every part in arranged[..result] { part.guest.reach() < arranged[result].guest.reach() }

  arranged.find_max_by(part => part.guest.reach()) else panic("a party has at least one guest")
}

pub fn find_escape(opening: Opening, guest: Guest) -> Step? {
  claim is_first_too_high(result, opening, guest)

  for step in 0..song.length {
    if guest.tune(opening, step) > guest.ceiling { return step }
  }

  none
}

// A note of a lower part that the rules allow, and the note that was sung before it.
pub data Choice { step: Step, pitch: Pitch, role: song.Role, previous: Pitch, is_landing: Bool }

// The rules leave the guest this note for a step of their lower part.
pub spec fn Part.allows(self, step: Step, sung: Pitch) -> Bool { follows_rules(@cue(step), sung) }

// No note that the rules allow on this cue costs less than the one that's sung.
pub spec fn is_cheapest<Cost: Ordered>(cue: Cue, sung: Pitch, cost: fn(Choice) -> Cost) -> Bool {
  opaque
  every other: Pitch {
    if follows_rules(cue, other) { cost(choice_of(cue, sung)) <= cost(choice_of(cue, other)) }
  }
}

spec fn choice_of(cue: Cue, pitch: Pitch) -> Choice {
  Cue { opening, escape, step, previous, .. } = cue
  role = song.role(opening, step, pitch) else :root  // A note outside the chord is never a choice.
  Choice { step, pitch, role, previous, is_landing: escape == step }
}

// Wherever the rules leave a choice, the guest takes the one that costs least.
pub fn sing<Cost: Ordered>(guest: Guest, opening: Opening, cost: fn(Choice) -> Cost) -> Part {
  claim result.guest == guest and result.opening == opening
  claim every step in 0..song.length {
    result.is_on_tune(step) or is_cheapest(result.cue(step), result.pitches[step], cost)
  }

  escape = find_escape(opening, guest)
  first = guest.tune(opening, 0)
  var pitches: [Pitch; song.length] = [0; song.length]
  for step in 0..song.length {
    invariant every done in 0..step {
      previous = previous_note(pitches, done, first)
      done < (escape else song.length)
        or is_cheapest(Cue { guest, opening, escape, step: done, previous }, pitches[done], cost)
    }

    previous = if step == 0 { first } else { pitches[step - 1] }
    pitches[step] = if step < (escape else song.length) {
      guest.tune(opening, step)
    } else {
      lower_note(Cue { guest, opening, escape, step, previous }, cost)
    }
  }

  Part { guest, opening, escape, pitches }
}

pub fn lowest_comfortable(guest: Guest) -> Pitch { max(guest.ceiling - 24, guest.floor()) }

// Returns the cheapest note that the rules allow. Of notes that cost the same, the plainest wins if
// it's among them, and otherwise the lowest does.
fn lower_note<Cost: Ordered>(cue: Cue, cost: fn(Choice) -> Cost) -> Pitch {
  proved require has_given_up(cue)
  claim follows_rules(cue, result)
  claim is_cheapest(cue, result, cost)

  // Only a lower price replaces the best so far, so the plainest note keeps its place in a tie.
  var best = plainest_choice(cue)
  var least = cost(best)
  for pitch in cue.lowest()..cue.highest() + 1 {
    invariant best == choice_of(cue, best.pitch) and least == cost(best)
    invariant every other in cue.lowest()..pitch {
      if follows_rules(cue, other) { least <= cost(choice_of(cue, other)) }
    }

    role = song.role(cue.opening, cue.step, pitch) else continue
    choice = cue.choice(pitch, role)
    if choice.is_landing and role is :color { continue }
    price = cost(choice)
    if price < least {
      best = choice
      least = price
    }
  }

  best.pitch
}

spec fn has_given_up(cue: Cue) -> Bool {
  Cue { guest, opening, escape, step, .. } = cue
  escape is some(first) and first <= step and guest.tune(opening, first) > guest.ceiling
}

// A note of a lower part is comfortable, and under the guest's own tune.
fn Cue.lowest(self) -> Pitch { lowest_comfortable(@guest) }
fn Cue.highest(self) -> Pitch { min(@guest.ceiling - 4, @guest.tune(@opening, @step) - 1) }

fn Cue.choice(self, pitch: Pitch, role: song.Role) -> Choice {
  Choice { step: @step, pitch, role, previous: @previous, is_landing: @escape == @step }
}

// The plainest note is the lowest root that's allowed, or failing that the lowest third, then the
// fifth, and then the color.
fn plainest_choice(cue: Cue) -> Choice {
  // Between a high floor and a low tune there may be just three semitones to choose from. But once
  // the tune has passed the ceiling, one of them is always in the chord.
  proved require has_given_up(cue)
  claim follows_rules(cue, result.pitch) and result == choice_of(cue, result.pitch)

  for role in [song.Role.root, :third, :fifth] {
    pitch = song.pitch_from(cue.opening, cue.step, role, cue.lowest())
    if pitch <= cue.highest() { return cue.choice(pitch, role) }
  }

  cue.choice(song.pitch_from(cue.opening, cue.step, :color, cue.lowest()), :color)
}

// A start that's an octave or more under a guest's reach leaves them on the tune throughout.
pub proof fn a_low_start_gives_unison(part: Part) {
  require part.opening <= part.guest.reach() - 12
  claim part.escape is none
  claim every step in 0..song.length { part.pitches[step] == part.tune(step) }
}

// From any higher start, the guest has given up by the leap.
pub proof fn a_high_start_breaks_by_the_leap(part: Part) {
  require part.opening > part.guest.reach() - 12
  claim part.escape is some(step) and step <= song.leap
}

pub proof fn a_higher_start_breaks_no_later(low: Part, high: Part) {
  require low.guest == high.guest, low.opening <= high.opening
  claim if low.escape is some(late) { high.escape is some(early) and early <= late }
}

// These are the notes that are the highest yet: the first, "birth-" and "to" in line 1, "to" in
// line 2, and the leap.
pub proof fn there_are_five_places_to_give_up(part: Part) {
  claim if part.escape is some(step) { step is 0 | 2 | 4 | 10 | 14 }
}

// Whatever the floors are said to be, no lower part is a rumble under C2, and a child who can reach
// A4 is never sent under A3.
pub proof fn nobody_sinks_out_of_their_voice(part: Part, step: Step) {
  require not part.is_on_tune(step)
  claim part.pitches[step] >= 36
  claim if part.guest.voice is :treble and part.guest.ceiling >= 69 { part.pitches[step] >= 57 }
}

// Whatever the chords are said to be, a landing never clashes with the tune above it. Octaves
// aside, they're the same note, or a third, a fourth, a fifth or a sixth apart.
pub proof fn a_landing_is_consonant(part: Part) {
  claim if part.escape is some(step) {
    (part.tune(step) - part.pitches[step]) % 12 is 0 | 3 | 4 | 5 | 7 | 8 | 9
  }
}

// No two guests are ever a semitone apart, in any octave, which is the harshest of clashes.
pub proof fn no_two_parts_grate(one: Part, other: Part, step: Step) {
  require (one.opening - other.opening) % 12 == 0  // They're in the same key.
  claim (one.pitches[step] - other.pitches[step]).floor_mod(12) != 1
}
