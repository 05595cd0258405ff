import ./bass_line
import ./guests { Guest }
import ./harmony { arrange }
import ./parties { HighOpening, allowed_from, chord_at, family, from_usual_start, party_of }

// A plain model of rule 10 in NOTES.md, which shares nothing with mud.stet.

// A second clashes anywhere, and under C3 so does anything narrower than a fifth.
fn clashes(one: Int, other: Int) -> Bool {
  0 < (one - other).abs() <= if min(one, other) < 48 { 6 } else { 2 }
}

// Returns what a guest on a lower part may sing, whatever the others do.
fn allowed_notes(part: Part, step: Step) -> List<Int> {
  own_tune = song.tune(part.opening, step) - if part.guest.is_low { 12 } else { 0 }
  List.filled_by(21, at => part.guest.ceiling - 24 + at).filter(sung => {
    sung >= part.guest.floor()
      and sung < own_tune
      and song.role(part.opening, step, sung) is some(role)
      and not (part.escape == step and role is :color)
  })
}

fn narrow(edit notes: List<Int>, keep: fn(Int) -> Bool) {
  if notes.any(keep) { notes.retain(keep) }
}

// Narrows each guest's notes step by step, as NOTES.md does, against the notes that were sung.
fn check_three_steps(party: [Guest], opening: Opening) {
  arranged = arrange(party, opening)
  for step in 0..song.length {
    holder = bass_line.find_holder(arranged, step) else continue
    bass = arranged[holder].pitches[step]
    has_low_tune = party.any(guest => not guest.is_low)
      and arranged.any(part => part.guest.is_low and part.is_on_tune(step))

    for at, part in arranged {
      if at == holder or part.is_on_tune(step) { continue }
      var notes = allowed_notes(part, step)
      if has_low_tune {
        narrow(edit notes, sung => not clashes(song.tune(opening - 12, step), sung))
      }

      narrow(edit notes, sung => sung >= bass)
      narrow(edit notes, sung => sung == bass or (sung - bass).abs() >= 7 or min(sung, bass) >= 48)
      expect notes.has(part.pitches[step])
    }
  }
}

fn check_low_tune_is_clear(party: [Guest], opening: HighOpening) {
  arranged = arrange(party, opening)
  for step in 0..song.length {
    if not arranged.any(part => part.guest.is_low and part.is_on_tune(step)) { continue }
    low = song.tune(opening - 12, step)
    for at, part in arranged {
      lands_on_root = part.escape == step and song.role(opening, step, part.pitches[step]) == :root
      if lands_on_root and bass_line.find_holder(arranged, step) == at { continue }
      expect not clashes(low, part.pitches[step])
        or allowed_notes(part, step).all(sung => clashes(low, sung))
    }
  }
}

// Everyone but the bass line follows the three steps.

test "in any party, everyone but the bass line sings a note that the three steps leave" (
  party: List<Guest>,
  opening: Opening,
) {
  check_three_steps(allowed_from(opening, party), opening)
}

type Spread = Int where 0 <= it <= 12

// Guests are in each other's way when their ceilings are close, and the bass line changes hands
// when they give up in different places.
test "guests whose ceilings are close follow the three steps, from every start" (
  lowest: pitch.Ceiling,
  drawn: List<(Spread, guests.Voice, Bool)>,
) {
  party = drawn.map(((spread, voice, is_low)) => {
    Guest { name: "Ann", ceiling: min(lowest + spread, 96), voice, is_low }
  })

  for opening in lowest - 12..=min(lowest + 24, 96) {
    check_three_steps(allowed_from(opening, party), opening)
  }
}

test "an invited party follows the three steps, with or without the family" (
  seed: Int,
  count: guests.Invitations,
  has_family: Bool,
) {
  party = guests.invite(seed, count) + if has_family { family } else { [] }
  for opening in 54..=78 { check_three_steps(party, opening) }
}

test "a crowd follows the three steps, however many are on the good notes already" {
  crowd = List.filled_by(80, seed => guests.invite(seed, 25)).flat_map(party => party)
  check_three_steps(family + crowd, each(60, 65))
}

// The bass line, too, keeps clear of the low tune.

test "nobody muddies the low tune if they have a clear note" (
  others: List<Guest>,
  his: pitch.Ceiling,
  hers: pitch.Ceiling,
  opening: HighOpening,
) {
  dad = Guest { name: "Dad", ceiling: his, voice: :bass, is_low: true }
  mom = Guest { name: "Mom", ceiling: hers, voice: :alto }
  check_low_tune_is_clear(others + [dad, mom], opening)
}

test "the family doesn't needlessly muddy the low tune, however many join them, from any start" {
  check_low_tune_is_clear(family + guests.invite(1, each(0, 25)), each(48..=96))
}

// Some parties in which a guest could easily go under the bass line, or muddy it.

// Bo's low tune may be under the bass line, which is no reason for her to go there.
test "a child doesn't dip under the bass line, unless it's too high for her" {
  (opening, company) = (each(55..=85), party_of(each("", "Bo:C7:low")))
  for his in 62..=80 {
    for hers in 62..=80 {
      dad = Guest { name: "Dad", ceiling: his, voice: :bass }
      mia = Guest { name: "Mia", ceiling: hers, voice: :treble }
      if his - 24 > mia.floor() { continue }
      arranged = arrange([mia, dad] + company, opening)
      for step in 0..song.length {
        if arranged[1].is_on_tune(step) or arranged[1].pitches[step] > hers - 4 { continue }
        expect arranged[0].pitches[step] >= arranged[1].pitches[step]
      }
    }
  }
}

fn note_of(name: Str, arranged: [Part], step: Step) -> Text {
  part = arranged.first_where(each => each.guest.name == name) else panic("they aren't there")
  pitch.name(part.pitches[step])
}

test "a party of sixteen stands on F3 at the leap and at the end" {
  step = each(song.leap, song.length - 1)
  expect pitch.name(chord_at(from_usual_start(guests.invite(7, 16)), step)[0]) == "F3"
}

test "Old Henrik keeps clear of Grandpa Luis's F2" {
  step = each(song.leap, song.length - 1)
  arranged = from_usual_start(guests.invite(1, 25))
  expect note_of("Grandpa Luis", arranged, step) == "F2"
  expect note_of("Old Henrik", arranged, step) is "F2" | "C3" | "F3" | "A3" | "C4"
}

test "a guest with a short range lands no lower than the bass line" {
  small = arrange(party_of("Mom:A4:alto Zeke:F4:treble Mia:Ab4:treble"), 59)
  expect note_of("Mom", small, song.leap) == "E4" and note_of("Mia", small, song.leap) == "E4"

  large = from_usual_start(guests.invite(26, 16))
  expect note_of("Old Henrik", large, song.leap) == "F3"
  expect note_of("Cousin Sam", large, song.leap) is "F3" | "A3" | "C4"
}

test "a guest with a short range doesn't dip under the bass line after they've landed" {
  arranged = arrange(party_of("Zeke:Ab4:treble Mom:D5:alto Mia:F5:treble"), 67)
  expect note_of("Mom", arranged, 18) == "F4"
  expect note_of("Mia", arranged, 18) is "F4" | "G4"
}
