import ./guests
import ./parties {
  allowed_from, arrange_after_coming_up, chord_at, family, from_usual_start, invited_with_ceilings,
  party_of,
}
import ./pitch
import ./usual_start

fn count_chord_notes(arranged: [Part]) -> Int {
  List.filled_by(song.length, step => chord_at(arranged, step).size).sum()
}

test "the leap falls open under the uncle" {
  arranged = arrange(guests.invite(3, 8), 60)
  expect chord_at(arranged, song.leap - 1).map(sung => pitch.name(sung)).join(" ") == "F2 C4"
  expect chord_at(arranged, song.leap).map(sung => pitch.name(sung)).join(" ")
    == "F2 C3 F3 A3 C4 F4 C5"
}

fn check_full_chord_on_root(arranged: [Part], step: Step) {
  roles = chord_at(arranged, step).map(sung => song.role(arranged[0].opening, step, sung))
  expect roles[0] == :root and roles.has(:third) and roles.has(:fifth)
}

// A unison of five or more breaks all at once, into a chord that spans an octave.
fn check_leap(party: [Guest]) {
  arranged = from_usual_start(party)
  expect arranged.count(part => part.is_on_tune(song.leap - 1)) >= 5
  expect arranged.count(part => part.is_on_tune(song.leap)) <= 1
  check_full_chord_on_root(arranged, song.leap)
  chord = chord_at(arranged, song.leap)
  expect chord[chord.size - 1] - chord[0] >= 12
}

test "from the usual start, the leap is a wide, full chord on its root" (seed: Int) {
  check_leap(guests.invite(seed, 8))
}

// Returns the ceilings that two guests from one circle can have, with the lower first.
fn pairs(lowest: Int, highest: Int) -> List<(Int, Int)> {
  var found = List<(Int, Int)>()
  for low in lowest..=highest {
    for high in low..=highest { found.push((low, high)) }
  }

  found
}

// An uncle who can reach C5 stays on the tune, so it makes no difference if he can go higher.
test "the leap is that chord whatever ceilings a seed gives to its eight" {
  set_time_limit(120s)
  for uncle in 71..=72 {
    for tenor in 67..=70 {
      for basses in pairs(65, 68) {
        for altos in pairs(68, 71) {
          for trebles in pairs(69, 71) {
            check_leap(invited_with_ceilings([
              uncle,
              basses.0,
              altos.0,
              trebles.0,
              tenor,
              basses.1,
              altos.1,
              trebles.1,
            ]))
          }
        }
      }
    }
  }
}

test "an invited party never holds two notes a semitone apart" (seed: Int, opening: Opening) {
  arranged = arrange(guests.invite(seed, 8), opening)
  for step in 0..song.length {
    chord = chord_at(arranged, step)
    expect chord.all(sung => not chord.has(sung + 1))
  }
}

fn richness_of(party: [Guest]) -> List<Int> {
  [52, 58, 62, 68].map(opening => count_chord_notes(arrange(party, opening)))
}

test "the harmony tends to have more different notes as the start rises" (seed: Int) {
  richness = richness_of(guests.invite(seed, 8))
  expect richness[0] == song.length
  expect richness[0] < richness[1] <= richness[2] < richness[3]
}

test "four semitones higher usually adds notes, but needn't" {
  party = invited_with_ceilings([71, 68, 69, 69, 69, 68, 71, 69])
  expect richness_of(party) == [25, 66, 67, 121]
  expect count_chord_notes(arrange(party, 74)) < count_chord_notes(arrange(party, 70))
  richness = richness_of(guests.invite(each(1..=20), 8))
  expect richness[1] < richness[2]
}

test "once nobody is on the tune, the top voice echoes most of it in a lower octave" {
  party = guests.invite(each(1..=10), 8)
  arranged = arrange(party, 77)
  top = arranged.max_by(part => part.guest.ceiling) else panic("there are eight guests")
  steps = List.filled_by(song.length, step => step)
  expect steps.count(step => (song.tune(77, step) - top.pitches[step]) % 12 == 0) > song.length / 2
}

// Bo's low tune may be under the bass line, which is no reason for her to go there.
test "a child doesn't dip under the bass line, unless it's too high for her" {
  (opening, company) = (each(55..=85), party_of(each("", "Bo:C7:low")))
  for his in 62..=80 {
    for hers in 62..=80 {
      dad = Guest { name: "Dad", ceiling: his, voice: :bass }
      mia = Guest { name: "Mia", ceiling: hers, voice: :treble }
      if his - 24 > mia.floor() { continue }
      arranged = arrange([mia, dad] + company, opening)
      for step in 0..song.length {
        if arranged[1].is_on_tune(step) or arranged[1].pitches[step] > hers - 4 { continue }
        expect arranged[0].pitches[step] >= arranged[1].pitches[step]
      }
    }
  }
}

test "any party can be arranged from any start" (drawn: List<Guest>, opening: Opening) {
  party = allowed_from(opening, drawn)
  expect arrange(party, opening).map(part => part.guest) == party
}

type HighOpening = Int where 48 <= it <= 96

fn with_low(party: [Guest], is_low: Bool) -> List<Guest> {
  party.map(guest => Guest { ..guest, is_low })
}

test "a low guest gives up where they would without low from an octave down" (
  party: List<Guest>,
  opening: HighOpening,
) {
  plain = with_low(party, false)
  (upper, lower) = (arrange(plain, opening), arrange(plain, opening - 12))
  for at, part in arrange(party, opening) {
    expect part.escape == if party[at].is_low { lower[at].escape } else { upper[at].escape }
  }
}

test "a higher start never makes a low guest give up later, whether or not they come up" {
  voice = each(guests.Voice.all)
  for ceiling in 48..=96 {
    party = [Guest { name: "Bo", ceiling, voice, is_low: true }] + party_of("Mia:C7")
    var earliest = song.length
    for opening in 48..=96 {
      escape = arrange_after_coming_up(party, opening)[0].escape else song.length
      expect escape <= earliest
      earliest = escape
    }
  }
}

fn check_all_low(party: [Guest], opening: HighOpening) {
  expect arrange(with_low(party, true), opening).map(part => part.pitches)
    == arrange(with_low(party, false), opening - 12).map(part => part.pitches)
}

test "a party that's all low has the notes that it would from an octave down" (
  party: List<Guest>,
  opening: HighOpening,
) {
  check_all_low(party, opening)
}

test "an all-low party of close ceilings has its notes from an octave down, from every start" {
  check_all_low(guests.invite(1, each(2, 8)), each(48..=96))
}

test "a family with its men low holds together until the leap, and then opens on its root" {
  expect pitch.name(usual_start.too_high_for(family)) == "F4"
  check_leap(family)
  arranged = arrange(family, 65)
  for step in 0..song.leap {
    expect chord_at(arranged, step) == [song.tune(53, step), song.tune(65, step)]
  }

  expect arranged.filter(part => part.escape != song.leap).map(part => part.guest.name) == ["Bo"]
  expect arranged[2].escape is none
  expect chord_at(arranged, song.leap).map(sung => pitch.name(sung)).join(" ")
    == "Bb2 F3 Bb3 D4 F4 Bb4"
}

// A second clashes anywhere, and under C3 so does anything narrower than a fifth.
fn is_muddy(one: Int, other: Int) -> Bool {
  0 < (one - other).abs() <= if min(one, other) < 48 { 6 } else { 2 }
}

fn check_low_tune_is_clear(party: [Guest], opening: HighOpening) {
  arranged = arrange(party, opening)
  for step in 0..song.length {
    if not arranged.any(part => part.guest.is_low and part.is_on_tune(step)) { continue }
    low = song.tune(opening - 12, step)
    for at, part in arranged {
      lands_on_root = part.escape == step and song.role(opening, step, part.pitches[step]) == :root
      if lands_on_root and bass_line.find_holder(arranged, step) == at { continue }
      expect not is_muddy(low, part.pitches[step])
        or allowed_notes(part, step).all(sung => is_muddy(low, sung))
    }
  }
}

test "nobody muddies the low tune if they have a clear note" (
  others: List<Guest>,
  his: pitch.Ceiling,
  hers: pitch.Ceiling,
  opening: HighOpening,
) {
  dad = Guest { name: "Dad", ceiling: his, voice: :bass, is_low: true }
  mom = Guest { name: "Mom", ceiling: hers, voice: :alto }
  check_low_tune_is_clear(others + [dad, mom], opening)
}

test "the family doesn't needlessly muddy the low tune, however many join them, from any start" {
  check_low_tune_is_clear(family + guests.invite(1, each(0, 25)), each(48..=96))
}

fn note_of(name: Str, arranged: [Part], step: Step) -> Text {
  part = arranged.first_where(each => each.guest.name == name) else panic("they aren't there")
  pitch.name(part.pitches[step])
}

test "a party of sixteen stands on F3 at the leap and at the end" {
  step = each(song.leap, song.length - 1)
  expect pitch.name(chord_at(from_usual_start(guests.invite(7, 16)), step)[0]) == "F3"
}

test "Old Henrik keeps clear of Grandpa Luis's F2" {
  step = each(song.leap, song.length - 1)
  arranged = from_usual_start(guests.invite(1, 25))
  expect note_of("Grandpa Luis", arranged, step) == "F2"
  expect note_of("Old Henrik", arranged, step) is "F2" | "C3" | "F3" | "A3" | "C4"
}

test "a guest with a short range lands no lower than the bass line" {
  small = arrange(party_of("Mom:A4:alto Zeke:F4:treble Mia:Ab4:treble"), 59)
  expect note_of("Mom", small, song.leap) == "E4" and note_of("Mia", small, song.leap) == "E4"

  large = from_usual_start(guests.invite(26, 16))
  expect note_of("Old Henrik", large, song.leap) == "F3"
  expect note_of("Cousin Sam", large, song.leap) is "F3" | "A3" | "C4"
}

test "a guest with a short range doesn't dip under the bass line after they've landed" {
  arranged = arrange(party_of("Zeke:Ab4:treble Mom:D5:alto Mia:F5:treble"), 67)
  expect note_of("Mom", arranged, 18) == "F4"
  expect note_of("Mia", arranged, 18) is "F4" | "G4"
}

// Returns what a guest on a lower part may sing, whatever the others do.
fn allowed_notes(part: Part, step: Step) -> List<Int> {
  own_tune = song.tune(part.opening, step) - if part.guest.is_low { 12 } else { 0 }
  List.filled_by(21, at => part.guest.ceiling - 24 + at).filter(sung => {
    sung >= part.guest.floor()
      and sung < own_tune
      and song.role(part.opening, step, sung) is some(role)
      and not (part.escape == step and role is :color)
  })
}

fn narrow(edit notes: List<Int>, keep: fn(Int) -> Bool) {
  if notes.any(keep) { notes.retain(keep) }
}

// Narrows each guest's notes step by step, as NOTES.md does, against the notes that were sung.
fn check_three_steps(party: [Guest], opening: Opening) {
  arranged = arrange(party, opening)
  for step in 0..song.length {
    holder = bass_line.find_holder(arranged, step) else continue
    bass = arranged[holder].pitches[step]
    has_low_tune = party.any(guest => not guest.is_low)
      and arranged.any(part => part.guest.is_low and part.is_on_tune(step))

    for at, part in arranged {
      if at == holder or part.is_on_tune(step) { continue }
      var notes = allowed_notes(part, step)
      if has_low_tune {
        narrow(edit notes, sung => not is_muddy(song.tune(opening - 12, step), sung))
      }

      narrow(edit notes, sung => sung >= bass)
      narrow(edit notes, sung => sung == bass or (sung - bass).abs() >= 7 or min(sung, bass) >= 48)
      expect notes.has(part.pitches[step])
    }
  }
}

test "in any party, everyone but the bass line sings a note that the three steps leave" (
  party: List<Guest>,
  opening: Opening,
) {
  check_three_steps(allowed_from(opening, party), opening)
}

type Spread = Int where 0 <= it <= 12

// Guests are in each other's way when their ceilings are close, and the bass line changes hands
// when they give up in different places.
test "guests whose ceilings are close follow the three steps, from every start" (
  lowest: pitch.Ceiling,
  drawn: List<(Spread, guests.Voice, Bool)>,
) {
  party = drawn.map(((spread, voice, is_low)) => {
    Guest { name: "Ann", ceiling: min(lowest + spread, 96), voice, is_low }
  })

  for opening in lowest - 12..=min(lowest + 24, 96) {
    check_three_steps(allowed_from(opening, party), opening)
  }
}

test "an invited party follows the three steps, with or without the family" (
  seed: Int,
  count: guests.Invitations,
  has_family: Bool,
) {
  party = guests.invite(seed, count) + if has_family { family } else { [] }
  for opening in 54..=78 { check_three_steps(party, opening) }
}

test "a crowd follows the three steps, however many are on the good notes already" {
  crowd = List.filled_by(80, seed => guests.invite(seed, 25)).flat_map(party => party)
  check_three_steps(family + crowd, each(60, 65))
}

fn check_leap_and_ending(party: [Guest]) {
  arranged = from_usual_start(party)
  for step in [song.leap, song.length - 1] { check_full_chord_on_root(arranged, step) }
}

test "from the usual start, five or more leap to a full chord on its root, and end on one" (
  seed: Int,
) {
  for count in 5..=25 { check_leap_and_ending(guests.invite(seed, count)) }
}

test "with each of the first 300 seeds, five or more leap to a full chord on its root, and end on one" {
  set_time_limit(120s)
  count = each(5..=25)
  for seed in 1..=300 { check_leap_and_ending(guests.invite(seed, count)) }
}
