import ./harmony { arrange }
import ./parties { chord_at, family, from_usual_start, invited_with_ceilings }
import ./usual_start

// The big chords, at the leap and at the end.

fn check_full_chord_on_root(arranged: [Part], step: Step) {
  roles = chord_at(arranged, step).map(sung => song.role(arranged[0].opening, step, sung))
  expect roles[0] == :root and roles.has(:third) and roles.has(:fifth)
}

fn check_leap_and_ending(party: [Guest]) {
  arranged = from_usual_start(party)
  for step in [song.leap, song.length - 1] { check_full_chord_on_root(arranged, step) }
}

test "from the usual start, five or more leap to a full chord on its root, and end on one" (
  seed: Int,
) {
  for count in 5..=25 { check_leap_and_ending(guests.invite(seed, count)) }
}

test "for the first 300 seeds, five or more leap to a full chord on its root, and end on one" {
  set_time_limit(120s)
  count = each(5..=25)
  for seed in 1..=300 { check_leap_and_ending(guests.invite(seed, count)) }
}

// A unison of five or more breaks all at once, into a chord that spans an octave.
fn check_leap(party: [Guest]) {
  arranged = from_usual_start(party)
  expect arranged.count(part => part.is_on_tune(song.leap - 1)) >= 5
  expect arranged.count(part => part.is_on_tune(song.leap)) <= 1
  check_full_chord_on_root(arranged, song.leap)
  chord = chord_at(arranged, song.leap)
  expect chord[chord.size - 1] - chord[0] >= 12
}

test "from the usual start, the leap of eight is a wide, full chord on its root" (seed: Int) {
  check_leap(guests.invite(seed, 8))
}

// Returns the ceilings that two guests from one circle can have, with the lower first.
fn pairs(lowest: Int, highest: Int) -> List<(Int, Int)> {
  var found = List<(Int, Int)>()
  for low in lowest..=highest {
    for high in low..=highest { found.push((low, high)) }
  }

  found
}

// An uncle who can reach C5 stays on the tune, so it makes no difference if he can go higher.
test "the leap is a wide, full chord on its root, whatever ceilings a seed gives to its eight" {
  set_time_limit(120s)
  for uncle in 71..=72 {
    for tenor in 67..=70 {
      for basses in pairs(65, 68) {
        for altos in pairs(68, 71) {
          for trebles in pairs(69, 71) {
            check_leap(invited_with_ceilings([
              uncle,
              basses.0,
              altos.0,
              trebles.0,
              tenor,
              basses.1,
              altos.1,
              trebles.1,
            ]))
          }
        }
      }
    }
  }
}

test "a family with its men low holds together until the leap, and then opens on its root" {
  expect pitch.name(usual_start.too_high_for(family)) == "F4"
  check_leap(family)
  arranged = arrange(family, 65)
  for step in 0..song.leap {
    expect chord_at(arranged, step) == [song.tune(53, step), song.tune(65, step)]
  }

  expect arranged.filter(part => part.escape != song.leap).map(part => part.guest.name) == ["Bo"]
  expect arranged[2].escape is none
  expect chord_at(arranged, song.leap).map(sung => pitch.name(sung)).join(" ")
    == "Bb2 F3 Bb3 D4 F4 Bb4"
}

test "the leap falls open under the uncle" {
  arranged = arrange(guests.invite(3, 8), 60)
  expect chord_at(arranged, song.leap - 1).map(sung => pitch.name(sung)).join(" ") == "F2 C4"
  expect chord_at(arranged, song.leap).map(sung => pitch.name(sung)).join(" ")
    == "F2 C3 F3 A3 C4 F4 C5"
}

// Higher starts.

fn count_chord_notes(arranged: [Part]) -> Int {
  List.filled_by(song.length, step => chord_at(arranged, step).size).sum()
}

fn richness_of(party: [Guest]) -> List<Int> {
  [52, 58, 62, 68].map(opening => count_chord_notes(arrange(party, opening)))
}

test "the harmony tends to have more different notes as the start rises" (seed: Int) {
  richness = richness_of(guests.invite(seed, 8))
  expect richness[0] == song.length
  expect richness[0] < richness[1] <= richness[2] < richness[3]
}

test "four semitones higher usually adds notes, but needn't" {
  party = invited_with_ceilings([71, 68, 69, 69, 69, 68, 71, 69])
  expect richness_of(party) == [25, 66, 67, 121]
  expect count_chord_notes(arrange(party, 74)) < count_chord_notes(arrange(party, 70))
  richness = richness_of(guests.invite(each(1..=20), 8))
  expect richness[1] < richness[2]
}

test "once nobody is on the tune, the top voice echoes most of it in a lower octave" {
  party = guests.invite(each(1..=10), 8)
  arranged = arrange(party, 77)
  top = arranged.max_by(part => part.guest.ceiling) else panic("there are eight guests")
  steps = List.filled_by(song.length, step => step)
  expect steps.count(step => (song.tune(77, step) - top.pitches[step]) % 12 == 0) > song.length / 2
}
