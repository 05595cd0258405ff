import ./guests
import ./pitch

fn chord_at(arranged: [Part], step: song.Step) -> List<Pitch> {
  Set.of(arranged.map(part => part.pitches[step])).keys().sorted()
}

fn count_chord_notes(arranged: [Part]) -> Int {
  List.filled_by(song.length, step => chord_at(arranged, step).size).sum()
}

test "the leap falls open under the uncle" {
  arranged = arrange(guests.invite(3, 8), 60)
  expect chord_at(arranged, song.leap - 1).map(sung => pitch.name(sung)).join(" ") == "F2 C4"
  expect chord_at(arranged, song.leap).map(sung => pitch.name(sung)).join(" ")
    == "F2 C3 F3 A3 C4 F4 C5"
}

test "from the usual start, the leap is a wide, full chord on its root" (seed: Int) {
  party = guests.invite(seed, 8)
  opening = too_high_for(party)
  arranged = arrange(party, opening)
  expect arranged.count(part => part.is_on_tune(song.leap - 1)) >= 5
  expect arranged.count(part => part.is_on_tune(song.leap)) <= 1

  chord = chord_at(arranged, song.leap)
  roles = chord.map(sung => song.role(opening, song.leap, sung))
  expect roles[0] == :root and roles.has(:third) and roles.has(:fifth)
  expect chord[chord.size - 1] - chord[0] >= 12
}

test "the usual start leaves at most one of any party on the tune" (party: List<Guest>) {
  if party.is_empty() { return }
  holdouts = arrange(party, too_high_for(party)).count(part => part.escape is none)
  expect holdouts <= min(party.size - 1, 1)
}

test "an invited party never holds two notes a semitone apart" (seed: Int, opening: Opening) {
  arranged = arrange(guests.invite(seed, 8), opening)
  for step in 0..song.length {
    chord = chord_at(arranged, step)
    expect chord.all(sung => not chord.has(sung + 1))
  }
}

test "the harmony gets richer as the start rises" (seed: Int) {
  party = guests.invite(seed, 8)
  richness = [52, 58, 62, 68].map(opening => count_chord_notes(arrange(party, opening)))
  expect richness[0] == song.length
  expect richness[0] < richness[1] < richness[2] < richness[3]
}

test "once nobody is on the tune, the top voice echoes most of it in a lower octave" {
  party = guests.invite(each(1..=10), 8)
  arranged = arrange(party, 77)
  top = arranged.max_by(part => part.guest.ceiling) else panic("there are eight guests")
  steps = List.filled_by(song.length, step => step)
  expect steps.count(step => (song.tune(77, step) - top.pitches[step]) % 12 == 0) > song.length / 2
}

test "any party can be arranged from any start" (party: List<Guest>, opening: Opening) {
  expect arrange(party, opening).map(part => part.guest) == party
}
