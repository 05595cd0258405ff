// What holds of a whole arrangement. The bass line, mud and taste have their tests beside them.
import ./parties { HighOpening, allowed_from, arrange_after_coming_up, chord_at, party_of }

test "any party can be arranged from any start" (drawn: List<Guest>, opening: Opening) {
  party = allowed_from(opening, drawn)
  expect arrange(party, opening).map(part => part.guest) == party
}

test "an invited party never holds two notes a semitone apart" (seed: Int, opening: Opening) {
  arranged = arrange(guests.invite(seed, 8), opening)
  for step in 0..song.length {
    chord = chord_at(arranged, step)
    expect chord.all(sung => not chord.has(sung + 1))
  }
}

// Low guests.

fn with_low(party: [Guest], is_low: Bool) -> List<Guest> {
  party.map(guest => Guest { ..guest, is_low })
}

test "a low guest gives up where they would without low from an octave down" (
  party: List<Guest>,
  opening: HighOpening,
) {
  plain = with_low(party, false)
  (upper, lower) = (arrange(plain, opening), arrange(plain, opening - 12))
  for at, part in arrange(party, opening) {
    expect part.escape == if party[at].is_low { lower[at].escape } else { upper[at].escape }
  }
}

test "a higher start never makes a low guest give up later, whether or not they come up" {
  voice = each(guests.Voice.all)
  for ceiling in 48..=96 {
    party = [Guest { name: "Bo", ceiling, voice, is_low: true }] + party_of("Mia:C7")
    var earliest = song.length
    for opening in 48..=96 {
      escape = arrange_after_coming_up(party, opening)[0].escape else song.length
      expect escape <= earliest
      earliest = escape
    }
  }
}

fn check_all_low(party: [Guest], opening: HighOpening) {
  expect arrange(with_low(party, true), opening).map(part => part.pitches)
    == arrange(with_low(party, false), opening - 12).map(part => part.pitches)
}

test "a party that's all low has the notes that it would from an octave down" (
  party: List<Guest>,
  opening: HighOpening,
) {
  check_all_low(party, opening)
}

test "an all-low party of close ceilings has its notes from an octave down, from every start" {
  check_all_low(guests.invite(1, each(2, 8)), each(48..=96))
}
