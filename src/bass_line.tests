import ./guests { Guest }
import ./harmony { arrange }
import ./parties { chord_at, party_of }
import ./pitch { Opening }

test "the bass line goes to Dad, though a child's ceiling is lower than his" {
  party = party_of("Mia:G4:treble Dad:A4:bass Bea:Ab4:alto")
  arranged = arrange(party, 60)
  expect pitch.name(arranged[1].pitches[song.leap]) == "F3"
  for step in song.leap..song.length {
    expect arranged[1].pitches[step] == chord_at(arranged, step)[0]
  }
}

// Whoever has the bass line chooses first, and so sings just as they would alone.
test "a child never takes the bass line from a bass who can get as low" (
  his: pitch.Ceiling,
  hers: pitch.Ceiling,
  opening: Opening,
) {
  dad = Guest { name: "Dad", ceiling: his, voice: :bass }
  mia = Guest { name: "Mia", ceiling: hers, voice: :treble }
  if max(his - 24, dad.floor()) > max(hers - 24, mia.floor()) { return }
  expect arrange([mia, dad], opening)[1] == arrange([dad], opening)[0]
}

test "a child has the bass line only until someone deeper gives up" {
  party = party_of("Mia:F4:treble Bea:Ab4:alto Dad:A4:bass")
  arranged = arrange(party, 60)
  expect arranged[0].pitches[..song.leap] == arrange(party[..1], 60)[0].pitches[..song.leap]
  expect arranged[2] == arrange(party[2..], 60)[0]
}

test "a guest who's the only one to give up lands on the root, if one is comfortable" {
  (voice, floor) = each((guests.Voice.bass, 40), (:tenor, 47), (:alto, 53), (:treble, 57))
  company = each(0, 1)
  for ceiling in 48..=96 {
    party = [Guest { name: "Ann", ceiling, voice }] + party_of("Bo:C7")
    comfortable = List
      .filled_by(21, at => ceiling - 24 + at)
      .filter(sung => sung >= floor or sung >= ceiling - 12)

    // From an octave higher, a guest who gives up on the first note has the same chords again.
    for opening in ceiling - 11..=min(ceiling + 12, 96 - 12 * company) {
      part = arrange(party[..1 + company], opening)[0]
      step = part.escape else panic("the leap is too high")
      expect comfortable.has(part.pitches[step])
      expect song.role(opening, step, part.pitches[step]) == :root
        or not comfortable.any(sung => song.role(opening, step, sung) == :root)
    }
  }
}

test "with a low tune, the only one to give up still lands on the root, if one is comfortable" {
  (voice, is_low) = (each(guests.Voice.all), each(false, true))
  for ceiling in 48..=83 {
    ann = Guest { name: "Ann", ceiling, voice, is_low }
    party = [ann] + party_of("Bo:C7:low Mia:C7")
    for opening in max(ann.reach() - 11, 48)..=min(ann.reach() + 12, 84) {
      part = arrange(party, opening)[0]
      step = part.escape else panic("the leap is too high")
      expect song.role(opening, step, part.pitches[step]) == :root
        or song.pitch_from(opening, step, :root, parts.lowest_comfortable(ann)) > ceiling - 4
    }
  }
}

test "the bass line leaves a root that's a muddy third under the low tune" {
  party = party_of("Mom:D5 Dad:D4:low Grandpa:A3:low")
  expect chord_at(arrange(party, 60), 18).map(sung => pitch.name(sung)).join(" ") == "F2 D3 D4"
}
