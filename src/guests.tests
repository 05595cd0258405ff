import ./parties { party_of }

test "a guest has a name, a ceiling and perhaps a voice" {
  expect parse("Uncle Bo:D5:tenor") == Guest { name: "Uncle Bo", ceiling: 74, voice: :tenor }
  expect parse("Zoë : Bb4") == Guest { name: "Zoë", ceiling: 70, voice: :alto }
  expect parse("Abe:C3") == Guest { name: "Abe", ceiling: 48, voice: :bass }
  expect parse("Mia:C7") == Guest { name: "Mia", ceiling: 96, voice: :treble }
}

test "a voice that's left out is guessed from the ceiling" {
  expect ["F4", "F#4", "Ab4", "A4", "C5", "C#5"].map(ceiling => parse("Ann:{ceiling}").voice)
    == [:bass, :tenor, :tenor, :alto, :alto, :treble]
}

test "any guest may be low, and nothing else about them changes" {
  text = each("Dad:D4", "Dad:D4:tenor", "Bo:G4", "Mia:C7:treble", "low:C3")
  expect not parse(text).is_low
  expect parse(text + each(":low", " : low ")) == Guest { ..parse(text), is_low: true }
}

test "a floor is the voice's own, or else an octave under the ceiling" {
  expect ["bass", "tenor", "alto", "treble"].map(
    voice => pitch.name(parse("Ann:C6:{voice}").floor())
  ) == ["E2", "B2", "F3", "A3"]
  expect ["Bb4", "A4", "Ab4", "C3"].map(top => pitch.name(parse("Mia:{top}:treble").floor()))
    == ["A3", "A3", "Ab3", "C2"]
}

test "a low guest comes up from under their floor, but not from right on it" {
  (guest, floor) = each(("Dad:F4", 40), ("Bo:B4:tenor", 47), ("Bea:F5:alto", 53), ("Mia:C7", 57))
  (low, plain) = (party_of("Gran:C5 {guest}:low"), party_of("Gran:C5 {guest}"))
  for opening in 48..=96 {
    expect settle_octaves(low, opening) == if opening - 12 < floor { plain } else { low }
  }
}

test "each low guest goes by their own floor" {
  expect settle_octaves(party_of("Dad:F4:low Bo:G4:low Mom:D5"), 53)
    == party_of("Dad:F4:low Bo:G4 Mom:D5")
}

test "a low guest stays low if the leap would be too high for them up there" {
  party = party_of("Gran:C5 Bo:G4:low")
  expect settle_octaves(party, 55) == party_of("Gran:C5 Bo:G4")
  expect settle_octaves(party, each(56..=58)) == party
}

test "nobody comes up if everyone is low, or if nobody is" (
  drawn: List<Guest>,
  is_low: Bool,
  opening: Opening,
) {
  party = drawn.map(guest => Guest { ..guest, is_low })
  expect settle_octaves(party, opening) == party
}

test "a mistake in a guest is named" {
  expect parse(each("", "Ann", "Ann:A4:alto:loud")) fails :shape
  expect parse(each(":A4", " :A4", "A\nnn:A4")) fails :name
  expect parse(each("\u{a0}:A4", "\u{3000}:A4", "\u{200b}:A4")) fails :name
  expect parse(each("Ann:", "Ann:high", "Ann:B2", "Ann:C#7")) fails :ceiling
  expect parse(each("Ann:A4:", "Ann:A4:kazoo")) fails :voice
  expect parse(each("Dad:D4:low:tenor", "Dad:D4:low:low", "Dad:D4:tenor:low:low")) fails :low
  expect parse(each("Dad:D4::low", "Dad:D4:kazoo:low")) fails :voice
  expect parse(each("Dad:low", "Dad:low:D4")) fails :ceiling
  expect parse("Dad:D4:tenor:bass:low") fails :shape
}

test "a seed invites as many different people as are asked for" (seed: Int, count: Invitations) {
  party = invite(seed, count)
  expect party.size == count
  expect Set.of(party.map(guest => guest.name)).size == count
}

test "a larger party keeps the guests of a smaller one" (seed: Int, count: Invitations) {
  expect invite(seed, count) == invite(seed, 25)[..count]
}

test "if the seed's uncle is passed over, no other takes his place" (seed: Int) {
  uncle = invite(seed, 1)[0]
  others = invite(seed, 25, named: [uncle])
  expect others.size == 24 and not others.any(guest => guest.name.starts_with("Uncle"))
}

test "five guests have an uncle and every kind of voice" (seed: Int) {
  party = invite(seed, 5)
  expect party[0].name.starts_with("Uncle")
  expect Voice.all.all(voice => party.any(guest => guest.voice == voice))
}

test "invited ceilings are from F4 to Eb5, and nobody's is above the uncle's" (seed: Int) {
  party = invite(seed, 25)
  expect party.all(guest => 65 <= guest.ceiling <= party[0].ceiling <= 75)
}

test "invited guests are never low" (seed: Int) {
  expect not invite(seed, 25, named: party_of("Dad:D4:low")).any(guest => guest.is_low)
}

test "different seeds invite different parties" { expect invite(1, 8) != invite(2, 8) }
