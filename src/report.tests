import random
import ./curves
import ./guests { Guest }
import ./harmony
import ./parties { allowed_from, arrange_after_coming_up, family, from_usual_start, party_of }
import ./phrasing
import ./pitch { Opening }
import ./usual_start

fn tell_of(opening: Opening, typed: Str) -> Text {
  party = party_of(typed)
  tell(party, arrange_after_coming_up(party, opening))
}

test "guests are listed in the order that they give up" {
  expect tell_of(60, "Bea:A4 Bo:D5 Abe:E4 Zed:B3") == """
    Bo starts the song on C4, and 3 guests politely join in.
    Line 1, on the very first note, C4:
      Zed (ceiling B3) gives up and slides down to F2.
    Line 1, where "to" climbs to F4:
      Abe (ceiling E4) gives up and slides down to A3.
    Line 3, at the great leap to C5:
      Bea (ceiling A4) gives up and slides down to A3.
    Bo (ceiling D5) is still up there, alone, at the end.
    """
}

test "there's a heading for each of the five places, however the black keys were typed" {
  expect tell_of(60, "Flo:G#4 Di:Gb4 Cy:D#4 Eve:ab4 Al:Db4 Zed:B3 Bo:C5") == """
    Bo starts the song on C4, and 6 guests politely join in.
    Line 1, on the very first note, C4:
      Zed (ceiling B3) gives up and slides down to F2.
    Line 1, where "birth-" climbs to D4:
      Al (ceiling C#4) gives up and slides down to F3.
    Line 1, where "to" climbs to F4:
      Cy (ceiling Eb4) gives up and slides down to A3.
    Line 2, where "to" climbs to G4:
      Di (ceiling F#4) gives up and slides down to E3.
    Line 3, at the great leap to C5:
      Flo (ceiling Ab4) gives up and slides down to C4.
      Eve (ceiling Ab4) gives up and slides down to A3.
    Bo (ceiling C5) is still up there, alone, at the end.
    """
}

test "twins may land on different notes" {
  expect tell_of(62, "Ann:A4 Bo:E5:tenor Ann:A4") == """
    Bo starts the song on D4, and 2 guests politely join in.
    Line 3, at the great leap to D5:
      Ann (ceiling A4) gives up and slides down to G3.
      Ann (ceiling A4) gives up and slides down to B3.
    Bo (ceiling E5) is still up there, alone, at the end.
    """
}

test "each guest in a party of sixteen is listed with their own landing" {
  party = guests.invite(7, 16)
  expect tell(party, from_usual_start(party)) == """
    Uncle Dev starts the song on C4, and 15 guests politely join in.
    Line 2, where "to" climbs to G4:
      Grandpa Luis (ceiling F#4) gives up and slides down to C3.
      Old Henrik (ceiling F#4) gives up and slides down to E3.
    Line 3, at the great leap to C5:
      Dad (ceiling G4) gives up and slides down to F3.
      Aunt Imelda (ceiling Ab4) gives up and slides down to F3.
      Big Tom (ceiling Ab4) gives up and slides down to A3.
      Mom (ceiling Ab4) gives up and slides down to A3.
      Cousin Sam (ceiling A4) gives up and slides down to F3.
      Cousin Joel (ceiling A4) gives up and slides down to C4.
      Cousin Yusuf (ceiling A4) gives up and slides down to F3.
      Young Ollie (ceiling Bb4) gives up and slides down to F4.
      Nana Pearl (ceiling Bb4) gives up and slides down to A3.
      Cousin Wren (ceiling Bb4) gives up and slides down to C4.
      Aunt Bea (ceiling Bb4) gives up and slides down to C4.
      Cousin Priya (ceiling B4) gives up and slides down to F4.
      Little Mia (ceiling B4) gives up and slides down to A3.
    Uncle Dev (ceiling Eb5) is still up there, alone, at the end.
    """
}

test "the last line says who is left" {
  expect tell_of(48, "Bea:A4") == """
    Bea starts the song on C3, and nobody joins in.
    Nobody gives up. It's plain unison throughout.
    """
  expect tell_of(60, "Bea:A4 Abe:E4").ends_with("It was too high for everyone.")
  expect tell_of(60, "Bo:D5 Abe:E4 Mia:C5")
    .ends_with("Still on the tune at the end: Bo (ceiling D5), Mia (ceiling C5).")
}

test "a starter who can't reach the opening note isn't said to start on it" {
  expect tell_of(72, "Abe:F4 Ann:A4").lines()[0]
    == "Ann tries to start the song on C5 but only reaches A4, and one guest politely joins in."
  expect tell_of(70, "Ann:A4").lines()[0]
    == "Ann tries to start the song on Bb4 but only reaches A4, and nobody joins in."
  expect tell_of(69, "Ann:A4").lines()[0] == "Ann starts the song on A4, and nobody joins in."
}

test "a child doesn't slide down among the basses" {
  expect tell_of(60, "Mia:B4:treble Bo:D5:tenor") == """
    Bo starts the song on C4, and one guest politely joins in.
    Line 3, at the great leap to C5:
      Mia (ceiling B4) gives up and slides down to F4.
    Bo (ceiling D5) is still up there, alone, at the end.
    """

  arranged = from_usual_start(guests.invite(169, 8))
  mia = arranged.first_where(part => part.guest.name == "Little Mia") else panic("she's invited")
  expect mia.escape is some(step) and mia.pitches[step] >= 57
}

test "a guest who's alone lands on a root that's no lower than their floor" {
  leap = "Line 3, at the great leap to"
  (guest, start, place, landing) = each(
    ("Bea:A4", "B3", "{leap} B4", "E4"),
    ("Bea:Ab4:alto", "C4", "{leap} C5", "F3"),
    ("Ted:G4:tenor", "E4", "Line 1, where \"to\" climbs to A4", "A3"),
    ("Tom:C3", "C#2", "{leap} C#3", "F#2"),
  )

  fields = guest.split(':').list()
  expect tell_of(pitch.parse(start) else panic("it isn't a note"), guest) == """
    {fields[0]} starts the song on {start}, and nobody joins in.
    {place}:
      {fields[0]} (ceiling {fields[1]}) gives up and slides down to {landing}.
    Nobody is left on the tune. It was too high for everyone.
    """
}

test "nobody gives up on a tune that's under their floor" {
  expect tell_of(48, "Mia:B4:treble Dad:F4") == """
    Mia starts the song on C3, and one guest politely joins in.
    Nobody gives up. It's plain unison throughout.
    """
}

test "low guests are listed second, and the ending says whether it's octaves or unison" {
  expect tell_of(60, "Mom:D5 Dad:C4:low") == """
    Mom starts the song on C4, and one guest politely joins in.
    Taking the tune an octave down, from C3: Dad.
    Nobody gives up. It's plain octaves throughout.
    """
  expect tell_of(48, "Abe:C4:bass:low Dad:D4:low") == """
    Dad starts the song on C2, and one guest politely joins in.
    Taking the tune an octave down, from C2: Abe, Dad.
    Nobody gives up. It's plain unison throughout.
    """
}

test "a heading names the upper octave's note, and a low guest's line names their own" {
  expect tell_of(67, "Mia:G5 Ted:G4:low Grandpa:B3:low") == """
    Mia starts the song on G4, and 2 guests politely join in.
    Taking the tune an octave down, from G3: Ted, Grandpa.
    Line 1, where "to" climbs to C5:
      Grandpa (ceiling B3) gives up on C4 and slides down to C3.
    Still on the tune at the end: Mia (ceiling G5), Ted (ceiling G4).
    """
  expect tell_of(76, "Ted:D4:tenor:low") == """
    Ted tries to start the song on E4 but only reaches D4, and nobody joins in.
    Taking the tune an octave down, from E4: Ted.
    Line 1, on the very first note, E5:
      Ted (ceiling D4) gives up on E4 and slides down to A3.
    Nobody is left on the tune. It was too high for everyone.
    """
}

test "of two guests with the same reach, the first starts, on their own note" {
  expect tell_of(67, "Mia:G5 Ted:G4:low").starts_with("Mia starts the song on G4,")
  expect tell_of(67, "Ted:G4:low Mia:G5").starts_with("Ted starts the song on G3,")
}

test "those who come up are listed after any who stay low, and no longer count as low" {
  expect tell_of(53, "Gran:C5 Bo:G4:low") == """
    Gran starts the song on F3, and one guest politely joins in.
    Finding F2 too low, and coming up to F3: Bo.
    Nobody gives up. It's plain unison throughout.
    """
  expect tell_of(51, "Ted:G4:low Gran:C5 Dad:F4:low") == """
    Gran starts the song on Eb3, and 2 guests politely join in.
    Finding Eb2 too low, and coming up to Eb3: Ted, Dad.
    Nobody gives up. It's plain unison throughout.
    """

  expect tell(family, arrange_after_coming_up(family, 53)) == """
    Mia starts the song on F3, and 5 guests politely join in.
    Taking the tune an octave down, from F2: Dad, Grandpa.
    Finding F2 too low, and coming up to F3: Bo.
    Nobody gives up. It's plain octaves throughout.
    """
}

test "a guest stays low on their floor, with nobody to join, or under a leap that's too high" {
  expect tell_of(52, "Gran:C5 Dad:F4:low") == """
    Dad starts the song on E2, and one guest politely joins in.
    Taking the tune an octave down, from E2: Dad.
    Nobody gives up. It's plain octaves throughout.
    """
  expect tell_of(53, "Dad:D4:low Bo:G4:low") == """
    Bo starts the song on F2, and one guest politely joins in.
    Taking the tune an octave down, from F2: Dad, Bo.
    Nobody gives up. It's plain unison throughout.
    """
  expect tell_of(57, "Gran:C5 Bo:G4:low") == """
    Bo starts the song on A2, and one guest politely joins in.
    Taking the tune an octave down, from A2: Bo.
    Nobody gives up. It's plain octaves throughout.
    """
}

test "of two guests with one name, only the one who came up is listed" {
  expect tell_of(53, "Bo:G4 Bo:G4:low").lines()[1] == "Finding F2 too low, and coming up to F3: Bo."
}

test "a guest lands on the bass line's note rather than under it" {
  expect tell_of(59, "Mom:A4:alto Zeke:F4:treble Mia:Ab4:treble") == """
    Mom starts the song on B3, and 2 guests politely join in.
    Line 2, where "to" climbs to F#4:
      Zeke (ceiling F4) gives up and slides down to B3.
    Line 3, at the great leap to B4:
      Mia (ceiling Ab4) gives up and slides down to E4.
      Mom (ceiling A4) gives up and slides down to E4.
    Nobody is left on the tune. It was too high for everyone.
    """
  expect tell_of(64, "Zeke:F#4:treble Mia:A4:treble Mom:Bb4:alto") == """
    Mom starts the song on E4, and 2 guests politely join in.
    Line 1, where "to" climbs to A4:
      Zeke (ceiling F#4) gives up and slides down to A3.
    Line 2, where "to" climbs to B4:
      Mia (ceiling A4) gives up and slides down to E4.
      Mom (ceiling Bb4) gives up and slides down to E4.
    Nobody is left on the tune. It was too high for everyone.
    """
}

test "a guest lands clear of the bass line, or on it" {
  expect tell_of(58, "Abe:Ab3 Ted:B3:tenor") == """
    Ted starts the song on Bb3, and one guest politely joins in.
    Line 1, on the very first note, Bb3:
      Abe (ceiling Ab3) gives up and slides down to Eb3.
    Line 1, where "birth-" climbs to C4:
      Ted (ceiling B3) gives up and slides down to Eb3.
    Nobody is left on the tune. It was too high for everyone.
    """
  expect tell_of(66, "Ted:A3:tenor Dad:C#4") == """
    Dad tries to start the song on F#4 but only reaches C#4, and one guest politely joins in.
    Line 1, on the very first note, F#4:
      Ted (ceiling A3) gives up and slides down to B2.
      Dad (ceiling C#4) gives up and slides down to B2.
    Nobody is left on the tune. It was too high for everyone.
    """
}

test "a guest who can't reach the bass line keeps clear of it, but the low tune comes first" {
  expect tell_of(57, "Ted:F3:tenor Abe:G3") == """
    Abe tries to start the song on A3 but only reaches G3, and one guest politely joins in.
    Line 1, on the very first note, A3:
      Ted (ceiling F3) gives up and slides down to F#2.
      Abe (ceiling G3) gives up and slides down to D3.
    Nobody is left on the tune. It was too high for everyone.
    """
  expect tell_of(55, "Abe:G3 Tom:G3:tenor Bo:B3:low") == """
    Bo starts the song on G2, and 2 guests politely join in.
    Taking the tune an octave down, from G2: Bo.
    Line 1, where "birth-" climbs to A3:
      Abe (ceiling G3) gives up and slides down to F2.
      Tom (ceiling G3) gives up and slides down to A2.
    Bo (ceiling B3) is still up there, alone, at the end.
    """
}

test "a low guest who'd miss the upper leap stays under their floor, from the usual start too" {
  expect usual_start.too_high_for(party_of("Bea:A4 Bo:G4:low")) == 58
  expect tell_of(58, "Bea:A4 Bo:G4:low") == """
    Bo starts the song on Bb2, and one guest politely joins in.
    Taking the tune an octave down, from Bb2: Bo.
    Line 3, at the great leap to Bb4:
      Bea (ceiling A4) gives up and slides down to Eb4.
    Bo (ceiling G4) is still up there, alone, at the end.
    """
}

test "each guest is listed once, where their notes leave the tune" (seed: Int, opening: Opening) {
  party = guests.invite(seed, 8)
  arranged = arrange_after_coming_up(party, opening)
  printout = tell(party, arranged)
  lines = printout.lines()
  for part in arranged {
    mentions = lines.filter(line => line.starts_with("  {part.guest.name} ("))
    steps = List.filled_by(song.length, step => step)
    step = steps.find_where(each => part.pitches[each] != song.tune(opening, each)) else {
      expect mentions.is_empty()
      continue
    }

    expect mentions.size == 1 and mentions[0].ends_with(" {pitch.name(part.pitches[step])}.")
    above = lines[..lines.find(mentions[0]) else panic("it was just found")]
    heading = above.last_where(line => line.starts_with("Line ")) else panic("it has no heading")
    expect heading.starts_with("Line {song.notes[step].line},")
    expect heading.ends_with(" {pitch.name(song.tune(opening, step))}:")
  }
}

// The five notes that are the highest yet, as the printout introduces them.
table heading(step: Int) -> Str {
  0    => "Line 1, on the very first note,"
  2    => "Line 1, where \"birth-\" climbs to"
  4    => "Line 1, where \"to\" climbs to"
  10   => "Line 2, where \"to\" climbs to"
  14   => "Line 3, at the great leap to"
  else => "(nobody can give up here)"
}

fn octave_down(guest: Guest) -> Int { 12 * Int(guest.is_low) }

// Works out all but the first line from the notes alone, without looking at any part's escape.
fn model(arranged: [Part], came_up: [Text], opening: Opening) -> Text {
  var text = "", on_tune = copy arranged
  low = arranged.filter(part => part.guest.is_low).map(part => part.guest.name)
  if not low.is_empty() {
    text.add("Taking the tune an octave down, from {pitch.name(opening - 12)}: {low.join(", ")}.\n")
  }

  if not came_up.is_empty() {
    text.add("Finding {pitch.name(opening - 12)} too low, and coming up to {pitch.name(opening)}: ")
    text.add("{came_up.join(", ")}.\n")
  }

  for step in 0..song.length {
    tune = song.tune(opening, step)
    if on_tune.any(part => part.pitches[step] != tune - octave_down(part.guest)) {
      text.add("{heading(step)} {pitch.name(tune)}:\n")
    }

    for reach in 48..=108 {
      for part in on_tune {
        down = octave_down(part.guest)
        if part.guest.ceiling + down != reach or part.pitches[step] == tune - down { continue }
        text.add("  {part.guest.name} (ceiling {pitch.name(part.guest.ceiling)}) gives up")
        if part.guest.is_low { text.add(" on {pitch.name(tune - 12)}") }
        text.add(" and slides down to {pitch.name(part.pitches[step])}.\n")
      }
    }

    on_tune.retain(part => part.pitches[step] == tune - octave_down(part.guest))
  }

  left = on_tune.map(part => "{part.guest.name} (ceiling {pitch.name(part.guest.ceiling)})")
  if left.size == arranged.size and not low.is_empty() and low.size != arranged.size {
    return text + "Nobody gives up. It's plain octaves throughout."
  }

  if left.size == arranged.size {
    return text + "Nobody gives up. It's plain unison throughout."
  }

  if left.is_empty() {
    return text + "Nobody is left on the tune. It was too high for everyone."
  }

  if left.size == 1 {
    return text + "{left[0]} is still up there, alone, at the end."
  }

  text + "Still on the tune at the end: {left.join(", ")}."
}

fn check_against_model(typed: [Guest], opening: Opening) {
  var party = copy typed, came_up = List<Text>()
  for edit guest in party {
    if not guest.is_low or not typed.any(other => not other.is_low) { continue }
    if opening - 12 >= guest.floor() or song.tune(opening, song.leap) > guest.ceiling { continue }
    guest.is_low = false
    came_up.push(guest.name)
  }

  printout = tell(typed, arrange_after_coming_up(typed, opening))
  rest = model(harmony.arrange(party, opening), came_up, opening)
  expect printout.ends_with(rest)

  company = match party.size {
    1 => "nobody joins in"
    2 => "one guest politely joins in"
    else => "{party.size - 1} guests politely join in"
  }

  starter = party.filter(guest => party.all(other => {
    other.ceiling + octave_down(other) <= guest.ceiling + octave_down(guest)
  }))[0]

  own = opening - octave_down(starter)
  start = if own <= starter.ceiling {
    "starts the song on {pitch.name(own)}"
  } else {
    "tries to start the song on {pitch.name(own)} but only reaches {pitch.name(starter.ceiling)}"
  }

  expect printout == "{starter.name} {start}, and {company}.\n{rest}"
}

test "any party's printout agrees with a plain model" (
  first: Guest,
  others: List<Guest>,
  opening: Opening,
) {
  check_against_model(allowed_from(opening, [first] + others), opening)
}

test "the largest invited party's printout agrees with the model, from every start" {
  check_against_model(guests.invite(1, 25), each(36..=96))
}

test "the printout of a party in two octaves agrees with the model, from every start" {
  party = party_of("Mom:D5 Dad:D4:low Gran:C5 Bo:G4:low Grandpa:C4:low Mia:G5 Abe:F4")
  check_against_model(party, each(48..=96))
}

test "guests who have the same name and ceiling are each listed" {
  check_against_model(party_of("Ann:A4 Bo:D5 Ann:A4"), each(57, 58, 63, 70))
}

// Returns the note that a line leaves its guest on, which is the last that it names. A ceiling is
// in parentheses, and doesn't count.
fn last_note_in(line: Str) -> pitch.Pitch? {
  notes = line.words().filter_map(word => pitch.parse(word.trim_suffix(",").trim_suffix(".")))
  copy notes.last()
}

// This goes by what the voices do, and not by the parts, which leave out the reach of an escape.
test "whatever note the printout leaves a guest on, their voice holds it there" (
  seed: Int,
  others: guests.Invitations,
  ceiling: pitch.Ceiling,
  opening: Opening,
  is_low: Bool,
) {
  zed = Guest { name: "Zed", ceiling, voice: :alto, is_low }
  party = guests.invite(seed, others) + allowed_from(opening, [zed])
  arranged = arrange_after_coming_up(party, opening)
  printout = tell(party, arranged)
  lines = printout.lines()
  var rng = random.new(seed)
  for singer, part in arranged {
    intents = phrasing.plan(arranged, singer, edit rng)

    // Only the guest who's named in the first line is heard at first, and on that line's note.
    first = intents[curves.frame_at(song.onset(0) + 0.2)]
    expect (first.loudness > 0.0) == lines[0].starts_with("{part.guest.name} ")
    if first.loudness > 0.0 {
      expect last_note_in(lines[0]) is some(note) and first.pitch == F64(note)
    }

    for line in lines {
      if not line.starts_with("  {part.guest.name} ") { continue }
      step = part.escape else panic("only those who give up are listed")
      landed = intents[curves.frame_at(song.onset(step) + 0.85 * song.notes[step].seconds)]
      expect last_note_in(line) is some(note) and landed.pitch == F64(note)
    }
  }
}
