import ./guests { Guest }
import ./harmony

fn tell_of(opening: Opening, party: [Str]) -> Text {
  tell(harmony.arrange(party.map(guest => guests.parse(guest)), opening))
}

test "guests are listed in the order that they give up" {
  expect tell_of(60, ["Bea:A4", "Bo:D5", "Abe:E4", "Zed:B3"]) == """
    Bo starts the song on C4, and 3 guests politely join in.
    Line 1, on the very first note, C4:
      Zed (ceiling B3) gives up and slides down to F2.
    Line 1, where "to" climbs to F4:
      Abe (ceiling E4) gives up and slides down to A3.
    Line 3, at the great leap to C5:
      Bea (ceiling A4) gives up and slides down to A3.
    Bo (ceiling D5) is still up there, alone, at the end.
    """
}

test "the last line says who is left" {
  expect tell_of(48, ["Bea:A4"]) == """
    Bea starts the song on C3, and nobody joins in.
    Nobody gives up. It's plain unison throughout.
    """
  expect tell_of(60, ["Bea:A4", "Abe:E4"]).ends_with("It was too high for everyone.")
  expect tell_of(60, ["Bo:D5", "Abe:E4", "Mia:C5"])
    .ends_with("Still on the tune at the end: Bo (ceiling D5), Mia (ceiling C5).")
}

test "each guest is listed once, where their notes leave the tune" (seed: Int, opening: Opening) {
  arranged = harmony.arrange(guests.invite(seed, 8), opening)
  printout = tell(arranged)
  lines = printout.lines()
  for part in arranged {
    mentions = lines.filter(line => line.starts_with("  {part.guest.name} ("))
    steps = List.filled_by(song.length, step => step)
    step = steps.find_where(each => part.pitches[each] != song.tune(opening, each)) else {
      expect mentions.is_empty()
      continue
    }

    expect mentions.size == 1 and mentions[0].ends_with(" {pitch.name(part.pitches[step])}.")
    above = lines[..lines.find(mentions[0]) else panic("it was just found")]
    heading = above.last_where(line => line.starts_with("Line ")) else panic("it has no heading")
    expect heading.starts_with("Line {song.notes[step].line},")
    expect heading.ends_with(" {pitch.name(song.tune(opening, step))}:")
  }
}
