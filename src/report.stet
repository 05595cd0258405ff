// The printout that tells who gave up where.
import ./guests { Guest }
import ./parts { Part }
import ./pitch { Opening, octave }
import ./song { Step }

// The party is as it was typed, so a guest who's low there but not in their part has come up.
pub fn tell(party: [Guest], arranged: [Part]) -> Text {
  starter = arranged[parts.find_starter(arranged)]
  company = match arranged.size - 1 {
    0 => "nobody joins in"
    1 => "one guest politely joins in"
    others => "{others} guests politely join in"
  }

  var lines: List<Text> = ["{beginning(starter)}, and {company}."]
  low = arranged.filter(part => part.guest.is_low)
  if low.first() is some(first) {
    names = low.map(part => part.guest.name).join(", ")
    lines.push("Taking the tune an octave down, from {pitch.name(first.tune(0))}: {names}.")
  }

  risers = risers_of(party, arranged)
  if risers.first() is some(first) {
    names = risers.map(part => part.guest.name).join(", ")
    (lower, upper) = (pitch.name(first.opening - octave), pitch.name(first.opening))
    lines.push("Finding {lower} too low, and coming up to {upper}: {names}.")
  }

  for step in 0..song.length {
    leavers = leavers_at(arranged, step)
    if not leavers.is_empty() { lines.push(place(starter.opening, step)) }
    for part in leavers { lines.push(giving_up(part, step)) }
  }

  lines.push(ending(arranged))
  lines.join("\n")
}

// Returns those who have come up, in the party's order.
fn risers_of(party: [Guest], arranged: [Part]) -> List<Part> {
  require party.size == arranged.size

  var risers = List<Part>()
  for at, part in arranged {
    if party[at].is_low and not part.guest.is_low { risers.push(part) }
  }

  risers
}

// The claims below go by the notes that are sung, and not by what a part says of its escape.
spec fn sings_tune_before(part: Part, end: Int) -> Bool {
  every step in 0..song.length {
    if step < end { part.pitches[step] == part.tune(step) }
  }
}

spec fn leaves_tune_at(part: Part, step: Step) -> Bool {
  sings_tune_before(part, step) and part.pitches[step] != part.tune(step)
}

// Returns those who give up on this note, from the lowest reach to the highest.
fn leavers_at(arranged: [Part], step: Step) -> List<Part> {
  claim is_permutation(result, arranged.filter(part => leaves_tune_at(part, step)))
  claim every at in 1..result.size { result[at - 1].guest.reach() <= result[at].guest.reach() }

  prove every part in arranged { leaves_tune_at(part, step) == (part.escape == step) }
  arranged.filter(part => part.escape == step).sorted_by(part => part.guest.reach())
}

fn holdouts_of(arranged: [Part]) -> List<Part> {
  claim result == arranged.filter(part => sings_tune_before(part, song.length))

  arranged.filter(part => part.escape is none)
}

fn beginning(starter: Part) -> Text {
  (guest, note) = (starter.guest, pitch.name(starter.tune(0)))
  if starter.is_on_tune(0) { return "{guest.name} starts the song on {note}" }
  "{guest.name} tries to start the song on {note} but only reaches {pitch.name(guest.ceiling)}"
}

fn who(part: Part) -> Text {
  "{part.guest.name} (ceiling {pitch.name(part.guest.ceiling)})"
}

// The heading names the upper octave's note, so a low guest's line names their own.
fn giving_up(part: Part, step: Step) -> Text {
  missed = if part.guest.is_low { " on {pitch.name(part.tune(step))}" } else { "" }
  "  {who(part)} gives up{missed} and slides down to {pitch.name(part.pitches[step])}."
}

fn place(opening: Opening, step: Step) -> Text {
  note = song.notes[step]
  tune = pitch.name(song.tune(opening, step))
  match step {
    0 => "Line 1, on the very first note, {tune}:"
    _ if step == song.leap => "Line {note.line}, at the great leap to {tune}:"
    else => "Line {note.line}, where \"{note.syllable}\" climbs to {tune}:"
  }
}

fn ending(arranged: [Part]) -> Text {
  holdouts = holdouts_of(arranged).map(part => who(part))
  if holdouts.size == arranged.size {
    is_mixed = 0 < arranged.count(part => part.guest.is_low) < arranged.size
    return "Nobody gives up. It's plain {if is_mixed { "octaves" } else { "unison" }} throughout."
  }

  match holdouts {
    [] => "Nobody is left on the tune. It was too high for everyone."
    [alone] => "{alone} is still up there, alone, at the end."
    else => "Still on the tune at the end: {holdouts.join(", ")}."
  }
}
