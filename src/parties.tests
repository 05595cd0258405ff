// How the tests make a party, arrange it, and read its chords.
import ./guests { Guest }
import ./harmony
import ./parts { Part }
import ./pitch { Opening, Pitch }
import ./song { Step }
import ./usual_start

// Reads guests as --guest does, with a space between each and the next.
pub fn party_of(typed: Str) -> List<Guest> { typed.words().map(text => guests.parse(text)) }

// The family in README.md, whose men are low.
pub const family: List<Guest> =
  party_of("Dad:D4:low Grandpa:C4:low Bo:G4:low Mom:D5 Gran:C5 Mia:E5")

// Gives these ceilings to the voices of an invited party, in the order that they're invited.
pub fn invited_with_ceilings(ceilings: [pitch.Ceiling]) -> List<Guest> {
  var party = guests.invite(1, ceilings.size)
  for at, edit guest in party { guest.ceiling = ceilings[at] }
  party
}

// These are the starts that the command takes if anyone is low.
pub type HighOpening = Int where 48 <= it <= 96

// The command refuses a start under C3 if anyone is low, so from there they all sing at pitch.
pub fn allowed_from(opening: Opening, party: [Guest]) -> List<Guest> {
  party.map(guest => Guest { ..guest, is_low: guest.is_low and opening >= 48 })
}

// This is what the command does. `harmony.arrange` by itself keeps every low guest low.
pub fn arrange_after_coming_up(party: [Guest], opening: Opening) -> List<Part> {
  harmony.arrange(guests.settle_octaves(party, opening), opening)
}

pub fn from_usual_start(party: [Guest]) -> List<Part> {
  harmony.arrange(party, usual_start.too_high_for(party))
}

// Returns the different notes that are sung on this step, from the lowest up.
pub fn chord_at(arranged: [Part], step: Step) -> List<Pitch> {
  Set.of(arranged.map(part => part.pitches[step])).keys().sorted()
}
