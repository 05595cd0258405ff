// Helps the tests that generate a party and an opening.
import ./guests { Guest }
import ./pitch { Opening }

// The command refuses a start under C3 if anyone is low, so from there they all sing at pitch.
pub fn allowed_from(opening: Opening, party: [Guest]) -> List<Guest> {
  party.map(guest => Guest { ..guest, is_low: guest.is_low and opening >= 48 })
}
