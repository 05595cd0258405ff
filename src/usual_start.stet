// Where a party starts the song when --start is left out.
import ./guests { Guest }
import ./pitch { Pitch }
import ./song

// Returns the opening that puts the leap a semitone out of reach of the second-highest guest, so
// that at most one is left up there. A guest who's alone can't reach it either. With low guests,
// it may be too low or too high to start from.
pub fn too_high_for(party: [Guest]) -> Pitch {
  require not party.is_empty()

  // The leap is 12 semitones above the opening.
  claim party.count(guest => guest.reach() >= result + 12) <= min(party.size - 1, 1)

  // It's only just too high: from a semitone lower, two could reach the leap, or a lone guest.
  claim party.count(guest => guest.reach() >= result + 11) >= min(party.size, 2)

  reaches = party.map(guest => guest.reach()).sorted()
  runner_up = max(reaches.size - 2, 0)

  // The reaches are sorted, so each count is settled by splitting them at the runner-up.
  spec top = reaches[runner_up]
  prove reaches.count(each => each > top) <= reaches.size - runner_up - 1 by {
    // Nobody up to the runner-up is higher.
    count_join(reaches[..runner_up + 1], reaches[runner_up + 1..], each => each > top)
  }

  prove reaches.count(each => each >= top) >= reaches.size - runner_up by {
    // Everyone from the runner-up on is as high.
    count_join(reaches[..runner_up], reaches[runner_up..], each => each >= top)
  }

  reaches[runner_up] + 1 - song.leap_rise
}
