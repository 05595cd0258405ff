// What follows from the claims on `arrange`, mostly about who gives up where. None of it runs.
part of harmony

// Those on the tune sing one pitch, and the low ones sing exactly an octave under it.
pub proof fn the_tune_is_in_strict_octaves(party: [Guest], opening: Opening, step: Step) {
  require opening >= guests.lowest_opening(party)
  claim if arrange(party, opening) returns arranged {
    every part in arranged {
      if part.is_on_tune(step) {
        part.pitches[step] == song.tune(opening, step) - if part.guest.is_low { 12 } else { 0 }
      }
    }
  }
}

// From a higher start, at least as many guests are on lower parts at every point of the song.
pub proof fn a_higher_start_is_no_poorer(party: [Guest], low: Opening, high: Opening, step: Step) {
  require guests.lowest_opening(party) <= low <= high
  claim if arrange(party, low) returns lower and arrange(party, high) returns higher {
    lower.count(part => part.pitches[step] < part.tune(step))
      <= higher.count(part => part.pitches[step] < part.tune(step))
  }

  // It's so guest by guest.
  prove if arrange(party, low) returns lower and arrange(party, high) returns higher {
    every at in 0..party.size {
      if lower[at].pitches[step] < lower[at].tune(step) {
        higher[at].pitches[step] < higher[at].tune(step)
      }
    }
  }
}

// Coming up never changes who gives up, or where. So what's proved of giving up for a party as it
// was typed, from a higher start or from the default, holds for the party that sings.
pub proof fn coming_up_moves_no_escape(party: [Guest], opening: Opening, at: Int) {
  require opening >= guests.lowest_opening(party), 0 <= at < party.size
  claim if guests.settle_octaves(party, opening) returns settled {
    if arrange(party, opening) returns typed and arrange(settled, opening) returns sung {
      sung[at].escape == typed[at].escape
    }
  }
}

// A guest may come up from one start and stay low from a higher one, and still gives up no later.
pub proof fn a_higher_start_breaks_no_later_in_either_octave(
  party: [Guest],
  low: Opening,
  high: Opening,
  at: Int,
) {
  require guests.lowest_opening(party) <= low <= high, 0 <= at < party.size
  claim if arrange(guests.settle_octaves(party, low), low) returns lower {
    if arrange(guests.settle_octaves(party, high), high) returns higher {
      (higher[at].escape else song.length) <= (lower[at].escape else song.length)
    }
  }
}

// A guest who's low gives up exactly where they would without `low` from an octave down, whoever
// else is there.
pub proof fn being_low_is_starting_lower(
  party: [Guest],
  others: [Guest],
  opening: Opening,
  at: Int,
  place: Int,
) {
  require opening >= 48, opening - 12 >= guests.lowest_opening(others)
  require 0 <= at < party.size, 0 <= place < others.size
  require party[at].is_low, others[place] == Guest { ..party[at], is_low: false }
  claim if arrange(party, opening) returns low and arrange(others, opening - 12) returns plain {
    low[at].escape == plain[place].escape
  }
}
