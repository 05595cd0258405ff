// Arranges the song for a party. Those who give up take turns (turns.stet), beginning with whoever
// has the bass line (bass_line.stet). Each note of theirs is settled by three things, in this
// order: which notes the guest may sing at all (parts.stet), which of those keep clear of the low
// tune and the bass line (mud.stet), and which of those they like best (taste.stet).
part harmony_proofs

import ./bass_line { has_bass_line }
import ./guests { Guest }
import ./mud { keeps_clear, low_tune_of }
import ./parts { Part }
import ./pitch { Opening, Pitch }
import ./song { Step }
import ./taste { Voicing }
import ./turns { Turn, has_turn, list_turns }

// Returns the parts in the order of the guests.
pub fn arrange(party: [Guest], opening: Opening) -> List<Part> {
  require opening >= guests.lowest_opening(party)
  claim result.size == party.size
  claim every at, part in result { part.guest == party[at] and part.opening == opening }

  // Everyone else on a lower part keeps as clear as they can of the low tune and the bass line.
  claim every step in 0..song.length {
    low_tune = low_tune_of(result, opening, step)
    every holder in 0..result.size {
      every at, part in result {
        if has_bass_line(result, holder, step) and at != holder {
          keeps_clear(part, step, low_tune, result[holder].pitches[step])
        }
      }
    }
  }

  var arranged = party.map(guest => sing_alone(guest, opening))
  holders = bass_line.find_holders(arranged)
  low_tunes = List.filled_by(song.length, step => mud.find_low_tune(arranged, opening, step))
  turns = list_turns(arranged, holders)
  var heard = List.filled_by(song.length, step => taste.hear_tune(arranged, opening, step))
  spec alone = arranged
  for done, turn in turns {
    invariant has_same_escapes(arranged, alone)
    invariant every step in 0..song.length {
      every past in turns[..done] {
        if holders[step] is some(holder) and holder != past.at {
          keeps_clear(arranged[past.at], step, low_tunes[step], arranged[holder].pitches[step])
        }
      }
    }

    // The holder of any bass line that this guest sings over has had their turn, as `list_turns`
    // claims, so its notes in `arranged` are final.
    part = take_turn(turn, arranged, holders, low_tunes, heard)
    prove part.escape == alone[turn.at].escape
    for edit voicing in heard { voicing.hear_lower(part) }
    arranged[turn.at] = part
  }

  // Nobody's escape has moved, so the low tune and the bass line are where they were found.
  prove every step in 0..song.length {
    low_tune_of(arranged, opening, step) == low_tune_of(alone, opening, step)
  }

  prove every step in 0..song.length {
    every at in 0..party.size {
      if has_bass_line(arranged, at, step) { holders[step] == at }
    }
  }

  arranged
}

// Everyone starts out with a part that ignores the others, which shows where they give up.
fn sing_alone(guest: Guest, opening: Opening) -> Part {
  claim result.guest == guest and result.opening == opening

  parts.sing(guest, opening, _ => 0)
}

// Returns this guest's part, in which each lower note has the fewest faults, and then the best
// taste.
fn take_turn(
  turn: Turn,
  arranged: [Part],
  holders: [Int?],
  low_tunes: [Pitch?],
  heard: [Voicing],
) -> Part {
  proved require holders.size == song.length and low_tunes.size == song.length
  proved require every each in holders {
    if each is some(holder) { 0 <= holder < arranged.size }
  }

  claim result.guest == arranged[turn.at].guest and result.opening == arranged[turn.at].opening
  claim every step in 0..song.length {
    if holders[step] is some(holder) and holder != turn.at {
      keeps_clear(result, step, low_tunes[step], arranged[holder].pitches[step])
    }
  }

  (guest, opening) = (arranged[turn.at].guest, arranged[turn.at].opening)
  parts.sing(guest, opening, choice => {
    step = choice.step
    if holders[step] is some(holder) and holder != turn.at {
      faults = mud.faults(choice.pitch, low_tunes[step], bass: arranged[holder].pitches[step])
      (faults, taste.cost(choice, guest, turn.rank, heard[step]))
    } else {
      (mud.faults_of_bass(choice, low_tunes[step]), taste.cost_of_bass(choice, guest))
    }
  })
}

spec fn has_same_escapes(one: [Part], other: [Part]) -> Bool {
  one.size == other.size and every at in 0..one.size {
    one[at].guest == other[at].guest
      and one[at].opening == other[at].opening
      and one[at].escape == other[at].escape
  }
}
