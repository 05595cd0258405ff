// The order in which those who give up choose their lower parts. Each hears only those who chose
// before them.
import ./bass_line { is_bass_line }
import ./parts { Part }
import ./song

// A guest who gives up, and their position in the party.
pub data Turn { at: Int, rank: Rank }

// Where a guest comes among all `count` of those who give up. The lowest is 0 from the bottom.
pub data Rank { from_bottom: Int, count: Int }

// Returns the order in which the guests choose their lower parts.
pub fn list_turns(arranged: [Part], holders: [Int?]) -> List<Turn> {
  proved require is_bass_line(arranged, holders)

  // Everyone who gives up has just one turn, and it's after that of any bass they sing over.
  claim every place, turn in result {
    0 <= turn.at < arranged.size and not has_turn(result, place, turn.at)
  }

  claim every at, part in arranged { part.escape is none or has_turn(result, result.size, at) }
  claim every step in 0..song.length {
    every place, turn in result {
      if holders[step] is some(holder) and holder != turn.at {
        arranged[turn.at].is_on_tune(step) or has_turn(result, place, holder)
      }
    }
  }

  leavers = rank_leavers(arranged, holders[song.length - 1])
  var turns = List.filled_by(leavers.size, from_bottom => {
    Turn { at: leavers[from_bottom], rank: Rank { from_bottom, count: leavers.size } }
  })

  prove every at, part in arranged {
    part.escape is none or any turn in turns { turn.at == at }
  }

  // Everyone has to hear the bass line before they choose. So those who have it go first, from the
  // last to take it over back to the first, and then the rest go from the top down.
  turns.sort_by(turn => (takeover(holders, turn.at), turn.rank.from_bottom))
  turns.reverse()
  prove every at, part in arranged {
    part.escape is none or any turn in turns { turn.at == at }
  }

  prove every later in 0..turns.size {
    every sooner in 0..later {
      takeover(holders, turns[sooner].at) >= takeover(holders, turns[later].at)
    }
  }

  // The bass line only passes to someone deeper, so nobody sings over a guest who had it before
  // them.
  prove every step in 0..song.length {
    every at, part in arranged {
      if not part.is_on_tune(step) and holders[step] is some(holder) and holder != at {
        takeover(holders, holder) > takeover(holders, at)
      }
    }
  }

  turns
}

// Returns the positions of those who give up, from the bottom up. The guest who ends on the bass
// line ranks lowest, and the rest go by their ceilings.
fn rank_leavers(arranged: [Part], last_holder: Int?) -> List<Int> {
  claim lists_leavers_once(arranged, result)
  claim every at in result { 0 <= at < arranged.size }

  var leavers =
    List.filled_by(arranged.size, at => at).filter(at => arranged[at].escape is not none)
  prove lists_leavers_once(arranged, leavers)
  leavers.sort_by(at => {
    guest = arranged[at].guest
    (last_holder != at, guest.ceiling, Int(guest.voice))
  })

  leavers
}

// Returns the step on which this guest takes the bass line, or -1 if they never do, so that they
// sort below everyone who does.
fn takeover(holders: [Int?], at: Int) -> Int { holders.find(at) else -1 }

// The guest at this position has one of the turns before `end`.
pub spec fn has_turn(turns: [Turn], end: Int, at: Int) -> Bool {
  any place, turn in turns { place < end and turn.at == at }
}

spec fn lists_leavers_once(arranged: [Part], leavers: [Int]) -> Bool {
  (every at, part in arranged { part.escape is none or leavers.has(at) })
    and every later in 0..leavers.size {
      every sooner in 0..later { leavers[sooner] != leavers[later] }
    }
}
