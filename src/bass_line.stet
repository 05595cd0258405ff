// Who has the bass line. Its holder is given by their position in the party.
import ./parts { Part }
import ./song { Step }

// Returns the holder on each step, or none while everyone is on the tune.
pub fn find_holders(arranged: [Part]) -> List<Int?> {
  claim is_bass_line(arranged, result)

  List.filled_by(song.length, step => find_holder(arranged, step))
}

// Of those who have given up by this step, the bass line goes to whoever can get lowest. That
// needn't be the lowest ceiling, which may be a child's.
pub fn find_holder(arranged: [Part], step: Step) -> Int? {
  claim is_bass(arranged, step, result)

  var lower = List.filled_by(arranged.size, at => at)
  lower.retain(at => not arranged[at].is_on_tune(step))
  copy lower.min_by(at => {
    guest = arranged[at].guest
    (parts.lowest_comfortable(guest), Int(guest.voice), guest.ceiling)
  })
}

pub spec fn is_bass_line(arranged: [Part], holders: [Int?]) -> Bool {
  holders.size == song.length
    and every step in 0..song.length { is_bass(arranged, step, holders[step]) }
}

spec fn is_bass(arranged: [Part], step: Step, holder: Int?) -> Bool {
  at = holder else return every part in arranged { part.is_on_tune(step) }
  0 <= at < arranged.size and has_bass_line(arranged, at, step)
}

pub spec fn has_bass_line(arranged: [Part], at: Int, step: Step) -> Bool {
  not arranged[at].is_on_tune(step) and every other in 0..arranged.size {
    arranged[other].is_on_tune(step) or depth(arranged, at) <= depth(arranged, other)
  }
}

spec fn depth(arranged: [Part], at: Int) -> (Int, Int, Int, Int) {
  guest = arranged[at].guest
  (max(guest.ceiling - 24, guest.floor()), Int(guest.voice), guest.ceiling, at)
}
