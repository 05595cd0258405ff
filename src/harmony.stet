// How the lower parts settle into harmony. Each guest listens to those who have already chosen, and
// takes a nearby note that the chord is missing, keeping clear of the low tune and the bass line.
// parts.stet has the rules on which notes a guest may sing at all.
import ./guests { Guest }
import ./parts { Choice, Part }
import ./pitch { Opening, Pitch }
import ./song { Role, Step }

// Where a guest sits among the lower parts.
type Seat = bottom | top | middle

// Returns the opening that puts the leap a semitone out of reach of the second-highest guest, so
// that at most one is left up there. A guest who's alone can't reach it either. With low guests,
// it may be too low or too high to start from.
pub fn too_high_for(party: [Guest]) -> Pitch {
  require not party.is_empty()
  claim party.count(guest => guest.reach() >= result + 12) <= min(party.size - 1, 1)

  // It's only just too high: from a semitone lower, two could reach the leap, or a lone guest.
  claim party.count(guest => guest.reach() >= result + 11) >= min(party.size, 2)

  reaches = party.map(guest => guest.reach()).sorted()
  runner_up = max(reaches.size - 2, 0)

  // The reaches are sorted, so each count is settled by splitting them at the runner-up.
  spec top = reaches[runner_up]
  prove reaches.count(each => each > top) <= reaches.size - runner_up - 1 by {
    // Nobody up to the runner-up is higher.
    count_join(reaches[..runner_up + 1], reaches[runner_up + 1..], each => each > top)
  }

  prove reaches.count(each => each >= top) >= reaches.size - runner_up by {
    // Everyone from the runner-up on is as high.
    count_join(reaches[..runner_up], reaches[runner_up..], each => each >= top)
  }

  reaches[runner_up] - 11
}

// Returns the parts in the order of the guests. The opening is the upper octave's.
pub fn arrange(party: [Guest], opening: Opening) -> List<Part> {
  require opening >= guests.lowest_opening(party)
  claim result.size == party.size
  claim every at, part in result {
    part.guest == party[at]
      and part.opening == if party[at].is_low { opening - 12 } else { opening }
  }

  // Everyone starts out with a part that ignores the others.
  var arranged = party.map(guest => parts.sing(guest, opening - guest.shift(), _ => 0))
  bass_line = List.filled_by(song.length, step => find_bass(arranged, step))

  // The guest who ends on the bass line ranks lowest, and the rest go by their ceilings.
  var leavers = List.filled_by(party.size, at => at).filter(at => arranged[at].escape is not none)
  leavers.sort_by(at => (bass_line[song.length - 1] != at, party[at].ceiling, Int(party[at].voice)))

  var heard = [Sound {}; song.length]
  is_mixed = 0 < party.count(guest => guest.is_low) < party.size
  for part in arranged {
    for step in 0..song.length {
      if not part.is_on_tune(step) { continue }
      heard[step].add_tune(opening, step, part.pitches[step])
      if is_mixed and part.guest.is_low { heard[step].low_tune = part.pitches[step] }
    }
  }

  // Everyone has to hear the bass line before they choose. So those who have it go first, from the
  // last to take it over back to the first, and then the rest go from the top down.
  var turns = List.filled_by(leavers.size, rank => rank)
  turns.sort_by(rank => (-(bass_line.find(leavers[rank]) else -1), -rank))
  for rank in turns {
    guest = party[leavers[rank]]
    upper_seat: Seat = if rank == leavers.size - 1 { :top } else { :middle }
    part = parts.sing(guest, opening - guest.shift(), choice => {
      seat: Seat = if bass_line[choice.step] == leavers[rank] { :bottom } else { upper_seat }
      taste = effort(choice, home_of(guest, seat, rank, leavers.size))
        + heard[choice.step].cost(choice, seat, song.tune(opening, choice.step))

      (heard[choice.step].faults(choice, seat), taste)
    })

    for step in 0..song.length {
      if not part.is_on_tune(step) { heard[step].add_lower(opening, step, part.pitches[step]) }
    }

    arranged[leavers[rank]] = part
  }

  arranged
}

// From a higher start, at least as many guests are on lower parts at every point of the song.
pub proof fn a_higher_start_is_no_poorer(party: [Guest], low: Opening, high: Opening, step: Step) {
  require guests.lowest_opening(party) <= low <= high
  claim if arrange(party, low) returns lower and arrange(party, high) returns higher {
    lower.count(part => part.pitches[step] < song.tune(part.opening, step))
      <= higher.count(part => part.pitches[step] < song.tune(part.opening, step))
  }

  // It's so guest by guest.
  prove if arrange(party, low) returns lower and arrange(party, high) returns higher {
    every at in 0..party.size {
      if lower[at].pitches[step] < song.tune(lower[at].opening, step) {
        higher[at].pitches[step] < song.tune(higher[at].opening, step)
      }
    }
  }
}

// Coming up never changes who gives up, or where. So what's proved of giving up for a party as it
// was typed, from a higher start or from the default, holds for the party that sings.
pub proof fn coming_up_moves_no_escape(party: [Guest], opening: Opening, at: Int) {
  require opening >= guests.lowest_opening(party), 0 <= at < party.size
  claim if guests.settle_octaves(party, opening) returns settled {
    if arrange(party, opening) returns typed and arrange(settled, opening) returns sung {
      sung[at].escape == typed[at].escape
    }
  }
}

// A guest may come up from one start and stay low from a higher one, and still gives up no later.
pub proof fn a_higher_start_breaks_no_later_in_either_octave(
  party: [Guest],
  low: Opening,
  high: Opening,
  at: Int,
) {
  require guests.lowest_opening(party) <= low <= high, 0 <= at < party.size
  claim if arrange(guests.settle_octaves(party, low), low) returns lower {
    if arrange(guests.settle_octaves(party, high), high) returns higher {
      (higher[at].escape else song.length) <= (lower[at].escape else song.length)
    }
  }
}

// A guest who's low gives up exactly where they would without `low` from an octave down, whoever
// else is there.
pub proof fn being_low_is_starting_lower(
  party: [Guest],
  others: [Guest],
  opening: Opening,
  at: Int,
  place: Int,
) {
  require opening >= 48, opening - 12 >= guests.lowest_opening(others)
  require 0 <= at < party.size, 0 <= place < others.size
  require party[at].is_low, others[place] == Guest { ..party[at], is_low: false }
  claim if arrange(party, opening) returns low and arrange(others, opening - 12) returns plain {
    low[at].escape == plain[place].escape
  }
}

// Those on the tune sing one pitch, and the low ones sing exactly an octave under it.
pub proof fn the_tune_is_in_strict_octaves(party: [Guest], opening: Opening, step: Step) {
  require opening >= guests.lowest_opening(party)
  claim if arrange(party, opening) returns arranged {
    every part in arranged {
      if part.is_on_tune(step) {
        part.pitches[step] == song.tune(opening, step) - if part.guest.is_low { 12 } else { 0 }
      }
    }
  }
}

// Of those who have given up by this step, the bass line goes to whoever can get lowest. That
// needn't be the lowest ceiling, which may be a child's.
fn find_bass(arranged: [Part], step: Step) -> Int? {
  var lower = List.filled_by(arranged.size, at => at)
  lower.retain(at => not arranged[at].is_on_tune(step))
  copy lower.min_by(at => {
    guest = arranged[at].guest
    (parts.lowest_comfortable(guest), Int(guest.voice), guest.ceiling)
  })
}

// The bottom voice is at home in the middle of its lowest octave, where there's a root nearby.
// Similar ceilings would huddle together, so the others' homes are spread out by rank.
fn home_of(guest: Guest, seat: Seat, rank: Int, leavers: Int) -> Int {
  lowest = parts.lowest_comfortable(guest)
  if seat is :bottom { return lowest + 5 }
  max(guest.ceiling - 16 + 12 * rank / (leavers - 1), lowest)
}

// A singer likes small steps, and to stay near home.
fn effort(choice: Choice, home: Int) -> Int {
  from_home = choice.pitch - home
  stride = if choice.is_landing { 0 } else { (choice.pitch - choice.previous).abs() }
  from_home * from_home / 3 + 2 * stride
}

// What's being sung on one step so far. However many guests have the tune, it counts as one voice
// in each octave.
type Sound {
  by_pitch: [Int; 128] = [0; 128],
  by_role: [Int; 4] = [0; 4],
  has_tune: Bool = false,
  low_tune: Pitch? = none,  // A party that's all low has none, since it's just a lower party.
  bass: Pitch? = none,      // The bass line's note. The low tune may be under it.
}

fn Sound.add_tune(edit self, opening: Opening, step: Step, sung: Pitch) {
  if @by_pitch[sung] == 0 { @add(opening, step, sung) }
  @has_tune = true
}

fn Sound.add_lower(edit self, opening: Opening, step: Step, sung: Pitch) {
  @add(opening, step, sung)
  if @bass is none { @bass = sung }  // Whoever has the bass line chooses first.
}

fn Sound.add(edit self, opening: Opening, step: Step, sung: Pitch) {
  role = song.role(opening, step, sung) else panic("every note that's sung is in its chord")
  @by_pitch[sung] += 1
  @by_role[Int(role)] += 1
}

fn Sound.has(self, role: Role) -> Bool { @by_role[Int(role)] > 0 }

// The third makes a chord warm, so it's wanted most, but it's the worst note to double.
table cost_of_role(role: Role, is_sung: Bool) -> Int {
  :third | false => -36
  :root  | false => -30
  :fifth | false => -22
  :color | false => -14
  :root  | true  => 0
  :fifth | true  => 3
  :third | true  => 9
  :color | true  => 60
}

// The bottom voice holds the root, or at a pinch the third.
table cost_at_bottom(role: Role) -> Int {
  :root  => 0
  :third => 34
  :fifth => 60
  :color => 500
}

// What's wrong with a note, worst first. These are compared in order, and before any taste, so a
// guest only accepts a fault if every note that's left has it.
type Faults { muddies_low_tune: Bool, is_under_bass: Bool, muddies_bass: Bool }

Faults is Ordered

fn Sound.faults(self, choice: Choice, seat: Seat) -> Faults {
  sung = choice.pitch
  Faults {
    muddies_low_tune: @muddies_low_tune(choice, seat),
    is_under_bass: @bass is some(bass) and sung < bass,
    muddies_bass: @bass is some(bass) and min(sung, bass) < 48 and 0 < (sung - bass).abs() < 7,
  }
}

// The low tune runs among the lower parts, where a rough interval would blur it. The bass line may
// still land on its root.
fn Sound.muddies_low_tune(self, choice: Choice, seat: Seat) -> Bool {
  low = @low_tune else return false
  if seat is :bottom and choice.is_landing and choice.role is :root { return false }
  roughness(min(low, choice.pitch), (low - choice.pitch).abs()) > 0
}

fn Sound.cost(self, choice: Choice, seat: Seat, tune: Pitch) -> Int {
  if seat is :bottom { return cost_at_bottom(choice.role) }
  var cost = cost_of_role(choice.role, @has(choice.role)) + 24 * @by_pitch[choice.pitch]
  if choice.role is :color and not (@has(:root) and @has(:third) and @has(:fifth)) { cost += 60 }

  // Once the tune is abandoned, the top voice picks up what it can of it in a lower octave.
  if seat is :top and not @has_tune and (tune - choice.pitch) % 12 == 0 { cost -= 55 }

  for other, voices in @by_pitch {
    if voices > 0 {
      cost += roughness(min(other, choice.pitch), (other - choice.pitch).abs())
    }
  }

  cost
}

// A semitone grates anywhere, and the lower an interval is, the wider it has to be to sound clear.
table roughness(lower: Pitch, semitones: Int) -> Int {
  _      | 1 or 13 => 200
  0..=56 | 2       => 90
  _      | 2       => 12
  0..=47 | 3..=6   => 50
  _      | _       => 0
}
