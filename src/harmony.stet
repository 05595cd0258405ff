// How the lower parts settle into harmony. Each guest listens to those who have already chosen, and
// takes a nearby note that the chord is missing, keeping clear of the low tune and the bass line.
// parts.stet has the rules on which notes a guest may sing at all.
part harmony_proofs

import ./bass_line { has_bass_line }
import ./guests { Guest }
import ./mud { keeps_clear, low_tune_of }
import ./parts { Choice, Part }
import ./pitch { Opening, Pitch, octave }
import ./song { Role, Step }
import ./turns { Rank, Turn, has_turn, list_turns }

// Where a guest sits among the lower parts.
type Seat = bottom | top | middle

// Returns the parts in the order of the guests.
pub fn arrange(party: [Guest], opening: Opening) -> List<Part> {
  require opening >= guests.lowest_opening(party)
  claim result.size == party.size
  claim every at, part in result { part.guest == party[at] and part.opening == opening }

  // Everyone else on a lower part keeps as clear as they can of the low tune and the bass line.
  claim every step in 0..song.length {
    low_tune = low_tune_of(result, opening, step)
    every holder in 0..result.size {
      every at, part in result {
        if has_bass_line(result, holder, step) and at != holder {
          keeps_clear(part, step, low_tune, result[holder].pitches[step])
        }
      }
    }
  }

  var arranged = party.map(guest => sing_alone(guest, opening))
  holders = bass_line.find_holders(arranged)
  low_tunes = List.filled_by(song.length, step => mud.find_low_tune(arranged, opening, step))
  turns = list_turns(arranged, holders)
  var heard = hear_tune(arranged, opening)
  spec alone = arranged
  for done, turn in turns {
    invariant has_same_escapes(arranged, alone)
    invariant every step in 0..song.length {
      every past in turns[..done] {
        if holders[step] is some(holder) and holder != past.at {
          keeps_clear(arranged[past.at], step, low_tunes[step], arranged[holder].pitches[step])
        }
      }
    }

    // The holder of any bass line that this guest sings over has had their turn, as `list_turns`
    // claims, so its notes in `arranged` are final.
    part = take_turn(turn, arranged, holders, low_tunes, heard)
    prove part.escape == alone[turn.at].escape
    hear_lower(edit heard, opening, part)
    arranged[turn.at] = part
  }

  // Nobody's escape has moved, so the low tune and the bass line are where they were found.
  prove every step in 0..song.length {
    low_tune_of(arranged, opening, step) == low_tune_of(alone, opening, step)
  }

  prove every step in 0..song.length {
    every at in 0..party.size {
      if has_bass_line(arranged, at, step) { holders[step] == at }
    }
  }

  arranged
}

spec fn has_same_escapes(one: [Part], other: [Part]) -> Bool {
  one.size == other.size and every at in 0..one.size {
    one[at].guest == other[at].guest
      and one[at].opening == other[at].opening
      and one[at].escape == other[at].escape
  }
}

// Everyone starts out with a part that ignores the others.
fn sing_alone(guest: Guest, opening: Opening) -> Part {
  claim result.guest == guest and result.opening == opening

  parts.sing(guest, opening, _ => 0)
}

// Returns this guest's part, in which each lower note has the fewest faults, and then the best
// taste.
fn take_turn(
  turn: Turn,
  arranged: [Part],
  holders: [Int?],
  low_tunes: [Pitch?],
  heard: [Sound; song.length],
) -> Part {
  proved require holders.size == song.length and low_tunes.size == song.length
  proved require every each in holders {
    if each is some(holder) { 0 <= holder < arranged.size }
  }

  claim result.guest == arranged[turn.at].guest and result.opening == arranged[turn.at].opening
  claim every step in 0..song.length {
    if holders[step] is some(holder) and holder != turn.at {
      keeps_clear(result, step, low_tunes[step], arranged[holder].pitches[step])
    }
  }

  (guest, opening) = (arranged[turn.at].guest, arranged[turn.at].opening)
  upper_seat: Seat = if turn.rank.from_bottom == turn.rank.count - 1 { :top } else { :middle }
  parts.sing(guest, opening, choice => {
    step = choice.step
    seat: Seat = if holders[step] == turn.at { :bottom } else { upper_seat }
    taste = effort(choice, home_of(guest, seat, turn.rank))
      + heard[step].cost(choice, seat, song.tune(opening, step))

    if holders[step] is some(holder) and holder != turn.at {
      (mud.faults(choice.pitch, low_tunes[step], arranged[holder].pitches[step]), taste)
    } else {
      (mud.faults_of_bass(choice, low_tunes[step]), taste)
    }
  })
}

// The bottom voice is at home in the middle of its lowest octave, where there's a root nearby.
// Similar ceilings would huddle together, so the others' homes are spread out by rank.
fn home_of(guest: Guest, seat: Seat, rank: Rank) -> Int {
  lowest = parts.lowest_comfortable(guest)
  if seat is :bottom { return lowest + 5 }
  max(guest.ceiling - 16 + octave * rank.from_bottom / (rank.count - 1), lowest)
}

// A singer likes small steps, and to stay near home.
fn effort(choice: Choice, home: Int) -> Int {
  from_home = choice.pitch - home
  stride = if choice.is_landing { 0 } else { (choice.pitch - choice.previous).abs() }
  from_home * from_home / 3 + 2 * stride
}

// What's being sung on one step so far. However many guests have the tune, it counts as one voice
// in each octave.
type Sound { by_pitch: [Int; 128] = [0; 128], by_role: [Int; 4] = [0; 4], has_tune: Bool = false }

fn hear_tune(arranged: [Part], opening: Opening) -> [Sound; song.length] {
  var heard = [Sound {}; song.length]
  for part in arranged {
    for step in 0..song.length {
      if part.is_on_tune(step) { heard[step].add_tune(opening, step, part.pitches[step]) }
    }
  }

  heard
}

fn hear_lower(edit heard: [Sound; song.length], opening: Opening, part: Part) {
  for step in 0..song.length {
    if not part.is_on_tune(step) { heard[step].add(opening, step, part.pitches[step]) }
  }
}

fn Sound.add_tune(edit self, opening: Opening, step: Step, sung: Pitch) {
  if @by_pitch[sung] == 0 { @add(opening, step, sung) }
  @has_tune = true
}

fn Sound.add(edit self, opening: Opening, step: Step, sung: Pitch) {
  role = song.role(opening, step, sung) else panic("every note that's sung is in its chord")
  @by_pitch[sung] += 1
  @by_role[Int(role)] += 1
}

fn Sound.has(self, role: Role) -> Bool { @by_role[Int(role)] > 0 }

// The third makes a chord warm, so it's wanted most, but it's the worst note to double.
table cost_of_role(role: Role, is_sung: Bool) -> Int {
  :third | false => -36
  :root  | false => -30
  :fifth | false => -22
  :color | false => -14
  :root  | true  => 0
  :fifth | true  => 3
  :third | true  => 9
  :color | true  => 60
}

// The bottom voice holds the root, or at a pinch the third.
table cost_at_bottom(role: Role) -> Int {
  :root  => 0
  :third => 34
  :fifth => 60
  :color => 500
}

fn Sound.cost(self, choice: Choice, seat: Seat, tune: Pitch) -> Int {
  if seat is :bottom { return cost_at_bottom(choice.role) }
  var cost = cost_of_role(choice.role, @has(choice.role)) + 24 * @by_pitch[choice.pitch]
  if choice.role is :color and not (@has(:root) and @has(:third) and @has(:fifth)) { cost += 60 }

  // Once the tune is abandoned, the top voice picks up what it can of it in a lower octave.
  if seat is :top and not @has_tune and (tune - choice.pitch) % octave == 0 { cost -= 55 }

  for other, voices in @by_pitch {
    if voices > 0 {
      cost += roughness(min(other, choice.pitch), (other - choice.pitch).abs())
    }
  }

  cost
}

// A semitone grates anywhere, and the lower an interval is, the wider it has to be to sound clear.
table roughness(lower: Pitch, semitones: Int) -> Int {
  _      | 1 or 13 => 200
  0..=56 | 2       => 90
  _      | 2       => 12
  0..=47 | 3..=6   => 50
  _      | _       => 0
}
