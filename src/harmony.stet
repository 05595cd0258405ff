// How the lower parts settle into harmony. Each guest listens to those who have already chosen, and
// takes a nearby note that the chord is missing, keeping clear of the low tune and the bass line.
// parts.stet has the rules on which notes a guest may sing at all.
part harmony_proofs

import ./bass_line { has_bass_line }
import ./guests { Guest }
import ./parts { Choice, Part }
import ./pitch { Opening, Pitch, octave }
import ./song { Role, Step }
import ./turns { Rank, Turn, has_turn, list_turns }

// Where a guest sits among the lower parts.
type Seat = bottom | top | middle

// Returns the parts in the order of the guests.
pub fn arrange(party: [Guest], opening: Opening) -> List<Part> {
  require opening >= guests.lowest_opening(party)
  claim result.size == party.size
  claim every at, part in result { part.guest == party[at] and part.opening == opening }

  // Everyone else on a lower part keeps as clear as they can of the low tune and the bass line.
  claim every step in 0..song.length {
    low_tune = low_tune_of(result, opening, step)
    every holder in 0..result.size {
      every at, part in result {
        if has_bass_line(result, holder, step) and at != holder {
          keeps_clear(part, step, low_tune, result[holder].pitches[step])
        }
      }
    }
  }

  var arranged = party.map(guest => sing_alone(guest, opening))
  holders = bass_line.find_holders(arranged)
  turns = list_turns(arranged, holders)
  var heard = hear_tune(arranged, opening)
  spec alone = arranged
  for done, turn in turns {
    invariant has_same_escapes(arranged, alone)
    invariant every step, sound in heard { sound.low_tune == low_tune_of(alone, opening, step) }

    // The bass note is heard once its singer has had their turn, and the others keep clear of it.
    invariant every step, sound in heard {
      if holders[step] is some(holder) and has_turn(turns, done, holder) {
        sound.bass == arranged[holder].pitches[step]
      } else {
        sound.bass is none
      }
    }

    invariant every step, sound in heard {
      every past in turns[..done] {
        if holders[step] is some(holder) and holder != past.at {
          keeps_clear(arranged[past.at], step, sound.low_tune, arranged[holder].pitches[step])
        }
      }
    }

    part = take_turn(turn, party[turn.at], opening, holders, heard)
    prove part.escape == alone[turn.at].escape
    hear_lower(edit heard, opening, part)
    arranged[turn.at] = part
  }

  // Nobody's escape has moved, so the low tune and the bass line are where they were found.
  prove every step in 0..song.length {
    low_tune_of(arranged, opening, step) == low_tune_of(alone, opening, step)
  }

  prove every step in 0..song.length {
    every at in 0..party.size {
      if has_bass_line(arranged, at, step) { holders[step] == at }
    }
  }

  arranged
}

// The guest is on the tune, or no note that they're allowed does better by the three steps in
// NOTES.md. Tuples compare in order, so an earlier step always outweighs a later one.
spec fn keeps_clear(part: Part, step: Step, low_tune: Int?, bass: Int) -> Bool {
  sung = part.pitches[step]
  part.is_on_tune(step) or every other: Pitch {
    if part.allows(step, other) {
      (blurs(sung, low_tune), sung < bass, is_close_and_low(sung, bass))
        <= (blurs(other, low_tune), other < bass, is_close_and_low(other, bass))
    }
  }
}

spec fn is_close_and_low(one: Int, other: Int) -> Bool {
  one != other and (one - other).abs() < 7 and min(one, other) < 48
}

// Of these seconds only 2 can happen, as parts.no_two_parts_grate shows.
spec fn blurs(sung: Int, low_tune: Int?) -> Bool {
  low_tune is some(low) and (is_close_and_low(sung, low) or (sung - low).abs() is 1 | 2 | 13)
}

spec fn low_tune_of(arranged: [Part], opening: Opening, step: Step) -> Int? {
  is_sung = any part in arranged { part.guest.is_low and part.is_on_tune(step) }
  is_all_low = every part in arranged { part.guest.is_low }
  if is_sung and not is_all_low { song.tune(opening, step) - 12 } else { none }
}

spec fn has_same_escapes(one: [Part], other: [Part]) -> Bool {
  one.size == other.size and every at in 0..one.size {
    one[at].guest == other[at].guest
      and one[at].opening == other[at].opening
      and one[at].escape == other[at].escape
  }
}

// Everyone starts out with a part that ignores the others.
fn sing_alone(guest: Guest, opening: Opening) -> Part {
  claim result.guest == guest and result.opening == opening

  parts.sing(guest, opening, _ => 0)
}

fn take_turn(
  turn: Turn,
  guest: Guest,
  opening: Opening,
  holders: [Int?],
  heard: [Sound; song.length],
) -> Part {
  require holders.size == song.length
  claim result.guest == guest and result.opening == opening
  claim every step, sound in heard {
    if holders[step] != turn.at and sound.bass is some(bass) {
      keeps_clear(result, step, sound.low_tune, bass)
    }
  }

  upper_seat: Seat = if turn.rank.from_bottom == turn.rank.count - 1 { :top } else { :middle }
  parts.sing(guest, opening, choice => {
    seat: Seat = if holders[choice.step] == turn.at { :bottom } else { upper_seat }
    taste = effort(choice, home_of(guest, seat, turn.rank))
      + heard[choice.step].cost(choice, seat, song.tune(opening, choice.step))

    (heard[choice.step].faults(choice, seat), taste)
  })
}

// The bottom voice is at home in the middle of its lowest octave, where there's a root nearby.
// Similar ceilings would huddle together, so the others' homes are spread out by rank.
fn home_of(guest: Guest, seat: Seat, rank: Rank) -> Int {
  lowest = parts.lowest_comfortable(guest)
  if seat is :bottom { return lowest + 5 }
  max(guest.ceiling - 16 + octave * rank.from_bottom / (rank.count - 1), lowest)
}

// A singer likes small steps, and to stay near home.
fn effort(choice: Choice, home: Int) -> Int {
  from_home = choice.pitch - home
  stride = if choice.is_landing { 0 } else { (choice.pitch - choice.previous).abs() }
  from_home * from_home / 3 + 2 * stride
}

// What's being sung on one step so far. However many guests have the tune, it counts as one voice
// in each octave.
type Sound {
  by_pitch: [Int; 128] = [0; 128],
  by_role: [Int; 4] = [0; 4],
  has_tune: Bool = false,
  low_tune: Pitch? = none,  // A party that's all low has none, since it's just a lower party.
  bass: Pitch? = none,      // The bass line's note. The low tune may be under it.
}

fn hear_tune(arranged: [Part], opening: Opening) -> [Sound; song.length] {
  proved require every part in arranged { part.opening == opening }
  claim every step, sound in result {
    sound.bass is none and sound.low_tune == low_tune_of(arranged, opening, step)
  }

  is_all_low = arranged.all(part => part.guest.is_low)
  var heard = [Sound {}; song.length]
  for step in 0..song.length {
    var sound = Sound {}
    for at, part in arranged {
      spec is_sung = any past in arranged[..at] { past.guest.is_low and past.is_on_tune(step) }

      invariant sound.low_tune
        == if is_sung and not is_all_low { some(song.tune(opening, step) - 12) } else { none }

      if not part.is_on_tune(step) { continue }
      sound.add_tune(opening, step, part.pitches[step])
      if part.guest.is_low and not is_all_low { sound.low_tune = part.pitches[step] }
    }

    heard[step] = sound
  }

  heard
}

fn hear_lower(edit heard: [Sound; song.length], opening: Opening, part: Part) {
  claim every step, before in old heard {
    is_first = before.bass is none and not part.is_on_tune(step)
    heard[step].low_tune == before.low_tune
      and heard[step].bass == if is_first { some(part.pitches[step]) } else { before.bass }
  }

  for step in 0..song.length {
    if not part.is_on_tune(step) { heard[step].add_lower(opening, step, part.pitches[step]) }
  }
}

fn Sound.add_tune(edit self, opening: Opening, step: Step, sung: Pitch) {
  if @by_pitch[sung] == 0 { @add(opening, step, sung) }
  @has_tune = true
}

fn Sound.add_lower(edit self, opening: Opening, step: Step, sung: Pitch) {
  @add(opening, step, sung)
  if @bass is none { @bass = sung }  // Whoever has the bass line chooses first.
}

fn Sound.add(edit self, opening: Opening, step: Step, sung: Pitch) {
  role = song.role(opening, step, sung) else panic("every note that's sung is in its chord")
  @by_pitch[sung] += 1
  @by_role[Int(role)] += 1
}

fn Sound.has(self, role: Role) -> Bool { @by_role[Int(role)] > 0 }

// The third makes a chord warm, so it's wanted most, but it's the worst note to double.
table cost_of_role(role: Role, is_sung: Bool) -> Int {
  :third | false => -36
  :root  | false => -30
  :fifth | false => -22
  :color | false => -14
  :root  | true  => 0
  :fifth | true  => 3
  :third | true  => 9
  :color | true  => 60
}

// The bottom voice holds the root, or at a pinch the third.
table cost_at_bottom(role: Role) -> Int {
  :root  => 0
  :third => 34
  :fifth => 60
  :color => 500
}

// What's wrong with a note, worst first. These are compared in order, and before any taste, so a
// guest only accepts a fault if every note that's left has it.
type Faults { muddies_low_tune: Bool, is_under_bass: Bool, muddies_bass: Bool }

Faults is Ordered

fn Sound.faults(self, choice: Choice, seat: Seat) -> Faults {
  sung = choice.pitch
  Faults {
    muddies_low_tune: @muddies_low_tune(choice, seat),
    is_under_bass: @bass is some(bass) and sung < bass,
    muddies_bass: @bass is some(bass) and min(sung, bass) < 48 and 0 < (sung - bass).abs() < 7,
  }
}

// The low tune runs among the lower parts, where a rough interval would blur it. The bass line may
// still land on its root.
fn Sound.muddies_low_tune(self, choice: Choice, seat: Seat) -> Bool {
  low = @low_tune else return false
  if seat is :bottom and choice.is_landing and choice.role is :root { return false }
  roughness(min(low, choice.pitch), (low - choice.pitch).abs()) > 0
}

fn Sound.cost(self, choice: Choice, seat: Seat, tune: Pitch) -> Int {
  if seat is :bottom { return cost_at_bottom(choice.role) }
  var cost = cost_of_role(choice.role, @has(choice.role)) + 24 * @by_pitch[choice.pitch]
  if choice.role is :color and not (@has(:root) and @has(:third) and @has(:fifth)) { cost += 60 }

  // Once the tune is abandoned, the top voice picks up what it can of it in a lower octave.
  if seat is :top and not @has_tune and (tune - choice.pitch) % octave == 0 { cost -= 55 }

  for other, voices in @by_pitch {
    if voices > 0 {
      cost += roughness(min(other, choice.pitch), (other - choice.pitch).abs())
    }
  }

  cost
}

// A semitone grates anywhere, and the lower an interval is, the wider it has to be to sound clear.
table roughness(lower: Pitch, semitones: Int) -> Int {
  _      | 1 or 13 => 200
  0..=56 | 2       => 90
  _      | 2       => 12
  0..=47 | 3..=6   => 50
  _      | _       => 0
}
