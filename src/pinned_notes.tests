// Checksums of the notes that parties sing, so that no note moves by accident. They aren't rules,
// and each says since when it has held.
//
// If one fails and you didn't mean to change the harmony, the change has a bug. If you did, as with
// a new price in the taste, see that the other tests pass and that these notes were meant to move.
// Then put in the new checksum and its date, and say why in the commit.
import ./bass_line
import ./guests
import ./harmony { arrange }
import ./parties { family, from_usual_start, party_of }
import ./parts { Part }
import ./song

// Each number has to be under the base.
fn checksum(numbers: [Int], base: Int = 128) -> Int {
  var sum = 0
  for number in numbers { sum = (sum * base + number) % 1_000_000_007 }
  sum
}

fn notes_of(arranged: [Part]) -> List<Int> {
  arranged.flat_map(part => part.pitches.map(sung => Int(sung)))
}

// Since 96c6c08 of 2027-01-06, which brought in the floors. Nobody's floor here is less than two
// octaves under their ceiling, and some are exactly that.
test "guests whose floors are out of the way sing their pinned notes, from every start" {
  party = party_of("A:C6:bass B:B4:tenor C:A5:treble D:E4:bass E:F5:alto F:B4:bass")
  var notes = List<Int>()
  for first in 0..party.size {
    for opening in 36..=96 { notes.append(notes_of(arrange(party[first..], opening))) }
  }

  expect checksum(notes) == 402_791_999
}

// Since 2a4377e of 2027-01-07, which kept the lower parts clear of the bass line.
test "invited parties sing their pinned notes, from every start" {
  var notes = List<Int>()
  for seed in 1..=12 {
    for opening in 36..=96 {
      notes.append(notes_of(arrange(guests.invite(seed, seed), opening)))
    }
  }

  expect checksum(notes) == 718_555_225
}

// Since c6bef9e of 2027-01-07. The owner asked that work on the other parts leave this line alone.
test "the bass line has its pinned singers and notes, from every start" {
  var line = List<Int>()
  for seed in 1..=25 {
    party = guests.invite(seed, seed) + family[..seed % 7]
    for opening in 48..=96 {
      arranged = arrange(party, opening)
      for step in 0..song.length {
        holder = bass_line.find_holder(arranged, step) else continue
        line.push(holder * 128 + arranged[holder].pitches[step])
      }
    }
  }

  expect checksum(line, base: 32 * 128) == 100_930_527
}

// Since c6bef9e of 2027-01-07. If these notes move, check the examples in README.md too.
test "the default party and the family sing their pinned notes" {
  notes = notes_of(from_usual_start(guests.invite(1, 8)) + from_usual_start(family))
  expect checksum(notes) == 412_169_556
}
