// Who is at the party: guests that the user describes, and guests that a seed invites.
import random
import ./pitch { Ceiling, Opening, Pitch, octave }
import ./song { Step }

// The kind of voice sets its timbre and its floor. How high it can go is the guest's own.
pub table Voice | floor: Pitch {
  bass          | 40  // E2
  tenor         | 47  // B2
  alto          | 53  // F3
  treble        | 57  // A3
}

// A low guest takes the tune an octave down.
pub data Guest { name: Text, ceiling: Ceiling, voice: Voice, is_low: Bool = false }

// However low their ceiling is, a guest has an octave under it.
pub fn Guest.floor(self) -> Pitch { min(@voice.floor, @ceiling - octave) }

// How many semitones the guest's own tune is under the upper octave.
fn Guest.shift(self) -> Int {
  if @is_low { octave } else { 0 }
}

// The guest's own tune, which is an octave down if they're low.
pub fn Guest.tune(self, opening: Opening, step: Step) -> Pitch {
  claim result == if @is_low { song.tune(opening, step) - 12 } else { song.tune(opening, step) }

  song.tune(opening, step) - @shift()
}

// The highest note of the upper octave that the guest can follow.
pub fn Guest.reach(self) -> Pitch {
  claim result == if @is_low { @ceiling + 12 } else { @ceiling }

  @ceiling + @shift()
}

// Everyone's own first note has to be C2 or above.
pub fn lowest_opening(party: [Guest]) -> Opening {
  if party.any(guest => guest.is_low) { 48 } else { 36 }
}

// Returns the party as it sings from this opening, in which those who come up are no longer low.
pub fn settle_octaves(party: [Guest], opening: Opening) -> List<Guest> {
  claim result.size == party.size
  claim every at, guest in party {
    (low_first_note, upper_leap) = (opening - 12, opening + 12)
    comes_up = (any other in party { not other.is_low })
      and low_first_note < guest.floor()
      and upper_leap <= guest.ceiling

    result[at] == Guest { ..guest, is_low: guest.is_low and not comes_up }
  }

  if party.all(guest => guest.is_low) { return party }  // There's nobody to join.
  party.map(guest => Guest { ..guest, is_low: guest.is_low and not guest.would_come_up(opening) })
}

// A guest who couldn't make the leap up there stays low. Otherwise they'd give up from this start
// and not from a higher one, and starting higher must never make anyone give up later.
fn Guest.would_come_up(self, opening: Opening) -> Bool {
  @tune(opening, 0) < @floor() and song.tune(opening, song.leap) <= @ceiling
}

// If a guest comes up, the very same party sings as if their `low` had been left off.
pub proof fn coming_up_is_leaving_low_off(party: [Guest], plain: [Guest], opening: Opening) {
  require plain.size == party.size
  claim if settle_octaves(party, opening) returns settled {
    if every at, guest in plain { guest == party[at] or guest == settled[at] } {
      settle_octaves(plain, opening) == settled
    }
  }
}

pub table Problem | message: LogLine {
  shape           | "write a guest as NAME:CEILING[:VOICE][:low], as in Ann:A4"
  name            | "a guest needs a name, with no control characters"
  ceiling         | "a ceiling is a note from C3 to C7, such as A4, F#4 or Bb4"
  voice           | "a voice is bass, tenor, alto or treble"
  low             | "low comes once, at the end, as in Dad:D4:low or Dad:D4:tenor:low"
}

// Reads NAME:CEILING[:VOICE][:low].
pub fn parse(text: Str) -> Guest {
  var fields = text.split(':').map(field => field.trim())
  is_low = fields.size > 2 and fields[fields.size - 1] == "low"
  if is_low { fields.truncate(fields.size - 1) }
  if fields.size > 2 and fields[2..].has("low") { fail Problem.low }
  if not 2 <= fields.size <= 3 { fail Problem.shape }
  name = fields[0]
  if name.is_blank() or name.char_list().any(c => c.is_unsafe_to_print()) { fail Problem.name }
  note = pitch.parse(fields[1]) else fail Problem.ceiling
  ceiling = Ceiling.of(note) else fail Problem.ceiling
  if fields.size == 2 {
    return Guest { name, ceiling, voice: likely_voice(ceiling), is_low }
  }

  voice = Voice.from_name(fields[2]) else fail Problem.voice
  Guest { name, ceiling, voice, is_low }
}

table likely_voice(ceiling: Ceiling) -> Voice {
  48..=65 => :bass
  66..=68 => :tenor
  69..=72 => :alto
  else    => :treble
}

// These are party singers, whose ceilings are near the top of a speaking voice. They're close
// together, which lets a unison last until the leap and then break all at once.
data Circle { voice: Voice, lowest: Ceiling, highest: Ceiling, names: Text }

const uncles = Circle {
  voice: :tenor,
  lowest: 71,
  highest: 75,
  names: "Uncle Bo, Uncle Lionel, Uncle Dev, Uncle Marco, Uncle Ike, Uncle Rufus",
}

const circles: List<Circle> = [
  Circle {
    voice: :bass,
    lowest: 65,
    highest: 68,
    names: "Grandpa Abe, Big Tom, Mr. Okafor, Old Henrik, Dad, Grandpa Luis",
  },
  Circle {
    voice: :alto,
    lowest: 68,
    highest: 71,
    names: "Aunt Bea, Grandma Rose, Mrs. Tanaka, Mom, Aunt Imelda, Nana Pearl",
  },
  Circle {
    voice: :treble,
    lowest: 69,
    highest: 71,
    names: "Little Mia, Cousin Priya, Young Ollie, Cousin Wren, Little Zeke, Cousin Ada",
  },
  Circle {
    voice: :tenor,
    lowest: 67,
    highest: 70,
    names: "Cousin Sam, Neighbor Ted, Cousin Yusuf, Godfather Lev, Dr. Finch, Cousin Joel",
  },
]

// The address book has room for one uncle, and six guests from each of the four circles.
pub type Invitations = Int where 0 <= it <= 25

// Goes through the address book, passing over the namesakes of guests who are already there. It
// invites fewer than `count` if the book runs out.
pub fn invite(seed: Int, count: Invitations, named: [Guest] = []) -> List<Guest> {
  var invited = address_book(seed)
  invited.retain(guest => not named.any(other => guest.name.equals_no_case_ascii(other.name)))
  invited.truncate(count)
  invited
}

// Lists an uncle, and then one guest from each circle in turn, so that a small party is mixed.
fn address_book(seed: Int) -> List<Guest> {
  var rng = random.new(seed)
  var book: List<Guest> = [gather(uncles, edit rng)[0]]
  gathered = circles.map(circle => gather(circle, edit rng))
  for seat in 0..gathered.sum(members => members.size) {
    book.push(gathered[seat % circles.size][seat / circles.size])
  }

  book
}

// Returns everyone in the circle, in a random order.
fn gather(circle: Circle, edit rng: random.Rng) -> List<Guest> {
  var members = circle.names.split(',').map(name => Guest {
    name: name.trim(),
    ceiling: rng.between(circle.lowest, circle.highest),
    voice: circle.voice,
  })

  rng.shuffle(edit members)
  members
}
