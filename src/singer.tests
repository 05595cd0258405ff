import ./guests { Guest }
import ./harmony
import ./parties { allowed_from }
import ./pitch { Opening }
import ./song

// Holds one note under a ceiling of A4, and returns four seconds from after it has settled.
fn hold(note: F64, seed: Int) -> List<Frame> {
  var rng = random.new(seed)
  intents = List.filled(5 * curves.frame_rate, Intent { pitch: note, loudness: 1.0 })
  copy perform(intents, 69, edit rng)[curves.frame_rate..]
}

fn mean(frames: [Frame], of: fn(Frame) -> F64) -> F64 { frames.sum(of) / F64(frames.size) }

fn unsteadiness(frames: [Frame]) -> F64 {
  center = mean(frames, frame => frame.pitch)
  mean(frames, frame => (frame.pitch - center).powi(2)).sqrt()
}

test "a comfortable note is in tune, alive and unstrained" (seed: Int) {
  frames = hold(60.0, seed)
  expect mean(frames, frame => frame.pitch).is_near(60.0, 0.08)
  expect 0.05 < unsteadiness(frames) < 0.2
  expect frames.all(frame => frame.strain == 0.0)
}

test "nearing the ceiling, the voice thins and wavers" (seed: Int) {
  easy = hold(60.0, seed)
  high = hold(68.0, seed)
  expect mean(high, frame => frame.loudness) < 0.75 * mean(easy, frame => frame.loudness)
  expect unsteadiness(high) > 1.3 * unsteadiness(easy)
}

// Returns how much the vibrato's dips differ from each other. Each fifth of a second has one.
fn unevenness(frames: [Frame]) -> F64 {
  dips = frames.chunks(curves.frame_rate / 5).map(piece => {
    piece.min_by(frame => frame.pitch) else panic("a chunk isn't empty")
  })

  unsteadiness(dips)
}

test "at the ceiling, the waver is uneven, and not just a wider vibrato" {
  easy = List.filled_by(20, seed => unevenness(hold(60.0, seed))).sum()
  high = List.filled_by(20, seed => unevenness(hold(69.0, seed))).sum()
  expect high > 2.0 * easy
}

test "the strain grows with each semitone toward the ceiling" (seed: Int) {
  strains = [65.0, 66.0, 67.0, 68.0, 69.0].map(note => mean(hold(note, seed), each => each.strain))
  expect strains[0] == 0.0 and strains[4] == 1.0
  for at in 1..strains.size { expect strains[at] > strains[at - 1] + 0.1 }
}

test "a note at the ceiling is only a little flat, and one above it isn't reached" (seed: Int) {
  expect 68.75 < mean(hold(69.0, seed), frame => frame.pitch) < 69.0
  expect hold(81.0, seed).all(frame => frame.pitch <= 69.0)
}

// The last guest in the party reaches every note of their part, and nothing in their voice jumps.
fn check_last_singer(party: [Guest], opening: Opening, seed: Int, loudness_step: F64) {
  var rng = random.new(seed)
  (arranged, last) = (harmony.arrange(party, opening), party.size - 1)
  frames = perform(phrasing.plan(arranged, last, edit rng), party[last].ceiling, edit rng)
  for step, note in song.notes {
    frame = frames[curves.frame_at(song.onset(step) + 0.88 * note.seconds)]
    expect frame.pitch.is_near(F64(arranged[last].pitches[step]), 0.9) and frame.loudness > 0.05
  }

  for at in 1..frames.size {
    expect frames[at].pitch.is_near(frames[at - 1].pitch, 0.8)
    expect frames[at].loudness.is_near(frames[at - 1].loudness, loudness_step)
    expect frames[at].air.is_near(frames[at - 1].air, 0.02)
    expect frames[at].openness.is_near(frames[at - 1].openness, 0.05)
    expect frames[at].strain.is_near(frames[at - 1].strain, 0.25)
  }
}

test "any guest, alone or in a party, reaches their notes and moves smoothly" (
  guest: Guest,
  others: guests.Invitations,
  opening: Opening,
  seed: Int,
) {
  alone = allowed_from(opening, [guest])
  check_last_singer(alone, opening, seed, loudness_step: 0.05)

  // In a party they may come in late, or sing out. Someone who sings out is up to 2.2 times as
  // loud, and their attack is steeper to match.
  check_last_singer(guests.invite(seed, others) + alone, opening, seed, loudness_step: 2.2 * 0.05)
}

test "the mouth opens to the vowel that's meant" (seed: Int) {
  for openness in [0.0, 0.5, 1.0] {
    var rng = random.new(seed)
    intents = List.filled(curves.frame_rate, Intent { pitch: 60.0, loudness: 1.0, openness })
    expect perform(intents, 69, edit rng)[curves.frame_rate / 2].openness.is_near(openness, 0.01)
  }
}
