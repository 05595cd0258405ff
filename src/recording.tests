import ./guests
import ./harmony
import ./listening { excerpt, heard_pitch, level, level_around, level_at, peak, treble }
import ./parties { allowed_from, party_of }
import ./pitch { Opening }
import ./song

fn mono(mix: [Stereo]) -> List<F64> { mix.map(pair => (pair.left + pair.right) / 2.0) }

test "a voice is heard on each note of its part, and never above its ceiling" {
  set_time_limit(120s)
  arranged = harmony.arrange(party_of("Bea:G4"), 60)
  samples = sing(arranged, 0, 1)
  for step, note in song.notes {
    heard = heard_pitch(excerpt(samples, step, 0.75 * note.seconds, 0.04)) else panic("no pitch")
    expect heard.is_near(F64(arranged[0].pitches[step]), 0.6)
  }

  // She's at her ceiling for all of the second "to", and while she tries for the leap.
  step = each(10, song.leap)
  for moment in 0..30 {
    heard = heard_pitch(excerpt(samples, step, 0.2 + 0.01 * F64(moment), 0.03))
    expect heard is some(note) and 66.0 < note <= 67.0
  }
}

test "in a party, each voice clings to its own ceiling before it lands" {
  set_time_limit(120s)
  arranged = harmony.arrange(party_of("Bea:A4 Bo:D5:tenor Ted:G4 Mia:B4"), 60)
  (at, ceiling) = each((0, 69.0), (2, 67.0), (3, 71.0))
  samples = sing(arranged, at, 1)
  for moment in 0..20 {
    heard = heard_pitch(excerpt(samples, song.leap, 0.25 + 0.01 * F64(moment), 0.03))
    expect heard is some(note) and ceiling - 1.0 < note <= ceiling
  }

  landing = heard_pitch(excerpt(samples, song.leap, 2.2, 0.04)) else panic("no pitch")
  expect landing.is_near(F64(arranged[at].pitches[song.leap]), 0.4)
}

// The claims stop at the frames. This is about what a listener hears: a note that's right at the
// ceiling, where a slip of a few cents would cross it.
test "a voice that's lower than the starter's wavers under its own ceiling" {
  set_time_limit(120s)
  samples = sing(harmony.arrange(party_of("Bo:G5:tenor Mia:C5"), 60), 1, 1)
  heard = List.filled_by(60, moment => {
    heard_pitch(excerpt(samples, song.leap, 0.6 + 0.02 * F64(moment), 0.03)) else panic("no pitch")
  })

  expect heard.all(note => 71.0 < note <= 72.0)
  expect heard.any(note => note < 71.7) and heard.any(note => note > 71.9)
}

// The seed and the notes are the same, so only the ceiling differs.
test "a note at the ceiling is heard as softer, thinner and breathier than with room to spare" {
  set_time_limit(120s)
  seed = each(1, 2)
  takes = ["Bea:C6:alto", "Bea:A4:alto"].map(guest => {
    copy excerpt(sing(harmony.arrange(party_of(guest), 57), 0, seed), song.leap, 0.6, 1.8)
  })

  // The note is A4. Its first overtone is an octave up, and between the two there's only breath.
  levels = takes.map(sound => level(sound))
  bodies = takes.map(sound => level_around(sound, 69.0) / level_around(sound, 81.0))
  airs = takes.map(sound => level_around(sound, 76.0) / level(sound))
  expect levels[1] < 0.7 * levels[0]
  expect bodies[1] < 0.7 * bodies[0]
  expect airs[1] > 1.7 * airs[0]
}

test "at the leap there's a breath, and then every part can be heard" {
  set_time_limit(120s)
  arranged = harmony.arrange(party_of("Bo:D5:tenor Abe:F4 Bea:A4 Mia:B4"), 60)
  samples = mono(record(arranged, 1))
  breath = excerpt(samples, song.leap, -0.4, 0.2)
  chord = excerpt(samples, song.leap, 2.0, 0.2)
  expect heard_pitch(breath[..2000]) is none
  expect 0.1 < level(breath) / level(chord) < 0.4
  for part in arranged {
    expect level_at(chord, pitch.hertz(F64(part.pitches[song.leap]))) > 0.1 * level(chord)
  }
}

// Adds the voices up one at a time, with no groups, and leaves the level as it comes.
fn plain_mix(arranged: [Part], seed: Int) -> List<Stereo> {
  var mix = List<Stereo>()
  for at in 0..arranged.size {
    samples = sing(arranged, at, seed)
    mix.grow_to(samples.size, Stereo {})
    angle = pi / 4.0 * position(at, arranged.size)
    left = (angle.cos() - angle.sin()) / 2.0.sqrt()
    right = (angle.cos() + angle.sin()) / 2.0.sqrt()
    for moment, edit pair in mix {
      pair.left += left * samples[moment]
      pair.right += right * samples[moment]
    }
  }

  room.add_echoes(edit mix)
  mix
}

// There are more guests than groups, so that some of them share one.
test "a recording is every guest once, each in their place, in the room" {
  set_time_limit(120s)
  arranged = harmony.arrange(guests.invite(4, groups + 1), 61)
  (mix, plain) = (record(arranged, 7), plain_mix(arranged, 7))
  gain = 0.6 / max(peak(plain.map(pair => pair.left)), peak(plain.map(pair => pair.right)))
  expect mix.size == plain.size
  expect peak(List.filled_by(mix.size, at => mix[at].left - gain * plain[at].left)) < 1e-9
  expect peak(List.filled_by(mix.size, at => mix[at].right - gain * plain[at].right)) < 1e-9
}

test "two guests who are alike still sing as two people, and a seed changes both" {
  set_time_limit(120s)
  arranged = harmony.arrange(party_of("Bo:D5 Ann:A4 Ann:A4"), 55)
  takes = [(1, 1), (2, 1), (1, 2)].map(((at, seed)) => {
    copy excerpt(sing(arranged, at, seed), song.leap, 0.0, 3.0)
  })

  for other in takes[1..] {
    difference = List.filled_by(other.size, at => other[at] - takes[0][at])
    expect level(difference) > level(other)
  }
}

test "a recording has no clicks, doesn't clip, and begins and ends in silence" {
  set_time_limit(120s)
  mix = record(harmony.arrange(party_of("Abe:C3 Bea:A4 Mia:C7"), each(36, 62, 96)), 2)
  for samples in [mix.map(pair => pair.left), mix.map(pair => pair.right)] {
    expect 0.3 < peak(samples) < 0.61
    expect peak(treble(samples)) < 0.001
    expect peak(samples[..100]) < 1e-5 and peak(samples[samples.size - 100..]) < 1e-5
  }
}

test "no guest clicks, whatever their voice, the opening and the seed" (
  guest: guests.Guest,
  opening: Opening,
  seed: Int,
) {
  set_time_limit(120s)

  // Alone and with no room, there's nothing to hide a click behind.
  samples = sing(harmony.arrange(allowed_from(opening, [guest]), opening), 0, seed)
  expect peak(treble(samples)) < 0.001 * peak(samples) / peak_level
}

test "everyone has a place of their own in front of the listener" {
  size = each(1, 2, 3, 8, 25)
  places = List.filled_by(size, at => position(at, size))
  expect places.all(place => place.abs() < 0.7 and places.count(other => other == place) == 1)
}
