import ./listening { heard_pitch, level, level_at, peak, treble }

const easy = Frame { pitch: 57.0, loudness: 1.0, openness: 0.5, air: 0.0, strain: 0.0 }

// Returns a fifth of a second of one frame, from after it has begun.
fn steady(frame: Frame, voice: Voice) -> List<F64> {
  var rng = random.new(1)
  copy render(List.filled(80, frame), voice, edit rng)[10 * samples_per_frame..]
}

test "a frame is a whole number of samples" {
  expect samples_per_frame * curves.frame_rate == sample_rate
}

test "every voice and vowel sounds at its frame's pitch" {
  frame = Frame { ..easy, pitch: each(41.0, 60.5, 79.0), openness: each(0.0, 1.0) }
  heard = heard_pitch(steady(frame, each(Voice.all))[..2000]) else panic("it has no pitch")
  expect heard.is_near(frame.pitch, 0.05)
}

test "no note jumps out or is harsh, from the lowest to the highest" {
  voice = each(Voice.all)
  openness = each(0.0, 0.5, 1.0)
  strain = each(0.0, 1.0)
  for note in 23..=96 {
    samples = steady(Frame { ..easy, pitch: F64(note), openness, strain }, voice)
    expect level(samples).is_near(1.0, 0.1)
    expect level(treble(samples)) < 0.002
  }
}

test "an ah is strong near 700 Hz, where an oo is weak" {
  low = Frame { ..easy, pitch: 45.0 }
  open = level_at(steady(Frame { ..low, openness: 1.0 }, :tenor), 660.0)
  closed = level_at(steady(Frame { ..low, openness: 0.0 }, :tenor), 660.0)
  expect open > 3.0 * closed
}

// Returns the frequency at the center of a low note's power.
fn center_of(samples: [F64]) -> F64 {
  harmonics = List.filled_by(20, at => 110.0 * F64(at + 1))
  harmonics.sum(hertz => hertz * level_at(samples, hertz).powi(2))
    / harmonics.sum(hertz => level_at(samples, hertz).powi(2))
}

test "on the same note, each kind of voice is brighter than the one below it" {
  open = Frame { ..easy, pitch: 45.0, openness: 1.0 }
  centers = Voice.all.map(voice => center_of(steady(open, voice)))
  for at in 1..centers.size { expect centers[at] > centers[at - 1] }
}

test "strain takes the body out of a note" {
  open = Frame { ..easy, openness: 1.0 }
  thin = Frame { ..open, strain: 1.0 }
  expect level_at(steady(thin, :alto), 220.0) < 0.7 * level_at(steady(open, :alto), 220.0)
}

test "a tone has some breath between its harmonics, and a strained one has twice as much" {
  voice = each(Voice.all)
  airs = [0.0, 1.0].map(strain => {
    samples = steady(Frame { ..easy, strain }, voice)
    level(List.filled_by(10, at => level_at(samples, 220.0 * (F64(at) + 1.5))))
  })

  expect 0.0005 < airs[0] < 0.01
  expect airs[1] > 2.0 * airs[0]
}

test "a breath can be heard, and has no pitch" {
  samples = steady(Frame { ..easy, loudness: 0.0, air: 1.0, openness: 1.0 }, each(Voice.all))
  expect 0.7 < level(samples) < 1.4
  expect heard_pitch(samples[..2000]) is none
}

test "silence is silent" {
  expect peak(steady(Frame { ..easy, loudness: 0.0 }, :bass)) == 0.0
}
