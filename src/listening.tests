// Measurements that stand in for ears. They know nothing of how the sound was made.
import math { tau }
import ./song { Step }

const rate = 44_100.0

// Returns a WAV file's sound in mono. Its header has to give the rate that's assumed here.
pub fn play(file: [u8]) -> List<F64> {
  expect file.starts_with("RIFF") and file.le16(22) == 2 and file.le16(34) == 16
  expect file.le32(24) is some(stated) and F64(stated) == rate
  List.filled_by((file.size - 44) / 4, at => {
    (sample_at(file, 44 + 4 * at) + sample_at(file, 46 + 4 * at)) / 2.0
  })
}

fn sample_at(file: [u8], offset: Int) -> F64 {
  F64(i16.wrap(file.le16(offset) else panic("the file is cut short"))) / 32_767.0
}

// Returns what's heard for `length` seconds, from `from` seconds after a note begins.
pub fn excerpt(samples: [F64], step: Step, from: F64, length: F64) -> [F64] {
  start = Int((song.onset(step) + from) * rate)
  samples[start..start + Int(length * rate)]
}

pub fn level(samples: [F64]) -> F64 { (samples.sum(x => x * x) / F64(samples.size)).sqrt() }

pub fn peak(samples: [F64]) -> F64 {
  var highest = 0.0
  for x in samples { highest = max(highest, x.abs()) }
  highest
}

// Returns the RMS level of a narrow band around one frequency.
pub fn level_at(samples: [F64], hertz: F64) -> F64 {
  var re = 0.0, im = 0.0
  for at, x in samples {
    window = 1.0 - (tau * F64(at) / F64(samples.size)).cos()
    re += window * x * (tau * hertz * F64(at) / rate).cos()
    im += window * x * (tau * hertz * F64(at) / rate).sin()
  }

  re.hypot(im) * 2.0.sqrt() / F64(samples.size)
}

// Returns the RMS level within about half a semitone of a note. A singer's vibrato strays out of
// `level_at`'s band, so this widens it by listening to 30 cycles at a time.
pub fn level_around(samples: [F64], note: F64) -> F64 {
  hertz = 440.0 * ((note - 69.0) / 12.0).exp2()
  span = Int(30.0 * rate / hertz)
  pieces = samples.size / span
  level(List.filled_by(pieces, at => level_at(samples[at * span..][..span], hertz)))
}

// A fourth difference keeps a click, but takes 1 kHz down by 92 dB and 4 kHz by 44 dB. A step of
// height h leaves a peak of 3h/16.
pub fn treble(samples: [F64]) -> List<F64> {
  List.filled_by(samples.size - 4, at => {
    x = samples[at..at + 5]
    (x[0] - 4.0 * x[1] + 6.0 * x[2] - 4.0 * x[3] + x[4]) / 16.0
  })
}

// Finds the pitch, from 65 to 1,100 Hz, by the shortest delay at which the sound repeats itself.
pub fn heard_pitch(samples: [F64]) -> F64? {
  span = samples.size - 700
  mismatch = List.filled_by(700, delay => {
    var sum = 0.0
    for at in 0..span { sum += (samples[at] - samples[at + delay]).powi(2) }
    sum
  })

  close = 0.2 * samples[..span].sum(x => x * x)
  for delay in 40..699 {
    (before, here, after) = (mismatch[delay - 1], mismatch[delay], mismatch[delay + 1])
    if here < close and here <= before and here < after {
      period = F64(delay) + 0.5 * (before - after) / (before - 2.0 * here + after)
      return 69.0 + 12.0 * (rate / period / 440.0).log2()
    }
  }

  none
}
