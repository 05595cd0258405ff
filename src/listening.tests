// Measurements that stand in for ears. They know nothing of how the sound was made.
import math { tau }

const rate = 44_100.0

pub fn level(samples: [F64]) -> F64 { (samples.sum(x => x * x) / F64(samples.size)).sqrt() }

pub fn peak(samples: [F64]) -> F64 {
  var highest = 0.0
  for x in samples { highest = max(highest, x.abs()) }
  highest
}

// Returns the RMS level of a narrow band around one frequency.
pub fn level_at(samples: [F64], hertz: F64) -> F64 {
  var re = 0.0, im = 0.0
  for at, x in samples {
    window = 1.0 - (tau * F64(at) / F64(samples.size)).cos()
    re += window * x * (tau * hertz * F64(at) / rate).cos()
    im += window * x * (tau * hertz * F64(at) / rate).sin()
  }

  re.hypot(im) * 2.0.sqrt() / F64(samples.size)
}

// A fourth difference keeps a click, but takes 1 kHz down by 92 dB and 4 kHz by 44 dB. A step of
// height h leaves a peak of 3h/16.
pub fn treble(samples: [F64]) -> List<F64> {
  List.filled_by(samples.size - 4, at => {
    x = samples[at..at + 5]
    (x[0] - 4.0 * x[1] + 6.0 * x[2] - 4.0 * x[3] + x[4]) / 16.0
  })
}

// Finds the pitch, from 65 to 1,100 Hz, by the shortest delay at which the sound repeats itself.
pub fn heard_pitch(samples: [F64]) -> F64? {
  span = samples.size - 700
  mismatch = List.filled_by(700, delay => {
    var sum = 0.0
    for at in 0..span { sum += (samples[at] - samples[at + delay]).powi(2) }
    sum
  })

  close = 0.2 * samples[..span].sum(x => x * x)
  for delay in 40..699 {
    (before, here, after) = (mismatch[delay - 1], mismatch[delay], mismatch[delay + 1])
    if here < close and here <= before and here < after {
      period = F64(delay) + 0.5 * (before - after) / (before - 2.0 * here + after)
      return 69.0 + 12.0 * (rate / period / 440.0).log2()
    }
  }

  none
}
