// Turns a singer's frames into sound. The tone is a sum of harmonics, shaped by the formants of a
// vowel, so it has nothing high enough to alias or to sound harsh. The breath is noise, passed
// through the same formants.
import math { pi, tau }
import random
import ./curves { blend, ease, pick }
import ./guests { Voice }
import ./pitch
import ./singer { Frame }

pub const sample_rate = 44_100
pub const samples_per_frame = sample_rate / curves.frame_rate

data Timbre {
  smallness: F64,   // A smaller head has higher formants.
  brightness: F64,  // The frequency above which the vocal folds give less and less.
  breathiness: F64,
}

table usual_timbre(voice: Voice) -> Timbre {
  :bass   => Timbre { smallness: 0.95, brightness: 1400.0, breathiness: 0.035 }
  :tenor  => Timbre { smallness: 1.02, brightness: 1600.0, breathiness: 0.04 }
  :alto   => Timbre { smallness: 1.14, brightness: 1500.0, breathiness: 0.055 }
  :treble => Timbre { smallness: 1.26, brightness: 1800.0, breathiness: 0.065 }
}

// Returns samples whose RMS level is about the frames' loudness.
pub fn render(frames: [Frame], voice: Voice, edit rng: random.Rng) -> List<F64> {
  usual = usual_timbre(voice)
  timbre = Timbre {
    smallness: usual.smallness * pick(edit rng, 0.96, 1.04),
    brightness: usual.brightness * pick(edit rng, 0.8, 1.2),
    breathiness: usual.breathiness * pick(edit rng, 0.8, 1.3),
  }

  var samples = List<F64>(), breath = Breath {}, phase = rng.float()
  var before = Sound { hertz: 0.0, harmonics: [], air: 0.0, aspiration: 0.0 }
  for frame in frames {
    formants = formants_of(frame, timbre)
    now = sound_of(frame, formants, timbre)
    breath.tune(formants)

    // Everything fades from the last frame to this one, and the phase carries on, so no step is
    // heard.
    for at in 0..samples_per_frame {
      along = F64(at + 1) / F64(samples_per_frame)
      phase += blend(before.hertz, now.hertz, along) / F64(sample_rate)
      phase -= phase.floor()
      turn = Complex { re: (tau * phase).cos(), im: (tau * phase).sin() }
      tone = blend(add_up(before.harmonics, turn), add_up(now.harmonics, turn), along)

      // Air that leaks through singing folds pulses with them, which fuses it with the tone.
      leak = blend(before.aspiration, now.aspiration, along) * (1.0 + 0.6 * turn.re)
      samples.push(tone + (blend(before.air, now.air, along) + leak) * breath.next(edit rng))
    }

    before = now
  }

  samples
}

// The lowest five formants of a man's vowels, and their bandwidths, in hertz.
type Formants = [F64; 5]
const oo: Formants = [330.0, 780.0, 2350.0, 3300.0, 4200.0]
const oh: Formants = [460.0, 860.0, 2480.0, 3300.0, 4200.0]
const ah: Formants = [680.0, 1120.0, 2560.0, 3350.0, 4200.0]
const bandwidths: Formants = [110.0, 130.0, 200.0, 280.0, 350.0]

fn formants_of(frame: Frame, timbre: Timbre) -> Formants {
  var formants = oo
  for at, edit formant in formants {
    formant = timbre.smallness
      * if frame.openness < 0.5 {
        blend(oo[at], oh[at], 2.0 * frame.openness)
      } else {
        blend(oh[at], ah[at], 2.0 * frame.openness - 1.0)
      }
  }

  // On a high note, a singer drops their jaw to keep the first formant above the pitch.
  formants[0] = (formants[0].powi(6) + (1.1 * pitch.hertz(frame.pitch)).powi(6)).pow(1.0 / 6.0)
  formants
}

data Sound { hertz: F64, harmonics: List<Complex>, air: F64, aspiration: F64 }

// Harmonics fade out between these frequencies.
const fading_hertz = 3800.0
const highest_hertz = 5400.0

// This is far below what 16 bits can hold, and saves working out the tone of a silence.
const inaudible = 1e-7

fn sound_of(frame: Frame, formants: Formants, timbre: Timbre) -> Sound {
  hertz = pitch.hertz(frame.pitch)
  count = if frame.loudness < inaudible { 0 } else { Int(highest_hertz / hertz) }

  // A very high voice is nearly a pure tone. With its overtones it would shriek.
  overtones = blend(1.0, 0.08, ease(frame.pitch, 68.0, 90.0))
  var harmonics = List.filled_by(count, at => {
    number = F64(at + 1)

    // A soft voice is mostly its fundamental, and a strained one sounds thin because it loses that.
    body = if at == 0 { blend(1.4, 0.75, frame.strain) } else { overtones / number }
    fade = 1.0 - ease(number * hertz, fading_hertz, highest_hertz)
    response(number * hertz, formants, timbre).scaled(body * fade)
  })

  // Without this, a harmonic that happened to hit a formant would make its note jump out.
  level = (harmonics.sum(harmonic => harmonic.power()) / 2.0).sqrt()
  for edit harmonic in harmonics { harmonic = harmonic.scaled(frame.loudness / level) }

  aspiration = frame.loudness * timbre.breathiness * (1.0 + 1.2 * frame.strain)
  Sound { hertz, harmonics, air: frame.air, aspiration }
}

// Returns the gain and phase that the folds and the mouth give a frequency. Their natural phases
// keep a low voice from buzzing.
fn response(hertz: F64, formants: Formants, timbre: Timbre) -> Complex {
  var damping = Complex { re: 1.0, im: hertz / timbre.brightness }
  for at, formant in formants {
    ratio = hertz / formant
    damping =
      damping.times(Complex { re: 1.0 - ratio * ratio, im: ratio * bandwidths[at] / formant })
  }

  // This stands in for the formants above the fifth, without which the voice would be muffled.
  lift = (0.05 * (hertz / (500.0 * timbre.smallness)).powi(2)).exp()
  Complex { re: damping.re, im: -damping.im }.scaled(lift / damping.power())
}

// The nth harmonic turns n times as fast as the fundamental, so their sum is a polynomial in
// `turn`.
fn add_up(harmonics: [Complex], turn: Complex) -> F64 {
  var sum = Complex { re: 0.0, im: 0.0 }
  for _, harmonic in reverse harmonics {
    sum = Complex { re: sum.re + harmonic.re, im: sum.im + harmonic.im }.times(turn)
  }

  sum.im
}

data Complex { re: F64, im: F64 }

fn Complex.times(self, other: Complex) -> Complex {
  Complex { re: @re * other.re - @im * other.im, im: @re * other.im + @im * other.re }
}

fn Complex.scaled(self, by: F64) -> Complex { Complex { re: @re * by, im: @im * by } }
fn Complex.power(self) -> F64 { @re * @re + @im * @im }

// Noise in the shape of a vowel, with an RMS level of about 1.
type Breath { bands: [Band; 4] = [Band {}; 4], softened: [F64; 2] = [0.0; 2] }

// The signs alternate so that neighboring bands don't cancel between their peaks.
const band_gains: [F64; 4] = [7.0, -8.0, 4.0, -2.5]

fn Breath.tune(edit self, formants: Formants) {
  for at, edit band in @bands { band.slope = (pi * formants[at] / F64(sample_rate)).tan() }
}

fn Breath.next(edit self, edit rng: random.Rng) -> F64 {
  noise = pick(edit rng, -1.0, 1.0)
  var shaped = 0.0
  for at, edit band in @bands { shaped += band_gains[at] * band.next(noise) }

  // This takes the hiss off, from about 4 kHz up.
  for edit stage in @softened {
    stage += 0.45 * (shaped - stage)
    shaped = stage
  }

  shaped
}

// A state-variable band-pass filter, which stays quiet while it's being retuned.
type Band { slope: F64 = 0.0, band: F64 = 0.0, low: F64 = 0.0 }

const band_width = 0.28  // As a fraction of the center frequency.

fn Band.next(edit self, input: F64) -> F64 {
  band = (@band + @slope * (input - @low)) / (1.0 + @slope * (@slope + band_width))
  @band = 2.0 * band - @band
  @low += 2.0 * @slope * band
  band * band_width
}
