// A warm, wooden hall. Echoes circle through eight delays, and are mixed and dulled on each lap.
import ./voice { sample_rate }
import ./wav { Stereo }

// How long an echo takes to fall by 60 dB.
const ringing_seconds = 1.5
const echo_level = 0.26

// These lengths, in samples, are primes, so that echoes don't pile up on each other.
const wall_lengths: [Int; 8] = [1031, 1327, 1523, 1871, 2053, 2399, 2687, 3083]
const left_lengths: [Int; 2] = [211, 563]
const right_lengths: [Int; 2] = [241, 499]

pub fn add_echoes(edit sound: [Stereo]) {
  var walls = wall_lengths.map(length => Wall.new(length))
  var left = left_lengths.map(length => Delay.new(length))
  var right = right_lengths.map(length => Delay.new(length))
  for edit pair in sound {
    inputs = [scatter(edit left, pair.left), scatter(edit right, pair.right)]
    var echoes = [0.0; 8]
    for at, edit wall in walls { echoes[at] = wall.echo() }

    // A Householder reflection spreads each echo over all the walls, and adds no energy.
    shared_part = echoes.sum() / 4.0
    for at, edit wall in walls {
      wall.delay.push(echoes[(at + 3) % 8] - shared_part + inputs[at % 2])
    }

    pair.left += echo_level * (echoes[0] - echoes[3] + echoes[5] - echoes[6])
    pair.right += echo_level * (echoes[1] - echoes[2] + echoes[4] - echoes[7])
  }
}

// All-pass filters smear a sound in time, so that its first echoes aren't heard one by one.
fn scatter(edit delays: [Delay], sample: F64) -> F64 {
  var scattered = sample
  for edit delay in delays {
    earlier = delay.oldest()
    stored = scattered + 0.6 * earlier
    delay.push(stored)
    scattered = earlier - 0.6 * stored
  }

  scattered
}

type Wall { delay: Delay, gain: F64, dulled: F64 = 0.0 }

fn Wall.new(length: Int) -> Wall {
  laps = ringing_seconds * F64(sample_rate) / F64(length)
  Wall { delay: Delay.new(length), gain: 0.001.pow(1.0 / laps) }
}

fn Wall.echo(edit self) -> F64 {
  @dulled += 0.55 * (@delay.oldest() - @dulled)
  @gain * @dulled
}

type Delay { samples: List<F64>, at: Int = 0 }

fn Delay.new(length: Int) -> Delay { Delay { samples: List.filled(length, 0.0) } }
fn Delay.oldest(self) -> F64 { @samples[@at] }

fn Delay.push(edit self, sample: F64) {
  @samples[@at] = sample
  @at = (@at + 1) % @samples.size
}
