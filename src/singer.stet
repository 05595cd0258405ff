// What a throat makes of a singer's intents. It glides, drifts and trembles, it thins near the
// ceiling, and whatever is asked of it, it never goes above.
import math { tau }
import random
import ./curves { Glide, Wander, blend, ease, pick }
import ./phrasing { Intent }
import ./pitch { Ceiling }

// The state of one voice for one frame. The fields mean what they do in an Intent.
pub data Frame {
  pitch: F64,
  loudness: F64,
  openness: F64,
  air: F64,
  strain: F64,  // From 0 on a comfortable note to 1 at the ceiling.
}

pub fn perform(intents: [Intent], ceiling: Ceiling, edit rng: random.Rng) -> List<Frame> {
  // With every slide, vibrato and waver included, the voice is never above its ceiling.
  claim every frame in result { frame.pitch <= F64(ceiling) }
  claim result.size == intents.size

  // The throat strains against this very ceiling, and not just one that's no higher.
  claim before Throat.follow(_, _, limit, _) { limit == ceiling }

  first = intents.first() else return []
  var throat = Throat.new(first.pitch, edit rng), frames = List<Frame>()
  for intent in intents { frames.push(throat.follow(intent, ceiling, edit rng)) }
  frames
}

type Throat {
  pitch: Glide,
  loudness: Glide = Glide.new(0.0, 0.06),
  openness: Glide = Glide.new(0.0, 0.08),
  air: Glide = Glide.new(0.0, 0.04),
  calm: Glide = Glide.new(0.0, 0.45),  // Vibrato blooms only once a note has settled.
  vibrato_hertz: F64,
  vibrato_depth: F64,
  vibrato_phase: F64,
  pace: Wander = Wander.new(2.5),
  drift: Wander = Wander.new(1.7),
  swell: Wander = Wander.new(3.0),
  waver: Wander = Wander.new(11.0),
  jitter: Wander = Wander.new(45.0),
  shimmer: Wander = Wander.new(35.0),
}

fn Throat.new(pitch: F64, edit rng: random.Rng) -> Throat {
  lag = pick(edit rng, 0.06, 0.1)
  vibrato_hertz = pick(edit rng, 4.7, 5.8)
  vibrato_depth = pick(edit rng, 0.1, 0.24)
  Throat { pitch: Glide.new(pitch, lag), vibrato_hertz, vibrato_depth, vibrato_phase: rng.float() }
}

fn Throat.follow(edit self, intent: Intent, ceiling: Ceiling, edit rng: random.Rng) -> Frame {
  claim result.pitch <= F64(ceiling)

  // The strain goes by where the voice is, before its vibrato and wavers.
  claim identical(result.strain, strain_at(@pitch.value, ceiling))

  center = @pitch.next(intent.pitch)
  strain = strain_at(center, ceiling)
  is_settled = intent.loudness > 0.0 and (intent.pitch - center).abs() < 0.3
  calm = @calm.next(if is_settled { 1.0 } else { 0.0 })

  // Under strain the vibrato gets quicker, wider and less regular.
  hertz = @vibrato_hertz * (1.0 + 0.07 * @pace.next(edit rng) + 0.2 * strain)
  @vibrato_phase = (@vibrato_phase + hertz / F64(curves.frame_rate)).floor_mod(1.0)
  vibrato = (tau * @vibrato_phase).sin()
  waver = strain * @waver.next(edit rng)
  wobble = vibrato * blend(@vibrato_depth * calm, 0.38, strain) + 0.28 * waver
  unsteadiness = 0.07 * @drift.next(edit rng) + 0.04 * (1.0 + strain) * @jitter.next(edit rng)

  tremor = blend(0.04 * calm, 0.16, strain) * vibrato + 0.14 * waver
  flutter = 0.07 * @swell.next(edit rng) + 0.03 * @shimmer.next(edit rng)
  Frame {
    pitch: hold_under(center + wobble + unsteadiness, ceiling),
    loudness: @loudness.next(intent.loudness) * (1.0 - 0.4 * strain) * (1.0 + tremor + flutter),
    openness: @openness.next(intent.openness),
    air: @air.next(intent.air),
    strain,
  }
}

fn strain_at(pitch: F64, ceiling: Ceiling) -> F64 {
  // A comfortable note has no strain. It's half way up at a whole tone under the ceiling.
  claim if pitch <= F64(ceiling - 4) { result == 0.0 }
  claim if pitch >= F64(ceiling - 2) { result >= 0.49 } by { cases ceiling }
  claim if pitch >= F64(ceiling) { result == 1.0 } by { cases ceiling }

  ease(pitch, F64(ceiling - 4), F64(ceiling))
}

// Within this many semitones of the ceiling, the voice starts to run out of room.
const knee = 0.12

// Bends a pitch smoothly so that it only ever approaches the ceiling.
fn hold_under(pitch: F64, ceiling: Ceiling) -> F64 {
  require pitch.abs() <= 1000.0
  claim result <= F64(ceiling)

  headroom = F64(ceiling) - pitch
  if headroom >= knee { pitch } else { F64(ceiling) - knee * knee / (2.0 * knee - headroom) }
}
