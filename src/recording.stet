// Stands the singers around the cake, and mixes what they sing.
import math { pi }
import parallel
import random
import ./parts { Part }
import ./phrasing
import ./room
import ./singer
import ./voice
import ./wav { Stereo }

// The loudest sample is this loud, whatever the size of the party.
const peak_level = 0.6

// The singers are mixed in groups, side by side. The number is fixed, so that a seed gives the same
// file on any machine.
const groups = 4

pub fn record(arranged: [Part], seed: Int) -> List<Stereo> {
  // Every voice in the mix comes from `sing`, whose claims hold it under its ceiling.
  claim never uses voice.render except [sing]

  silence = List.filled(phrasing.frame_count * voice.samples_per_frame, Stereo {})
  var mix = parallel.fold(
    arranged.size,
    groups,
    silence,
    (edit group, at) => add_voice(
      edit group,
      sing(arranged, at, seed),
      position(at, arranged.size),
    ),
    (edit whole, take group) => {
      for at, pair in group {
        whole[at].left += pair.left
        whole[at].right += pair.right
      }
    },
  )

  room.add_echoes(edit mix)
  normalize(edit mix)
  mix
}

fn sing(arranged: [Part], at: Int, seed: Int) -> List<F64> {
  // The guest sings their own part, with their own ceiling and their own kind of voice.
  claim before phrasing.plan(planned, whose, _) { planned == arranged and whose == at }
  claim before singer.perform(intents, ceiling, _) {
    ceiling == arranged[at].guest.ceiling
      and any phrasing.plan(_, _, _) returned planned { identical(planned, intents) }
  }

  claim before voice.render(frames, kind, _) {
    kind == arranged[at].guest.voice
      and any singer.perform(_, _, _) returned performed { identical(performed, frames) }
  }

  // Nothing that's turned into sound is above that ceiling.
  claim before voice.render(frames, _, _) {
    every frame in frames { frame.pitch <= F64(arranged[at].guest.ceiling) }
  }

  claim any voice.render(_, _, _) returned samples { identical(samples, result) }

  guest = arranged[at].guest
  var rng = random.stream(seed, at)
  intents = phrasing.plan(arranged, at, edit rng)
  frames = singer.perform(intents, guest.ceiling, edit rng)
  voice.render(frames, guest.voice, edit rng)
}

// From -1 on the left to 1 on the right. The first guest stands in the middle, and the others go to
// each side in turn. Swapping sides every fourth guest keeps an invited party's basses apart.
fn position(at: Int, party_size: Int) -> F64 {
  if at == 0 { return 0.0 }
  side = if (at + (at - 1) / 4) % 2 == 0 { 1.0 } else { -1.0 }
  side * 0.7 * F64((at + 1) / 2) / F64(party_size / 2 + 1)
}

fn add_voice(edit mix: [Stereo], samples: [F64], from: F64) {
  angle = (from + 1.0) * pi / 4.0
  (left, right) = (angle.cos(), angle.sin())
  for at, sample in samples {
    mix[at].left += left * sample
    mix[at].right += right * sample
  }
}

fn normalize(edit mix: [Stereo]) {
  var peak = 0.0
  for pair in mix { peak = max(peak, max(pair.left.abs(), pair.right.abs())) }
  for edit pair in mix {
    pair.left *= peak_level / peak
    pair.right *= peak_level / peak
  }
}
