// Smooth curves. Whatever changes in a voice moves along one of these, which is why it can't click.
import random

// A singer's movements are worked out this many times a second.
pub const frame_rate = 350

pub fn seconds_at(frame: Int) -> F64 { F64(frame) / F64(frame_rate) }

pub fn frame_at(seconds: F64) -> Int { Int((seconds * F64(frame_rate)).round()) }

// Rises from 0 to 1 as x goes from `from` to `to`, with no corner at either end.
pub fn ease(x: F64, from: F64, to: F64) -> F64 {
  along = ((x - from) / (to - from)).clamp(0.0, 1.0)
  along * along * (3.0 - 2.0 * along)
}

pub fn blend(from: F64, to: F64, along: F64) -> F64 { from + (to - from) * along }

pub fn pick(edit rng: random.Rng, low: F64, high: F64) -> F64 { blend(low, high, rng.float()) }

// Follows a target as a muscle does: it sets off gently, and never overshoots.
pub type Glide { pull: F64, leading: F64, pub readonly value: F64 }

// The value trails its target by about `lag` seconds.
pub fn Glide.new(value: F64, lag: F64) -> Glide {
  Glide { pull: 1.0 - (-2.0 / (lag * F64(frame_rate))).exp(), leading: value, value }
}

pub fn Glide.next(edit self, target: F64) -> F64 {
  @leading += @pull * (target - @leading)
  @value += @pull * (@leading - @value)
  @value
}

// Wanders at random between -1 and 1.
pub type Wander { stride: F64, along: F64, from: F64, to: F64 }

pub fn Wander.new(turns_per_second: F64) -> Wander {
  Wander { stride: turns_per_second / F64(frame_rate), along: 1.0, from: 0.0, to: 0.0 }
}

pub fn Wander.next(edit self, edit rng: random.Rng) -> F64 {
  @along += @stride
  if @along >= 1.0 {
    @along -= 1.0
    @from = @to
    @to = pick(edit rng, -1.0, 1.0)
  }

  blend(@from, @to, ease(@along, 0.0, 1.0))
}
