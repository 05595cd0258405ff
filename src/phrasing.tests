import ./guests
import ./harmony

const pair: List<Part> = harmony.arrange([guests.parse("Bea:A4"), guests.parse("Bo:D5")], 60)

fn plan_of(singer: Int, seed: Int) -> List<Intent> {
  var rng = random.new(seed)
  plan(pair, singer, edit rng)
}

fn at(intents: [Intent], step: Step, seconds: F64) -> Intent {
  intents[curves.frame_at(song.onset(step) + seconds)]
}

test "the highest voice starts alone, and then the other joins in" (seed: Int) {
  expect at(plan_of(1, seed), 0, 0.3).loudness > 0.5
  expect at(plan_of(0, seed), 0, 0.3).loudness == 0.0
  expect at(plan_of(0, seed), 0, 1.0).loudness > 0.5
}

test "everyone stops singing and breathes deeply before the leap" (seed: Int, is_uncle: Bool) {
  intents = plan_of(Int(is_uncle), seed)
  breath = at(intents, song.leap, -0.3)
  expect breath.loudness == 0.0 and breath.air > 3.0 * at(intents, 12, -0.18).air > 0.0
}

test "an escape reaches for the ceiling, and slides down to its landing" (seed: Int) {
  intents = plan_of(0, seed)
  path = List.filled_by(27, tenth => at(intents, song.leap, 0.1 * F64(tenth + 1)).pitch)
  expect path[0] == 69.0 and path[20] == F64(pair[0].pitches[song.leap])
  for tenth in 1..path.size { expect 0.0 <= path[tenth - 1] - path[tenth] < 4.0 }
}

test "every plan fills the recording, and begins and ends in silence" (seed: Int) {
  intents = plan_of(0, seed)
  expect intents.size == frame_count
  for edge in [intents[0], intents[frame_count - frame_count / 40]] {
    expect edge.loudness == 0.0 and edge.air == 0.0
  }
}

test "after the song there's a hush, a breath and a puff, with no voice in them" (seed: Int) {
  intents = plan_of(0, seed)
  after = [0.4, 1.3, 1.62, 1.9].map(seconds => intents[curves.frame_at(song.duration + seconds)])
  expect after.all(intent => intent.loudness == 0.0)
  expect after[0].air == 0.0 and after[2].air == 0.0
  expect after[3].air > 2.0 * after[1].air > 0.0
}
