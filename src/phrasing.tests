import ./guests
import ./harmony
import ./parties { party_of }

const pair: List<Part> = harmony.arrange(party_of("Bea:A4 Bo:D5"), 60)

fn plan_of(singer: Int, seed: Int) -> List<Intent> {
  var rng = random.new(seed)
  plan(pair, singer, edit rng)
}

fn at(intents: [Intent], step: Step, seconds: F64) -> Intent {
  intents[curves.frame_at(song.onset(step) + seconds)]
}

test "the highest voice starts alone, and then the other joins in" (seed: Int) {
  expect at(plan_of(1, seed), 0, 0.3).loudness > 0.5
  expect at(plan_of(0, seed), 0, 0.3).loudness == 0.0
  expect at(plan_of(0, seed), 0, 1.0).loudness > 0.5
}

test "everyone stops singing and breathes deeply before the leap" (seed: Int, is_uncle: Bool) {
  intents = plan_of(Int(is_uncle), seed)
  breath = at(intents, song.leap, -0.3)
  expect breath.loudness == 0.0 and breath.air > 3.0 * at(intents, 12, -0.18).air > 0.0
}

test "an escape reaches for the ceiling, and slides down to its landing" (seed: Int) {
  intents = plan_of(0, seed)
  path = List.filled_by(27, tenth => at(intents, song.leap, 0.1 * F64(tenth + 1)).pitch)
  expect path[0] == 69.0 and path[20] == F64(pair[0].pitches[song.leap])
  for tenth in 1..path.size { expect 0.0 <= path[tenth - 1] - path[tenth] < 4.0 }
}

test "an escape slides down from the ceiling at each of the five places" (seed: Int) {
  for (ceiling, step) in [(59, 0), (61, 2), (64, 4), (66, 10), (71, song.leap)] {
    arranged = harmony.arrange([guests.Guest { name: "Ann", ceiling, voice: :alto }], 60)
    var rng = random.new(seed)
    intents = plan(arranged, 0, edit rng)
    seconds = song.notes[step].seconds
    path =
      List.filled_by(41, fiftieth => at(intents, step, 0.02 * F64(fiftieth + 3) * seconds).pitch)
    expect path[0] == F64(ceiling) and path[40] == F64(arranged[0].pitches[step])
    for moment in 1..path.size { expect 0.0 <= path[moment - 1] - path[moment] < 3.0 }
  }
}

// Five of the six give up at the leap, and the one who starts is neither first nor last.
const six: List<Part> = harmony.arrange(party_of("Bea:A4 Ted:G4 Bo:D5 Mia:B4 Sam:A4 Ada:Bb4"), 60)

fn plans_of_six(seed: Int) -> List<List<Intent>> {
  var rng = random.new(seed)
  List.filled_by(six.size, singer => plan(six, singer, edit rng))
}

test "the starter is the highest voice, wherever they stand" (seed: Int) {
  expect plans_of_six(seed).map(intents => at(intents, 0, 0.3).loudness > 0.0)
    == [false, false, true, false, false, false]
}

test "whoever is left on the tune sings out, though they didn't in the unison" (seed: Int) {
  plans = plans_of_six(seed)
  for singer in [0, 1, 3, 4, 5] {
    expect at(plans[2], 8, 0.5).loudness.is_near(at(plans[singer], 8, 0.5).loudness, 0.02)
    expect at(plans[2], song.leap, 1.5).loudness > 1.5 * at(plans[singer], song.leap, 1.5).loudness
  }
}

test "the leap is the loudest note, and the most open" (seed: Int) {
  intents = plan_of(0, seed)
  leap = at(intents, song.leap, 1.5)
  for step, note in song.notes {
    if step == song.leap or step == song.leap + 1 { continue }
    middle = at(intents, step, 0.5 * note.seconds)
    expect middle.loudness < 0.9 * leap.loudness and middle.openness < 0.9 * leap.openness
  }
}

test "every plan fills the recording, and begins and ends in silence" (seed: Int) {
  intents = plan_of(0, seed)
  expect intents.size == frame_count
  for edge in [intents[0], intents[frame_count - frame_count / 40]] {
    expect edge.loudness == 0.0 and edge.air == 0.0
  }
}

test "after the song there's a hush, a breath and a puff, with no voice in them" (seed: Int) {
  intents = plan_of(0, seed)
  after = [0.4, 1.3, 1.62, 1.9].map(seconds => intents[curves.frame_at(song.duration + seconds)])
  expect after.all(intent => intent.loudness == 0.0)
  expect after[0].air == 0.0 and after[2].air == 0.0
  expect after[3].air > 2.0 * after[1].air > 0.0
}
