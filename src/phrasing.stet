// What a singer means to do at each moment: when to come in, breathe, swell, reach and slide.
import math { pi }
import random
import ./curves { blend, ease, pick }
import ./parts { Part }
import ./song { Step }

pub data Intent {
  pitch: F64,
  loudness: F64 = 0.0,  // 1 is a full, easy voice.
  openness: F64 = 0.0,  // The vowel, from "oo" at 0 through "oh" to "ah" at 1.
  air: F64 = 0.0,       // The loudness of breath with no voice in it.
}

// This leaves time for the candles, and then for the room to fall quiet.
pub const frame_count: Int = curves.frame_at(song.duration + 5.0)

// Returns an intent for each frame of the recording.
pub fn plan(arranged: [Part], singer: Int, edit rng: random.Rng) -> List<Intent> {
  // The notes are the singer's own, and they come in order.
  claim before add_note(_, sung, step, _, _, _) {
    sung == arranged[singer] and step == add_note.calls.size
  }

  claim add_note.calls.size == song.length

  part = arranged[singer]
  is_starter = singer == parts.find_starter(arranged)
  var intents = List<Intent>()
  for step in 0..song.length {
    note = song.notes[step]

    // Nobody is quite on time, and everyone waits to hear the starter's first note.
    lateness = pick(edit rng, -0.03, 0.03)
    wait = if step == 0 and not is_starter { pick(edit rng, 0.5, 0.85) } else { 0.0 }
    if note.breath is not :no_breath {
      add_breath(edit intents, part, step, song.onset(step) + lateness + wait)
    }

    end = song.onset(step) + note.seconds + lateness
    persistence = pick(edit rng, 0.6, 1.0)
    add_note(edit intents, part, step, end, persistence, prominence(arranged, part, step))
  }

  add_puff(edit intents, F64(part.pitches[song.length - 1]), pick(edit rng, -0.05, 0.05))
  intents
}

// Fills the rest of the recording with a hush, a breath in, and a puff at the candles.
fn add_puff(edit intents: List<Intent>, pitch: F64, lateness: F64) {
  for frame in intents.size..frame_count {
    time = curves.seconds_at(frame) - song.duration - lateness
    inhale = ease(time, 0.7, 1.3) * (1.0 - ease(time, 1.35, 1.5))
    puff = ease(time, 1.75, 1.8) * (1.0 - ease(time, 1.8, 2.8)).powi(2)
    intents.push(Intent {
      pitch,
      openness: ease(time, 0.5, 1.0) * (1.0 - ease(time, 1.5, 1.9)),
      air: 0.12 * inhale + 0.36 * puff,
    })
  }
}

// Those who are left on the tune sing out, so that the chord doesn't bury them.
fn prominence(arranged: [Part], part: Part, step: Step) -> F64 {
  if not part.is_on_tune(step) { return 1.0 }
  on_tune = arranged.count(each => each.is_on_tune(step))
  (0.6 * F64(arranged.size - on_tune) / F64(on_tune)).sqrt().clamp(1.0, 2.2)
}

table depth(breath: song.Breath) -> F64 {
  :no_breath => 0.0
  :quick     => 0.07
  :deep      => 0.24
}

fn add_breath(edit intents: List<Intent>, part: Part, step: Step, end: F64) {
  // The voice comes in from a little under the note, and from further under one that's too high.
  scoop = if part.escape == step {
    F64(part.guest.ceiling - 3)
  } else {
    F64(part.pitches[step]) - 0.8
  }

  held = intents.last()?.pitch else scoop
  frames = curves.frame_at(end) - intents.size
  for frame in 0..frames {
    along = F64(frame) / F64(frames)
    intents.push(Intent {
      pitch: blend(held, scoop, ease(along, 0.45, 0.7)),
      openness: blend(0.3, 1.0, ease(along, 0.1, 0.6)) * (1.0 - 0.7 * ease(along, 0.85, 1.0)),
      air: depth(song.notes[step].breath) * ease(along, 0.1, 0.7) * (1.0 - ease(along, 0.75, 0.92)),
    })
  }
}

// The song begins shyly between "oo" and "oh", opens to "ah" at the leap, and then softens again.
table expression(step: Step) -> (F64, F64) {
  0..=5   => (0.68, 0.35)
  6..=11  => (0.75, 0.5)
  12..=13 => (0.78, 0.6)
  14..=15 => (1.0, 1.0)
  16..=18 => (0.88, 0.8)
  else    => (0.8, 0.65)
}

fn add_note(
  edit intents: List<Intent>,
  part: Part,
  step: Step,
  end: F64,
  persistence: F64,
  gain: F64,
) {
  // Apart from the slide of an escape, the singer aims at exactly the part's note.
  claim if part.escape != step {
    every at in (old intents).size..intents.size { intents[at].pitch == F64(part.pitches[step]) }
  }

  // The note fills the time until its end, and leaves what came before it alone.
  claim intents.size == max((old intents).size, curves.frame_at(end))
  claim every at in 0..(old intents).size { identical(intents[at], (old intents)[at]) }

  (loudness, openness) = expression(step)
  is_last = step == song.length - 1
  ends_phrase = is_last or song.notes[step + 1].breath is not :no_breath
  frames = curves.frame_at(end) - intents.size
  length = curves.seconds_at(frames)
  for frame in 0..frames {
    time = curves.seconds_at(frame)
    attack = if song.notes[step].breath is :no_breath { 1.0 } else { ease(time, -0.05, 0.15) }
    swell = 0.85 + 0.15 * (pi * time / length).sin()

    // Between notes the lips close a little, as for a "w", so that repeated notes can be heard.
    parting = if ends_phrase { 0.0 } else { ease(time, length - 0.13, length - 0.05) }
    release = if ends_phrase { ease(time, length - min(0.4 * length, 0.4), length) } else { 0.0 }
    farewell = if is_last { ease(time, 0.35 * length, length) } else { 0.0 }
    fading = (1.0 - 0.7 * parting) * (1.0 - release) * (1.0 - 0.6 * farewell)
    intents.push(Intent {
      pitch: aim(part, step, time, length, persistence),
      loudness: gain * loudness * attack * swell * fading,
      openness: openness * (1.0 - 0.7 * parting) * (1.0 - farewell),
    })
  }
}

// On the note that's too high, the singer clings to their ceiling and then slides down. Different
// ceilings clash with each other, so nobody clings for long.
fn aim(part: Part, step: Step, time: F64, length: F64, persistence: F64) -> F64 {
  landing = F64(part.pitches[step])
  if part.escape != step { return landing }
  letting_go = persistence * min(0.3 * length, 0.6)
  blend(F64(part.guest.ceiling), landing, ease(time, letting_go, letting_go + 0.3 * length))
}
