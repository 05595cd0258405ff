// These tests run the real main on a simulated machine.
import shlex
import system
import server/scenarios { CommandResult, read_file_bytes, run_command, write_file }
import ./listening { excerpt, heard_pitch, level, level_around, peak, play, treble }
import ./parties { party_of }
import ./song

fn with_tool(scene: fn()) { scenarios.run(main, autostart: false, scene) }

fn is_refused(arguments: Str, reason: Str) -> Bool {
  ran = run_command(arguments)
  ran.exit_code == 2 and ran.stdout.is_empty() and ran.stderr.contains(reason)
}

fn play_saved(path: Str) -> List<F64> { play(read_file_bytes(path) else panic("it wasn't saved")) }

fn note_named(name: Str) -> F64 { F64(pitch.parse(name) else panic("it isn't a note")) }

// Returns how much of the sound is at this note, from 0 to about 1.
fn share_of(sound: [F64], name: Str) -> F64 { level_around(sound, note_named(name)) / level(sound) }

test "named guests sing from the chosen note" with scenarios {
  with_tool(() => {
    expect run_command("--start C4 -g Abe:F4 -g Bo:D5:tenor") == CommandResult {
      stdout: """
        Bo starts the song on C4, and one guest politely joins in.
        Line 2, where "to" climbs to G4:
          Abe (ceiling F4) gives up and slides down to C3.
        Bo (ceiling D5) is still up there, alone, at the end.
        Saved too-high.wav.

        """,
    }

    expect read_file_bytes("too-high.wav") is some(saved) and saved.starts_with("RIFF")
  })
}

test "from a low start, the saved file is the tune in unison" with scenarios {
  set_time_limit(120s)
  with_tool(() => {
    expect run_command("-s G3 -g Bea:A4 -g Mia:C5:treble -g Ted:G4 -o low.wav").stdout == """
      Mia starts the song on G3, and 2 guests politely join in.
      Nobody gives up. It's plain unison throughout.
      Saved low.wav.

      """

    sound = play_saved("low.wav")
    tune = "G3 G3 A3 G3 C4 B3 G3 G3 A3 G3 D4 C4 G3 G3 G4 E4 C4 B3 A3 F4 F4 E4 C4 D4 C4"
    for step, name in tune.words().list() {
      moment = excerpt(sound, step, 0.65 * song.notes[step].seconds, 0.08)
      expect heard_pitch(moment) is some(heard) and heard.is_near(note_named(name), 0.4)
    }
  })
}

// Returns the note that the printout says this guest slides down to.
fn landing_of(name: Str, printout: Str) -> Text {
  lines = printout.lines()
  line = lines.first_where(each => each.starts_with("  {name} (")) else panic("nobody gave up")
  (line.cut_last(' ').1 else panic("it has no last word")).trim_suffix(".")
}

test "each landing in the printout is heard in the saved file, where it says" with scenarios {
  set_time_limit(120s)
  with_tool(() => {
    printout = run_command("-s D4 -g Bea:B4 -g Bo:E5:tenor -g Abe:G4").stdout
    expect printout.contains("Line 2, where \"to\" climbs to A4:\n  Abe ")
    expect printout.contains("Line 3, at the great leap to D5:\n  Bea ")
    expect printout.contains("Bo (ceiling E5) is still up there")

    sound = play_saved("too-high.wav")
    for (name, step) in [("Abe", 10), ("Bea", song.leap)] {
      landing = landing_of(name, printout)
      expect share_of(excerpt(sound, step - 1, 0.0, 0.3), landing) < 0.02
      expect share_of(excerpt(sound, step, 0.75 * song.notes[step].seconds, 0.3), landing) > 0.15
    }

    // Bo has the opening note, the leap and the last note.
    for (step, name) in [(0, "D4"), (song.leap, "D5"), (24, "G4")] {
      expect share_of(excerpt(sound, step, 1.2, 0.6), name) > 0.3
    }
  })
}

test "with no options, a unison of eight falls open at the leap" with scenarios {
  set_time_limit(120s)
  with_tool(() => {
    expect run_command("") == CommandResult {
      stdout: """
        Uncle Rufus starts the song on B3, and 7 guests politely join in.
        Line 2, where "to" climbs to F#4:
          Grandpa Luis (ceiling F4) gives up and slides down to B2.
        Line 3, at the great leap to B4:
          Old Henrik (ceiling G4) gives up and slides down to Ab3.
          Cousin Sam (ceiling Ab4) gives up and slides down to E3.
          Mom (ceiling Ab4) gives up and slides down to B3.
          Grandma Rose (ceiling A4) gives up and slides down to Ab3.
          Cousin Wren (ceiling A4) gives up and slides down to B3.
          Cousin Ada (ceiling Bb4) gives up and slides down to E4.
        Uncle Rufus (ceiling B4) is still up there, alone, at the end.
        Saved too-high.wav.

        """,
    }

    sound = play_saved("too-high.wav")
    unison = excerpt(sound, 0, 1.3, 0.6)
    chord = excerpt(sound, song.leap, 2.0, 0.8)
    expect share_of(unison, "B3") > 0.3 and share_of(chord, "B4") > 0.2

    // The chord is E major. Nobody is left on a ceiling, or on a note that they slid through.
    for name in ["E3", "Ab3", "E4"] {
      expect share_of(unison, name) < 0.01 and share_of(chord, name) > 0.05
    }

    for name in ["C#4", "D4", "F#4", "G4", "A4"] { expect share_of(chord, name) < 0.03 }
    expect peak(treble(sound)) < 0.001
  })
}

test "the same options give the same file, in place of any old one" with scenarios {
  set_time_limit(120s)
  with_tool(() => {
    write_file("again.wav", List.filled(8_000_000, u8(7)))
    printouts = ["", "-o again.wav", "--seed 2 -o other.wav"].map(options => {
      ran = run_command("-g Mia:C6 {options}")
      copy ran.stdout.cut_text("Saved").0
    })

    expect read_file_bytes("again.wav") == read_file_bytes("too-high.wav")

    // With named guests, a seed changes only the quirks of their voices.
    expect printouts[2] == printouts[0]
    expect play_saved("other.wav") != play_saved("too-high.wav")
  })
}

test "the named guests come first, and then the seed's, whatever the opening" (
  seed: Int,
  count: guests.Invitations,
  opening: Opening,
) {
  options = Options {
    start: pitch.name(opening),
    guest: ["Bo:D5", "Ann:A4"],
    invite: count,
    seed,
    out: none,
  }

  party = gather_party(options)
  expect party == party_of("Bo:D5 Ann:A4") + guests.invite(seed, count)
  expect choose_opening(options.start, party) == opening
  expect gather_party(Options { ..options, invite: none }) == party[..2]
  expect gather_party(Options { ..options, guest: [], invite: none }) == guests.invite(seed, 8)
}

// Ways to type a name from the address book. The last two make it someone else's.
type Spelling = exact | upper | lower | padded | shorter | longer
type Entry = Int where 0 <= it < 25

table spell(spelling: Spelling, name: Str) -> Text {
  :exact   | _ => name
  :upper   | _ => name.upper_ascii()
  :lower   | _ => name.lower_ascii()
  :padded  | _ => " {name} "
  :shorter | _ => name[..name.size - 1]
  :longer  | _ => "{name} Jr."
}

test "the seed's guests come in their usual order, without those who were named" (
  seed: Int,
  count: guests.Invitations,
  typed: List<(Entry, Spelling)>,
) {
  if typed.is_empty() { return }
  everyone = gather_party(Options { start: none, guest: [], invite: 25, seed, out: none })
  named = typed.map(((entry, spelling)) => "{spell(spelling, everyone[entry].name)}:C5")

  var expected = named.map(text => guests.parse(text))
  for at, guest in everyone {
    is_there = typed.any(((entry, spelling)) => entry == at and spelling is not :shorter | :longer)
    if not is_there and expected.size < named.size + count { expected.push(guest) }
  }

  expect gather_party(Options { start: none, guest: named, invite: count, seed, out: none })
    == expected
}

test "the seed can invite company for a named guest" with scenarios {
  with_tool(() => {
    expect run_command("-g Mia:C6 --invite 1 --seed 3 -s C3").stdout
      .starts_with("Mia starts the song on C3, and one guest politely joins in.")
  })
}

test "the seed passes over a guest who's been named, and takes the next" with scenarios {
  set_time_limit(120s)
  with_tool(() => {
    expect run_command("-s F#3 -g Mom:D5 -n 8") == CommandResult {
      stdout: """
        Mom starts the song on F#3, and 8 guests politely join in.
        Line 3, at the great leap to F#4:
          Grandpa Luis (ceiling F4) gives up and slides down to B2.
        Still on the tune at the end: Mom (ceiling D5), Uncle Rufus (ceiling B4), Grandma Rose (ceiling A4), Cousin Wren (ceiling A4), Cousin Sam (ceiling Ab4), Old Henrik (ceiling G4), Cousin Ada (ceiling Bb4), Cousin Joel (ceiling Ab4).
        Saved too-high.wav.

        """,
    }
  })
}

test "a low guest may give up, or start the song and outlast the others" with scenarios {
  set_time_limit(120s)
  with_tool(() => {
    expect run_command("-g Dad:D4:tenor:low -g Mom:E5").stdout == """
      Mom starts the song on Eb4, and one guest politely joins in.
      Taking the tune an octave down, from Eb3: Dad.
      Line 3, at the great leap to Eb5:
        Dad (ceiling D4) gives up on Eb4 and slides down to Ab3.
      Mom (ceiling E5) is still up there, alone, at the end.
      Saved too-high.wav.

      """
    expect run_command("-g Mom:D5 -g 'Uncle Bo:G4:low'").stdout == """
      Uncle Bo starts the song on Eb3, and one guest politely joins in.
      Taking the tune an octave down, from Eb3: Uncle Bo.
      Line 3, at the great leap to Eb5:
        Mom (ceiling D5) gives up and slides down to Ab4.
      Uncle Bo (ceiling G4) is still up there, alone, at the end.
      Saved too-high.wav.

      """

    // Bo is heard alone on his own opening note, and then Mom joins in an octave above him.
    sound = play_saved("too-high.wav")
    expect heard_pitch(excerpt(sound, 0, 0.3, 0.08)) is some(heard)
      and heard.is_near(note_named("Eb3"), 0.4)
    for (step, from, name) in [(0, 1.2, "Eb4"), (song.leap, 2.2, "Eb4"), (song.leap, 2.2, "Ab4")] {
      expect share_of(excerpt(sound, step, from, 0.6), name) > 0.15
    }
  })
}

test "the seed's guest isn't low, though the named one is" with scenarios {
  with_tool(() => {
    expect run_command("-s Eb4 -g Dad:E4:low -n 1").stdout == """
      Dad starts the song on Eb3, and one guest politely joins in.
      Taking the tune an octave down, from Eb3: Dad.
      Line 3, at the great leap to Eb5:
        Uncle Rufus (ceiling B4) gives up and slides down to Ab3.
      Dad (ceiling E4) is still up there, alone, at the end.
      Saved too-high.wav.

      """
  })
}

test "a low guest comes up to join the seed's guest" with scenarios {
  set_time_limit(120s)
  with_tool(() => {
    expect run_command("-s F3 -g Bo:G4:low -n 1") == CommandResult {
      stdout: """
        Uncle Rufus starts the song on F3, and one guest politely joins in.
        Finding F2 too low, and coming up to F3: Bo.
        Nobody gives up. It's plain unison throughout.
        Saved too-high.wav.

        """,
    }
  })
}

test "the default start goes by low as it was typed, though the guest comes up" with scenarios {
  set_time_limit(120s)
  with_tool(() => {
    expect run_command("-g Bea:A4 -g Bo:B4:tenor:low") == CommandResult {
      stdout: """
        Bo starts the song on Bb3, and one guest politely joins in.
        Finding Bb2 too low, and coming up to Bb3: Bo.
        Line 3, at the great leap to Bb4:
          Bea (ceiling A4) gives up and slides down to Eb4.
        Bo (ceiling B4) is still up there, alone, at the end.
        Saved too-high.wav.

        """,
    }
  })
}

test "the default start may be too high for everyone, low or not" with scenarios {
  set_time_limit(120s)
  with_tool(() => {
    expect run_command("-g Dad:A3:low -g Ann:A4") == CommandResult {
      stdout: """
        Dad starts the song on Bb2, and one guest politely joins in.
        Taking the tune an octave down, from Bb2: Dad.
        Line 3, at the great leap to Bb4:
          Dad (ceiling A3) gives up on Bb3 and slides down to Eb3.
          Ann (ceiling A4) gives up and slides down to Bb3.
        Nobody is left on the tune. It was too high for everyone.
        Saved too-high.wav.

        """,
    }
  })
}

test "a mistake in the options is explained" with scenarios {
  with_tool(() => {
    expect is_refused("--start H4", "--start is a note from C2 to C7")
    expect is_refused("--start B1", "--start is a note from C2 to C7")
    expect is_refused("--start C#7", "--start is a note from C2 to C7")
    expect is_refused("-g Ann:A4 -g Bo", "--guest Bo: write a guest as NAME:CEILING")
    expect is_refused("-g Dad:D4:low:tenor", "--guest Dad:D4:low:tenor: low comes once, at the end")
    expect is_refused("--invite 0", "a party needs at least one guest")
    expect is_refused("--invite 26", "--invite")
    expect is_refused("--seed x", "--seed")
    expect read_file_bytes("too-high.wav") is none
  })
}

test "with a low guest, a start that isn't from C3 to C7 is refused" with scenarios {
  with_tool(() => {
    for start in ["B2", "C2", "C#7", "H4"] {
      expect is_refused("-s {start} -g Mom:D5 -g Dad:D4:low", "--start is a note from C3 to C7")
    }

    // The start is settled before Bo can come up.
    expect is_refused("-s A2 -g Gran:C5 -g Bo:G4:low", "--start is a note from C3 to C7")

    // These would start on B2 and C#7.
    for party in ["-g Tom:Bb3 -g Dad:D4:low", "-g Mia:C7:low"] {
      expect is_refused(party, "default start isn't from C3 to C7, so give --start")
    }

    expect read_file_bytes("too-high.wav") is none
  })
}

test "with a low guest, any start from C3 to C7 is taken" {
  opening = each(48..=96)
  expect choose_opening(pitch.name(opening), party_of("Dad:D4:low")) == opening
}

test "the default start goes by reach" {
  (typed, start) = each(
    ("Dad:D4:tenor:low Mom:E5", "Eb4"),
    ("Mom:D5 Bo:G4:low", "Eb4"),
    ("Tom:B3 Dad:D4:low", "C3"),
    ("Mia:B6:low", "C7"),
  )

  expect pitch.name(choose_opening(none, party_of(typed))) == start
}

test "a file that can't be saved is an error" with scenarios {
  with_tool(() => {
    expect run_command("-g Mia:C7 -o nowhere/song.wav") == CommandResult {
      exit_code: 1,
      stderr: "too-high: couldn't save \"nowhere/song.wav\": no such file or folder\n",
    }
  })
}

// Returns what follows the story, when the sound is saved under this name.
fn saved_line(name: Str) -> Text {
  ran = run_command("-s C3 -g Mom:D5 {shlex.join(["-o", name])}")
  expect ran.exit_code == 0 and read_file_bytes(name) is not none
  copy ran.stdout.cut_text("unison throughout.\n").1 else panic("the story wasn't told")
}

test "the Saved line shows an odd byte, a line break or an escape character as an escape"
    with scenarios {
  set_time_limit(120s)
  with_tool(() => {
    latin = system.decode_file_name(concat(["caf", [0xe9], ".wav"]))
    expect saved_line(latin) == `Saved caf\x{e9}.wav.` + "\n"
    expect saved_line("a\nb\r\u{1b}[31m.wav") == `Saved a\x0ab\x0d\x1b[31m.wav.` + "\n"
  })
}

test "the Saved line shows a bell, a backspace or a direction mark as an escape" with scenarios {
  set_time_limit(120s)
  with_tool(() => {
    expect saved_line("a\u{7}\nb.wav") == `Saved a\x07\x0ab.wav.` + "\n"
    expect saved_line("a\u{8}\u{202e}b.wav") == `Saved a\x08\xe2\x80\xaeb.wav.` + "\n"
  })
}

test "the Saved line shows spaces, quotes, accents and backslashes as they are" with scenarios {
  set_time_limit(120s)
  with_tool(() => {
    for name in [`Zoë "at" 9.wav`, `{"it's"}\x` + "\t.wav"] {
      expect saved_line(name) == "Saved {name}.\n"
    }
  })
}
