// These tests run the real main on a simulated machine.
import server/scenarios { CommandResult, read_file_bytes, run_command }

fn with_tool(scene: fn()) { scenarios.run(main, autostart: false, scene) }

fn is_refused(arguments: Str, reason: Str) -> Bool {
  ran = run_command(arguments)
  ran.exit_code == 2 and ran.stdout.is_empty() and ran.stderr.contains(reason)
}

test "named guests sing from the chosen note" with scenarios {
  with_tool(() => {
    expect run_command("--start C4 -g Abe:F4 -g Bo:D5:tenor") == CommandResult {
      stdout: """
        Bo starts the song on C4, and one guest politely joins in.
        Line 2, where "to" climbs to G4:
          Abe (ceiling F4) gives up and slides down to C3.
        Bo (ceiling D5) is still up there, alone, at the end.
        Saved too-high.wav.

        """,
    }

    expect read_file_bytes("too-high.wav") is some(saved) and saved.starts_with("RIFF")
  })
}

test "the seed can invite company for a named guest" with scenarios {
  with_tool(() => {
    expect run_command("-g Mia:C6 --invite 1 --seed 3 -s C3").stdout
      .starts_with("Mia starts the song on C3, and one guest politely joins in.")
  })
}

test "a mistake in the options is explained" with scenarios {
  with_tool(() => {
    expect is_refused("--start H4", "--start is a note from C2 to C7")
    expect is_refused("--start B1", "--start is a note from C2 to C7")
    expect is_refused("--start C#7", "--start is a note from C2 to C7")
    expect is_refused("-g Ann:A4 -g Bo", "--guest Bo: write a guest as NAME:CEILING")
    expect is_refused("--invite 0", "a party needs at least one guest")
    expect is_refused("--invite 26", "--invite")
    expect is_refused("--seed x", "--seed")
    expect read_file_bytes("too-high.wav") is none
  })
}

test "a file that can't be saved is an error" with scenarios {
  with_tool(() => {
    expect run_command("-g Mia:C7 -o nowhere/song.wav") == CommandResult {
      exit_code: 1,
      stderr: "too-high: couldn't save \"nowhere/song.wav\": no such file or folder\n",
    }
  })
}
