// The command: it gathers the party, saves their singing, and tells who gave up where.
import cli
import io
import ./guests { Guest }
import ./harmony
import ./pitch { Opening }
import ./recording
import ./report
import ./voice
import ./wav

const usual_party_size = 8

// Sings the birthday song, starting too high for everyone.
data Options {
  start: Text?,  // the opening note, from C2 to C7 (default: just too high for this party)
  guest: List<Text>,  // a guest and their top note, as in Ann:A4 or "Uncle Bo:D5:tenor"
  invite: guests.Invitations?,  // how many guests the seed invites (default: 8, or 0 with --guest)
  seed: Int = 1,  // chooses who is invited, and the quirks of their voices
  out: cli.File?,  // where to save the sound (default: too-high.wav)
}

Options is cli.Cli {
  start as "-s --start NOTE",
  guest as "-g --guest NAME:CEILING[:VOICE]",
  invite as "-n --invite COUNT",
  out as "-o --out FILE"
}

fn gather_party(options: Options) -> List<Guest> {
  var party = List<Guest>()
  for text in options.guest {
    guest = guests.parse(text) catch problem {
      fail cli.invalid("too-high", "--guest {text}: {problem.message}")
    }

    party.push(guest)
  }

  count = options.invite else if party.is_empty() { usual_party_size } else { 0 }
  party.append(guests.invite(options.seed, count))
  if party.is_empty() {
    fail cli.invalid("too-high", "a party needs at least one guest")
  }

  party
}

fn choose_opening(start: Text?, party: [Guest]) -> Opening {
  name = start else return harmony.too_high_for(party)
  if pitch.parse(name) is some(note) and Opening.of(note) is some(opening) { return opening }
  fail cli.invalid("too-high", "--start is a note from C2 to C7, such as C4, F#3 or Bb3")
}

fn main() -> u8 {
  options = cli.read<Options>("too-high") catch e { return cli.report(e) }
  party = gather_party(options) catch e { return cli.report(e) }
  opening = choose_opening(options.start, party) catch e { return cli.report(e) }
  arranged = harmony.arrange(party, opening)
  sound = wav.encode(recording.record(arranged, options.seed), voice.sample_rate)
  path: Path = if options.out is some(file) { file.path() } else { "too-high.wav" }
  io.save(path, sound) catch e { return io.report(1, "too-high: couldn't save {e}") }
  Console.print(report.tell(arranged))
  Console.print("Saved {options.out?.text() else "too-high.wav"}.")
  0
}
