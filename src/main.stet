// The command: it gathers the party, saves their singing, and tells who gave up where.
import cli
import io
import system
import ./guests { Guest }
import ./harmony
import ./parts { Part }
import ./pitch { Opening }
import ./recording
import ./report
import ./usual_start
import ./voice
import ./wav

const usual_party_size = 8
const usual_file: Path = "too-high.wav"

// Sings the birthday song, starting too high for everyone.
data Options {
  // the opening note, from C2 to C7, or from C3 with a low guest (default: just too high for this
  // party)
  start: Text?,
  // a guest and their top note, as in Ann:A4 or "Uncle Bo:D5:tenor", or Dad:D4:low to take the tune
  // an octave down
  guest: List<Text>,
  invite: guests.Invitations?,  // how many guests the seed invites (default: 8, or 0 with --guest)
  seed: Int = 1,                // chooses who is invited, and the quirks of their voices
  out: cli.File?,               // where to save the sound (default: too-high.wav)
}

Options is cli.Cli {
  start as "-s --start NOTE",
  guest as "-g --guest NAME:CEILING[:VOICE][:low]",
  invite as "-n --invite COUNT",
  out as "-o --out FILE"
}

fn gather_party(options: Options) -> List<Guest> {
  // The named guests come first, and nobody after them is a namesake of one.
  claim if succeeds {
    result.size >= options.guest.size
      and (every at, text in options.guest { result[at] == guests.parse(text) })
      and every invited in result[options.guest.size..] {
        every named in result[..options.guest.size] {
          not invited.name.equals_no_case_ascii(named.name)
        }
      }
  }

  var party = List<Guest>()
  for text in options.guest {
    guest = guests.parse(text) catch problem {
      fail cli.invalid("too-high", "--guest {text}: {problem.message}")
    }

    party.push(guest)
  }

  count = options.invite else if party.is_empty() { usual_party_size } else { 0 }
  party.append(guests.invite(options.seed, count, named: party))
  if party.is_empty() {
    fail cli.invalid("too-high", "a party needs at least one guest")
  }

  party
}

fn choose_opening(start: Text?, party: [Guest]) -> Opening {
  // With any low guest the start is C3 or above, whether it's chosen or the default.
  claim if succeeds and party.any(guest => guest.is_low) { result >= 48 }

  lowest = guests.lowest_opening(party)
  from = pitch.name(lowest)
  name = start else {
    usual = usual_start.too_high_for(party)
    if lowest <= usual <= 96 { return usual }
    fail cli.invalid(
      "too-high",
      "this party's default start isn't from {from} to C7, so give --start",
    )
  }

  if pitch.parse(name) is some(note) and lowest <= note <= 96 { return note }
  fail cli.invalid("too-high", "--start is a note from {from} to C7, such as C4, F#3 or Bb3")
}

// If the path can't be looked at, it's for the save to say why.
fn is_standard_output(path: Path) -> Bool {
  io.is_same_file(path, "/dev/stdout") catch _ { false }
}

// While the sound has standard output, the words go aside, to standard error.
fn say(text: Str, is_aside: Bool) {
  if is_aside { io.print_error(text) } else { Console.print(text) }
}

spec fn is_the_arrangement(given: [Part]) -> Bool {
  any harmony.arrange(_, _) returned arranged { given == arranged }
}

fn main() -> u8 {
  // There's one arrangement, for the party and the opening that were chosen, once any low guests
  // have come up.
  claim harmony.arrange.calls.size <= 1
  claim before harmony.arrange(singers, first_note) {
    (any gather_party(_) returned gathered {
      singers == guests.settle_octaves(gathered, first_note)
    }) and any choose_opening(_, _) returned chosen { first_note == chosen }
  }

  // That arrangement is the one that's recorded, and the one that's told of.
  claim before recording.record(recorded, _) { is_the_arrangement(recorded) }
  claim before report.tell(typed, told) {
    is_the_arrangement(told) and any gather_party(_) returned gathered { typed == gathered }
  }

  // What's saved is that recording, and it plays at the rate that the voices were rendered for.
  claim never uses files except [io.save, io.is_same_file]
  claim before io.save(_, bytes, _) {
    any recording.record(_, _) returned mix {
      any wav.encode(encoded, rate) returned file {
        identical(encoded, mix) and rate == voice.sample_rate and bytes == file
      }
    }
  }

  // Nothing is told of a song that wasn't saved.
  claim before Console.print(_) { io.save returned _ }
  claim before io.print_error(_) { io.save returned _ }
  claim if result == 0 {
    any report.tell(_, _) returned story {
      Console.print(story) called or io.print_error(story) called
    }
  }

  options = cli.read<Options>("too-high") catch e { return cli.report(e) }
  party = gather_party(options) catch e { return cli.report(e) }
  opening = choose_opening(options.start, party) catch e { return cli.report(e) }
  arranged = harmony.arrange(guests.settle_octaves(party, opening), opening)
  sound = wav.encode(recording.record(arranged, options.seed), voice.sample_rate)
  path: Path = if options.out is some(file) { file.path() } else { usual_file }
  is_aside = is_standard_output(path)
  io.save(path, sound) catch e { return io.report(1, "too-high: couldn't save {e}") }
  say(report.tell(party, arranged), is_aside)
  name: Text = options.out?.text() else usual_file.display()
  say(system.unquoted_line("Saved {name}."), is_aside)
  0
}
