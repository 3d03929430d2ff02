// The command line, the input and the exit codes. The other modules have the rules.
import cli
import io
import system
import ./breaker { Timing }
import ./change_list
import ./inputs { Damage, Input, Unreadable }
import ./playback
import ./recording
import ./report { Report }
import ./trip_report { TripReport }

// Works out what each circuit breaker did, from a recording of substation status scans.
type Command =
  | report(scans: cli.FileOrDash, Thresholds)  // print a timeline and each breaker's last state
  | trips(scans: cli.FileOrDash, Thresholds, Trips)  // list each trip, and what needs attention
  | changes(scans: cli.FileOrDash)  // list the changed bits of every scan
  | replay(changes: cli.FileOrDash, Replay)  // turn a list of changes back into scans

data Thresholds {
  stall: Duration = 1s,     // a movement has stalled once it has lasted this long
  reclose: Duration = 15s,  // a closing this soon after an opening is automatic
  gap: Duration = 10s,      // a longer time between two scans is a gap in the recording
}
  where stall > 0s and reclose >= 0s, "--stall has to be above 0, and --reclose can't be negative",
    gap > 0s, "--gap has to be above 0"

fn Thresholds.timing(self) -> Timing {
  Timing { stall_limit: @stall, reclose_window: @reclose, gap_limit: @gap }
}

data Trips {
  reset: Duration = 30s,  // a trip is over once its breaker has stayed closed this long
  first: Bool,            // name the breaker that tripped first, and the next
} where reset > 0s, "--reset has to be above 0"

data Replay {
  out: cli.File,  // the file of scans to write
}

Command is cli.Cli
Replay is cli.Cli { out as "-o --out FILE" }

data WouldOverwrite {}

fn print_report(take input: Input, thresholds: Thresholds) {
  names = recording.read_names(edit input)
  playback.print_scans(input, names.count(), Report(names, thresholds.timing()))
}

fn print_trips(take input: Input, thresholds: Thresholds, options: Trips) {
  names = recording.read_names(edit input)
  playback.print_scans(
    input,
    names.count(),
    TripReport(names, thresholds.timing(), options.reset, options.first),
  )
}

fn print_changes(take input: Input) {
  names = recording.read_names(edit input)
  playback.print_scans(input, names.count(), change_list.Lister(names))
}

// A mistake in the list leaves `out` alone, since a part of a recording would look like a whole
// one.
fn save_replay(list: cli.FileOrDash, out: Path) {
  var input = inputs.open(list.path())
  if input.stat() is some(source) and io.stat(out) is some(existing) {
    if source.is_same_file(existing) { fail WouldOverwrite {} }
  }

  input.note_head(:list)
  var replayer = change_list.Replayer()
  io.save_or_print(out, add => {
    while input.buffer_line() is some(size) {
      if size == input.reader.buffered().size { fail replayer.unended_line() }
      line = input.reader.read_line() catch error { fail Unreadable { error } }
      add(replayer.add_line(line else panic("a line is in the buffer")))
    }

    add(replayer.finish())
  })
}

fn run(command: Command) {
  match command {
    :report(scans, thresholds) => print_report(inputs.open(scans.path()), thresholds)
    :trips(scans, thresholds, options) =>
      print_trips(inputs.open(scans.path()), thresholds, options)
    :changes(scans) => print_changes(inputs.open(scans.path()))
    :replay(list, options) => save_replay(list, options.out.path())
  }
}

fn main() -> u8 {
  command = cli.read<Command>("breakers") catch e { return cli.report(e) }
  run(command) catch failure {
    return match failure {
      Damage(damage) => io.report(1, "breakers: {system.unquoted_line(damage.message)}")
      Unreadable(unreadable) => io.report(2, "breakers: {unreadable.error}")
      WouldOverwrite(_) => io.report(2, "breakers: --out is the input")
      io.Error(error) => io.report(3, "breakers: can't write the output: {error}")
    }
  }

  0
}
