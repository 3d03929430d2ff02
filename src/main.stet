// The command line, the input and the exit codes. The other modules have the rules.
import cli
import io
import system
import ./change_list
import ./recording { Damage, Unreadable }

// Works out what each circuit breaker did, from a recording of substation status scans.
type Command =
  | changes(scans: cli.FileOrDash)  // list the changed bits of every scan

Command is cli.Cli

fn open(file: cli.FileOrDash) -> io.Reader {
  io.reader_or_stdin(file.path()) catch error { fail Unreadable { error } }
}

fn print_changes(take input: io.Reader) {
  names = recording.read_names(edit input)
  io.with_stdout(add => {
    recording.each_scan(edit input, names.size, scan => add(change_list.scan_text(names, scan)))
  })
}

fn run(command: Command) {
  match command {
    :changes(scans) => print_changes(open(scans))
  }
}

fn main() -> u8 {
  command = cli.read<Command>("breakers") catch e { return cli.report(e) }
  run(command) catch failure {
    return match failure {
      Damage(damage) => io.report(1, "breakers: {system.unquoted_line(damage.message)}")
      Unreadable(unreadable) => io.report(2, "breakers: {unreadable.error}")
      io.Error(error) => io.report(3, "breakers: the output is incomplete: {error}")
    }
  }

  0
}
