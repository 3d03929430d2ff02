// Files that are written over, or grow, during a run. playback.tests has those that shrink, and
// test/large.sh has real races.
import sim
import server/scenarios { read_file_bytes, start_command, write_file }
import ../helpers { scan_file, stopped_after }
import ../main { two_breakers, with_tool }
import ../plain

// Runs a command on the file "w" again and again, and copies `second` over `first` before each of
// its file operations in turn.
fn each_overwritten_run(command: Str, first: [u8], second: [u8], check: fn(Int?, [u8])) {
  var operation = 1
  loop {
    write_file("w", first)
    ((exit_code, stdout), copied) = sim.pause_at_file_operation(
      operation,
      1m,
      () => {
        process = start_command(command)
        (process.wait_for_exit(1m), process.stdout_bytes())
      },
      _ => write_file("w", second),
    )

    if copied is none { return }
    check(exit_code, stdout)
    operation += 1
  }
}

// A recording in which every breaker always has the same bits. Its names take more than one read.
data Steady {
  names: List<Text> = ["A".repeat(3000), "B".repeat(3000), "C"],
  start: Int = 0,
  scan_count: Size = 3,
  bits: u8 = 1,
}

fn Steady.file(self) -> List<u8> {
  statuses = List.filled(@names.size, @bits)
  scan_file(@names, List.filled_by(@scan_count, i => (@start + 20 * i, statuses)))
}

// Whether `changes` listed this recording alone, either whole or as far as a read that failed.
fn Steady.is_listed(self, exit_code: Int?, stdout: [u8]) -> Bool {
  if exit_code == 0 { return stdout == plain.changes_of(@file()).text.bytes }
  for scan_count in 0..=@scan_count {
    if stdout == stopped_after(scan_count, @file(), is_report: false).bytes {
      return exit_code == 2
    }
  }

  false
}

test "whenever a recording is copied over another, the answer is from just one of them"
    with scenarios {
  first = Steady { bits: 2 }
  other = each(
    Steady { start: 1 },
    Steady { names: first.names[..2] + ["D"] },
    Steady { names: first.names + ["D".repeat(100)] },
    Steady { names: ["A"] },
    // The start of the first one's names and the end of these would name a breaker twice.
    Steady { names: ["D".repeat(5000), first.names[0]], start: 1 },
  )

  second = Steady { ..other, scan_count: each(2, 3, 5) }
  with_tool(() => each_overwritten_run("changes w", first.file(), second.file(), (code, stdout) => {
    expect first.is_listed(code, stdout) or second.is_listed(code, stdout)
  }))
}

test "whenever a recording grows, it's read as far as it went before or after that" with scenarios {
  (first, second) = (Steady {}, Steady { scan_count: 5 })
  with_tool(() => each_overwritten_run("changes w", first.file(), second.file(), (code, stdout) => {
    expect code == 0 and (first.is_listed(code, stdout) or second.is_listed(code, stdout))
  }))
}

test "whenever a list is copied over another, the replay is of just one of them" with scenarios {
  first = Steady { bits: 2, scan_count: 600 }
  other = each(
    Steady { bits: 2, start: 3_600_000 },
    Steady { bits: 2, start: -3_600_000 },
    Steady { bits: 4 },
    Steady { bits: 2, names: first.names[..2] + ["D"] },
    Steady { bits: 2, names: first.names + ["D"] },
  )

  second = Steady { ..other, scan_count: each(500, 700) }
  title = each("", "\u{feff}# A list\n\n")
  lists = [first, second].map(one => title + plain.changes_of(one.file()).text)
  files = [first.file(), second.file()]
  with_tool(() => {
    each_overwritten_run("replay w -o /dev/stdout", lists[0], lists[1], (code, stdout) => {
      expect code == if files.any(file => file == stdout) { 0 } else { 2 }
      expect files.any(file => file.starts_with(stdout))
    })

    each_overwritten_run("replay w -o in", lists[0], lists[1], (code, _) => {
      saved = read_file_bytes("in")
      expect if code == 0 {
        files.any(file => saved == file)
      } else {
        code == 2 and saved == two_breakers()
      }

      write_file("in", two_breakers())
    })
  })
}
