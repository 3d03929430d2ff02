// Recordings that are damaged: in their names, by a cut, or by a time that's refused.
import random
import server/scenarios { CommandResult, run_command, write_file }
import ../helpers { from_1970, start_ms, year_10000_ms }
import ../main { refusal, two_breakers, with_tool }

table BadHeader | input: Str                  | message: Str {
  empty         | ""                          | "this isn't a file of scans"
  other_version | "BRKSCAN2\nA\n\n"           | "this isn't a file of scans"
  cut           | "BRKSCAN1\nA\nB"            | "the list of breakers is cut short"
  no_breakers   | "BRKSCAN1\n\n"              | "there are no breakers"
  no_scans      | "BRKSCAN1\nA\n\n"           | "there are no scans"
  same_name     | "BRKSCAN1\nA\nB\nA\n\n"     | "two breakers are named A"
  two_words     | "BRKSCAN1\nA\nB opened\n\n" | "the name of breaker 2 isn't one printable word"
}

fn without_incomplete(printed: Str) -> List<Str> {
  printed.lines().filter(line => not line.is_empty() and not line.starts_with("INCOMPLETE: "))
}

test "a bad header is refused" with scenarios {
  bad = each(BadHeader.all)
  with_tool(() => {
    expect run_command("changes -", input: bad.input) == refusal(bad.message)
  })
}

test "a name that's repeated out of order is refused, though a sound scan follows" with scenarios {
  file = from_1970(["B", "A", "B"], [(0, [2, 2, 2])])
  with_tool(() => {
    expect run_command("trips -", input: file) == refusal("two breakers are named B")
  })
}

test "a damaged byte gives a report or a message, and never a panic" (position: u16, new_byte: u8)
    with scenarios {
  var file = two_breakers()
  file[Int(position) % file.size] = new_byte
  with_tool(() => {
    result = run_command("report -", input: file)
    expect result.exit_code == if result.stderr.is_empty() { 0 } else { 1 }
  })
}

test "the scans before any damage are listed, and then it's reported" with scenarios {
  first = "scan 2027-01-07T09:00:00.000Z\n  A closed\n"
  second = "scan 2027-01-07T09:00:00.020Z\n  A open\n"
  out_of_range = "the time of scan 3 isn't in the years 1970 to 9999"
  (ms, bytes, message, shown) = each<(Int, List<u8>, Str, Size)>(
    (start_ms + 40, [], "scan 3 is cut short", 2),
    (start_ms + 19, [], "scan 3 is cut short", 2),
    (start_ms + 19, [1], "scan 3 is older than the one before it", 1),
    (-1, [1], out_of_range, 1),
    (year_10000_ms, [1], out_of_range, 1),
  )

  file = from_1970(["A"], [(start_ms, [2]), (start_ms + 20, [1]), (ms, bytes)])
  listed = [first, second][..shown].join("")
  with_tool(() => {
    expect run_command("changes -", input: file) == CommandResult {
      ..refusal(message),
      stdout: "{listed}INCOMPLETE: {message}. This list stops at scan {shown}.\n",
    }
  })
}

test "a recording that's cut anywhere but between scans is never reported as whole" with scenarios {
  header_size = 14
  scan_size = 10
  size = each(0..two_breakers().size)
  with_tool(() => {
    result = run_command("report -", input: two_breakers()[..size])
    whole_scans = max(size - header_size, 0) / scan_size
    if whole_scans == 0 {
      expect (result.exit_code, result.stdout) == (1, "")
    } else if (size - header_size) % scan_size == 0 {
      expect result.exit_code == 0 and not result.stdout.contains("INCOMPLETE")
    } else {
      note = "scan {whole_scans + 1} is cut short. This report stops at scan {whole_scans}."
      expect result.exit_code == 1
      expect result.stdout.contains("\nINCOMPLETE: {note}\n\nLAST TRUSTWORTHY STATES")
    }
  })
}

test "the trips of a damaged recording end with its last sound scan" with scenarios {
  file = from_1970(["ALDER-1"], [(0, [2]), (100, [1]), (120, [])])
  with_tool(() => {
    expect run_command("trips -", input: file) == CommandResult {
      ..refusal("scan 3 is cut short"),
      stdout: """
        TRIPS
          1970-01-01T00:00:00.100Z  ALDER-1  1 opening, seen open for 0s: unfinished, last seen open

        INCOMPLETE: scan 3 is cut short. This report stops at scan 2.

        NEEDS ATTENTION, as of 1970-01-01T00:00:00.100Z
          ALDER-1  open since 1970-01-01T00:00:00.100Z

        TOTALS, for 1 breaker in 2 scans
          trips                   1
          restored automatically  0
          locked out              0
          needing attention       1

        """,
    }
  })
}

test "a scan in which the recorder stopped, and then went on, opens no breaker" with scenarios {
  restart = start_ms + 1025
  file = from_1970(
    ["A", "B", "C", "D"],
    [
      (0, [2, 2, 2, 1]),
      (20, [2]),
      (restart, [2, 2, 2, 1]),
      (restart + 20, [2, 2, 2, 1]),
      (restart + 40, [2, 2, 2, 1]),
    ],
  )

  message = "the time of scan 3 isn't in the years 1970 to 9999"
  with_tool(() => {
    write_file("torn", file)
    expect run_command("trips torn --first") == CommandResult {
      ..refusal(message),
      stdout: """
        TRIPS
        None seen.

        INCOMPLETE: {message}. This report stops at scan 1.

        NEEDS ATTENTION, as of 1970-01-01T00:00:00.000Z
        None seen.

        FIRST TO TRIP
        None seen.

        TOTALS, for 4 breakers in 1 scan
          trips                   0
          restored automatically  0
          locked out              0
          needing attention       0

        """,
    }

    expect run_command("changes -", input: file) == CommandResult {
      ..refusal(message),
      stdout: """
        scan 1970-01-01T00:00:00.000Z (order unknown)
          A closed
          B closed
          C closed
          D open
        INCOMPLETE: {message}. This list stops at scan 1.

        """,
    }
  })
}

test "a time that one wrong bit puts 50 days ahead makes no gap and no stall" with scenarios {
  with_tool(() => {
    write_file("ahead", from_1970(["A"], [(0, [2]), (20, [4]), (40 + (1 << 32), [4]), (60, [1])]))
    expect run_command("report ahead") == CommandResult {
      ..refusal("scan 4 is older than the one before it"),
      stdout: """
        TIMELINE
        scan 2, between 1970-01-01T00:00:00.000Z and 1970-01-01T00:00:00.020Z
          A  began to move from closed

        INCOMPLETE: scan 4 is older than the one before it. This report stops at scan 2.

        LAST TRUSTWORTHY STATES, as of 1970-01-01T00:00:00.020Z
          A  moving since 1970-01-01T00:00:00.020Z

        TOTALS, for 1 breaker in 2 scans
          openings                0
          automatic reclosures    0
          other closings          0
          stalled movements       0
          communication losses    0
          contradictory readings  0

        """,
    }
  })
}

test "nothing is printed if the second scan's time is refused" with scenarios {
  command = each("report", "trips", "changes")
  with_tool(() => {
    expect run_command("{command} -", input: from_1970(["A"], [(40, [4]), (20, [1]), (60, [1])]))
      == refusal("scan 2 is older than the one before it")
  })
}

test "nothing in an answer comes from the scan before one whose time is refused" (seed: u64)
    with scenarios {
  var rng = random.new(seed)
  names: List<Text> = ["A", "B", "C"]
  sound = List.filled_by(
    rng.below(6),
    i => (start_ms + 500 * i, List.filled_by(3, _ => u8(1) << rng.below(4))),
  )
  suspect_ms = start_ms + 3000 + rng.below(20_000)
  refused_ms = [suspect_ms - 1, -1, year_10000_ms][rng.below(3)]
  rest =
    [suspect_ms, refused_ms, start_ms + 30_000][..2 + rng.below(2)].map(ms => (ms, rng.bytes(3)))
  file = from_1970(names, sound + rest)
  with_tool(() => {
    write_file("scans", file)
    for command in ["report", "trips --first", "changes"] {
      expected = run_command("{command} -", input: from_1970(names, sound))
      result = run_command("{command} scans")
      expect result.exit_code == 1
      expect without_incomplete(result.stdout) == without_incomplete(expected.stdout)
      expect run_command("{command} -", input: file) == result
    }
  })
}
