// `trips --first`: the breakers that are first and next, and then those that may have gone earlier.
import random
import time
import server/scenarios { CommandResult, run_command }
import ../helpers { any_storm, from_1970, scan_file }
import ../main { refusal, run_on_list, with_tool }

// BIRCH-1 opens at 100 ms, and `last` is the scan at 120 ms.
fn birch_opens(last: List<u8>) -> List<u8> {
  from_1970(["ALDER-1", "BIRCH-1"], [(0, [2, 2]), (100, [2, 1]), (120, last)])
}

// Returns the lines under FIRST TO TRIP, and the text without that section.
fn cut_section(printed: Str) -> (List<Text>, Text) {
  (above, some(rest)) = printed.cut_text("\nFIRST TO TRIP\n") else panic("no section in {printed}")
  (section, some(below)) = rest.cut_text("\n\n") else panic("nothing follows {rest}")
  (section.lines().map(line => "{line}"), "{above}\n{below}")
}

// The lines under FIRST TO TRIP for the breakers A, B and C, which are closed at the start.
fn leader_lines(scans: List<(Int, List<u8>)>) -> List<Text> {
  file = scan_file(["A", "B", "C"], [(0, [2, 2, 2])] + scans)
  cut_section(run_command("trips - --first --reset 1ms", input: file).stdout).0
}

fn start_of(trip: Str) -> Moment {
  time.parse(trip.words().list()[0]) else panic("no time in {trip}")
}

const cascade = """
  scan 2027-01-07T09:00:00.000Z (order unknown)
    ALDER-1 closed
    BIRCH-1 closed
    CEDAR-1 closed
    DOGWOOD-12 closed
    ELM-1 closed
    TIE-1 open
  scan 2027-01-07T09:00:00.200Z (order unknown)
    BIRCH-1 moving
    CEDAR-1 closed+unreliable
  scan 2027-01-07T09:00:00.600Z
    CEDAR-1 open
  scan 2027-01-07T09:00:01.000Z
    ELM-1 open
  scan 2027-01-07T09:00:01.500Z
    ELM-1 closed
  scan 2027-01-07T09:00:02.000Z
  scan 2027-01-07T09:00:02.250Z
    ALDER-1 open
  scan 2027-01-07T09:00:03.000Z
    DOGWOOD-12 open
  scan 2027-01-07T09:00:04.000Z

  """

const again = """
  scan 2027-01-07T09:00:00.000Z (order unknown)
    ALDER-1 closed
    BIRCH-1 closed
  scan 2027-01-07T09:00:01.000Z
    BIRCH-1 open
  scan 2027-01-07T09:00:01.500Z
    BIRCH-1 closed
  scan 2027-01-07T09:00:07.000Z
  scan 2027-01-07T09:00:08.000Z
    BIRCH-1 open
  scan 2027-01-07T09:00:08.500Z
    BIRCH-1 closed
  scan 2027-01-07T09:01:10.000Z
    ALDER-1 open
  scan 2027-01-07T09:01:11.000Z

  """

test "--first names the first two breakers to trip, and not one that stalled or changed unseen"
    with scenarios {
  with_tool(() => {
    expect run_on_list("trips", cascade, "--first") == CommandResult {
      stdout: """
        TRIPS
          2027-01-07T09:00:01.000Z  ELM-1       1 opening, seen open for 500ms: unfinished, last seen closed
          2027-01-07T09:00:02.250Z  ALDER-1     1 opening, seen open for 1.75s: unfinished, last seen open
          2027-01-07T09:00:03.000Z  DOGWOOD-12  1 opening, seen open for 1s: unfinished, last seen open

        NEEDS ATTENTION, as of 2027-01-07T09:00:04.000Z
          ALDER-1     open since 2027-01-07T09:00:02.250Z
          BIRCH-1     moving since 2027-01-07T09:00:00.200Z, STALLED; 1 stall
          CEDAR-1     open since 2027-01-07T09:00:00.600Z
          DOGWOOD-12  open since 2027-01-07T09:00:03.000Z

        FIRST TO TRIP
          ELM-1 tripped first, at 2027-01-07T09:00:01.000Z
          ALDER-1 tripped next, 1.25s later
          BIRCH-1 may have gone earlier; see the timeline
          CEDAR-1 may have gone earlier; see the timeline

        TOTALS, for 6 breakers in 9 scans
          trips                   3
          restored automatically  0
          locked out              0
          needing attention       4

        """,
    }
  })
}

test "--first passes over the first breaker's later trips" with scenarios {
  with_tool(() => {
    expect run_on_list("trips", again, "--first --reset 5s") == CommandResult {
      stdout: """
        TRIPS
          2027-01-07T09:00:01.000Z  BIRCH-1  1 opening, seen open for 500ms: restored automatically
          2027-01-07T09:00:08.000Z  BIRCH-1  1 opening, seen open for 500ms: unfinished, last seen closed, then a gap
        GAP: no scans for 61.5s, between 2027-01-07T09:00:08.500Z and 2027-01-07T09:01:10.000Z
          2027-01-07T09:01:10.000Z  ALDER-1  1 opening, seen open for 1s: unfinished, last seen open (began in a gap)

        NEEDS ATTENTION, as of 2027-01-07T09:01:11.000Z
          ALDER-1  open since 2027-01-07T09:01:10.000Z

        FIRST TO TRIP
          BIRCH-1 tripped first, at 2027-01-07T09:00:01.000Z
          ALDER-1 tripped next, 69s later (began in a gap)

        TOTALS, for 2 breakers in 8 scans
          trips                   3
          restored automatically  1
          locked out              0
          needing attention       1

        """,
    }
  })
}

test "--first names nobody in a recording with no trip" with scenarios {
  file = from_1970(["ALDER-1", "TIE-1"], [(0, [2, 1]), (100, [2, 1])])
  with_tool(() => {
    expect run_command("trips - --first", input: file) == CommandResult {
      stdout: """
        TRIPS
        None seen.

        NEEDS ATTENTION, as of 1970-01-01T00:00:00.100Z
        None seen.

        FIRST TO TRIP
        None seen.

        TOTALS, for 2 breakers in 2 scans
          trips                   0
          restored automatically  0
          locked out              0
          needing attention       0

        """,
    }
  })
}

test "--first says that the first trip began in a gap" with scenarios {
  with_tool(() => {
    expect run_command("trips - --gap 50ms --first", input: birch_opens([1, 1])) == CommandResult {
      stdout: """
        TRIPS
        GAP: no scans for 100ms, between 1970-01-01T00:00:00.000Z and 1970-01-01T00:00:00.100Z
          1970-01-01T00:00:00.100Z  BIRCH-1  1 opening, seen open for 20ms: unfinished, last seen open (began in a gap)
          1970-01-01T00:00:00.120Z  ALDER-1  1 opening, seen open for 0s: unfinished, last seen open

        NEEDS ATTENTION, as of 1970-01-01T00:00:00.120Z
          ALDER-1  open since 1970-01-01T00:00:00.120Z
          BIRCH-1  open since 1970-01-01T00:00:00.100Z

        FIRST TO TRIP
          BIRCH-1 tripped first, at 1970-01-01T00:00:00.100Z (began in a gap)
          ALDER-1 tripped next, 20ms later

        TOTALS, for 2 breakers in 3 scans
          trips                   2
          restored automatically  0
          locked out              0
          needing attention       2

        """,
    }
  })
}

test "--first singles out none of the breakers that tripped in the same scan" with scenarios {
  with_tool(() => {
    expect leader_lines([(100, [1, 2, 1]), (200, [1, 1, 1])]) == [
      "  A was among the first to trip, at 2027-01-07T09:00:00.100Z (order unknown)",
      "  C was among the first to trip, at 2027-01-07T09:00:00.100Z (order unknown)",
    ]

    expect leader_lines([(100, [2, 1, 2]), (60_100, [1, 1, 1])]) == [
      "  B tripped first, at 2027-01-07T09:00:00.100Z",
      "  A was among the next to trip, 60s later (order unknown) (began in a gap)",
      "  C was among the next to trip, 60s later (order unknown) (began in a gap)",
    ]
  })
}

test "--first knows the order of two scans that have the same time" with scenarios {
  with_tool(() => {
    expect leader_lines([(100, [2, 2, 1]), (100, [2, 1, 1]), (100, [1, 1, 1])])
      == ["  C tripped first, at 2027-01-07T09:00:00.100Z", "  B tripped next, 0s later"]
  })
}

test "two breakers may share the next place at the very time of the first" with scenarios {
  file = from_1970(
    ["A", "B", "C", "D"],
    [
      (0, [2, 2, 2, 2]),
      (10, [2, 1, 2, 2]),
      (10, [1, 1, 1, 2]),
      (20, [1, 1, 1, 4]),
      (60, [1, 1, 1, 4]),
      (70, [1, 1, 1, 8]),
      (80, [1, 1, 1, 4]),
      (120, [1, 1, 1, 4]),
      (127, [1, 1, 1, 2]),
    ],
  )
  with_tool(() => {
    expect run_command("trips - --first --stall 40ms", input: file) == CommandResult {
      stdout: """
        TRIPS
          1970-01-01T00:00:00.010Z  B  1 opening, seen open for 117ms: unfinished, last seen open
          1970-01-01T00:00:00.010Z  A  1 opening, seen open for 117ms: unfinished, last seen open (order unknown)
          1970-01-01T00:00:00.010Z  C  1 opening, seen open for 117ms: unfinished, last seen open (order unknown)

        NEEDS ATTENTION, as of 1970-01-01T00:00:00.127Z
          A  open since 1970-01-01T00:00:00.010Z
          B  open since 1970-01-01T00:00:00.010Z
          C  open since 1970-01-01T00:00:00.010Z
          D  closed since 1970-01-01T00:00:00.127Z; 2 stalls

        FIRST TO TRIP
          B tripped first, at 1970-01-01T00:00:00.010Z
          A was among the next to trip, 0s later (order unknown)
          C was among the next to trip, 0s later (order unknown)

        TOTALS, for 4 breakers in 9 scans
          trips                   3
          restored automatically  0
          locked out              0
          needing attention       4

        """,
    }
  })
}

test "--first knows the next breaker, though the first trips again in its scan" with scenarios {
  with_tool(() => {
    expect leader_lines([(100, [1, 2, 2]), (200, [2, 2, 2]), (300, [2, 2, 2]), (400, [1, 1, 2])])
      == ["  A tripped first, at 2027-01-07T09:00:00.100Z", "  B tripped next, 300ms later"]
  })
}

test "--first gives a place only to trips under TRIPS, and changes nothing else" (seed: u64)
    with scenarios {
  var rng = random.new(seed)
  file = any_storm(edit rng)
  with_tool(() => {
    (lines, rest) = cut_section(run_command("trips - --first --reset 2s", input: file).stdout)
    expect run_command("trips - --reset 2s", input: file) == CommandResult { stdout: rest }

    trips = rest.lines().filter(line => line.contains(", seen open for "))
    expect trips.is_empty() == (lines == ["None seen."])
    top = trips.first() else return
    earliest = start_of(top)
    for line in lines {
      if line.ends_with(" may have gone earlier; see the timeline") { continue }
      name = line.words().list()[0]
      expect trips.any(trip => {
        began = trip.words().list()[0]
        trip.words().get(1) == name
          and (line.contains(", at {began}")
            or line.contains(", {start_of(trip) - earliest} later"))
      })
    }
  })
}

test "what --first says of a breaker doesn't depend on the order of the names" (seed: u64)
    with scenarios {
  var rng = random.new(seed)
  scans = List.filled_by(
    8,
    i => (i / 2 * 100, List.filled_by(4, _ => u8(if rng.below(4) == 0 { 1 } else { 2 }))),
  )
  file = scan_file(["A", "B", "C", "D"], scans)
  mirrored = scan_file(["D", "C", "B", "A"], scans.map(((ms, bytes)) => (ms, bytes.reversed())))
  with_tool(() => {
    expect cut_section(run_command("trips - --first --reset 1ms", input: file).stdout).0.sorted()
      == cut_section(run_command("trips - --first --reset 1ms", input: mirrored).stdout).0.sorted()
  })
}

test "--first warns of a breaker that left closed before the first one did" with scenarios {
  with_tool(() => {
    expect leader_lines([(100, [4, 2, 2]), (200, [4, 1, 2]), (300, [1, 1, 2])]) == [
      "  B tripped first, at 2027-01-07T09:00:00.200Z",
      "  A tripped next, 100ms later",
      "  A may have gone earlier; see the timeline",
    ]
  })
}

test "--first knows a stir by trustworthy readings alone" with scenarios {
  file = from_1970(
    ["A", "B", "C", "D", "E", "F"],
    [
      (0, [2, 2, 2, 4, 1, 2]),
      (20, [4, 2, 10, 1, 4, 9]),
      (40, [4, 2, 1, 2, 2, 2]),
      (60, [4, 1, 1, 2, 2, 2]),
      (80, [1, 1, 1, 2, 2, 2]),
    ],
  )
  with_tool(() => {
    expect run_command("trips - --first", input: file) == CommandResult {
      stdout: """
        TRIPS
          1970-01-01T00:00:00.060Z  B  1 opening, seen open for 20ms: unfinished, last seen open
          1970-01-01T00:00:00.080Z  A  1 opening, seen open for 0s: unfinished, last seen open

        NEEDS ATTENTION, as of 1970-01-01T00:00:00.080Z
          A  open since 1970-01-01T00:00:00.080Z
          B  open since 1970-01-01T00:00:00.060Z
          C  open since 1970-01-01T00:00:00.040Z

        FIRST TO TRIP
          B tripped first, at 1970-01-01T00:00:00.060Z
          A tripped next, 20ms later
          A may have gone earlier; see the timeline
          C may have gone earlier; see the timeline
          D may have gone earlier; see the timeline

        TOTALS, for 6 breakers in 5 scans
          trips                   2
          restored automatically  0
          locked out              0
          needing attention       3

        """,
    }
  })
}

test "--first goes by the stir that led to the trip, and not by an earlier one" with scenarios {
  file = from_1970(
    ["A", "B", "C"],
    [
      (0, [2, 2, 2]),
      (10, [2, 4, 2]),
      (20, [2, 2, 2]),
      (40, [2, 4, 4]),
      (60, [4, 4, 4]),
      (80, [4, 1, 2]),
      (100, [1, 1, 2]),
    ],
  )
  with_tool(() => {
    expect run_command("trips - --first", input: file) == CommandResult {
      stdout: """
        TRIPS
          1970-01-01T00:00:00.080Z  B  1 opening, seen open for 20ms: unfinished, last seen open
          1970-01-01T00:00:00.100Z  A  1 opening, seen open for 0s: unfinished, last seen open

        NEEDS ATTENTION, as of 1970-01-01T00:00:00.100Z
          A  open since 1970-01-01T00:00:00.100Z
          B  open since 1970-01-01T00:00:00.080Z

        FIRST TO TRIP
          B tripped first, at 1970-01-01T00:00:00.080Z
          A tripped next, 20ms later
          C may have gone earlier; see the timeline

        TOTALS, for 3 breakers in 7 scans
          trips                   2
          restored automatically  0
          locked out              0
          needing attention       2

        """,
    }
  })
}

test "--first goes by the earliest stir of a tie, and doesn't warn of those in it" with scenarios {
  file = from_1970(
    ["A", "B", "C", "D"],
    [
      (0, [2, 2, 2, 2]),
      (20, [2, 2, 2, 4]),
      (40, [2, 4, 2, 4]),
      (60, [2, 4, 4, 4]),
      (80, [1, 1, 4, 4]),
    ],
  )
  with_tool(() => {
    expect run_command("trips - --first", input: file) == CommandResult {
      stdout: """
        TRIPS
          1970-01-01T00:00:00.080Z  A  1 opening, seen open for 0s: unfinished, last seen open (order unknown)
          1970-01-01T00:00:00.080Z  B  1 opening, seen open for 0s: unfinished, last seen open (order unknown)

        NEEDS ATTENTION, as of 1970-01-01T00:00:00.080Z
          A  open since 1970-01-01T00:00:00.080Z
          B  open since 1970-01-01T00:00:00.080Z
          C  moving since 1970-01-01T00:00:00.060Z
          D  moving since 1970-01-01T00:00:00.020Z

        FIRST TO TRIP
          A was among the first to trip, at 1970-01-01T00:00:00.080Z (order unknown)
          B was among the first to trip, at 1970-01-01T00:00:00.080Z (order unknown)
          D may have gone earlier; see the timeline

        TOTALS, for 4 breakers in 5 scans
          trips                   2
          restored automatically  0
          locked out              0
          needing attention       4

        """,
    }
  })
}

test "no breaker that's left out of FIRST TO TRIP had left closed by the time the first did" (
  seed: u64,
) with scenarios {
  var rng = random.new(seed)
  readings: [u8] = [2, 2, 2, 2, 4, 4, 1, 8, 3]
  scans = List.filled_by(
    8,
    i => (i / 2 * 100, List.filled_by(3, _ => readings[rng.below(readings.size)])),
  )
  with_tool(() => {
    lines = leader_lines(scans)
    for count in 1..=scans.size {
      if leader_lines(scans[..count]) == ["None seen."] { continue }

      // Each history runs from the start, where all are closed, to the scan of the first trip.
      histories = List.filled_by(3, b => [u8(2)] + scans[..count].map(scan => scan.1[b]))
      firsts = lines.filter(line => line.contains(" first")).map(line => Int(line[2] - 'A'))
      last_closed =
        firsts.filter_map(b => histories[b].find_last(2)).min() else panic("nobody is first")
      for b, history in histories {
        has_left = history[..last_closed + 2].any(bits => bits is 1 | 4)
        expect not has_left or lines.any(line => line[2] - 'A' == b)
      }

      return
    }
  })
}

test "--first goes by the sound scans of a damaged recording" with scenarios {
  with_tool(() => {
    expect run_command("trips - --first", input: birch_opens([1])) == CommandResult {
      ..refusal("scan 3 is cut short"),
      stdout: """
        TRIPS
          1970-01-01T00:00:00.100Z  BIRCH-1  1 opening, seen open for 0s: unfinished, last seen open

        INCOMPLETE: scan 3 is cut short. This report stops at scan 2.

        NEEDS ATTENTION, as of 1970-01-01T00:00:00.100Z
          BIRCH-1  open since 1970-01-01T00:00:00.100Z

        FIRST TO TRIP
          BIRCH-1 tripped first, at 1970-01-01T00:00:00.100Z

        TOTALS, for 2 breakers in 2 scans
          trips                   1
          restored automatically  0
          locked out              0
          needing attention       1

        """,
    }
  })
}

test "--first warns of nobody if the only trip is in a scan that's left out" with scenarios {
  file = from_1970(["A", "B"], [(0, [2, 2]), (20, [4, 2]), (40, [4, 1]), (30, [4, 1])])
  with_tool(() => {
    expect run_command("trips - --first", input: file) == CommandResult {
      ..refusal("scan 4 is older than the one before it"),
      stdout: """
        TRIPS
        None seen.

        INCOMPLETE: scan 4 is older than the one before it. This report stops at scan 2.

        NEEDS ATTENTION, as of 1970-01-01T00:00:00.020Z
          A  moving since 1970-01-01T00:00:00.020Z

        FIRST TO TRIP
        None seen.

        TOTALS, for 2 breakers in 2 scans
          trips                   0
          restored automatically  0
          locked out              0
          needing attention       1

        """,
    }
  })
}

test "the other commands refuse --first" with scenarios {
  command = each("report in", "changes in", "replay - -o scans")
  with_tool(() => {
    unknown = run_command("{command} --unheard-of")
    expect run_command("{command} --first")
      == CommandResult { exit_code: 2, stderr: unknown.stderr.replace("--unheard-of", "--first") }
  })
}
