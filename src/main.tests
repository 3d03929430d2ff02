// These tests run the real main on a simulated machine.
import random
import time
import server/scenarios { CommandResult, run_command, start_command, write_file }
import ./change_list { replayed }
import ./helpers { any_recording, any_storm, default_timing, from_1970, scan_file }
import ./plain

pub fn two_breakers() -> List<u8> {
  scan_file(["A", "B"], [(0, [0x02, 0x12]), (20, [0x82, 0xe2]), (40, [0x02, 0x0a])])
}

pub fn with_tool(scene: fn()) {
  scenarios.run(main, autostart: false, files: [("in", two_breakers())], scene)
}

pub fn refusal(message: Str) -> CommandResult {
  CommandResult { exit_code: 1, stderr: "breakers: {message}\n" }
}

pub const two_breakers_changes = """
  scan 2027-01-07T09:00:00.000Z (order unknown)
    A closed
    B closed
  scan 2027-01-07T09:00:00.020Z
  scan 2027-01-07T09:00:00.040Z
    B closed+unreliable

  """

test "changes lists every scan, and only the bits that matter" with scenarios {
  with_tool(() => {
    expect run_command("changes in") == CommandResult { stdout: two_breakers_changes }
    expect run_command("changes -", input: two_breakers())
      == CommandResult { stdout: two_breakers_changes }
  })
}

test "a missing file, a wrong command and help" with scenarios {
  with_tool(() => {
    expect run_command("changes x")
      == CommandResult { exit_code: 2, stderr: "breakers: \"x\": no such file or folder\n" }
    expect run_command("explain in").exit_code == 2
    expect run_command("--help").stdout.contains("usage")
  })
}

test "a reader that goes away ends the tool with 141" with scenarios {
  with_tool(() => {
    process = start_command("changes in")
    process.close_output()
    expect process.wait_for_exit(1m) == 141
  })
}

const storm: [u8] = embed "../examples/storm.txt"

const storm_report: [u8] = embed "../examples/storm.report"

test "the storm's report, and how the options change it" with scenarios {
  with_tool(() => {
    expect run_command("replay - -o storm", input: storm) == CommandResult {}
    expect run_command("report storm") == CommandResult { stdout: storm_report.utf8_lossy() }
    expect run_command("report storm --reclose 499ms").stdout.contains("ALDER-1  CLOSED\n")
    expect run_command("report storm --stall 1001ms").stdout.contains("still moving after 1.1s\n")
    expect run_command("report storm --stall 0s").exit_code == 2
  })
}

fn result_of(printed: plain.Printed) -> CommandResult {
  message = printed.damage else return CommandResult { stdout: printed.text }
  CommandResult { ..refusal(message), stdout: printed.text }
}

// Runs each command that reads scans on a file, and on a pipe.
fn expect_plain_answers(file: [u8]) {
  listed = result_of(plain.changes_of(file))
  reported = result_of(plain.report_of(file, default_timing))
  summed_up = result_of(plain.trips_of(file, default_timing, 30s))
  with_tool(() => {
    write_file("scans", file)
    expect run_command("changes scans") == listed
    expect run_command("changes -", input: file) == listed
    expect run_command("report scans") == reported
    expect run_command("report -", input: file) == reported
    expect run_command("trips scans") == summed_up
    expect run_command("trips -", input: file) == summed_up
    expect run_command("trips scans --first")
      == result_of(plain.trips_of(file, default_timing, 30s, shows_first: true))

    // With this limit, few of the pauses are gaps.
    few_gaps = Timing { ..default_timing, gap_limit: 24h }
    expect run_command("report scans --gap 24h") == result_of(plain.report_of(file, few_gaps))
    expect run_command("trips scans --gap 24h") == result_of(plain.trips_of(file, few_gaps, 30s))
  })
}

test "the storm gets the plain version's answers" with scenarios {
  expect_plain_answers(replayed(storm))
}

test "any recording gets the plain version's answers" (seed: u64) with scenarios {
  var rng = random.new(seed)
  breaker_count = 1 + rng.below([4, 300][rng.below(2)])
  expect_plain_answers(any_recording(edit rng, breaker_count, rng.below(30)))
}

// Replays a list of changes as the file "scans", and runs a command on that.
fn run_on_list(command: Str, list: Str, options: Str = "") -> CommandResult {
  expect run_command("replay - -o scans", input: list) == CommandResult {}
  run_command("{command} scans {options}")
}

const quiet = """
  scan 2027-01-07T09:00:00.000Z
    ALDER-1 closed
  scan 2027-01-07T09:00:00.020Z
  scan 2027-01-07T10:00:00.000Z
  scan 2027-01-07T10:00:00.020Z
  scan 2027-01-07T10:00:10.020Z
  scan 2027-01-07T10:00:20.021Z

  """

test "an hour with no scans isn't reported as an hour in which nothing happened" with scenarios {
  with_tool(() => {
    expect run_on_list("report", quiet) == CommandResult {
      stdout: """
        TIMELINE
        GAP: no scans for 3599.98s, between 2027-01-07T09:00:00.020Z and 2027-01-07T10:00:00.000Z
        GAP: no scans for 10.001s, between 2027-01-07T10:00:10.020Z and 2027-01-07T10:00:20.021Z

        LAST TRUSTWORTHY STATES, as of 2027-01-07T10:00:20.021Z
          ALDER-1  closed since 2027-01-07T09:00:00.000Z

        TOTALS, for 1 breaker in 6 scans
          openings                0
          automatic reclosures    0
          other closings          0
          stalled movements       0
          communication losses    0
          contradictory readings  0
          gaps in the recording   2

        """,
    }
  })
}

test "--gap sets the longest pause that isn't a gap, and has to be above 0" with scenarios {
  with_tool(() => {
    expect run_on_list("report", quiet, "--gap 3599.98s").stdout
      .starts_with("TIMELINE\nNothing happened.\n")
    expect run_on_list("report", quiet, "--gap 3599.979s").stdout
      .ends_with("  gaps in the recording   1\n")
    expect run_on_list("report", quiet, "--gap 1us").stdout
      .ends_with("  gaps in the recording   5\n")
    expect run_on_list("report", quiet, "--gap 0s")
      == CommandResult { exit_code: 2, stderr: "breakers: --gap has to be above 0 (see --help)\n" }
    expect run_on_list("report", quiet, "--gap -1s") == CommandResult {
      exit_code: 2,
      stderr: "breakers: --gap has to be a length of time, such as 250ms, 30s or 1h30m (see --help)\n",
    }
  })
}

const outage = """
  scan 2027-01-07T09:00:00.000Z
    ALDER-1 closed
    ALDER-2 closed
  scan 2027-01-07T09:00:00.100Z
  scan 2027-01-07T10:00:00.100Z
    ALDER-1 open
  scan 2027-01-07T10:00:01.100Z
    ALDER-1 closed
  scan 2027-01-07T10:00:01.200Z
    ALDER-1 open
  scan 2027-01-07T10:00:01.700Z
    ALDER-1 closed

  """

test "a breaker that may have been open for an hour hasn't reclosed automatically" with scenarios {
  with_tool(() => {
    expect run_on_list("report", outage) == CommandResult {
      stdout: """
        TIMELINE
        GAP: no scans for 3600s, between 2027-01-07T09:00:00.100Z and 2027-01-07T10:00:00.100Z
        scan 3, between 2027-01-07T09:00:00.100Z and 2027-01-07T10:00:00.100Z
          ALDER-1  OPENED
        scan 4, between 2027-01-07T10:00:00.100Z and 2027-01-07T10:00:01.100Z
          ALDER-1  CLOSED
        scan 5, between 2027-01-07T10:00:01.100Z and 2027-01-07T10:00:01.200Z
          ALDER-1  OPENED
        scan 6, between 2027-01-07T10:00:01.200Z and 2027-01-07T10:00:01.700Z
          ALDER-1  RECLOSED automatically, 500ms after it opened

        LAST TRUSTWORTHY STATES, as of 2027-01-07T10:00:01.700Z
          ALDER-1  closed since 2027-01-07T10:00:01.700Z
          ALDER-2  closed since 2027-01-07T09:00:00.000Z

        TOTALS, for 2 breakers in 6 scans
          openings                2
          automatic reclosures    1
          other closings          1
          stalled movements       0
          communication losses    0
          contradictory readings  0
          gaps in the recording   1

        """,
    }
  })
}

test "a pause that --gap allows doesn't hide the time of an opening" with scenarios {
  with_tool(() => {
    expect run_on_list("report", outage, "--gap 1h") == CommandResult {
      stdout: """
        TIMELINE
        scan 3, between 2027-01-07T09:00:00.100Z and 2027-01-07T10:00:00.100Z
          ALDER-1  OPENED
        scan 4, between 2027-01-07T10:00:00.100Z and 2027-01-07T10:00:01.100Z
          ALDER-1  RECLOSED automatically, 1s after it opened
        scan 5, between 2027-01-07T10:00:01.100Z and 2027-01-07T10:00:01.200Z
          ALDER-1  OPENED
        scan 6, between 2027-01-07T10:00:01.200Z and 2027-01-07T10:00:01.700Z
          ALDER-1  RECLOSED automatically, 500ms after it opened

        LAST TRUSTWORTHY STATES, as of 2027-01-07T10:00:01.700Z
          ALDER-1  closed since 2027-01-07T10:00:01.700Z
          ALDER-2  closed since 2027-01-07T09:00:00.000Z

        TOTALS, for 2 breakers in 6 scans
          openings                2
          automatic reclosures    2
          other closings          0
          stalled movements       0
          communication losses    0
          contradictory readings  0

        """,
    }
  })
}

const mixed = """
  scan 2027-01-07T09:00:00.000Z
    ALDER-1 closed
    BIRCH-1 closed
    CEDAR-1 closed
    DOGWD-1 closed
    ELDER-1 closed
  scan 2027-01-07T09:00:00.100Z
    ALDER-1 open
    BIRCH-1 moving
    CEDAR-1 moving
  scan 2027-01-07T09:00:12.100Z
    ALDER-1 closed
    CEDAR-1 open
    DOGWD-1 moving
    ELDER-1 open+unreliable
  scan 2027-01-07T09:00:12.200Z
    CEDAR-1 moving
    DOGWD-1 open
  scan 2027-01-07T09:00:12.700Z
    CEDAR-1 closed
    DOGWD-1 closed

  """

test "the window and the time for a stall run on through a gap, unless it hides the opening"
    with scenarios {
  with_tool(() => {
    expect run_on_list("report", mixed) == CommandResult {
      stdout: """
        TIMELINE
        scan 2, between 2027-01-07T09:00:00.000Z and 2027-01-07T09:00:00.100Z (order unknown)
          ALDER-1  OPENED
          BIRCH-1  began to move from closed
          CEDAR-1  began to move from closed
        GAP: no scans for 12s, between 2027-01-07T09:00:00.100Z and 2027-01-07T09:00:12.100Z
        scan 3, between 2027-01-07T09:00:00.100Z and 2027-01-07T09:00:12.100Z (order unknown)
          ALDER-1  RECLOSED automatically, 12s after it opened
          BIRCH-1  STALLED, still moving after 12s
          CEDAR-1  OPENED
          DOGWD-1  began to move from closed
          ELDER-1  COMMUNICATION LOST
        scan 4, between 2027-01-07T09:00:12.100Z and 2027-01-07T09:00:12.200Z (order unknown)
          CEDAR-1  began to move from open
          DOGWD-1  OPENED
        scan 5, between 2027-01-07T09:00:12.200Z and 2027-01-07T09:00:12.700Z (order unknown)
          CEDAR-1  CLOSED
          DOGWD-1  RECLOSED automatically, 500ms after it opened

        LAST TRUSTWORTHY STATES, as of 2027-01-07T09:00:12.700Z
          ALDER-1  closed since 2027-01-07T09:00:12.100Z
          BIRCH-1  moving since 2027-01-07T09:00:00.100Z, STALLED
          CEDAR-1  closed since 2027-01-07T09:00:12.700Z
          DOGWD-1  closed since 2027-01-07T09:00:12.700Z
          ELDER-1  closed when last seen at 2027-01-07T09:00:00.100Z; COMMUNICATION LOST since 2027-01-07T09:00:12.100Z

        TOTALS, for 5 breakers in 5 scans
          openings                3
          automatic reclosures    2
          other closings          1
          stalled movements       1
          communication losses    1
          contradictory readings  0
          gaps in the recording   1

        """,
    }
  })
}

const long_storm = """
  scan 2027-01-07T09:00:00.000Z (order unknown)
    ALDER-1 closed
    ALDER-2 closed
    BIRCH-1 closed
    BIRCH-2 closed
    CEDAR-1 closed
    CEDAR-2 closed
    ELM-1 closed
    TIE-1 open
  scan 2027-01-07T09:00:01.000Z (order unknown)
    ALDER-1 open
    ALDER-2 open
    CEDAR-2 moving
  scan 2027-01-07T09:00:01.500Z (order unknown)
    ALDER-1 closed
    ALDER-2 closed
  scan 2027-01-07T09:00:02.000Z (order unknown)
    ALDER-2 open
    BIRCH-1 open
  scan 2027-01-07T09:00:07.000Z
    ALDER-2 closed
  scan 2027-01-07T09:00:07.500Z (order unknown)
    ALDER-2 open
    BIRCH-2 open
    CEDAR-2 closed
  scan 2027-01-07T09:00:17.500Z (order unknown)
    BIRCH-1 closed
    CEDAR-1 open
  scan 2027-01-07T09:00:18.000Z
  scan 2027-01-07T09:00:18.500Z
  scan 2027-01-07T09:00:25.000Z
    CEDAR-1 moving
  scan 2027-01-07T09:00:31.500Z
  scan 2027-01-07T09:00:32.500Z
    ALDER-1 open
  scan 2027-01-07T09:00:33.000Z
    ALDER-1 closed
  scan 2027-01-07T09:00:40.000Z
  scan 2027-01-07T09:00:47.500Z
    ELM-1 open
  scan 2027-01-07T09:00:55.000Z
  scan 2027-01-07T09:01:02.500Z

  """

const long_storm_trips = """
  TRIPS
    2027-01-07T09:00:01.000Z  ALDER-1  1 opening, seen open for 500ms: restored automatically (order unknown)
    2027-01-07T09:00:01.000Z  ALDER-2  3 openings, seen open for 60.5s: LOCKED OUT (order unknown)
    2027-01-07T09:00:02.000Z  BIRCH-1  1 opening, seen open for 15.5s: restored
    2027-01-07T09:00:07.500Z  BIRCH-2  1 opening, seen open for 55s: STAYED OPEN
    2027-01-07T09:00:17.500Z  CEDAR-1  1 opening, seen open for 45s: STALLED
    2027-01-07T09:00:32.500Z  ALDER-1  1 opening, seen open for 500ms: unfinished, last seen closed
    2027-01-07T09:00:47.500Z  ELM-1    1 opening, seen open for 15s: unfinished, last seen open

  NEEDS ATTENTION, as of 2027-01-07T09:01:02.500Z
    ALDER-2  open since 2027-01-07T09:00:07.500Z
    BIRCH-2  open since 2027-01-07T09:00:07.500Z
    CEDAR-1  moving since 2027-01-07T09:00:25.000Z, STALLED; 1 stall
    CEDAR-2  closed since 2027-01-07T09:00:07.500Z; 1 stall
    ELM-1    open since 2027-01-07T09:00:47.500Z

  TOTALS, for 8 breakers in 17 scans
    trips                   7
    restored automatically  1
    locked out              1
    needing attention       5

  """

test "trips gives each trip its outcome, and lists what needs attention" with scenarios {
  with_tool(() => {
    expect run_on_list("trips", long_storm) == CommandResult { stdout: long_storm_trips }
  })
}

test "--reset and --reclose change the outcomes, and --reset has to be above 0" with scenarios {
  changed = long_storm_trips
    .replace("15.5s: restored\n", "15.5s: restored automatically\n")
    .replace("unfinished, last seen closed", "restored automatically")
    .replace("restored automatically  1", "restored automatically  3")
  with_tool(() => {
    expect run_on_list("trips", long_storm, "--reset 500ms --reclose 20s")
      == CommandResult { stdout: changed }
    expect run_on_list("trips", long_storm, "--reset 0s") == CommandResult {
      exit_code: 2,
      stderr: "breakers: --reset has to be above 0 (see --help)\n",
    }

    expect run_command("trips scans --gap 0s") == run_command("report scans --gap 0s")
    expect run_command("trips scans --stall 0s") == run_command("report scans --stall 0s")
    expect run_command("report scans --reset 1s").exit_code == 2
  })
}

const dropouts = """
  scan 2027-01-07T09:00:00.000Z (order unknown)
    ALDER-1 closed
    BIRCH-1 closed
    CEDAR-1 closed
    CEDAR-2 closed
    ELM-1 closed
    FIR-1 closed
    TIE-1 open
  scan 2027-01-07T09:00:01.000Z (order unknown)
    ALDER-1 open
    TIE-1 open+unreliable
  scan 2027-01-07T09:00:01.500Z (order unknown)
    ALDER-1 closed
    BIRCH-1 open
    TIE-1 open
  scan 2027-01-07T09:00:02.000Z (order unknown)
    ALDER-1 open
    BIRCH-1 closed+unreliable
    CEDAR-1 open+unreliable
  scan 2027-01-07T09:00:03.000Z (order unknown)
    BIRCH-1 closed
    CEDAR-1 open
    CEDAR-2 open
  scan 2027-01-07T09:00:10.000Z
    CEDAR-2 open+closed
  scan 2027-01-07T09:00:17.000Z
  scan 2027-01-07T09:00:18.000Z
    ELM-1 open
  scan 2027-01-07T09:00:18.500Z
    ELM-1 closed
  scan 2027-01-07T09:10:00.000Z
    FIR-1 open
  scan 2027-01-07T09:10:01.000Z
    FIR-1 closed
  scan 2027-01-07T09:10:06.000Z

  """

test "a trip ends before a gap, or a reading that can't be trusted" with scenarios {
  with_tool(() => {
    expect run_on_list("trips", dropouts, "--reset 5s") == CommandResult {
      stdout: """
        TRIPS
          2027-01-07T09:00:01.000Z  ALDER-1  2 openings, seen open for 17s: LOCKED OUT, then a gap
          2027-01-07T09:00:01.500Z  BIRCH-1  1 opening, seen open for 0s: unfinished, last seen open, then COMMUNICATION LOST
          2027-01-07T09:00:03.000Z  CEDAR-2  1 opening, seen open for 0s: unfinished, last seen open, then READING CONTRADICTORY
          2027-01-07T09:00:18.000Z  ELM-1    1 opening, seen open for 500ms: unfinished, last seen closed, then a gap
        GAP: no scans for 581.5s, between 2027-01-07T09:00:18.500Z and 2027-01-07T09:10:00.000Z
          2027-01-07T09:10:00.000Z  FIR-1    1 opening, seen open for 1s: restored (began in a gap)

        NEEDS ATTENTION, as of 2027-01-07T09:10:06.000Z
          ALDER-1  open since 2027-01-07T09:00:02.000Z
          CEDAR-1  open since 2027-01-07T09:00:03.000Z
          CEDAR-2  open when last seen at 2027-01-07T09:00:03.000Z; READING CONTRADICTORY since 2027-01-07T09:00:10.000Z

        TOTALS, for 7 breakers in 12 scans
          trips                   5
          restored automatically  0
          locked out              1
          needing attention       3

        """,
    }
  })
}

test "a quiet recording has no trips, and its spare needs no attention" with scenarios {
  file = from_1970(["ALDER-1", "TIE-1"], [(0, [2, 1]), (100, [2, 1])])
  with_tool(() => {
    expect run_command("trips -", input: file) == CommandResult {
      stdout: """
        TRIPS
        None seen.

        NEEDS ATTENTION, as of 1970-01-01T00:00:00.100Z
        None seen.

        TOTALS, for 2 breakers in 2 scans
          trips                   0
          restored automatically  0
          locked out              0
          needing attention       0

        """,
    }
  })
}

test "gaps are shown even if there's no trip" with scenarios {
  with_tool(() => {
    expect run_on_list("trips", quiet).stdout.starts_with("""
      TRIPS
      GAP: no scans for 3599.98s, between 2027-01-07T09:00:00.020Z and 2027-01-07T10:00:00.000Z
      GAP: no scans for 10.001s, between 2027-01-07T10:00:10.020Z and 2027-01-07T10:00:20.021Z
      None seen.

      NEEDS ATTENTION
      """)
  })
}

test "any storm's trips are the plain version's, whatever the limits" (seed: u64) with scenarios {
  var rng = random.new(seed)
  with_tool(() => {
    for _ in 0..5 {
      file = any_storm(edit rng)
      (stall, reclose) = (500ms * (1 + rng.below(4)), 500ms * rng.below(6))
      (gap, reset) = ([999ms, 1s, 10s, 1m][rng.below(4)], [1us, 500ms, 2s, 4s][rng.below(4)])
      timing = Timing { stall_limit: stall, reclose_window: reclose, gap_limit: gap }
      options = "--stall {stall} --reclose {reclose} --gap {gap} --reset {reset}"
      expect run_command("trips - {options}", input: file)
        == result_of(plain.trips_of(file, timing, reset))
      expect run_command("trips - --first {options}", input: file)
        == result_of(plain.trips_of(file, timing, reset, shows_first: true))
    }
  })
}

// Adds up the numbers that follow the name on each line that has these words.
fn sum_of_lines(text: Str, words: Str) -> Int {
  lines = text.lines().filter(line => line.contains(words))
  lines.sum(line => line.words().get(2)?.to_int() else panic("no count in {line}"))
}

test "the trips have as many openings as the report counts" (seed: u64) with scenarios {
  var rng = random.new(seed)
  file = any_storm(edit rng)
  with_tool(() => {
    openings =
      sum_of_lines(run_command("trips - --reset 2s", input: file).stdout, ", seen open for ")
    expect run_command("report -", input: file).stdout
      .contains("  openings                {openings}\n")
  })
}

const cascade = """
  scan 2027-01-07T09:00:00.000Z (order unknown)
    ALDER-1 closed
    BIRCH-1 closed
    CEDAR-1 closed
    DOGWOOD-12 closed
    ELM-1 closed
    TIE-1 open
  scan 2027-01-07T09:00:00.200Z (order unknown)
    BIRCH-1 moving
    CEDAR-1 closed+unreliable
  scan 2027-01-07T09:00:00.600Z
    CEDAR-1 open
  scan 2027-01-07T09:00:01.000Z
    ELM-1 open
  scan 2027-01-07T09:00:01.500Z
    ELM-1 closed
  scan 2027-01-07T09:00:02.000Z
  scan 2027-01-07T09:00:02.250Z
    ALDER-1 open
  scan 2027-01-07T09:00:03.000Z
    DOGWOOD-12 open
  scan 2027-01-07T09:00:04.000Z

  """

test "--first names the first two breakers to trip, and not one that stalled or changed unseen"
    with scenarios {
  with_tool(() => {
    expect run_on_list("trips", cascade, "--first") == CommandResult {
      stdout: """
        TRIPS
          2027-01-07T09:00:01.000Z  ELM-1       1 opening, seen open for 500ms: unfinished, last seen closed
          2027-01-07T09:00:02.250Z  ALDER-1     1 opening, seen open for 1.75s: unfinished, last seen open
          2027-01-07T09:00:03.000Z  DOGWOOD-12  1 opening, seen open for 1s: unfinished, last seen open

        NEEDS ATTENTION, as of 2027-01-07T09:00:04.000Z
          ALDER-1     open since 2027-01-07T09:00:02.250Z
          BIRCH-1     moving since 2027-01-07T09:00:00.200Z, STALLED; 1 stall
          CEDAR-1     open since 2027-01-07T09:00:00.600Z
          DOGWOOD-12  open since 2027-01-07T09:00:03.000Z

        FIRST TO TRIP
          ELM-1 tripped first, at 2027-01-07T09:00:01.000Z
          ALDER-1 tripped next, 1.25s later
          BIRCH-1 may have gone earlier; see the timeline
          CEDAR-1 may have gone earlier; see the timeline

        TOTALS, for 6 breakers in 9 scans
          trips                   3
          restored automatically  0
          locked out              0
          needing attention       4

        """,
    }
  })
}

test "the other commands refuse --first" with scenarios {
  command = each("report in", "changes in", "replay - -o scans")
  with_tool(() => {
    unknown = run_command("{command} --unheard-of")
    expect run_command("{command} --first")
      == CommandResult { exit_code: 2, stderr: unknown.stderr.replace("--unheard-of", "--first") }
  })
}

const again = """
  scan 2027-01-07T09:00:00.000Z (order unknown)
    ALDER-1 closed
    BIRCH-1 closed
  scan 2027-01-07T09:00:01.000Z
    BIRCH-1 open
  scan 2027-01-07T09:00:01.500Z
    BIRCH-1 closed
  scan 2027-01-07T09:00:07.000Z
  scan 2027-01-07T09:00:08.000Z
    BIRCH-1 open
  scan 2027-01-07T09:00:08.500Z
    BIRCH-1 closed
  scan 2027-01-07T09:01:10.000Z
    ALDER-1 open
  scan 2027-01-07T09:01:11.000Z

  """

test "--first passes over the first breaker's later trips" with scenarios {
  with_tool(() => {
    expect run_on_list("trips", again, "--first --reset 5s") == CommandResult {
      stdout: """
        TRIPS
          2027-01-07T09:00:01.000Z  BIRCH-1  1 opening, seen open for 500ms: restored automatically
          2027-01-07T09:00:08.000Z  BIRCH-1  1 opening, seen open for 500ms: unfinished, last seen closed, then a gap
        GAP: no scans for 61.5s, between 2027-01-07T09:00:08.500Z and 2027-01-07T09:01:10.000Z
          2027-01-07T09:01:10.000Z  ALDER-1  1 opening, seen open for 1s: unfinished, last seen open (began in a gap)

        NEEDS ATTENTION, as of 2027-01-07T09:01:11.000Z
          ALDER-1  open since 2027-01-07T09:01:10.000Z

        FIRST TO TRIP
          BIRCH-1 tripped first, at 2027-01-07T09:00:01.000Z
          ALDER-1 tripped next, 69s later (began in a gap)

        TOTALS, for 2 breakers in 8 scans
          trips                   3
          restored automatically  1
          locked out              0
          needing attention       1

        """,
    }
  })
}

test "--first names nobody in a recording with no trip" with scenarios {
  file = from_1970(["ALDER-1", "TIE-1"], [(0, [2, 1]), (100, [2, 1])])
  with_tool(() => {
    expect run_command("trips - --first", input: file) == CommandResult {
      stdout: """
        TRIPS
        None seen.

        NEEDS ATTENTION, as of 1970-01-01T00:00:00.100Z
        None seen.

        FIRST TO TRIP
        None seen.

        TOTALS, for 2 breakers in 2 scans
          trips                   0
          restored automatically  0
          locked out              0
          needing attention       0

        """,
    }
  })
}

// BIRCH-1 opens at 100 ms, and `last` is the scan at 120 ms.
fn birch_opens(last: List<u8>) -> List<u8> {
  from_1970(["ALDER-1", "BIRCH-1"], [(0, [2, 2]), (100, [2, 1]), (120, last)])
}

test "--first goes by the sound scans of a damaged recording" with scenarios {
  with_tool(() => {
    expect run_command("trips - --first", input: birch_opens([1])) == CommandResult {
      ..refusal("scan 3 is cut short"),
      stdout: """
        TRIPS
          1970-01-01T00:00:00.100Z  BIRCH-1  1 opening, seen open for 0s: unfinished, last seen open

        INCOMPLETE: scan 3 is cut short. This report stops at scan 2.

        NEEDS ATTENTION, as of 1970-01-01T00:00:00.100Z
          BIRCH-1  open since 1970-01-01T00:00:00.100Z

        FIRST TO TRIP
          BIRCH-1 tripped first, at 1970-01-01T00:00:00.100Z

        TOTALS, for 2 breakers in 2 scans
          trips                   1
          restored automatically  0
          locked out              0
          needing attention       1

        """,
    }
  })
}

test "--first says that the first trip began in a gap" with scenarios {
  with_tool(() => {
    expect run_command("trips - --gap 50ms --first", input: birch_opens([1, 1])) == CommandResult {
      stdout: """
        TRIPS
        GAP: no scans for 100ms, between 1970-01-01T00:00:00.000Z and 1970-01-01T00:00:00.100Z
          1970-01-01T00:00:00.100Z  BIRCH-1  1 opening, seen open for 20ms: unfinished, last seen open (began in a gap)
          1970-01-01T00:00:00.120Z  ALDER-1  1 opening, seen open for 0s: unfinished, last seen open

        NEEDS ATTENTION, as of 1970-01-01T00:00:00.120Z
          ALDER-1  open since 1970-01-01T00:00:00.120Z
          BIRCH-1  open since 1970-01-01T00:00:00.100Z

        FIRST TO TRIP
          BIRCH-1 tripped first, at 1970-01-01T00:00:00.100Z (began in a gap)
          ALDER-1 tripped next, 20ms later

        TOTALS, for 2 breakers in 3 scans
          trips                   2
          restored automatically  0
          locked out              0
          needing attention       2

        """,
    }
  })
}

// Returns the lines under FIRST TO TRIP, and the text without that section.
fn cut_section(printed: Str) -> (List<Text>, Text) {
  (above, some(rest)) = printed.cut_text("\nFIRST TO TRIP\n") else panic("no section in {printed}")
  (section, some(below)) = rest.cut_text("\n\n") else panic("nothing follows {rest}")
  (section.lines().map(line => "{line}"), "{above}\n{below}")
}

// The lines under FIRST TO TRIP for the breakers A, B and C, which are closed at the start.
fn leader_lines(scans: List<(Int, List<u8>)>) -> List<Text> {
  file = scan_file(["A", "B", "C"], [(0, [2, 2, 2])] + scans)
  cut_section(run_command("trips - --first --reset 1ms", input: file).stdout).0
}

test "--first singles out none of the breakers that tripped in the same scan" with scenarios {
  with_tool(() => {
    expect leader_lines([(100, [1, 2, 1]), (200, [1, 1, 1])]) == [
      "  A was among the first to trip, at 2027-01-07T09:00:00.100Z (order unknown)",
      "  C was among the first to trip, at 2027-01-07T09:00:00.100Z (order unknown)",
    ]

    expect leader_lines([(100, [2, 1, 2]), (60_100, [1, 1, 1])]) == [
      "  B tripped first, at 2027-01-07T09:00:00.100Z",
      "  A was among the next to trip, 60s later (order unknown) (began in a gap)",
      "  C was among the next to trip, 60s later (order unknown) (began in a gap)",
    ]
  })
}

test "--first knows the order of two scans that have the same time" with scenarios {
  with_tool(() => {
    expect leader_lines([(100, [2, 2, 1]), (100, [2, 1, 1]), (100, [1, 1, 1])])
      == ["  C tripped first, at 2027-01-07T09:00:00.100Z", "  B tripped next, 0s later"]
  })
}

test "--first knows the next breaker, though the first trips again in its scan" with scenarios {
  with_tool(() => {
    expect leader_lines([(100, [1, 2, 2]), (200, [2, 2, 2]), (300, [2, 2, 2]), (400, [1, 1, 2])])
      == ["  A tripped first, at 2027-01-07T09:00:00.100Z", "  B tripped next, 300ms later"]
  })
}

fn start_of(trip: Str) -> Moment {
  time.parse(trip.words().list()[0]) else panic("no time in {trip}")
}

test "--first gives a place only to trips under TRIPS, and changes nothing else" (seed: u64)
    with scenarios {
  var rng = random.new(seed)
  file = any_storm(edit rng)
  with_tool(() => {
    (lines, rest) = cut_section(run_command("trips - --first --reset 2s", input: file).stdout)
    expect run_command("trips - --reset 2s", input: file) == CommandResult { stdout: rest }

    trips = rest.lines().filter(line => line.contains(", seen open for "))
    expect trips.is_empty() == (lines == ["None seen."])
    top = trips.first() else return
    earliest = start_of(top)
    for line in lines {
      if line.ends_with(" may have gone earlier; see the timeline") { continue }
      name = line.words().list()[0]
      expect trips.any(trip => {
        began = trip.words().list()[0]
        trip.words().get(1) == name
          and (line.contains(", at {began}")
            or line.contains(", {start_of(trip) - earliest} later"))
      })
    }
  })
}

test "what --first says of a breaker doesn't depend on the order of the names" (seed: u64)
    with scenarios {
  var rng = random.new(seed)
  scans = List.filled_by(
    8,
    i => (i / 2 * 100, List.filled_by(4, _ => u8(if rng.below(4) == 0 { 1 } else { 2 }))),
  )
  file = scan_file(["A", "B", "C", "D"], scans)
  mirrored = scan_file(["D", "C", "B", "A"], scans.map(((ms, bytes)) => (ms, bytes.reversed())))
  with_tool(() => {
    expect cut_section(run_command("trips - --first --reset 1ms", input: file).stdout).0.sorted()
      == cut_section(run_command("trips - --first --reset 1ms", input: mirrored).stdout).0.sorted()
  })
}

test "--first warns of a breaker that left closed before the first one did" with scenarios {
  with_tool(() => {
    expect leader_lines([(100, [4, 2, 2]), (200, [4, 1, 2]), (300, [1, 1, 2])]) == [
      "  B tripped first, at 2027-01-07T09:00:00.200Z",
      "  A tripped next, 100ms later",
      "  A may have gone earlier; see the timeline",
    ]
  })
}

test "--first knows a stir by trustworthy readings alone" with scenarios {
  file = from_1970(
    ["A", "B", "C", "D", "E", "F"],
    [
      (0, [2, 2, 2, 4, 1, 2]),
      (20, [4, 2, 10, 1, 4, 9]),
      (40, [4, 2, 1, 2, 2, 2]),
      (60, [4, 1, 1, 2, 2, 2]),
      (80, [1, 1, 1, 2, 2, 2]),
    ],
  )
  with_tool(() => {
    expect run_command("trips - --first", input: file) == CommandResult {
      stdout: """
        TRIPS
          1970-01-01T00:00:00.060Z  B  1 opening, seen open for 20ms: unfinished, last seen open
          1970-01-01T00:00:00.080Z  A  1 opening, seen open for 0s: unfinished, last seen open

        NEEDS ATTENTION, as of 1970-01-01T00:00:00.080Z
          A  open since 1970-01-01T00:00:00.080Z
          B  open since 1970-01-01T00:00:00.060Z
          C  open since 1970-01-01T00:00:00.040Z

        FIRST TO TRIP
          B tripped first, at 1970-01-01T00:00:00.060Z
          A tripped next, 20ms later
          A may have gone earlier; see the timeline
          C may have gone earlier; see the timeline
          D may have gone earlier; see the timeline

        TOTALS, for 6 breakers in 5 scans
          trips                   2
          restored automatically  0
          locked out              0
          needing attention       3

        """,
    }
  })
}

test "--first goes by the stir that led to the trip, and not by an earlier one" with scenarios {
  file = from_1970(
    ["A", "B", "C"],
    [
      (0, [2, 2, 2]),
      (10, [2, 4, 2]),
      (20, [2, 2, 2]),
      (40, [2, 4, 4]),
      (60, [4, 4, 4]),
      (80, [4, 1, 2]),
      (100, [1, 1, 2]),
    ],
  )
  with_tool(() => {
    expect run_command("trips - --first", input: file) == CommandResult {
      stdout: """
        TRIPS
          1970-01-01T00:00:00.080Z  B  1 opening, seen open for 20ms: unfinished, last seen open
          1970-01-01T00:00:00.100Z  A  1 opening, seen open for 0s: unfinished, last seen open

        NEEDS ATTENTION, as of 1970-01-01T00:00:00.100Z
          A  open since 1970-01-01T00:00:00.100Z
          B  open since 1970-01-01T00:00:00.080Z

        FIRST TO TRIP
          B tripped first, at 1970-01-01T00:00:00.080Z
          A tripped next, 20ms later
          C may have gone earlier; see the timeline

        TOTALS, for 3 breakers in 7 scans
          trips                   2
          restored automatically  0
          locked out              0
          needing attention       2

        """,
    }
  })
}

test "--first goes by the earliest stir of a tie, and doesn't warn of those in it" with scenarios {
  file = from_1970(
    ["A", "B", "C", "D"],
    [
      (0, [2, 2, 2, 2]),
      (20, [2, 2, 2, 4]),
      (40, [2, 4, 2, 4]),
      (60, [2, 4, 4, 4]),
      (80, [1, 1, 4, 4]),
    ],
  )
  with_tool(() => {
    expect run_command("trips - --first", input: file) == CommandResult {
      stdout: """
        TRIPS
          1970-01-01T00:00:00.080Z  A  1 opening, seen open for 0s: unfinished, last seen open (order unknown)
          1970-01-01T00:00:00.080Z  B  1 opening, seen open for 0s: unfinished, last seen open (order unknown)

        NEEDS ATTENTION, as of 1970-01-01T00:00:00.080Z
          A  open since 1970-01-01T00:00:00.080Z
          B  open since 1970-01-01T00:00:00.080Z
          C  moving since 1970-01-01T00:00:00.060Z
          D  moving since 1970-01-01T00:00:00.020Z

        FIRST TO TRIP
          A was among the first to trip, at 1970-01-01T00:00:00.080Z (order unknown)
          B was among the first to trip, at 1970-01-01T00:00:00.080Z (order unknown)
          D may have gone earlier; see the timeline

        TOTALS, for 4 breakers in 5 scans
          trips                   2
          restored automatically  0
          locked out              0
          needing attention       4

        """,
    }
  })
}

test "--first warns of nobody if the only trip is in a scan that's left out" with scenarios {
  file = from_1970(["A", "B"], [(0, [2, 2]), (20, [4, 2]), (40, [4, 1]), (30, [4, 1])])
  with_tool(() => {
    expect run_command("trips - --first", input: file) == CommandResult {
      ..refusal("scan 4 is older than the one before it"),
      stdout: """
        TRIPS
        None seen.

        INCOMPLETE: scan 4 is older than the one before it. This report stops at scan 2.

        NEEDS ATTENTION, as of 1970-01-01T00:00:00.020Z
          A  moving since 1970-01-01T00:00:00.020Z

        FIRST TO TRIP
        None seen.

        TOTALS, for 2 breakers in 2 scans
          trips                   0
          restored automatically  0
          locked out              0
          needing attention       1

        """,
    }
  })
}

test "no breaker that's left out of FIRST TO TRIP had left closed by the time the first did" (
  seed: u64,
) with scenarios {
  var rng = random.new(seed)
  readings: [u8] = [2, 2, 2, 2, 4, 4, 1, 8, 3]
  scans = List.filled_by(
    8,
    i => (i / 2 * 100, List.filled_by(3, _ => readings[rng.below(readings.size)])),
  )
  with_tool(() => {
    lines = leader_lines(scans)
    for count in 1..=scans.size {
      if leader_lines(scans[..count]) == ["None seen."] { continue }

      // Each history runs from the start, where all are closed, to the scan of the first trip.
      histories = List.filled_by(3, b => [u8(2)] + scans[..count].map(scan => scan.1[b]))
      firsts = lines.filter(line => line.contains(" first")).map(line => Int(line[2] - 'A'))
      last_closed =
        firsts.filter_map(b => histories[b].find_last(2)).min() else panic("nobody is first")
      for b, history in histories {
        has_left = history[..last_closed + 2].any(bits => bits is 1 | 4)
        expect not has_left or lines.any(line => line[2] - 'A' == b)
      }

      return
    }
  })
}
