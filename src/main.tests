// These tests run the real main on a simulated machine.
import random
import server/scenarios { CommandResult, run_command, start_command, write_file }
import ./change_list { replayed }
import ./helpers { any_recording, any_storm, default_timing, from_1970, scan_file }
import ./plain

pub fn two_breakers() -> List<u8> {
  scan_file(["A", "B"], [(0, [0x02, 0x12]), (20, [0x82, 0xe2]), (40, [0x02, 0x0a])])
}

pub fn with_tool(scene: fn()) {
  scenarios.run(main, autostart: false, files: [("in", two_breakers())], scene)
}

pub fn refusal(message: Str) -> CommandResult {
  CommandResult { exit_code: 1, stderr: "breakers: {message}\n" }
}

pub const two_breakers_changes = """
  scan 2027-01-07T09:00:00.000Z (order unknown)
    A closed
    B closed
  scan 2027-01-07T09:00:00.020Z
  scan 2027-01-07T09:00:00.040Z
    B closed+unreliable

  """

test "changes lists every scan, and only the bits that matter" with scenarios {
  with_tool(() => {
    expect run_command("changes in") == CommandResult { stdout: two_breakers_changes }
    expect run_command("changes -", input: two_breakers())
      == CommandResult { stdout: two_breakers_changes }
  })
}

test "a missing file, a wrong command and help" with scenarios {
  with_tool(() => {
    expect run_command("changes x")
      == CommandResult { exit_code: 2, stderr: "breakers: \"x\": no such file or folder\n" }
    expect run_command("explain in").exit_code == 2
    expect run_command("--help").stdout.contains("usage")
  })
}

test "a reader that goes away ends the tool with 141" with scenarios {
  with_tool(() => {
    process = start_command("changes in")
    process.close_output()
    expect process.wait_for_exit(1m) == 141
  })
}

const storm: [u8] = embed "../examples/storm.txt"

const storm_report: [u8] = embed "../examples/storm.report"

test "the storm's report, and how the options change it" with scenarios {
  with_tool(() => {
    expect run_command("replay - -o storm", input: storm) == CommandResult {}
    expect run_command("report storm") == CommandResult { stdout: storm_report.utf8_lossy() }
    expect run_command("report storm --reclose 499ms").stdout.contains("ALDER-1  CLOSED\n")
    expect run_command("report storm --stall 1001ms").stdout.contains("still moving after 1.1s\n")
    expect run_command("report storm --stall 0s").exit_code == 2
  })
}

fn result_of(printed: plain.Printed) -> CommandResult {
  message = printed.damage else return CommandResult { stdout: printed.text }
  CommandResult { ..refusal(message), stdout: printed.text }
}

// Runs each command that reads scans on a file, and on a pipe.
fn expect_plain_answers(file: [u8]) {
  listed = result_of(plain.changes_of(file))
  reported = result_of(plain.report_of(file, default_timing))
  summed_up = result_of(plain.trips_of(file, default_timing, 30s))
  with_tool(() => {
    write_file("scans", file)
    expect run_command("changes scans") == listed
    expect run_command("changes -", input: file) == listed
    expect run_command("report scans") == reported
    expect run_command("report -", input: file) == reported
    expect run_command("trips scans") == summed_up
    expect run_command("trips -", input: file) == summed_up
    expect run_command("trips scans --first")
      == result_of(plain.trips_of(file, default_timing, 30s, shows_first: true))

    // With this limit, few of the pauses are gaps.
    few_gaps = Timing { ..default_timing, gap_limit: 24h }
    expect run_command("report scans --gap 24h") == result_of(plain.report_of(file, few_gaps))
    expect run_command("trips scans --gap 24h") == result_of(plain.trips_of(file, few_gaps, 30s))
  })
}

test "the storm gets the plain version's answers" with scenarios {
  expect_plain_answers(replayed(storm))
}

test "any recording gets the plain version's answers" (seed: u64) with scenarios {
  var rng = random.new(seed)
  breaker_count = 1 + rng.below([4, 300][rng.below(2)])
  expect_plain_answers(any_recording(edit rng, breaker_count, rng.below(30)))
}

// Replays a list of changes as the file "scans", and runs a command on that.
pub fn run_on_list(command: Str, list: Str, options: Str = "") -> CommandResult {
  expect run_command("replay - -o scans", input: list) == CommandResult {}
  run_command("{command} scans {options}")
}

const long_storm = """
  scan 2027-01-07T09:00:00.000Z (order unknown)
    ALDER-1 closed
    ALDER-2 closed
    BIRCH-1 closed
    BIRCH-2 closed
    CEDAR-1 closed
    CEDAR-2 closed
    ELM-1 closed
    TIE-1 open
  scan 2027-01-07T09:00:01.000Z (order unknown)
    ALDER-1 open
    ALDER-2 open
    CEDAR-2 moving
  scan 2027-01-07T09:00:01.500Z (order unknown)
    ALDER-1 closed
    ALDER-2 closed
  scan 2027-01-07T09:00:02.000Z (order unknown)
    ALDER-2 open
    BIRCH-1 open
  scan 2027-01-07T09:00:07.000Z
    ALDER-2 closed
  scan 2027-01-07T09:00:07.500Z (order unknown)
    ALDER-2 open
    BIRCH-2 open
    CEDAR-2 closed
  scan 2027-01-07T09:00:17.500Z (order unknown)
    BIRCH-1 closed
    CEDAR-1 open
  scan 2027-01-07T09:00:18.000Z
  scan 2027-01-07T09:00:18.500Z
  scan 2027-01-07T09:00:25.000Z
    CEDAR-1 moving
  scan 2027-01-07T09:00:31.500Z
  scan 2027-01-07T09:00:32.500Z
    ALDER-1 open
  scan 2027-01-07T09:00:33.000Z
    ALDER-1 closed
  scan 2027-01-07T09:00:40.000Z
  scan 2027-01-07T09:00:47.500Z
    ELM-1 open
  scan 2027-01-07T09:00:55.000Z
  scan 2027-01-07T09:01:02.500Z

  """

const long_storm_trips = """
  TRIPS
    2027-01-07T09:00:01.000Z  ALDER-1  1 opening, seen open for 500ms: restored automatically (order unknown)
    2027-01-07T09:00:01.000Z  ALDER-2  3 openings, seen open for 60.5s: LOCKED OUT (order unknown)
    2027-01-07T09:00:02.000Z  BIRCH-1  1 opening, seen open for 15.5s: restored
    2027-01-07T09:00:07.500Z  BIRCH-2  1 opening, seen open for 55s: STAYED OPEN
    2027-01-07T09:00:17.500Z  CEDAR-1  1 opening, seen open for 45s: STALLED
    2027-01-07T09:00:32.500Z  ALDER-1  1 opening, seen open for 500ms: unfinished, last seen closed
    2027-01-07T09:00:47.500Z  ELM-1    1 opening, seen open for 15s: unfinished, last seen open

  NEEDS ATTENTION, as of 2027-01-07T09:01:02.500Z
    ALDER-2  open since 2027-01-07T09:00:07.500Z
    BIRCH-2  open since 2027-01-07T09:00:07.500Z
    CEDAR-1  moving since 2027-01-07T09:00:25.000Z, STALLED; 1 stall
    CEDAR-2  closed since 2027-01-07T09:00:07.500Z; 1 stall
    ELM-1    open since 2027-01-07T09:00:47.500Z

  TOTALS, for 8 breakers in 17 scans
    trips                   7
    restored automatically  1
    locked out              1
    needing attention       5

  """

test "trips gives each trip its outcome, and lists what needs attention" with scenarios {
  with_tool(() => {
    expect run_on_list("trips", long_storm) == CommandResult { stdout: long_storm_trips }
  })
}

test "--reset and --reclose change the outcomes, and --reset has to be above 0" with scenarios {
  changed = long_storm_trips
    .replace("15.5s: restored\n", "15.5s: restored automatically\n")
    .replace("unfinished, last seen closed", "restored automatically")
    .replace("restored automatically  1", "restored automatically  3")
  with_tool(() => {
    expect run_on_list("trips", long_storm, "--reset 500ms --reclose 20s")
      == CommandResult { stdout: changed }
    expect run_on_list("trips", long_storm, "--reset 0s") == CommandResult {
      exit_code: 2,
      stderr: "breakers: --reset has to be above 0 (see --help)\n",
    }

    expect run_command("trips scans --gap 0s") == run_command("report scans --gap 0s")
    expect run_command("trips scans --stall 0s") == run_command("report scans --stall 0s")
    expect run_command("report scans --reset 1s").exit_code == 2
  })
}

const dropouts = """
  scan 2027-01-07T09:00:00.000Z (order unknown)
    ALDER-1 closed
    BIRCH-1 closed
    CEDAR-1 closed
    CEDAR-2 closed
    ELM-1 closed
    FIR-1 closed
    TIE-1 open
  scan 2027-01-07T09:00:01.000Z (order unknown)
    ALDER-1 open
    TIE-1 open+unreliable
  scan 2027-01-07T09:00:01.500Z (order unknown)
    ALDER-1 closed
    BIRCH-1 open
    TIE-1 open
  scan 2027-01-07T09:00:02.000Z (order unknown)
    ALDER-1 open
    BIRCH-1 closed+unreliable
    CEDAR-1 open+unreliable
  scan 2027-01-07T09:00:03.000Z (order unknown)
    BIRCH-1 closed
    CEDAR-1 open
    CEDAR-2 open
  scan 2027-01-07T09:00:10.000Z
    CEDAR-2 open+closed
  scan 2027-01-07T09:00:17.000Z
  scan 2027-01-07T09:00:18.000Z
    ELM-1 open
  scan 2027-01-07T09:00:18.500Z
    ELM-1 closed
  scan 2027-01-07T09:10:00.000Z
    FIR-1 open
  scan 2027-01-07T09:10:01.000Z
    FIR-1 closed
  scan 2027-01-07T09:10:06.000Z

  """

test "a trip ends before a gap, or a reading that can't be trusted" with scenarios {
  with_tool(() => {
    expect run_on_list("trips", dropouts, "--reset 5s") == CommandResult {
      stdout: """
        TRIPS
          2027-01-07T09:00:01.000Z  ALDER-1  2 openings, seen open for 17s: LOCKED OUT, then a gap
          2027-01-07T09:00:01.500Z  BIRCH-1  1 opening, seen open for 0s: unfinished, last seen open, then COMMUNICATION LOST
          2027-01-07T09:00:03.000Z  CEDAR-2  1 opening, seen open for 0s: unfinished, last seen open, then READING CONTRADICTORY
          2027-01-07T09:00:18.000Z  ELM-1    1 opening, seen open for 500ms: unfinished, last seen closed, then a gap
        GAP: no scans for 581.5s, between 2027-01-07T09:00:18.500Z and 2027-01-07T09:10:00.000Z
          2027-01-07T09:10:00.000Z  FIR-1    1 opening, seen open for 1s: restored (began in a gap)

        NEEDS ATTENTION, as of 2027-01-07T09:10:06.000Z
          ALDER-1  open since 2027-01-07T09:00:02.000Z
          CEDAR-1  open since 2027-01-07T09:00:03.000Z
          CEDAR-2  open when last seen at 2027-01-07T09:00:03.000Z; READING CONTRADICTORY since 2027-01-07T09:00:10.000Z

        TOTALS, for 7 breakers in 12 scans
          trips                   5
          restored automatically  0
          locked out              1
          needing attention       3

        """,
    }
  })
}

test "a quiet recording has no trips, and its spare needs no attention" with scenarios {
  file = from_1970(["ALDER-1", "TIE-1"], [(0, [2, 1]), (100, [2, 1])])
  with_tool(() => {
    expect run_command("trips -", input: file) == CommandResult {
      stdout: """
        TRIPS
        None seen.

        NEEDS ATTENTION, as of 1970-01-01T00:00:00.100Z
        None seen.

        TOTALS, for 2 breakers in 2 scans
          trips                   0
          restored automatically  0
          locked out              0
          needing attention       0

        """,
    }
  })
}

test "any storm's trips are the plain version's, whatever the limits" (seed: u64) with scenarios {
  var rng = random.new(seed)
  with_tool(() => {
    for _ in 0..5 {
      file = any_storm(edit rng)
      (stall, reclose) = (500ms * (1 + rng.below(4)), 500ms * rng.below(6))
      (gap, reset) = ([999ms, 1s, 10s, 1m][rng.below(4)], [1us, 500ms, 2s, 4s][rng.below(4)])
      timing = Timing { stall_limit: stall, reclose_window: reclose, gap_limit: gap }
      options = "--stall {stall} --reclose {reclose} --gap {gap} --reset {reset}"
      expect run_command("trips - {options}", input: file)
        == result_of(plain.trips_of(file, timing, reset))
      expect run_command("trips - --first {options}", input: file)
        == result_of(plain.trips_of(file, timing, reset, shows_first: true))
    }
  })
}

// Adds up the numbers that follow the name on each line that has these words.
fn sum_of_lines(text: Str, words: Str) -> Int {
  lines = text.lines().filter(line => line.contains(words))
  lines.sum(line => line.words().get(2)?.to_int() else panic("no count in {line}"))
}

test "the trips have as many openings as the report counts" (seed: u64) with scenarios {
  var rng = random.new(seed)
  file = any_storm(edit rng)
  with_tool(() => {
    openings =
      sum_of_lines(run_command("trips - --reset 2s", input: file).stdout, ", seen open for ")
    expect run_command("report -", input: file).stdout
      .contains("  openings                {openings}\n")
  })
}
