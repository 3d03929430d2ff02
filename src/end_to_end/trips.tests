// `trips`: each trip's line, and the breakers that need attention.
import random
import server/scenarios { CommandResult, run_command }
import ../helpers { any_storm, from_1970 }
import ../main { run_on_list, with_tool }

// Adds up the numbers that follow the name on each line that has these words.
fn sum_of_lines(text: Str, words: Str) -> Int {
  lines = text.lines().filter(line => line.contains(words))
  lines.sum(line => line.words().get(2)?.to_int() else panic("no count in {line}"))
}

const long_storm = """
  scan 2027-01-07T09:00:00.000Z (order unknown)
    ALDER-1 closed
    ALDER-2 closed
    BIRCH-1 closed
    BIRCH-2 closed
    CEDAR-1 closed
    CEDAR-2 closed
    ELM-1 closed
    TIE-1 open
  scan 2027-01-07T09:00:01.000Z (order unknown)
    ALDER-1 open
    ALDER-2 open
    CEDAR-2 moving
  scan 2027-01-07T09:00:01.500Z (order unknown)
    ALDER-1 closed
    ALDER-2 closed
  scan 2027-01-07T09:00:02.000Z (order unknown)
    ALDER-2 open
    BIRCH-1 open
  scan 2027-01-07T09:00:07.000Z
    ALDER-2 closed
  scan 2027-01-07T09:00:07.500Z (order unknown)
    ALDER-2 open
    BIRCH-2 open
    CEDAR-2 closed
  scan 2027-01-07T09:00:17.500Z (order unknown)
    BIRCH-1 closed
    CEDAR-1 open
  scan 2027-01-07T09:00:18.000Z
  scan 2027-01-07T09:00:18.500Z
  scan 2027-01-07T09:00:25.000Z
    CEDAR-1 moving
  scan 2027-01-07T09:00:31.500Z
  scan 2027-01-07T09:00:32.500Z
    ALDER-1 open
  scan 2027-01-07T09:00:33.000Z
    ALDER-1 closed
  scan 2027-01-07T09:00:40.000Z
  scan 2027-01-07T09:00:47.500Z
    ELM-1 open
  scan 2027-01-07T09:00:55.000Z
  scan 2027-01-07T09:01:02.500Z

  """

const long_storm_trips = """
  TRIPS
    2027-01-07T09:00:01.000Z  ALDER-1  1 opening, seen open for 500ms: restored automatically (order unknown)
    2027-01-07T09:00:01.000Z  ALDER-2  3 openings, seen open for 60.5s: LOCKED OUT (order unknown)
    2027-01-07T09:00:02.000Z  BIRCH-1  1 opening, seen open for 15.5s: restored
    2027-01-07T09:00:07.500Z  BIRCH-2  1 opening, seen open for 55s: STAYED OPEN
    2027-01-07T09:00:17.500Z  CEDAR-1  1 opening, seen open for 45s: STALLED
    2027-01-07T09:00:32.500Z  ALDER-1  1 opening, seen open for 500ms: unfinished, last seen closed
    2027-01-07T09:00:47.500Z  ELM-1    1 opening, seen open for 15s: unfinished, last seen open

  NEEDS ATTENTION, as of 2027-01-07T09:01:02.500Z
    ALDER-2  open since 2027-01-07T09:00:07.500Z
    BIRCH-2  open since 2027-01-07T09:00:07.500Z
    CEDAR-1  moving since 2027-01-07T09:00:25.000Z, STALLED; 1 stall
    CEDAR-2  closed since 2027-01-07T09:00:07.500Z; 1 stall
    ELM-1    open since 2027-01-07T09:00:47.500Z

  TOTALS, for 8 breakers in 17 scans
    trips                   7
    restored automatically  1
    locked out              1
    needing attention       5

  """

const dropouts = """
  scan 2027-01-07T09:00:00.000Z (order unknown)
    ALDER-1 closed
    BIRCH-1 closed
    CEDAR-1 closed
    CEDAR-2 closed
    ELM-1 closed
    FIR-1 closed
    TIE-1 open
  scan 2027-01-07T09:00:01.000Z (order unknown)
    ALDER-1 open
    TIE-1 open+unreliable
  scan 2027-01-07T09:00:01.500Z (order unknown)
    ALDER-1 closed
    BIRCH-1 open
    TIE-1 open
  scan 2027-01-07T09:00:02.000Z (order unknown)
    ALDER-1 open
    BIRCH-1 closed+unreliable
    CEDAR-1 open+unreliable
  scan 2027-01-07T09:00:03.000Z (order unknown)
    BIRCH-1 closed
    CEDAR-1 open
    CEDAR-2 open
  scan 2027-01-07T09:00:10.000Z
    CEDAR-2 open+closed
  scan 2027-01-07T09:00:17.000Z
  scan 2027-01-07T09:00:18.000Z
    ELM-1 open
  scan 2027-01-07T09:00:18.500Z
    ELM-1 closed
  scan 2027-01-07T09:10:00.000Z
    FIR-1 open
  scan 2027-01-07T09:10:01.000Z
    FIR-1 closed
  scan 2027-01-07T09:10:06.000Z

  """

test "trips gives each trip its outcome, and lists what needs attention" with scenarios {
  with_tool(() => {
    expect run_on_list("trips", long_storm) == CommandResult { stdout: long_storm_trips }
  })
}

test "--reset and --reclose change the outcomes, and --reset has to be above 0" with scenarios {
  changed = long_storm_trips
    .replace("15.5s: restored\n", "15.5s: restored automatically\n")
    .replace("unfinished, last seen closed", "restored automatically")
    .replace("restored automatically  1", "restored automatically  3")
  with_tool(() => {
    expect run_on_list("trips", long_storm, "--reset 500ms --reclose 20s")
      == CommandResult { stdout: changed }
    expect run_on_list("trips", long_storm, "--reset 0s") == CommandResult {
      exit_code: 2,
      stderr: "breakers: --reset has to be above 0 (see --help)\n",
    }

    expect run_command("trips scans --gap 0s") == run_command("report scans --gap 0s")
    expect run_command("trips scans --stall 0s") == run_command("report scans --stall 0s")
    expect run_command("report scans --reset 1s").exit_code == 2
  })
}

test "a trip ends before a gap, or a reading that can't be trusted" with scenarios {
  with_tool(() => {
    expect run_on_list("trips", dropouts, "--reset 5s") == CommandResult {
      stdout: """
        TRIPS
          2027-01-07T09:00:01.000Z  ALDER-1  2 openings, seen open for 17s: LOCKED OUT, then a gap
          2027-01-07T09:00:01.500Z  BIRCH-1  1 opening, seen open for 0s: unfinished, last seen open, then COMMUNICATION LOST
          2027-01-07T09:00:03.000Z  CEDAR-2  1 opening, seen open for 0s: unfinished, last seen open, then READING CONTRADICTORY
          2027-01-07T09:00:18.000Z  ELM-1    1 opening, seen open for 500ms: unfinished, last seen closed, then a gap
        GAP: no scans for 581.5s, between 2027-01-07T09:00:18.500Z and 2027-01-07T09:10:00.000Z
          2027-01-07T09:10:00.000Z  FIR-1    1 opening, seen open for 1s: restored (began in a gap)

        NEEDS ATTENTION, as of 2027-01-07T09:10:06.000Z
          ALDER-1  open since 2027-01-07T09:00:02.000Z
          CEDAR-1  open since 2027-01-07T09:00:03.000Z
          CEDAR-2  open when last seen at 2027-01-07T09:00:03.000Z; READING CONTRADICTORY since 2027-01-07T09:00:10.000Z

        TOTALS, for 7 breakers in 12 scans
          trips                   5
          restored automatically  0
          locked out              1
          needing attention       3

        """,
    }
  })
}

test "a quiet recording has no trips, and its spare needs no attention" with scenarios {
  file = from_1970(["ALDER-1", "TIE-1"], [(0, [2, 1]), (100, [2, 1])])
  with_tool(() => {
    expect run_command("trips -", input: file) == CommandResult {
      stdout: """
        TRIPS
        None seen.

        NEEDS ATTENTION, as of 1970-01-01T00:00:00.100Z
        None seen.

        TOTALS, for 2 breakers in 2 scans
          trips                   0
          restored automatically  0
          locked out              0
          needing attention       0

        """,
    }
  })
}

test "the trips have as many openings as the report counts" (seed: u64) with scenarios {
  var rng = random.new(seed)
  file = any_storm(edit rng)
  with_tool(() => {
    openings =
      sum_of_lines(run_command("trips - --reset 2s", input: file).stdout, ", seen open for ")
    expect run_command("report -", input: file).stdout
      .contains("  openings                {openings}\n")
  })
}
