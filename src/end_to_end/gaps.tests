// Gaps in a recording: where they're shown, and which times they hide.
import server/scenarios { CommandResult }
import ../main { run_on_list, with_tool }

const quiet = """
  scan 2027-01-07T09:00:00.000Z
    ALDER-1 closed
  scan 2027-01-07T09:00:00.020Z
  scan 2027-01-07T10:00:00.000Z
  scan 2027-01-07T10:00:00.020Z
  scan 2027-01-07T10:00:10.020Z
  scan 2027-01-07T10:00:20.021Z

  """

const outage = """
  scan 2027-01-07T09:00:00.000Z
    ALDER-1 closed
    ALDER-2 closed
  scan 2027-01-07T09:00:00.100Z
  scan 2027-01-07T10:00:00.100Z
    ALDER-1 open
  scan 2027-01-07T10:00:01.100Z
    ALDER-1 closed
  scan 2027-01-07T10:00:01.200Z
    ALDER-1 open
  scan 2027-01-07T10:00:01.700Z
    ALDER-1 closed

  """

const mixed = """
  scan 2027-01-07T09:00:00.000Z
    ALDER-1 closed
    BIRCH-1 closed
    CEDAR-1 closed
    DOGWD-1 closed
    ELDER-1 closed
  scan 2027-01-07T09:00:00.100Z
    ALDER-1 open
    BIRCH-1 moving
    CEDAR-1 moving
  scan 2027-01-07T09:00:12.100Z
    ALDER-1 closed
    CEDAR-1 open
    DOGWD-1 moving
    ELDER-1 open+unreliable
  scan 2027-01-07T09:00:12.200Z
    CEDAR-1 moving
    DOGWD-1 open
  scan 2027-01-07T09:00:12.700Z
    CEDAR-1 closed
    DOGWD-1 closed

  """

test "an hour with no scans isn't reported as an hour in which nothing happened" with scenarios {
  with_tool(() => {
    expect run_on_list("report", quiet) == CommandResult {
      stdout: """
        TIMELINE
        GAP: no scans for 3599.98s, between 2027-01-07T09:00:00.020Z and 2027-01-07T10:00:00.000Z
        GAP: no scans for 10.001s, between 2027-01-07T10:00:10.020Z and 2027-01-07T10:00:20.021Z

        LAST TRUSTWORTHY STATES, as of 2027-01-07T10:00:20.021Z
          ALDER-1  closed since 2027-01-07T09:00:00.000Z

        TOTALS, for 1 breaker in 6 scans
          openings                0
          automatic reclosures    0
          other closings          0
          stalled movements       0
          communication losses    0
          contradictory readings  0
          gaps in the recording   2

        """,
    }
  })
}

test "--gap sets the longest pause that isn't a gap, and has to be above 0" with scenarios {
  with_tool(() => {
    expect run_on_list("report", quiet, "--gap 3599.98s").stdout
      .starts_with("TIMELINE\nNothing happened.\n")
    expect run_on_list("report", quiet, "--gap 3599.979s").stdout
      .ends_with("  gaps in the recording   1\n")
    expect run_on_list("report", quiet, "--gap 1us").stdout
      .ends_with("  gaps in the recording   5\n")
    expect run_on_list("report", quiet, "--gap 0s")
      == CommandResult { exit_code: 2, stderr: "breakers: --gap has to be above 0 (see --help)\n" }
    expect run_on_list("report", quiet, "--gap -1s") == CommandResult {
      exit_code: 2,
      stderr: "breakers: --gap has to be a length of time, such as 250ms, 30s or 1h30m (see --help)\n",
    }
  })
}

test "gaps are shown even if there's no trip" with scenarios {
  with_tool(() => {
    expect run_on_list("trips", quiet).stdout.starts_with("""
      TRIPS
      GAP: no scans for 3599.98s, between 2027-01-07T09:00:00.020Z and 2027-01-07T10:00:00.000Z
      GAP: no scans for 10.001s, between 2027-01-07T10:00:10.020Z and 2027-01-07T10:00:20.021Z
      None seen.

      NEEDS ATTENTION
      """)
  })
}

test "a breaker that may have been open for an hour hasn't reclosed automatically" with scenarios {
  with_tool(() => {
    expect run_on_list("report", outage) == CommandResult {
      stdout: """
        TIMELINE
        GAP: no scans for 3600s, between 2027-01-07T09:00:00.100Z and 2027-01-07T10:00:00.100Z
        scan 3, between 2027-01-07T09:00:00.100Z and 2027-01-07T10:00:00.100Z
          ALDER-1  OPENED
        scan 4, between 2027-01-07T10:00:00.100Z and 2027-01-07T10:00:01.100Z
          ALDER-1  CLOSED
        scan 5, between 2027-01-07T10:00:01.100Z and 2027-01-07T10:00:01.200Z
          ALDER-1  OPENED
        scan 6, between 2027-01-07T10:00:01.200Z and 2027-01-07T10:00:01.700Z
          ALDER-1  RECLOSED automatically, 500ms after it opened

        LAST TRUSTWORTHY STATES, as of 2027-01-07T10:00:01.700Z
          ALDER-1  closed since 2027-01-07T10:00:01.700Z
          ALDER-2  closed since 2027-01-07T09:00:00.000Z

        TOTALS, for 2 breakers in 6 scans
          openings                2
          automatic reclosures    1
          other closings          1
          stalled movements       0
          communication losses    0
          contradictory readings  0
          gaps in the recording   1

        """,
    }
  })
}

test "a pause that --gap allows doesn't hide the time of an opening" with scenarios {
  with_tool(() => {
    expect run_on_list("report", outage, "--gap 1h") == CommandResult {
      stdout: """
        TIMELINE
        scan 3, between 2027-01-07T09:00:00.100Z and 2027-01-07T10:00:00.100Z
          ALDER-1  OPENED
        scan 4, between 2027-01-07T10:00:00.100Z and 2027-01-07T10:00:01.100Z
          ALDER-1  RECLOSED automatically, 1s after it opened
        scan 5, between 2027-01-07T10:00:01.100Z and 2027-01-07T10:00:01.200Z
          ALDER-1  OPENED
        scan 6, between 2027-01-07T10:00:01.200Z and 2027-01-07T10:00:01.700Z
          ALDER-1  RECLOSED automatically, 500ms after it opened

        LAST TRUSTWORTHY STATES, as of 2027-01-07T10:00:01.700Z
          ALDER-1  closed since 2027-01-07T10:00:01.700Z
          ALDER-2  closed since 2027-01-07T09:00:00.000Z

        TOTALS, for 2 breakers in 6 scans
          openings                2
          automatic reclosures    2
          other closings          0
          stalled movements       0
          communication losses    0
          contradictory readings  0

        """,
    }
  })
}

test "the window and the time for a stall run on through a gap, unless it hides the opening"
    with scenarios {
  with_tool(() => {
    expect run_on_list("report", mixed) == CommandResult {
      stdout: """
        TIMELINE
        scan 2, between 2027-01-07T09:00:00.000Z and 2027-01-07T09:00:00.100Z (order unknown)
          ALDER-1  OPENED
          BIRCH-1  began to move from closed
          CEDAR-1  began to move from closed
        GAP: no scans for 12s, between 2027-01-07T09:00:00.100Z and 2027-01-07T09:00:12.100Z
        scan 3, between 2027-01-07T09:00:00.100Z and 2027-01-07T09:00:12.100Z (order unknown)
          ALDER-1  RECLOSED automatically, 12s after it opened
          BIRCH-1  STALLED, still moving after 12s
          CEDAR-1  OPENED
          DOGWD-1  began to move from closed
          ELDER-1  COMMUNICATION LOST
        scan 4, between 2027-01-07T09:00:12.100Z and 2027-01-07T09:00:12.200Z (order unknown)
          CEDAR-1  began to move from open
          DOGWD-1  OPENED
        scan 5, between 2027-01-07T09:00:12.200Z and 2027-01-07T09:00:12.700Z (order unknown)
          CEDAR-1  CLOSED
          DOGWD-1  RECLOSED automatically, 500ms after it opened

        LAST TRUSTWORTHY STATES, as of 2027-01-07T09:00:12.700Z
          ALDER-1  closed since 2027-01-07T09:00:12.100Z
          BIRCH-1  moving since 2027-01-07T09:00:00.100Z, STALLED
          CEDAR-1  closed since 2027-01-07T09:00:12.700Z
          DOGWD-1  closed since 2027-01-07T09:00:12.700Z
          ELDER-1  closed when last seen at 2027-01-07T09:00:00.100Z; COMMUNICATION LOST since 2027-01-07T09:00:12.100Z

        TOTALS, for 5 breakers in 5 scans
          openings                3
          automatic reclosures    2
          other closings          1
          stalled movements       1
          communication losses    1
          contradictory readings  0
          gaps in the recording   1

        """,
    }
  })
}
