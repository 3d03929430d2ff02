// `report` and `changes`, for sound recordings with no gaps.
import server/scenarios { CommandResult, run_command }
import ../helpers { from_1970 }
import ../main { run_on_list, storm, two_breakers, two_breakers_changes, with_tool }

const storm_report: [u8] = embed "../../examples/storm.report"

const doubts = """
  # A recording that starts in the middle of a disturbance.
  scan 2027-01-07T23:59:59.000Z
    ALDER-1 moving
    BIRCH-1 open+unreliable
    CEDAR-1 blank
    DOGWOOD-NORTH-TRANSFORMER-12 closed
    ELM-1 closed

  scan 2027-01-07T23:59:59.500Z
    ELM-1 closed+moving
    ALDER-1 open
    BIRCH-1 closed
    DOGWOOD-NORTH-TRANSFORMER-12 moving
  # Saying the same again is no change.
  scan 2027-01-08T00:00:00.000Z
    ALDER-1 open
  scan 2027-01-08T00:00:00.250Z
    BIRCH-1 unreliable
    DOGWOOD-NORTH-TRANSFORMER-12 closed
    ELM-1 open
  scan 2027-01-08T00:00:01.000Z
    BIRCH-1 closed

  """

test "the storm's report, and how the options change it" with scenarios {
  with_tool(() => {
    expect run_command("replay - -o storm", input: storm) == CommandResult {}
    expect run_command("report storm") == CommandResult { stdout: storm_report.utf8_lossy() }
    expect run_command("report storm --reclose 499ms").stdout.contains("ALDER-1  CLOSED\n")
    expect run_command("report storm --stall 1001ms").stdout.contains("still moving after 1.1s\n")
    expect run_command("report storm --stall 0s").exit_code == 2
  })
}

test "changes lists every scan, and only the bits that matter" with scenarios {
  with_tool(() => {
    expect run_command("changes in") == CommandResult { stdout: two_breakers_changes }
    expect run_command("changes -", input: two_breakers())
      == CommandResult { stdout: two_breakers_changes }
  })
}

test "a recording may start in the middle of a disturbance, and a long name sticks out"
    with scenarios {
  with_tool(() => {
    expect run_on_list("report", doubts, "--stall 500ms") == CommandResult {
      stdout: """
        TIMELINE
        scan 1, already so at 2027-01-07T23:59:59.000Z (order unknown)
          ALDER-1                   moving
          BIRCH-1                   COMMUNICATION LOST
          CEDAR-1                   READING CONTRADICTORY
        scan 2, between 2027-01-07T23:59:59.000Z and 2027-01-07T23:59:59.500Z (order unknown)
          ALDER-1                   came to rest open; where it started is unknown
          BIRCH-1                   first trustworthy reading: closed
          DOGWOOD-NORTH-TRANSFORMER-12  began to move from closed
          ELM-1                     READING CONTRADICTORY
        scan 3, between 2027-01-07T23:59:59.500Z and 2027-01-08T00:00:00.000Z
          DOGWOOD-NORTH-TRANSFORMER-12  STALLED, still moving after 500ms
        scan 4, between 2027-01-08T00:00:00.000Z and 2027-01-08T00:00:00.250Z (order unknown)
          BIRCH-1                   COMMUNICATION LOST
          DOGWOOD-NORTH-TRANSFORMER-12  went back to closed without operating
          ELM-1                     trustworthy again: open; changed unseen from closed some time after 2027-01-07T23:59:59.000Z
        scan 5, between 2027-01-08T00:00:00.250Z and 2027-01-08T00:00:01.000Z
          BIRCH-1                   trustworthy again: closed, as when last seen

        LAST TRUSTWORTHY STATES, as of 2027-01-08T00:00:01.000Z
          ALDER-1                   open since 2027-01-07T23:59:59.500Z
          BIRCH-1                   closed since 2027-01-08T00:00:01.000Z
          CEDAR-1                   unknown; READING CONTRADICTORY since 2027-01-07T23:59:59.000Z
          DOGWOOD-NORTH-TRANSFORMER-12  closed since 2027-01-08T00:00:00.250Z
          ELM-1                     open since 2027-01-08T00:00:00.250Z

        TOTALS, for 5 breakers in 5 scans
          openings                0
          automatic reclosures    0
          other closings          0
          stalled movements       1
          communication losses    2
          contradictory readings  2

        """,
    }
  })
}

test "changes lists a scan in the order of the names, without what was only said again"
    with scenarios {
  with_tool(() => {
    expect run_on_list("changes", doubts) == CommandResult {
      stdout: """
        scan 2027-01-07T23:59:59.000Z (order unknown)
          ALDER-1 moving
          BIRCH-1 open+unreliable
          CEDAR-1 blank
          DOGWOOD-NORTH-TRANSFORMER-12 closed
          ELM-1 closed
        scan 2027-01-07T23:59:59.500Z (order unknown)
          ALDER-1 open
          BIRCH-1 closed
          DOGWOOD-NORTH-TRANSFORMER-12 moving
          ELM-1 closed+moving
        scan 2027-01-08T00:00:00.000Z
        scan 2027-01-08T00:00:00.250Z (order unknown)
          BIRCH-1 unreliable
          DOGWOOD-NORTH-TRANSFORMER-12 closed
          ELM-1 open
        scan 2027-01-08T00:00:01.000Z
          BIRCH-1 closed

        """,
    }
  })
}

test "nothing happened if only the bits that don't matter changed" with scenarios {
  file = from_1970(["A", "B"], [(0, [0x02, 0x71]), (20, [0x52, 0x01]), (40, [0x22, 0x31])])
  with_tool(() => {
    expect run_command("report -", input: file) == CommandResult {
      stdout: """
        TIMELINE
        Nothing happened.

        LAST TRUSTWORTHY STATES, as of 1970-01-01T00:00:00.040Z
          A  closed since 1970-01-01T00:00:00.000Z
          B  open since 1970-01-01T00:00:00.000Z

        TOTALS, for 2 breakers in 3 scans
          openings                0
          automatic reclosures    0
          other closings          0
          stalled movements       0
          communication losses    0
          contradictory readings  0

        """,
    }
  })
}
