// `report` and `changes`, for sound recordings with no gaps.
import server/scenarios { CommandResult, run_command }
import ../main { storm, two_breakers, two_breakers_changes, with_tool }

const storm_report: [u8] = embed "../../examples/storm.report"

test "the storm's report, and how the options change it" with scenarios {
  with_tool(() => {
    expect run_command("replay - -o storm", input: storm) == CommandResult {}
    expect run_command("report storm") == CommandResult { stdout: storm_report.utf8_lossy() }
    expect run_command("report storm --reclose 499ms").stdout.contains("ALDER-1  CLOSED\n")
    expect run_command("report storm --stall 1001ms").stdout.contains("still moving after 1.1s\n")
    expect run_command("report storm --stall 0s").exit_code == 2
  })
}

test "changes lists every scan, and only the bits that matter" with scenarios {
  with_tool(() => {
    expect run_command("changes in") == CommandResult { stdout: two_breakers_changes }
    expect run_command("changes -", input: two_breakers())
      == CommandResult { stdout: two_breakers_changes }
  })
}
