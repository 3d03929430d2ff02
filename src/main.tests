// These tests run the real main on a simulated machine.
import random
import server/scenarios { CommandResult, run_command, start_command, write_file }
import ./change_list { replayed }
import ./helpers { any_recording, any_storm, default_timing, scan_file }
import ./plain

pub fn two_breakers() -> List<u8> {
  scan_file(["A", "B"], [(0, [0x02, 0x12]), (20, [0x82, 0xe2]), (40, [0x02, 0x0a])])
}

pub fn with_tool(scene: fn()) {
  scenarios.run(main, autostart: false, files: [("in", two_breakers())], scene)
}

pub fn refusal(message: Str) -> CommandResult {
  CommandResult { exit_code: 1, stderr: "breakers: {message}\n" }
}

pub const two_breakers_changes = """
  scan 2027-01-07T09:00:00.000Z (order unknown)
    A closed
    B closed
  scan 2027-01-07T09:00:00.020Z
  scan 2027-01-07T09:00:00.040Z
    B closed+unreliable

  """

test "changes lists every scan, and only the bits that matter" with scenarios {
  with_tool(() => {
    expect run_command("changes in") == CommandResult { stdout: two_breakers_changes }
    expect run_command("changes -", input: two_breakers())
      == CommandResult { stdout: two_breakers_changes }
  })
}

test "a missing file, a wrong command and help" with scenarios {
  with_tool(() => {
    expect run_command("changes x")
      == CommandResult { exit_code: 2, stderr: "breakers: \"x\": no such file or folder\n" }
    expect run_command("explain in").exit_code == 2
    expect run_command("--help").stdout.contains("usage")
  })
}

test "a reader that goes away ends the tool with 141" with scenarios {
  with_tool(() => {
    process = start_command("changes in")
    process.close_output()
    expect process.wait_for_exit(1m) == 141
  })
}

const storm: [u8] = embed "../examples/storm.txt"

const storm_report: [u8] = embed "../examples/storm.report"

test "the storm's report, and how the options change it" with scenarios {
  with_tool(() => {
    expect run_command("replay - -o storm", input: storm) == CommandResult {}
    expect run_command("report storm") == CommandResult { stdout: storm_report.utf8_lossy() }
    expect run_command("report storm --reclose 499ms").stdout.contains("ALDER-1  CLOSED\n")
    expect run_command("report storm --stall 1001ms").stdout.contains("still moving after 1.1s\n")
    expect run_command("report storm --stall 0s").exit_code == 2
  })
}

fn result_of(printed: plain.Printed) -> CommandResult {
  message = printed.damage else return CommandResult { stdout: printed.text }
  CommandResult { ..refusal(message), stdout: printed.text }
}

// Runs each command that reads scans on a file, and on a pipe.
fn expect_plain_answers(file: [u8]) {
  listed = result_of(plain.changes_of(file))
  reported = result_of(plain.report_of(file, default_timing))
  summed_up = result_of(plain.trips_of(file, default_timing, 30s))
  with_tool(() => {
    write_file("scans", file)
    expect run_command("changes scans") == listed
    expect run_command("changes -", input: file) == listed
    expect run_command("report scans") == reported
    expect run_command("report -", input: file) == reported
    expect run_command("trips scans") == summed_up
    expect run_command("trips -", input: file) == summed_up
    expect run_command("trips scans --first")
      == result_of(plain.trips_of(file, default_timing, 30s, shows_first: true))

    // With this limit, few of the pauses are gaps.
    few_gaps = Timing { ..default_timing, gap_limit: 24h }
    expect run_command("report scans --gap 24h") == result_of(plain.report_of(file, few_gaps))
    expect run_command("trips scans --gap 24h") == result_of(plain.trips_of(file, few_gaps, 30s))
  })
}

test "the storm gets the plain version's answers" with scenarios {
  expect_plain_answers(replayed(storm))
}

test "any recording gets the plain version's answers" (seed: u64) with scenarios {
  var rng = random.new(seed)
  breaker_count = 1 + rng.below([4, 300][rng.below(2)])
  expect_plain_answers(any_recording(edit rng, breaker_count, rng.below(30)))
}

// Replays a list of changes as the file "scans", and runs a command on that.
pub fn run_on_list(command: Str, list: Str, options: Str = "") -> CommandResult {
  expect run_command("replay - -o scans", input: list) == CommandResult {}
  run_command("{command} scans {options}")
}

test "any storm's trips are the plain version's, whatever the limits" (seed: u64) with scenarios {
  var rng = random.new(seed)
  with_tool(() => {
    for _ in 0..5 {
      file = any_storm(edit rng)
      (stall, reclose) = (500ms * (1 + rng.below(4)), 500ms * rng.below(6))
      (gap, reset) = ([999ms, 1s, 10s, 1m][rng.below(4)], [1us, 500ms, 2s, 4s][rng.below(4)])
      timing = Timing { stall_limit: stall, reclose_window: reclose, gap_limit: gap }
      options = "--stall {stall} --reclose {reclose} --gap {gap} --reset {reset}"
      expect run_command("trips - {options}", input: file)
        == result_of(plain.trips_of(file, timing, reset))
      expect run_command("trips - --first {options}", input: file)
        == result_of(plain.trips_of(file, timing, reset, shows_first: true))
    }
  })
}
