// Runs the real main on a simulated machine. This file has the tests of the command line, and the
// helpers for those in end_to_end/, where each subject has a file.
import server/scenarios { CommandResult, run_command, start_command }
import ./helpers { scan_file }

pub fn two_breakers() -> List<u8> {
  scan_file(["A", "B"], [(0, [0x02, 0x12]), (20, [0x82, 0xe2]), (40, [0x02, 0x0a])])
}

pub fn with_tool(scene: fn()) {
  scenarios.run(main, autostart: false, files: [("in", two_breakers())], scene)
}

pub fn refusal(message: Str) -> CommandResult {
  CommandResult { exit_code: 1, stderr: "breakers: {message}\n" }
}

// Replays a list of changes as the file "scans", and runs a command on that.
pub fn run_on_list(command: Str, list: Str, options: Str = "") -> CommandResult {
  expect run_command("replay - -o scans", input: list) == CommandResult {}
  run_command("{command} scans {options}")
}

pub const two_breakers_changes = """
  scan 2027-01-07T09:00:00.000Z (order unknown)
    A closed
    B closed
  scan 2027-01-07T09:00:00.020Z
  scan 2027-01-07T09:00:00.040Z
    B closed+unreliable

  """

pub const storm: [u8] = embed "../examples/storm.txt"

test "a missing file, a wrong command and help" with scenarios {
  with_tool(() => {
    expect run_command("changes x")
      == CommandResult { exit_code: 2, stderr: "breakers: \"x\": no such file or folder\n" }
    expect run_command("explain in").exit_code == 2
    expect run_command("--help").stdout.contains("usage")
  })
}

test "a reader that goes away ends the tool with 141" with scenarios {
  with_tool(() => {
    process = start_command("changes in")
    process.close_output()
    expect process.wait_for_exit(1m) == 141
  })
}
