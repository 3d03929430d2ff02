// Compares each command that reads scans with the plain version, in plain.tests.
import random
import server/scenarios { CommandResult, run_command, write_file }
import ../breaker { Timing }
import ../change_list { replayed }
import ../helpers { any_recording, any_storm, default_timing }
import ../main { refusal, storm, with_tool }
import ../plain

fn result_of(printed: plain.Printed) -> CommandResult {
  message = printed.damage else return CommandResult { stdout: printed.text }
  CommandResult { ..refusal(message), stdout: printed.text }
}

// Runs each command that reads scans on a file, and on a pipe.
fn expect_plain_answers(file: [u8]) {
  listed = result_of(plain.changes_of(file))
  reported = result_of(plain.report_of(file, default_timing))
  summed_up = result_of(plain.trips_of(file, default_timing, 30s))
  with_tool(() => {
    write_file("scans", file)
    expect run_command("changes scans") == listed
    expect run_command("changes -", input: file) == listed
    expect run_command("report scans") == reported
    expect run_command("report -", input: file) == reported
    expect run_command("trips scans") == summed_up
    expect run_command("trips -", input: file) == summed_up
    expect run_command("trips scans --first")
      == result_of(plain.trips_of(file, default_timing, 30s, shows_first: true))

    // With this limit, few of the pauses are gaps.
    few_gaps = Timing { ..default_timing, gap_limit: 24h }
    expect run_command("report scans --gap 24h") == result_of(plain.report_of(file, few_gaps))
    expect run_command("trips scans --gap 24h") == result_of(plain.trips_of(file, few_gaps, 30s))
  })
}

test "the storm gets the plain version's answers" with scenarios {
  expect_plain_answers(replayed(storm))
}

test "any recording gets the plain version's answers" (seed: u64) with scenarios {
  var rng = random.new(seed)
  breaker_count = 1 + rng.below([4, 300][rng.below(2)])
  expect_plain_answers(any_recording(edit rng, breaker_count, rng.below(30)))
}

test "any storm's trips are the plain version's, whatever the limits" (seed: u64) with scenarios {
  var rng = random.new(seed)
  with_tool(() => {
    for _ in 0..5 {
      file = any_storm(edit rng)
      (stall, reclose) = (500ms * (1 + rng.below(4)), 500ms * rng.below(6))
      (gap, reset) = ([999ms, 1s, 10s, 1m][rng.below(4)], [1us, 500ms, 2s, 4s][rng.below(4)])
      timing = Timing { stall_limit: stall, reclose_window: reclose, gap_limit: gap }
      options = "--stall {stall} --reclose {reclose} --gap {gap} --reset {reset}"
      expect run_command("trips - {options}", input: file)
        == result_of(plain.trips_of(file, timing, reset))
      expect run_command("trips - --first {options}", input: file)
        == result_of(plain.trips_of(file, timing, reset, shows_first: true))
    }
  })
}
