// `replay`, and the round trip from a recording to its list and back.
import random
import server/scenarios {
  CommandResult, check_all_or_nothing, read_file, read_file_bytes, run_command, start_command,
  write_file,
}
import ../helpers { any_recording, scan_file }
import ../main { refusal, two_breakers, two_breakers_changes, with_tool }
import ../plain

type BreakerCount = Int where 1 <= it <= 150

test "replaying the listed changes gives back every scan's relevant bits" (
  count: BreakerCount,
  pauses: [u16; 5],
  seed: u64,
) with scenarios {
  var rng = random.new(seed), scans = List<(Int, List<u8>)>(), now = 0
  var bytes = rng.bytes(count)
  for pause in pauses {
    now += pause
    for _ in 0..rng.below(8) { bytes[rng.below(count)] = u8(rng.below(256)) }
    scans.push((now, bytes))
  }

  names = List.filled_by(count, i => "B{i}")
  expected = scan_file(names, scans.map(((ms, all)) => (ms, all.map(byte => byte % 16))))
  with_tool(() => {
    listed = run_command("changes -", input: scan_file(names, scans))
    rebuilt = run_command("replay - -o out", input: listed.stdout)
    expect (listed.exit_code, rebuilt.exit_code) == (0, 0)
    expect read_file_bytes("out") == expected
  })
}

test "a replay that's refused leaves the output alone" with scenarios {
  with_tool(() => {
    expect run_command("replay - -o in", input: "{two_breakers_changes}  C open\n")
      == refusal("line 7: C isn't in the first scan")
    expect run_command("replay in -o ./in")
      == CommandResult { exit_code: 2, stderr: "breakers: --out is the input\n" }
    expect read_file_bytes("in") == two_breakers()
  })
}

test "a sound list isn't replaced by its replay, nor that by a list that's cut short"
    with scenarios {
  cut = "scan 2027-01-07T09:00:00.000Z\n  A closed\nscan 2027-01-07T09:00:00.020Z\n  A open"
  with_tool(() => {
    write_file("list", two_breakers_changes)
    expect run_command("replay list -o scans") == CommandResult {}
    expect run_command("replay list -o ./list")
      == CommandResult { exit_code: 2, stderr: "breakers: --out is the input\n" }
    expect read_file("list") == two_breakers_changes
    expect run_command("replay - -o scans", input: cut)
      == refusal("line 4: this line has no newline, so the list may have been cut short")
    expect run_command("changes scans") == CommandResult { stdout: two_breakers_changes }
  })
}

test "whatever fails, a replay writes the whole file or none of it" with scenarios {
  with_tool(() => check_all_or_nothing("replay - -o out", input: two_breakers_changes))
}

test "a replay that's refused doesn't send a whole recording down a pipe" with scenarios {
  list = "scan 2027-01-07T09:00:00.000Z\n  A closed\nscan 2027-01-07T09:00:00.020Z\n  A ajar\n"
  with_tool(() => {
    process = start_command("replay - -o /dev/stdout", piped_input: list)
    expect process.wait_for_exit(1m) == 1
    expect run_command("report -", input: process.stdout_bytes()).stderr
      == "breakers: scan 2 is cut short\n"
  })
}

test "the list of a recording that's cut short isn't replayed as a whole one" with scenarios {
  with_tool(() => {
    listed = run_command("changes -", input: two_breakers()[..two_breakers().size - 1])
    expect run_command("replay - -o out", input: listed.stdout)
      == refusal("line 5: this list is incomplete. To replay the scans above, remove this line")
    expect read_file_bytes("out") is none
  })
}

test "a recording's list can be replayed just if the recording is whole" (seed: u64)
    with scenarios {
  var rng = random.new(seed)
  file = any_recording(edit rng, 1 + rng.below(4), rng.below(30))
  with_tool(() => {
    listed = run_command("changes -", input: file)
    expect run_command("replay - -o out", input: listed.stdout).exit_code == listed.exit_code
    expect (read_file_bytes("out") is none) == (plain.changes_of(file).damage is not none)
  })
}

test "a list that's cut inside \"open+unreliable\" doesn't open the breaker" with scenarios {
  list = "scan 2027-01-07T09:00:00.000Z\n  A closed\nscan 2027-01-07T09:00:00.020Z\n  A open"
  with_tool(() => {
    expect run_command("replay - -o out", input: list)
      == refusal("line 4: this line has no newline, so the list may have been cut short")
  })
}

test "wherever a list is cut, replay gives no breaker bits that it didn't have" with scenarios {
  names = List.filled_by(16, i => "{i}")
  all_bits = List.filled_by(16, i => u8(i))
  list = plain.changes_of(scan_file(names, [(0, all_bits)])).text
  size = each(0..=list.size)
  with_tool(() => {
    code = run_command("replay - -o out", input: list[..size]).exit_code
    count = list[..size].count("\n") - 1
    if count > 0 and list[..size].ends_with("\n") {
      expect code == 0
      expect read_file_bytes("out") == scan_file(names[..count], [(0, copy all_bits[..count])])
    } else {
      expect code == 1 and read_file_bytes("out") is none
    }
  })
}
