import random
import ./helpers { any_recording, scan_file }
import ./plain

pub fn replayed(list: [u8]) -> List<u8> {
  var replayer = Replayer(), file = List<u8>()
  for line in list.lines() { file.append(replayer.add_line(line)) }
  file + replayer.finish()
}

const first_scan = "scan 2027-01-07T09:00:00.000Z\n  A closed\n"
const second_scan = "scan 2027-01-07T09:00:00.020Z\n"

test "a list that's written by hand may have comments, empty lines and tabs" {
  list = "# A trips.\n{first_scan}\tscan   open\n\n{second_scan}  A moving+unreliable\n"
  expect replayed(list) == scan_file(["A", "scan"], [(0, [2, 1]), (20, [12, 1])])
}

test "a mistake is refused, with its line" {
  bad_time = "line 1: expected a time like 2027-01-07T09:00:00.000Z, from 1970 on"
  bad_bits = "line 3: expected blank, or some of open+closed+moving+unreliable, in that order"
  (list, expected) = each<(Text, Str)>(
    ("", "there are no scans"),
    ("{second_scan}", "there are no breakers"),
    ("A open", "line 1: expected a scan, or an indented change"),
    ("  A open", "line 1: a change has to follow a scan"),
    ("scan 2027-01-07T09:00:00.0001Z", bad_time),
    ("scan 1969-12-31T23:59:59.999Z", bad_time),
    ("{second_scan}  A open\n{first_scan}", "line 3: this scan is older than the one before it"),
    ("{first_scan}  B", "line 3: expected a breaker's name and its bits"),
    ("{first_scan}  É open", "line 3: a name has to be printable ASCII"),
    ("{first_scan}  B ajar", bad_bits),
    ("{first_scan}  A open", "line 3: A is in this scan twice"),
    ("{first_scan}{second_scan}  B open", "line 4: B isn't in the first scan"),
  )

  expect replayed(list) fails Damage { message } and message == expected
}

test "a damaged list never panics" (position: u16, new_byte: u8?) {
  var list = copy "{first_scan}  B blank\n{second_scan}  B open+unreliable\n".bytes
  index = Int(position) % list.size
  if new_byte is some(byte) { list[index] = byte } else { list.truncate(index) }
  _ = replayed(list) catch Damage(_) { return }
}

test "whichever line a replay stops at, what it has written isn't a whole recording" (seed: u64) {
  var rng = random.new(seed), replayer = Replayer(), file = List<u8>()
  list = plain.changes_of(any_recording(edit rng, 1 + rng.below(4), rng.below(10))).text
  for line in list.lines() {
    file.append(replayer.add_line(line) catch _ { break })
    expect plain.changes_of(file).damage is not none
  }
}
