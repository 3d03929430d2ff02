// What the tests of several modules share. The files of scans are built from README.md's
// description, with none of the program's code.
import random
import ./breaker { Timing }
import ./changes
import ./plain
import ./recording { Scan }
import ./status { Reading }

// What a command goes by if it's given no options.
pub const default_timing = Timing { stall_limit: 1s, reclose_window: 15s, gap_limit: 10s }

// For the tests that have a scan in each second.
pub const short_timing = Timing { stall_limit: 2s, reclose_window: 3s, gap_limit: 1s }

pub fn second(n: Int) -> Moment { Moment.from_seconds(n) }

// 2027-01-07T09:00:00Z
pub const start_ms = 1_799_312_400_000

// The earliest time that's too late for a scan.
pub const year_10000_ms = 253_402_300_800_000

// Each scan is its milliseconds after the start, and its status bytes.
pub fn scan_file(names: [Text], scans: [(Int, List<u8>)]) -> List<u8> {
  var file = copy "BRKSCAN1\n{names.join("\n")}\n\n".bytes
  for (ms, bytes) in scans {
    file.put_le64(u64.wrap(start_ms + ms))
    file.extend(bytes)
  }

  file
}

// Each scan is its milliseconds since 1970, and its status bytes.
pub fn from_1970(names: [Text], scans: [(Int, List<u8>)]) -> List<u8> {
  scan_file(names, scans.map(((ms, bytes)) => (ms - start_ms, bytes)))
}

// What `report` or `changes` prints if only `count` scans of a file can be read. It's what a
// recording that's cut short there gets, but for the reason.
pub fn stopped_after(count: Size, file: [u8], is_report: Bool) -> Text {
  (header, _) = file.cut_bytes("\n\n")
  scan_size = 8 + header.count(byte => byte == '\n')
  cut = (file + [0])[..header.size + 2 + count * scan_size + 1]
  printed = if is_report { plain.report_of(cut, default_timing) } else { plain.changes_of(cut) }
  printed.text.replace("is cut short", "couldn't be read")
}

// Names of many lengths, which may be out of order.
fn any_names(edit rng: random.Rng, count: Size) -> List<Text> {
  longest = [1, 8, 40][rng.below(3)]
  var names = List.filled_by(count, i => i.zero_pad(3) + "x".repeat(rng.below(longest)))
  if rng.below(2) == 0 { rng.shuffle(edit names) }
  names
}

const pauses_ms = [
  0, 1, 20, 20, 20, 480, 1000, 10_000, 10_001, 15_000, 3_599_999, 86_400_000, 40_000_000_000,
]

// A recording in which a few breakers are busy, and now and then many change at once. The upper
// bits are noise. One in three is damaged, by a cut or a changed byte.
pub fn any_recording(edit rng: random.Rng, breaker_count: Size, scan_count: Size) -> List<u8> {
  require breaker_count > 0

  busy = List.filled_by(3, _ => rng.below(breaker_count)) + [breaker_count - 1]
  var bits = List.filled(breaker_count, u8(2)), scans = List<(Int, List<u8>)>(), now = 0
  for _ in 0..scan_count {
    now += pauses_ms[rng.below(pauses_ms.size)]
    for _ in 0..rng.below(3) { bits[busy[rng.below(busy.size)]] = u8(1) << rng.below(4) }
    if rng.below(8) == 0 {
      for _ in 0..rng.below(30) { bits[rng.below(breaker_count)] = u8(rng.below(16)) }
    }

    noise = rng.bytes(breaker_count)
    scans.push((now, List.filled_by(breaker_count, i => bits[i] | (noise[i] & 0xf0))))
  }

  var file = scan_file(any_names(edit rng, breaker_count), scans)
  match rng.below(6) {
    0 => file.truncate(rng.below(file.size))
    1 => file[rng.below(file.size)] = u8(rng.below(256))
    else => {}
  }

  file
}

const storm_pauses_ms = [0, 1, 499, 500, 500, 500, 500, 1000, 1000, 1000]

// A recording whose trips have time to unfold, since gaps and doubtful readings are rare. Most of
// its times are whole half seconds apart, so they often meet a limit exactly.
pub fn any_storm(edit rng: random.Rng) -> List<u8> {
  breaker_count = 1 + rng.below(5)
  var bits = List.filled_by(breaker_count, _ => u8(1 + rng.below(2)))
  var scans = List<(Int, List<u8>)>(), now = 0
  for _ in 0..=rng.below(60) {
    now += if rng.below(25) == 0 {
      10_001
    } else {
      storm_pauses_ms[rng.below(storm_pauses_ms.size)]
    }

    for edit reading in bits {
      match rng.below(30) {
        0 => reading = u8(rng.below(16))
        1..=4 => reading = 1
        5..=9 => reading = 2
        10..=11 => reading = 4
        else => {}
      }
    }

    scans.push((now, bits))
  }

  scan_file(any_names(edit rng, breaker_count), scans)
}

// For the tests that spell out one breaker's readings.
pub table reading_named(letter: u8) -> Reading {
  'o'  => :trusted(:open)
  'c'  => :trusted(:closed)
  'm'  => :trusted(:moving)
  '?'  => :doubtful(:unreliable)
  else => :doubtful(:contradictory)
}

// Turns status bytes into the scans that a command is given.
pub type Scanner { known: List<u8>, count: Int = 0 }

pub fn Scanner.new(breaker_count: Size) -> Scanner {
  Scanner { known: changes.before_first_scan(breaker_count) }
}

// Passes the next scan to `handle`, and returns what that does.
pub fn Scanner.feed<R: Owned, E>(
  edit self,
  time: Moment,
  statuses: [u8],
  handle: fn(Scan) -> R fails E,
) -> R {
  found = changes.plain_extract(@known, statuses)
  changes.replay(edit @known, found)
  @count += 1
  handle(Scan { number: @count, time, changes: found })
}
