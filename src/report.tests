import random
import system { FakeStdout }
import ./helpers { Scanner, second, short_timing }
import ./names { Gatherer }

// Takes the status bytes of scans that are a second apart.
fn report_of(names: [Text], scans: [List<u8>]) -> Text {
  var gatherer = Gatherer()
  for name in names { expect gatherer.add(name) }
  var report = Report(gatherer.finish(), short_timing)
  var scanner = Scanner(names.size), out = Output()
  with Stdout = FakeStdout.new() {
    for index, bytes in scans {
      scanner.feed(second(index), bytes, scan => report.add(scan, edit out))
    }

    report.finish(scans.size, none, edit out)
    out.flush()
    Stdout.out.utf8_lossy()
  }
}

test "the wording of the events and states that the storm doesn't have" {
  scans: List<List<u8>> = [[4, 8, 3, 1], [2, 1, 3, 4], [0, 1, 3, 1], [2, 2, 3, 4]]
  expect report_of(["A", "B", "C", "DD"], scans) == """
    TIMELINE
    scan 1, already so at 1970-01-01T00:00:00.000Z (order unknown)
      A   moving
      B   COMMUNICATION LOST
      C   READING CONTRADICTORY
    scan 2, between 1970-01-01T00:00:00.000Z and 1970-01-01T00:00:01.000Z (order unknown)
      A   came to rest closed; where it started is unknown
      B   first trustworthy reading: open
      DD  began to move from open
    scan 3, between 1970-01-01T00:00:01.000Z and 1970-01-01T00:00:02.000Z (order unknown)
      A   READING CONTRADICTORY
      DD  went back to open without operating
    scan 4, between 1970-01-01T00:00:02.000Z and 1970-01-01T00:00:03.000Z (order unknown)
      A   trustworthy again: closed, as when last seen
      B   CLOSED
      DD  began to move from open

    LAST TRUSTWORTHY STATES, as of 1970-01-01T00:00:03.000Z
      A   closed since 1970-01-01T00:00:03.000Z
      B   closed since 1970-01-01T00:00:03.000Z
      C   unknown; READING CONTRADICTORY since 1970-01-01T00:00:00.000Z
      DD  moving since 1970-01-01T00:00:03.000Z

    TOTALS, for 4 breakers in 4 scans
      openings                0
      automatic reclosures    0
      other closings          1
      stalled movements       0
      communication losses    1
      contradictory readings  2

    """
}

expect report_of(["A"], [[2], [0x12]]).starts_with("TIMELINE\nNothing happened.\n")

const likely_bytes: [u8; 8] = [1, 1, 2, 2, 4, 4, 8, 3]

fn random_scans(edit rng: random.Rng) -> List<List<u8>> {
  List.filled_by(12, _ => List.filled_by(3, _ => likely_bytes[rng.below(8)]))
}

test "no garbage in an unreliable reading or in the upper bits changes the report" (seed: u64) {
  var rng = random.new(seed)
  scans = random_scans(edit rng)
  noisy = scans.map(bytes => {
    bytes.map(byte => byte | (u8(rng.below(256)) & if byte == 8 { 0xff } else { 0xf0 }))
  })

  expect report_of(["A", "B", "C"], noisy) == report_of(["A", "B", "C"], scans)
}

// Each line of a report that isn't indented, with the indented ones below it, sorted.
fn groups_in(report: Str) -> List<(Text, List<Text>)> {
  var groups = List<(Text, List<Text>)>()
  for line in report.lines() {
    if line.starts_with(" ") {
      groups[groups.size - 1].1.push(line)
    } else {
      groups.push((line, []))
    }
  }

  groups.map(((title, lines)) => (title, lines.sorted()))
}

test "a breaker's place in the scan never puts its event before another's" (seed: u64) {
  var rng = random.new(seed)
  scans = random_scans(edit rng)
  groups = groups_in(report_of(["A", "B", "C"], scans))
  expect groups == groups_in(report_of(["C", "B", "A"], scans.map(bytes => bytes.reversed())))
  for (title, lines) in groups {
    if title.starts_with("scan") {
      expect title.ends_with("(order unknown)") == (lines.size > 1)
    }
  }
}
