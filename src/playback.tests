// Divides small files among the cores as a large one would be, and compares with the plain version.
import random
import sim
import system { FakeDisk, FakeStdin, FakeStdout }
import ./change_list { Lister }
import ./helpers { any_recording, default_timing, scan_file, stopped_after }
import ./plain { Printed }
import ./report { Report }

with Fs, Disk, FileInfo, FileControl = FakeDisk.new(), Stdin = FakeStdin.new([])
with Stdout = FakeStdout.new()

fn take_printed() -> Text {
  text = Stdout.out.utf8_lossy()
  Stdout.out = []
  text
}

// Reads standard input if there's no path.
fn run_command(path: Path?, is_report: Bool, sizes: Sizes) {
  var input = inputs.open(path)
  names = recording.read_names(edit input)
  if is_report {
    print_scans(input, names.count(), Report(names, default_timing), sizes)
  } else {
    print_scans(input, names.count(), Lister(names), sizes)
  }
}

fn run_on(file: [u8], is_report: Bool, sizes: Sizes) -> Printed {
  Fs.files["scans"] = file
  run_command("scans", is_report, sizes) catch Damage(damage) {
    return Printed { text: take_printed(), damage: damage.message }
  }

  Printed { text: take_printed(), damage: none }
}

fn any_sizes(edit rng: random.Rng, breaker_count: Size) -> Sizes {
  Sizes {
    read_bytes: rng.below(5 * (time_size + breaker_count)),
    batch_bytes: rng.below(10 * (time_size + breaker_count)),
    min_scans: 1 + rng.below(3),
    max_scans: 1 + rng.below(10),
    enough_changes: 1 + rng.below([5, 1000][rng.below(2)]),
  }
}

test "however a file is divided, it gets the plain version's answers" (seed: u64) {
  var rng = random.new(seed)
  breaker_count = 1 + rng.below([4, 300][rng.below(2)])
  file = any_recording(edit rng, breaker_count, rng.below(30))
  sizes = any_sizes(edit rng, breaker_count)
  expect run_on(file, false, sizes) == plain.changes_of(file)
  expect run_on(file, true, sizes) == plain.report_of(file, default_timing)
}

const small_batches = Sizes { read_bytes: 20, min_scans: 1, max_scans: 3 }

// One breaker that opens or closes in each scan.
fn flapping(times: [Int]) -> List<u8> {
  scan_file(["A"], List.filled_by(times.size, i => (times[i], List.filled(1, u8(1 + i % 2)))))
}

const header_size = 12
const scan_size = time_size + 1

test "a time that goes back is damage at any place in a batch, and nothing later is printed" {
  var times = List.filled_by(10, i => 20 * i)
  place = each(1..10)
  times[place] = times[place - 1] - 1
  printed = run_on(flapping(times), true, small_batches)
  expect printed.damage == "scan {place + 1} is older than the one before it"
  expect printed == plain.report_of(flapping(times), default_timing)
}

test "a file that shrinks is printed as far as it goes, and one that grows as far as it went" {
  whole = flapping(List.filled_by(10, i => 20 * i))
  new_size = each(header_size..whole.size + 10)
  Fs.files["scans"] = whole
  var input = inputs.open("scans")
  names = recording.read_names(edit input)
  Fs.files["scans"] = (whole + whole)[..new_size]
  if new_size < whole.size {
    expect print_scans(input, 1, Lister(names), small_batches) fails Unreadable {
      error: io.Error { reason: :busy, .. },
    }
  } else {
    print_scans(input, 1, Lister(names), small_batches)
  }

  // The first scan was read along with the names, before the file changed.
  seen = max((new_size - header_size) / scan_size, 1)
  expect take_printed()
    == if seen < 10 { stopped_after(seen, whole, false) } else { plain.changes_of(whole).text }
}

test "whichever call fails, no scan is skipped or moved, and output that stops early says so" {
  file = flapping(List.filled_by(14, i => 20 * i))
  is_report = each(false, true)
  expected = if is_report { plain.report_of(file, default_timing) } else { plain.changes_of(file) }
  endings = List.filled_by(15, count => stopped_after(count, file, is_report))
  simulate(() => {
    printed = run_on(file, is_report, small_batches) catch failure {
      text = take_printed()
      if failure is Unreadable(_) {
        expect endings.has(text)
      } else {
        expect failure is io.Error { path: "standard output", .. }
        expect expected.text.starts_with(text) or endings.any(ending => ending.starts_with(text))
      }

      return
    }

    expect printed == expected
  })
}

// Standard input that fails where a pipe would end.
type FailingStdin { input: List<u8> }

FailingStdin is Stdin {
  fn read_into(edit self, edit into: [u8]) -> Stdin.read_into {
    if @input.is_empty() { return :failed(:other) }
    size = min(into.size, @input.size)
    into[..size].copy_from(@input[..size])
    @input.remove_range(0, size)
    :ok(size)
  }

  fn read(self, _max_bytes: Int) -> Stdin.read { panic("a Reader calls read_into") }
  fn open_file(self) -> Stdin.open_file { :stream }
  fn stat_file(self) -> Stdin.stat_file { :stream }
}

test "wherever a pipe fails, the scans before that are printed, and the output says so" {
  file = flapping([0, 20, 40])
  size = each(header_size..=file.size)
  is_report = each(false, true)
  with Stdin = FailingStdin { input: file[..size] } {
    expect run_command(none, is_report, Sizes {}) fails Unreadable { .. }
  }

  expect take_printed() == stopped_after((size - header_size) / scan_size, file, is_report)
}

test "a report of a file that's cut during the run says so, and still gives the last states" {
  whole = flapping([0, 20, 40])
  Fs.files["scans"] = whole
  var input = inputs.open("scans")
  names = recording.read_names(edit input)
  Fs.files["scans"] = whole[..whole.size - 1]
  expect print_scans(input, 1, Report(names, default_timing)) fails Unreadable { .. }
  expect take_printed().contains(
    "INCOMPLETE: scan 3 couldn't be read. This report stops at scan 2.\n\nLAST TRUSTWORTHY STATES"
  )
}

test "a file that's written over during the run isn't reported as one recording" {
  Fs.files["scans"] = scan_file(["A"], [(0, [2]), (20, [2]), (40, [2])])
  var input = inputs.open("scans")
  names = recording.read_names(edit input)

  // The recorder starts again in the same file, with the breaker open.
  Fs.files["scans"] = scan_file(["A"], [(1000, [1]), (1020, [1]), (1040, [1])])
  expect print_scans(input, 1, Report(names, default_timing)) fails Unreadable {
    error: io.Error { reason: :changed, .. },
  }
}

// Lists the scans, and writes over the file once it has listed `count` of them.
type Overwriter { lister: Lister, count: Int, contents: List<u8> }

Overwriter is Printer {
  fn prefetch(self, _coming: [Change]) {}

  fn add(edit self, scan: Scan, edit out: Output) {
    @lister.add(scan, edit out)
    if scan.number == @count {
      file = io.open_to_write("scans")
      file.resize(0)
      file.write_at(0, @contents)
    }
  }

  fn finish(edit self, scan_count: Int, damage: Damage?, edit out: Output) {
    @lister.finish(scan_count, damage, edit out)
  }
}

test "whenever another recording is written over a file, only the first one is printed" (
  seed: u64,
) {
  var rng = random.new(seed)
  scan_count = 1 + rng.below(40)
  file = flapping(List.filled_by(scan_count, i => 20 * i))
  start = [-5, 1, 1000][rng.below(3)]
  other = if rng.below(2) == 0 {
    flapping(List.filled_by(rng.below(60), i => start + 20 * i))
  } else {
    any_recording(edit rng, 1 + rng.below(4), rng.below(60))
  }

  Fs.files["scans"] = file
  var input = inputs.open("scans")
  names = recording.read_names(edit input)
  count = 1 + rng.below(scan_count)
  overwriter = Overwriter { lister: Lister(names), count, contents: other }
  print_scans(input, 1, overwriter, any_sizes(edit rng, 1)) catch Unreadable(_) {
    endings = List.filled_by(scan_count - count, more => stopped_after(count + more, file, false))
    expect endings.has(take_printed())
    return
  }

  expect take_printed() == plain.changes_of(file).text
}

test "a recording that starts at the same time doesn't open the breakers of the one before it" {
  Fs.files["scans"] = scan_file(["ALDER-1"], [(0, [2]), (20, [2])])
  var input = inputs.open("scans")
  names = recording.read_names(edit input)
  Fs.files["scans"] = scan_file(["BIRCH-1"], [(0, [2]), (20, [1])])
  expect print_scans(input, 1, Report(names, default_timing)) fails Unreadable {
    error: io.Error { reason: :changed, .. },
  }

  expect not take_printed().contains("OPENED")
}

test "nor does one that's written between the names and the first scan" {
  // This name fills the first read.
  Fs.files["scans"] = scan_file(["A".repeat(4085)], [(0, [2]), (20, [2])])
  var input = inputs.open("scans")
  names = recording.read_names(edit input)
  Fs.files["scans"] = scan_file(["B".repeat(4085)], [(1000, [2]), (1020, [1])])
  expect print_scans(input, 1, Report(names, default_timing)) fails Unreadable {
    error: io.Error { reason: :changed, .. },
  }

  expect not take_printed().contains("OPENED")
}
