// The extracted changes as text. Each scan has a line, and each of its changes an indented one.
//
//     scan 2027-01-07T09:00:00.020Z (order unknown)
//       ALDER-1 moving
//       BIRCH-2 closed+unreliable
import time
import ./changes { Change }
import ./inputs { Damage }
import ./names { Names }
import ./output { Output }
import ./playback { Printer }
import ./recording { Scan }
import ./stamps { Stamper }
import ./status { Bits }
import ./wording { order_note }

table Flag   | bit: u8 {
  open       | status.open_bit
  closed     | status.closed_bit
  moving     | status.moving_bit
  unreliable | status.unreliable_bit
}

const no_flags = "blank"

// Starts the last line of a list that stops before its recording does.
const incomplete = "INCOMPLETE"

fn bits_text(bits: Bits) -> Text {
  if bits == 0 { return no_flags }
  Flag.all.filter(flag => (bits & flag.bit) != 0).map(flag => flag.name).join("+")
}

const bits_texts: List<Text> = List.filled_by(16, bits => bits_text(u8(bits)))

const line_endings: List<Text> = bits_texts.map(text => " {text}\n")
const lines_at_once = 128

// The line above a scan's changes. If there are several, it says that their order is unknown.
spec fn heading(scan: Scan) -> [u8] {
  ending = if scan.changes.size > 1 { " (order unknown)\n" } else { "\n" }
  "scan ".bytes + stamps.text_of(scan.time) + ending.bytes
}

spec fn lines(names: Names, changes: [Change]) -> [u8] {
  changes.flat_map(
    change => "  ".bytes + names.name_of(change.breaker) + line_endings[change.bits].bytes
  )
}

// Prints the list, a scan at a time.
pub type Lister { names: Names, stamper: Stamper = Stamper() }

pub fn Lister.new(take names: Names) -> Lister { Lister { names } }

pub Lister is Printer {
  fn prefetch(self, coming: [Change]) {
    for change in coming { @names.prefetch(change.breaker) }
  }

  fn add(edit self, scan: Scan, edit out: Output) {
    // A scan gets its heading, then a line for each of its changes, and nothing else.
    claim if succeeds {
      out.so_far() == (old out).so_far() + heading(scan) + lines(@names, scan.changes)
    }

    stamp = @stamper.stamp(scan.time)
    out.text.add("scan {stamp.text()}")
    if scan.changes.size > 1 { out.text.add(order_note) }
    out.text.push('\n')
    var done: Size = 0
    while done < scan.changes.size {
      invariant out.so_far()
        == (old out).so_far() + heading(scan) + lines(@names, scan.changes[..done])

      end = min(done + lines_at_once, scan.changes.size)
      out.text = with_lines(replace(edit out.text, ""), @names, scan.changes[done..end])
      done = end
      out.flush_if_full()
    }

    out.flush_if_full()
  }

  fn finish(edit self, scan_count: Int, damage: Damage?, edit out: Output) {
    found = damage else return
    out.text.add("{incomplete}: {found.message}. This list stops at scan {scan_count}.\n")
  }
}

// The text is taken, and not edited in place, so that its size can stay in a register.
inline fn with_lines(take text: Text, names: Names, changes: [Change]) -> Text {
  claim result.bytes == (old text).bytes + lines(names, changes)

  for change in changes {
    text.add("  {names.at(change.breaker)}{line_endings[change.bits]}")
  }

  text
}

// A time has to be written as a Lister writes it, so that none is rounded.
fn parse_time(text: [u8]) -> Moment? {
  moment = try time.parse(text)
  if time.format_ms(moment).bytes != text { return none }
  recording.time_from_ms(moment.ms())
}

// Turns a list of changes back into a file of scans, a line at a time.
pub type Replayer {
  line_number: Int = 0,
  scan_count: Int = 0,
  places: Map<Text, Size> = Map(),
  known: List<u8> = [],
  time: Moment = Moment.epoch(),
  pending: Map<Size, Bits> = Map(),  // The changes of the scan that's being read.
}

pub fn Replayer.new() -> Replayer { Replayer {} }

// Returns the bytes of the file that this line completes, which are usually none. They end with a
// scan's time and not with its statuses, so a file that stops there is seen to be cut short.
pub fn Replayer.add_line(edit self, line: [u8]) -> List<u8> {
  @line_number += 1
  if line.starts_with("#") or line.trim().is_empty() { return [] }
  if line.strip_prefix("scan ") is some(rest) { return @start_scan(rest.trim()) }
  if line.starts_with(incomplete) {
    fail @damage("this list is incomplete. To replay the scans above, remove this line")
  }

  if not line[0].is_space() { fail @damage("expected a scan, or an indented change") }
  @add_change(line.words().list())
  []
}

// For a last line that has no LF. It can't be believed, since "open" may be all that's left of
// "open+unreliable".
pub fn Replayer.unended_line(edit self) -> Damage {
  @line_number += 1
  @damage("this line has no newline, so the list may have been cut short")
}

// Returns the rest of the file.
pub fn Replayer.finish(edit self) -> List<u8> {
  if @scan_count == 0 { fail Damage { message: "there are no scans" } }
  @end_scan()
}

fn Replayer.damage(self, problem: Str) -> Damage {
  Damage { message: "line {@line_number}: {problem}" }
}

fn Replayer.start_scan(edit self, text: [u8]) -> List<u8> {
  next_time = parse_time(text.strip_suffix(order_note) else text)
    else fail @damage("expected a time like 2027-01-07T09:00:00.000Z, from 1970 on")

  if next_time < @time { fail @damage("this scan is older than the one before it") }
  var finished = List<u8>()
  if @scan_count > 0 { finished = @end_scan() + recording.time_bytes(next_time) }
  @scan_count += 1
  @time = next_time
  finished
}

fn Replayer.add_change(edit self, words: [[u8]]) {
  if @scan_count == 0 { fail @damage("a change has to follow a scan") }
  [first, second] = words else fail @damage("expected a breaker's name and its bits")
  name = recording.parse_name(first) else fail @damage("a name has to be printable ASCII")
  index = bits_texts.find_where(text => text.bytes == second)
    else fail @damage("expected blank, or some of open+closed+moving+unreliable, in that order")

  // The first scan says which breakers there are.
  if @scan_count == 1 and not @places.has(name) { @places[name] = @places.size }
  breaker = @places.get(name) else fail @damage("{name} isn't in the first scan")
  if @pending.has(breaker) { fail @damage("{name} is in this scan twice") }
  @pending[breaker] = u8(index)
}

fn Replayer.end_scan(edit self) -> List<u8> {
  var bytes = List<u8>()
  if @scan_count == 1 {
    if @places.is_empty() { fail Damage { message: "there are no breakers" } }
    @known = changes.before_first_scan(@places.size)
    bytes = recording.header_bytes(@places.keys()) + recording.time_bytes(@time)
  }

  changes.replay(edit @known, @pending.map((breaker, bits) => Change { breaker, bits }))
  @pending = Map()
  bytes + @known
}

expect bits_text(0) == "blank"
expect bits_text(2) == "closed"
expect bits_text(15) == "open+closed+moving+unreliable"
