// The words that the commands share. An edit here changes both `report` and `trips`.
import ./breaker { Breaker }
import ./inputs { Damage }
import ./names { Names }
import ./stamps { Stamper }
import ./status { Fault }
import ./timeline { Step }

// Marks what was first seen in the same scan. `changes` prints this too, and `replay` reads it. The
// claims spell it out for themselves, so that they'd notice a slip here.
pub const order_note = " (order unknown)"

// Stands in a section of `trips` that would otherwise be empty.
pub const none_seen = "None seen.\n"

// The prover doesn't know how a Duration is written, but it knows that two calls of this agree.
fn duration_text(length: Duration) -> Text { "{length}" }

// The line for the gap before a scan, or nothing if there's no gap.
pub spec fn gap_line(step: Step) -> [u8] {
  previous = step.after else return []
  if not step.follows_gap { return [] }
  "GAP: no scans for ".bytes
    + duration_text(step.time - previous).bytes
    + ", between ".bytes
    + stamps.text_of(previous)
    + " and ".bytes
    + stamps.text_of(step.time)
    + ['\n']
}

pub fn add_gap(edit text: Text, edit stamper: Stamper, step: Step) {
  proved require step.follows_gap
  claim text.bytes == (old text).bytes + gap_line(step)

  previous = step.after else panic("a gap follows a scan")
  (start, end) = (stamper.stamp(previous), stamper.stamp(step.time))
  length = duration_text(step.time - previous)
  text.add("GAP: no scans for {length}, between {start.text()} and {end.text()}\n")
}

// A longer name sticks out of its column, so that it doesn't widen every line.
const max_column_width = 24

const spaces: Text = " ".repeat(max_column_width)

// Starts a line with the column of names.
pub inline fn add_name(edit text: Text, names: Names, breaker: Size) {
  claim ((old text).bytes + "  ".bytes + names.name_of(breaker) + "  ".bytes).is_prefix_of(
    text.bytes
  )

  name = names.at(breaker)
  width = min(names.longest, max_column_width)
  text.add("  {name}  ")
  if name.size < width { text.add(spaces[..width - name.size]) }
}

pub table fault_text(fault: Fault) -> Str {
  :unreliable    => "COMMUNICATION LOST"
  :contradictory => "READING CONTRADICTORY"
}

spec fn state_words(breaker: Breaker, latest: Moment) -> [u8] {
  last = breaker.last_trusted(latest) else return "unknown;".bytes
  if breaker.reading is :trusted(_) { return "{last.state.name} since ".bytes }
  "{last.state.name} when last seen at ".bytes + stamps.text_of(last.time)
}

// The caller ends the line.
pub fn add_state(edit text: Text, edit stamper: Stamper, breaker: Breaker, latest: Moment) {
  // The line goes on with the last trustworthy state, and with its time if that isn't the present.
  claim ((old text).bytes + state_words(breaker, latest)).is_prefix_of(text.bytes)

  since = stamper.stamp(breaker.since)
  match breaker.reading {
    :trusted(state) if breaker.is_stalled => text.add("{state.name} since {since.text()}, STALLED")
    :trusted(state) => text.add("{state.name} since {since.text()}")
    :doubtful(fault) => {
      if breaker.last_trusted(latest) is some(last) {
        seen = stamper.stamp(last.time)
        text.add("{last.state.name} when last seen at {seen.text()}")
      } else {
        text.add("unknown")
      }

      text.add("; {fault_text(fault)} since {since.text()}")
    }
  }
}

pub fn incomplete_line(damage: Damage, scan_count: Int) -> Text {
  "\nINCOMPLETE: {damage.message}. This report stops at scan {scan_count}.\n"
}

pub fn totals_heading(breaker_count: Int, scan_count: Int) -> Text {
  breakers = breaker_count.with_noun("breaker", "breakers")
  "TOTALS, for {breakers} in {scan_count.with_noun("scan", "scans")}"
}
