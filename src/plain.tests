// The plain version of `report` and `changes`, which the fast one is compared with. It holds the
// whole file, compares a byte at a time, and leaves every time and number to the library.
import time { format_ms }
import ./breaker { Breaker, Event, Timing }
import ./changes { Change }
import ./recording { Scan }
import ./status { Fault }
import ./timeline { Step, Timeline }

// What a command printed, and the damage that stopped it, if any did.
pub data Printed { text: Text, damage: Text? }

data Held { number: Int, time: Moment, changes: List<Change> }
data Contents { names: List<Text> = [], scans: List<Held> = [], damage: Text? = none }

// Adds the names to `contents` and moves `at` past them, or returns what's wrong with them.
fn read_names(file: [u8], edit at: Int, edit contents: Contents) -> Text? {
  if not file.starts_with("BRKSCAN1\n") { return "this isn't a file of scans" }
  at = 9
  loop {
    if at >= file.size { return "the list of breakers is cut short" }
    (line, _) = file[at..].cut('\n')
    at = min(at + line.size + 1, file.size)
    if line.is_empty() { break }
    if line.any(byte => byte <= ' ' or byte > '~') {
      return "the name of breaker {contents.names.size + 1} isn't one printable word"
    }

    name = line.utf8_lossy()
    if contents.names.has(name) { return "two breakers are named {name}" }
    contents.names.push(name)
  }

  if contents.names.is_empty() { "there are no breakers" } else { none }
}

fn read_scans(bytes: [u8], edit contents: Contents) -> Text? {
  size = 8 + contents.names.size
  var known = changes.before_first_scan(contents.names.size)
  for scan in bytes.chunks(size) {
    number = contents.scans.size + 1
    if scan.size < size { return "scan {number} is cut short" }
    ms = scan.load_le64(0)
    if ms >= 253_402_300_800_000 {
      return "the time of scan {number} isn't in the years 1970 to 9999"
    }

    moment = Moment.from_ms(Int(ms))
    if contents.scans.last() is some(last) and moment < last.time {
      return "scan {number} is older than the one before it"
    }

    found = changes.plain_extract(known, scan[8..])
    changes.replay(edit known, found)
    contents.scans.push(Held { number, time: moment, changes: found })
  }

  if bytes.is_empty() { "there are no scans" } else { none }
}

fn contents_of(file: [u8]) -> Contents {
  var contents = Contents {}, at = 0
  damage = read_names(file, edit at, edit contents) else read_scans(file[at..], edit contents)
  Contents { ..contents, damage }
}

fn order_note(count: Int) -> Str {
  if count > 1 { " (order unknown)" } else { "" }
}

fn bits_text(bits: u8) -> Text {
  var flags = List<Str>()
  for place, flag in ["open", "closed", "moving", "unreliable"] {
    if (bits >> place) % 2 == 1 { flags.push(flag) }
  }

  if flags.is_empty() { "blank" } else { flags.join("+") }
}

pub fn changes_of(file: [u8]) -> Printed {
  contents = contents_of(file)
  var text = ""
  for scan in contents.scans {
    text.add("scan {format_ms(scan.time)}{order_note(scan.changes.size)}\n")
    for change in scan.changes {
      text.add("  {contents.names[change.breaker]} {bits_text(change.bits)}\n")
    }
  }

  if contents.damage is some(message) and contents.scans.last() is some(last) {
    text.add("INCOMPLETE: {message}. This list stops at scan {last.number}.\n")
  }

  Printed { text, damage: contents.damage }
}

fn heading(step: Step) -> Text {
  when = match step.after {
    some(previous) => "between {format_ms(previous)} and {format_ms(step.time)}"
    none => "already so at {format_ms(step.time)}"
  }

  "scan {step.number}, {when}{order_note(step.entries.size)}\n"
}

table fault_text(fault: Fault) -> Str {
  :unreliable    => "COMMUNICATION LOST"
  :contradictory => "READING CONTRADICTORY"
}

fn event_text(event: Event) -> Text {
  match event {
    :moving(some(from)) => "began to move from {from.name}"
    :moving(none) => "moving"
    :opened => "OPENED"
    :closed => "CLOSED"
    :reclosed(open_for) => "RECLOSED automatically, {open_for} after it opened"
    :returned(state) => "went back to {state.name} without operating"
    :settled(state) => "came to rest {state.name}; where it started is unknown"
    :stalled(moving_for) => "STALLED, still moving after {moving_for}"
    :lost(fault) => fault_text(fault)
    :regained(state, none) => "first trustworthy reading: {state.name}"
    :regained(state, some(before)) if state == before.state =>
      "trustworthy again: {state.name}, as when last seen"
    :regained(state, some(before)) =>
      "trustworthy again: {state.name}; changed unseen from {before.state.name} some time after "
        + format_ms(before.time)
  }
}

fn state_text(breaker: Breaker, latest: Moment) -> Text {
  since = format_ms(breaker.since)
  match breaker.reading {
    :trusted(state) if breaker.is_stalled => "{state.name} since {since}, STALLED"
    :trusted(state) => "{state.name} since {since}"
    :doubtful(fault) => {
      doubt = "{fault_text(fault)} since {since}"
      last = breaker.last_trusted(latest) else return "unknown; {doubt}"
      "{last.state.name} when last seen at {format_ms(last.time)}; {doubt}"
    }
  }
}

fn totals_text(events: [Event], gaps: Int, breakers: Int, scans: Int) -> Text {
  gaps_line = if gaps == 0 { "" } else { "  gaps in the recording   {gaps}\n" }
  """

    TOTALS, for {breakers.with_noun("breaker", "breakers")} in {scans.with_noun("scan", "scans")}
      openings                {events.count(event => event is :opened)}
      automatic reclosures    {events.count(event => event is :reclosed(_))}
      other closings          {events.count(event => event is :closed)}
      stalled movements       {events.count(event => event is :stalled(_))}
      communication losses    {events.count(event => event is :lost(:unreliable))}
      contradictory readings  {events.count(event => event is :lost(:contradictory))}
    {gaps_line}
    """
}

// The events come from the program's own Timeline, which timeline.tests checks against a model. The
// gaps come straight from the file's times.
pub fn report_of(file: [u8], timing: Timing) -> Printed {
  contents = contents_of(file)
  last = contents.scans.last() else return Printed { text: "", damage: contents.damage }
  width = min(contents.names.map(name => name.size).max() else 0, 24)
  names = contents.names.map(name => name.pad_end(width))
  var timeline = Timeline(timing), events = List<Event>(), gaps = 0, text = "TIMELINE\n"
  for index, scan in contents.scans {
    if contents.scans.get(index - 1) is some(earlier)
        and scan.time > earlier.time + timing.gap_limit {
      text.add("GAP: no scans for {scan.time - earlier.time}, ")
      text.add("between {format_ms(earlier.time)} and {format_ms(scan.time)}\n")
      gaps += 1
    }

    step = timeline.add(Scan { number: scan.number, time: scan.time, changes: scan.changes })
    if not step.entries.is_empty() { text.add(heading(step)) }
    for entry in step.entries {
      text.add("  {names[entry.breaker]}  {event_text(entry.event)}\n")
      events.push(entry.event)
    }
  }

  if events.is_empty() and gaps == 0 { text.add("Nothing happened.\n") }
  if contents.damage is some(message) {
    text.add("\nINCOMPLETE: {message}. This report stops at scan {last.number}.\n")
  }

  text.add("\nLAST TRUSTWORTHY STATES, as of {format_ms(last.time)}\n")
  for index, breaker in timeline.breakers {
    text.add("  {names[index]}  {state_text(breaker, last.time)}\n")
  }

  text.add(totals_text(events, gaps, names.size, last.number))
  Printed { text, damage: contents.damage }
}
