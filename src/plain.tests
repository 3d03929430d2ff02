// The plain version of `report`, `trips` and `changes`, which the fast one is compared with. It
// holds the whole file, compares a byte at a time, and leaves every time and number to the library.
import time { format_ms }
import ./breaker { Breaker, Event, Timing }
import ./changes { Change }
import ./recording { Scan }
import ./status { Fault }
import ./timeline { Step, Timeline }

// What a command printed, and the damage that stopped it, if any did.
pub data Printed { text: Text, damage: Text? }

data Held { number: Int, time: Moment, changes: List<Change> }
data Contents { names: List<Text> = [], scans: List<Held> = [], damage: Text? = none }

// Adds the names to `contents` and moves `at` past them, or returns what's wrong with them.
fn read_names(file: [u8], edit at: Int, edit contents: Contents) -> Text? {
  if not file.starts_with("BRKSCAN1\n") { return "this isn't a file of scans" }
  at = 9
  loop {
    if at >= file.size { return "the list of breakers is cut short" }
    (line, _) = file[at..].cut('\n')
    at = min(at + line.size + 1, file.size)
    if line.is_empty() { break }
    if line.any(byte => byte <= ' ' or byte > '~') {
      return "the name of breaker {contents.names.size + 1} isn't one printable word"
    }

    name = line.utf8_lossy()
    if contents.names.has(name) { return "two breakers are named {name}" }
    contents.names.push(name)
  }

  if contents.names.is_empty() { "there are no breakers" } else { none }
}

fn read_scans(bytes: [u8], edit contents: Contents) -> Text? {
  size = 8 + contents.names.size
  var known = changes.before_first_scan(contents.names.size)
  for scan in bytes.chunks(size) {
    number = contents.scans.size + 1
    if scan.size < size { return "scan {number} is cut short" }
    ms = scan.load_le64(0)
    if ms >= 253_402_300_800_000 {
      _ = contents.scans.pop()
      return "the time of scan {number} isn't in the years 1970 to 9999"
    }

    moment = Moment.from_ms(Int(ms))
    if contents.scans.last() is some(last) and moment < last.time {
      _ = contents.scans.pop()
      return "scan {number} is older than the one before it"
    }

    found = changes.plain_extract(known, scan[8..])
    changes.replay(edit known, found)
    contents.scans.push(Held { number, time: moment, changes: found })
  }

  if bytes.is_empty() { "there are no scans" } else { none }
}

fn contents_of(file: [u8]) -> Contents {
  var contents = Contents {}, at = 0
  damage = read_names(file, edit at, edit contents) else read_scans(file[at..], edit contents)
  Contents { ..contents, damage }
}

fn order_note(count: Int) -> Str {
  if count > 1 { " (order unknown)" } else { "" }
}

fn bits_text(bits: u8) -> Text {
  var flags = List<Str>()
  for place, flag in ["open", "closed", "moving", "unreliable"] {
    if (bits >> place) % 2 == 1 { flags.push(flag) }
  }

  if flags.is_empty() { "blank" } else { flags.join("+") }
}

pub fn changes_of(file: [u8]) -> Printed {
  contents = contents_of(file)
  var text = ""
  for scan in contents.scans {
    text.add("scan {format_ms(scan.time)}{order_note(scan.changes.size)}\n")
    for change in scan.changes {
      text.add("  {contents.names[change.breaker]} {bits_text(change.bits)}\n")
    }
  }

  if contents.damage is some(message) and contents.scans.last() is some(last) {
    text.add("INCOMPLETE: {message}. This list stops at scan {last.number}.\n")
  }

  Printed { text, damage: contents.damage }
}

fn heading(step: Step) -> Text {
  when = match step.after {
    some(previous) => "between {format_ms(previous)} and {format_ms(step.time)}"
    none => "already so at {format_ms(step.time)}"
  }

  "scan {step.number}, {when}{order_note(step.entries.size)}\n"
}

table fault_text(fault: Fault) -> Str {
  :unreliable    => "COMMUNICATION LOST"
  :contradictory => "READING CONTRADICTORY"
}

fn event_text(event: Event) -> Text {
  match event {
    :moving(some(from)) => "began to move from {from.name}"
    :moving(none) => "moving"
    :opened => "OPENED"
    :closed => "CLOSED"
    :reclosed(open_for) => "RECLOSED automatically, {open_for} after it opened"
    :returned(state) => "went back to {state.name} without operating"
    :settled(state) => "came to rest {state.name}; where it started is unknown"
    :stalled(moving_for) => "STALLED, still moving after {moving_for}"
    :lost(fault) => fault_text(fault)
    :regained(state, none) => "first trustworthy reading: {state.name}"
    :regained(state, some(before)) if state == before.state =>
      "trustworthy again: {state.name}, as when last seen"
    :regained(state, some(before)) =>
      "trustworthy again: {state.name}; changed unseen from {before.state.name} some time after "
        + format_ms(before.time)
  }
}

fn state_text(breaker: Breaker, latest: Moment) -> Text {
  since = format_ms(breaker.since)
  match breaker.reading {
    :trusted(state) if breaker.is_stalled => "{state.name} since {since}, STALLED"
    :trusted(state) => "{state.name} since {since}"
    :doubtful(fault) => {
      doubt = "{fault_text(fault)} since {since}"
      last = breaker.last_trusted(latest) else return "unknown; {doubt}"
      "{last.state.name} when last seen at {format_ms(last.time)}; {doubt}"
    }
  }
}

fn totals_text(events: [Event], gaps: Int, breakers: Int, scans: Int) -> Text {
  gaps_line = if gaps == 0 { "" } else { "  gaps in the recording   {gaps}\n" }
  """

    TOTALS, for {breakers.with_noun("breaker", "breakers")} in {scans.with_noun("scan", "scans")}
      openings                {events.count(event => event is :opened)}
      automatic reclosures    {events.count(event => event is :reclosed(_))}
      other closings          {events.count(event => event is :closed)}
      stalled movements       {events.count(event => event is :stalled(_))}
      communication losses    {events.count(event => event is :lost(:unreliable))}
      contradictory readings  {events.count(event => event is :lost(:contradictory))}
    {gaps_line}
    """
}

// The events come from the program's own Timeline, which timeline.tests checks against a model. The
// gaps come straight from the file's times.
pub fn report_of(file: [u8], timing: Timing) -> Printed {
  contents = contents_of(file)
  last = contents.scans.last() else return Printed { text: "", damage: contents.damage }
  width = min(contents.names.map(name => name.size).max() else 0, 24)
  names = contents.names.map(name => name.pad_end(width))
  var timeline = Timeline(timing), events = List<Event>(), gaps = 0, text = "TIMELINE\n"
  for index, scan in contents.scans {
    if contents.scans.get(index - 1) is some(earlier)
        and scan.time > earlier.time + timing.gap_limit {
      text.add("GAP: no scans for {scan.time - earlier.time}, ")
      text.add("between {format_ms(earlier.time)} and {format_ms(scan.time)}\n")
      gaps += 1
    }

    step = timeline.add(Scan { number: scan.number, time: scan.time, changes: scan.changes })
    if not step.entries.is_empty() { text.add(heading(step)) }
    for entry in step.entries {
      text.add("  {names[entry.breaker]}  {event_text(entry.event)}\n")
      events.push(entry.event)
    }
  }

  if events.is_empty() and gaps == 0 { text.add("Nothing happened.\n") }
  if contents.damage is some(message) {
    text.add("\nINCOMPLETE: {message}. This report stops at scan {last.number}.\n")
  }

  text.add("\nLAST TRUSTWORTHY STATES, as of {format_ms(last.time)}\n")
  for index, breaker in timeline.breakers {
    text.add("  {names[index]}  {state_text(breaker, last.time)}\n")
  }

  text.add(totals_text(events, gaps, names.size, last.number))
  Printed { text, damage: contents.damage }
}

// One breaker in one scan.
data Seen { time: Moment, follows_gap: Bool, bits: u8, event: Event? }

fn Seen.state(self) -> Str? {
  match @bits {
    1 => "open"
    2 => "closed"
    4 => "moving"
    else => none
  }
}

// How long the last reading of these has gone on without a break.
fn time_unchanged(run: [Seen]) -> Duration {
  last = run[run.size - 1]
  last.time - run[(run.find_last_where(seen => seen.bits != last.bits) else -1) + 1].time
}

fn has_held(run: [Seen], reset: Duration) -> Bool {
  run[run.size - 1].state() == "closed" and time_unchanged(run) >= reset
}

// The scans of the trip that begins in the first of these.
fn trip_from(rest: [Seen], reset: Duration) -> [Seen] {
  for size in 1..rest.size {
    if has_held(rest[..size], reset) or rest[size].follows_gap or rest[size].state() is none {
      return rest[..size]
    }
  }

  rest
}

fn outcome_of(trip: [Seen], timing: Timing, reset: Duration) -> Text {
  if has_held(trip, reset) {
    return if trip.any(seen => seen.event == :closed) {
      "restored"
    } else {
      "restored automatically"
    }
  }

  last = trip[trip.size - 1]
  state = last.state() else panic("a trip's readings are trustworthy")
  if state == "moving" and time_unchanged(trip) >= timing.stall_limit { return "STALLED" }
  openings = trip.filter(seen => seen.event == :opened)
  if state == "open" and last.time > openings[openings.size - 1].time + timing.reclose_window {
    return if openings.size > 1 { "LOCKED OUT" } else { "STAYED OPEN" }
  }

  "unfinished, last seen {state}"
}

fn time_open(trip: [Seen]) -> Duration {
  var total = 0s
  for index, opening in trip {
    if opening.event != :opened { continue }
    closing = trip[index..].first_where(seen => seen.state() == "closed") else trip[trip.size - 1]
    total += closing.time - opening.time
  }

  total
}

// `scan` is the index of a trip's first scan, and `words` are what follows the name on its line.
data PlainTrip { scan: Int, name: Text, outcome: Text, words: Text }

fn trips_in(history: [Seen], name: Str, timing: Timing, reset: Duration) -> List<PlainTrip> {
  var trips = List<PlainTrip>(), end = 0
  for scan, first in history {
    if scan < end or first.event != :opened { continue }
    trip = trip_from(history[scan..], reset)
    end = scan + trip.size
    outcome = outcome_of(trip, timing, reset)
    openings = trip.count(seen => seen.event == :opened).with_noun("opening", "openings")
    var words = "{openings}, seen open for {time_open(trip)}: {outcome}"
    if not has_held(trip, reset) and history.get(end) is some(next) {
      fault = if next.bits >= 8 { "COMMUNICATION LOST" } else { "READING CONTRADICTORY" }
      words.add(", then {if next.follows_gap { "a gap" } else { fault }}")
    }

    if first.follows_gap { words.add(" (began in a gap)") }
    trips.push(PlainTrip { scan, name, outcome, words })
  }

  trips
}

// What follows the state on a breaker's line, or none if it needs no attention.
fn attention_note(history: [Seen]) -> Text? {
  stalls = history.count(seen => seen.event is some(:stalled(_)))
  if stalls > 0 { return "; {stalls.with_noun("stall", "stalls")}" }
  state = history[history.size - 1].state()
  is_spare = history.all(seen => seen.state() is none or seen.state() == "open")
  if state == "closed" or (state == "open" and is_spare) { none } else { "" }
}

// FIRST TO TRIP, for the trips in the order of TRIPS. `scans` is any one breaker's history.
fn first_to_trip(trips: [PlainTrip], scans: [Seen]) -> Text {
  top = trips.first() else return "None seen.\n"
  firsts = trips.filter(trip => trip.scan == top.scan)
  text = place_lines(firsts, scans, "first", "at {format_ms(scans[top.scan].time)}")
  others = trips.filter(trip => trip.name != top.name)
  second = others.first() else return text
  if second.scan == top.scan { return text }
  nexts = others.filter(trip => trip.scan == second.scan)
  text + place_lines(nexts, scans, "next", "{scans[second.scan].time - scans[top.scan].time} later")
}

fn place_lines(trips: [PlainTrip], scans: [Seen], place: Str, when: Str) -> Text {
  verb = if trips.size == 1 { "tripped {place}" } else { "was among the {place} to trip" }
  gap_note = if scans[trips[0].scan].follows_gap { " (began in a gap)" } else { "" }
  trips
    .map(trip => "  {trip.name.trim()} {verb}, {when}{order_note(trips.size)}{gap_note}\n")
    .join("")
}

// The indexes of the scans in which a breaker stirs.
fn stirs_in(history: [Seen]) -> List<Int> {
  var scans = List<Int>()
  for scan, seen in history {
    before = history[..scan].filter_map(one => one.state()).last() else "nothing"
    now = seen.state() else continue
    if (before == "closed" and now != "closed") or (before == "nothing" and now == "moving") {
      scans.push(scan)
    }
  }

  scans
}

// The lines that end FIRST TO TRIP.
fn warning_lines(trips: [PlainTrip], names: [Text], histories: [List<Seen>]) -> Text {
  top = trips.map(trip => trip.scan).min() else return ""
  firsts = trips.filter(trip => trip.scan == top).map(trip => trip.name)
  var led_to_trip = List<Int>(), text = ""
  for breaker, name in names {
    if not firsts.has(name) { continue }
    led_to_trip.push(stirs_in(histories[breaker][..top + 1]).last() else panic("a trip has a stir"))
  }

  for breaker, name in names {
    is_early = stirs_in(histories[breaker]).any(scan => led_to_trip.all(led => scan <= led))
    if is_early and not firsts.has(name) {
      text.add("  {name.trim()} may have gone earlier; see the timeline\n")
    }
  }

  text
}

// This follows README.md's rules for trips, and looks at each breaker's whole history by itself.
// Only the events come from the program's Timeline.
pub fn trips_of(file: [u8], timing: Timing, reset: Duration, shows_first: Bool = false) -> Printed {
  contents = contents_of(file)
  last = contents.scans.last() else return Printed { text: "", damage: contents.damage }
  width = min(contents.names.map(name => name.size).max() else 0, 24)
  names = contents.names.map(name => name.pad_end(width))
  var timeline = Timeline(timing), known = changes.before_first_scan(names.size)
  var histories = List.filled(names.size, List<Seen>())
  for index, scan in contents.scans {
    step = timeline.add(Scan { number: scan.number, time: scan.time, changes: scan.changes })
    changes.replay(edit known, scan.changes)
    follows_gap = index > 0 and scan.time > contents.scans[index - 1].time + timing.gap_limit
    for breaker, bits in known {
      event = step.entries.first_where(entry => entry.breaker == breaker)?.event
      histories[breaker].push(Seen { time: scan.time, follows_gap, bits, event })
    }
  }

  var trips = List<PlainTrip>(), text = "TRIPS\n"
  for breaker, name in names {
    trips.append(trips_in(histories[breaker], name, timing, reset))
  }

  for index, scan in histories[0] {
    if scan.follows_gap {
      earlier = histories[0][index - 1].time
      text.add("GAP: no scans for {scan.time - earlier}, ")
      text.add("between {format_ms(earlier)} and {format_ms(scan.time)}\n")
    }

    begun = trips.filter(trip => trip.scan == index)
    for trip in begun {
      text.add("  {format_ms(scan.time)}  {trip.name}  {trip.words}{order_note(begun.size)}\n")
    }
  }

  if trips.is_empty() { text.add("None seen.\n") }
  if contents.damage is some(message) {
    text.add("\nINCOMPLETE: {message}. This report stops at scan {last.number}.\n")
  }

  text.add("\nNEEDS ATTENTION, as of {format_ms(last.time)}\n")
  var listed = 0
  for index, breaker in timeline.breakers {
    note = attention_note(histories[index]) else continue
    text.add("  {names[index]}  {state_text(breaker, last.time)}{note}\n")
    listed += 1
  }

  if listed == 0 { text.add("None seen.\n") }
  if shows_first {
    text.add("\nFIRST TO TRIP\n{first_to_trip(trips.sorted_by(trip => trip.scan), histories[0])}")
    text.add(warning_lines(trips, names, histories))
  }

  text.add("""

    TOTALS, for {names.size.with_noun("breaker", "breakers")} in {last.number.with_noun("scan", "scans")}
      trips                   {trips.size}
      restored automatically  {trips.count(trip => trip.outcome == "restored automatically")}
      locked out              {trips.count(trip => trip.outcome == "LOCKED OUT")}
      needing attention       {listed}

    """)
  Printed { text, damage: contents.damage }
}
