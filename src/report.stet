// The account that the control room reads: a timeline, each breaker's state, and the totals.
import time { format_ms }
import ./breaker { Breaker, Event }
import ./recording { Damage, Scan }
import ./status { Fault }
import ./timeline { Step, Timeline, Timing }

// A longer name sticks out of its column, so that it doesn't widen every line.
const max_column_width = 24

data Totals {
  scans: Int = 0,
  events: Int = 0,
  openings: Int = 0,
  reclosures: Int = 0,
  other_closings: Int = 0,
  stalls: Int = 0,
  losses: Int = 0,
  contradictions: Int = 0,
}

pub type Report { names: List<Text>, timeline: Timeline, totals: Totals = Totals {} }

pub fn Report.new(names: [Text], timing: Timing) -> Report {
  width = min(names.map(name => name.size).max() else 0, max_column_width)
  Report { names: names.map(name => name.pad_end(width)), timeline: Timeline(timing) }
}

// Returns what this scan adds to the timeline, which is usually nothing.
pub fn Report.add(edit self, scan: Scan) -> Text {
  step = @timeline.add(scan)
  for entry in step.entries { @totals.count(entry.event) }
  @totals.scans += 1
  title = if step.after is none { "TIMELINE\n" } else { "" }
  title + step_text(@names, step)
}

// Returns all that follows the timeline. `damage` is what stopped the scans early, if anything did.
pub fn Report.ending(self, damage: Damage?) -> Text {
  latest = @timeline.latest else return ""
  var text = if @totals.events == 0 { "Nothing happened.\n" } else { "" }
  if damage is some(found) {
    text.add("\nINCOMPLETE: {found.message}. This report stops at scan {@totals.scans}.\n")
  }

  text.add("\nLAST TRUSTWORTHY STATES, as of {format_ms(latest)}\n")
  for index, breaker in @timeline.breakers {
    text.add("  {@names[index]}  {state_text(breaker, latest)}\n")
  }

  text + @totals.text(@names.size)
}

fn step_text(names: [Text], step: Step) -> Text {
  // Several events of one scan always stand under a heading that says their order is unknown.
  claim if step.entries.size > 1 { result.starts_with(heading(step)) }

  if step.entries.is_empty() { return "" }
  var lines = ""
  for entry in step.entries {
    lines.add("  {names[entry.breaker]}  {event_text(entry.event)}\n")
  }

  heading(step) + lines
}

fn heading(step: Step) -> Text {
  claim if step.entries.size > 1 { result.ends_with(" (order unknown)\n") }

  when = match step.after {
    some(previous) => "between {format_ms(previous)} and {format_ms(step.time)}"
    none => "already so at {format_ms(step.time)}"
  }

  start = "scan {step.number}, {when}"
  if step.entries.size > 1 { start + " (order unknown)\n" } else { start + "\n" }
}

table fault_text(fault: Fault) -> Str {
  :unreliable    => "COMMUNICATION LOST"
  :contradictory => "READING CONTRADICTORY"
}

fn event_text(event: Event) -> Text {
  match event {
    :moving(some(from)) => "began to move from {from.name}"
    :moving(none) => "moving"
    :opened => "OPENED"
    :closed => "CLOSED"
    :reclosed(open_for) => "RECLOSED automatically, {open_for} after it opened"
    :returned(state) => "went back to {state.name} without operating"
    :settled(state) => "came to rest {state.name}; where it started is unknown"
    :stalled(moving_for) => "STALLED, still moving after {moving_for}"
    :lost(fault) => fault_text(fault)
    :regained(state, none) => "first trustworthy reading: {state.name}"
    :regained(state, some(before)) if state == before.state =>
      "trustworthy again: {state.name}, as when last seen"
    :regained(state, some(before)) =>
      "trustworthy again: {state.name}; changed unseen from {before.state.name} some time after "
        + format_ms(before.time)
  }
}

fn state_text(breaker: Breaker, latest: Moment) -> Text {
  since = format_ms(breaker.since)
  match breaker.reading {
    :trusted(state) if breaker.is_stalled => "{state.name} since {since}, STALLED"
    :trusted(state) => "{state.name} since {since}"
    :doubtful(fault) => {
      doubt = "{fault_text(fault)} since {since}"
      last = breaker.last_trusted(latest) else return "unknown; {doubt}"
      "{last.state.name} when last seen at {format_ms(last.time)}; {doubt}"
    }
  }
}

fn Totals.count(edit self, event: Event) {
  @events += 1
  match event {
    :opened => @openings += 1
    :reclosed(_) => @reclosures += 1
    :closed => @other_closings += 1
    :stalled(_) => @stalls += 1
    :lost(:unreliable) => @losses += 1
    :lost(:contradictory) => @contradictions += 1
    :moving(_) | :returned(_) | :settled(_) | :regained(_, _) => {}
  }
}

fn Totals.text(self, breaker_count: Int) -> Text {
  """

    TOTALS, for {breaker_count.with_noun("breaker", "breakers")} in {@scans.with_noun("scan", "scans")}
      openings                {@openings}
      automatic reclosures    {@reclosures}
      other closings          {@other_closings}
      stalled movements       {@stalls}
      communication losses    {@losses}
      contradictory readings  {@contradictions}

    """
}
