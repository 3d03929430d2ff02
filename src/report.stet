// The account that the control room reads: a timeline, each breaker's state, and the totals.
import ./breaker { Event, Sighting, Timing }
import ./changes { Change }
import ./inputs { Damage }
import ./names { Names }
import ./output { Output }
import ./playback { Printer }
import ./recording { Scan }
import ./stamps { Stamper }
import ./status { State }
import ./timeline { Entry, Step, Timeline }
import ./wording {
  add_gap, add_name, add_state, fault_text, gap_line, incomplete_line, order_note, totals_heading,
}

data Totals {
  events: Int = 0,
  openings: Int = 0,
  reclosures: Int = 0,
  other_closings: Int = 0,
  stalls: Int = 0,
  losses: Int = 0,
  contradictions: Int = 0,
  gaps: Int = 0,
}

pub type Report {
  names: Names,
  timeline: Timeline,
  totals: Totals = Totals {},
  stamper: Stamper = Stamper(),
}

pub fn Report.new(take names: Names, timing: Timing) -> Report {
  Report { names, timeline: Timeline(timing) }
}

pub Report is Printer {
  fn prefetch(self, coming: [Change]) {
    for change in coming {
      @names.prefetch(change.breaker)
      @timeline.breakers.prefetch(change.breaker)
    }
  }

  // Prints what this scan adds to the timeline, if anything.
  fn add(edit self, scan: Scan, edit out: Output) {
    // What's printed for the scan starts with any gap before it, and then the heading for all of
    // its events.
    claim Timeline.add.calls.size <= 1 and add_step.calls.size <= 1
    claim before Timeline.add(_, given) { given == scan }
    claim before add_step(_, _, _, printed) {
      any Timeline.add returned step { printed == step }
    }

    claim any Timeline.add returned step {
      title = if step.after is none { "TIMELINE\n" } else { "" }
      is_under_heading((old out).so_far() + title.bytes + gap_line(step), out.so_far(), step)
    }

    step = @timeline.add(scan)
    for entry in step.entries { @totals.count(entry.event) }
    if step.after is none { out.text.add("TIMELINE\n") }
    if step.follows_gap {
      @totals.gaps += 1
      add_gap(edit out.text, edit @stamper, step)
    }

    add_step(edit out.text, edit @stamper, @names, step)
    out.flush_if_full()
  }

  // Prints all that follows the timeline.
  fn finish(edit self, scan_count: Int, damage: Damage?, edit out: Output) {
    // Each breaker's state stands beside its own name, and is as of the latest scan.
    claim before add_name(_, _, index) { index == add_state.calls.size }
    claim before add_state(_, _, breaker, time) {
      (old @timeline).breakers.get(add_state.calls.size) == breaker
        and time == (old @timeline).latest
    }

    claim if succeeds { add_state.calls.size == @timeline.breakers.size }

    latest = @timeline.latest else return
    if @totals.events == 0 and @totals.gaps == 0 { out.text.add("Nothing happened.\n") }
    if damage is some(found) { out.text.add(incomplete_line(found, scan_count)) }

    stamp = @stamper.stamp(latest)
    out.text.add("\nLAST TRUSTWORTHY STATES, as of {stamp.text()}\n")
    for index, breaker in @timeline.breakers {
      add_name(edit out.text, @names, index)
      add_state(edit out.text, edit @stamper, breaker, latest)
      out.text.push('\n')
      out.flush_if_full()
    }

    out.text.add(@totals.text(@names.count(), scan_count))
  }
}

// The line above a scan's events. If there are several, it says that their order is unknown.
spec fn heading(step: Step) -> [u8] {
  now = stamps.text_of(step.time)
  when = match step.after {
    some(previous) => "between ".bytes + stamps.text_of(previous) + " and ".bytes + now
    none => "already so at ".bytes + now
  }

  ending = if step.entries.size > 1 { " (order unknown)\n" } else { "\n" }
  "scan ".bytes + signed_decimal(step.number) + ", ".bytes + when + ending.bytes
}

// Whether the text that has been added starts with the step's heading. A quiet scan adds nothing.
spec fn is_under_heading(before: [u8], after: [u8], step: Step) -> Bool {
  if step.entries.is_empty() {
    after == before
  } else {
    (before + heading(step)).is_prefix_of(after)
  }
}

inline fn add_step(edit text: Text, edit stamper: Stamper, names: Names, step: Step) {
  // The text for a scan starts with that scan's heading, and has no other.
  claim is_under_heading(old text, text, step)
  claim add_heading.calls.size <= 1

  // Every event has a line.
  claim add_event.calls.size == step.entries.size
  claim before add_entries(_, _, _, entries) { entries == step.entries }

  if step.entries.is_empty() { return }
  add_heading(edit text, edit stamper, step)
  add_entries(edit text, edit stamper, names, step.entries)
}

fn add_entries(edit text: Text, edit stamper: Stamper, names: Names, entries: [Entry]) {
  // Several events of one scan always stand under a heading that says their order is unknown.
  proved require if entries.size > 1 { text.ends_with(" (order unknown)\n") }
  claim text.starts_with(old text)

  // Each entry gets one line, with its own breaker's name and its own event.
  claim add_name.calls.size == entries.size and add_event.calls.size == entries.size
  claim before add_name(_, _, breaker) { entries.get(add_event.calls.size)?.breaker == breaker }
  claim before add_event(_, _, event) { entries.get(add_event.calls.size)?.event == event }

  for entry in entries {
    add_name(edit text, names, entry.breaker)
    add_event(edit text, edit stamper, entry.event)
  }
}

fn add_heading(edit text: Text, edit stamper: Stamper, step: Step) {
  claim if step.entries.size > 1 { text.ends_with(" (order unknown)\n") }
  claim text.bytes == (old text).bytes + heading(step)

  now = stamper.stamp(step.time)
  if step.after is some(previous) {
    before = stamper.stamp(previous)
    text.add("scan {step.number}, between {before.text()} and {now.text()}")
  } else {
    text.add("scan {step.number}, already so at {now.text()}")
  }

  if step.entries.size > 1 { text.add(order_note) }
  text.push('\n')
}

// A breaker that's trustworthy again is given its state. If that's new, the line also has the old
// state and when it was last seen, and doesn't say that the breaker operated.
spec fn regained_line(state: State, before: Sighting?) -> [u8] {
  last = before else return "first trustworthy reading: {state.name}\n".bytes
  if last.state == state {
    return "trustworthy again: {state.name}, as when last seen\n".bytes
  }

  "trustworthy again: {state.name}; changed unseen from {last.state.name} some time after ".bytes
    + stamps.text_of(last.time)
    + ['\n']
}

fn add_event(edit text: Text, edit stamper: Stamper, event: Event) {
  claim text.starts_with(old text)
  claim if event is :regained(state, before) {
    text.bytes == (old text).bytes + regained_line(state, before)
  }

  match event {
    :moving(some(from)) => text.add("began to move from {from.name}\n")
    :moving(none) => text.add("moving\n")
    :opened => text.add("OPENED\n")
    :closed => text.add("CLOSED\n")
    :reclosed(open_for) => text.add("RECLOSED automatically, {open_for} after it opened\n")
    :returned(state) => text.add("went back to {state.name} without operating\n")
    :settled(state) => text.add("came to rest {state.name}; where it started is unknown\n")
    :stalled(moving_for) => text.add("STALLED, still moving after {moving_for}\n")
    :lost(fault) => text.add("{fault_text(fault)}\n")
    :regained(state, none) => text.add("first trustworthy reading: {state.name}\n")
    :regained(state, some(before)) if state == before.state =>
      text.add("trustworthy again: {state.name}, as when last seen\n")
    :regained(state, some(before)) => {
      seen = stamper.stamp(before.time)
      text.add("trustworthy again: {state.name}; changed unseen from {before.state.name}")
      text.add(" some time after {seen.text()}\n")
    }
  }
}

fn Totals.count(edit self, event: Event) {
  @events += 1
  match event {
    :opened => @openings += 1
    :reclosed(_) => @reclosures += 1
    :closed => @other_closings += 1
    :stalled(_) => @stalls += 1
    :lost(:unreliable) => @losses += 1
    :lost(:contradictory) => @contradictions += 1
    :moving(_) | :returned(_) | :settled(_) | :regained(_, _) => {}
  }
}

fn Totals.text(self, breaker_count: Int, scan_count: Int) -> Text {
  var text = """

    {totals_heading(breaker_count, scan_count)}
      openings                {@openings}
      automatic reclosures    {@reclosures}
      other closings          {@other_closings}
      stalled movements       {@stalls}
      communication losses    {@losses}
      contradictory readings  {@contradictions}

    """

  if @gaps > 0 { text.add("  gaps in the recording   {@gaps}\n") }
  text
}
