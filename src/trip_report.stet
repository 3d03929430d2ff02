// The short account: a line for each trip, the breakers that need attention, and the totals. With
// `--first`, FIRST TO TRIP comes before the totals, and first_to_trip.stet has that section.
import ./attention { Look, Record }
import ./breaker { Timing }
import ./changes { Change }
import ./first_to_trip { FirstToTrip }
import ./inputs { Damage }
import ./names { Names }
import ./output { Output }
import ./playback { Printer }
import ./recording { Scan }
import ./stamps { Stamper }
import ./timeline { Timeline }
import ./trip { Limits, Outcome, Summary }
import ./trip_log { Sequel, TripLog }
import ./wording {
  add_gap, add_name, add_state, fault_text, incomplete_line, none_seen, order_note, totals_heading,
}

data Totals {
  trips: Int = 0,
  restored_automatically: Int = 0,
  locked_out: Int = 0,
  needing_attention: Int = 0,
}

pub type TripReport {
  names: Names,
  timeline: Timeline,
  log: TripLog,
  records: List<Record>,
  // This is none without `--first`.
  first_to_trip: FirstToTrip?,
  totals: Totals = Totals {},
  stamper: Stamper = Stamper(),
}
  claim @timeline.latest is none
    or (@records.size == @timeline.breakers.size
      and every b, record in @records { record.has_noted(@timeline.breakers[b].reading) })

pub fn TripReport.new(
  take names: Names,
  timing: Timing,
  reset: Duration,
  shows_first: Bool,
) -> TripReport {
  claim every record in result.records { record.sums_up([]) }

  log = TripLog(names.count(), Limits { reset, reclose_window: timing.reclose_window })
  records = List.filled(names.count(), Record())
  first_to_trip: FirstToTrip? = if shows_first { FirstToTrip(names.count()) } else { none }
  TripReport { names, timeline: Timeline(timing), log, records, first_to_trip }
}

pub TripReport is Printer {
  fn prefetch(self, coming: [Change]) {
    for change in coming {
      @timeline.breakers.prefetch(change.breaker)
      @log.prefetch(change.breaker)
      @records.prefetch(change.breaker)
    }
  }

  // Prints any gap before this scan, and the trips whose turn has come.
  fn add(edit self, scan: Scan, edit out: Output) {
    // The trips are given just the events that the timeline found in this scan.
    claim if succeeds { Timeline.add.calls.size == 1 and TripLog.add.calls.size == 1 }
    claim before Timeline.add(_, given) { given == scan }
    claim before TripLog.add(_, given) {
      any Timeline.add returned step { given == step }
    }

    // The section is given just the trips that this scan added to the log. A gap empties it first.
    claim if succeeds {
      FirstToTrip.add.calls.size == if old @first_to_trip is none { 0 } else { 1 }
    }

    claim before FirstToTrip.add(_, _, _, begun) {
      last TripLog.starts_from returned starts and begun == starts
    }

    claim before TripLog.starts_from(_, place) {
      any TripLog.add(_, step) returned _ {
        place == if step.follows_gap { 0 } else { (old @log).waiting.size }
      }
    }

    // Each breaker's record takes in its reading in this scan, and any new stall.
    claim if succeeds {
      every b, breaker in @timeline.breakers {
        was_stalled = (old @timeline).breakers.get(b)?.is_stalled else false
        look = Look {
          reading: breaker.reading,
          has_stalled: breaker.is_stalled and not was_stalled,
        }

        @records[b].follows((old @records)[b], look)
      }
    }

    step = @timeline.add(scan)
    attention.update(edit @records, @timeline.breakers, step)
    if step.after is none { out.text.add("TRIPS\n") }
    if step.follows_gap {
      @print_trips(:gap, edit out)
      add_gap(edit out.text, edit @stamper, step)
      out.flush_if_full()
    }

    old_count = @log.waiting.size
    @log.add(step)
    if edit @first_to_trip is some(section) {
      section.add(step, @timeline.breakers, @log.starts_from(old_count))
    }

    @print_trips(:unknown, edit out)
  }

  // Prints the trips that are left, and all that follows them.
  fn finish(edit self, scan_count: Int, damage: Damage?, edit out: Output) {
    claim if succeeds and @timeline.latest is not none {
      @log.waiting.is_empty() and TripReport.print_attention returned _
    }

    latest = @timeline.latest else return
    @print_trips(:end, edit out)
    if @totals.trips == 0 { out.text.add(none_seen) }
    if damage is some(found) { out.text.add(incomplete_line(found, scan_count)) }

    @print_attention(latest, edit out)
    if @first_to_trip is some(section) { section.print(edit out, edit @stamper, @names) }
    out.text.add(@totals.text(@names.count(), scan_count))
  }
}

fn TripReport.print_trips(edit self, sequel: Sequel, edit out: Output) {
  // Each trip that's handed out gets a line, and a gap or the recording's end leaves none behind.
  claim before add_trip(_, _, _, printed) {
    last TripLog.next returned some(summary) and summary == printed
  }

  claim if succeeds {
    add_trip.calls.size == (old @log).waiting.size - @log.waiting.size
  }

  claim if succeeds and sequel != :unknown { @log.waiting.is_empty() }

  while @log.next(sequel) is some(summary) {
    @totals.count(summary.outcome)
    add_trip(edit out.text, edit @stamper, @names, summary)
    out.flush_if_full()
  }
}

table outcome_text(outcome: Outcome) -> Str {
  :restored_automatically => "restored automatically"
  :restored               => "restored"
  :stalled                => "STALLED"
  :locked_out             => "LOCKED OUT"
  :stayed_open            => "STAYED OPEN"
  :unfinished(:open)      => "unfinished, last seen open"
  :unfinished(:closed)    => "unfinished, last seen closed"
  :unfinished(:moving)    => "unfinished, last seen moving"
}

fn add_trip(edit text: Text, edit stamper: Stamper, names: Names, summary: Summary) {
  claim if summary.start.is_order_unknown { text.ends_with(" (order unknown)\n") }

  began = stamper.stamp(summary.start.time)
  text.add("  {began.text()}")
  add_name(edit text, names, summary.start.breaker)
  openings = summary.openings.with_noun("opening", "openings")
  text.add("{openings}, seen open for {summary.seen_open}: {outcome_text(summary.outcome)}")
  match summary.interruption {
    some(:gap) => text.add(", then a gap")
    some(:doubt(fault)) => text.add(", then {fault_text(fault)}")
    none => {}
  }

  if summary.start.follows_gap { text.add(" (began in a gap)") }
  if summary.start.is_order_unknown { text.add(order_note) }
  text.push('\n')
}

spec fn TripReport.is_listed(self, b: Int) -> Bool {
  @records.get(b) is some(record)
    and @timeline.breakers.get(b) is some(breaker)
    and record.needs_attention(breaker.reading)
}

spec fn TripReport.listed_before(self, end: Int) -> Int {
  if end <= 0 { return 0 }
  @listed_before(end - 1) + if @is_listed(end - 1) { 1 } else { 0 }
}

fn TripReport.print_attention(edit self, latest: Moment, edit out: Output) {
  // The breakers that get a line are just those that need attention, in the order of the names.
  claim before add_name(_, _, index) {
    (old self).is_listed(index) and add_name.calls.size == (old self).listed_before(index)
  }

  claim if succeeds {
    add_name.calls.size == (old self).listed_before((old @timeline).breakers.size)
  }

  stamp = @stamper.stamp(latest)
  out.text.add("\nNEEDS ATTENTION, as of {stamp.text()}\n")
  for index, breaker in @timeline.breakers {
    invariant add_name.calls.size == (old self).listed_before(index)

    record = @records[index]
    if not record.needs_attention(breaker.reading) { continue }
    @totals.needing_attention += 1
    add_name(edit out.text, @names, index)
    add_state(edit out.text, edit @stamper, breaker, latest)
    if record.stalls > 0 {
      out.text.add("; {record.stalls.with_noun("stall", "stalls")}")
    }

    out.text.push('\n')
    out.flush_if_full()
  }

  if @totals.needing_attention == 0 { out.text.add(none_seen) }
}

fn Totals.count(edit self, outcome: Outcome) {
  @trips += 1
  if outcome is :restored_automatically { @restored_automatically += 1 }
  if outcome is :locked_out { @locked_out += 1 }
}

fn Totals.text(self, breaker_count: Int, scan_count: Int) -> Text {
  """

    {totals_heading(breaker_count, scan_count)}
      trips                   {@trips}
      restored automatically  {@restored_automatically}
      locked out              {@locked_out}
      needing attention       {@needing_attention}

    """
}
