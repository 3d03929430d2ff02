// Follows one breaker's readings, and says what each new one means.
import ./status { Fault, Reading, State }

pub data Timing { stall_limit: Duration, reclose_window: Duration, gap_limit: Duration }
  where stall_limit > 0s

// Whether there's a gap in the recording between a scan at `previous` and the next, at `now`.
pub fn Timing.is_gap(self, previous: Moment, now: Moment) -> Bool { now - previous > @gap_limit }

pub type Event =
  // It left the state that's given, or was already moving in the first scan.
  | moving(from: State?)
  | opened
  | closed
  | reclosed(open_for: Duration)
  // It moved, and came to rest where it had started.
  | returned(State)
  // It came to rest after a movement whose start wasn't seen, so it may only have returned.
  | settled(State)
  | stalled(moving_for: Duration)
  | lost(Fault)
  | regained(State, before: Sighting?)

// A trusted state, and the time of the last scan that showed it.
pub data Sighting { state: State, time: Moment }

pub type Breaker {
  pub readonly reading: Reading,
  // The time of the first scan in this run of the same reading.
  pub readonly since: Moment,
  pub readonly is_stalled: Bool = false,
  // Where it last rested, if every reading since then has been trusted.
  pub readonly rested: State? = none,
  // The last trusted state before the latest doubtful readings.
  state_before_doubt: State? = none,
  was_seen_opening: Bool = false,
  // The time for `opened_at` while the reading is trusted, and for `before_doubt` while it isn't.
  // With an optional field for each, a breaker would take 40 bytes and not 24, and a recording may
  // have a million breakers. So read this only through those two.
  noted_time: Moment = Moment.epoch(),
}
  // A doubtful reading wipes out all that could later be taken for the start of an operation.
  claim match @reading {
    :doubtful(_) => @rested is none
    :trusted(:moving) => @rested != :moving
    :trusted(state) => @rested == state
  }
  claim not @was_seen_opening or @rested == :open
  claim not @is_stalled or @reading == :trusted(:moving)

// When it was seen to open, if every reading since then has been trusted and none said closed. An
// opening that's first seen just after a gap has no time.
fn Breaker.opened_at(self) -> Moment? {
  if @was_seen_opening { @noted_time } else { none }
}

// The last trusted reading before the present doubtful ones.
fn Breaker.before_doubt(self) -> Sighting? {
  if @reading is :trusted(_) { return none }
  Sighting { state: try @state_before_doubt, time: @noted_time }
}

// The events that say that a breaker went from one position to the other.
spec fn is_operation(event: Event?) -> Bool { event is some(:opened | :closed | :reclosed(_)) }

// Starts from a breaker's reading in the first scan.
pub fn Breaker.new(reading: Reading, time: Moment) -> Breaker {
  claim result.reading == reading and result.since == time and not result.is_stalled
  claim result.opened_at() is none and result.before_doubt() is none
  claim if reading == :trusted(:moving) { result.rested is none }

  rested: State? = if reading is :trusted(state) and state != :moving { state } else { none }
  Breaker { reading, since: time, rested }
}

// What there is to say about a reading in the first scan. A breaker at rest isn't news.
pub fn first_event(reading: Reading) -> Event? {
  claim not is_operation(result)
  claim if reading is :doubtful(fault) { result == :lost(fault) }
  claim if reading is :trusted(state) {
    result == if state == :moving { some(Event.moving(none)) } else { none }
  }

  match reading {
    :doubtful(fault) => :lost(fault)
    :trusted(:moving) => :moving(none)
    :trusted(:open | :closed) => none
  }
}

// `latest` is the time of the latest scan.
pub fn Breaker.last_trusted(self, latest: Moment) -> Sighting? {
  claim if @reading is :trusted(state) { result == Sighting { state, time: latest } }

  if @reading is :trusted(state) { Sighting { state, time: latest } } else { @before_doubt() }
}

// Takes the reading in the scan at `now`. The scan before that one was at `previous`.
pub fn Breaker.observe(
  edit self,
  reading: Reading,
  previous: Moment,
  now: Moment,
  timing: Timing,
) -> Event? {
  // A doubtful reading is never an operation, and nor is the reading after one.
  claim if reading is :doubtful(_) or old @reading is :doubtful(_) { not is_operation(result) }

  // An operation is a trusted arrival at one position from the other, and none is missed.
  claim (result == :opened) == (old @rested == :closed and reading == :trusted(:open))
  claim (result is some(:closed | :reclosed(_)))
    == (old @rested == :open and reading == :trusted(:closed))
  claim if reading == :trusted(:moving) { @rested == old @rested }

  // A closing is a reclosure just when it's within the window of an opening that was seen.
  claim (result is some(:reclosed(_)))
    == (reading == :trusted(:closed)
      and (old self).opened_at() is some(at)
      and now - at <= timing.reclose_window)
  claim if result == :opened {
    @opened_at() == if now - previous > timing.gap_limit { none } else { some(now) }
  }

  claim if result != :opened and @rested == :open { @opened_at() == (old self).opened_at() }

  // Every new reading is an event, and a doubtful one is a loss.
  claim (result is none) == (reading == old @reading)
  claim if reading is :doubtful(fault) and result is some(event) { event == :lost(fault) }
  claim @reading == reading
  claim @since == if result is none { old @since } else { now }
  claim @is_stalled == (result is none and old @is_stalled)

  // A doubtful reading doesn't change the last trustworthy state, or its time.
  claim if reading is :doubtful(_) { @last_trusted(now) == (old self).last_trusted(previous) }

  // The first trusted reading after a doubtful one is reported with its state, and with the last
  // trustworthy state and time before it. No other reading is.
  claim (result is some(:regained(_, _)))
    == (old @reading is :doubtful(_) and reading is :trusted(_))
  claim if result is some(:regained(state, before)) {
    reading == :trusted(state) and before == (old self).last_trusted(previous)
  }

  // The other events say what was seen, too.
  claim if result is some(:reclosed(open_for)) {
    (old self).opened_at() is some(at) and open_for == now - at
  }

  claim if result is some(:moving(from)) { reading == :trusted(:moving) and from == old @rested }
  claim if result is some(:returned(state)) { reading == :trusted(state) and old @rested == state }
  claim if result is some(:settled(state)) { reading == :trusted(state) and old @rested is none }
  claim if result is some(:lost(fault)) { reading == :doubtful(fault) }
  claim result is not some(:stalled(_))

  if reading == @reading { return none }
  event = @event_for(reading, now, timing.reclose_window)
  match reading {
    :doubtful(_) => {
      if @reading is :trusted(state) { (@state_before_doubt, @noted_time) = (state, previous) }
      @rested = none
      @was_seen_opening = false
    }
    :trusted(:moving) => {}
    :trusted(:open) => {
      @rested = :open
      if event == :opened and not timing.is_gap(previous, now) {
        (@was_seen_opening, @noted_time) = (true, now)
      }
    }
    :trusted(:closed) => {
      @rested = :closed
      @was_seen_opening = false
    }
  }

  @reading = reading
  @since = now
  @is_stalled = false
  event
}

// What it means for the breaker's reading to change to this one.
fn Breaker.event_for(self, reading: Reading, now: Moment, reclose_window: Duration) -> Event {
  state = match reading {
    :doubtful(fault) => return :lost(fault)
    :trusted(trusted) => trusted
  }

  if @reading is :doubtful(_) { return :regained(state, @before_doubt()) }
  if state == :moving { return :moving(@rested) }
  from = @rested else return :settled(state)
  if from == state { return :returned(state) }
  if state == :open { return :opened }
  if @opened_at() is some(at) and now - at <= reclose_window {
    :reclosed(now - at)
  } else {
    :closed
  }
}

// Reports a movement once, when the scan at `now` shows that it has gone on for `limit`.
pub fn Breaker.check_stall(edit self, now: Moment, limit: Duration) -> Event? {
  claim (result is not none)
    == (@reading == :trusted(:moving) and now - @since >= limit and not old @is_stalled)
  claim if result is some(event) { event == :stalled(now - @since) }
  claim @is_stalled == (old @is_stalled or result is not none)
  claim identical(self, Breaker { ..old self, is_stalled: @is_stalled })

  if @reading != :trusted(:moving) or @is_stalled or now - @since < limit { return none }
  @is_stalled = true
  :stalled(now - @since)
}

// A breaker's reading in one scan.
pub data Sample { reading: Reading, time: Moment }

// The latest trustworthy reading in a history, found by looking back through it.
spec fn latest_trusted(history: [Sample]) -> Sighting? {
  sample = try history.last()
  if sample.reading is :trusted(state) { return Sighting { state, time: sample.time } }
  latest_trusted(history[..history.size - 1])
}

// Whatever a breaker has been through, the state and the time that it gives as its last trustworthy
// ones, at the end or on being trustworthy again, are those of its latest trustworthy reading.
pub fn remembers_the_latest_trusted(history: [Sample], timing: Timing) -> ProofOnly<Bool> {
  require history.size > 0
  claim result

  var breaker = Breaker(history[0].reading, history[0].time)
  spec var is_right_so_far = true
  for at in 1..history.size {
    invariant breaker.last_trusted(history[at - 1].time) == latest_trusted(history[..at])

    _event = breaker.observe(history[at].reading, history[at - 1].time, history[at].time, timing)
    spec is_right_so_far = is_right_so_far
      and if _event is some(:regained(_, before)) {
        before == latest_trusted(history[..at])
      } else {
        true
      }

    _ = breaker.check_stall(history[at].time, timing.stall_limit)
  }

  proof_only(
    is_right_so_far
      and breaker.last_trusted(history[history.size - 1].time) == latest_trusted(history)
  )
}

// Whatever a breaker has been through, a closing that's called automatic is timed from its latest
// opening, and no gap came just before that. So it can't have opened long before it's said to have:
// it was seen closed, or still moving, no longer ago than the window and the limit for a gap.
pub fn recloses_only_after_a_timed_opening(history: [Sample], timing: Timing) -> ProofOnly<Bool> {
  require history.size > 0
  claim result

  var breaker = Breaker(history[0].reading, history[0].time)
  spec var opening = 0  // The place in the history of the latest opening, if there's been one.
  spec var is_right_so_far = true
  for at in 1..history.size {
    invariant 0 <= opening < at and breaker.reading == history[at - 1].reading
    invariant if breaker.opened_at() is some(time) {
      is_timed_opening(history, opening, timing.gap_limit) and time == history[opening].time
    }

    now = history[at].time
    _event = breaker.observe(history[at].reading, history[at - 1].time, now, timing)
    spec opening = if _event == :opened { at } else { opening }
    spec is_right_so_far = is_right_so_far
      and if _event is some(:reclosed(open_for)) {
        is_timed_opening(history, opening, timing.gap_limit)
          and open_for == now - history[opening].time
          and now.micros() - history[opening - 1].time.micros()
            <= timing.reclose_window.micros() + timing.gap_limit.micros()
      } else {
        true
      }

    _ = breaker.check_stall(now, timing.stall_limit)
  }

  proof_only(is_right_so_far)
}

// Whether the breaker is open at this place, and was closed or moving at most `limit` earlier.
spec fn is_timed_opening(history: [Sample], at: Int, limit: Duration) -> Bool {
  0 < at < history.size
    and history[at].reading == :trusted(:open)
    and history[at - 1].reading is :trusted(:closed | :moving)
    and history[at].time - history[at - 1].time <= limit
}
