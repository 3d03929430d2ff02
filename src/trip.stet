// Follows one trip from its first opening, and says what came of it.
import ./breaker { Breaker, Event, Sample, Timing }
import ./status { Fault, State }

// A breaker has held once it has read closed for `reset`. One that's open for longer than
// `reclose_window` won't reclose by itself.
pub data Limits { reset: Duration, reclose_window: Duration } where reset > 0s

// A trip's breaker, and the scan that showed its first opening. `is_order_unknown` says that
// another trip began in that scan.
pub data Start { breaker: Size, time: Moment, follows_gap: Bool, is_order_unknown: Bool }

pub type Outcome =
  | restored_automatically
  | restored
  | stalled
  | locked_out
  | stayed_open
  | unfinished(last_seen: State)

// What ended a trip before its breaker had held, other than the end of the recording.
pub type Interruption = gap | doubt(Fault)

pub data Summary {
  start: Start,
  openings: Int,
  seen_open: Duration,
  outcome: Outcome,
  interruption: Interruption?,
}

// A reading that can't be trusted, and the time of the scan before it.
data Loss { fault: Fault, last_seen: Moment }

pub type Trip {
  pub readonly start: Start,
  pub readonly openings: Int = 1,
  latest_opening: Moment,
  // Whether the latest opening has had its closing.
  has_closed: Bool = false,
  // The time from each opening that has had its closing to that closing.
  open_for: Duration = 0s,
  is_all_automatic: Bool = true,
  state: State = :open,
  // The time of the first scan in this run of the same state.
  since: Moment,
  is_stalled: Bool = false,
  loss: Loss? = none,
}

pub fn Trip.new(start: Start) -> Trip {
  Trip { start, latest_opening: start.time, since: start.time }
}

// `latest` is the time of the latest scan. Holding is the lack of a change, so no event marks it.
fn Trip.has_held(self, latest: Moment, reset: Duration) -> Bool {
  @loss is none and @state == :closed and latest - @since >= reset
}

// Whether the trip ended in the scan at `latest`, or before it, whatever scans follow.
pub fn Trip.is_over(self, latest: Moment, reset: Duration) -> Bool {
  @loss is not none or @has_held(latest, reset)
}

// Takes an event of the trip's breaker in the scan at `now`. The scan before that was at
// `previous`, and the trip mustn't have been over by then.
pub fn Trip.follow(edit self, event: Event, previous: Moment, now: Moment) {
  claim @start == old @start
  claim @openings == old @openings + if event is :opened { 1 } else { 0 }

  match event {
    :opened => {
      @openings += 1
      (@latest_opening, @has_closed) = (now, false)
      @enter(:open, now)
    }
    :closed | :reclosed(_) => {
      @open_for += now - @latest_opening
      @has_closed = true
      if event is :closed { @is_all_automatic = false }
      @enter(:closed, now)
    }
    :moving(_) => @enter(:moving, now)
    :returned(state) => @enter(state, now)
    :stalled(_) => @is_stalled = true
    :lost(fault) => @loss = Loss { fault, last_seen: previous }
    :settled(_) | :regained(_, _) => panic("a trip has only had trustworthy readings")
  }
}

fn Trip.enter(edit self, state: State, now: Moment) {
  (@state, @since, @is_stalled) = (state, now, false)
}

// Sums up a trip that's over, or else that ends with the scan at `latest`, because a gap or the end
// of the recording comes next.
pub fn Trip.summary(self, latest: Moment, is_gap_next: Bool, limits: Limits) -> Summary {
  claim result.start == @start and result.openings == @openings

  has_held = @has_held(latest, limits.reset)
  last = @loss?.last_seen else latest
  is_past_window = last - @latest_opening > limits.reclose_window
  outcome: Outcome = match @state {
    :closed if has_held => if @is_all_automatic { :restored_automatically } else { :restored }
    :moving if @is_stalled => :stalled
    :open if is_past_window => if @openings > 1 { :locked_out } else { :stayed_open }
    else => :unfinished(@state)
  }

  interruption: Interruption? = match @loss {
    some(loss) => :doubt(loss.fault)
    none => if is_gap_next and not has_held { :gap } else { none }
  }

  seen_open = if @has_closed { @open_for } else { @open_for + (last - @latest_opening) }
  Summary { start: @start, openings: @openings, seen_open, outcome, interruption }
}

// Places in a trip's history: its last scan, its latest opening, and the start of the last run of
// the same reading.
data Places { last: Int, opening: Int, run: Int }

// Whether the places are what they're said to be, with only trustworthy readings up to the last.
spec fn Places.fit(self, history: [Sample]) -> Bool {
  0 <= @opening <= @run <= @last < history.size
    and (every i in 0..=@last { history[i].reading is :trusted(_) })
    and (every i in @run..=@last { history[i].reading == history[@last].reading })
    and (@run == 0 or history[@run - 1].reading != history[@last].reading)
    and history[@opening].reading == :trusted(:open)
    and (@opening == 0 or any i in 0..@opening { history[i].reading == :trusted(:closed) })
    and if history[@last].reading == :trusted(:open) {
      every i in @opening..=@last { history[i].reading != :trusted(:closed) }
    }
}

// Whether the readings show this outcome, and none that comes before it in the order of outcomes.
spec fn is_shown(
  outcome: Outcome,
  history: [Sample],
  places: Places,
  timing: Timing,
  limits: Limits,
) -> Bool {
  if not places.fit(history) { return false }
  last = history[places.last]
  unchanged_for = last.time - history[places.run].time
  if last.reading == :trusted(:closed) and unchanged_for >= limits.reset {
    outcome is :restored | :restored_automatically
  } else if last.reading == :trusted(:moving) and unchanged_for >= timing.stall_limit {
    outcome == :stalled
  } else if last.reading == :trusted(:open)
      and last.time - history[places.opening].time > limits.reclose_window {
    outcome == if places.opening > 0 { Outcome.locked_out } else { Outcome.stayed_open }
  } else {
    outcome is :unfinished(state) and last.reading == :trusted(state)
  }
}

// `history` is a breaker's readings from an opening on. Whatever they are, the trip's outcome is
// one that they show, with no doubtful reading from that opening to the trip's last scan. The trip
// stops short of the history only where its breaker has held, or before a doubtful reading. And
// it's restored automatically only if none of its closings was other than a reclosure.
pub fn is_borne_out_by_the_readings(
  opened: Breaker,
  start: Start,
  history: [Sample],
  is_gap_next: Bool,
  timing: Timing,
  limits: Limits,
) -> ProofOnly<Bool> {
  require history.size > 0, history[0] == Sample { reading: :trusted(:open), time: start.time }
  require opened.reading == :trusted(:open), opened.since == start.time
  proved require every i in 1..history.size { history[i - 1].time <= history[i].time }
  claim result

  var breaker = copy opened, trip = Trip(start)
  spec var places = Places { last: 0, opening: 0, run: 0 }
  spec var has_other_closing = false
  for at in 1..history.size {
    invariant places.fit(history) and places.last < at
    invariant history[places.last].time <= history[at - 1].time
    invariant trip.is_at(history, places, timing) and trip.is_all_automatic != has_other_closing
    invariant if trip.loss is some(loss) {
      places.last + 1 < at
        and history[places.last + 1].reading == :doubtful(loss.fault)
        and loss.last_seen == history[places.last].time
        and not (trip.state == :closed and loss.last_seen - trip.since >= limits.reset)
    } else {
      places.last == at - 1 or trip.has_held(history[places.last].time, limits.reset)
    }

    invariant trip.is_over(history[at - 1].time, limits.reset) or trip.agrees_with(breaker)
    invariant if not trip.has_closed {
      every i in places.opening..=places.last { history[i].reading != :trusted(:closed) }
    } else {
      any i in 0..=places.last { history[i].reading == :trusted(:closed) }
    }

    (previous, now) = (history[at - 1].time, history[at].time)
    if trip.is_over(previous, limits.reset) { continue }
    change = breaker.observe(history[at].reading, previous, now, timing)
    stall = breaker.check_stall(now, timing.stall_limit)
    if (change else stall) is some(event) { trip.follow(event, previous, now) }

    spec has_other_closing = has_other_closing or change == :closed
    spec places = if change is some(:lost(_)) {
      places
    } else {
      Places {
        last: at,
        opening: if change == :opened { at } else { places.opening },
        run: if change is none { places.run } else { at },
      }
    }
  }

  _summary = trip.summary(history[history.size - 1].time, is_gap_next, limits)
  spec next = history.get(places.last + 1)
  proof_only(
    is_shown(_summary.outcome, history, places, timing, limits) and match _summary.outcome {
      :restored_automatically => not has_other_closing and _summary.interruption is none
      :restored => has_other_closing and _summary.interruption is none
      else => match _summary.interruption {
        some(:doubt(fault)) => next?.reading == :doubtful(fault)
        some(:gap) => next is none and is_gap_next
        none => next is none and not is_gap_next
      }
    }
  )
}

spec fn Trip.is_at(self, history: [Sample], places: Places, timing: Timing) -> Bool {
  places.fit(history)
    and history[places.last].reading == :trusted(@state)
    and @since == history[places.run].time
    and @latest_opening == history[places.opening].time
    and @openings >= 1
    and (@openings > 1) == (places.opening > 0)
    and @is_stalled
      == (@state == :moving and history[places.last].time - @since >= timing.stall_limit)
}

spec fn Trip.agrees_with(self, breaker: Breaker) -> Bool {
  breaker.reading == :trusted(@state)
    and breaker.since == @since
    and breaker.is_stalled == @is_stalled
    and breaker.rested == if @has_closed { State.closed } else { State.open }
}
