// Follows one trip from its first opening, and says what came of it.
import ./breaker { Event }
import ./status { Fault, State }

// A breaker has held once it has read closed for `reset`. One that's open for longer than
// `reclose_window` won't reclose by itself.
pub data Limits { reset: Duration, reclose_window: Duration } where reset > 0s

// A trip's breaker, and the scan that showed its first opening. `is_order_unknown` says that
// another trip began in that scan.
pub data Start { breaker: Size, time: Moment, follows_gap: Bool, is_order_unknown: Bool }

pub type Outcome =
  | restored_automatically
  | restored
  | stalled
  | locked_out
  | stayed_open
  | unfinished(last_seen: State)

// What ended a trip before its breaker had held, other than the end of the recording.
pub type Interruption = gap | doubt(Fault)

pub data Summary {
  start: Start,
  openings: Int,
  seen_open: Duration,
  outcome: Outcome,
  interruption: Interruption?,
}

// A reading that can't be trusted, and the time of the scan before it.
data Loss { fault: Fault, last_seen: Moment }

pub type Trip {
  pub readonly start: Start,
  pub readonly openings: Int = 1,
  latest_opening: Moment,
  // Whether the latest opening has had its closing.
  has_closed: Bool = false,
  // The time from each opening that has had its closing to that closing.
  open_for: Duration = 0s,
  is_all_automatic: Bool = true,
  state: State = :open,
  // The time of the first scan in this run of the same state.
  since: Moment,
  is_stalled: Bool = false,
  loss: Loss? = none,
}

pub fn Trip.new(start: Start) -> Trip {
  Trip { start, latest_opening: start.time, since: start.time }
}

// `latest` is the time of the latest scan. Holding is the lack of a change, so no event marks it.
fn Trip.has_held(self, latest: Moment, reset: Duration) -> Bool {
  @loss is none and @state == :closed and latest - @since >= reset
}

// Whether the trip ended in the scan at `latest`, or before it, whatever scans follow.
pub fn Trip.is_over(self, latest: Moment, reset: Duration) -> Bool {
  @loss is not none or @has_held(latest, reset)
}

// Takes an event of the trip's breaker in the scan at `now`. The scan before that was at
// `previous`, and the trip mustn't have been over by then.
pub fn Trip.follow(edit self, event: Event, previous: Moment, now: Moment) {
  match event {
    :opened => {
      @openings += 1
      (@latest_opening, @has_closed) = (now, false)
      @enter(:open, now)
    }
    :closed | :reclosed(_) => {
      @open_for += now - @latest_opening
      @has_closed = true
      if event is :closed { @is_all_automatic = false }
      @enter(:closed, now)
    }
    :moving(_) => @enter(:moving, now)
    :returned(state) => @enter(state, now)
    :stalled(_) => @is_stalled = true
    :lost(fault) => @loss = Loss { fault, last_seen: previous }
    :settled(_) | :regained(_, _) => panic("a trip has only had trustworthy readings")
  }
}

fn Trip.enter(edit self, state: State, now: Moment) {
  (@state, @since, @is_stalled) = (state, now, false)
}

// Sums up a trip that's over, or else that ends with the scan at `latest`, because a gap or the end
// of the recording comes next.
pub fn Trip.summary(self, latest: Moment, is_gap_next: Bool, limits: Limits) -> Summary {
  has_held = @has_held(latest, limits.reset)
  last = @loss?.last_seen else latest
  outcome: Outcome = match @state {
    :closed if has_held => if @is_all_automatic { :restored_automatically } else { :restored }
    :moving if @is_stalled => :stalled
    :open if last - @latest_opening > limits.reclose_window => if @openings > 1 {
      :locked_out
    } else {
      :stayed_open
    }
    else => :unfinished(@state)
  }

  interruption: Interruption? = match @loss {
    some(loss) => :doubt(loss.fault)
    none => if is_gap_next and not has_held { :gap } else { none }
  }

  seen_open = if @has_closed { @open_for } else { @open_for + (last - @latest_opening) }
  Summary { start: @start, openings: @openings, seen_open, outcome, interruption }
}
