// Follows every breaker through the scans, and groups the events by the scan that first showed
// them.
import ./breaker { Breaker, Event, first_event }
import ./recording { Scan }
import ./status { reading_of }

pub data Timing { stall_limit: Duration, reclose_window: Duration } where stall_limit > 0s

pub data Entry { breaker: Size, event: Event }

// The events that one scan showed first. Nothing is known of their order, so they're kept in the
// order of the breakers. `after` is the time of the scan before, if there was one.
pub data Step { number: Int, after: Moment?, time: Moment, entries: List<Entry> }

data Movement { breaker: Size, start: Moment }

pub type Timeline {
  timing: Timing,
  pub readonly breakers: List<Breaker> = [],
  // The time of the latest scan.
  pub readonly latest: Moment? = none,
  // A stall is the lack of a change, so each movement waits here, oldest first, until it's due for
  // a look. That way a quiet scan needn't visit every breaker.
  movements: Deque<Movement> = Deque(),
}

pub fn Timeline.new(timing: Timing) -> Timeline { Timeline { timing } }

pub fn Timeline.add(edit self, scan: Scan) -> Step {
  after = @latest
  if after is none { @breakers.reserve_exact(scan.changes.size) }
  var entries = List<Entry>()
  for change in scan.changes {
    reading = reading_of(change.bits)
    news = if after is some(previous) {
      @breakers[change.breaker].observe(reading, previous, scan.time, @timing.reclose_window)
    } else {
      // The first scan lists every breaker, in order.
      @breakers.push(Breaker(reading, scan.time))
      first_event(reading)
    }

    event = news else continue
    entries.push(Entry { breaker: change.breaker, event })
    if reading == :trusted(:moving) {
      @movements.push_back(Movement { breaker: change.breaker, start: scan.time })
    }
  }

  stalls = @stalls(scan.time)
  if not stalls.is_empty() {
    entries.append(stalls)
    entries.sort_by(entry => entry.breaker)
  }

  @latest = scan.time
  Step { number: scan.number, after, time: scan.time, entries }
}

fn Timeline.stalls(edit self, now: Moment) -> List<Entry> {
  var found = List<Entry>()
  while @movements.first() is some(oldest) and now - oldest.start >= @timing.stall_limit {
    breaker = oldest.breaker
    _ = @movements.pop_front()

    // The breaker goes by its own present movement, so one that has since ended does no harm.
    if @breakers[breaker].check_stall(now, @timing.stall_limit) is some(event) {
      found.push(Entry { breaker, event })
    }
  }

  found
}
