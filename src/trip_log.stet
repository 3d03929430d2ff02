// Sorts every breaker's events into trips, and hands those out in the order in which they began.
import ./timeline { Entry, Step }
import ./trip { Limits, Start, Summary, Trip }

// What's known to come after the latest scan. A gap ends every trip, as the recording's end does.
pub type Sequel = unknown | gap | end

pub type TripLog {
  limits: Limits,
  // The time of the latest scan.
  latest: Moment = Moment.epoch(),
  // The trips that haven't been handed out. One that's over waits for all that began before it.
  waiting: Deque<Trip> = Deque(),
  handed_out: Size = 0,
  // The number of each breaker's latest trip, counting from 0, or -1 if it has had none.
  numbers: List<Int>,
}

pub fn TripLog.new(breaker_count: Size, limits: Limits) -> TripLog {
  TripLog { limits, numbers: List.filled(breaker_count, -1) }
}

// Says that this breaker will soon have an event.
pub inline fn TripLog.prefetch(self, breaker: Size) { @numbers.prefetch(breaker) }

// Takes the next scan's events. If it follows a gap, the trips before that have to be handed out.
pub fn TripLog.add(edit self, step: Step) {
  require not step.follows_gap or @waiting.is_empty()

  var starters = List<Size>()
  for entry in step.entries {
    place = @numbers[entry.breaker] - @handed_out
    if place >= 0 and not @waiting[place].is_over(@latest, @limits.reset) {
      @waiting[place].follow(entry.event, @latest, step.time)
    } else if entry.event is :opened {
      starters.push(entry.breaker)
    }
  }

  is_order_unknown = starters.size > 1
  for breaker in starters {
    @numbers[breaker] = @handed_out + @waiting.size
    start = Start { breaker, time: step.time, follows_gap: step.follows_gap, is_order_unknown }
    @waiting.push_back(Trip(start))
  }

  @latest = step.time
}

// Hands out the oldest trip that's waiting, unless it may yet go on.
pub fn TripLog.next(edit self, sequel: Sequel) -> Summary? {
  oldest = try @waiting.first()
  if sequel is :unknown and not oldest.is_over(@latest, @limits.reset) { return none }
  summary = oldest.summary(@latest, sequel is :gap, @limits)
  _ = @waiting.pop_front()
  @handed_out += 1
  summary
}
