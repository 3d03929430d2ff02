// Sorts every breaker's events into trips, and hands those out in the order in which they began.
import ./breaker { Event }
import ./timeline { Entry, Step, is_ascending }
import ./trip { Limits, Start, Summary, Trip }

// What's known to come after the latest scan. A gap ends every trip, as the recording's end does.
pub type Sequel = unknown | gap | end

pub type TripLog {
  limits: Limits,
  // The time of the latest scan.
  pub readonly latest: Moment = Moment.epoch(),
  // The trips that haven't been handed out. One that's over waits for all that began before it.
  pub readonly waiting: Deque<Trip> = Deque(),
  handed_out: Size = 0,
  // The number of each breaker's latest trip, counting from 0, or -1 if it has had none.
  numbers: List<Int>,
}
  claim is_indexed(@waiting.items(), @numbers, @handed_out, @latest, @limits.reset)

// Whether the numbers lead only to a breaker's own trips, and to every trip that's under way. So no
// breaker has two under way.
spec fn is_indexed(
  trips: [Trip],
  numbers: [Int],
  first: Int,
  latest: Moment,
  reset: Duration,
) -> Bool {
  (every b, number in numbers {
    number < first or (number < first + trips.size and trips[number - first].start.breaker == b)
  })
    and every i, trip in trips {
      trip.is_over(latest, reset) or numbers.get(trip.start.breaker) == first + i
    }
}

// Whether this is an opening of a breaker that has no trip under way.
spec fn TripLog.begins_trip(self, entry: Entry) -> Bool {
  entry.event == :opened and every trip in @waiting.items() {
    trip.start.breaker != entry.breaker or trip.is_over(@latest, @limits.reset)
  }
}

// What a scan's events make of one of the trips.
spec fn TripLog.after_step(self, trip: Trip, entries: [Entry], now: Moment) -> Trip {
  if trip.is_over(@latest, @limits.reset) { return trip }
  entry = entries.first_where(one => one.breaker == trip.start.breaker) else return trip
  followed(trip, entry.event, @latest, now)
}

fn followed(before: Trip, event: Event, previous: Moment, now: Moment) -> Trip {
  var trip = copy before
  trip.follow(event, previous, now)
  trip
}

spec fn openings_in(trips: [Trip]) -> Int { trips.sum(trip => trip.openings) }

pub fn TripLog.new(breaker_count: Size, limits: Limits) -> TripLog {
  TripLog { limits, numbers: List.filled(breaker_count, -1) }
}

// Says that this breaker will soon have an event.
pub inline fn TripLog.prefetch(self, breaker: Size) { @numbers.prefetch(breaker) }

// Takes the next scan's events. If it follows a gap, the trips before that have to be handed out.
pub fn TripLog.add(edit self, step: Step) {
  require step.time >= @latest
  proved require is_ascending(step.entries)

  // No trip goes on through a gap.
  proved require not step.follows_gap or @waiting.is_empty()

  // Every opening is added to exactly one trip.
  claim openings_in(@waiting.items())
    == openings_in((old @waiting).items()) + step.entries.count(entry => entry.event == :opened)

  // Each trip that's under way gets its own breaker's event, and no other trip changes.
  spec old_count = (old @waiting).size
  claim @waiting.size >= old_count and @latest == step.time
  claim every i in 0..old_count {
    @waiting[i] == (old self).after_step((old @waiting)[i], step.entries, step.time)
  }

  // Each other opening begins a trip. If several do, each says that their order is unknown.
  claim @waiting.items()[old_count..].map(trip => trip.start.breaker)
    == step.entries.filter(entry => (old self).begins_trip(entry)).map(entry => entry.breaker)
  claim every i in old_count..@waiting.size {
    @waiting[i] == Trip(Start {
      breaker: @waiting[i].start.breaker,
      time: step.time,
      follows_gap: step.follows_gap,
      is_order_unknown: @waiting.size - old_count > 1,
    })
  }

  var starters = List<Size>()
  for index, entry in step.entries {
    invariant @waiting.size == old_count and every i in 0..old_count {
      @waiting[i] == (old self).after_step((old @waiting)[i], step.entries[..index], step.time)
    }

    invariant starters
      == step.entries[..index].filter(one => (old self).begins_trip(one)).map(one => one.breaker)
    invariant openings_in(@waiting.items()) + starters.size
      == openings_in((old @waiting).items())
        + step.entries[..index].count(one => one.event == :opened)

    place = @numbers[entry.breaker] - @handed_out
    if place >= 0 and not @waiting[place].is_over(@latest, @limits.reset) {
      @waiting[place].follow(entry.event, @latest, step.time)
    } else if entry.event is :opened {
      starters.push(entry.breaker)
    }
  }

  @latest = step.time
  @begin_trips(starters, step.follows_gap)
}

// Begins a trip in the latest scan for each of these breakers.
inline fn TripLog.begin_trips(edit self, starters: [Size], follows_gap: Bool) {
  proved require every j in 0..starters.size {
    every i in 0..j { starters[i] < starters[j] }
  }

  proved require every trip in @waiting.items() {
    trip.is_over(@latest, @limits.reset) or not starters.has(trip.start.breaker)
  }

  spec old_count = (old @waiting).size
  claim @latest == old @latest and @waiting.size == old_count + starters.size
  claim every i in 0..old_count { @waiting[i] == (old @waiting)[i] }
  claim every i in old_count..@waiting.size {
    @waiting[i] == Trip(Start {
      breaker: starters[i - old_count],
      time: @latest,
      follows_gap,
      is_order_unknown: starters.size > 1,
    })
  }

  claim openings_in(@waiting.items()) == openings_in((old @waiting).items()) + starters.size

  is_order_unknown = starters.size > 1
  for index, breaker in starters {
    invariant @waiting.size == old_count + index

    @numbers[breaker] = @handed_out + @waiting.size
    @waiting.push_back(Trip(Start { breaker, time: @latest, follows_gap, is_order_unknown }))
  }
}

// The starts of the trips that are waiting, from this place on.
pub fn TripLog.starts_from(self, place: Size) -> List<Start> {
  require place <= @waiting.size
  claim result == @waiting.items()[place..].map(trip => trip.start)

  List.filled_by(@waiting.size - place, i => @waiting[place + i].start)
}

// Hands out the oldest trip that's waiting, unless it may yet go on.
pub fn TripLog.next(edit self, sequel: Sequel) -> Summary? {
  // A trip leaves only from the front, as its summary, and only once it has ended.
  claim (result is not none)
    == ((old @waiting).first() is some(oldest)
      and (sequel != :unknown or oldest.is_over(@latest, @limits.reset)))
  claim if result is some(summary) {
    summary == (old @waiting)[0].summary(@latest, sequel == :gap, @limits)
      and @waiting.items() == (old @waiting).items()[1..]
  } else {
    @waiting == old @waiting
  }

  oldest = try @waiting.first()
  if sequel is :unknown and not oldest.is_over(@latest, @limits.reset) { return none }
  summary = oldest.summary(@latest, sequel is :gap, @limits)
  _ = @waiting.pop_front()
  @handed_out += 1
  summary
}
