// Follows every breaker through the scans, and groups the events by the scan that first showed
// them.
part proofs/timeline

import ./breaker { Breaker, Event, Timing, first_event }
import ./changes { Change, differences, is_in_order }
import ./recording { Scan }
import ./status { Reading, reading_of, relevant_bits }

pub data Entry { breaker: Size, event: Event }

// The events that one scan showed first. Nothing is known of their order, so they're kept in the
// order of the breakers. `after` is the time of the scan before, if there was one.
pub data Step { number: Int, after: Moment?, time: Moment, follows_gap: Bool, entries: List<Entry> }

// Passes `note` each breaker whose reading may be new in this scan, with that reading. A breaker
// that's at rest in the first scan has no event, but every later change is one. `breakers` are the
// timeline's, after this scan.
pub inline fn Step.each_new_reading(self, breakers: [Breaker], note: fn(Size, Reading)) {
  if @after is none {
    for index, breaker in breakers { note(index, breaker.reading) }
  } else {
    for entry in @entries { note(entry.breaker, breakers[entry.breaker].reading) }
  }
}

data Movement { breaker: Size, start: Moment }

pub type Timeline {
  timing: Timing,
  pub readonly breakers: List<Breaker> = [],
  // The time of the latest scan.
  pub readonly latest: Moment? = none,
  // A stall is the lack of a change, so each movement waits here, oldest first, until it's due for
  // a look. That way a quiet scan needn't visit every breaker.
  movements: Deque<Movement> = Deque(),
}
  claim @latest is not none or (@breakers.is_empty() and @movements.is_empty())
  claim if @latest is some(latest) { is_waiting(@movements.items(), @breakers, latest) }

// Whether every breaker that may yet stall is in the queue, which is in the order of time.
spec fn is_waiting(movements: [Movement], breakers: [Breaker], latest: Moment) -> Bool {
  (every movement in movements {
    movement.start <= latest and movement.breaker < breakers.size
  })
    and (every j in 0..movements.size {
      every i in 0..j { movements[i].start <= movements[j].start }
    })
    and every b in 0..breakers.size {
      not may_stall(breakers[b]) or any movement in movements {
        movement.breaker == b and movement.start == breakers[b].since
      }
    }
}

spec fn may_stall(breaker: Breaker) -> Bool {
  breaker.reading == :trusted(:moving) and not breaker.is_stalled
}

pub fn Timeline.new(timing: Timing) -> Timeline {
  claim result.latest is none and result.timing == timing

  Timeline { timing }
}

// A breaker after a scan, and what there is to say about it.
data Observation { breaker: Breaker, event: Event? }

// These two are the plain way to follow a breaker, which `add` is proved to agree with: give it its
// reading in every scan, and then ask whether it has stalled.
fn observed(
  before: Breaker,
  reading: Reading,
  previous: Moment,
  now: Moment,
  timing: Timing,
) -> Observation {
  var breaker = copy before
  event = breaker.observe(reading, previous, now, timing)
  Observation { breaker, event }
}

fn checked(before: Breaker, now: Moment, timing: Timing) -> Observation {
  var breaker = copy before
  event = breaker.check_stall(now, timing.stall_limit)
  Observation { breaker, event }
}

// What its reading in the next scan makes of a breaker.
spec fn Timeline.news(self, scan: Scan, b: Int) -> Observation {
  require 0 <= b < if @latest is none { scan.changes.size } else { @breakers.size }

  previous = @latest else {
    reading = reading_of(scan.changes[b].bits)
    return Observation { breaker: Breaker(reading, scan.time), event: first_event(reading) }
  }

  observed(
    @breakers[b],
    reading_in(scan.changes, b, @breakers[b].reading),
    previous,
    scan.time,
    @timing,
  )
}

// A breaker's reading in a scan with these changes, if it was `before` in the scan before.
spec fn reading_in(changes: [Change], b: Int, before: Reading) -> Reading {
  if changes.first_where(change => change.breaker == b) is some(change) {
    reading_of(change.bits)
  } else {
    before
  }
}

// With the changes that are extracted, that's what the breaker's own byte in the scan says.
pub proof fn reading_is_its_own(known: [u8], statuses: [u8], b: Size, before: Reading) {
  require known.size == statuses.size, b < known.size, known.size <= Size.largest()
  require known[b] <= relevant_bits, before == reading_of(known[b])
  claim reading_in(differences(known, statuses), b, before) == reading_of(statuses[b] % 16)
}

pub spec fn is_ascending(entries: [Entry]) -> Bool {
  every j in 0..entries.size {
    every i in 0..j { entries[i].breaker < entries[j].breaker }
  }
}

// Whether the event, if there is one, is listed for this breaker.
spec fn has_entry(entries: [Entry], b: Int, event: Event?) -> Bool {
  event is none or any entry in entries { entry.breaker == b and entry.event == event }
}

// This and its two loops are inlined, so that a quiet scan costs no call in either command.
pub inline fn Timeline.add(edit self, scan: Scan) -> Step {
  require (@latest else scan.time) <= scan.time
  proved require is_in_order(scan.changes)

  // The events stand under this scan, which is timed from the one before.
  claim result.number == scan.number and result.time == scan.time and result.after == old @latest
  claim @latest == scan.time and @timing == old @timing
  claim @breakers.size == if old @latest is none { scan.changes.size } else { (old @breakers).size }

  // There's a gap just if this scan comes more than the limit after the one before.
  claim result.follows_gap
    == (old @latest is some(previous) and scan.time - previous > @timing.gap_limit)

  // Each breaker gets its own reading and is checked for a stall, and whatever it says is listed.
  claim every b in 0..@breakers.size {
    news = (old self).news(scan, b)
    stall = checked(news.breaker, scan.time, @timing)
    @breakers[b] == stall.breaker
      and has_entry(result.entries, b, news.event)
      and has_entry(result.entries, b, stall.event)
  }

  // Nothing else is listed, and nothing twice.
  claim every entry in result.entries {
    entry.breaker < @breakers.size and {
      news = (old self).news(scan, entry.breaker)
      entry.event == news.event or entry.event == checked(news.breaker, scan.time, @timing).event
    }
  }

  claim is_ascending(result.entries)

  // No breaker is left moving past the limit without being reported.
  claim every breaker in @breakers {
    not may_stall(breaker) or scan.time - breaker.since < @timing.stall_limit
  }

  after = @latest
  var entries = if after is some(previous) {
    observe_changes(edit @breakers, edit @movements, scan.changes, previous, scan.time, @timing)
  } else {
    start_breakers(edit @breakers, edit @movements, scan.changes, scan.time)
  }

  prove every b in 0..@breakers.size {
    @breakers[b] == (old self).news(scan, b).breaker
      and has_entry(entries, b, (old self).news(scan, b).event)
  }

  stalls = find_stalls(edit @breakers, edit @movements, scan.time, @timing)

  if not stalls.is_empty() { merge(edit entries, stalls) }

  @latest = scan.time
  follows_gap = after is some(previous) and @timing.is_gap(previous, scan.time)
  Step { number: scan.number, after, time: scan.time, follows_gap, entries }
}

// Adds the stalls to the scan's other events, in the order of the breakers.
fn merge(edit entries: List<Entry>, stalls: [Entry]) {
  proved require is_ascending(entries), is_distinct(stalls)
  proved require every entry in entries {
    every stall in stalls { entry.breaker != stall.breaker }
  }

  claim is_ascending(entries)
  claim every entry in entries { (old entries).has(entry) or stalls.has(entry) }
  claim every entry in old entries { entries.has(entry) }
  claim every entry in stalls { entries.has(entry) }

  entries.extend(stalls)
  entries.sort_by(entry => entry.breaker)
}

fn start_breakers(
  edit breakers: List<Breaker>,
  edit movements: Deque<Movement>,
  changes: [Change],
  now: Moment,
) -> List<Entry> {
  proved require breakers.is_empty() and movements.is_empty()
  claim breakers.size == changes.size
    and is_waiting(movements.items(), breakers, now)
    and is_ascending(result)
  claim every b, change in changes {
    change.breaker == b
      and breakers[b] == Breaker(reading_of(change.bits), now)
      and has_entry(result, b, first_event(reading_of(change.bits)))
  }

  claim every entry in result {
    entry.breaker < changes.size
      and entry.event == first_event(reading_of(changes[entry.breaker].bits))
  }

  breakers.reserve_exact(changes.size)
  var entries = List<Entry>()
  for breaker, change in changes {
    invariant breakers.size == breaker
      and is_waiting(movements.items(), breakers, now)
      and is_ascending(entries)

    invariant every entry in entries {
      entry.breaker < breaker
        and entry.event == first_event(reading_of(changes[entry.breaker].bits))
    }

    if change.breaker != breaker { panic("the first scan should list every breaker") }
    reading = reading_of(change.bits)
    breakers.push(Breaker(reading, now))
    event = first_event(reading) else continue
    entries.push(Entry { breaker, event })
    if reading == :trusted(:moving) { movements.push_back(Movement { breaker, start: now }) }
  }

  entries
}

inline fn observe_changes(
  edit breakers: List<Breaker>,
  edit movements: Deque<Movement>,
  changes: [Change],
  previous: Moment,
  now: Moment,
  timing: Timing,
) -> List<Entry> {
  proved require is_in_order(changes),
    previous <= now,
    is_waiting(movements.items(), breakers, previous)
  claim is_observed(old breakers, changes, previous, now, timing, breakers, result)
  claim is_waiting(movements.items(), breakers, now)

  var entries = List<Entry>()
  for index, change in changes {
    invariant is_observed(old breakers, changes[..index], previous, now, timing, breakers, entries)
    invariant every entry in entries { index > 0 and entry.breaker <= changes[index - 1].breaker }

    proof one_more_change(changes, index)
    reading = reading_of(change.bits)
    event = breakers[change.breaker].observe(reading, previous, now, timing) else continue
    entries.push(Entry { breaker: change.breaker, event })
    if reading == :trusted(:moving) {
      movements.push_back(Movement { breaker: change.breaker, start: now })
    }
  }

  entries
}

inline fn find_stalls(
  edit breakers: List<Breaker>,
  edit movements: Deque<Movement>,
  now: Moment,
  timing: Timing,
) -> List<Entry> {
  proved require is_waiting(movements.items(), breakers, now)
  claim breakers.size == (old breakers).size
    and is_waiting(movements.items(), breakers, now)
    and is_distinct(result)
  claim every b in 0..breakers.size {
    observation = checked((old breakers)[b], now, timing)
    breakers[b] == observation.breaker and has_entry(result, b, observation.event)
  }

  claim every entry in result {
    entry.breaker < breakers.size
      and entry.event == checked((old breakers)[entry.breaker], now, timing).event
  }

  var found = List<Entry>()
  while movements.first() is some(oldest) and now - oldest.start >= timing.stall_limit {
    invariant every b in 0..breakers.size {
      observation = checked((old breakers)[b], now, timing)
      breakers[b] == (old breakers)[b]
        or (breakers[b] == observation.breaker and has_entry(found, b, observation.event))
    }

    invariant every entry in found {
      entry.breaker < breakers.size
        and breakers[entry.breaker].is_stalled
        and entry.event == checked((old breakers)[entry.breaker], now, timing).event
    }

    breaker = oldest.breaker
    _ = movements.pop_front()

    // The breaker goes by its own present movement, so one that has since ended does no harm.
    if breakers[breaker].check_stall(now, timing.stall_limit) is some(event) {
      found.push(Entry { breaker, event })
    }
  }

  // The queue is oldest first, so nothing that's left in it is due.
  prove every b in 0..breakers.size {
    not may_stall(breakers[b]) or now - breakers[b].since < timing.stall_limit
  }

  found
}
