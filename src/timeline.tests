// Compares the timeline with a model that keeps no state. For each breaker and scan, the model
// looks back through the raw bytes to see what happened.
import random
import ./breaker { Sighting }
import ./helpers { Scanner }
import ./status { Fault, State }

data Sample { time: Moment, byte: u8 }

table state_in(bits: u8) -> State? {
  1    => :open
  2    => :closed
  4    => :moving
  else => none
}

fn Sample.state(self) -> State? { state_in(@byte % 16) }

fn Sample.fault(self) -> Fault {
  if @byte % 16 >= 8 { :unreliable } else { :contradictory }
}

fn model_last_trusted(history: [Sample]) -> Sighting? {
  sample = try history.last_where(each_one => each_one.state() is not none)
  Sighting { state: try sample.state(), time: sample.time }
}

// The samples since the last one that couldn't be trusted.
fn trusted_run(history: [Sample]) -> [Sample] {
  history[(history.find_last_where(sample => sample.state() is none) else -1) + 1..]
}

fn model_stall(history: [Sample], limit: Duration) -> Event? {
  run = history[(history.find_last_where(sample => sample.state() != :moving) else -1) + 1..]
  is_late = run.map(sample => sample.time - run[0].time >= limit)
  if is_late.count(late => late) == 1 {
    :stalled(run[run.size - 1].time - run[0].time)
  } else {
    none
  }
}

fn model_arrival(earlier: [Sample], now: Sample, state: State, timing: Timing) -> Event {
  run = trusted_run(earlier)
  from = run.last_where(sample => sample.state() != :moving) else return :settled(state)
  if from.state() == state { return :returned(state) }
  if state == :open { return :opened }
  last_closed = run.find_last_where(sample => sample.state() == :closed) else return :closed
  since_closed = run[last_closed..]
  opening = since_closed.find_where(sample => sample.state() == :open) else panic("it rested open")
  opened_at = since_closed[opening].time
  if opened_at > since_closed[opening - 1].time + timing.gap_limit { return :closed }
  open_for = now.time - opened_at
  if open_for <= timing.reclose_window { :reclosed(open_for) } else { :closed }
}

// The event that the last sample of a breaker's history shows.
fn model_event(history: [Sample], timing: Timing) -> Event? {
  now = history[history.size - 1]
  earlier = history[..history.size - 1]
  state = now.state() else {
    if earlier.last() is some(last) and last.state() is none and last.fault() == now.fault() {
      return none
    }

    return :lost(now.fault())
  }

  before = earlier.last() else return if state == :moving { :moving(none) } else { none }
  if before.state() is none { return :regained(state, model_last_trusted(earlier)) }
  if before.state() == state { return model_stall(history, timing.stall_limit) }
  if state == :moving { return :moving(before.state()) }
  model_arrival(earlier, now, state, timing)
}

// Mostly trusted states, so that long stories come up, with noise in the bits that don't matter.
fn next_byte(edit rng: random.Rng, last: u8) -> u8 {
  bits = match rng.below(10) {
    0 => rng.below(16)
    1..=4 => 1 << rng.below(3)
    else => Int(last % 16)
  }

  u8(bits + 16 * rng.below(16))
}

type Milliseconds = Int where 1 <= it <= 8

test "the timeline agrees with the model" (seed: u64, stall: Milliseconds, window: Milliseconds) {
  count = 5
  timing = Timing {
    stall_limit: Duration.from_ms(stall),
    reclose_window: Duration.from_ms(window),
    gap_limit: Duration.from_ms(each(1, 2, 3)),  // No pause here is longer than the last.
  }

  var rng = random.new(seed), timeline = Timeline(timing), time = Moment.epoch()
  var scanner = Scanner(count), bytes = List.filled(count, u8(2))
  var histories = List.filled(count, List<Sample>()), after: Moment? = none
  for number in 1..=40 {
    pause = Duration.from_ms(rng.below(4))  // Two scans may have the same time.
    time += pause
    follows_gap = number > 1 and pause > timing.gap_limit
    var entries = List<Entry>()
    for breaker in 0..count {
      bytes[breaker] = next_byte(edit rng, bytes[breaker])
      histories[breaker].push(Sample { time, byte: bytes[breaker] })
      if model_event(histories[breaker], timing) is some(event) {
        entries.push(Entry { breaker, event })
      }
    }

    expect scanner.feed(time, bytes, scan => timeline.add(scan))
      == Step { number, after, time, follows_gap, entries }
    expect timeline.breakers.map(one => one.last_trusted(time)) == histories.map(model_last_trusted)
    after = time
  }
}
