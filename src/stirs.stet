// Finds the breakers that may have gone before the first to trip, since they stirred as early.
import ./breaker { Breaker }
import ./status { Reading, State }
import ./timeline { Step }
import ./trip { Start }

// The numbers of the first and the latest scan in which a breaker stirred.
data Extent { earliest: Int, latest: Int }

// What has to be remembered of one breaker's readings.
pub type Stirs { last_trusted: State? = none, extent: Extent? = none }

spec fn last_trusted_in(history: [Reading]) -> State? {
  reading = try history.last()
  if reading is :trusted(state) { state } else { last_trusted_in(history[..history.size - 1]) }
}

// Whether a breaker with this reading in each scan stirs in the scan with this number.
spec fn stirs_in(history: [Reading], number: Int) -> Bool {
  reading = history.get(number - 1) else return false
  match last_trusted_in(history[..number - 1]) {
    some(:closed) => reading is :trusted(:moving | :open)
    none => reading is :trusted(:moving)
    else => false
  }
}

// Whether these are the stirs of a breaker with this history.
spec fn Stirs.sum_up(self, history: [Reading]) -> Bool {
  @last_trusted == last_trusted_in(history)
    and (every number in 1..=history.size {
      if stirs_in(history, number) {
        @extent is some(extent) and extent.earliest <= number <= extent.latest
      }
    })
    and if @extent is some(extent) {
      stirs_in(history, extent.earliest) and stirs_in(history, extent.latest)
    }
}

pub fn Stirs.new() -> Stirs {
  claim result.sum_up([])

  Stirs {}
}

fn Stirs.note(edit self, reading: Reading, number: Int) {
  // Whatever the history, its stirs become those of the history with this reading.
  claim every history: List<Reading> {
    if (old self).sum_up(history) and number == history.size + 1 { @sum_up(history + [reading]) }
  }

  :trusted(state) = reading else return
  before = replace(edit @last_trusted, state)
  if (before == :closed and state != :closed) or (before is none and state == :moving) {
    @extent = Extent { earliest: @extent?.earliest else number, latest: number }
  }
}

// Brings each breaker's stirs up to a scan. `breakers` are the timeline's, after that scan.
pub fn update(edit all: [Stirs], breakers: [Breaker], step: Step) {
  step.each_new_reading(breakers, (breaker, reading) => all[breaker].note(reading, step.number))
}

// Whether a breaker that has none of the first trips stirred no later than each of them began to.
spec fn may_be_earlier(all: [Stirs], first: [Start], b: Int) -> Bool {
  own = all.get(b)?.extent else return false
  every start in first {
    start.breaker != b
      and all.get(start.breaker)?.extent is some(its)
      and own.earliest <= its.latest
  }
}

// `all` is as of the scan of the `first` trips, so each of those came of its breaker's latest stir.
pub fn as_early_as(all: [Stirs], first: [Start]) -> List<Size> {
  require not first.is_empty()

  // These are just the breakers that may have gone earlier, each once, in the order of the names.
  claim every b in 0..all.size { result.has(b) == may_be_earlier(all, first, b) }
  claim every j, b in result { b < all.size and (result.get(j - 1) else -1) < b }

  var is_first = List.filled(all.size, false), deadline = Int.max_value()
  for index, start in first {
    invariant every b in 0..all.size {
      is_first[b] == any done in first[..index] { done.breaker == b }
    }

    invariant every done in first[..index] {
      all.get(done.breaker)?.extent is some(its) and deadline <= its.latest
    }

    invariant deadline == Int.max_value()
      or any done in first[..index] { all.get(done.breaker)?.extent?.latest == deadline }

    extent = all[start.breaker].extent else panic("a breaker stirs before it trips")
    deadline = min(deadline, extent.latest)
    is_first[start.breaker] = true
  }

  var found = List<Size>()
  for breaker, stirs in all {
    invariant every b in 0..all.size {
      found.has(b) == (b < breaker and may_be_earlier(all, first, b))
    }

    if stirs.extent is some(extent) and extent.earliest <= deadline and not is_first[breaker] {
      found.push(breaker)
    }
  }

  found
}
