// The terms and the lemma that only the proofs of the timeline's helpers need.
part of timeline

spec fn is_distinct(entries: [Entry]) -> Bool {
  every j in 0..entries.size {
    every i in 0..j { entries[i].breaker != entries[j].breaker }
  }
}

// Whether `breakers` and `entries` are what these changes make of the breakers `before` them.
spec fn is_observed(
  before: [Breaker],
  changes: [Change],
  previous: Moment,
  now: Moment,
  timing: Timing,
  breakers: [Breaker],
  entries: [Entry],
) -> Bool {
  breakers.size == before.size
    and is_ascending(entries)
    and (every b in 0..before.size {
      observation =
        observed(before[b], reading_in(changes, b, before[b].reading), previous, now, timing)
      breakers[b] == observation.breaker and has_entry(entries, b, observation.event)
    })
    and every entry in entries {
      b = entry.breaker
      b < before.size
        and entry.event
          == observed(
            before[b],
            reading_in(changes, b, before[b].reading),
            previous,
            now,
            timing,
          ).event
    }
}

proof fn one_more_change(changes: [Change], index: Int) {
  require is_in_order(changes), 0 <= index < changes.size
  claim every b: Size {
    every before: Reading {
      reading_in(changes[..index + 1], b, before)
        == if b == changes[index].breaker {
          reading_of(changes[index].bits)
        } else {
          reading_in(changes[..index], b, before)
        }
    }
  }

  claim every before: Reading {
    reading_in(changes[..index], changes[index].breaker, before) == before
  }
}
