// Finds the breaker that tripped first, and the one that tripped next.
import ./trip { Start }

// Trips that began in the same scan have no known order, so either place can be shared.
pub type Leaders {
  // The trips of the earliest scan in which any began.
  pub readonly first: List<Start> = [],
  // The other breakers' trips of the earliest scan in which any of those began. If the first place
  // is shared, there are none, since the next breaker is one of those that share it.
  pub readonly next: List<Start> = [],
}

// Whether these are the leaders of a history, which has the trips that began in each scan. The
// first and the next are from the scans at these places, and a place that nobody has is at the end.
pub spec fn Leaders.lead(self, history: [List<Start>], first_at: Int, next_at: Int) -> Bool {
  if not (0 <= first_at <= next_at <= history.size) { return false }
  if not (every i in 0..first_at { history[i].is_empty() }) { return false }
  if first_at == history.size { return @first.is_empty() and @next.is_empty() }
  if @first.is_empty() or @first != history[first_at] { return false }
  if @first.size > 1 { return @next.is_empty() }

  // No other breaker tripped before the next, and all that did in its scan share its place.
  leader = @first[0].breaker
  (every i in 0..next_at {
    every start in history[i] { start.breaker == leader }
  })
    and if next_at == history.size {
      @next.is_empty()
    } else {
      not @next.is_empty() and @next == history[next_at].filter(start => start.breaker != leader)
    }
}

pub fn Leaders.new() -> Leaders {
  claim result.lead([], 0, 0)

  Leaders {}
}

// Takes all the trips that began in the next scan. Their time wouldn't tell which those are, since
// two scans may have the same one.
pub fn Leaders.add(edit self, begun: [Start]) {
  // Whatever the history, its leaders become those of the history with this scan.
  claim every history: List<List<Start>>, first_at: Int, next_at: Int {
    if (old self).lead(history, first_at, next_at) {
      @lead(
        history + [begun],
        first_at + if @first.is_empty() { 1 } else { 0 },
        next_at + if @next.is_empty() { 1 } else { 0 },
      )
    }
  }

  if @first.is_empty() {
    @first = begun
  } else if @first is [leader] and @next.is_empty() {
    @next = begun.filter(start => start.breaker != leader.breaker)
  }
}
