// Finds the breaker that tripped first, and the one that tripped next.
import ./trip { Start }

// Trips that began in the same scan have no known order, so either place can be shared.
pub type Leaders {
  // The trips of the earliest scan in which any began.
  pub readonly first: List<Start> = [],
  // The other breakers' trips of the earliest scan in which any of those began. If the first place
  // is shared, there are none, since the next breaker is one of those that share it.
  pub readonly next: List<Start> = [],
}

pub fn Leaders.new() -> Leaders { Leaders {} }

// Takes all the trips that began in the next scan. Their time wouldn't tell which those are, since
// two scans may have the same one.
pub fn Leaders.add(edit self, begun: [Start]) {
  if @first.is_empty() {
    @first = begun
  } else if @first is [leader] and @next.is_empty() {
    @next = begun.filter(start => start.breaker != leader.breaker)
  }
}
