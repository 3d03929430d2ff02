import ./helpers { reading_named, second, short_timing }

const limits = Limits { reset: 2s, reclose_window: 3s }

// Takes a letter for each second's reading of a breaker that has just opened, from the opening on.
fn summary_of(letters: Str, is_gap_next: Bool = false) -> Summary {
  var breaker = Breaker(reading_named('c'), second(-1))
  expect breaker.observe(reading_named(letters[0]), second(-1), second(0), short_timing) == :opened
  var trip =
    Trip(Start { breaker: 0, time: second(0), follows_gap: false, is_order_unknown: false })
  for n in 1..letters.size {
    event = breaker.observe(reading_named(letters[n]), second(n - 1), second(n), short_timing)
      else breaker.check_stall(second(n), short_timing.stall_limit)
    if event is some(found) and not trip.is_over(second(n - 1), limits.reset) {
      trip.follow(found, second(n - 1), second(n))
    }
  }

  trip.summary(second(letters.size - 1), is_gap_next, limits)
}

test "a breaker has held once a scan shows it still closed after the time for a reset" {
  expect summary_of("occ").outcome == :unfinished(:closed)
  expect summary_of("occc").outcome == :restored_automatically
  expect summary_of("occo").openings == 2
  expect summary_of("occco").openings == 1
}

test "a movement that goes back to closed starts the time for a reset again" {
  expect summary_of("occmcc").outcome == :unfinished(:closed)
  expect summary_of("occmccc").outcome == :restored_automatically
}

test "one closing that isn't automatic is enough, even after a lockout" {
  expect summary_of("ooooccc").outcome == :restored
  expect summary_of("oooococcc").outcome == :restored
  expect summary_of("ocoooooccc").outcome == :restored
}

test "a breaker is open for good only after the window of its latest opening" {
  expect summary_of("oooo").outcome == :unfinished(:open)
  expect summary_of("ooooo").outcome == :stayed_open
  expect summary_of("ocoooo").outcome == :unfinished(:open)
  expect summary_of("ocooooo").outcome == :locked_out
  expect summary_of("ocooomo").outcome == :locked_out
}

test "only a movement that's still stalled is the outcome" {
  expect summary_of("omm").outcome == :unfinished(:moving)
  expect summary_of("ommm").outcome == :stalled
  expect summary_of("ocmmm").outcome == :stalled
  expect summary_of("ommmom").outcome == :unfinished(:moving)
}

test "a breaker is seen open from each opening to its closing, or else to the trip's last scan" {
  expect summary_of("o").seen_open == 0s
  expect summary_of("omcmomc").seen_open == 4s
  expect summary_of("ocmm").seen_open == 1s
  expect summary_of("ocomm").seen_open == 3s
  expect summary_of("oo???").seen_open == 1s
}

test "a trip ends before a doubtful reading or a gap, and says so unless it had held" {
  expect summary_of("occ?cccc")
    is Summary { outcome: :unfinished(:closed), interruption: some(:doubt(:unreliable)), .. }
  expect summary_of("oooo!?o", is_gap_next: true)
    is Summary { outcome: :unfinished(:open), interruption: some(:doubt(:contradictory)), .. }
  expect summary_of("occ", is_gap_next: true).interruption == :gap
  expect summary_of("occc", is_gap_next: true).interruption is none
  expect summary_of("occc?").interruption is none
  expect summary_of("occ").interruption is none
}
