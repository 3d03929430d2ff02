import ./breaker { Event }

fn new_log() -> TripLog { TripLog(3, Limits { reset: 2s, reclose_window: 3s }) }

fn TripLog.add_at(edit self, second: Int, events: [(Size, Event)], follows_gap: Bool = false) {
  entries = events.map(((breaker, event)) => Entry { breaker, event })
  @add(Step { number: 2, after: @latest, time: Moment.from_seconds(second), follows_gap, entries })
}

fn TripLog.hand_out(edit self, sequel: Sequel) -> List<Summary> {
  var summaries = List<Summary>()
  while @next(sequel) is some(summary) { summaries.push(summary) }
  summaries
}

test "a trip that's over waits for one that began before it" {
  var log = new_log()
  log.add_at(1, [(2, :opened)])
  log.add_at(2, [(0, :opened)])
  log.add_at(3, [(0, :reclosed(1s))])
  log.add_at(5, [])
  log.add_at(6, [(0, :opened), (2, :closed)])
  expect log.hand_out(:unknown).is_empty()

  log.add_at(8, [])
  expect log.hand_out(:unknown).map(one => (one.start.breaker, one.outcome))
    == [(2, :restored), (0, :restored_automatically)]
  expect log.hand_out(:end).map(one => (one.start.breaker, one.openings)) == [(0, 1)]
}

test "the order is unknown just for trips that began in the same scan" {
  var log = new_log()
  log.add_at(1, [(1, :opened), (2, :moving(:closed))])
  log.add_at(1, [(0, :opened), (1, :reclosed(0s)), (2, :opened)])
  log.add_at(2, [(0, :lost(:unreliable)), (1, :opened)])
  expect log.hand_out(:end).map(one => (one.start.breaker, one.start.is_order_unknown))
    == [(1, false), (0, true), (2, true)]
}

test "a gap ends every trip, and a closing after it is in none" {
  var log = new_log()
  log.add_at(1, [(0, :opened), (1, :opened)])
  log.add_at(2, [(1, :reclosed(1s))])
  expect log.hand_out(:gap).map(one => one.interruption) == [:gap, :gap]

  log.add_at(4, [(0, :reclosed(3s)), (1, :opened)], follows_gap: true)
  expect log.hand_out(:end).map(one => (one.start.breaker, one.start.follows_gap, one.openings))
    == [(1, true, 1)]
}
