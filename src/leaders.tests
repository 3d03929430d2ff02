// Takes the breakers that began a trip in each scan, and returns those that are first and next.
// Every scan has the same time.
fn places(scans: [List<Size>]) -> (List<Size>, List<Size>) {
  var leaders = Leaders()
  for breakers in scans {
    leaders.add(breakers.map(breaker => Start {
      breaker,
      time: Moment.epoch(),
      follows_gap: false,
      is_order_unknown: breakers.size > 1,
    }))
  }

  (leaders.first.map(start => start.breaker), leaders.next.map(start => start.breaker))
}

test "the next trip is the earliest of another breaker" {
  expect places([[], []]) == ([], [])
  expect places([[], [2], [2]]) == ([2], [])
  expect places([[2], [], [2], [1], [0]]) == ([2], [1])
}

test "trips that began in the same scan share their place" {
  expect places([[0, 1, 2], [3, 4]]) == ([0, 1, 2], [])
  expect places([[2], [0, 1], [3, 4]]) == ([2], [0, 1])
}

test "another trip of the first breaker doesn't share the next place" {
  expect places([[1], [0, 1]]) == ([1], [0])
  expect places([[1], [0, 1, 2]]) == ([1], [0, 2])
}
