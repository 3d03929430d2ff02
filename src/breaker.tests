import ./helpers { reading_named, second, short_timing }

// Takes a letter for each second's reading.
fn events(letters: Str) -> List<Event> {
  first = reading_named(letters[0])
  var breaker = Breaker(first, second(0)), found = List<Event>()
  if first_event(first) is some(event) { found.push(event) }
  for n in 1..letters.size {
    observed = breaker.observe(reading_named(letters[n]), second(n - 1), second(n), short_timing)
    if observed is some(event) { found.push(event) }
    if breaker.check_stall(second(n), short_timing.stall_limit) is some(event) { found.push(event) }
  }

  found
}

test "an opening, whether or not a scan caught the movement" {
  expect events("ccmoo") == [:moving(:closed), :opened]
  expect events("co") == [:opened]
}

test "a closing is a reclosure up to the end of the window" {
  expect events("coooc") == [:opened, :reclosed(3s)]
  expect events("cooooc") == [:opened, :closed]
  expect events("cococ") == [:opened, :reclosed(1s), :opened, :reclosed(1s)]
  expect events("oc") == [:closed]
}

test "a failed attempt to close doesn't start the window again" {
  expect events("comooc") == [:opened, :moving(:open), :returned(:open), :closed]
}

test "a stall is reported once, and the movement may still finish" {
  expect events("cmmo") == [:moving(:closed), :opened]
  expect events("cmmmmmo") == [:moving(:closed), :stalled(2s), :opened]
  expect events("mmmc") == [:moving(none), :stalled(2s), :settled(:closed)]
}

test "nothing is pieced together across a doubtful reading" {
  closed_at_first = Sighting { state: :closed, time: second(0) }
  expect events("c?o") == [:lost(:unreliable), :regained(:open, closed_at_first)]
  expect events("c!?mo") == [
    :lost(:contradictory),
    :lost(:unreliable),
    :regained(:moving, closed_at_first),
    :settled(:open),
  ]
  expect events("co?oc").last() == :closed
  expect not events("cmm?mm").any(event => event is :stalled(_))
}

test "the time of an opening is never taken for the time that a breaker was last seen" {
  open_at_3 = Sighting { state: :open, time: second(3) }
  expect events("cooo??c") == [:opened, :lost(:unreliable), :regained(:closed, open_at_3)]
  expect events("c?cooc").last() == :reclosed(2s)
}
