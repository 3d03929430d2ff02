const last_ms = 253_402_300_799_999

type Milliseconds = Int where 0 <= it <= last_ms

fn expect_library_text(edit stamper: Stamper, ms: Int) {
  moment = Moment.from_ms(ms)
  expect stamper.stamp(moment).text() == time.format_ms(moment)
}

test "the ends of the range, and both ways across midnight" {
  var stamper = Stamper()
  for ms in [0, ms_per_day - 1, ms_per_day, ms_per_day - 1, last_ms, last_ms - ms_per_day, 1] {
    expect_library_text(edit stamper, ms)
  }
}

test "any times in any order get the library's text" (starts: List<Milliseconds>, step: u32) {
  var stamper = Stamper()
  for start in starts {
    expect_library_text(edit stamper, start)
    expect_library_text(edit stamper, max(start - Int(step) % ms_per_day, 0))
  }
}
