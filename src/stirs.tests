import ./helpers { reading_named }

// Takes a letter for a breaker's reading in each scan.
fn extent_of(letters: Str) -> Extent? {
  var stirs = Stirs()
  for index, letter in letters.bytes { stirs.note(reading_named(letter), index + 1) }
  stirs.extent
}

test "a breaker stirs where it leaves closed, or is moving when it's first seen" {
  expect extent_of(each("cm", "co", "cmo", "cm?m", "?m")) == Extent { earliest: 2, latest: 2 }
  expect extent_of("c?xo") == Extent { earliest: 4, latest: 4 }
  expect extent_of("mcmcco") == Extent { earliest: 1, latest: 6 }
}

test "a spare, a closing and a doubtful reading aren't stirs" {
  expect extent_of(each("o", "?o", "omc", "o?m", "c?c", "cx")) is none
}
