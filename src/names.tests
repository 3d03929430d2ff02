test "a name is added just when it's new, in whatever order they come" (numbers: List<u8>) {
  given = each(numbers, numbers.sorted()).map(number => "B{number % 20}")
  var gatherer = Gatherer(), distinct = List<Text>()
  for name in given {
    expect gatherer.add(name) == not distinct.has(name)
    distinct.push_unique(name)
  }

  names = gatherer.finish()
  expect List.filled_by(names.count(), breaker => "{names.at(breaker)}") == distinct
  expect names.longest == (distinct.map(name => name.size).max() else 0)
}
