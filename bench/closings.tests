test "each mix has the fates that were drawn for it" {
  var rng = random.new(1)
  expect time_closing(edit rng, each(1, 200), mixes[each(0..mixes.size)]) succeeds
}

test "the capacity is optional, and has to be in range" {
  expect parse_capacity([]) == 100_000 and parse_capacity([50]) == 50
  expect parse_capacity([0]) is none and parse_capacity([none]) is none
}
