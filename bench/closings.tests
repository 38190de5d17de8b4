test "each mix has the fates that were drawn for it" {
  var rng = random.new(1)
  expect time_closing(edit rng, each(1, 200), mixes[each(0..mixes.size)]) succeeds
}
