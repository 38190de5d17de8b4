test "a search that runs to the greatest distance doesn't find an entry that has gone" {
  var slots = Slots(300, 0)
  for distance in 0..=max_distance {
    slots.fill(distance, distance, Hash(distance), distance, just_heard)
  }

  expect slots.find(max_distance) == max_distance

  // No entry of this home can be in the next slot, whatever that slot still holds.
  slots.lows[max_distance + 1] = 1_000
  expect slots.find(1_000) is none
}
