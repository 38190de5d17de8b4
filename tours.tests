type SmallCount = Int where 0 <= it <= 2_000

fn Tour.slots(self) -> List<Int> {
  var slots = List<Int>()
  for leg in 0..@legs() {
    for slot in @slots_in(leg) { slots.push(slot) }
  }

  slots
}

test "a tour goes to every slot once" (count: SmallCount, seed: Seed) {
  slots = Tour(count, seed).slots()
  expect slots.size >= count and slots.sorted() == List.filled_by(slots.size, i => i)
}

test "the largest table's tour doesn't go far out of its way" {
  expect 1 << 32 < Tour((1 << 32) + 254, 0).legs() * leg_size < 1 << 33
}

// A table this large wouldn't fit in a test. Each sixteenth should get about 400 of the slots.
test "the ends of the largest table's tour are spread over all of it" (seed: Seed) {
  tour = Tour((1 << 32) + 254, seed)
  var counts = List.filled(16, 0)
  for leg in 0..50 {
    for slot in tour.slots_in(leg)[..] + tour.slots_in(tour.legs() - 1 - leg) {
      counts[slot * 16 / (tour.legs() * leg_size)] += 1
    }
  }

  expect counts.all(count => 280 < count < 520)
}
