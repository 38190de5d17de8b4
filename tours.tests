type SmallCount = Int where 0 <= it <= 2_000

fn Tour.slots(self) -> List<Int> {
  var slots = List<Int>()
  for leg in 0..@legs() {
    for slot in @slots_in(leg) { slots.push(slot) }
  }

  slots
}

test "a tour goes to every slot once" (count: SmallCount, seed: Seed) {
  slots = Tour(count, seed).slots()
  expect slots.size >= count and slots.sorted() == List.filled_by(slots.size, i => i)
}

test "the largest table's tour doesn't go far out of its way" {
  expect 1 << 32 < Tour((1 << 32) + 254, 0).legs() * leg_size < 1 << 33
}
