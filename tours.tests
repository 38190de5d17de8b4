type SmallCount = Int where 0 <= it <= 2_000

test "a tour goes to every slot once" (count: SmallCount) {
  tour = Tour(count)
  var slots = List<Int>(), slot: Size = 0
  for _ in 0..tour.length {
    slots.push(slot)
    slot = tour.next(slot)
  }

  expect tour.length >= count and slots.sorted() == List.filled_by(tour.length, i => i)
}

test "the largest table's tour doesn't go far out of its way" {
  expect 1 << 32 < Tour((1 << 32) + 254).length < 1 << 33
}
