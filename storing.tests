// How entries are displaced, found and shifted back, and when a distance would overflow: worked
// cases, and then drawn comparisons with a plain list.
import random
import ./checks/helpers { draw_one }
import ./hashes
import ./homes { draw_crowd, numbers_at }
import ./marks
import ./pair { Pair }
import ./radar { Capacity, ContactNumber, marks_of }

test "an entry that's closer to home is displaced, and a failed search stops at it" {
  first = numbers_at(3, 10, 3)
  second = numbers_at(4, 10, 1)
  var pair = Pair(10)
  pair.fill([first[0], second[0], first[1]])
  expect [3, 4, 5].map(slot => pair.number_at(slot)) == [first[0], first[1], second[0]]
  expect marks_of(pair.table)[3..7] == [1, 2, 2, 0]
  expect marks.find_closer(marks_of(pair.table), 3) == 5 and pair.table.get(first[2]) is none
}

test "the 256th contact with one home is refused, even at the end of the table" {
  capacity = each(300, 100_000)
  crowd = numbers_at(each(0, capacity - 1), capacity, 256)
  var pair = Pair(capacity)
  pair.fill(crowd[..255])
  expect pair.insert(crowd[255]) == :distance_overflow
  expect pair.insert(crowd[254]) is none
  pair.look_up(crowd[255])
  pair.remove(crowd[255])
  pair.compare()
}

test "an insertion is refused if it would push another entry too far" {
  neighbours = numbers_at(9, 300, 2)
  var pair = Pair(300)
  pair.fill(numbers_at(10, 300, 255))
  pair.fill(neighbours[..1])
  expect pair.insert(neighbours[1]) == :distance_overflow

  // The entry that's furthest from home is no obstacle to one that goes after it.
  pair.fill(numbers_at(11, 300, 1))
  pair.compare()
}

test "a table that's both full and crowded says that it's full" {
  crowd = numbers_at(0, 255, 256)
  var pair = Pair(255)
  pair.fill(crowd[..255])
  expect pair.insert(crowd[255]) == :full
}

test "a removal shifts the following entries back, but none that's at home" {
  crowd = numbers_at(3, 10, 3)
  settled = numbers_at(6, 10, 1)
  var pair = Pair(10)
  pair.fill(crowd + settled)
  pair.remove(crowd[0])
  expect marks_of(pair.table)[3..8] == [1, 2, 0, 1, 0]
  pair.remove(crowd[0])
  pair.compare()
}

test "a removal lets in a contact that was refused" {
  capacity = each(255, 300, 100_000)
  crowd = numbers_at(capacity - 1, capacity, 256)
  var pair = Pair(capacity)
  pair.fill(crowd[..255])
  expect pair.insert(crowd[255]) is not none
  pair.remove(crowd[each(0, 100, 254)])
  expect pair.insert(crowd[255]) is none
  pair.compare()
}

// Searches and shifts take a row of slots at a time, so a run has to end at each place in a row.
test "runs of every length are shifted and searched, up to the last spare slot" {
  set_time_limit(120s)
  capacity = each(260, hashes.homes_for_half + 3)
  crowd = numbers_at(capacity - 1, capacity, 255)
  neighbours = numbers_at(capacity - 2, capacity, 2)
  var pair = Pair(capacity)
  pair.fill(neighbours[..1])
  for number in crowd {
    pair.look_up(number)
    pair.fill([number])
    _ = pair.insert(neighbours[1])
    pair.compare()
    pair.remove(neighbours[1])
    pair.remove(crowd[0])
    pair.compare()
    pair.fill(crowd[..1])
  }

  expect pair.table.distances().greatest == 254
}

// These are the smallest tables that store half of a hash, and the largest that stores all of it.
test "hashes that share a half aren't mixed up" {
  capacity = each(hashes.homes_for_half - 1, hashes.homes_for_half, hashes.homes_for_half + 1)
  var numbers = List<ContactNumber>()
  for high in [u16(0), 1, 2, 3, 0xfffe, 0xffff] {
    for low in [u16(0), 1, 0xffff] {
      numbers.push(hashes.number_of(hashes.from_halves(high, low)))
    }
  }

  var pair = Pair(capacity)
  for number in numbers {
    pair.look_up(number)
    pair.fill([number])
  }

  pair.compare()
  for number in numbers {
    pair.remove(number)
    for other in numbers { pair.look_up(other) }
  }
}

test "a small table tells apart hashes that share a home and a low half" {
  numbers = List.filled_by(40, high => hashes.number_of(hashes.from_halves(u16(high), 7)))
  var pair = Pair(100)
  pair.fill(numbers[1..])
  pair.look_up(numbers[0])
  pair.remove(numbers[1])
  pair.compare()
}

fn compare_when_crowded(edit rng: random.Rng, capacity: Capacity, numbers: [ContactNumber]) {
  var pair = Pair(capacity)
  for number in numbers[..320] { _ = pair.insert(number) }
  for step in 0..300 {
    number = draw_one(edit rng, numbers)
    if rng.below(4) == 0 { pair.remove(number) } else { _ = pair.insert(number) }
    pair.look_up(draw_one(edit rng, numbers))

    // Comparing reads every slot, so a large table is compared less often.
    if step % (if capacity < 1_000 { 10 } else { 100 }) == 0 { pair.compare() }
  }

  for number in numbers { pair.remove(number) }
  pair.compare()
}

test "a crowded table agrees with a plain list" (seed: u32) {
  capacity = 320
  var rng = random.new(seed)
  crowd = draw_crowd(edit rng, capacity, [4, 40, 200, capacity], [:start, :end])
  compare_when_crowded(edit rng, capacity, crowd)
}

test "a crowded table that stores half of each hash agrees with a plain list" (seed: u32) {
  set_time_limit(120s)
  var rng = random.new(seed)
  capacity = rng.between(hashes.homes_for_half, 70_000)
  crowd = draw_crowd(edit rng, capacity, [4, 40, 200, 320], [:near_start])
  compare_when_crowded(edit rng, capacity, crowd)
}

// The longest runs end next to the row that the shifts borrow.
test "a large table that's crowded into its spare slots agrees with a plain list" (seed: u32) {
  set_time_limit(120s)
  var rng = random.new(seed)
  capacity = rng.between(hashes.homes_for_half, 100_000)
  crowd = draw_crowd(edit rng, capacity, [1, 4, 40, 200], [:end])
  compare_when_crowded(edit rng, capacity, crowd)
}
