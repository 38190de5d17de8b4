// That a hash can be undone, and that it spreads numbers well.
import ./checks/helpers { still }
import ./homes { home_of }
import ./radar { Capacity, ContactNumber, Table }

type ManyHomes = Int where homes_for_half <= it <= 1 << 32

test "a number comes back from its hash" (number: u32) {
  hash = of(number)
  expect number_of(hash) == number
  expect from_halves(high_half(hash), low_half(hash)) == hash
}

test "a hash comes back from its home and its low half" (hash: Hash, homes: ManyHomes) {
  expect from_home(u32(home(hash, homes)), span(homes), low_half(hash)) == hash
}

// A slip in rounding would only show at the ends of a home's range of hashes.
test "the first and last hash of a home come back" {
  homes = each(65_536, 65_537, 65_538, 100_000, 131_071, 1 << 31, (1 << 32) - 1, 1 << 32)
  for part in 0..=65_536 {
    slot = (homes - 1) * part / 65_536
    first = Hash((i128(slot) * (1 << 32) + homes - 1) / homes)
    last = Hash((i128(slot + 1) * (1 << 32) - 1) / homes)
    for hash in [first, last] {
      expect home(hash, homes) == slot and from_home(u32(slot), span(homes), low_half(hash)) == hash
    }
  }
}

test "every number has a home in the table" (number: ContactNumber, capacity: Capacity) {
  expect home_of(number, capacity) < capacity
}

// With random homes at 90% load, the mean distance is about 4.5.
test "numbers that go up in even steps are spread like random ones" {
  step = each(1, 2, 10, 256, 1000, 1024, 4181, 10_946, 28_657, 32_768, 46_368)
  var table = Table(100_000)
  for i in 0..90_000 { _ = table.insert(ContactNumber(i * step), still) }
  expect table.distances().mean < 5.5 and table.distances().greatest < 128
}

// These are the worst that a search of thousands of steps found. README.md warns of them.
test "steps that the hash spreads badly still fit easily" {
  step = each(ContactNumber(65_535), 131_070, 262_140)
  var table = Table(100_000)
  for i in 0..90_000 { expect table.insert(ContactNumber(i) *% step, still) is none }

  expect table.distances().mean < 22.0 and table.distances().greatest < 128
}
