type ManyHomes = Int where homes_for_half <= it <= 1 << 32

test "a number comes back from its hash" (number: u32) {
  hash = of(number)
  expect number_of(hash) == number
  expect from_halves(high_half(hash), low_half(hash)) == hash
}

test "a hash comes back from its home and its low half" (hash: Hash, homes: ManyHomes) {
  expect from_home(u32(home(hash, homes)), span(homes), low_half(hash)) == hash
}

// A slip in rounding would only show at the ends of a home's range of hashes.
test "the first and last hash of a home come back" {
  homes = each(65_536, 65_537, 65_538, 100_000, 131_071, 1 << 31, (1 << 32) - 1, 1 << 32)
  for part in 0..=65_536 {
    slot = (homes - 1) * part / 65_536
    first = Hash((i128(slot) * (1 << 32) + homes - 1) / homes)
    last = Hash((i128(slot + 1) * (1 << 32) - 1) / homes)
    for hash in [first, last] {
      expect home(hash, homes) == slot and from_home(u32(slot), span(homes), low_half(hash)) == hash
    }
  }
}
