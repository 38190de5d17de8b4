// Why a table can store a hash, or half of one, in place of a number.

part of hashes

// So no two numbers have the same hash.
pub proof fn number_comes_back(number: u32) {
  claim number_of(of(number)) == number

  folded = fold(number)
  mixed = folded *% first_factor
  folds_back(number)
  inverses_undo(folded)
  inverses_undo(fold(mixed))
}

pub proof fn hash_comes_back(hash: Hash) {
  claim of(number_of(hash)) == hash

  folded = hash *% second_inverse
  folds_back(folded)
  inverses_undo(hash)
  inverses_undo(fold(folded))
}

proof fn folds_back(bits: u32) { claim fold(fold(bits)) == bits }

proof fn inverses_undo(bits: u32) {
  claim (bits *% first_factor) *% first_inverse == bits
  claim (bits *% first_inverse) *% first_factor == bits
  claim (bits *% second_factor) *% second_inverse == bits
  claim (bits *% second_inverse) *% second_factor == bits
}

pub proof fn comes_back_from_home(hash: Hash, homes: Int) {
  require homes_for_half <= homes <= 1 << 32
  claim from_home(u32(home(hash, homes)), span(homes), low_half(hash)) == hash

  slot = home(hash, homes)
  known = span(homes)
  width = Int(known.whole) * (1 << 32) + Int(known.fraction)
  starts_at_or_before(hash, homes, slot, width)
  starts_within_a_half(hash, homes, slot, width)
}

// What a slot stores, with its home, tells its hash from every other.
pub proof fn are_told_apart(a: Hash, b: Hash, homes: Int) {
  require 1 <= homes <= 1 << 32, home(a, homes) == home(b, homes), low_half(a) == low_half(b)
  require homes >= homes_for_half or high_half(a) == high_half(b)
  claim a == b
}

proof fn starts_at_or_before(hash: Int, homes: Int, slot: Int, width: Int) {
  require 0 <= slot < homes, width * homes <= 1 << 64, slot * (1 << 32) <= hash * homes
  claim slot * width <= hash * (1 << 32)

  mul_monotonic(width * homes, 1 << 64, slot)
}

proof fn starts_within_a_half(hash: Int, homes: Int, slot: Int, width: Int) {
  require homes_for_half <= homes <= 1 << 32, 0 <= slot < homes
  require 1 << 64 < width * homes + homes, hash * homes < (slot + 1) * (1 << 32)
  claim (hash - (1 << 16)) * (1 << 32) < slot * width

  mul_monotonic(1 << 64, width * homes + homes, slot)
}
