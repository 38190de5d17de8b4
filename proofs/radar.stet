// Turns what's proved about hashes and slots into facts about numbers and lookups.

part of radar

// A call that's about just one number gives it as both.
proof fn Table.keeps_all_but(self, before: Table, first: ContactNumber, second: ContactNumber) {
  require every hash: Hash {
    hash == hashes.of(first) or hash == hashes.of(second) or @slots.agrees_on(before.slots, hash)
  }

  claim every other: ContactNumber {
    other == first
      or other == second
      or (@get(other) == before.get(other) and @has_hearing_of(before, other))
  } by {
    // No other number has the hash of either.
    hashes.number_comes_back(first)
    hashes.number_comes_back(second)
  }
}

proof fn Table.has_hashes_of(self, other: Table) {
  require every number: ContactNumber { (@get(number) is none) == (other.get(number) is none) }
  claim every hash: Hash {
    (@slots.slot_of(hash) is none) == (other.slots.slot_of(hash) is none)
  } by {
    hashes.hash_comes_back(hash)
  }
}

internal proof fn Table.after_edit(self, before: Table, number: ContactNumber) {
  require @capacity == before.capacity,
    @slots.marks == before.slots.marks,
    @slots.whole_hashes == before.slots.whole_hashes
  require @slots.lows == before.slots.lows,
    @slots.highs == before.slots.highs,
    @slots.ages == before.slots.ages
  require every slot, contact in @slots.items {
    before.slots.holds(slot, hashes.of(number)) or contact == before.slots.items[slot]
  }

  claim every other: ContactNumber { other == number or @get(other) == before.get(other) }
  claim every any_number: ContactNumber { @has_hearing_of(before, any_number) }

  @slots.after_edit(before.slots)
  @keeps_all_but(before, number, number)
}
