// The steps of a closing's pass, which goes through the slots in order and drops some of their
// entries. Searches only work again once it has reached the end.

part of slots

// Drops an entry, and leaves its slot as part of the hole that starts at first_free.
pub inline fn Slots.vacate(edit self, slot: Size, first_free: ProofOnly<Size>) {
  spec was_valid = (old self).is_valid_around(first_free, slot)
  require slot < @marks.size and @marks[slot] != marks.empty
  claim @homes == old @homes
  claim if was_valid {
    @has_passed(old self, slot) and @is_valid_around(first_free, slot + 1)
  }

  claim if was_valid { @slot_of((old @whole_hashes)[slot]) is none }
  claim if was_valid { marks.occupied(@marks) == marks.occupied(old @marks) - 1 }

  @marks[slot] = marks.empty
}

// Gives an entry a new item and age, and moves it back to its home or to first_free, whichever is
// later. The slots from first_free up to it have to be empty. Returns its new slot.
pub inline fn Slots.settle(edit self, slot: Size, first_free: Size, item: Item, age: Age) -> Size {
  spec was_valid = (old self).is_valid_around(first_free, slot)
  spec hash = (old @whole_hashes)[slot]
  require first_free <= slot < @marks.size and @marks[slot] != marks.empty
  claim @homes == old @homes and result <= slot
  claim if was_valid {
    @has_passed(old self, slot) and @is_valid_around(result + 1, slot + 1)
  }

  claim if was_valid {
    identical(@item_for(hash), some(item)) and @age_for(hash) == age
  }

  claim if was_valid { marks.occupied(@marks) == marks.occupied(old @marks) }

  distance = Int(@marks[slot]) - 1
  to = max(slot - distance, first_free)
  @marks[slot] = marks.empty
  @marks[to] = marks.at_distance(distance - (slot - to))
  @lows[to] = @lows[slot]
  if stores_highs(@homes) { @highs[to] = @highs[slot] }
  @items[to] = item
  @ages[to] = age
  @whole_hashes = proof_only(@whole_hashes.with_item_at(to, @whole_hashes[slot]))

  // The entry is now at home, or else it's just after one whose home is no later.
  prove if was_valid { @is_in_order_before(to + 1) }
  to
}
