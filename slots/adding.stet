// Adds an entry, and looks ahead to see whether a renumbered one would fit.

part of slots

// Stores an entry whose hash isn't in the slots yet. Returns false if that would leave some entry
// too far from home.
pub inline fn Slots.add(edit self, hash: Hash, item: Item, age: Age) -> Bool {
  spec before = old self
  spec is_new = before.is_valid() and before.slot_of(hash) is none
  require marks.has_backstop(@marks)
  claim @homes == before.homes and (result or identical(self, before))
  claim if is_new {
    result == not before.is_crowded_around(hashes.home(hash, @homes))
  }

  claim if is_new and result { @has_added(before, hash, item, age) }

  // Every reason to refuse is ruled out before anything moves.
  home = hashes.home(hash, @homes)
  slot = marks.find_closer(@marks, home)
  proof if is_new { @crowded_if_stuck(home, slot) }
  if slot - home > max_distance { return false }

  // Looking from home finds the same gap, and needn't wait for the slot. But it also stops at
  // entries before the slot, which won't move and so can't overflow.
  gap = marks.find_gap(@marks, home) else marks.find_gap(@marks, slot) else return false
  proof if is_new { @not_crowded_if_free(home, slot, gap) }

  // The first entry that's closer to home than this one would be, and the rest of its run, are
  // displaced by one slot.
  @shift_forward(slot, gap)
  spec pushed = self
  @fill(slot, slot - home, hash, item, age)
  proof if is_new { @after_insertion(before, pushed, slot, gap, hash, item, age) }
  true
}

pub inline fn Slots.fill(edit self, slot: Size, distance: Int, hash: Hash, item: Item, age: Age) {
  require slot < @marks.size, 0 <= distance <= max_distance
  claim @homes == old @homes and @has_filled(old self, slot, hash, item, age)
  claim @marks[slot] == distance + 1

  @marks[slot] = marks.at_distance(distance)
  @lows[slot] = hashes.low_half(hash)
  if stores_highs(@homes) { @highs[slot] = hashes.high_half(hash) }
  @items[slot] = item
  @ages[slot] = age
  @whole_hashes = proof_only(@whole_hashes.with_item_at(slot, hash))
}

// Whether an entry with this home could be added with no distance overflowing, once the one in
// `leaving` had been removed.
pub inline fn Slots.fits_without(self, leaving: Size, home: Size) -> Bool {
  require leaving < @marks.size, home < @homes
  require marks.has_backstop(@marks)
  spec has_entry = @is_valid() and @marks[leaving] != marks.empty
  claim if has_entry {
    result == not @is_crowded_apart_from(@home_at(leaving), home)
  }

  proof if has_entry { @stuck_if_crowded(leaving, home) }

  // Only an entry that's as far from home as it can be is ever in the way, and there's seldom one.
  if marks.find_gap(@marks, home) is not none { return true }

  // Removing an earlier entry is enough if the shift that follows gets as far as this home.
  if leaving < home and @marks[leaving + 1..=home].all(mark => marks.is_at_least(mark, 1)) {
    return true
  }

  // Otherwise a slot has to be free before the first such entry whose home is no earlier.
  var slot = home
  while slot != leaving and @marks[slot] != marks.empty {
    invariant home <= slot <= marks.backstop(@marks) and not (home <= leaving < slot)
    invariant every passed in home..slot {
      @marks[passed] != marks.empty
        and (passed < home + max_distance or @marks[passed] <= max_distance)
    }

    decreases @marks.size - slot

    if slot - home >= max_distance and marks.is_at_least(@marks[slot], max_distance) {
      proof if has_entry { @crowded_apart_up_to(leaving, home, slot) }
      return false
    }

    slot += 1
  }

  true
}
