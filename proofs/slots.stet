// Why a search is exact, and why an insertion or a removal keeps the slots valid.

part of slots

proof fn Slots.matches_are_exact(self, hash: Hash) {
  require @is_valid()

  spec home = hashes.home(hash, @homes)
  claim every slot in home..@marks.size {
    if @matches(slot, hash, home) { @holds(slot, hash) }
  } by {
    // The mark shows that the entry has this home.
    hashes.are_told_apart(@whole_hashes[slot], hash, @homes)
  }
}

proof fn Slots.finds_at(self, slot: Int, hash: Hash) {
  require @has_no_doubles(), @holds(slot, hash)
  claim @slot_of(hash) == slot
}

pub proof fn Slots.after_insertion(
  self,
  before: Slots<Item>,
  pushed: Slots<Item>,
  slot: Int,
  gap: Int,
  hash: Hash,
  item: Item,
  age: Age,
) {
  spec home = hashes.home(hash, @homes)

  require before.homes == @homes, pushed.homes == @homes
  require before.is_valid(), before.slot_of(hash) is none
  require home <= slot <= gap < @marks.size - row_size, before.marks[slot] <= slot - home
  require every passed in home..slot { before.marks[passed] > passed - home }
  require before.marks[gap] == marks.empty, marks.can_move(before.marks, slot, gap)
  require pushed.has_pushed(before, slot, gap)
  require @has_filled(pushed, slot, hash, item, age), @marks[slot] == slot - home + 1

  claim @has_added(before, hash, item, age)

  prove every at in 0..@marks.size {
    if at != slot {
      @marks[at] == if slot < at <= gap { before.marks[at - 1] + 1 } else { before.marks[at] }
    }
  }

  prove every at in 0..@marks.size {
    if at != slot and @marks[at] != marks.empty {
      @has_entry_of(before, if slot < at <= gap { at - 1 } else { at }, at)
    }
  }

  // These and the order are the four parts of being valid.
  prove @has_true_distances()
  prove @has_true_halves()
  prove @has_no_doubles()

  // The new entry is after those with its home or an earlier one, and before the rest.
  prove @is_in_order()

  // The gap is the only slot that has been filled.
  marks.one_more_occupied(before.marks, @marks, gap)

  prove every other: Hash { other == hash or @agrees_on(before, other) } by {
    if before.slot_of(other) is some(at) {
      @finds_at(if slot <= at < gap { at + 1 } else { at }, other)
    }
  }
}

pub proof fn Slots.after_removal(self, before: Slots<Item>, slot: Int, hash: Hash) {
  require before.homes == @homes, before.is_valid(), before.holds(slot, hash)

  spec end = marks.first_settled(before.marks, slot + 1) - 1

  require @has_pulled(before, slot, end, marks.empty)

  claim @is_valid()
  claim marks.occupied(@marks) == marks.occupied(before.marks) - 1
  claim @slot_of(hash) is none
  claim every other: Hash { other == hash or @agrees_on(before, other) }

  prove every at in 0..@marks.size {
    @marks[at]
      == if slot <= at < end {
        before.marks[at + 1] - 1
      } else if at == end {
        0
      } else {
        before.marks[at]
      }
  }

  prove every at in 0..@marks.size {
    if @marks[at] != marks.empty {
      @has_entry_of(before, if slot <= at < end { at + 1 } else { at }, at)
    }
  }

  prove @has_true_distances()
  prove @has_true_halves()
  prove @has_no_doubles()

  // The shift stopped where no later entry could have come closer to home.
  prove @is_in_order()

  marks.one_more_occupied(@marks, before.marks, end)
  prove every other: Hash { other == hash or @agrees_on(before, other) } by {
    if before.slot_of(other) is some(at) and other != hash {
      @finds_at(if slot < at <= end { at - 1 } else { at }, other)
    }
  }
}

pub proof fn Slots.before_pass(self) {
  require @is_valid()
  claim @is_valid_around(0, 0)
  claim every slot, mark in @marks { mark == marks.empty or @slot_of(@whole_hashes[slot]) == slot }
}

pub proof fn Slots.after_pass(self, first_free: Int) {
  require @is_valid_around(first_free, @marks.size)
  claim @is_valid()
}

// Changing the items in place moves no entry.
pub proof fn Slots.after_edit(self, before: Slots<Item>) {
  require before.is_valid(),
    @homes == before.homes,
    @marks == before.marks,
    @whole_hashes == before.whole_hashes
  require @lows == before.lows, @highs == before.highs
  claim @is_valid()
  claim every hash: Hash { @slot_of(hash) == before.slot_of(hash) }
}

// `slot` is where an entry with this home would go.
pub proof fn Slots.crowded_if_stuck(self, home: Int, slot: Int) {
  require @is_valid(), 0 <= home < @homes, home <= slot <= home + max_distance + 1
  require @marks[slot] <= slot - home, every passed in home..slot { @marks[passed] > passed - home }
  claim if slot - home > max_distance { @is_crowded_around(home) } by {
    @crowded_up_to(home, home + max_distance)
  }

  claim every stuck in slot..@marks.size {
    if @marks[stuck] == max_distance + 1 and marks.can_move(@marks, slot, stuck) {
      @is_crowded_around(home)
    }
  } by {
    @crowded_up_to(home, stuck)
  }
}

// The stretch goes from the start of the run to the home of the entry that can't move.
proof fn Slots.crowded_up_to(self, home: Int, stuck: Int) {
  require @is_valid(), 0 <= home, home + max_distance <= stuck < @marks.size
  require @marks[stuck] == max_distance + 1,
    every slot in home..stuck { @marks[slot] != marks.empty }
  claim @is_crowded_around(home)

  first = @run_start(home)
  prove @fills_its_reach(first, stuck - max_distance)
}

// The nearest entry that's at home, at or before this slot.
spec fn Slots.run_start(self, slot: Int) -> Int {
  require @is_valid(), 0 <= slot < @marks.size, @marks[slot] != marks.empty
  claim 0 <= result <= slot and @marks[result] == 1
  claim every at in result..=slot { @marks[at] != marks.empty }

  if @marks[slot] == 1 { slot } else { @run_start(slot - 1) }
}

pub proof fn Slots.not_crowded_if_free(self, home: Int, slot: Int, gap: Int) {
  require @is_valid(), 0 <= home <= slot <= gap < @marks.size, slot - home <= max_distance
  require @marks[slot] <= slot - home, @marks[gap] == marks.empty, marks.can_move(@marks, slot, gap)
  claim not @is_crowded_around(home)
}

// Whether a new entry with this home would be stopped by the one in `stuck`, even once the one in
// `leaving` had been removed.
spec fn Slots.is_stuck_at(self, leaving: Int, home: Int, stuck: Int) -> Bool {
  0 <= leaving
    and 0 <= home
    and home + max_distance <= stuck < @marks.size
    and @marks[stuck] == max_distance + 1
    and (every slot in home..stuck { @marks[slot] != marks.empty })
    and (leaving > stuck or any slot in leaving + 1..=home { @marks[slot] <= 1 })
}

// The entry that stops it is the last one in the full stretch.
proof fn Slots.stuck_if_crowded(self, leaving: Int, home: Int) {
  require @is_valid(),
    0 <= home < @homes,
    0 <= leaving < @marks.size,
    @marks[leaving] != marks.empty
  claim if @is_crowded_apart_from(@home_at(leaving), home) {
    any stuck in home..@marks.size { @is_stuck_at(leaving, home, stuck) }
  }
}

proof fn Slots.crowded_apart_up_to(self, leaving: Int, home: Int, stuck: Int) {
  require @is_valid(), @is_stuck_at(leaving, home, stuck)
  require leaving < @marks.size, @marks[leaving] != marks.empty
  claim @is_crowded_apart_from(@home_at(leaving), home)

  first = @run_start(home)
  prove @fills_its_reach(first, stuck - max_distance)
  prove not (first <= @home_at(leaving) <= stuck - max_distance)
}

// A removal frees a slot in each full stretch that its entry's home is in, and changes no other.
pub proof fn Slots.crowded_after_removal(self, before: Slots<Item>, slot: Int) {
  require before.homes == @homes, before.is_valid(), @is_valid()
  require 0 <= slot < @marks.size, before.marks[slot] != marks.empty

  spec end = marks.first_settled(before.marks, slot + 1) - 1
  spec leaving = before.home_at(slot)

  require @has_pulled(before, slot, end, marks.empty)

  claim every home in 0..@homes {
    @is_crowded_around(home) == before.is_crowded_apart_from(leaving, home)
  }

  prove every first in 0..@homes {
    every last in first..@homes {
      @fills_its_reach(first, last)
        == (before.fills_its_reach(first, last) and not (first <= leaving <= last))
    }
  } by {
    @stretch_after_removal(before, slot, first, last)
  }
}

proof fn Slots.stretch_after_removal(self, before: Slots<Item>, slot: Int, first: Int, last: Int) {
  require before.homes == @homes, before.is_valid(), @is_valid(), 0 <= first <= last < @homes
  require 0 <= slot < @marks.size, before.marks[slot] != marks.empty

  spec end = marks.first_settled(before.marks, slot + 1) - 1
  spec was_full = before.fills_its_reach(first, last)

  require @has_pulled(before, slot, end, marks.empty)

  claim @fills_its_reach(first, last) == (was_full and not (first <= before.home_at(slot) <= last))

  // A full stretch starts with an entry that's at home, and ends with one that can't move.
  prove if @fills_its_reach(first, last) { @marks[last + max_distance] == max_distance + 1 }
  prove if was_full { before.marks[first] == 1 }

  // So if it's full afterward, the shift was all before it or all after it.
  prove if @fills_its_reach(first, last) { end < first or slot > last + max_distance }
}

pub proof fn Slots.is_only_number_at(self, slot: Int, number: u32) {
  require @is_valid(), 0 <= slot < @marks.size, @marks[slot] != marks.empty
  require number == hashes.number_of(@whole_hashes[slot])
  claim every other: u32 { (@slot_of(hashes.of(other)) == slot) == (other == number) } by {
    hashes.number_comes_back(other)
    hashes.hash_comes_back(@whole_hashes[slot])
  }
}

spec fn Slots.has_same_hashes(self, other: Slots<Item>) -> Bool {
  @homes == other.homes
    and @is_valid()
    and other.is_valid()
    and every hash: Hash { (@slot_of(hash) is none) == (other.slot_of(hash) is none) }
}

pub proof fn Slots.has_marks_of(self, other: Slots<Item>, end: Int) {
  require @has_same_hashes(other), 0 <= end <= @marks.size
  claim every slot in 0..end { @marks[slot] == other.marks[slot] }

  if end > 0 {
    @has_marks_of(other, end - 1)
    @is_no_further(other, end - 1)
    other.is_no_further(self, end - 1)
  }
}

// Otherwise the other table would have one slot too few for the entries that share this one's home.
proof fn Slots.is_no_further(self, other: Slots<Item>, slot: Int) {
  require @has_same_hashes(other), 0 <= slot < @marks.size
  require every earlier in 0..slot { @marks[earlier] == other.marks[earlier] }
  claim @marks[slot] <= other.marks[slot]

  if @marks[slot] > other.marks[slot] {
    first = @first_with_home_of(slot)

    // The other table has to fit all of those in before this slot.
    prove every at in first..=slot { first <= (other.slot_of(@whole_hashes[at]) else -1) < slot }

    pigeonhole_in_range(
      @whole_hashes[first..=slot],
      hash => other.slot_of(hash) else -1,
      first,
      slot,
    )
  }
}

// The entries that share a home are next to each other, and this is where they start.
spec fn Slots.first_with_home_of(self, slot: Int) -> Int {
  require @is_valid(), 0 <= slot < @marks.size, @marks[slot] != marks.empty
  claim 0 <= result <= slot
  claim every at in 0..=slot {
    (at >= result) == (@marks[at] != marks.empty and at - @marks[at] == slot - @marks[slot])
  }

  if @marks[slot] > 1 and @marks[slot - 1] == @marks[slot] - 1 {
    @first_with_home_of(slot - 1)
  } else {
    slot
  }
}
