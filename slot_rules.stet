// The terms that the claims about slots are written in. None of this is compiled.

part of slots

// What's true of the slots between one call of a table and the next.
pub spec fn Slots.is_valid(self) -> Bool {
  @has_true_distances() and @has_true_halves() and @is_in_order() and @has_no_doubles()
}

// What's true of them partway through a pass that has reached `next`, and has left a hole behind
// it. The entries before the hole are as early as they can be, and the rest are only in order.
pub spec fn Slots.is_valid_around(self, first_free: Int, next: Int) -> Bool {
  0 <= first_free <= next <= @marks.size
    and @has_true_distances()
    and @has_true_halves()
    and @has_no_doubles()
    and @has_rising_homes()
    and @is_in_order_before(first_free)
    and (first_free == 0 or @marks[first_free - 1] != marks.empty)
    and every slot in first_free..next { @marks[slot] == marks.empty }
}

spec fn Slots.has_true_distances(self) -> Bool {
  every slot, mark in @marks { mark == marks.empty or mark - 1 == slot - @home_at(slot) }
}

spec fn Slots.has_true_halves(self) -> Bool {
  every slot, mark in @marks {
    mark == marks.empty or @has_halves_of(slot, @whole_hashes[slot])
  }
}

spec fn Slots.is_in_order(self) -> Bool { @is_in_order_before(@marks.size) }

// Robin Hood's rule: an entry never lies past an empty slot, or past an entry with a later home.
spec fn Slots.is_in_order_before(self, end: Int) -> Bool {
  require end <= @marks.size

  every later in 0..end {
    every slot in 0..later { @marks[later] - @marks[slot] <= later - slot }
  }
}

spec fn Slots.has_rising_homes(self) -> Bool {
  every later in 0..@marks.size {
    every slot in 0..later {
      @marks[slot] == marks.empty or @marks[later] - @marks[slot] <= later - slot
    }
  }
}

spec fn Slots.has_no_doubles(self) -> Bool {
  every later in 0..@marks.size {
    every slot in 0..later {
      @marks[later] == marks.empty or not @holds(slot, @whole_hashes[later])
    }
  }
}

// The home of the hash that this slot's entry was stored with.
pub spec fn Slots.home_at(self, slot: Int) -> Int {
  require 0 <= slot < @marks.size

  hashes.home(@whole_hashes[slot], @homes)
}

pub spec fn Slots.holds(self, slot: Int, hash: Hash) -> Bool {
  0 <= slot < @marks.size and @marks[slot] != marks.empty and @whole_hashes[slot] == hash
}

// Where a search of every slot would find this hash.
pub spec fn Slots.slot_of(self, hash: Hash) -> Int? {
  opaque

  claim if result is some(slot) {
    @holds(slot, hash)
  } else {
    every slot in 0..@marks.size { not @holds(slot, hash) }
  }

  for slot in 0..@marks.size {
    invariant every earlier in 0..slot { not @holds(earlier, hash) }

    if @holds(slot, hash) { return slot }
  }

  none
}

pub spec fn Slots.item_for(self, hash: Hash) -> Item? {
  if @slot_of(hash) is some(slot) { @items[slot] } else { none }
}

pub spec fn Slots.age_for(self, hash: Hash) -> Age? {
  if @slot_of(hash) is some(slot) { @ages[slot] } else { none }
}

// Whether this hash has the same item and age in both, or is in neither.
pub spec fn Slots.agrees_on(self, earlier: Slots<Item>, hash: Hash) -> Bool {
  identical(@item_for(hash), earlier.item_for(hash)) and @age_for(hash) == earlier.age_for(hash)
}

// Whether the slots are valid, and have this entry as well as the earlier ones.
pub spec fn Slots.has_added(self, earlier: Slots<Item>, hash: Hash, item: Item, age: Age) -> Bool {
  @is_valid()
    and marks.occupied(@marks) == marks.occupied(earlier.marks) + 1
    and identical(@item_for(hash), some(item))
    and @age_for(hash) == age
    and every other: Hash { other == hash or @agrees_on(earlier, other) }
}

// Whether one more entry with this home couldn't fit, however the entries were arranged. That's so
// if the home is in a stretch of homes whose entries already take every slot that's within their
// reach.
pub spec fn Slots.is_crowded_around(self, home: Int) -> Bool {
  opaque

  any first in 0..=home {
    any last in home..@homes { @fills_its_reach(first, last) }
  }
}

// Whether that would still be so without an entry whose home is `leaving`. Its going only helps the
// stretches that its home is in.
pub spec fn Slots.is_crowded_apart_from(self, leaving: Int, home: Int) -> Bool {
  opaque

  any first in 0..=home {
    any last in home..@homes {
      @fills_its_reach(first, last) and not (first <= leaving <= last)
    }
  }
}

spec fn Slots.fills_its_reach(self, first: Int, last: Int) -> Bool {
  require 0 <= first, last < @homes

  every slot in first..=last + max_distance {
    @marks[slot] != marks.empty and first <= @home_at(slot) <= last
  }
}

// Whether each slot from this home to last has an entry with that home or an earlier one.
pub spec fn Slots.has_no_stop_in(self, home: Int, last: Int) -> Bool {
  0 <= home
    and last < @marks.size
    and every slot in home..=last { @marks[slot] != marks.empty and @home_at(slot) <= home }
}

// Whether this is what a search from this home looks for.
spec fn Slots.matches(self, slot: Int, hash: Hash, home: Int) -> Bool {
  require 0 <= slot < @marks.size

  @marks[slot] == slot - home + 1 and @has_halves_of(slot, hash)
}

spec fn Slots.has_halves_of(self, slot: Int, hash: Hash) -> Bool {
  require 0 <= slot < @marks.size

  @lows[slot] == hashes.low_half(hash)
    and (not stores_highs(@homes) or @highs[slot] == hashes.high_half(hash))
}

// Whether the entries that were in start..gap are one slot further on, and no other has changed.
pub spec fn Slots.has_pushed(self, earlier: Slots<Item>, start: Int, gap: Int) -> Bool {
  require @homes == earlier.homes, 0 <= start

  @has_moved(earlier, start, start + 1, gap - start) and every slot, mark in @marks {
    mark == if start < slot <= gap { earlier.marks[slot - 1] +% 1 } else { earlier.marks[slot] }
  }
}

// Whether the entries that were after start, up to end, are one slot further back, and no other has
// changed. `left` is the mark that's left at end.
pub spec fn Slots.has_pulled(self, earlier: Slots<Item>, start: Int, end: Int, left: Mark) -> Bool {
  require @homes == earlier.homes, 0 <= start, end < @marks.size

  @has_moved(earlier, start + 1, start, end - start) and every slot, mark in @marks {
    mark
      == if start <= slot < end {
        earlier.marks[slot + 1] -% 1
      } else if slot == end {
        left
      } else {
        earlier.marks[slot]
      }
  }
}

// Whether this slot has a new entry, and no other has changed.
pub spec fn Slots.has_filled(
  self,
  earlier: Slots<Item>,
  filled: Int,
  hash: Hash,
  item: Item,
  age: Age,
) -> Bool {
  require @homes == earlier.homes, 0 <= filled < @marks.size

  @holds(filled, hash)
    and @has_halves_of(filled, hash)
    and identical(@items[filled], item)
    and @ages[filled] == age
    and every slot in 0..@marks.size {
      slot == filled or (@marks[slot] == earlier.marks[slot] and @has_entry_of(earlier, slot, slot))
    }
}

// Whether a pass has dealt with the entry that was in this slot, and has changed no other.
pub spec fn Slots.has_passed(self, earlier: Slots<Item>, slot: Int) -> Bool {
  require @homes == earlier.homes, 0 <= slot < @marks.size

  @is_same_from(earlier, slot + 1) and every other: Hash {
    other == earlier.whole_hashes[slot] or @agrees_on(earlier, other)
  }
}

pub spec fn Slots.is_same_from(self, earlier: Slots<Item>, start: Int) -> Bool {
  require @homes == earlier.homes, 0 <= start

  every slot in start..@marks.size {
    @marks[slot] == earlier.marks[slot] and @has_entry_of(earlier, slot, slot)
  }
}

// This leaves out the marks, and the last row, which never has an entry and is used as scratch.
spec fn Slots.has_moved(self, earlier: Slots<Item>, from: Int, to: Int, count: Int) -> Bool {
  require @homes == earlier.homes, 0 <= from

  every slot in 0..@marks.size - row_size {
    @has_entry_of(earlier, if to <= slot < to + count { slot - to + from } else { slot }, slot)
  }
}

spec fn Slots.has_entry_of(self, earlier: Slots<Item>, from: Int, to: Int) -> Bool {
  require @homes == earlier.homes, 0 <= from, 0 <= to < @marks.size

  from < @marks.size
    and @whole_hashes[to] == earlier.whole_hashes[from]
    and @lows[to] == earlier.lows[from]
    and (not stores_highs(@homes) or @highs[to] == earlier.highs[from])
    and identical(@items[to], earlier.items[from])
    and @ages[to] == earlier.ages[from]
}

spec fn moved(list: [Hash], from: Int, to: Int, count: Int) -> [Hash] {
  require 0 <= from, 0 <= to, 0 <= count, from + count <= list.size, to + count <= list.size

  list[..to] + list[from..from + count] + list[to + count..]
}
