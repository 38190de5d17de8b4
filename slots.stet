// A table's memory, and the searches and shifts over it.

part slot_rules, proofs/slots

import masks
import ./hashes { Hash }
import ./marks { Mark, max_distance, window_size }
import ./rows { Part, row_size }
import ./sweeps { Age, just_heard }

// A slot is the same position in each of the lists, and the rest of it only means something while
// its mark isn't empty. `lows` and `highs` have the halves of its hash. With enough homes, the high
// half can be worked out from the home, and `highs` is left empty.
pub type Slots<Item: Plain> {
  pub readonly homes: Int,
  pub readonly marks: List<Mark>,
  pub readonly lows: List<u16>,
  pub readonly highs: List<u16>,
  pub items: List<Item>,
  pub ages: List<Age>,
  // The whole hash that each entry was stored with. Claims judge the marks and the halves by this,
  // since a hash that's worked out from a mark would agree with that mark even if it was wrong.
  pub readonly whole_hashes: ProofOnly<List<Hash>>,
}
  where 1 <= homes <= 1 << 32,
    marks.size == homes + spare_slots,
    lows.size == marks.size,
    highs.size == if stores_highs(homes) { marks.size } else { 0 },
    items.size == marks.size,
    ages.size == marks.size
  claim @whole_hashes.size == @marks.size

// The last run ends within `max_distance + 1` slots of the last home. After that there's room for a
// window of marks, or for the two rows that `rows.move_part` needs.
const spare_slots = max_distance + 1 + max(window_size, 2 * row_size)

pub fn stores_highs(homes: Int) -> Bool { homes < hashes.homes_for_half }

pub fn Slots.new(homes: Int, unused: Item) -> Slots<Item> {
  require 1 <= homes <= 1 << 32
  claim result.homes == homes
  claim every mark in result.marks { mark == marks.empty }

  count = homes + spare_slots
  Slots {
    homes,
    marks: List.filled(count, marks.empty),
    lows: List.filled(count, u16(0)),
    highs: List.filled(if stores_highs(homes) { count } else { 0 }, u16(0)),
    items: List.filled(count, unused),
    ages: List.filled(count, just_heard),
    whole_hashes: proof_only(range_list(0, count).map(_ => Hash(0))),
  }
}

// This is none if the slots have both halves, and so don't need it.
pub fn Slots.span(self) -> hashes.Span? {
  if stores_highs(@homes) { none } else { hashes.span(@homes) }
}

// Works out an entry's whole hash from what its slot stores.
pub inline fn Slots.hash_at(self, slot: Size, span: hashes.Span?) -> Hash {
  require slot < @marks.size and @marks[slot] != marks.empty
  require span is not none or stores_highs(@homes)
  claim if @is_valid() and span == @span() { result == @whole_hashes[slot] }

  known = span else return hashes.from_halves(@highs[slot], @lows[slot])
  proof if span == @span() { hashes.comes_back_from_home(@whole_hashes[slot], @homes) }
  hashes.from_home(u32.wrap(slot + 1 - @marks[slot]), known, @lows[slot])
}

pub inline fn Slots.fill(edit self, slot: Size, distance: Int, hash: Hash, item: Item, age: Age) {
  require slot < @marks.size, 0 <= distance <= max_distance
  claim @homes == old @homes and @has_filled(old self, slot, hash, item, age)
  claim @marks[slot] == distance + 1

  @marks[slot] = marks.at_distance(distance)
  @lows[slot] = hashes.low_half(hash)
  if stores_highs(@homes) { @highs[slot] = hashes.high_half(hash) }
  @items[slot] = item
  @ages[slot] = age
  @whole_hashes = proof_only(@whole_hashes.with_item_at(slot, hash))
}

// Returns the slot of the entry that has this hash. It gives up where a slot is empty or its entry
// is closer to home, since the entry that's wanted would have displaced that one.
pub inline fn Slots.find(self, hash: Hash) -> Size? {
  claim if result is some(slot) { slot < @homes + max_distance }
  claim if @is_valid() { result == @slot_of(hash) }

  // It only goes on to another window if none of the slots so far would have stopped it.
  claim before Slots<Item>.find_in_window(_, _, start, first) {
    if @is_valid() { first == 0 or @has_no_stop_in(start, start + first) }
  }

  home = hashes.home(hash, @homes)

  proof if @is_valid() { @matches_are_exact(hash) }

  // The item is usually in one of the two cache lines near home, so they're fetched meanwhile.
  @items.prefetch(home + 1)
  @items.prefetch(home + 6)
  if @find_in_window(hash, home, 0) is some(slot) { return slot }
  if not marks.is_at_least(@marks[home + window_size], window_size) { return none }

  // The first two windows overlap by a slot, so that the last one ends at max_distance.
  for first in window_size - 1..max_distance by window_size {
    invariant every slot in home..home + first { not @matches(slot, hash, home) }

    if @find_in_window(hash, home, first) is some(slot) { return slot }
    if not marks.is_at_least(@marks[home + first + window_size], u8(first + window_size)) { break }
  }

  none
}

// Looks in the window that starts at this distance from home.
inline fn Slots.find_in_window(self, hash: Hash, home: Size, first: Size) -> Size? {
  require home < @homes, first + window_size <= max_distance + 1
  claim if result is some(slot) { home + first <= slot < home + first + window_size }
  claim if result is some(slot) {
    @matches(slot, hash, home)
  } else {
    every slot in home + first..home + first + window_size { not @matches(slot, hash, home) }
  }

  start = home + first
  nearby = @marks[start..][..window_size]
  var matches = masks.bitmask_x32(lane => nearby[lane] == marks.at_distance(first) + u8(lane))
  matches &= lanes_with(@lows, start, hashes.low_half(hash))
  if stores_highs(@homes) { matches &= lanes_with(@highs, start, hashes.high_half(hash)) }
  if matches == 0 { none } else { start + matches.trailing_zeros() }
}

inline fn lanes_with(halves: [u16], start: Size, half: u16) -> u32 {
  nearby = halves[start..][..window_size]
  masks.bitmask_x32(lane => nearby[lane] == half)
}

// Stores an entry whose hash isn't in the slots yet. Returns false if that would leave some entry
// too far from home.
pub inline fn Slots.add(edit self, hash: Hash, item: Item, age: Age) -> Bool {
  spec before = old self
  spec is_new = before.is_valid() and before.slot_of(hash) is none
  require @marks[@marks.size - window_size - 1] == marks.empty
  claim @homes == before.homes and (result or identical(self, before))
  claim if is_new {
    result == not before.is_crowded_around(hashes.home(hash, @homes))
  }

  claim if is_new and result { @has_added(before, hash, item, age) }

  // Every reason to refuse is ruled out before anything moves.
  home = hashes.home(hash, @homes)
  slot = marks.find_closer(@marks, home)
  proof if is_new { @crowded_if_stuck(home, slot) }
  if slot - home > max_distance { return false }

  // Looking from home finds the same gap, and needn't wait for the slot. But it also stops at
  // entries before the slot, which won't move and so can't overflow.
  gap = marks.find_gap(@marks, home) else marks.find_gap(@marks, slot) else return false
  proof if is_new { @not_crowded_if_free(home, slot, gap) }

  // The first entry that's closer to home than this one would be, and the rest of its run, are
  // displaced by one slot.
  @shift_forward(slot, gap)
  spec pushed = self
  @fill(slot, slot - home, hash, item, age)
  proof if is_new { @after_insertion(before, pushed, slot, gap, hash, item, age) }
  true
}

// Whether an entry with this home could be added with no distance overflowing, once the one in
// `leaving` had been removed.
pub inline fn Slots.fits_without(self, leaving: Size, home: Size) -> Bool {
  require leaving < @marks.size, home < @homes
  require @marks[@marks.size - window_size - 1] == marks.empty
  spec has_entry = @is_valid() and @marks[leaving] != marks.empty
  claim if has_entry {
    result == not @is_crowded_apart_from(@home_at(leaving), home)
  }

  proof if has_entry { @stuck_if_crowded(leaving, home) }

  // Only an entry that's as far from home as it can be is ever in the way, and there's seldom one.
  if marks.find_gap(@marks, home) is not none { return true }

  // Removing an earlier entry is enough if the shift that follows gets as far as this home.
  if leaving < home and @marks[leaving + 1..=home].all(mark => marks.is_at_least(mark, 1)) {
    return true
  }

  // Otherwise a slot has to be free before the first such entry whose home is no earlier.
  var slot = home
  while slot != leaving and @marks[slot] != marks.empty {
    invariant home <= slot < @marks.size - window_size and not (home <= leaving < slot)
    invariant every passed in home..slot {
      @marks[passed] != marks.empty
        and (passed < home + max_distance or @marks[passed] <= max_distance)
    }

    decreases @marks.size - slot

    if slot - home >= max_distance and marks.is_at_least(@marks[slot], max_distance) {
      proof if has_entry { @crowded_apart_up_to(leaving, home, slot) }
      return false
    }

    slot += 1
  }

  true
}

// Moves the entries in start..gap one slot further from home, beginning with the last. The caller
// has to fill start anew.
pub inline fn Slots.shift_forward(edit self, start: Size, gap: Size) {
  require start <= gap < @marks.size - 2 * row_size
  claim @homes == old @homes and @has_pushed(old self, start, gap)

  part = (gap - start) % row_size
  marks.push_part(edit @marks, gap - part, part)
  @move_part(gap - part, gap - part + 1, part)
  for row in reverse 0..(gap - start) / row_size {
    invariant @homes == old @homes and @has_pushed(old self, start + row * row_size, gap)

    slot = start + row * row_size
    marks.push_row(edit @marks, slot)
    @move_row(slot, slot + 1)
  }
}

// Drops the entry at start, and moves the following ones a slot closer to home, up to the first
// slot that's empty or whose entry is at home already.
pub inline fn Slots.shift_back(edit self, start: Size) {
  spec last = old @marks.size - 2 * row_size - 1
  spec end = marks.first_settled(old @marks, start + 1) - 1
  require start + 2 * row_size + 1 < @marks.size
    and @marks[@marks.size - 2 * row_size - 1] == marks.empty
  claim @homes == old @homes and @has_pulled(old self, start, end, marks.empty)

  var slot = start
  loop {
    invariant start <= slot <= end < last
    invariant @homes == old @homes and @has_pulled(old self, start, slot, (old @marks)[slot])
    decreases end - slot

    if marks.find_settled(@marks, slot + 1) is some(count) {
      marks.pull_part(edit @marks, slot, count)
      @move_part(slot + 1, slot, count)
      return
    }

    marks.pull_row(edit @marks, slot)
    @move_row(slot + 1, slot)
    slot += row_size
  }
}

// This and `settle` are the steps of a pass that goes through the slots in order, and drops some of
// their entries. Searches only work again once it has reached the end.
pub inline fn Slots.vacate(edit self, slot: Size, first_free: ProofOnly<Size>) {
  spec was_valid = (old self).is_valid_around(first_free, slot)
  require slot < @marks.size and @marks[slot] != marks.empty
  claim @homes == old @homes
  claim if was_valid {
    @has_passed(old self, slot) and @is_valid_around(first_free, slot + 1)
  }

  claim if was_valid { @slot_of((old @whole_hashes)[slot]) is none }
  claim if was_valid { marks.occupied(@marks) == marks.occupied(old @marks) - 1 }

  @marks[slot] = marks.empty
}

// Gives an entry a new item and age, and moves it back to its home or to first_free, whichever is
// later. The slots from first_free up to it have to be empty. Returns its new slot.
pub inline fn Slots.settle(edit self, slot: Size, first_free: Size, item: Item, age: Age) -> Size {
  spec was_valid = (old self).is_valid_around(first_free, slot)
  spec hash = (old @whole_hashes)[slot]
  require first_free <= slot < @marks.size and @marks[slot] != marks.empty
  claim @homes == old @homes and result <= slot
  claim if was_valid {
    @has_passed(old self, slot) and @is_valid_around(result + 1, slot + 1)
  }

  claim if was_valid {
    identical(@item_for(hash), some(item)) and @age_for(hash) == age
  }

  claim if was_valid { marks.occupied(@marks) == marks.occupied(old @marks) }

  distance = Int(@marks[slot]) - 1
  to = max(slot - distance, first_free)
  @marks[slot] = marks.empty
  @marks[to] = marks.at_distance(distance - (slot - to))
  @lows[to] = @lows[slot]
  if stores_highs(@homes) { @highs[to] = @highs[slot] }
  @items[to] = item
  @ages[to] = age
  @whole_hashes = proof_only(@whole_hashes.with_item_at(to, @whole_hashes[slot]))

  // The entry is now at home, or else it's just after one whose home is no later.
  prove if was_valid { @is_in_order_before(to + 1) }
  to
}

// This and move_part move all of an entry but its mark.
inline fn Slots.move_row(edit self, from: Size, to: Size) {
  require from + 2 * row_size <= @marks.size, to + 2 * row_size <= @marks.size
  claim @homes == old @homes and @marks == old @marks and @has_moved(old self, from, to, row_size)

  rows.move_row(edit @lows, from, to)
  if stores_highs(@homes) { rows.move_row(edit @highs, from, to) }
  rows.move_row(edit @items, from, to)
  rows.move_row(edit @ages, from, to)
  @whole_hashes = proof_only(moved(@whole_hashes, from, to, row_size))
}

inline fn Slots.move_part(edit self, from: Size, to: Size, count: Part) {
  require from + 2 * row_size <= @marks.size, to + count + 2 * row_size <= @marks.size
  claim @homes == old @homes and @marks == old @marks and @has_moved(old self, from, to, count)

  rows.move_part(edit @lows, from, to, count)
  if stores_highs(@homes) { rows.move_part(edit @highs, from, to, count) }
  rows.move_part(edit @items, from, to, count)
  rows.move_part(edit @ages, from, to, count)
  @whole_hashes = proof_only(moved(@whole_hashes, from, to, count))
}
