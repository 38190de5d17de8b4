// Finds an entry by its hash, a window of slots at a time.

part of slots

// Returns the slot of the entry that has this hash. It gives up where a slot is empty or its entry
// is closer to home, since the entry that's wanted would have displaced that one.
pub inline fn Slots.find(self, hash: Hash) -> Size? {
  claim if result is some(slot) { slot < @homes + max_distance }
  claim if @is_valid() { result == @slot_of(hash) }

  // It only goes on to another window if none of the slots so far would have stopped it.
  claim before Slots<Item>.find_in_window(_, _, start, first) {
    if @is_valid() { first == 0 or @has_no_stop_in(start, start + first) }
  }

  home = hashes.home(hash, @homes)

  proof if @is_valid() { @matches_are_exact(hash) }

  // The item is usually in one of the two cache lines near home, so they're fetched meanwhile.
  @items.prefetch(home + 1)
  @items.prefetch(home + 6)
  if @find_in_window(hash, home, 0) is some(slot) { return slot }
  if not marks.is_at_least(@marks[home + window_size], window_size) { return none }

  // The first two windows overlap by a slot, so that the last one ends at max_distance.
  for first in window_size - 1..max_distance by window_size {
    invariant every slot in home..home + first { not @matches(slot, hash, home) }

    if @find_in_window(hash, home, first) is some(slot) { return slot }
    if not marks.is_at_least(@marks[home + first + window_size], u8(first + window_size)) { break }
  }

  none
}

// Looks in the window that starts at this distance from home.
inline fn Slots.find_in_window(self, hash: Hash, home: Size, first: Size) -> Size? {
  require home < @homes, first + window_size <= max_distance + 1
  claim if result is some(slot) { home + first <= slot < home + first + window_size }
  claim if result is some(slot) {
    @matches(slot, hash, home)
  } else {
    every slot in home + first..home + first + window_size { not @matches(slot, hash, home) }
  }

  start = home + first
  nearby = @marks[start..][..window_size]
  var matches = masks.bitmask_x32(lane => nearby[lane] == marks.at_distance(first) + u8(lane))
  matches &= lanes_with(@lows, start, hashes.low_half(hash))
  if stores_highs(@homes) { matches &= lanes_with(@highs, start, hashes.high_half(hash)) }
  if matches == 0 { none } else { start + matches.trailing_zeros() }
}

inline fn lanes_with(halves: [u16], start: Size, half: u16) -> u32 {
  nearby = halves[start..][..window_size]
  masks.bitmask_x32(lane => nearby[lane] == half)
}
