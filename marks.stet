// The byte that each slot has, and the loops over runs of those bytes.
//
// At 90% load an insertion or a removal moves dozens of entries, so the loops take a row of marks
// at a time, which becomes a vector once they're inlined into a `simd fn`. A row may reach past the
// end of its run, so the marks have to end with `row_size` empty ones, besides the one that ends
// the run.

import masks

// 0 if the slot is empty, and otherwise one more than its entry's distance from home.
pub type Mark = u8

pub const max_distance = 254
pub const empty: Mark = 0
const at_home: Mark = 1
const farthest: Mark = max_distance + 1

pub const row_size = 32

pub fn at_distance(distance: Int) -> Mark {
  require 0 <= distance <= max_distance

  Mark(distance + 1)
}

pub fn distance(mark: Mark) -> Int? {
  if mark == empty { none } else { Int(mark) - 1 }
}

// Whether the slot has an entry that's at least this far from home.
pub fn is_at_least(mark: Mark, distance: u8) -> Bool { mark > distance }

// Returns the first slot from home on that's empty, or whose entry is closer to its own home than
// it is to this one. That's where a new entry goes.
pub inline fn find_closer(marks: [Mark], home: Size) -> Size {
  for first in 0..=max_distance by row_size {
    row = row_at(marks, home + first)
    stops = masks.bitmask_x32(lane => not is_at_least(row[lane], u8(first) + u8(lane)))
    if stops != 0 { return home + first + stops.trailing_zeros() }
  }

  panic("no entry is further from home than max_distance")
}

// Returns the first empty slot at or after start, or none if an entry before that is too far from
// home to be displaced.
pub inline fn find_gap(marks: [Mark], start: Size) -> Size? {
  var slot = start
  loop {
    stops = lanes_where(row_at(marks, slot), mark => (mark == empty) | (mark == farthest))
    if stops != 0 {
      slot += stops.trailing_zeros()
      return if marks[slot] == empty { slot } else { none }
    }

    slot += row_size
  }
}

// Moves the marks in start..gap one slot further from home. The caller has to mark start anew.
//
// The sums here and in shift_back wrap because a vector computes every lane, even those that are
// then dropped. No lane that's kept wraps.
pub inline fn shift_forward(edit marks: [Mark], start: Size, gap: Size) {
  var slot = start, row = row_at(marks, slot)
  while slot + row_size <= gap {
    // Storing this row overwrites the first mark of the next, so that's read beforehand.
    next = row_at(marks, slot + row_size)
    edit target = marks[slot + 1..][..row_size]
    for lane in 0..row_size { target[lane] = row[lane] +% 1 }
    row = next
    slot += row_size
  }

  moved = u8(gap - slot)
  kept = row_at(marks, slot + 1)
  edit target = marks[slot + 1..][..row_size]
  for lane in 0..row_size {
    target[lane] = if u8(lane) < moved { row[lane] +% 1 } else { kept[lane] }
  }
}

// Drops the mark at start, and moves the following ones a slot closer to home, up to the first
// that's empty or at home already. Returns the slot that this leaves empty.
pub inline fn shift_back(edit marks: [Mark], start: Size) -> Size {
  var slot = start
  loop {
    row = row_at(marks, slot + 1)
    stops = lanes_where(row, mark => mark <= at_home)
    if stops != 0 {
      moved = u8(stops.trailing_zeros())
      kept = row_at(marks, slot)
      edit target = marks[slot..][..row_size]
      for lane in 0..row_size {
        target[lane] = if u8(lane) < moved { row[lane] -% 1 } else { kept[lane] }
      }

      marks[slot + moved] = empty
      return slot + moved
    }

    edit target = marks[slot..][..row_size]
    for lane in 0..row_size { target[lane] = row[lane] -% 1 }
    slot += row_size
  }
}

inline fn row_at(marks: [Mark], start: Size) -> [Mark; row_size] {
  require start + row_size <= marks.size

  var row = [empty; row_size]
  for lane in 0..row_size { row[lane] = marks[start + lane] }
  row
}

// Has a bit for each mark that passes the test, with the first mark's lowest.
inline fn lanes_where(row: [Mark; row_size], passes: fn(Mark) -> Bool) -> u32 {
  var bits: u32 = 0
  for lane in 0..row_size {
    bits |= if passes(row[lane]) { u32(1) << lane } else { 0 }
  }

  bits
}
