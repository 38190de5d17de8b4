// The byte that each slot has, and what's done to runs of those bytes.
//
// A search reads a window of marks at a time and a shift changes a row, and each becomes a vector
// once it's inlined into a `simd fn`. Either may reach past the end of its run, so the marks end
// with a backstop and a margin.

import masks
import ./rows { Part, row_size }

// 0 if the slot is empty, and otherwise one more than its entry's distance from home.
pub type Mark = u8

pub const max_distance = 254
pub const empty: Mark = 0
const at_home: Mark = 1
const farthest: Mark = max_distance + 1

// The limit is the byte's own, so no distance that would fit is refused.
claim max_distance + 1 == u8.max_value()

// At 90% load, about one search in a thousand needs a second window.
pub const window_size = 32

// How many slots follow the backstop: enough for a window that starts there, or for the two rows
// that `rows.move_part` needs.
pub const margin = max(window_size, 2 * row_size)

// The first slot that's too far from every home to hold an entry.
pub fn backstop(marks: [Mark]) -> Int { marks.size - margin - 1 }

// The backstop is always empty. Code that follows a run to its end requires this, and then needs no
// bounds checks, since the run has to end by there.
pub inline fn has_backstop(marks: [Mark]) -> Bool {
  marks.size > margin and marks[backstop(marks)] == empty
}

pub fn at_distance(distance: Int) -> Mark {
  require 0 <= distance <= max_distance

  Mark(distance + 1)
}

pub fn distance(mark: Mark) -> Int? {
  if mark == empty { none } else { Int(mark) - 1 }
}

// Whether the slot has an entry that's at least this far from home.
pub fn is_at_least(mark: Mark, distance: u8) -> Bool { mark > distance }

// Returns the first slot from home on that's empty, or whose entry is closer to its own home than
// it is to this one. That's where a new entry goes.
pub inline fn find_closer(marks: [Mark], home: Size) -> Size {
  require home + max_distance + 1 < marks.size
  claim home <= result <= home + max_distance + 1 and marks[result] <= result - home
  claim every slot in home..result { marks[slot] > slot - home }

  for first in 0..=max_distance by window_size {
    window = marks[home + first..][..window_size]
    stops = masks.bitmask_x32(lane => not is_at_least(window[lane], u8(first) + u8(lane)))
    if stops != 0 { return home + first + stops.trailing_zeros() }
  }

  // No entry can be further from home than max_distance.
  home + max_distance + 1
}

// Returns the first empty slot at or after start, or none if an entry before that is too far from
// home to be displaced.
pub inline fn find_gap(marks: [Mark], start: Size) -> Size? {
  spec last = backstop(marks)
  require start <= backstop(marks), has_backstop(marks)
  claim if result is some(gap) {
    start <= gap <= last and marks[gap] == empty and can_move(marks, start, gap)
  } else {
    any stuck in start..last { marks[stuck] == farthest and can_move(marks, start, stuck) }
  }

  var slot = start
  loop {
    invariant start <= slot <= last and can_move(marks, start, slot)
    decreases last - slot

    window = marks[slot..][..window_size]
    stops = masks.bitmask_x32(lane => (window[lane] == empty) | (window[lane] == farthest))
    if stops != 0 {
      slot += stops.trailing_zeros()
      return if marks[slot] == empty { slot } else { none }
    }

    slot += window_size
  }
}

// Whether each of these slots has an entry that could go one slot further from home.
pub spec fn can_move(marks: [Mark], start: Int, end: Int) -> Bool {
  require 0 <= start, end <= marks.size

  every slot in start..end { empty < marks[slot] < farthest }
}

// The first slot from start on that's empty or whose entry is at home, or else the end.
pub spec fn first_settled(marks: [Mark], start: Int) -> Int {
  require 0 <= start <= marks.size
  claim start <= result <= marks.size and (result == marks.size or marks[result] <= at_home)
  claim every slot in start..result { marks[slot] > at_home }
  decreases marks.size - start

  if start == marks.size or marks[start] <= at_home {
    start
  } else {
    first_settled(marks, start + 1)
  }
}

// Returns the place in the row at start of the first slot that's empty or whose entry is at home.
pub inline fn find_settled(marks: [Mark], start: Size) -> Part? {
  require start + row_size <= marks.size
  claim every slot in start..start + (result else row_size) { marks[slot] > at_home }
  claim if result is some(place) { marks[start + place] <= at_home }

  row = row_at(marks, start)
  stops = masks.bitmask_x16(lane => row[lane] <= at_home)
  if stops == 0 { none } else { stops.trailing_zeros() }
}

// Moves the row at start one slot further from home.
//
// The sums here and below wrap because a vector computes every lane, even those that are then
// dropped. No lane that's kept wraps.
pub inline fn push_row(edit marks: [Mark], start: Size) {
  require start + row_size < marks.size
  claim marks.size == old marks.size
  claim every slot, mark in marks {
    mark
      == if start < slot <= start + row_size {
        (old marks)[slot - 1] +% 1
      } else {
        (old marks)[slot]
      }
  }

  row = row_at(marks, start)
  edit target = marks[start + 1..][..row_size]
  for lane in 0..row_size { target[lane] = row[lane] +% 1 }
}

pub inline fn push_part(edit marks: [Mark], start: Size, count: Part) {
  require start + row_size < marks.size
  claim marks.size == old marks.size
  claim every slot, mark in marks {
    mark
      == if start < slot <= start + count { (old marks)[slot - 1] +% 1 } else { (old marks)[slot] }
  }

  row = row_at(marks, start)
  kept = row_at(marks, start + 1)
  edit target = marks[start + 1..][..row_size]
  for lane in 0..row_size {
    target[lane] = if u8(lane) < u8(count) { row[lane] +% 1 } else { kept[lane] }
  }
}

// Moves the row after start one slot closer to home.
pub inline fn pull_row(edit marks: [Mark], start: Size) {
  require start + row_size < marks.size
  claim marks.size == old marks.size
  claim every slot, mark in marks {
    mark
      == if start <= slot < start + row_size {
        (old marks)[slot + 1] -% 1
      } else {
        (old marks)[slot]
      }
  }

  row = row_at(marks, start + 1)
  edit target = marks[start..][..row_size]
  for lane in 0..row_size { target[lane] = row[lane] -% 1 }
}

// This ends a shift, so it empties the slot after those that it fills.
pub inline fn pull_part(edit marks: [Mark], start: Size, count: Part) {
  require start + row_size < marks.size
  claim marks.size == old marks.size
  claim every slot, mark in marks {
    mark
      == if start <= slot < start + count {
        (old marks)[slot + 1] -% 1
      } else if slot == start + count {
        empty
      } else {
        (old marks)[slot]
      }
  }

  row = row_at(marks, start + 1)
  kept = row_at(marks, start)
  edit target = marks[start..][..row_size]
  for lane in 0..row_size {
    target[lane] = if u8(lane) < u8(count) { row[lane] -% 1 } else { kept[lane] }
  }

  target[count] = empty
}

inline fn row_at(marks: [Mark], start: Size) -> [Mark; row_size] { copy marks[start..][..row_size] }

pub spec fn occupied(marks: [Mark]) -> Int { marks.count(mark => mark != empty) }

pub spec fn total_distance(marks: [Mark]) -> Int { marks.sum(mark => max(mark - 1, 0)) }

pub proof fn one_more_occupied(fewer: [Mark], more: [Mark], extra: Int) {
  require fewer.size == more.size, 0 <= extra
  require every slot, mark in more {
    if slot == extra {
      mark != empty and fewer[slot] == empty
    } else {
      (mark == empty) == (fewer[slot] == empty)
    }
  }

  claim occupied(more) == occupied(fewer) + Int(extra < more.size)

  if more.size > 0 {
    one_more_occupied(fewer[..more.size - 1], more[..more.size - 1], extra)
  }
}
