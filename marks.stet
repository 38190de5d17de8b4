// The byte that each slot has, and the loops over runs of those bytes.

// 0 if the slot is empty, and otherwise one more than its entry's distance from home.
pub type Mark = u8

pub const max_distance = 254
pub const empty: Mark = 0
const farthest: Mark = max_distance + 1

pub fn at_distance(distance: Int) -> Mark {
  require 0 <= distance <= max_distance

  Mark(distance + 1)
}

pub fn distance(mark: Mark) -> Int? {
  if mark == empty { none } else { Int(mark) - 1 }
}

// Whether the slot has an entry that's at least this far from home.
pub fn is_at_least(mark: Mark, distance: Int) -> Bool { mark > distance }

// Returns the first empty slot at or after start, or none if an entry before that is too far from
// home to be displaced.
pub fn find_gap(marks: [Mark], start: Size) -> Size? {
  var slot = start
  while marks[slot] != empty {
    if marks[slot] == farthest { return none }
    slot += 1
  }

  slot
}

// Moves the marks in start..gap one slot further from home. The caller has to mark start anew.
pub fn shift_forward(edit marks: [Mark], start: Size, gap: Size) {
  for slot in reverse start..gap { marks[slot + 1] = marks[slot] + 1 }
}

// Drops the mark at start, and moves the following ones a slot closer to home, up to the first
// that's empty or at home already. Returns the slot that this leaves empty.
pub fn shift_back(edit marks: [Mark], start: Size) -> Size {
  var slot = start
  while is_at_least(marks[slot + 1], 1) {
    marks[slot] = marks[slot + 1] - 1
    slot += 1
  }

  marks[slot] = empty
  slot
}
