// Shifts a run of entries by one slot, forward for an insertion or back for a removal.

part of slots

// Moves the entries in start..gap one slot further from home, beginning with the last. The caller
// has to fill start anew.
pub inline fn Slots.shift_forward(edit self, start: Size, gap: Size) {
  require start <= gap <= marks.backstop(@marks)
  claim @homes == old @homes and @has_pushed(old self, start, gap)

  part = (gap - start) % row_size
  marks.push_part(edit @marks, gap - part, part)
  @move_part(gap - part, gap - part + 1, part)
  for row in reverse 0..(gap - start) / row_size {
    invariant @homes == old @homes and @has_pushed(old self, start + row * row_size, gap)

    slot = start + row * row_size
    marks.push_row(edit @marks, slot)
    @move_row(slot, slot + 1)
  }
}

// Drops the entry at start, and moves the following ones a slot closer to home, up to the first
// slot that's empty or whose entry is at home already.
pub inline fn Slots.shift_back(edit self, start: Size) {
  spec last = marks.backstop(old @marks)
  spec end = marks.first_settled(old @marks, start + 1) - 1
  require start < marks.backstop(@marks), marks.has_backstop(@marks)
  claim @homes == old @homes and @has_pulled(old self, start, end, marks.empty)

  var slot = start
  loop {
    invariant start <= slot <= end < last
    invariant @homes == old @homes and @has_pulled(old self, start, slot, (old @marks)[slot])
    decreases end - slot

    if marks.find_settled(@marks, slot + 1) is some(count) {
      marks.pull_part(edit @marks, slot, count)
      @move_part(slot + 1, slot, count)
      return
    }

    marks.pull_row(edit @marks, slot)
    @move_row(slot + 1, slot)
    slot += row_size
  }
}

// This and move_part move all of an entry but its mark.
inline fn Slots.move_row(edit self, from: Size, to: Size) {
  require from + 2 * row_size <= @marks.size, to + 2 * row_size <= @marks.size
  claim @homes == old @homes and @marks == old @marks and @has_moved(old self, from, to, row_size)

  rows.move_row(edit @lows, from, to)
  if stores_highs(@homes) { rows.move_row(edit @highs, from, to) }
  rows.move_row(edit @items, from, to)
  rows.move_row(edit @ages, from, to)
  @whole_hashes = proof_only(moved(@whole_hashes, from, to, row_size))
}

inline fn Slots.move_part(edit self, from: Size, to: Size, count: Part) {
  require from + 2 * row_size <= @marks.size, to + count + 2 * row_size <= @marks.size
  claim @homes == old @homes and @marks == old @marks and @has_moved(old self, from, to, count)

  rows.move_part(edit @lows, from, to, count)
  if stores_highs(@homes) { rows.move_part(edit @highs, from, to, count) }
  rows.move_part(edit @items, from, to, count)
  rows.move_part(edit @ages, from, to, count)
  @whole_hashes = proof_only(moved(@whole_hashes, from, to, count))
}
