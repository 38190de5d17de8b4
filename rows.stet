// Moves a list's items by one slot, a row at a time.
//
// At 90% load an insertion or a removal moves dozens of entries, and most of its time would go on
// branches that depend on how many. A copy of a fixed size has none, since it's a few vector loads
// and stores.

pub const row_size = 16

// How many items there are in a part of a row.
pub type Part = Int where 0 <= it < row_size

pub inline fn move_row<T: Plain>(edit items: [T], from: Size, to: Size) {
  require from + row_size <= items.size, to + row_size <= items.size
  claim items.size == old items.size
  claim every slot in 0..items.size {
    identical(
      items[slot],
      (old items)[if to <= slot < to + row_size { slot - to + from } else { slot }],
    )
  }

  items.copy_items(from, to, row_size)
}

// Moves a whole row, and then puts back the items after the part. Meanwhile they're kept in the
// list's last row, which is spare. A local array would have to be filled before it could be used.
pub inline fn move_part<T: Plain>(edit items: [T], from: Size, to: Size, count: Part) {
  require from + 2 * row_size <= items.size, to + count + 2 * row_size <= items.size
  claim items.size == old items.size
  claim every slot in 0..items.size - row_size {
    identical(
      items[slot],
      (old items)[if to <= slot < to + count { slot - to + from } else { slot }],
    )
  }

  spare = items.size - row_size
  items.copy_items(to + count, spare, row_size)
  items.copy_items(from, to, row_size)
  items.copy_items(spare, to + count, row_size)
}
