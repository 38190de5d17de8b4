// Moves a list's items by one slot, a row at a time.
//
// At 90% load an insertion or a removal moves dozens of entries, and most of its time would go on
// branches that depend on how many. A copy of a fixed size has none, since it's a few vector loads
// and stores.

pub const row_size = 16

// How many items there are in a part of a row.
pub type Part = Int where 0 <= it < row_size

pub inline fn move_row<T: Plain>(edit items: [T], from: Size, to: Size) {
  items.copy_items(from, to, row_size)
}

// Moves a whole row, and then puts back the items after the part. Meanwhile they're kept in the
// list's last row, which is spare. A local array would have to be filled before it could be used.
pub inline fn move_part<T: Plain>(edit items: [T], from: Size, to: Size, count: Part) {
  require to + count + 2 * row_size <= items.size

  spare = items.size - row_size
  items.copy_items(to + count, spare, row_size)
  items.copy_items(from, to, row_size)
  items.copy_items(spare, to + count, row_size)
}
