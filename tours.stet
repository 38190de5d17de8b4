// A shuffled order for going through the slots, which needs no list of them.
//
// Slots are in the order of their homes. If a place in a visit always meant the same few slots, a
// caller that kept choosing that place would get much the same hashes, and crowd a table with them.
// So the order has to pass for a random one, and has to change whenever the slots' entries do.

part proofs/tours

import ./hashes { Hash }

// Picks a tour's order.
pub type Seed = u64

const golden_ratio: u64 = 0x9e37_79b9_7f4a_7c15

// The next seed, once the entry with this hash has come or gone. Advancing alone wouldn't do, since
// all the tables that had had as many changes would share their tours.
pub fn stir(seed: Seed, hash: Hash) -> Seed { advance(seed +% u64(hash)) }

// The next seed, after a change that isn't about any one entry.
pub fn advance(seed: Seed) -> Seed { (seed +% 1) *% golden_ratio }

// The slots are laid out in the rows of a square grid. A tour shuffles the grid, and reads it one
// square tile after another. Each tile is a leg of the tour, and each of its cells has a lane.
// Each round of the shuffle mixes in a salt of its own, which comes from the seed.
pub type Tour { tiles_across: u32, salts: [u32; rounds] } where 1 <= tiles_across <= 1 << 14

const tile_side = 8
pub const leg_size = tile_side * tile_side

// Four rounds of shuffling would still put some contacts of a small table first more often than
// others.
const rounds = 6

data Cell { row: u32, column: u32 }

// Makes a tour of the slots 0..count. Its grid is rounded up to a square of whole tiles, so it also
// gives some slots from `count` upward, which the caller has to skip.
pub fn Tour.new(count: Size, seed: Seed) -> Tour {
  require count <= 1 << 33
  claim result.legs() * leg_size >= count

  var salts: [u32; rounds] = [0; rounds]
  for i in 0..salts.size { salts[i] = salt_from(seed +% u64(i) *% golden_ratio) }
  Tour { tiles_across: u32(count.isqrt() / tile_side + 1), salts }
}

// Mixes as SplitMix64 does, so that seeds that are alike have unrelated salts.
fn salt_from(seed: Seed) -> u32 {
  once = (seed ^ (seed >> 30)) *% 0xbf58_476d_1ce4_e5b9
  twice = (once ^ (once >> 27)) *% 0x94d0_49bb_1331_11eb
  u32(twice >> 32)
}

pub fn Tour.legs(self) -> Size { Int(@tiles_across) * Int(@tiles_across) }

fn Tour.side(self) -> u32 { @tiles_across * tile_side }

// Shuffles one tile's cells by a Feistel network. Each round is done for all of them before the
// next, since one cell's rounds have to wait for each other.
pub simd fn Tour.slots_in(self, leg: Size) -> [Size; leg_size] {
  require leg < @legs()
  claim every lane, slot in result { slot == @slot_at(leg, lane) }

  var rows: [u32; leg_size] = [0; leg_size], columns: [u32; leg_size] = [0; leg_size]
  for lane in 0..leg_size {
    cell = @cell_at(leg, lane)
    rows[lane] = cell.row
    columns[lane] = cell.column
  }

  for round, salt in @salts {
    for lane in 0..leg_size {
      invariant every other in 0..leg_size {
        @has_lane(rows, columns, leg, other, round + Int(other < lane))
      }

      cell = @after_round(Cell { row: rows[lane], column: columns[lane] }, salt)
      rows[lane] = cell.row
      columns[lane] = cell.column
    }
  }

  var slots: [Size; leg_size] = [0; leg_size]
  for lane in 0..leg_size {
    slots[lane] = @slot_in(Cell { row: rows[lane], column: columns[lane] })
  }

  slots
}

inline fn Tour.cell_at(self, leg: Size, lane: Size) -> Cell {
  require leg < @legs(), lane < leg_size
  claim @has_cell(result)

  Cell {
    row: u32(leg) / @tiles_across * tile_side + u32(lane) / tile_side,
    column: u32(leg) % @tiles_across * tile_side + u32(lane) % tile_side,
  }
}

inline fn Tour.slot_in(self, cell: Cell) -> Size {
  Size(u64(cell.row) * u64(@side()) + u64(cell.column))
}

// Rotates each row by its own amount, and then turns the rows into columns. The sums wrap so that
// they need no checks, and so that the smaller of the two is the one that's in the grid.
inline fn Tour.after_round(self, cell: Cell, salt: u32) -> Cell {
  moved = cell.column +% @rotation(cell.row, salt)
  Cell { row: min(moved, moved -% @side()), column: cell.row }
}

// Scales 15 mixed bits to the side, which is as many as leave room for the product.
inline fn Tour.rotation(self, row: u32, salt: u32) -> u32 {
  claim result < @side()

  mixed = (row ^ salt) *% 0x21f0_aaad
  (((mixed ^ (mixed >> 16)) & 0x7fff) * @side()) >> 15
}
