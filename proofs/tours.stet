// Why a tour goes to every slot once, whatever its salts are: each of its steps can be undone.

part of tours

pub spec fn Tour.length(self) -> Int { @legs() * leg_size }

// The slot that the tour goes to at this point.
pub spec fn Tour.slot_at(self, leg: Int, lane: Int) -> Int {
  opaque

  require 0 <= leg < @legs(), 0 <= lane < leg_size

  @slot_in(@shuffled(@cell_at(leg, lane), rounds))
}

// How many slots it goes to before this one.
pub spec fn Tour.turn_of(self, slot: Int) -> Int {
  opaque

  require 0 <= slot < @length()
  claim 0 <= result < @length()

  @turn_at(@unshuffled(@cell_of(slot), rounds))
}

pub proof fn Tour.takes_turns(self, leg: Int, lane: Int) {
  require 0 <= leg < @legs(), 0 <= lane < leg_size
  claim every slot in 0..@length() {
    (@turn_of(slot) == leg * leg_size + lane) == (slot == @slot_at(leg, lane))
  } by {
    start = @cell_at(leg, lane)
    @tells_turns_apart(@unshuffled(@cell_of(slot), rounds), leg, lane)
    @undoes_rounds(start, @cell_of(slot), rounds)
  }
}

spec fn Tour.has_cell(self, cell: Cell) -> Bool { cell.row < @side() and cell.column < @side() }

// Whether this lane has its cell as this many rounds leave it.
spec fn Tour.has_lane(self, rows: [u32], columns: [u32], leg: Int, lane: Int, count: Int) -> Bool {
  require 0 <= leg < @legs(), 0 <= lane < leg_size, 0 <= count <= rounds
  require rows.size == leg_size, columns.size == leg_size

  Cell { row: rows[lane], column: columns[lane] } == @shuffled(@cell_at(leg, lane), count)
}

spec fn Tour.turn_at(self, cell: Cell) -> Int {
  require @has_cell(cell)
  claim 0 <= result < @length()

  leg = Int(cell.row) / tile_side * @tiles_across + Int(cell.column) / tile_side
  leg * leg_size + Int(cell.row) % tile_side * tile_side + Int(cell.column) % tile_side
}

spec fn Tour.cell_of(self, slot: Int) -> Cell {
  require 0 <= slot < @length()
  claim @has_cell(result)

  Cell { row: u32(slot / @side()), column: u32(slot % @side()) }
}

spec fn Tour.shuffled(self, cell: Cell, count: Int) -> Cell {
  require @has_cell(cell), 0 <= count <= rounds
  claim @has_cell(result)

  if count == 0 { cell } else { @after_round(@shuffled(cell, count - 1), @salts[count - 1]) }
}

spec fn Tour.unshuffled(self, cell: Cell, count: Int) -> Cell {
  require @has_cell(cell), 0 <= count <= rounds
  claim @has_cell(result)

  if count == 0 {
    cell
  } else {
    @unshuffled(@before_round(cell, @salts[count - 1]), count - 1)
  }
}

spec fn Tour.before_round(self, cell: Cell, salt: u32) -> Cell {
  require @has_cell(cell)
  claim @has_cell(result)

  moved = Int(cell.row) - @rotation(cell.column, salt)
  Cell { row: cell.column, column: u32(if moved < 0 { moved + @side() } else { moved }) }
}

proof fn Tour.undoes_rounds(self, start: Cell, end: Cell, count: Int) {
  require @has_cell(start), @has_cell(end), 0 <= count <= rounds
  claim (@unshuffled(end, count) == start) == (@shuffled(start, count) == end)

  if count > 0 {
    @undoes_rounds(start, @before_round(end, @salts[count - 1]), count - 1)
  }
}

proof fn Tour.tells_turns_apart(self, cell: Cell, leg: Int, lane: Int) {
  require @has_cell(cell), 0 <= leg < @legs(), 0 <= lane < leg_size
  claim (@turn_at(cell) == leg * leg_size + lane) == (cell == @cell_at(leg, lane))
}
